import test_tabs { css, open_tab }

with test_tabs

test "a first visit shows an example wall and its figures" {
  tab = open_tab("/")
  expect tab.texts(css(".summary dd")) == [
    "17.50 × 4.00 m", "35 × 8 = 280", "145.0°", "12.08 m", "6,160 × 1,408", "2,632 kg", "50.4 kW",
  ]
  expect tab.count(css(".area-tiles polygon")) == 35
  expect tab.count(css(".area-supports polygon")) == 18
}
