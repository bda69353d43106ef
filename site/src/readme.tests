// Follows the worked example in README.md, step by step.
import test_tabs { css, open_tab }
import ./pages { enter, figure, problems, show, slice_rows, table_rows }

with test_tabs

test "the worked example gives the figures that it says" {
  set_time_limit(2m)
  tab = open_tab("/")
  tab.click("New")
  tab.click("A flat wall")
  enter(tab, "Columns", "37")
  enter(tab, "Rows", "6")
  expect figure(tab, "Wall") == "18.50 × 3.00 m" and figure(tab, "Tiles") == "37 × 6 = 222"
  expect tab.count(css(".checks .failed")) == 2
  expect problems(tab)[0] == "Pillar 1 is in the way at columns 1–3."

  tab.click("+5°")
  tab.click("Use on every joint")
  expect figure(tab, "Bend") == "180.0°" and figure(tab, "Opening") == "11.45 m"
  expect problems(tab) == [] and tab.is_visible("The shot sees over the top of the wall.")

  show(tab, "Data")
  expect tab.has_text(css("#budget"), "at most 20 tiles")
  expect tab.is_visible("13 chains on 2 processors")
  expect table_rows(tab)[0]
    == "D1 | Processor 1, port 1 | V1 | 1A | 3F | 18 | 557,568 px 86% | 15 m"

  show(tab, "Power")
  expect tab.is_visible("19 chains on 2 distros")
  expect table_rows(tab)[0] == "P1 | Distro 1, circuit 1 | 1A | 2A | 12 | 2,160 W 74% | 15 m"

  show(tab, "Floor marks")
  expect tab.texts(css("#directions"))
    == ["Pull 6.916 m of tape from A and 17.314 m from B, and mark where they meet."]
  expect table_rows(tab)[1].starts_with("M1 | Joint 1, set to +5° |")
  expect table_rows(tab)[37].starts_with("M37 | Right end |")

  show(tab, "Pixel map")
  expect tab.is_visible("6,512 × 1,056 pixels")
  expect slice_rows(tab) == [
    "V1 | 1 to 19 | A to F | 0 | 0 | 3344 | 1056 | 1",
    "V2 | 20 to 37 | A to F | 3344 | 0 | 3168 | 1056 | 2",
  ]
  tab.type("Find a tile or a chain", "20C")
  expect table_rows(tab, within: ".tiles")
    == ["20C | 3344 | 528 | 176 | 176 | D8 | P10 | V2 | 0 | 528 | 2 | 1 | 3"]

  show(tab, "Rental list")
  for row in [
    "Tile, 500 × 500 mm, 176 × 176 px | Wall | 222 | 12 | 234",
    "Bracket at +5° | Wall | 216 | 11 | 227",
    "Rear support, 3.00 m tall, 1.25 m foot | Support | 19 | 0 | 19",
    "Processor, 10 ports | Data | 2 | 0 | 2",
    "Distro, 12 × 16 A at 230 V | Power | 2 | 0 | 2",
  ] {
    expect table_rows(tab).has(row)
  }
}
