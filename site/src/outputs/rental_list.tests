import test_tabs { css, open_tab }
import ../pages { enter, file_rows, open_small_wall, show, table_rows, unfold }

with test_tabs

test "the example's list has everything, with 5% spares rounded up" {
  // Each kind has 17 chains of two columns and one of one. They start at the foot of columns 1, 3
  // and so on, which are 0.5 m, 1.5 m and so on up to 8.5 m either side of the middle.
  tab = open_tab("/")
  show(tab, "Rental list")
  expect table_rows(tab) == [
    "Tile, 500 × 500 mm, 176 × 176 px | Wall | 280 | 14 | 294",
    "Bracket at +2.5° | Wall | 80 | 4 | 84",
    "Bracket at +5° | Wall | 192 | 10 | 202",
    "Base bar, 500 mm | Support | 35 | 0 | 35",
    "Rear support, 4.00 m tall, 1.25 m foot | Support | 18 | 0 | 18",
    "Ballast, 25 kg | Support | 108 | 0 | 108",
    "Processor, 10 ports | Data | 2 | 0 | 2",
    "Video cable | Data | 2 | 1 | 3",
    "Data feed, 10 m | Data | 10 | 1 | 11",
    "Data feed, 15 m | Data | 8 | 1 | 9",
    "Data jumper, tile to tile | Data | 262 | 14 | 276",
    "Distro, 12 × 16 A at 230 V | Power | 2 | 0 | 2",
    "Power feed, 10 m | Power | 10 | 1 | 11",
    "Power feed, 15 m | Power | 8 | 1 | 9",
    "Power jumper, tile to tile | Power | 262 | 14 | 276",
  ]
  tab.click("Table (CSV)")
  expect file_rows(tab)[0] == "Item | For | Needed | Spare | Order"
  expect file_rows(tab)[1..].list() == table_rows(tab)
}

test "two slices need two processors, however many ports those have" {
  tab = open_tab("/")
  show(tab, "Data")
  enter(tab, "Ports on each", "20")
  show(tab, "Rental list")
  expect table_rows(tab)[6..8].list()
    == ["Processor, 20 ports | Data | 2 | 0 | 2", "Video cable | Data | 2 | 1 | 3"]
}

test "the list follows the ballast, the limits and the spares" {
  tab = open_small_wall()
  unfold(tab, "Supports")
  enter(tab, "Ballast on each kg", "26")
  show(tab, "Power")
  enter(tab, "Breaker A", "6")
  enter(tab, "Circuits per distro", "2")
  show(tab, "Rental list")
  enter(tab, "Extra tiles, brackets and cables %", "0")
  expect table_rows(tab)[4..].list() == [
    "Ballast, 25 kg | Support | 6 | 0 | 6",
    "Processor, 10 ports | Data | 1 | 0 | 1",
    "Video cable | Data | 1 | 0 | 1",
    "Data feed, 10 m | Data | 1 | 0 | 1",
    "Data jumper, tile to tile | Data | 14 | 0 | 14",
    "Distro, 2 × 6 A at 230 V | Power | 2 | 0 | 2",
    "Power feed, 10 m | Power | 3 | 0 | 3",
    "Power jumper, tile to tile | Power | 12 | 0 | 12",
  ]
}

test "a list for a wall that doesn't fit comes with a warning" {
  tab = open_small_wall()
  enter(tab, "Middle back m", "13")
  show(tab, "Rental list")
  expect tab.texts(css(".board .alert"))
    == ["This wall fails its checks. Service space: The stage ends too soon at columns 1–5."]
}
