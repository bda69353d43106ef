// Tries the page on the largest wall, and with random clicks and keys.
import test_tabs { css, open_tab }
import ./pages { enter, figure, file_rows, open_design, show, small_wall, table_rows }
import ./rules/equipment { Specs }
import ./rules/footprint { Pose }
import ./rules/stage { Stage }

with test_tabs

test "the largest wall can be moved, reshaped, cabled and listed" {
  set_time_limit(4m)
  var largest = small_wall()
  largest.set_columns(120)
  largest.set_rows(20)
  largest.wall.bend_all(2.5)
  largest.stage = Stage { width: 40, depth: 30, height: 12 }
  largest.pose = Pose { y: 25.0 }
  tab = open_design(largest)
  expect figure(tab, "Tiles") == "120 × 20 = 2,400"

  // The wall's middle is drawn at (500, 126).
  tab.point_at(css(".plan"), 500.0, 105.0)
  tab.pointer_down()
  tab.point_at(css(".plan"), 518.4, 105.0)
  tab.point_at(css(".plan"), 536.8, 105.0)
  tab.pointer_up()
  expect tab.value("Middle across m") == "2.00"

  tab.click("Draw a curve")
  tab.point_at(css(".plan"), 536.8, 126.0)
  tab.pointer_down()
  tab.point_at(css(".plan"), 536.8, 140.0)
  tab.point_at(css(".plan"), 536.8, 200.0)
  tab.pointer_up()
  expect figure(tab, "Bend") != "297.5°"
  tab.click("Undo")

  show(tab, "Data")
  expect tab.is_visible("120 chains on 12 processors")
  expect tab.count(css(".elevation .slice-name")) == 12
  tab.click("Draw a chain")
  tab.point_at(css(".elevation svg"), 50.0, 20.0)
  tab.pointer_down()
  tab.point_at(css(".elevation svg"), 130.0, 20.0)
  tab.pointer_up()
  enter(tab, "Pixels per port", "31000")
  expect tab.is_visible("2,400 chains on 240 processors")
  for name in ["Floor marks", "Pixel map", "Rental list"] { show(tab, name) }
  expect tab.has_text(css("tbody"), "2520")
}

test "the largest wall can have a slice for every tile" {
  set_time_limit(4m)
  var largest = small_wall()
  largest.set_columns(120)
  largest.set_rows(20)
  largest.equipment = Specs { input_width: 176, input_height: 176 }
  tab = open_design(largest)
  show(tab, "Data")
  expect tab.is_visible("2,400 chains on 2,400 processors")
  show(tab, "Pixel map")
  tab.click("Slices (CSV)")
  expect file_rows(tab).last() == "V2400 | 120 | T | 20944 | 0 | 176 | 176 | 2400"
  show(tab, "Rental list")
  expect table_rows(tab).has("Video cable | Data | 2400 | 120 | 2520")
}

test "the largest wall can have a typed seam at every joint" {
  set_time_limit(4m)
  var largest = small_wall()
  largest.set_columns(120)
  largest.set_rows(20)
  tab = open_design(largest)
  show(tab, "Data")
  numbers = List.filled_by(119, i => "{i + 1}")
  enter(tab, "Seams after columns", numbers.reversed().join(" "))
  expect tab.value("Seams after columns") == numbers.join(", ")
  expect tab.is_visible("240 chains on 240 processors")
  show(tab, "Pixel map")
  tab.click("Slices (CSV)")
  expect file_rows(tab).last() == "V240 | 120 | K to T | 20944 | 0 | 176 | 1760 | 240"
}

test "random use never breaks the page" {
  set_time_limit(4m)
  tab = open_tab("/")
  tab.run_random_steps(150)
}
