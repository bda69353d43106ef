// What a drag can do, done with the keyboard alone.
import test_tabs { css }
import ./pages { enter, open_small_wall, show, table_rows, unfold }

with test_tabs

test "the camera can be moved" {
  tab = open_small_wall()
  unfold(tab, "Camera and actor")
  enter(tab, "Camera back m", "13")
  expect tab.is_visible("The shot sees the back of the wall.")
}

test "the plan can be panned" {
  tab = open_small_wall()
  before = tab.bounding_box(css(".floor .grid"))
  for key in ["shift+right", "shift+up"] { tab.press_in(css(".plan"), key) }
  after = tab.bounding_box(css(".floor .grid"))
  expect after.x < before.x and after.y > before.y and tab.is_disabled("Undo")
}

test "a chain can be drawn" {
  tab = open_small_wall()
  show(tab, "Data")
  tab.press_in("Draw a chain", "enter")
  for key in "tab tab enter right right up enter".words() { tab.press(key) }
  expect table_rows(tab)[0].starts_with("D1 Release | Processor 1, port 1 | 1A | 3B | 4 |")
}
