import test_tabs { BrowserTab, css }
import ../pages { angles, open_small_wall }

with test_tabs

// Points at a joint's bar. The chart runs from +11.5° at the top to −6.5° at the bottom.
fn point_at_bar(tab: BrowserTab, joint: F64, bend: F64) {
  box = tab.bounding_box(css(".bars"))
  tab.point_at(css(".bars"), box.width * (joint - 0.5) / 4.0, box.height * (11.5 - bend) / 18.0)
}

test "a quick drag across the chart bends every joint that it passes, as one step" {
  tab = open_small_wall()
  point_at_bar(tab, 1.0, -4.6)
  tab.pointer_down()
  point_at_bar(tab, 4.0, 10.4)
  tab.pointer_up()
  expect angles(tab) == "-5.0 0.0 5.0 10.0"
  bars = tab.bounding_boxes(css(".slot span"))
  expect bars[3].height.is_near(2.0 * bars[2].height, 0.5)
    and bars[0].y.is_near(bars[2].y + bars[2].height, 0.5)
  tab.click("Undo")
  expect angles(tab) == "0.0 0.0 0.0 0.0" and tab.is_disabled("Undo")
}

test "Escape or Undo abandons a drag" {
  tab = open_small_wall()
  point_at_bar(tab, 1.0, 10.0)
  tab.pointer_down()
  expect angles(tab) == "10.0 0.0 0.0 0.0"
  tab.press(each("escape", "ctrl+z"))
  point_at_bar(tab, 3.0, 10.0)
  tab.pointer_up()
  expect angles(tab) == "0.0 0.0 0.0 0.0" and tab.is_disabled("Undo")
}
