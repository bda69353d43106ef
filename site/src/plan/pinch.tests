// Two fingers on the plan, which zoom and pan it.
import test_tabs { BoundingBox, BrowserTab, css, open_tab }
import ../pages { angles, enter, figure, on_example, put_finger, show, slide_finger }

with test_tabs

fn stage_box(tab: BrowserTab) -> BoundingBox { tab.bounding_box(css(".floor .grid")) }

fn spread_on_floor(tab: BrowserTab) {
  put_finger(tab, 1, on_example(-2.0, 4.0))
  put_finger(tab, 2, on_example(2.0, 4.0))
  slide_finger(tab, 1, on_example(-5.0, 4.0))
  slide_finger(tab, 2, on_example(5.0, 4.0))
  tab.finger_up()
  tab.finger_up(finger: 2)
}

test "a pinch zooms with either tool, and leaves the wall and its seams alone" {
  set_time_limit(2m)
  tab = open_tab("/")
  show(tab, "Data")
  enter(tab, "Seams after columns", "10, 25")
  show(tab, "Plan")
  tab.click(each("Arrange", "Draw a curve"))
  (bends, width) = (angles(tab), stage_box(tab).width)
  spread_on_floor(tab)
  expect stage_box(tab).width.is_near(2.5 * width, 5.0)

  tab.reload()
  expect figure(tab, "Tiles") == "35 × 8 = 280" and angles(tab) == bends
  show(tab, "Data")
  expect tab.value("Seams after columns") == "10, 25"
}

test "one finger still sketches" {
  tab = open_tab("/")
  tab.click("Draw a curve")
  put_finger(tab, 1, on_example(-4.0, 8.0))
  slide_finger(tab, 1, on_example(4.0, 8.0))
  tab.finger_up()
  expect figure(tab, "Tiles") == "16 × 8 = 128" and angles(tab) == ["0.0"; 15].join(" ")
}

test "a second finger abandons a drag of the wall, and the first doesn't take it up again" {
  tab = open_tab("/")
  width = stage_box(tab).width
  put_finger(tab, 1, on_example(0.3, 11.7))
  slide_finger(tab, 1, on_example(-0.7, 11.7))
  expect tab.value("Middle across m") == "-1.00"
  put_finger(tab, 2, on_example(2.0, 6.0))
  slide_finger(tab, 1, on_example(-2.0, 12.5))
  slide_finger(tab, 2, on_example(4.0, 3.0))
  tab.finger_up(finger: 2)
  slide_finger(tab, 1, on_example(-4.0, 11.0))
  tab.finger_up()
  expect stage_box(tab).width > 1.5 * width and tab.is_disabled("Undo")
  expect tab.value("Middle across m") == "0.00" and tab.value("Middle back m") == "10.00"
}
