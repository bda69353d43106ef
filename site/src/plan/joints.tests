import test_tabs { BrowserTab, css, open_tab }
import ../pages { angles, enter, figure, open_small_wall }

with test_tabs

// Points at a joint's bar. The chart runs from +11.5° at the top to −6.5° at the bottom.
fn point_at_bar(tab: BrowserTab, joint: F64, bend: F64) {
  box = tab.bounding_box(css(".bars"))
  tab.point_at(css(".bars"), box.width * (joint - 0.5) / 4.0, box.height * (11.5 - bend) / 18.0)
}

test "the buttons offer just the brackets' angles, and bend the chosen joint" {
  tab = open_small_wall()
  expect tab.texts(css(".joints .segmented button"))
    == ["−5°", "−2.5°", "0°", "+2.5°", "+5°", "+7.5°", "+10°"]
  expect tab.is_disabled("Next joint")
  tab.click("Previous joint")
  tab.click("−2.5°")
  expect angles(tab) == "0.0 0.0 -2.5 0.0" and tab.has_text(css(".joints h2"), "columns 3 and 4")
  expect tab.texts(css(".joints [aria-pressed=true]")) == ["−2.5°"]
  tab.click("Use on every joint")
  expect figure(tab, "Bend") == "-10.0°"
}

test "the arrow keys choose a joint and step it, as far as the brackets go" {
  tab = open_small_wall()
  for key in ["right", "down", "down", "down", "left", "left", "up"] {
    tab.press_in(css(".bars"), key)
  }

  expect angles(tab) == "0.0 2.5 0.0 -5.0"
}

test "a quick drag across the chart bends every joint that it passes, as one step" {
  tab = open_small_wall()
  point_at_bar(tab, 1.0, -4.6)
  tab.pointer_down()
  point_at_bar(tab, 4.0, 10.4)
  tab.pointer_up()
  expect angles(tab) == "-5.0 0.0 5.0 10.0"
  bars = tab.bounding_boxes(css(".slot span"))
  expect bars[3].height.is_near(2.0 * bars[2].height, 0.5)
    and bars[0].y.is_near(bars[2].y + bars[2].height, 0.5)
  tab.click("Undo")
  expect angles(tab) == "0.0 0.0 0.0 0.0" and tab.is_disabled("Undo")
}

test "Escape or Undo abandons a drag" {
  tab = open_small_wall()
  point_at_bar(tab, 1.0, 10.0)
  tab.pointer_down()
  expect angles(tab) == "10.0 0.0 0.0 0.0"
  tab.press(each("escape", "ctrl+z"))
  point_at_bar(tab, 3.0, 10.0)
  tab.pointer_up()
  expect angles(tab) == "0.0 0.0 0.0 0.0" and tab.is_disabled("Undo")
}

test "a single column has nothing to bend" {
  tab = open_tab("/")
  enter(tab, "Columns", "1")
  expect tab.is_visible("One column has no joints. Add another, and you can bend between them.")
}

test "a wall that's too short for the chosen joint shows its last, until it's long enough again" {
  tab = open_tab("/")
  expect tab.texts(css(".joints h2")) == ["Joint 12 columns 12 and 13"]
  enter(tab, "Columns", "5")
  expect tab.texts(css(".joints h2")) == ["Joint 4 columns 4 and 5"]
  tab.click("Undo")
  expect tab.texts(css(".joints h2")) == ["Joint 12 columns 12 and 13"]
}
