// Two fingers at once, on the plan and on the chart, which share the design that's being dragged.
import test_tabs { BrowserTab, css, open_tab }
import ./pages { angles, enter, figure, open_small_wall, saved_text }

with test_tabs

// Where a finger lands on the small wall's middle support, or on its first joint's bar.
table Surface | selector: Str | x: F64 | y: F64 {
  plan        | ".plan"       | 500.0  | 255.0
  chart       | ".bars"       | 20.0   | 5.0
}

type Interruption = escape | undo | change

fn Surface.touch(self, tab: BrowserTab, finger: Int) {
  tab.finger_down(css(@selector), @x, @y, finger: finger)
  @slide(tab, finger, 40.0)
}

fn Surface.slide(self, tab: BrowserTab, finger: Int, across: F64) {
  tab.finger_move(css(@selector), @x + across, @y, finger: finger)
}

// What's saved after a drag is interrupted, and a second finger then drags on the other surface.
fn outcome(first: Surface, interruption: Interruption, lingers: Bool) -> Text? {
  tab = open_small_wall()
  first.touch(tab, 1)
  match interruption {
    :escape => tab.press("escape")
    :undo => tab.press("ctrl+z")
    :change => enter(tab, "Rows", "6")
  }

  if not lingers { tab.finger_up() }
  second = if first == :plan { Surface.chart } else { Surface.plan }
  second.touch(tab, 2)
  if lingers {
    first.slide(tab, 1, 250.0)
    tab.finger_up()
  }

  second.slide(tab, 2, 250.0)
  tab.finger_up(finger: 2)
  saved = saved_text(tab)
  tab.close()
  saved
}

test "once a drag is interrupted, its finger might as well have been lifted" {
  set_time_limit(3m)
  (first, interruption) = (each(Surface.all), each(Interruption.all))
  expect outcome(first, interruption, true) == outcome(first, interruption, false)
}

test "on the chart, an interrupted touch changes nothing, and a second finger is ignored" {
  tab = open_tab("/")
  (chart, before) = (css(".bars"), angles(tab))
  width = tab.bounding_box(chart).width
  tab.finger_down(chart, 5.0, 5.0)
  expect figure(tab, "Bend") == "152.5°"
  tab.cancel_touch()
  expect figure(tab, "Bend") == "145.0°" and tab.is_disabled("Undo")

  tab.finger_down(chart, 5.0, 5.0)
  tab.finger_down(chart, width - 100.0, 5.0, finger: 2)
  tab.finger_move(chart, width - 5.0, 5.0, finger: 2)
  tab.finger_up(finger: 2)
  tab.finger_up()
  expect angles(tab) == "10.0" + before["2.5".size..]
  tab.click("Undo")
  expect angles(tab) == before and tab.is_disabled("Undo")
}
