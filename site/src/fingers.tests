// Fingers on the plan and on the chart. Those on a chain are in cabling/pen.tests.
import random
import test_tabs { BrowserTab, css, open_tab }
import ./pages {
  Thing, angles, enter, figure, middle_of, on_example, open_small_wall, pose_fields, saved_text,
  show, stage_box,
}
import ./rules/geometry { Point }

with test_tabs

fn put_finger(tab: BrowserTab, finger: Int, at: Point) {
  tab.finger_down(css(".plan"), at.x, at.y, finger: finger)
}

fn slide_finger(tab: BrowserTab, finger: Int, to: Point) {
  tab.finger_move(css(".plan"), to.x, to.y, finger: finger)
}

// On one surface, a finger drags as a mouse does.

test "one finger still sketches" {
  tab = open_tab("/")
  tab.click("Draw a curve")
  put_finger(tab, 1, on_example(-4.0, 8.0))
  slide_finger(tab, 1, on_example(4.0, 8.0))
  tab.finger_up()
  expect figure(tab, "Tiles") == "16 × 8 = 128" and angles(tab) == ["0.0"; 15].join(" ")
}

test "on the plan, an interrupted touch changes nothing" {
  // The middle support is drawn at (500, 255), and a meter is 36.8 of the drawing's units.
  tab = open_small_wall()
  tab.finger_down(css(".plan"), 500.0, 255.0)
  tab.finger_move(css(".plan"), 573.6, 255.0)
  expect pose_fields(tab) == ["2.00", "8.00", "0.00"]
  tab.cancel_touch()
  expect pose_fields(tab) == ["0.00", "8.00", "0.00"] and tab.is_disabled("Undo")
}

test "on the chart, an interrupted touch changes nothing, and a second finger is ignored" {
  tab = open_tab("/")
  (chart, before) = (css(".bars"), angles(tab))
  width = tab.bounding_box(chart).width
  tab.finger_down(chart, 5.0, 5.0)
  expect figure(tab, "Bend") == "152.5°"
  tab.cancel_touch()
  expect figure(tab, "Bend") == "145.0°" and tab.is_disabled("Undo")

  tab.finger_down(chart, 5.0, 5.0)
  tab.finger_down(chart, width - 100.0, 5.0, finger: 2)
  tab.finger_move(chart, width - 5.0, 5.0, finger: 2)
  tab.finger_up(finger: 2)
  tab.finger_up()
  expect angles(tab) == "10.0" + before["2.5".size..]
  tab.click("Undo")
  expect angles(tab) == before and tab.is_disabled("Undo")
}

// On the plan, two fingers zoom and pan.

fn spread_on_floor(tab: BrowserTab) {
  put_finger(tab, 1, on_example(-2.0, 4.0))
  put_finger(tab, 2, on_example(2.0, 4.0))
  slide_finger(tab, 1, on_example(-5.0, 4.0))
  slide_finger(tab, 2, on_example(5.0, 4.0))
  tab.finger_up()
  tab.finger_up(finger: 2)
}

test "a pinch zooms with either tool, and leaves the wall and its seams alone" {
  set_time_limit(2m)
  tab = open_tab("/")
  show(tab, "Data")
  enter(tab, "Seams after columns", "10, 25")
  show(tab, "Plan")
  tab.click(each("Arrange", "Draw a curve"))
  (bends, width) = (angles(tab), stage_box(tab).width)
  spread_on_floor(tab)
  expect stage_box(tab).width.is_near(2.5 * width, 5.0)

  tab.reload()
  expect figure(tab, "Tiles") == "35 × 8 = 280" and angles(tab) == bends
  show(tab, "Data")
  expect tab.value("Seams after columns") == "10, 25"
}

test "a second finger abandons a drag of the wall, and the first doesn't take it up again" {
  tab = open_tab("/")
  width = stage_box(tab).width
  put_finger(tab, 1, on_example(0.3, 11.7))
  slide_finger(tab, 1, on_example(-0.7, 11.7))
  expect tab.value("Middle across m") == "-1.00"
  put_finger(tab, 2, on_example(2.0, 6.0))
  slide_finger(tab, 1, on_example(-2.0, 12.5))
  slide_finger(tab, 2, on_example(4.0, 3.0))
  tab.finger_up(finger: 2)
  slide_finger(tab, 1, on_example(-4.0, 11.0))
  tab.finger_up()
  expect stage_box(tab).width > 1.5 * width and tab.is_disabled("Undo")
  expect tab.value("Middle across m") == "0.00" and tab.value("Middle back m") == "10.00"
}

// What the page says about the design, and what it has saved.
fn design_of(tab: BrowserTab) -> (Text, Text?) { (tab.screen(), saved_text(tab)) }

test "whatever a pinch starts on, the floor follows it and the design stays until it's over" {
  set_time_limit(4m)
  (thing, slides_first) = (each(Thing.all), each(false, true))
  var rng = random.new(u64(2 * Int(thing) + if slides_first { 1 } else { 0 }))
  tab = open_tab("/")
  tab.click(thing.tool)

  var first = middle_of(tab, thing.selector)
  put_finger(tab, 1, first)
  before = design_of(tab)
  if slides_first {
    first += Point { x: -50.0, y: 30.0 }
    slide_finger(tab, 1, first)
  }

  // The second finger lands on a pillar, and goes half as far again from the first.
  second = middle_of(tab, ".obstacle + .obstacle polygon")
  (width, start) = (stage_box(tab).width, middle_of(tab, ".floor .grid"))
  put_finger(tab, 2, second)
  expect design_of(tab) == before
  slide_finger(tab, 2, first.mix(second, 1.5))
  expect stage_box(tab).width.is_near(1.5 * width, 2.0)
  expect middle_of(tab, ".floor .grid").distance(first.mix(start, 1.5)) < 2.0

  // Up to three fingers then come, slide and go, but never all at once.
  var down = Set.of([1, 2])
  for _ in 0..6 {
    finger = 1 + rng.below(3)
    spot = Point { x: 200.0 * F64(finger) + 100.0 * rng.float(), y: 100.0 + 300.0 * rng.float() }
    if not down.has(finger) {
      put_finger(tab, finger, spot)
      down.add(finger)
    } else if down.size > 1 and rng.below(2) == 0 {
      tab.finger_up(finger: finger)
      _ = down.swap_remove(finger)
    } else {
      slide_finger(tab, finger, spot)
    }

    expect design_of(tab) == before
  }

  // Nor does a finger that strays onto the chart bend anything.
  tab.finger_down(css(".bars"), 20.0, 5.0, finger: 4)
  tab.finger_up(finger: 4)
  for finger in down { tab.finger_up(finger: finger) }
  expect design_of(tab) == before

  tab.click("Show all")
  put_finger(tab, 1, on_example(0.0, 2.0))
  slide_finger(tab, 1, on_example(1.0, 2.0))
  tab.finger_up()
  expect tab.is_visible("4.61 m apart")
}

// The plan and the chart share the design that's being dragged, and a finger may be on each.

test "a finger that's left on the wall doesn't take back what was changed since" {
  tab = open_small_wall()
  tab.finger_down(css(".plan"), 500.0, 255.0)
  tab.finger_move(css(".plan"), 536.8, 255.0)
  enter(tab, "Rows", "6")
  tab.finger_down(css(".bars"), 20.0, 5.0, finger: 2)
  tab.finger_move(css(".plan"), 540.0, 255.0)
  tab.finger_up(finger: 2)
  tab.finger_up()
  expect figure(tab, "Tiles") == "5 × 6 = 30" and angles(tab) == "10.0 0.0 0.0 0.0"
}

// Where a finger lands on the small wall's middle support, or on its first joint's bar.
table Surface | selector: Str | x: F64 | y: F64 {
  plan        | ".plan"       | 500.0  | 255.0
  chart       | ".bars"       | 20.0   | 5.0
}

type Interruption = escape | undo | change

fn Surface.touch(self, tab: BrowserTab, finger: Int) {
  tab.finger_down(css(@selector), @x, @y, finger: finger)
  @slide(tab, finger, 40.0)
}

fn Surface.slide(self, tab: BrowserTab, finger: Int, across: F64) {
  tab.finger_move(css(@selector), @x + across, @y, finger: finger)
}

// What's saved after a drag is interrupted, and a second finger then drags on the other surface.
fn outcome(first: Surface, interruption: Interruption, lingers: Bool) -> Text? {
  tab = open_small_wall()
  first.touch(tab, 1)
  match interruption {
    :escape => tab.press("escape")
    :undo => tab.press("ctrl+z")
    :change => enter(tab, "Rows", "6")
  }

  if not lingers { tab.finger_up() }
  second = if first == :plan { Surface.chart } else { Surface.plan }
  second.touch(tab, 2)
  if lingers {
    first.slide(tab, 1, 250.0)
    tab.finger_up()
  }

  second.slide(tab, 2, 250.0)
  tab.finger_up(finger: 2)
  saved = saved_text(tab)
  tab.close()
  saved
}

test "once a drag is interrupted, its finger might as well have been lifted" {
  set_time_limit(3m)
  (first, interruption) = (each(Surface.all), each(Interruption.all))
  expect outcome(first, interruption, true) == outcome(first, interruption, false)
}
