// Two fingers on the plan, which zoom and pan it.
import random
import test_tabs { BrowserTab, css, open_tab }
import ../pages {
  Thing, angles, enter, figure, middle_of, on_example, put_finger, saved_text, show, slide_finger,
  stage_box,
}
import ../rules/geometry { Point }

with test_tabs

fn spread_on_floor(tab: BrowserTab) {
  put_finger(tab, 1, on_example(-2.0, 4.0))
  put_finger(tab, 2, on_example(2.0, 4.0))
  slide_finger(tab, 1, on_example(-5.0, 4.0))
  slide_finger(tab, 2, on_example(5.0, 4.0))
  tab.finger_up()
  tab.finger_up(finger: 2)
}

test "a pinch zooms with either tool, and leaves the wall and its seams alone" {
  set_time_limit(2m)
  tab = open_tab("/")
  show(tab, "Data")
  enter(tab, "Seams after columns", "10, 25")
  show(tab, "Plan")
  tab.click(each("Arrange", "Draw a curve"))
  (bends, width) = (angles(tab), stage_box(tab).width)
  spread_on_floor(tab)
  expect stage_box(tab).width.is_near(2.5 * width, 5.0)

  tab.reload()
  expect figure(tab, "Tiles") == "35 × 8 = 280" and angles(tab) == bends
  show(tab, "Data")
  expect tab.value("Seams after columns") == "10, 25"
}

test "one finger still sketches" {
  tab = open_tab("/")
  tab.click("Draw a curve")
  put_finger(tab, 1, on_example(-4.0, 8.0))
  slide_finger(tab, 1, on_example(4.0, 8.0))
  tab.finger_up()
  expect figure(tab, "Tiles") == "16 × 8 = 128" and angles(tab) == ["0.0"; 15].join(" ")
}

test "a second finger abandons a drag of the wall, and the first doesn't take it up again" {
  tab = open_tab("/")
  width = stage_box(tab).width
  put_finger(tab, 1, on_example(0.3, 11.7))
  slide_finger(tab, 1, on_example(-0.7, 11.7))
  expect tab.value("Middle across m") == "-1.00"
  put_finger(tab, 2, on_example(2.0, 6.0))
  slide_finger(tab, 1, on_example(-2.0, 12.5))
  slide_finger(tab, 2, on_example(4.0, 3.0))
  tab.finger_up(finger: 2)
  slide_finger(tab, 1, on_example(-4.0, 11.0))
  tab.finger_up()
  expect stage_box(tab).width > 1.5 * width and tab.is_disabled("Undo")
  expect tab.value("Middle across m") == "0.00" and tab.value("Middle back m") == "10.00"
}

// What the page says about the design, and what it has saved.
fn design_of(tab: BrowserTab) -> (Text, Text?) { (tab.screen(), saved_text(tab)) }

test "whatever a pinch starts on, the floor follows it and the design stays until it's over" {
  set_time_limit(4m)
  (thing, slides_first) = (each(Thing.all), each(false, true))
  var rng = random.new(u64(2 * Int(thing) + if slides_first { 1 } else { 0 }))
  tab = open_tab("/")
  tab.click(thing.tool)

  var first = middle_of(tab, thing.selector)
  put_finger(tab, 1, first)
  before = design_of(tab)
  if slides_first {
    first += Point { x: -50.0, y: 30.0 }
    slide_finger(tab, 1, first)
  }

  // The second finger lands on a pillar, and goes half as far again from the first.
  second = middle_of(tab, ".obstacle + .obstacle polygon")
  (width, start) = (stage_box(tab).width, middle_of(tab, ".floor .grid"))
  put_finger(tab, 2, second)
  expect design_of(tab) == before
  slide_finger(tab, 2, first.mix(second, 1.5))
  expect stage_box(tab).width.is_near(1.5 * width, 2.0)
  expect middle_of(tab, ".floor .grid").distance(first.mix(start, 1.5)) < 2.0

  // Up to three fingers then come, slide and go, but never all at once.
  var down = Set.of([1, 2])
  for _ in 0..6 {
    finger = 1 + rng.below(3)
    spot = Point { x: 200.0 * F64(finger) + 100.0 * rng.float(), y: 100.0 + 300.0 * rng.float() }
    if not down.has(finger) {
      put_finger(tab, finger, spot)
      down.add(finger)
    } else if down.size > 1 and rng.below(2) == 0 {
      tab.finger_up(finger: finger)
      _ = down.swap_remove(finger)
    } else {
      slide_finger(tab, finger, spot)
    }

    expect design_of(tab) == before
  }

  // Nor does a finger that strays onto the chart bend anything.
  tab.finger_down(css(".bars"), 20.0, 5.0, finger: 4)
  tab.finger_up(finger: 4)
  for finger in down { tab.finger_up(finger: finger) }
  expect design_of(tab) == before

  tab.click("Show all")
  put_finger(tab, 1, on_example(0.0, 2.0))
  slide_finger(tab, 1, on_example(1.0, 2.0))
  tab.finger_up()
  expect tab.is_visible("4.61 m apart")
}
