// A drag that starts while a field has typing that hasn't been entered.
import json
import test_tabs { BoundingBox, BrowserTab, css, open_tab }
import ./pages {
  Pointer, Thing, angles, enter, figure, middle_of, on_example, saved_design, saved_text, show,
  stage_box, unfold,
}
import ./rules/design { Design }
import ./rules/geometry { Point }

with test_tabs

// That's 20 px, in the tests' window.
fn push_back(pointer: Pointer, tab: BrowserTab, selector: Str) {
  from = middle_of(tab, selector)
  pointer.drag(tab, from, from - Point { y: 21.7 })
}

test "it doesn't bend a joint that has moved away, or one that has gone" {
  set_time_limit(2m)
  pointer = each(Pointer.all)
  (tool, selector) = each(
    ("Arrange", "#joint-17 .dot"),
    ("Arrange", "#joint-30 .dot"),
    ("Draw a curve", ".guide-handle:last-child circle"),
  )

  tab = open_tab("/")
  tab.click(tool)
  tab.type("Columns", "21")
  push_back(pointer, tab, selector)
  expect figure(tab, "Tiles") == "21 × 8 = 168" and angles(tab) == ["5.0"; 20].join(" ")
}

test "it bends a joint that's still there, and the typing is entered" {
  tab = open_tab("/")
  tab.type("Name", "Moon")
  push_back(each(Pointer.all), tab, "#joint-17 .dot")
  tab.reload()
  expect angles(tab).words().list()[16] == "7.5" and figure(tab, "Bend") == "147.5°"
  expect tab.value("Name") == "Moon"
}

// Between them, these move or remove each thing on the plan, and leave each where it is.
const typings = [
  ("Wall", "Columns", "21"),
  ("Wall", "Columns", "41"),
  ("Wall", "Middle across m", "-3"),
  ("Tiles", "Tile width mm", "300"),
  ("Stage", "Stage width m", "30"),
  ("Camera and actor", "Camera across m", "4"),
  ("Camera and actor", "Actor back m", "5"),
]

fn start_again(tab: BrowserTab) {
  tab.store(:local, "design", json.encode(Design.example()))
  tab.click("Show all")
}

// What's saved, and where the floor is drawn.
fn outcome(tab: BrowserTab) -> (Text?, BoundingBox) { (saved_text(tab), stage_box(tab)) }

test "it does what it would after Enter, or nothing if what was pressed is no longer there" {
  set_time_limit(5m)
  position = each(0..typings.size)
  (group, field, text) = typings[position]
  tab = open_tab("/")
  if group != "Wall" { unfold(tab, group) }
  for thing in Thing.all {
    pointer = Pointer.all[(position + Int(thing)) % 2]
    start_again(tab)
    tab.click(thing.tool)
    from = middle_of(tab, thing.selector)
    to = from + Point { x: 70.0, y: 30.0 }
    tab.type(field, text)
    pointer.drag(tab, from, to)
    unentered = outcome(tab)

    start_again(tab)
    enter(tab, field, text)
    entered = outcome(tab)
    has_stayed = tab.count(css(thing.selector)) > 0 and middle_of(tab, thing.selector) == from
    pointer.drag(tab, from, to)
    expect (thing, unentered) == (thing, outcome(tab)) or (not has_stayed and unentered == entered)
  }
}

test "the wall is still dragged by a part that it keeps, and a sketch starts on one that it loses" {
  pointer = each(Pointer.all)
  tab = open_tab("/")
  tab.type("Columns", "21")
  pointer.drag(tab, on_example(0.3, 11.7), on_example(1.3, 11.7))
  expect figure(tab, "Tiles") == "21 × 8 = 168" and tab.value("Middle across m") == "1.00"

  tab.click("Draw a curve")
  tab.type("Columns", "3")
  pointer.drag(tab, on_example(-2.0, 11.0), on_example(6.0, 11.0))
  expect figure(tab, "Tiles") == "16 × 8 = 128"
}

test "on the chart, it bends the joint that's there now, if there is one" {
  pointer = each(Pointer.all)
  tab = open_tab("/")
  top = Point { x: tab.bounding_box(css(".bars")).width * 0.6, y: 5.0 }
  tab.type("Columns", "5")
  pointer.drag(tab, top, top + Point { x: 20.0 }, surface: ".bars")
  expect angles(tab) == "5.0 5.0 10.0 5.0"

  // The chart goes, so the rest of that drag is over the window.
  tab.type("Columns", "1")
  box = tab.bounding_box(css(".bars"))
  from = Point { x: box.x + 20.0, y: box.y + 5.0 }
  pointer.drag(tab, from, from + Point { x: 200.0 }, surface: ".app")
  expect figure(tab, "Tiles") == "1 × 8 = 8"
  tab.click("Undo")
  expect angles(tab) == "5.0 5.0 10.0 5.0"
}

test "a chain that's drawn stops at the seam that was typed" {
  tab = open_tab("/")
  show(tab, "Data")
  tab.click("Draw a chain")
  tab.type("Seams after columns", "3")
  (from, to) = (Point { x: 50.0, y: 300.0 }, Point { x: 250.0, y: 300.0 })
  each(Pointer.all).drag(tab, from, to, surface: ".elevation svg")
  saved = saved_design(tab)
  expect saved.seams == [3] and saved.data_routing.drawn.map(chain => chain.size) == [3]
}

test "the lens's slider and the pixel map enter the typing too" {
  (name, surface) = each(("Plan", "[aria-label=Lens]"), ("Pixel map", ".picture"))
  tab = open_tab("/")
  show(tab, name)
  tab.type("Name", "Moon")
  (from, to) = (Point { x: 25.0, y: 10.0 }, Point { x: 90.0, y: 10.0 })
  each(Pointer.all).drag(tab, from, to, surface: surface)
  expect saved_design(tab).name == "Moon"
}
