// Leaving a field whose typing is refused.
import test_tabs { BrowserTab, css, open_tab, wait }
import ./pages {
  Pointer, boxes, figure, on_example, open_with_every_box, problems, saved_text, show, unfold,
}
import ./rules/geometry { Point }

with test_tabs

fn expect_refused(tab: BrowserTab, field: Str, shown: Str) {
  expect tab.value(field) == shown
  expect tab.texts(css("#notices")) == ["{field}: This isn't valid. Dismiss"]
}

test "a press on the floor puts a refused height back, and enters one that's accepted" {
  (tab, pointer) = (open_tab("/"), each(Pointer.all))
  unfold(tab, "Stage")
  tab.type("Clear height m", "3,5")
  pointer.press(tab, on_example(-9.0, 3.0))
  expect_refused(tab, "Clear height m", "7.00")
  expect tab.is_disabled("Undo")

  tab.type("Clear height m", "3.5")
  pointer.press(tab, on_example(-9.0, 3.0))
  expect problems(tab) == ["The wall is 4.00 m tall, and the stage has 3.50 m."]
  expect tab.value("Clear height m") == "3.5" and tab.texts(css("#notices")).is_empty()
}

test "the drag still drags, and is the only change" {
  tab = open_tab("/")
  tab.type("Rows", "25")
  each(Pointer.all).drag(tab, on_example(0.3, 11.7), on_example(1.3, 11.7))
  expect_refused(tab, "Rows", "8")
  expect tab.value("Middle across m") == "1.00" and tab.value("Middle back m") == "10.00"
  tab.click("Undo")
  expect tab.value("Middle across m") == "0.00" and tab.value("Middle back m") == "10.00"
  expect tab.is_disabled("Undo")
}

test "a press on the chart or the lens's slider puts the columns back" {
  tab = open_tab("/")
  tab.type("Columns", "130")
  each(Pointer.all)
    .press(tab, Point { x: 25.0, y: 10.0 }, surface: each(".bars", "[aria-label=Lens]"))
  expect_refused(tab, "Columns", "35")
  expect figure(tab, "Tiles") == "35 × 8 = 280"
}

test "a press on the chain drawing puts the breaker back, and one on the pixel map the name" {
  (tab, pointer) = (open_tab("/"), each(Pointer.all))
  show(tab, "Power")
  tab.click("Draw a chain")
  tab.type("Breaker A", "3")
  pointer.press(tab, Point { x: 50.0, y: 300.0 }, surface: ".elevation svg")
  expect_refused(tab, "Breaker A", "16")
  expect tab.has_text(css("#budget"), "A circuit carries 2,944 W")

  show(tab, "Pixel map")
  tab.type("Name", "")
  pointer.press(tab, Point { x: 100.0, y: 100.0 }, surface: ".picture")
  expect tab.value("Name") == "Desert drive"
}

// No field takes this, since it isn't a number and is too long for a name.
const nonsense = "x".repeat(121)

// This is quicker than a key at a time.
fn fill(tab: BrowserTab, field: Str, text: Str) {
  tab.type(field, "")
  tab.paste(field, text)
}

// Stet's notice and the page's toasts, which are then cleared away, along with any open menu.
fn take_messages(tab: BrowserTab) -> List<Text> {
  messages = tab.texts(css("#notices, [data-kind]"))
  tab.press("escape")
  if tab.is_visible("Dismiss") { tab.click("Dismiss") }
  wait(6s)
  messages
}

test "every field that refuses its typing shows the design again after a press, as after Tab" {
  set_time_limit(4m)
  (name, surface) = each(
    ("Plan", ".plan"),
    ("Data", ".elevation svg"),
    ("Power", ".elevation svg"),
    ("Rental list", "h1"),
  )
  (tab, text) = (open_with_every_box(name), each(nonsense, ""))
  if tab.is_visible("Draw a chain") { tab.click("Draw a chain") }
  for i, field in boxes(tab) {
    shown = tab.value(field)
    fill(tab, field, text)
    tab.press("tab")
    messages = take_messages(tab)
    expect tab.value(field) == shown and (text.is_empty() or messages.size == 1)

    fill(tab, field, text)
    Pointer.all[(i + text.size) % 2].press(tab, Point { x: 20.0, y: 10.0 }, surface: surface)
    expect (field, tab.value(field), take_messages(tab)) == (field, shown, messages)
  }
}

// Things to press, with the tool that's chosen first. Some can be dragged, and some can't.
table Exit | tab: Str      | tool: Str?     | selector: Str {
  plan     | "Plan"        | none           | ".plan"
  sketch   | "Plan"        | "Draw a curve" | ".plan"
  chart    | "Plan"        | none           | ".bars"
  slider   | "Plan"        | none           | "[aria-label=Lens]"
  zoom     | "Plan"        | none           | "[aria-label='Zoom in']"
  menu     | "Plan"        | none           | "button[aria-label=New]"
  next_tab | "Plan"        | none           | "[role=tab]:nth-child(2)"
  chain    | "Data"        | none           | ".elevation svg"
  pen      | "Data"        | "Draw a chain" | ".elevation svg"
  marks    | "Floor marks" | none           | ".plan"
  picture  | "Pixel map"   | none           | ".picture"
  table    | "Pixel map"   | none           | ".tiles"
}

test "whatever is pressed, the field is put back and left, and the page says why once" {
  set_time_limit(4m)
  exit = each(Exit.all)
  tab = open_tab("/")
  for pointer in Pointer.all {
    for is_entered in [false, true] {
      show(tab, exit.tab)
      if exit.tool is some(tool) { tab.click(tool) }
      fill(tab, "Name", nonsense)
      if is_entered { tab.press("enter") }
      pointer.press(tab, Point { x: 15.0, y: 10.0 }, surface: exit.selector)
      expect tab.value("Name") == "Desert drive" and not tab.is_focused("Name")
      expect take_messages(tab) == ["Name: This isn't valid. Dismiss"]
    }
  }
}

// The message comes up over the chart, between the press and the start of its drag.
test "a press or a drag just where the message appears does what it would with no typing" {
  set_time_limit(3m)
  (tab, pointer) = (open_tab("/"), each(Pointer.all))
  tab.type("Rows", "25")
  tab.press("tab")
  (chart, button) = (tab.bounding_box(css(".bars")), tab.bounding_box("Dismiss"))
  _ = take_messages(tab)
  from = Point {
    x: button.x + button.width / 2.0 - chart.x,
    y: button.y + button.height / 2.0 - chart.y,
  }

  is_drag = each(false, true)
  var outcomes = List<Text?>()
  for is_typed in [false, true] {
    if is_typed { tab.type("Rows", "25") }
    if is_drag {
      pointer.drag(tab, from, from - Point { x: 100.0 }, surface: ".bars")
    } else {
      pointer.press(tab, from, surface: ".bars")
    }

    outcomes.push(saved_text(tab))
    if is_typed { expect_refused(tab, "Rows", "8") }
    tab.click("Undo")
  }

  expect outcomes[0] == outcomes[1]
}

test "the message that a press brought up can be dismissed, by a tap or by the keyboard" {
  tab = open_tab("/")
  tab.type("Rows", "25")
  Pointer.finger.press(tab, on_example(-9.0, 3.0))
  if each(true, false) { tab.tap("Dismiss") } else { tab.press_in("Dismiss", "enter") }
  expect tab.texts(css("#notices")).is_empty()
}

test "on a phone, the page doesn't scroll back to the field" {
  tab = open_tab("/")
  tab.resize(390, 500)
  tab.type("Rows", "25")
  tab.hover(css(".plan"))
  before = tab.bounding_box(css(".plan"))
  expect tab.bounding_box("Rows").y > 500.0
  Pointer.finger.press(tab, on_example(-9.0, 3.0))
  expect_refused(tab, "Rows", "8")
  expect tab.bounding_box(css(".plan")) == before
}
