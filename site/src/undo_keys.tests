// Ctrl+Z and Ctrl+Shift+Z, while the cursor is in a field.
import random
import test_tabs { BrowserTab, css, open_tab }
import ./pages { angles, boxes, enter, figure, open_with_every_box, saved_text, show, unfold }

with test_tabs

test "after Enter, they undo and redo the entry" {
  tab = open_tab("/")
  show(tab, "Data")
  enter(tab, "Seams after columns", "5, 25")
  show(tab, "Plan")
  enter(tab, "Columns", "21")
  expect figure(tab, "Bend") == "100.0°"
  for (key, columns, bend) in [
    ("ctrl+z", "35", "145.0°"),
    ("ctrl+shift+z", "21", "100.0°"),
    ("ctrl+z", "35", "145.0°"),
  ] {
    tab.press(key)
    expect tab.is_focused("Columns") and tab.value("Columns") == columns
    expect figure(tab, "Bend") == bend
  }

  tab.press("tab")
  expect figure(tab, "Bend") == "145.0°"
  show(tab, "Data")
  expect tab.value("Seams after columns") == "5, 25"
}

test "Ctrl+Z doesn't reach into another field, and takes back just the typing in its own" {
  tab = open_tab("/")
  enter(tab, "Rows", "5")
  bends = angles(tab)
  tab.click(css("#joint-17 .dot"))
  tab.click("+7.5°")
  expect figure(tab, "Bend") == "147.5°"
  tab.click("Name")
  tab.press("ctrl+z")
  expect angles(tab) == bends and tab.value("Rows") == "5"
  tab.press("tab")
  expect figure(tab, "Tiles") == "35 × 5 = 175"

  tab.type("Rows", "7")
  tab.press("ctrl+z")
  expect tab.value("Rows") == "5"
  tab.press("tab")
  expect figure(tab, "Tiles") == "35 × 5 = 175"
}

// A field of each kind, with its tab, and texts that it takes and shows just as they're typed.
table Entry | tab: Str      | label: Str                           | first: Str | second: Str {
  name      | "Plan"        | "Name"                               | "Moon"     | "Mars"
  columns   | "Plan"        | "Columns"                            | "21"       | "30"
  back      | "Plan"        | "Middle back m"                      | "9.25"     | "8.00"
  seams     | "Data"        | "Seams after columns"                | "5, 15"    | "12"
  volts     | "Power"       | "Supply V"                           | "208"      | "120"
  spares    | "Rental list" | "Extra tiles, brackets and cables %" | "15"       | "20"
}

type Step = type_text | enter | leave | undo | redo

test "in any field, they take back the typing or walk through the designs that there have been" {
  set_time_limit(4m)
  entry = each(Entry.all)
  var rng = random.new(u64(Int(entry)))
  tab = open_tab("/")

  // The first change is in another field, where the browser's own undo would reach it.
  enter(tab, "Rows", "6")
  earlier = saved_text(tab)
  enter(tab, "Rows", "5")
  show(tab, entry.tab)
  tab.click(entry.label)

  // Each design as it was saved, with what the field showed then.
  var designs: List<(Text?, Text)> = [
    (earlier, tab.value(entry.label)),
    (saved_text(tab), tab.value(entry.label)),
  ]

  var now = 1, typed: Text? = none
  for _ in 0..40 {
    step = [Step.type_text, :type_text, :enter, :leave, :undo, :undo, :redo][rng.below(7)]
    match step {
      :type_text => {
        text = if rng.below(2) == 0 { entry.first } else { entry.second }
        tab.type(entry.label, text)
        typed = text
      }
      :enter | :leave => {
        tab.press(if step == :enter { "enter" } else { "shift+tab" })
        tab.focus(entry.label)
        if typed.take() is some(text) and text != designs[now].1 {
          now += 1
          designs.truncate(now)
          designs.push((saved_text(tab), text))
          expect designs[now].0 != designs[now - 1].0
        }
      }
      :undo => {
        if typed is none and now == 0 { continue }
        tab.press("ctrl+z")
        if typed.take() is none { now -= 1 }
      }
      :redo => {
        tab.press("ctrl+shift+z")
        if typed is none and now + 1 < designs.size { now += 1 }
      }
    }

    expect tab.is_focused(entry.label) and saved_text(tab) == designs[now].0
    expect tab.value(entry.label) == (typed else designs[now].1)
  }
}

test "in every box on every tab, Ctrl+Z takes back the typing, and only then the last change" {
  set_time_limit(4m)
  tab = open_with_every_box(
    each("Plan", "Data", "Power", "Floor marks", "Pixel map", "Rental list")
  )
  earlier = saved_text(tab)
  enter(tab, "Name", "Moon")
  latest = saved_text(tab)
  for box in boxes(tab) {
    tab.focus(box)
    before = (tab.value(box), tab.screen(), latest)
    tab.type(box, "4")
    tab.press("ctrl+z")
    expect (tab.value(box), tab.screen(), saved_text(tab)) == before
    tab.press("ctrl+z")
    expect (box, saved_text(tab)) == (box, earlier)
    tab.press("ctrl+shift+z")
  }
}

test "text that the field won't take is still typing, even after Enter" {
  tab = open_tab("/")
  enter(tab, "Rows", "5")
  enter(tab, "Columns", "many")
  tab.press("ctrl+z")
  expect tab.value("Columns") == "35" and tab.count(css("input:invalid")) == 0
  expect figure(tab, "Tiles") == "35 × 5 = 175"
  tab.press("ctrl+z")
  expect figure(tab, "Tiles") == "35 × 8 = 280"
  enter(tab, "Columns", "21")
  expect figure(tab, "Tiles") == "21 × 8 = 168"
}

test "Ctrl+Z doesn't bring back a number that another tab has replaced" {
  (tab, other) = (open_tab("/"), open_tab("/"))
  tab.type("Rows", "7")
  enter(other, "Rows", "6")
  tab.press("ctrl+z")
  expect tab.value("Rows") == "6"
  tab.press("tab")
  expect figure(tab, "Tiles") == "35 × 6 = 210"
}

test "a slider and a list have no typing, so there Ctrl+Z undoes the change" {
  tab = open_tab("/")
  tab.press_in("Lens", "right")
  expect tab.is_visible("19 mm")
  tab.press("ctrl+z")
  expect tab.is_focused("Lens") and tab.is_visible("18 mm")

  unfold(tab, "Tiles")
  tab.type("Tile model", "Close-up 1.6 mm")
  expect figure(tab, "Pixels") == "11,200 × 2,560"
  tab.press_in("Tile model", "ctrl+z")
  expect figure(tab, "Pixels") == "6,160 × 1,408" and tab.is_disabled("Undo")
}
