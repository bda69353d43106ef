// Leaving a field whose typing is refused.
import test_tabs { BrowserTab, css, open_tab }
import ./pages { Pointer, figure, on_example, problems, show, unfold }
import ./rules/geometry { Point }

with test_tabs

fn expect_refused(tab: BrowserTab, field: Str, shown: Str) {
  expect tab.value(field) == shown
  expect tab.texts(css("#notices")) == ["{field}: This isn't valid. Dismiss"]
}

test "a press on the floor puts a refused height back, and enters one that's accepted" {
  (tab, pointer) = (open_tab("/"), each(Pointer.all))
  unfold(tab, "Stage")
  tab.type("Clear height m", "3,5")
  pointer.press(tab, on_example(-9.0, 3.0))
  expect_refused(tab, "Clear height m", "7.00")
  expect tab.is_disabled("Undo")

  tab.type("Clear height m", "3.5")
  pointer.press(tab, on_example(-9.0, 3.0))
  expect problems(tab) == ["The wall is 4.00 m tall, and the stage has 3.50 m."]
  expect tab.value("Clear height m") == "3.50" and tab.texts(css("#notices")).is_empty()
}

test "the drag still drags, and is the only change" {
  tab = open_tab("/")
  tab.type("Rows", "25")
  each(Pointer.all).drag(tab, on_example(0.3, 11.7), on_example(1.3, 11.7))
  expect_refused(tab, "Rows", "8")
  expect tab.value("Middle across m") == "1.00" and tab.value("Middle back m") == "10.00"
  tab.click("Undo")
  expect tab.value("Middle across m") == "0.00" and tab.value("Middle back m") == "10.00"
  expect tab.is_disabled("Undo")
}

test "a press on the chart or the lens's slider puts the columns back" {
  tab = open_tab("/")
  tab.type("Columns", "130")
  each(Pointer.all)
    .press(tab, Point { x: 25.0, y: 10.0 }, surface: each(".bars", "[aria-label=Lens]"))
  expect_refused(tab, "Columns", "35")
  expect figure(tab, "Tiles") == "35 × 8 = 280"
}

test "a press on the chain drawing puts the breaker back, and one on the pixel map the name" {
  (tab, pointer) = (open_tab("/"), each(Pointer.all))
  show(tab, "Power")
  tab.click("Draw a chain")
  tab.type("Breaker A", "3")
  pointer.press(tab, Point { x: 50.0, y: 300.0 }, surface: ".elevation svg")
  expect_refused(tab, "Breaker A", "16")
  expect tab.has_text(css("#budget"), "A circuit carries 2,944 W")

  show(tab, "Pixel map")
  tab.type("Name", "")
  pointer.press(tab, Point { x: 100.0, y: 100.0 }, surface: ".picture")
  expect tab.value("Name") == "Desert drive"
}
