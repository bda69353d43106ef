// Ctrl+Z and Ctrl+Shift+Z, while the cursor is in a field.
import test_tabs { css, open_tab }
import ./pages { angles, enter, figure, show }

with test_tabs

test "after Enter, they undo and redo the entry" {
  tab = open_tab("/")
  show(tab, "Data")
  enter(tab, "Seams after columns", "5, 25")
  show(tab, "Plan")
  enter(tab, "Columns", "21")
  expect figure(tab, "Bend") == "100.0°"
  for (key, columns, bend) in [
    ("ctrl+z", "35", "145.0°"),
    ("ctrl+shift+z", "21", "100.0°"),
    ("ctrl+z", "35", "145.0°"),
  ] {
    tab.press(key)
    expect tab.is_focused("Columns") and tab.value("Columns") == columns
    expect figure(tab, "Bend") == bend
  }

  tab.press("tab")
  expect figure(tab, "Bend") == "145.0°"
  show(tab, "Data")
  expect tab.value("Seams after columns") == "5, 25"
}

test "Ctrl+Z doesn't reach into another field, and takes back just the typing in its own" {
  tab = open_tab("/")
  enter(tab, "Rows", "5")
  bends = angles(tab)
  tab.click(css("#joint-17 .dot"))
  tab.click("+7.5°")
  expect figure(tab, "Bend") == "147.5°"
  tab.click("Name")
  tab.press("ctrl+z")
  expect angles(tab) == bends and tab.value("Rows") == "5"
  tab.press("tab")
  expect figure(tab, "Tiles") == "35 × 5 = 175"

  tab.type("Rows", "7")
  tab.press("ctrl+z")
  expect tab.value("Rows") == "5"
  tab.press("tab")
  expect figure(tab, "Tiles") == "35 × 5 = 175"
}
