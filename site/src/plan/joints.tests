import test_tabs { css, open_tab }
import ../pages { angles, enter, figure, open_small_wall }

with test_tabs

test "the buttons offer just the brackets' angles, and bend the chosen joint" {
  tab = open_small_wall()
  expect tab.texts(css(".joints .segmented button"))
    == ["−5°", "−2.5°", "0°", "+2.5°", "+5°", "+7.5°", "+10°"]
  expect tab.is_disabled("Next joint")
  tab.click("Previous joint")
  tab.click("−2.5°")
  expect angles(tab) == "0.0 0.0 -2.5 0.0" and tab.has_text(css(".joints h2"), "columns 3 and 4")
  expect tab.texts(css(".joints [aria-pressed=true]")) == ["−2.5°"]
  tab.click("Use on every joint")
  expect figure(tab, "Bend") == "-10.0°"
}

test "the arrow keys choose a joint and step it, as far as the brackets go" {
  tab = open_small_wall()
  for key in ["right", "down", "down", "down", "left", "left", "up"] {
    tab.press_in(css(".bars"), key)
  }

  expect angles(tab) == "0.0 2.5 0.0 -5.0"
}

test "a single column has nothing to bend" {
  tab = open_tab("/")
  enter(tab, "Columns", "1")
  expect tab.is_visible("One column has no joints. Add another, and you can bend between them.")
}

test "a wall that's too short for the chosen joint shows its last, until it's long enough again" {
  tab = open_tab("/")
  expect tab.texts(css(".joints h2")) == ["Joint 12 columns 12 and 13"]
  enter(tab, "Columns", "5")
  expect tab.texts(css(".joints h2")) == ["Joint 4 columns 4 and 5"]
  tab.click("Undo")
  expect tab.texts(css(".joints h2")) == ["Joint 12 columns 12 and 13"]
}
