// The pixel map's search, and Ctrl+Z in it.
import random
import test_tabs { BrowserTab, css, open_tab }
import ../pages { enter, figure, file_rows, show }

with test_tabs

const search = "Find a tile or a chain"

// The tiles of the rows that are in view.
fn found(tab: BrowserTab) -> List<Text> { tab.texts(css(".tiles tbody tr > :first-child")) }

test "a search finds tiles and chains but not pixels, and doesn't reach the file" {
  tab = open_tab("/")
  show(tab, "Pixel map")
  tab.type(search, "20C")
  expect found(tab) == ["20C"]
  tab.click("Table (CSV)")
  rows = file_rows(tab)
  expect rows.size == 1 + 280 and rows[0].starts_with("Tile |") and rows[1].starts_with("1A |")

  // The second of these is column 20's X.
  for pixels in ["1920", "3344"] {
    tab.type(search, pixels)
    expect not found(tab).any(text => text[0].is_digit())
  }

  tab.type(search, "P18")
  expect found(tab).join(" ") == "35A 35B 35C 35D 35E 35F 35G 35H"
}

test "Ctrl+Z takes back the search first, and only then the last change" {
  tab = open_tab("/")
  enter(tab, "Rows", "5")
  show(tab, "Pixel map")
  tab.type(search, "20C")
  expect found(tab) == ["20C"]
  tab.press("ctrl+z")
  expect tab.value(search) == "" and found(tab).first() == "1A"
  expect figure(tab, "Tiles") == "35 × 5 = 175"
  tab.press("ctrl+z")
  expect figure(tab, "Tiles") == "35 × 8 = 280"
}

test "a search is kept when it's left, and Ctrl+Z goes back to that one" {
  tab = open_tab("/")
  show(tab, "Pixel map")
  tab.type(search, "20C")
  tab.click(css(".picture"))
  expect tab.value(search) == "20C" and found(tab) == ["20C"]
  tab.type(search, "21C")
  expect found(tab) == ["21C"]
  tab.press("ctrl+z")
  expect tab.value(search) == "20C" and found(tab) == ["20C"] and tab.is_disabled("Undo")
}

// The browser has its own ways to empty a search, which are Escape and this × in the box.
fn press_cross(tab: BrowserTab) {
  box = tab.bounding_box(search)
  tab.point_at(search, box.width - 17.0, box.height / 2.0)
  tab.pointer_down()
  tab.pointer_up()
}

type Step = type_text | escape | cross | enter | leave | undo | redo

test "Ctrl+Z takes back all that was done in the box since it was entered, or else one change" {
  set_time_limit(3m)
  var rng = random.new(u64(each(0..3)))
  tab = open_tab("/")
  rows = [8, 7, 6, 5]
  for count in rows[1..] { enter(tab, "Rows", "{count}") }
  show(tab, "Pixel map")
  tab.click(search)

  // `kept` is what Ctrl+Z should bring back, if there's any typing.
  var now = rows.size - 1, text = "", kept: Text? = none
  for _ in 0..60 {
    step = if rng.below(3) == 0 { Step.type_text } else { Step.all[rng.below(Step.all.size)] }
    before = copy text
    match step {
      :type_text => {
        text = ["20C", "21C", "35A"][rng.below(3)]
        tab.type(search, text)
        kept = kept else before
      }
      :escape | :cross => {
        if step == :escape { tab.press("escape") } else { press_cross(tab) }
        text = ""
        if not before.is_empty() { kept = kept else before }
      }
      :enter | :leave => {
        if step == :enter { tab.press("enter") } else { tab.click(css(".picture")) }
        tab.focus(search)
        kept = none
      }
      :undo => {
        tab.press("ctrl+z")
        if kept.take() is some(earlier) { text = earlier } else { now = max(now - 1, 0) }
      }
      :redo => {
        tab.press("ctrl+shift+z")
        if kept is none { now = min(now + 1, rows.size - 1) }
      }
    }

    expect tab.is_focused(search) and tab.value(search) == text
    expect if text.is_empty() { found(tab).first() == "1A" } else { found(tab) == [text] }
    expect figure(tab, "Tiles") == "35 × {rows[now]} = {35 * rows[now]}"
  }
}

test "Ctrl+Z brings back a kept search that was emptied" {
  tab = open_tab("/")
  enter(tab, "Rows", "5")
  show(tab, "Pixel map")
  tab.type(search, "20C")
  tab.click(css(".picture"))
  if each(true, false) { tab.press_in(search, "escape") } else { press_cross(tab) }
  expect tab.value(search) == ""
  tab.press("ctrl+z")
  expect tab.value(search) == "20C" and found(tab) == ["20C"]
  expect figure(tab, "Tiles") == "35 × 5 = 175"
}
