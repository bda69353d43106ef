// Ctrl+Z in the pixel map's search.
import test_tabs { BrowserTab, css, open_tab }
import ../pages { enter, figure, show }

with test_tabs

const search = "Find a tile or a chain"

// The tiles of the rows that are in view.
fn found(tab: BrowserTab) -> List<Text> { tab.texts(css(".tiles tbody tr > :first-child")) }

test "it takes back the search first, and only then the last change" {
  tab = open_tab("/")
  enter(tab, "Rows", "5")
  show(tab, "Pixel map")
  tab.type(search, "20C")
  expect found(tab) == ["20C"]
  tab.press("ctrl+z")
  expect tab.value(search) == "" and found(tab).first() == "1A"
  expect figure(tab, "Tiles") == "35 × 5 = 175"
  tab.press("ctrl+z")
  expect figure(tab, "Tiles") == "35 × 8 = 280"
}

test "a search is kept when it's left, and Ctrl+Z goes back to that one" {
  tab = open_tab("/")
  show(tab, "Pixel map")
  tab.type(search, "20C")
  tab.click(css(".picture"))
  expect tab.value(search) == "20C" and found(tab) == ["20C"]
  tab.type(search, "21C")
  expect found(tab) == ["21C"]
  tab.press("ctrl+z")
  expect tab.value(search) == "20C" and found(tab) == ["20C"] and tab.is_disabled("Undo")
}
