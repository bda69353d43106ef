// Brings back the designs that Open and New have replaced.
import json
import test_tabs { BrowserTab, becomes_true, css, open_tab }
import ./pages { enter, figure, open_text, show, small_wall }
import ./rules/design { Design }

with test_tabs

fn named(name: Str) -> Design { Design { ..small_wall(), name } }
fn open_file(tab: BrowserTab, design: Design) { open_text(tab, "wall.json", json.encode(design)) }

fn saved(tab: BrowserTab) -> Design {
  json.decode<Design>(tab.stored(:local, "design") else return Design.example())
}

fn offered(tab: BrowserTab) -> List<Text> {
  tab.click("New")
  found = tab.texts(css(".replaced [role=menuitem]"))
  tab.press("escape")
  found
}

fn bring_back(tab: BrowserTab, position: Int) {
  tab.click("New")
  tab.click(css(".replaced [role=menuitem]:nth-of-type({position + 1})"))
}

test "a design that Open replaced comes back after a reload, and that can be undone" {
  set_time_limit(2m)
  tab = open_tab("/")
  expect offered(tab) == []
  enter(tab, "Name", "Moon base")
  enter(tab, "Rows", "6")
  show(tab, "Data")
  tab.click("Draw a chain")
  tab.focus(css(".elevation svg"))
  for key in ["enter", "right", "right", "enter"] { tab.press(key) }
  moon_base = saved(tab)
  expect moon_base.data_routing.drawn.map(chain => chain.size) == [3]

  open_file(tab, named("Harbor"))
  expect becomes_true(5s, () => tab.value("Name") == "Harbor")
  tab.reload()
  expect offered(tab) == ["Moon base 35 × 6"]
  bring_back(tab, 0)
  expect saved(tab) == moon_base and figure(tab, "Tiles") == "35 × 6 = 210"
  expect offered(tab) == ["Harbor 5 × 3", "Moon base 35 × 6"]
  tab.click("Undo")
  expect tab.value("Name") == "Harbor"
}

test "the latest five are offered, and a refused file adds none" {
  tab = open_tab("/")
  for name in ["A", "B", "C", "D", "E", "F"] { open_file(tab, named(name)) }
  open_text(tab, "notes.json", "[1, 2")
  expect offered(tab) == ["E 5 × 3", "D 5 × 3", "C 5 × 3", "B 5 × 3", "A 5 × 3"]
}
