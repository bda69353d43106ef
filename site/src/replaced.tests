// Brings back the designs that Open and New have replaced.
import json
import test_tabs { BrowserTab, becomes_true, css, open_tab }
import ./pages { enter, figure, open_text, show, small_wall }
import ./rules/design { Design }

with test_tabs

fn named(name: Str) -> Design { Design { ..small_wall(), name } }
fn open_file(tab: BrowserTab, design: Design) { open_text(tab, "wall.json", json.encode(design)) }

fn saved(tab: BrowserTab) -> Design {
  json.decode<Design>(tab.stored(:local, "design") else return Design.example())
}

fn offered(tab: BrowserTab) -> List<Text> {
  tab.click("New")
  found = tab.texts(css(".replaced [role=menuitem]"))
  tab.press("escape")
  found
}

fn bring_back(tab: BrowserTab, position: Int) {
  tab.click("New")
  tab.click(css(".replaced [role=menuitem]:nth-of-type({position + 1})"))
}

test "a design that Open replaced comes back after a reload, and that can be undone" {
  set_time_limit(2m)
  tab = open_tab("/")
  expect offered(tab) == []
  enter(tab, "Name", "Moon base")
  enter(tab, "Rows", "6")
  show(tab, "Data")
  tab.click("Draw a chain")
  tab.focus(css(".elevation svg"))
  for key in ["enter", "right", "right", "enter"] { tab.press(key) }
  moon_base = saved(tab)
  expect moon_base.data_routing.drawn.map(chain => chain.size) == [3]

  open_file(tab, named("Harbor"))
  expect becomes_true(5s, () => tab.value("Name") == "Harbor")
  tab.reload()
  expect offered(tab) == ["Moon base 35 × 6"]
  bring_back(tab, 0)
  expect saved(tab) == moon_base and figure(tab, "Tiles") == "35 × 6 = 210"
  expect offered(tab) == ["Harbor 5 × 3", "Moon base 35 × 6"]
  tab.click("Undo")
  expect tab.value("Name") == "Harbor"
}

test "the latest five are offered, and a refused file adds none" {
  tab = open_tab("/")
  for name in ["A", "B", "C", "D", "E", "F"] { open_file(tab, named(name)) }
  open_text(tab, "notes.json", "[1, 2")
  expect offered(tab) == ["E 5 × 3", "D 5 × 3", "C 5 × 3", "B 5 × 3", "A 5 × 3"]
}

// There are few of each, so that the same design often comes round again.
type Few = Int where 1 <= it <= 4

type Step =
  | set_rows(Few)
  | open(Few)
  | new_shape(Bool)
  | new_example
  | bring_back(Few)
  | undo
  | reload

type Steps = List<(Step, Bool)> where it.size <= 14

fn start_new(tab: BrowserTab, label: Str) {
  tab.click("New")
  tab.click(label)
}

test "whatever two tabs do, both offer the latest five different designs that were replaced" (
  steps: Steps,
) {
  set_time_limit(4m)
  tabs = [open_tab("/"), open_tab("/")]
  var history = List<Design>()
  for (step, is_second) in steps {
    tab = tabs[if is_second { 1 } else { 0 }]
    (before, kept) = (saved(tab), latest_five(history))
    match step {
      :set_rows(rows) => enter(tab, "Rows", "{rows}")
      :open(number) => open_file(tab, named("File {number}"))
      :new_shape(is_flat) => start_new(tab, if is_flat { "A flat wall" } else { "A single column" })
      :new_example => start_new(tab, "The example, on its own stage")
      :bring_back(number) => if kept.get(number - 1) is some(wanted) {
        bring_back(tab, number - 1)
        expect saved(tab) == wanted
      }
      :undo => if tab.is_enabled("Undo") { tab.click("Undo") }
      :reload => tab.reload()
    }

    if step is not :set_rows(_) | :undo | :reload and saved(tab) != before { history.push(before) }
    expected = latest_five(history).map(it => "{it.name} {it.wall.columns()} × {it.wall.rows}")
    expect offered(tabs[0]) == expected and offered(tabs[1]) == expected
  }
}

fn latest_five(history: [Design]) -> List<Design> {
  var found = List<Design>()
  for design in reverse history {
    if found.size < 5 and not found.has(design) { found.push(design) }
  }

  found
}

test "another tab's change that hasn't been heard yet is what's kept" {
  tab = open_tab("/")
  tab.store(:local, "design", json.encode(named("Theirs")), is_heard: false)
  open_file(tab, named("Mine"))
  expect offered(tab) == ["Theirs 5 × 3"] and saved(tab) == named("Mine")
}

test "a design that the browser has no room to keep is saved as a file" {
  tab = open_tab("/")
  open_file(tab, named("Harbor"))
  expect tab.downloads().is_empty()
  tab.set_storage_full(true)
  start_new(tab, "The example, on its own stage")
  expect tab.downloads().map(file => json.decode<Design>(file.text())) == [named("Harbor")]
  expect tab.is_visible("This browser couldn't keep “Harbor”, so it's been saved as a file.")
}
