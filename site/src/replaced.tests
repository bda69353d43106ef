// Brings back the designs that Open and New have replaced.
import json
import random
import test_tabs { BrowserTab, becomes_true, css, open_tab }
import ./pages { enter, figure, open_text, saved_design, saved_text, show, small_wall }
import ./rules/design { Design }
import ./rules/shapes { Shape }

with test_tabs

fn named(name: Str) -> Design { Design { ..small_wall(), name } }
fn open_file(tab: BrowserTab, design: Design) { open_text(tab, "wall.json", json.encode(design)) }

fn current_design(tab: BrowserTab) -> Design {
  if saved_text(tab) is none { Design.example() } else { saved_design(tab) }
}

fn offered(tab: BrowserTab) -> List<Text> {
  tab.click("New")
  found = tab.texts(css(".replaced [role=menuitem]"))
  tab.press("escape")
  found
}

fn bring_back(tab: BrowserTab, position: Int) {
  tab.click("New")
  tab.click(css(".replaced [role=menuitem]:nth-of-type({position + 1})"))
}

test "a design that Open replaced comes back after a reload, and that can be undone" {
  set_time_limit(2m)
  tab = open_tab("/")
  expect offered(tab) == []
  enter(tab, "Name", "Moon base")
  enter(tab, "Rows", "6")
  show(tab, "Data")
  tab.click("Draw a chain")
  tab.focus(css(".elevation svg"))
  for key in ["enter", "right", "right", "enter"] { tab.press(key) }
  moon_base = current_design(tab)
  expect moon_base.data_routing.drawn.map(chain => chain.size) == [3]

  open_file(tab, named("Harbor"))
  expect becomes_true(5s, () => tab.value("Name") == "Harbor")
  tab.reload()
  expect offered(tab) == ["Moon base 35 × 6"]
  bring_back(tab, 0)
  expect current_design(tab) == moon_base and figure(tab, "Tiles") == "35 × 6 = 210"
  expect offered(tab) == ["Harbor 5 × 3", "Moon base 35 × 6"]
  tab.click("Undo")
  expect tab.value("Name") == "Harbor"
}

test "the latest five are offered, and a refused file adds none" {
  tab = open_tab("/")
  for name in ["A", "B", "C", "D", "E", "F"] { open_file(tab, named(name)) }
  open_text(tab, "notes.json", "[1, 2")
  expect offered(tab) == ["E 5 × 3", "D 5 × 3", "C 5 × 3", "B 5 × 3", "A 5 × 3"]
}

type Step = set_rows | open | new_shape | new_example | bring_back | undo | reload

fn start_new(tab: BrowserTab, label: Str) {
  tab.click("New")
  tab.click(label)
}

test "whatever two tabs do, both offer the latest five different designs that were replaced" {
  set_time_limit(4m)
  tabs = [open_tab("/"), open_tab("/")]
  var rng = random.new(each(0..4)), history = List<Design>()
  for _ in 0..30 {
    // There are few files and sizes, so that the same design often comes round again.
    (tab, step, pick) = (tabs[rng.below(2)], Step.all[rng.below(Step.all.size)], rng.below(5))
    before = current_design(tab)
    match step {
      :set_rows => enter(tab, "Rows", "{pick + 1}")
      :open => open_file(tab, named("File {pick}"))
      :new_shape => start_new(tab, Shape.all[pick % Shape.all.size].label)
      :new_example => start_new(tab, "The example, on its own stage")
      :bring_back => if latest_five(history).get(pick) is some(wanted) {
        bring_back(tab, pick)
        expect current_design(tab) == wanted
      }
      :undo => if tab.is_enabled("Undo") { tab.click("Undo") }
      :reload => tab.reload()
    }

    if step is not :set_rows | :undo | :reload and current_design(tab) != before {
      history.push(before)
    }

    expected = latest_five(history).map(it => "{it.name} {it.wall.columns()} × {it.wall.rows}")
    expect offered(tabs[0]) == expected and offered(tabs[1]) == expected
  }
}

fn latest_five(history: [Design]) -> List<Design> {
  var found = List<Design>()
  for design in reverse history {
    if found.size < 5 and not found.has(design) { found.push(design) }
  }

  found
}

test "another tab's change that hasn't been heard yet is what's kept" {
  tab = open_tab("/")
  tab.store(:local, "design", json.encode(named("Theirs")), is_heard: false)
  open_file(tab, named("Mine"))
  expect offered(tab) == ["Theirs 5 × 3"] and current_design(tab) == named("Mine")
}

test "a design that the browser has no room to keep is saved as a file" {
  tab = open_tab("/")
  open_file(tab, named("Harbor"))
  expect tab.downloads().is_empty()
  tab.set_storage_full(true)
  start_new(tab, "The example, on its own stage")
  expect tab.downloads().map(file => json.decode<Design>(file.text())) == [named("Harbor")]
  expect tab.is_visible("This browser couldn't keep “Harbor”, so it's been saved as a file.")
}
