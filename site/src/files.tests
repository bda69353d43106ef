import test_tabs { BrowserTab, becomes_true, css, open_tab }
import ./pages {
  enter, figure, open_small_wall, open_text, show, small_wall, table_rows, open_design,
}
import ./rules/grid { Cell }
import ./rules/helpers { route }
import ./rules/routing { Routing }

with test_tabs

test "a saved file opens as the same wall, and opening it can be undone" {
  tab = open_small_wall()
  enter(tab, "Name", "Moon base")
  tab.click("Save")
  saved = tab.downloads()[0]
  expect saved.name == "Moon base - wall.json"
  tab.click("New")
  tab.click("The example, on its own stage")
  open_text(tab, saved.name, saved.text())
  expect figure(tab, "Tiles") == "5 × 3 = 15" and tab.is_visible("Opened “Moon base”.")
  tab.click("Undo")
  expect tab.value("Name") == "Desert drive"
}

test "a file that's damaged, or has an angle that its brackets lack, is refused" {
  tab = open_tab("/")
  open_text(tab, "notes.json", "[1, 2")
  open_text(tab, "bent.json", json.encode(small_wall()).replace(`"joints":[0.0`, `"joints":[1.0`))
  expect tab.is_visible("notes.json isn't a wall that this page can build.")
  expect tab.is_visible("bent.json isn't a wall that this page can build.")
  expect tab.is_disabled("Undo")
}

test "a new shape keeps the rows and the name" {
  tab = open_small_wall()
  tab.click("New")
  tab.click("A gentle arc")
  expect figure(tab, "Tiles") == "27 × 3 = 81" and figure(tab, "Bend") == "65.0°"
  expect tab.value("Name") == "Small" and tab.value("Middle back m") == "12.45"
}

test "a saved design that can't be read is reported, and isn't lost" {
  tab = open_tab("/")
  tab.store(:local, "design", "damaged")
  expect tab.is_visible(
    "The wall that was saved in this browser can't be read, so this is the example."
  )
  enter(tab, "Rows", "5")
  expect tab.count(css(".app > .alert")) == 0 and tab.stored(:local, "design.unread") == "damaged"
}

test "the warning saves the text that can't be read, just as it is" {
  text = each("damaged", "", "\{\"name\": \"Café\",\n")
  tab = open_tab("/")
  tab.store(:local, "design", text)
  tab.reload()
  tab.click("Save its text as a file")
  expect tab.downloads().map(file => file.text()) == [text.text()]
}

fn open_example_with(tab: BrowserTab, breaker: Str) {
  open_text(tab, "edited.json", json.encode(Design.example()).replace(`"amps":16,`, breaker))
}

test "a misspelled setting is refused by name, and the open design stays" {
  tab = open_small_wall()
  open_example_with(tab, `"amp":10,`)
  expect tab.value("Name") == "Small" and tab.is_disabled("Undo")
  expect tab.is_visible("edited.json has a setting that this page doesn't know: “equipment.amp”.")
}

test "a setting that's edited is used, and one that's missing gets its default" {
  (breaker, total) = each((`"amps":10,`, "35 chains on 3 distros"), ("", "18 chains on 2 distros"))
  tab = open_small_wall()
  open_example_with(tab, breaker)
  expect becomes_true(5s, () => tab.value("Name") == "Desert drive")
  show(tab, "Power")
  expect tab.is_visible(total)
}

test "a drawn tile that's outside a file's wall doesn't come back when the wall grows" {
  tab = open_tab("/")
  stray = Design { ..small_wall(), data_routing: Routing { drawn: [route("1D")] } }
  open_text(tab, "stray.json", json.encode(stray))
  expect becomes_true(5s, () => tab.value("Name") == "Small")
  enter(tab, "Rows", "4")
  show(tab, "Data")
  expect table_rows(tab) == ["D1 | Processor 1, port 1 | V1 | 1A | 5D | 20 | 619,520 px 96% | 10 m"]
}

test "a design has just the drawn tiles that are in its wall, from a file or from the browser" {
  // These go round the wall's edge, one tile outside it and one inside.
  cells = [-1, 0, 4, 5].flat_map(column => [-1, 0, 2, 3].map(row => Cell {
    column: i32(column),
    row: i32(row),
  }))

  drawn = Routing { drawn: [route("9Z"), cells] }
  stray = Design { ..small_wall(), data_routing: drawn, power_routing: drawn }
  is_file = each(true, false)
  tab = if is_file { open_tab("/") } else { open_design(stray) }
  if is_file { open_text(tab, "stray.json", json.encode(stray)) }
  tab.click("Save")
  kept = Routing { drawn: [route("1A 1C 5A 5C")] }
  expect json.decode<Design>(tab.downloads()[0].text())
    == Design { ..stray, data_routing: kept, power_routing: kept }
}

test "a file of 2,000,000 bytes opens, and a larger one doesn't" {
  set_time_limit(2m)
  tab = open_tab("/")
  text = json.encode(Design { ..Design.example(), name: "Padded" })
  open_text(tab, "big.json", text.pad_end(2_000_001))
  expect tab.is_visible("big.json isn't a wall that this page can build.")
  expect tab.value("Name") == "Desert drive"
  open_text(tab, "big.json", text.pad_end(2_000_000))
  expect becomes_true(5s, () => tab.value("Name") == "Padded")
}
