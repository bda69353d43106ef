// The video input's settings, as they're typed, saved and opened.
import json
import test_tabs { BrowserTab, becomes_true, css, open_tab }
import ../pages { enter, open_small_wall, open_text, show, unfold }
import ../rules/design { Design }

with test_tabs

const fields = ["Input width px", "Input height px", "Slices across, at least"]
const usual: List<Text> = ["3840", "2160", "1"]

fn settings(tab: BrowserTab) -> List<Text> {
  show(tab, "Data")
  fields.map(field => tab.value(field))
}

test "the input's settings are undone, and outlast a reload and a file" {
  tab = open_tab("/")
  expect settings(tab) == usual
  for i, value in ["8192", "1080", "120"] { enter(tab, fields[i], value) }
  tab.click("Undo")
  expect settings(tab) == ["8192", "1080", "1"]
  tab.click("Redo")
  tab.reload()
  expect settings(tab) == ["8192", "1080", "120"]
  tab.click("Save")
  enter(tab, "Input width px", "4096")
  open_text(tab, "wall.json", tab.downloads()[0].text())
  expect becomes_true(5s, () => settings(tab) == ["8192", "1080", "120"])
}

test "a setting that's out of range is turned down" {
  (field, value) = each((0, "8193"), (0, "15"), (1, "8193"), (2, "0"), (2, "121"))
  tab = open_tab("/")
  show(tab, "Data")
  enter(tab, fields[field], value)
  expect settings(tab) == usual and tab.is_disabled("Undo")
}

test "an input that can't hold one tile is refused, and so is a tile that outgrows it" {
  tab = open_tab("/")
  show(tab, "Data")
  enter(tab, "Input height px", "175")
  expect tab.is_visible("One tile is 176 × 176 px, and a video input would hold only 3,840 × 175.")
  expect settings(tab) == usual and tab.is_disabled("Undo")

  enter(tab, "Input height px", "176")
  show(tab, "Plan")
  unfold(tab, "Tiles")
  tab.type("Tile model", "Close-up 1.6 mm")
  expect tab.is_visible("One tile is 320 × 320 px, and a video input would hold only 3,840 × 176.")
  expect tab.value("Tile model") == "studio" and tab.value("Pixels down") == "176"
}

test "a file whose input can't hold one tile is refused, with both sizes" {
  tab = open_small_wall()
  open_text(tab, "low.json", json.encode(Design.example()).replace(":2160", ":175"))
  expect tab.is_visible(
    "low.json isn't a wall that this page can build. One tile is 176 × 176 px, and a video input would hold only 3,840 × 175."
  )
  expect tab.value("Name") == "Small" and tab.is_disabled("Undo")
}

// Its tile is the largest that there can be.
const saved_before_slices =
  `{"name":"Older","wall":{"brackets":{"angles":[0.0,5.0]},"joints":[5.0],"rows":2},`
    + `"pose":{"x":0,"y":10,"heading":0},"stage":{"width":22.00,"depth":13.00,"height":7.00,"obstacles":[]},`
    + `"equipment":{"tile":{"width_mm":500,"height_mm":500,"pixels_wide":1024,"pixels_high":1024,"kilograms":9.4,"watts":180},`
    + `"port_pixels":2000000,"ports_per_processor":10,"volts":230,"amps":16,"load_percent":80,"circuits_per_distro":12},`
    + `"rigging":{"spacing":2,"foot_depth":1.25,"walkway":0.80,"ballast_kg":150},`
    + `"shot":{"camera":{"x":0.00,"y":2.00},"actor":{"x":0.00,"y":6.50},"focal_mm":18},`
    + `"data_routing":{"pattern":"columns","drawn":[]},"power_routing":{"pattern":"columns","drawn":[]},"spare_percent":5}`

type Source = file | browser | new_menu

test "an older design gets the usual input, wherever it was kept" {
  tab = open_tab("/")
  show(tab, "Data")
  for field in fields {
    enter(tab, field, if field == fields[2] { "3" } else { "1920" })
  }

  match each(Source.all) {
    :file => open_text(tab, "older.json", saved_before_slices)
    :browser => tab.store(:local, "design", saved_before_slices)
    :new_menu => {
      tab.store(:local, "shelf", "\{\"designs\":[{saved_before_slices}]}")
      tab.click("New")
      tab.click(css(".replaced [role=menuitem]"))
    }
  }

  expect becomes_true(5s, () => tab.value("Name") == "Older")
  expect settings(tab) == usual
}
