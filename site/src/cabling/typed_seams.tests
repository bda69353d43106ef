// Places the example's seams by hand.
import test_tabs { BrowserTab, becomes_true, css, open_tab }
import ../pages { enter, open_text, resize_wall, show, slice_rows, table_rows }

with test_tabs

const field = "Seams after columns"

fn open_with(typed: Str) -> BrowserTab {
  tab = open_tab("/")
  type_seams(tab, typed)
  tab
}

fn type_seams(tab: BrowserTab, typed: Str) {
  show(tab, "Data")
  enter(tab, field, typed)
}

fn shown_seams(tab: BrowserTab) -> Text {
  show(tab, "Data")
  tab.value(field)
}

fn slice_columns(tab: BrowserTab) -> List<Text> {
  slice_rows(tab).map(row => row.split_text(" | ").list()[1].text())
}

test "one seam can save a data chain, and leaves power as it was" {
  set_time_limit(2m)
  tab = open_tab("/")
  resize_wall(tab, "Rows", "5")
  show(tab, "Power")
  power = table_rows(tab)
  expect shown_seams(tab) == "" and tab.is_visible("10 chains on 2 processors")
  enter(tab, field, "20")
  expect tab.is_visible("9 chains on 2 processors")
  expect table_rows(tab)[5].starts_with("D6 | Processor 2, port 1 | V2 | 21A |")
  expect slice_rows(tab) == [
    "V1 | 1 to 20 | A to E | 0 | 0 | 3520 | 880 | 1",
    "V2 | 21 to 35 | A to E | 3520 | 0 | 2640 | 880 | 2",
  ]
  show(tab, "Power")
  expect table_rows(tab) == power and not tab.is_visible(field)
}

test "two seams are shown in order, and the chains and the paperwork follow them" {
  set_time_limit(2m)
  tab = open_with("25, 10 25")
  expect tab.value(field) == "10, 25" and tab.is_visible("18 chains on 3 processors")
  expect slice_columns(tab) == ["1 to 10", "11 to 25", "26 to 35"]
  tab.type("Find a tile or a chain", "20C")
  expect becomes_true(2s, () => table_rows(tab, within: ".tiles").size == 1)
  expect table_rows(tab, within: ".tiles")
    == ["20C | 3344 | 880 | 176 | 176 | D10 | P10 | V2 | 1584 | 880 | 2 | 5 | 14"]
  show(tab, "Rental list")
  expect table_rows(tab).has("Video cable | Data | 3 | 1 | 4")
}

test "the same seams in another order are tidied, and aren't a step to undo" {
  tab = open_with("10, 25")
  enter(tab, field, " 25,10,")
  expect tab.value(field) == "10, 25"
  tab.click("Undo")
  expect tab.value(field) == "" and tab.is_disabled("Undo")
}

test "a tall wall's rows are still divided evenly" {
  set_time_limit(2m)
  tab = open_tab("/")
  resize_wall(tab, "Rows", "13")
  type_seams(tab, "15")
  expect tab.is_visible("30 chains on 4 processors")
  expect slice_rows(tab) == [
    "V1 | 1 to 15 | A to G | 0 | 1056 | 2640 | 1232 | 1",
    "V2 | 1 to 15 | H to M | 0 | 0 | 2640 | 1056 | 2",
    "V3 | 16 to 35 | A to G | 2640 | 1056 | 3520 | 1232 | 3",
    "V4 | 16 to 35 | H to M | 2640 | 0 | 3520 | 1056 | 4",
  ]
}

test "the least number of slices is ignored until the field is emptied" {
  set_time_limit(2m)
  even: List<Text> = ["1 to 7", "8 to 14", "15 to 21", "22 to 28", "29 to 35"]
  tab = open_tab("/")
  show(tab, "Data")
  enter(tab, "Slices across, at least", "5")
  expect slice_columns(tab) == even
  type_seams(tab, "20")
  expect slice_columns(tab) == ["1 to 20", "21 to 35"]
  type_seams(tab, "")
  expect slice_columns(tab) == even
  tab.click("Undo")
  expect shown_seams(tab) == "20"
}

test "the seams move when the wall grows" {
  tab = open_with("10, 25")
  resize_wall(tab, "Columns", "37")
  expect shown_seams(tab) == "11, 26"
}

test "a seam is dropped with the last column on its left, and Undo brings both back" {
  set_time_limit(2m)
  tab = open_with("1, 20")
  resize_wall(tab, "Columns", "33")
  expect shown_seams(tab) == "19" and slice_columns(tab) == ["1 to 19", "20 to 33"]
  tab.click("Undo")
  expect shown_seams(tab) == "1, 20" and slice_columns(tab) == ["1", "2 to 20", "21 to 35"]
}

test "anything but a number within the wall is refused, with the range" {
  tab = open_with("20")
  enter(tab, field, each("0", "35", "12.5", "15, ten"))
  expect tab.is_visible("Use whole numbers from 1 to 34, with commas or spaces between them.")
  expect tab.value(field) == "20"
  tab.click("Undo")
  expect tab.value(field) == "" and tab.is_disabled("Undo")
}

test "the last column can be a slice by itself" {
  expect slice_columns(open_with("15, 34")) == ["1 to 15", "16 to 34", "35"]
}

test "a wall of one column refuses every seam" {
  tab = open_tab("/")
  resize_wall(tab, "Columns", "1")
  type_seams(tab, "1")
  expect tab.is_visible("A wall of one column has no place for a seam.") and tab.value(field) == ""
}

fn warnings(tab: BrowserTab) -> List<Text> {
  show(tab, "Data")
  tab.texts(css("#extra-seams"))
}

const also_cut =
  "Your seams leave a part that's too wide for an input, so the wall is also cut after"

test "a seam that leaves too much for one input stays, and the page names the seam that it adds" {
  set_time_limit(2m)
  tab = open_with("5")
  expect tab.value(field) == "5" and warnings(tab) == ["{also_cut} column 20."]
  expect slice_columns(tab) == ["1 to 5", "6 to 20", "21 to 35"]
  show(tab, "Data")
  enter(tab, "Input width px", "8192")
  expect warnings(tab) == [] and slice_columns(tab) == ["1 to 5", "6 to 35"]
}

test "so does one whose slices outgrow the input later" {
  set_time_limit(2m)
  tab = open_with("20")
  expect warnings(tab) == []
  resize_wall(tab, "Columns", "39")
  expect shown_seams(tab) == "22" and warnings(tab) == ["{also_cut} column 11."]
  enter(tab, "Input width px", "1920")
  expect shown_seams(tab) == "22" and warnings(tab) == ["{also_cut} columns 8, 15, 31."]
  expect slice_columns(tab) == ["1 to 8", "9 to 15", "16 to 22", "23 to 31", "32 to 39"]
}

test "the seams outlast a reload, and Save, New and Open" {
  set_time_limit(2m)
  tab = open_with("10, 25")
  tab.reload()
  expect shown_seams(tab) == "10, 25"
  tab.click("Save")
  tab.click("New")
  tab.click("A horseshoe")
  expect shown_seams(tab) == ""
  open_text(tab, "wall.json", tab.downloads()[0].text())
  expect becomes_true(5s, () => tab.value(field) == "10, 25")
}

const saved_before_typed_seams =
  `{"name":"Older","wall":{"brackets":{"angles":[0.0,5.0]},"joints":[5.0,0.0,0.0,5.0],"rows":2},`
    + `"pose":{"x":0,"y":10,"heading":0},"stage":{"width":22.00,"depth":13.00,"height":7.00,"obstacles":[]},`
    + `"equipment":{"tile":{"width_mm":500,"height_mm":500,"pixels_wide":176,"pixels_high":176,"kilograms":9.4,"watts":180},`
    + `"port_pixels":650000,"ports_per_processor":10,"input_width":3840,"input_height":2160,"least_slices_across":3,`
    + `"volts":230,"amps":16,"load_percent":80,"circuits_per_distro":12},`
    + `"rigging":{"spacing":2,"foot_depth":1.25,"walkway":0.80,"ballast_kg":150},`
    + `"shot":{"camera":{"x":0.00,"y":2.00},"actor":{"x":0.00,"y":6.50},"focal_mm":18},`
    + `"data_routing":{"pattern":"columns","drawn":[]},"power_routing":{"pattern":"columns","drawn":[]},"spare_percent":5}`

test "an older design has the field empty, and the slices that it had" {
  set_time_limit(2m)
  tab = open_with("1")
  if each(true, false) {
    open_text(tab, "older.json", saved_before_typed_seams)
  } else {
    tab.store(:local, "design", saved_before_typed_seams)
  }

  expect becomes_true(5s, () => tab.value("Name") == "Older")
  expect shown_seams(tab) == "" and slice_columns(tab) == ["1 to 2", "3 to 4", "5"]
}
