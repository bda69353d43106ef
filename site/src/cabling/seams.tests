// Cables the example, whose seam is between columns 18 and 19.
import test_tabs { BrowserTab, css, open_tab }
import ../pages { enter, file_rows, resize_wall, show, table_rows, trace_tiles }

with test_tabs

const seam_hint = "A data chain can't cross a seam between slices."

fn open_example_data() -> BrowserTab {
  tab = open_tab("/")
  show(tab, "Data")
  tab
}

fn drawn(tab: BrowserTab) -> List<Text> { table_rows(tab).filter(row => row.contains("Release")) }

test "a drawn chain is cut by a new seam, and is whole again when that goes" {
  tab = open_example_data()
  enter(tab, "Input width px", "8192")
  tab.click("Draw a chain")
  trace_tiles(tab, "17A 20A")
  tab.pointer_up()
  whole: List<Text> = [
    "D9 Release | Processor 1, port 9 | V1 | 17A | 20A | 4 | 123,904 px 20% | 10 m",
  ]
  expect drawn(tab) == whole
  enter(tab, "Input width px", "3840")
  expect drawn(tab) == [
    "D9 Release | Processor 1, port 9 | V1 | 17A | 18A | 2 | 61,952 px 10% | 10 m",
    "D11 Release | Processor 2, port 1 | V2 | 19A | 20A | 2 | 61,952 px 10% | 10 m",
  ]
  tab.reload()
  show(tab, "Data")
  enter(tab, "Input width px", "8192")
  expect drawn(tab) == whole
}

test "a data chain that's being drawn stops at the seam and says why, but a power chain goes on" {
  tab = open_example_data()
  tab.click("Draw a chain")
  trace_tiles(tab, "17B 20B")
  expect tab.is_visible(seam_hint)
  tab.pointer_up()
  expect tab.is_visible(seam_hint)
  expect drawn(tab).map(row => row.contains("| 17B | 18B | 2 |")) == [true]

  show(tab, "Power")
  expect not tab.is_visible(seam_hint)
  trace_tiles(tab, "17B 20B")
  expect tab.is_visible("4 of at most 16 tiles.")
  tab.pointer_up()
  expect drawn(tab).map(row => row.contains("| 17B | 20B | 4 |")) == [true]

  // What lay beyond the seam wasn't kept.
  show(tab, "Data")
  enter(tab, "Input width px", "8192")
  expect drawn(tab).map(row => row.contains("| 17B | 18B | 2 |")) == [true]
  expect not tab.is_visible(seam_hint)
}

test "the hint counts tiles again once the pointer is back in the slice" {
  tab = open_example_data()
  tab.click("Draw a chain")
  trace_tiles(tab, "17B 20B 18C")
  expect tab.is_visible("3 of at most 20 tiles.")
}

test "the arrow keys stop at a seam too" {
  tab = open_example_data()
  enter(tab, "Slices across, at least", "18")
  tab.click("Draw a chain")
  for key in ["enter", "right", "right", "right"] { tab.press_in(css(".elevation svg"), key) }
  expect tab.is_visible(seam_hint)
  tab.press("enter")
  expect drawn(tab).map(row => row.contains("| 1A | 2A | 2 |")) == [true]
}

test "the data table and its file name each chain's slice, and those for power don't" {
  tab = open_example_data()
  expect tab.is_visible("18 chains on 2 processors")
  expect table_rows(tab)[8..10].list() == [
    "D9 | Processor 1, port 9 | V1 | 17A | 18A | 16 | 495,616 px 77% | 10 m",
    "D10 | Processor 2, port 1 | V2 | 19A | 20A | 16 | 495,616 px 77% | 10 m",
  ]
  tab.click("Whole rows")
  expect tab.is_visible("16 chains on 2 processors")
  expect table_rows(tab)[8].starts_with("D9 | Processor 2, port 1 | V2 | 19A | 35A |")
  tab.click("Table (CSV)")
  expect file_rows(tab)[8].ends_with("17H 18H | V1") and file_rows(tab)[9].ends_with("35A | V2")

  show(tab, "Power")
  tab.click("Table (CSV)")
  expect tab.downloads()[1].text().lines()[0].ends_with(",Tiles in order")
  expect table_rows(tab)[9] == "P10 | Distro 1, circuit 10 | 19A | 20A | 16 | 2,880 W 98% | 10 m"
}

test "a taller wall's upper slices have their own chains, processors and feeds" {
  tab = open_example_data()
  resize_wall(tab, "Rows", "13")
  show(tab, "Data")
  expect tab.is_visible("30 chains on 4 processors")
  expect table_rows(tab)[9]
    == "D10 | Processor 2, port 1 | V2 | 1H | 3M | 18 | 557,568 px 86% | 20 m"
}

test "asking for another slice can save a processor, and is undone" {
  tab = open_example_data()
  resize_wall(tab, "Columns", "42")
  show(tab, "Data")
  expect tab.is_visible("22 chains on 4 processors")
  enter(tab, "Slices across, at least", "3")
  expect tab.is_visible("21 chains on 3 processors")
    and tab.count(css(".elevation .slice-name")) == 3
  tab.click("Undo")
  expect tab.is_visible("22 chains on 4 processors")
    and tab.count(css(".elevation .slice-name")) == 2
}

// These attributes of each element that's selected, as in "30,0".
fn places(tab: BrowserTab, selector: Str, inner: Str, attributes: [Str]) -> List<Text> {
  List.filled_by(tab.count(css(selector)), i => {
    element = css(":nth-child({i + 1} of {selector}) {inner}")
    attributes.map(name => tab.attribute(element, name) else "?").join(",")
  })
}

fn seams(tab: BrowserTab) -> List<Text> { places(tab, ".seams line", "", ["x1", "y1", "x2", "y2"]) }
fn name_places(tab: BrowserTab) -> List<Text> { places(tab, ".slice-name", "text", ["x", "y"]) }

test "the data drawing shows the seams and the slices' names, from either side" {
  // The seams are 18 columns along from 30, and 6 rows down.
  tab = open_example_data()
  resize_wall(tab, "Rows", "13")
  show(tab, "Data")
  expect tab.texts(css(".slice-name")) == ["V1", "V2", "V3", "V4"]
  expect name_places(tab) == ["390,360", "390,120", "1070,360", "1070,120"]
  expect seams(tab) == ["30,240,750,240", "750,240,750,520", "750,240,1430,240", "750,0,750,240"]
  tab.click("Seen from behind")
  expect name_places(tab) == ["1070,360", "1070,120", "350,360", "350,120"]
  expect seams(tab) == ["710,240,710,520", "710,240,1430,240", "710,0,710,240", "30,240,710,240"]
  show(tab, "Power")
  expect tab.count(css(".seams line, .slice-name")) == 0
}

test "a typed seam cuts a drawn chain while it's there, and stops one that's being drawn" {
  tab = open_example_data()
  enter(tab, "Seams after columns", "20")
  tab.click("Draw a chain")
  trace_tiles(tab, "17A 20A")
  tab.pointer_up()
  whole = drawn(tab)
  expect whole.map(row => row.contains("| V1 | 17A | 20A | 4 |")) == [true]
  enter(tab, "Seams after columns", "18")
  expect drawn(tab).size == 2
  expect drawn(tab)[0].contains("| V1 | 17A | 18A | 2 |")
  expect drawn(tab)[1].contains("| V2 | 19A | 20A | 2 |")
  enter(tab, "Seams after columns", "20")
  expect drawn(tab) == whole

  trace_tiles(tab, "19B 22B")
  tab.pointer_up()
  expect tab.is_visible(seam_hint)
  expect drawn(tab).size == 2 and drawn(tab)[1].contains("| V1 | 19B | 20B | 2 |")
}

test "the data drawing shows typed seams for the wall's full height" {
  tab = open_example_data()
  enter(tab, "Seams after columns", "10, 25")
  expect tab.texts(css(".slice-name")) == ["V1", "V2", "V3"]
  expect seams(tab) == ["430,0,430,320", "1030,0,1030,320"]
}
