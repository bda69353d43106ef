// Cables the example, whose seam is between columns 18 and 19.
import test_tabs { BrowserTab, css, open_tab }
import ../pages { enter, show, table_rows }
import ../rules/helpers { route }

with test_tabs

const seam_hint = "A data chain stops at a seam, since its processor takes only one slice."

fn open_data() -> BrowserTab {
  tab = open_tab("/")
  show(tab, "Data")
  tab
}

// Presses on the first tile and moves over the others, without letting go.
fn trace_tiles(tab: BrowserTab, labels: Str) {
  for i, cell in route(labels) {
    (x, y) = (50.0 + 40.0 * F64(cell.column), 300.0 - 40.0 * F64(cell.row))
    tab.point_at(css(".elevation svg"), x, y)
    if i == 0 { tab.pointer_down() }
  }
}

fn drawn(tab: BrowserTab) -> List<Text> { table_rows(tab).filter(row => row.contains("Release")) }

test "a drawn chain is cut by a new seam, and is whole again when that goes" {
  tab = open_data()
  enter(tab, "Input width px", "8192")
  tab.click("Draw a chain")
  trace_tiles(tab, "17A 20A")
  tab.pointer_up()
  whole: List<Text> = ["D9 Release | Processor 1, port 9 | 17A | 20A | 4 | 123,904 px 20% | 10 m"]
  expect drawn(tab) == whole
  enter(tab, "Input width px", "3840")
  expect drawn(tab) == [
    "D9 Release | Processor 1, port 9 | 17A | 18A | 2 | 61,952 px 10% | 10 m",
    "D11 Release | Processor 2, port 1 | 19A | 20A | 2 | 61,952 px 10% | 10 m",
  ]
  tab.reload()
  show(tab, "Data")
  enter(tab, "Input width px", "8192")
  expect drawn(tab) == whole
}

test "a data chain that's being drawn stops at the seam and says why, but a power chain goes on" {
  tab = open_data()
  tab.click("Draw a chain")
  trace_tiles(tab, "17B 20B")
  expect tab.is_visible(seam_hint)
  tab.pointer_up()
  expect tab.is_visible(seam_hint)
  expect drawn(tab).map(row => row.contains("| 17B | 18B | 2 |")) == [true]

  show(tab, "Power")
  expect not tab.is_visible(seam_hint)
  trace_tiles(tab, "17B 20B")
  expect tab.is_visible("4 of at most 16 tiles.")
  tab.pointer_up()
  expect drawn(tab).map(row => row.contains("| 17B | 20B | 4 |")) == [true]

  // What lay beyond the seam wasn't kept.
  show(tab, "Data")
  enter(tab, "Input width px", "8192")
  expect drawn(tab).map(row => row.contains("| 17B | 18B | 2 |")) == [true]
  expect not tab.is_visible(seam_hint)
}

test "the hint counts tiles again once the pointer is back in the slice" {
  tab = open_data()
  tab.click("Draw a chain")
  trace_tiles(tab, "17B 20B 18C")
  expect tab.is_visible("3 of at most 20 tiles.")
}

test "the arrow keys stop at a seam too" {
  tab = open_data()
  enter(tab, "Slices across, at least", "18")
  tab.click("Draw a chain")
  for key in ["enter", "right", "right", "right"] { tab.press_in(css(".elevation svg"), key) }
  expect tab.is_visible(seam_hint)
  tab.press("enter")
  expect drawn(tab).map(row => row.contains("| 1A | 2A | 2 |")) == [true]
}
