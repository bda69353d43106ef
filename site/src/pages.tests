// Helpers for the page tests.
import csv
import json
import test_tabs { BoundingBox, BrowserTab, css, open_tab, role }
import ./plan/lens { Lens, to_drawing }
import ./rules/brackets { Kit }
import ./rules/design { Design }
import ./rules/footprint { Pose }
import ./rules/geometry { Point }
import ./rules/helpers { route }
import ./rules/wall { Wall }

// Five flat columns of three tiles, from 1.25 m left of the center line to 1.25 m right, 8 m back.
pub fn small_wall() -> Design {
  Design {
    name: "Small",
    wall: Wall(Kit.click_lock.brackets(), [0, 0, 0, 0], 3),
    pose: Pose { y: 8.0 },
  }
}

pub fn open_design(saved: Design) -> BrowserTab {
  tab = open_tab("/")
  tab.store(:local, "design", json.encode(saved))
  tab
}

pub fn open_small_wall() -> BrowserTab { open_design(small_wall()) }

// The small wall's Data tab, with ports that drive seven tiles.
pub fn open_small_data() -> BrowserTab {
  tab = open_small_wall()
  show(tab, "Data")
  enter(tab, "Pixels per port", "220000")
  tab
}

pub fn open_text(tab: BrowserTab, name: Str, text: Str) {
  tab.add_file(name, "application/json", text.bytes)
  tab.type(css("input[type=file]"), name)
}

// Every joint's angle, as the chart shows them.
pub fn angles(tab: BrowserTab) -> Text {
  shown = List.filled_by(
    tab.count(css(".slot")),
    i => tab.attribute(css(".slot:nth-of-type({i + 1})"), "data-angle"),
  )
  shown.map(angle => angle else "?").join(" ")
}

// One of the figures above the tabs.
pub fn figure(tab: BrowserTab, label: Str) -> Text {
  position = tab.texts(css(".summary dt")).find(label) else panic("there's no such figure")
  tab.texts(css(".summary dd"))[position]
}

// Where the wall stands, as its fields give it.
pub fn pose_fields(tab: BrowserTab) -> List<Text> {
  ["Middle across m", "Middle back m", "Turned °"].map(field => tab.value(field))
}

pub fn enter(tab: BrowserTab, field: Str, text: Str) {
  tab.type(field, text)
  tab.press("enter")
}

pub fn unfold(tab: BrowserTab, title: Str) { tab.click(css("summary h2", text: title)) }

pub fn problems(tab: BrowserTab) -> List<Text> { tab.texts(css(".checks small")) }

// The line beside the tools, on the plan or a cabling tab.
pub fn hint(tab: BrowserTab) -> Text { tab.texts(css("#hint"))[0] }

// Where the stage's floor is drawn in the window.
pub fn stage_box(tab: BrowserTab) -> BoundingBox { tab.bounding_box(css(".floor .grid")) }

// Points at a place on a stage that's 22 m wide, as the default and the example's are.
pub fn point_at_stage(tab: BrowserTab, x: F64, y: F64) {
  (plan, floor) = (tab.bounding_box(css(".plan-frame")), stage_box(tab))
  (left, top) = (floor.x - plan.x, floor.y - plan.y)
  tab.point_at(
    css(".plan-frame"),
    left + floor.width * (x + 11.0) / 22.0,
    top + floor.height - floor.width * y / 22.0,
  )
}

pub fn drag_on_stage(tab: BrowserTab, path: [(F64, F64)]) {
  point_at_stage(tab, path[0].0, path[0].1)
  tab.pointer_down()
  for (x, y) in path[1..] { point_at_stage(tab, x, y) }
  tab.pointer_up()
}

// Where the plan first draws a place on the example's stage, in the drawing's units.
pub fn on_example(x: F64, y: F64) -> Point { Lens(Design.example().stage).to_view(Point { x, y }) }

// Where the middle of something on the plan is drawn now, in the same units.
pub fn middle_of(tab: BrowserTab, selector: Str) -> Point {
  (plan, box) = (tab.bounding_box(css(".plan")), tab.bounding_boxes(css(selector))[0])
  to_drawing(
    Point { x: box.x + box.width / 2.0 - plan.x, y: box.y + box.height / 2.0 - plan.y },
    PointerEvent { width: plan.width, height: plan.height },
  )
}

// Every kind of thing that can be pressed on the example's plan, with the tool that shows it.
pub table Thing | tool: Str      | selector: Str {
  floor         | "Arrange"      | ".floor text"
  wall          | "Arrange"      | ".area-service polygon:nth-child(18)"
  turn          | "Arrange"      | "#turn circle"
  end           | "Arrange"      | "#end-right circle"
  joint         | "Arrange"      | "#joint-17 .dot"
  obstacle      | "Arrange"      | ".obstacle polygon"
  camera        | "Arrange"      | "#camera circle"
  actor         | "Draw a curve" | "#actor circle"
  pencil        | "Draw a curve" | ".floor text"
  guide         | "Draw a curve" | ".guide-handle circle"
}

pub type Pointer = mouse | finger

// The places are in a drawing's own units, and otherwise in pixels.
pub fn Pointer.drag(self, tab: BrowserTab, from: Point, to: Point, surface: Str = ".plan") {
  match self {
    :mouse => {
      tab.point_at(css(surface), from.x, from.y)
      tab.pointer_down()
      tab.point_at(css(surface), to.x, to.y)
      tab.pointer_up()
    }
    :finger => {
      tab.finger_down(css(surface), from.x, from.y)
      tab.finger_move(css(surface), to.x, to.y)
      tab.finger_up()
    }
  }
}

pub fn Pointer.press(self, tab: BrowserTab, at: Point, surface: Str = ".plan") {
  match self {
    :mouse => {
      tab.point_at(css(surface), at.x, at.y)
      tab.pointer_down()
      tab.pointer_up()
    }
    :finger => {
      tab.finger_down(css(surface), at.x, at.y)
      tab.finger_up()
    }
  }
}

pub fn show(tab: BrowserTab, name: Str) { tab.click(role(:tab, name)) }

// `side` is "Columns" or "Rows". This leaves the plan showing.
pub fn resize_wall(tab: BrowserTab, side: Str, count: Str) {
  show(tab, "Plan")
  enter(tab, side, count)
}

// Presses on the first of these tiles and moves over the others, without letting go. It aims at
// where square tiles are drawn from the front.
pub fn trace_tiles(tab: BrowserTab, labels: Str) {
  rows = tab.texts(css(".elevation .rulers text")).count(label => not label[0].is_digit())
  for i, cell in route(labels) {
    (x, y) = (50.0 + 40.0 * F64(cell.column), 40.0 * F64(rows - cell.row) - 20.0)
    tab.point_at(css(".elevation svg"), x, y)
    if i == 0 { tab.pointer_down() }
  }
}

// The table's rows, with bars between their cells. `within` selects one table of several.
pub fn table_rows(tab: BrowserTab, within: Str = "") -> List<Text> {
  cells = tab.texts(css("{within} tbody :is(td, th)")).filter(text => not text.is_empty())
  cells.chunks(tab.count(css("{within} thead th"))).map(row => row.join(" | "))
}

// The table of slices, without its buttons.
pub fn slice_rows(tab: BrowserTab) -> List<Text> {
  show(tab, "Pixel map")
  table_rows(tab, within: ".slices").map(row => row.replace(" | Test card", ""))
}

// The cells of the latest CSV file, starting with its header.
fn file_cells(tab: BrowserTab) -> List<List<Text>> {
  file = tab.downloads().last() else panic("a file was saved")
  csv.rows(file.text(), ',')
}

// The same, in the form of `table_rows`.
pub fn file_rows(tab: BrowserTab) -> List<Text> { file_cells(tab).map(row => row.join(" | ")) }

// Saves a tab's CSV file, and returns its cells without the header.
pub fn download_table(tab: BrowserTab, name: Str, button: Str = "Table (CSV)") -> List<List<Text>> {
  show(tab, name)
  tab.click(button)
  file_cells(tab)[1..].list()
}

// Opens the small wall at one of its tabs, with an obstacle and with nothing folded away.
pub fn open_with_every_box(name: Str) -> BrowserTab {
  var design = small_wall()
  design.stage.add_obstacle()
  tab = open_design(design)
  show(tab, name)
  for title in tab.texts(css("summary h2")) { unfold(tab, title) }
  tab
}

// The label of every box that can be typed in. They're found by Tab, so that a new one is included.
pub fn boxes(tab: BrowserTab) -> List<Text> {
  box = ":is(textarea, input:not([type=range], [type=radio], [type=checkbox], [type=file]))"
  var labels = List<Text>()
  tab.focus("Name")
  while labels.size < tab.count(css(box)) {
    if tab.count(css("{box}:focus")) == 1 { labels.push(tab.name_of(css(":focus"))) }
    tab.press("tab")
  }

  labels
}

// It's none until the first change.
pub fn saved_text(tab: BrowserTab) -> Text? { tab.stored(:local, "design") }

pub fn saved_design(tab: BrowserTab) -> Design {
  json.decode<Design>(saved_text(tab) else panic("a design has been saved"))
}
