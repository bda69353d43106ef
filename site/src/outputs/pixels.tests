import test_tabs { BrowserTab, TestFile, becomes_true, css }
import ../pages { enter, file_rows, open_design, show, slice_rows, small_wall, table_rows }
import ../rules/design { Design }
import ../rules/equipment { Model, Specs }

with test_tabs

// Tall tiles, of which a port drives eight and a circuit feeds five.
fn open_pixels(across: Int, up: Int) -> BrowserTab {
  var design = small_wall()
  design.equipment = Specs { tile: Model.tall.tile(), amps: 10 }
  design.set_columns(across)
  design.set_rows(up)
  tab = open_design(design)
  show(tab, "Pixel map")
  tab
}

fn png_size(file: TestFile) -> Text { "{file.body.be32(16) else 0} × {file.body.be32(20) else 0}" }

test "the table and its file give each tile's patch and chains" {
  tab = open_pixels(3, 2)
  expect tab.is_visible("576 × 768 pixels")
  expect table_rows(tab, within: ".tiles") == [
    "1A | 0 | 384 | 192 | 384 | D1 | P1 | V1 | 0 | 384 | 1 | 1 | 1",
    "1B | 0 | 0 | 192 | 384 | D1 | P1 | V1 | 0 | 0 | 1 | 1 | 2",
    "2A | 192 | 384 | 192 | 384 | D1 | P1 | V1 | 192 | 384 | 1 | 1 | 4",
    "2B | 192 | 0 | 192 | 384 | D1 | P1 | V1 | 192 | 0 | 1 | 1 | 3",
    "3A | 384 | 384 | 192 | 384 | D1 | P2 | V1 | 384 | 384 | 1 | 1 | 5",
    "3B | 384 | 0 | 192 | 384 | D1 | P2 | V1 | 384 | 0 | 1 | 1 | 6",
  ]
  tab.click("Table (CSV)")
  expect tab.downloads()[0].name == "Small - pixel map.csv"
  expect file_rows(tab)[0]
    == "Tile | X | Y | Width | Height | Data chain | Power chain | Slice | Slice X | Slice Y | Processor | Port | Place in chain"
  expect file_rows(tab)[1..].list() == table_rows(tab, within: ".tiles")
  tab.type("Find a tile or a chain", "P2")
  expect becomes_true(2s, () => table_rows(tab, within: ".tiles").size == 2)
}

fn open_example(up: Int) -> BrowserTab {
  var design = Design.example()
  design.set_rows(up)
  tab = open_design(design)
  show(tab, "Pixel map")
  tab
}

test "the table of slices and its file give each one's tiles, pixels and processors" {
  (up, expected) = each(
    (
      8,
      "V1 | 1 to 18 | A to H | 0 | 0 | 3168 | 1408 | 1\nV2 | 19 to 35 | A to H | 3168 | 0 | 2992 | 1408 | 2",
    ),
    (1, "V1 | 1 to 18 | A | 0 | 0 | 3168 | 176 | 1\nV2 | 19 to 35 | A | 3168 | 0 | 2992 | 176 | 2"),
    (
      12,
      "V1 | 1 to 18 | A to L | 0 | 0 | 3168 | 2112 | 1 to 2\nV2 | 19 to 35 | A to L | 3168 | 0 | 2992 | 2112 | 3 to 4",
    ),
  )

  tab = open_example(up)
  expect slice_rows(tab) == expected.lines().map(line => line.text())
  tab.click("Slices (CSV)")
  expect tab.downloads()[0].name == "Desert drive - slices.csv"
  expect file_rows(tab)[0] == "Slice | Columns | Rows | X | Y | Width | Height | Processors"
  expect file_rows(tab)[1..].list() == slice_rows(tab)
}

fn tile_row(tab: BrowserTab, tile: Str) -> List<Text> {
  tab.type("Find a tile or a chain", tile)
  _ = becomes_true(2s, () => table_rows(tab, within: ".tiles").size == 1)
  table_rows(tab, within: ".tiles")
}

test "a tile's row gives its place in its slice and in its chain" {
  expect tile_row(open_example(8), "20C")
    == ["20C | 3344 | 880 | 176 | 176 | D10 | P10 | V2 | 176 | 880 | 2 | 1 | 14"]
}

test "a lower slice starts part of the way down the map, and its tiles count from there" {
  tab = open_example(13)
  expect slice_rows(tab) == [
    "V1 | 1 to 18 | A to G | 0 | 1056 | 3168 | 1232 | 1",
    "V2 | 1 to 18 | H to M | 0 | 0 | 3168 | 1056 | 2",
    "V3 | 19 to 35 | A to G | 3168 | 1056 | 2992 | 1232 | 3",
    "V4 | 19 to 35 | H to M | 3168 | 0 | 2992 | 1056 | 4",
  ]
  expect tile_row(tab, "19A")
    == ["19A | 3168 | 2112 | 176 | 176 | D16 | P19 | V3 | 0 | 1056 | 3 | 1 | 1"]
}

test "the picture colors each tile by its data chain" {
  tab = open_pixels(5, 2)
  box = tab.bounding_box(css("#pixel-map"))
  expect (box.width / box.height).is_near(1.25, 0.01)

  // D1 is cyan, and has four columns. D2 is pink.
  fourth = tab.color_at(css("#pixel-map"), box.width * 0.78, box.height * 0.04)
  fifth = tab.color_at(css("#pixel-map"), box.width * 0.82, box.height * 0.04)
  expect fourth.g > fourth.r and fifth.r > fifth.g
}

test "a wide wall's picture is shrunk to fit, and still has its last tile" {
  tab = open_pixels(30, 1)
  expect tab.attribute(css("#pixel-map"), "width") == "4096"

  // The last tile is on D4, which is blue, and the one a quarter of the way along is on D1.
  box = tab.bounding_box(css("#pixel-map"))
  last = tab.color_at(css("#pixel-map"), box.width * 0.995, box.height * 0.2)
  eighth = tab.color_at(css("#pixel-map"), box.width * 0.26, box.height * 0.2)
  expect last.b > last.r + 30 and last.b > last.g + 30 and eighth.g > eighth.r + 30
}

test "the test card has the wall's own resolution, in parts if it's very wide" {
  tab = open_pixels(5, 1)
  tab.click("Test card (PNG)")
  show(tab, "Plan")
  enter(tab, "Columns", "90")
  show(tab, "Pixel map")
  tab.click("Test card (PNG)")
  expect tab.downloads().map(file => "{file.name}: {png_size(file)}") == [
    "Small - pixel map.png: 960 × 384",
    "Small - pixel map from x 0.png: 16320 × 384",
    "Small - pixel map from x 16320.png: 960 × 384",
  ]

  // The last part has five tiles, as the first picture had. A blank one would be far smaller.
  expect tab.downloads()[2].body.size > tab.downloads()[0].body.size / 2
}

// Whether the preview of a map that's 6,160 px wide is plain white at one of the map's pixels.
fn is_white(tab: BrowserTab, x: F64, y: F64) -> Bool {
  scale = tab.bounding_box(css("#pixel-map")).width / 6160.0
  color = tab.color_at(css("#pixel-map"), x * scale, y * scale)
  min(color.r, min(color.g, color.b)) > 245
}

test "the preview marks the seams and names the slices, and follows the input" {
  tab = open_example(13)
  tab.resize(2560, 1440)
  expect is_white(tab, 3168.0, 440.0) and is_white(tab, 3168.0, 2200.0)
  expect is_white(tab, 440.0, 1056.0) and is_white(tab, 5720.0, 1056.0)
  expect not is_white(tab, 2992.0, 440.0) and not is_white(tab, 440.0, 1232.0)

  // Each name is on a white label in its slice's middle, and these are just above the lettering.
  for (x, y) in [(1584.0, 1597.0), (1584.0, 453.0), (4664.0, 1597.0), (4664.0, 453.0)] {
    expect is_white(tab, x, y)
  }

  show(tab, "Data")
  enter(tab, "Input width px", "8192")
  show(tab, "Pixel map")
  expect not is_white(tab, 3168.0, 2200.0) and is_white(tab, 440.0, 1056.0)
  tab.click("Undo")
  expect is_white(tab, 3168.0, 2200.0)
}

test "the preview marks typed seams in place of the even one" {
  tab = open_design(Design { ..Design.example(), seams: [10, 25] })
  show(tab, "Pixel map")
  tab.resize(2560, 1440)
  expect is_white(tab, 1760.0, 440.0) and is_white(tab, 4400.0, 440.0)
  expect not is_white(tab, 3168.0, 440.0)
}
