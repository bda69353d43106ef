import test_tabs { BrowserTab, TestFile, becomes_true, css }
import ../pages { enter, file_rows, open_design, show, small_wall, table_rows }
import ../rules/equipment { Model, Specs }

with test_tabs

// Tall tiles, of which a port drives eight and a circuit feeds five.
fn open_pixels(across: Int, up: Int) -> BrowserTab {
  var design = small_wall()
  design.equipment = Specs { tile: Model.tall.tile(), amps: 10 }
  design.set_columns(across)
  design.set_rows(up)
  tab = open_design(design)
  show(tab, "Pixel map")
  tab
}

fn png_size(file: TestFile) -> Text { "{file.body.be32(16) else 0} × {file.body.be32(20) else 0}" }

test "the table and its file give each tile's patch and chains" {
  tab = open_pixels(3, 2)
  expect tab.is_visible("576 × 768 pixels")
  expect table_rows(tab) == [
    "1A | 0 | 384 | 192 | 384 | D1 | P1",
    "1B | 0 | 0 | 192 | 384 | D1 | P1",
    "2A | 192 | 384 | 192 | 384 | D1 | P1",
    "2B | 192 | 0 | 192 | 384 | D1 | P1",
    "3A | 384 | 384 | 192 | 384 | D1 | P2",
    "3B | 384 | 0 | 192 | 384 | D1 | P2",
  ]
  tab.click("Table (CSV)")
  expect tab.downloads()[0].name == "Small - pixel map.csv"
  expect file_rows(tab)[0] == "Tile | X | Y | Width | Height | Data chain | Power chain"
  expect file_rows(tab)[1..].list() == table_rows(tab)
  tab.type("Find a tile or a chain", "P2")
  expect becomes_true(2s, () => table_rows(tab).size == 2)
}

test "the picture colors each tile by its data chain" {
  tab = open_pixels(5, 2)
  box = tab.bounding_box(css("#pixel-map"))
  expect (box.width / box.height).is_near(1.25, 0.01)

  // D1 is cyan, and has four columns. D2 is pink.
  fourth = tab.color_at(css("#pixel-map"), box.width * 0.78, box.height * 0.04)
  fifth = tab.color_at(css("#pixel-map"), box.width * 0.82, box.height * 0.04)
  expect fourth.g > fourth.r and fifth.r > fifth.g
}

test "a wide wall's picture is shrunk to fit, and still has its last tile" {
  tab = open_pixels(30, 1)
  expect tab.attribute(css("#pixel-map"), "width") == "4096"

  // The last tile is on D4, which is blue, and the one a quarter of the way along is on D1.
  box = tab.bounding_box(css("#pixel-map"))
  last = tab.color_at(css("#pixel-map"), box.width * 0.995, box.height * 0.2)
  eighth = tab.color_at(css("#pixel-map"), box.width * 0.26, box.height * 0.2)
  expect last.b > last.r + 30 and last.b > last.g + 30 and eighth.g > eighth.r + 30
}

test "the test card has the wall's own resolution, in parts if it's very wide" {
  tab = open_pixels(5, 1)
  tab.click("Test card (PNG)")
  show(tab, "Plan")
  enter(tab, "Columns", "90")
  show(tab, "Pixel map")
  tab.click("Test card (PNG)")
  expect tab.downloads().map(file => "{file.name}: {png_size(file)}") == [
    "Small - pixel map.png: 960 × 384",
    "Small - pixel map from x 0.png: 16320 × 384",
    "Small - pixel map from x 16320.png: 960 × 384",
  ]

  // The last part has five tiles, as the first picture had. A blank one would be far smaller.
  expect tab.downloads()[2].body.size > tab.downloads()[0].body.size / 2
}
