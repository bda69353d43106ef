import test_tabs { BrowserTab, TestColor, becomes_true }
import ../pages { open_design, show, small_wall }
import ../rules/design { Design }
import ../rules/equipment { Model, Specs, Tile }
import ./picture { Picture }

with test_tabs

const tile_width = 1000
const tile_height = 100

// A wall that's 18 tiles by 2, of which 16 columns fit in the first picture. Each
// tile has its own data chain, so 1A is on D1, 1B is on D2, 2A is on D3 and so on.
fn open_wide_wall() -> BrowserTab {
  var design = small_wall()
  design.equipment = Specs {
    tile: Tile { ..Model.studio.tile(), pixels_wide: tile_width, pixels_high: tile_height },
    port_pixels: tile_width * tile_height,
  }

  design.set_columns(18)
  design.set_rows(2)
  tab = open_design(design)
  show(tab, "Pixel map")
  tab
}

fn saved_card(tab: BrowserTab) -> List<Picture> {
  tab.click("Test card (PNG)")
  tab.downloads().map(file => Picture(file.body))
}

// The color that a tile shows at `x` and `y` from its own top left corner.
fn shown(card: [Picture], column: Int, row: Int, x: Int, y: Int) -> TestColor {
  card[column / 16].color_at(column % 16 * tile_width + x, (1 - row) * tile_height + y)
}

fn lightness(color: TestColor) -> Int {
  (max(color.r, max(color.g, color.b)) + min(color.r, min(color.g, color.b))) * 50 / 255
}

// How wide the white lettering is between two heights of a tile, if it's centered.
fn lettering(card: [Picture], column: Int, row: Int, top: Int, bottom: Int) -> Int? {
  var inked = List<Int>()
  for x in 400..600 {
    for y in top..bottom {
      if lightness(shown(card, column, row, x, y)) > 80 { inked.push(x) }
    }
  }

  (left, right) = (try inked.first(), try inked.last())
  if (left + right - tile_width).abs() <= 8 { right - left } else { none }
}

// No font is read here. But if just the first `short` labels have one digit, then a label that was
// on the wrong tile, or was numbered one too high or low, would be among those of the other width.
fn widens_after(short: Int, widths: [Int?]) -> Bool {
  found = widths.filter_map(width => width)
  found.size == widths.size and found[..short].all(a => found[short..].all(b => a < b))
}

test "in every part of the saved card, each tile has its own border, color, name and chain" {
  set_time_limit(2m)
  card = saved_card(open_wide_wall())
  expect card.map(part => (part.width, part.height)) == [(16_000, 200), (2000, 200)]

  var names = List<Int?>(), chains = List<Int?>(), borders = List<TestColor>()
  for column in 0..18 {
    for row in 0..2 {
      // The circles don't reach these corners, where the border is one pixel thick.
      (y, inward) = if row == 0 { (tile_height - 1, -1) } else { (0, 1) }
      border = shown(card, column, row, 0, y)
      inside = shown(card, column, row, 1, y + inward)
      expect border.a == 255 and lightness(border) is 74 | 75
      expect (lightness(inside) - if (column + row) % 2 == 0 { 32 } else { 22 }).abs() <= 1
      expect shown(card, column, row, 0, y + inward) == border
      expect shown(card, column, row, tile_width - 1, y + inward) == border
      expect shown(card, column, row, tile_width - 2, y + inward) == inside
      borders.push(border)
      names.push(lettering(card, column, row, 25, 56))
      chains.push(lettering(card, column, row, 60, 80))
    }
  }

  expect widens_after(18, names) and widens_after(9, chains)

  // D1's hue is 190° and D2's is 327°, as in the cable drawing, and no two chains share one.
  expect borders[0] == TestColor { r: 143, g: 223, b: 239, a: 255 }
  expect borders[1] == TestColor { r: 239, g: 143, b: 196, a: 255 }
  expect Set.of(borders).size == 36

  // There's a circle every 200 pixels from the wall's middle, whose top is 4 below the wall's.
  for column in 0..18 {
    expect lightness(shown(card, column, 1, 200, 4))
      > lightness(shown(card, column, 1, 200, 8)) + 10
  }
}

// Counts the pixels of a slice's card that aren't the whole card's, or black beyond the slice.
fn wrong_pixels(card: Picture, whole: Picture, corner: (Int, Int), size: (Int, Int)) -> Int {
  var wrong = 0
  for y in 0..card.height {
    for x in 0..card.width {
      expected = if x < size.0 and y < size.1 {
        whole.color_at(corner.0 + x, corner.1 + y)
      } else {
        TestColor { r: 0, g: 0, b: 0, a: 255 }
      }

      if card.color_at(x, y) != expected { wrong += 1 }
    }
  }

  wrong
}

fn save_card(tab: BrowserTab, button: Str) -> Picture {
  before = tab.downloads().size
  tab.click(button)
  expect becomes_true(10s, () => tab.downloads().size == before + 1)
  Picture(tab.downloads()[before].body)
}

test "the example's V2 has a card of the input's size, with its part of the whole card" {
  set_time_limit(4m)
  tab = open_design(Design.example())
  show(tab, "Pixel map")
  (whole, card) = (save_card(tab, "Test card (PNG)"), save_card(tab, "Test card for V2"))
  expect tab.downloads()[1].name == "Desert drive - test card V2.png"
  expect (whole.width, whole.height, card.width, card.height) == (6160, 1408, 3840, 2160)
  expect wrong_pixels(card, whole, (3168, 0), (2992, 1408)) == 0
}

test "between seams after columns 10 and 25, V2's card starts with 11H, and is black from 2,640" {
  set_time_limit(4m)
  tab = open_design(Design { ..Design.example(), seams: [10, 25] })
  show(tab, "Pixel map")
  (whole, card) = (save_card(tab, "Test card (PNG)"), save_card(tab, "Test card for V2"))
  expect (card.width, card.height) == (3840, 2160)
  expect wrong_pixels(card, whole, (1760, 0), (2640, 1408)) == 0
}

test "each of four slices has its own part, and the lower ones start at row G" {
  // This is the example with 13 rows, with smaller tiles and an input that V1 just fills.
  set_time_limit(2m)
  var design = Design.example()
  design.set_rows(13)
  design.equipment = Specs {
    tile: Tile { ..Model.studio.tile(), pixels_wide: 20, pixels_high: 30 },
    port_pixels: 12_000,
    input_width: 360,
    input_height: 210,
  }

  tab = open_design(design)
  show(tab, "Pixel map")
  whole = save_card(tab, "Test card (PNG)")
  for (name, corner, size) in [
    ("V1", (0, 180), (360, 210)),
    ("V2", (0, 0), (360, 180)),
    ("V3", (360, 180), (340, 210)),
    ("V4", (360, 0), (340, 180)),
  ] {
    card = save_card(tab, "Test card for {name}")
    expect (card.width, card.height) == (360, 210)
    expect wrong_pixels(card, whole, corner, size) == 0
  }
}

test "a slice that lies across two parts of the whole card has its share of each" {
  // V6 has columns 16 to 18.
  set_time_limit(2m)
  tab = open_wide_wall()
  (whole, card) = (saved_card(tab), save_card(tab, "Test card for V6"))
  for y in 0..200 {
    for x in 0..3000 {
      expect card.color_at(x, y) == whole[(15_000 + x) / 16_000].color_at((15_000 + x) % 16_000, y)
    }
  }
}
