import test_tabs { TestColor }
import ../pages { open_design, show, small_wall }
import ../rules/equipment { Model, Specs, Tile }
import ./picture { Picture }

with test_tabs

const tile_width = 1000
const tile_height = 100

// The saved card of a wall that's 18 tiles by 2, of which 16 columns fit in the first picture. Each
// tile has its own data chain, so 1A is on D1, 1B is on D2, 2A is on D3 and so on.
fn saved_card() -> List<Picture> {
  var design = small_wall()
  design.equipment = Specs {
    tile: Tile { ..Model.studio.tile(), pixels_wide: tile_width, pixels_high: tile_height },
    port_pixels: tile_width * tile_height,
  }

  design.set_columns(18)
  design.set_rows(2)
  tab = open_design(design)
  show(tab, "Pixel map")
  tab.click("Test card (PNG)")
  tab.downloads().map(file => Picture(file.body))
}

// The color that a tile shows at `x` and `y` from its own top left corner.
fn shown(card: [Picture], column: Int, row: Int, x: Int, y: Int) -> TestColor {
  card[column / 16].color_at(column % 16 * tile_width + x, (1 - row) * tile_height + y)
}

fn lightness(color: TestColor) -> Int {
  (max(color.r, max(color.g, color.b)) + min(color.r, min(color.g, color.b))) * 50 / 255
}

// How wide the white lettering is between two heights of a tile, if it's centered.
fn lettering(card: [Picture], column: Int, row: Int, top: Int, bottom: Int) -> Int? {
  var inked = List<Int>()
  for x in 400..600 {
    for y in top..bottom {
      if lightness(shown(card, column, row, x, y)) > 80 { inked.push(x) }
    }
  }

  (left, right) = (try inked.first(), try inked.last())
  if (left + right - tile_width).abs() <= 8 { right - left } else { none }
}

// No font is read here. But if just the first `short` labels have one digit, then a label that was
// on the wrong tile, or was numbered one too high or low, would be among those of the other width.
fn widens_after(short: Int, widths: [Int?]) -> Bool {
  found = widths.filter_map(width => width)
  found.size == widths.size and found[..short].all(a => found[short..].all(b => a < b))
}

test "in every part of the saved card, each tile has its own border, color, name and chain" {
  set_time_limit(2m)
  card = saved_card()
  expect card.map(part => (part.width, part.height)) == [(16_000, 200), (2000, 200)]

  var names = List<Int?>(), chains = List<Int?>(), borders = List<TestColor>()
  for column in 0..18 {
    for row in 0..2 {
      // The circles don't reach these corners, where the border is one pixel thick.
      (y, inward) = if row == 0 { (tile_height - 1, -1) } else { (0, 1) }
      border = shown(card, column, row, 0, y)
      inside = shown(card, column, row, 1, y + inward)
      expect border.a == 255 and lightness(border) is 74 | 75
      expect (lightness(inside) - if (column + row) % 2 == 0 { 32 } else { 22 }).abs() <= 1
      expect shown(card, column, row, 0, y + inward) == border
      expect shown(card, column, row, tile_width - 1, y + inward) == border
      expect shown(card, column, row, tile_width - 2, y + inward) == inside
      borders.push(border)
      names.push(lettering(card, column, row, 25, 56))
      chains.push(lettering(card, column, row, 60, 80))
    }
  }

  expect widens_after(18, names) and widens_after(9, chains)

  // D1's hue is 190° and D2's is 327°, as in the cable drawing, and no two chains share one.
  expect borders[0] == TestColor { r: 143, g: 223, b: 239, a: 255 }
  expect borders[1] == TestColor { r: 239, g: 143, b: 196, a: 255 }
  expect Set.of(borders).size == 36

  // There's a circle every 200 pixels from the wall's middle, whose top is 4 below the wall's.
  for column in 0..18 {
    expect lightness(shown(card, column, 1, 200, 4))
      > lightness(shown(card, column, 1, 200, 8)) + 10
  }
}
