// Paints the pixel map as a picture to send to the wall. If each tile then shows its own name, and
// the circles are round and unbroken, the wall has been cabled and mapped correctly.
import browser
import math { tau }
import ../colors { chain_hue }
import ../rules/equipment { Specs }
import ../rules/pixel_map { Part, PixelMap }
import ../rules/slice_list { SliceRow }
import ../rules/tile_list { TileRow }

// At a `scale` of 1, each of the picture's pixels is one LED.
pub fn paint(map: PixelMap, tiles: [TileRow], part: Part, scale: F64) -> OffscreenCanvas {
  canvas = OffscreenCanvas((F64(part.width) * scale).ceil(), (F64(map.height) * scale).ceil())
  pen = canvas.get_context("2d") else return canvas
  pen.scale(scale, scale)
  pen.translate(-part.left, 0)

  shown = tiles.filter(row => part.left <= row.x < part.left + part.width)
  for row in shown { paint_tile(pen, row, map) }
  paint_circles(pen, map)
  for row in shown { paint_labels(pen, row) }
  canvas
}

// One video signal's picture, which has a slice's part of the whole card at its top left. That's
// cut from the whole card's `parts`, since a browser shades a circle differently in another place.
pub fn paint_slice(
  map: PixelMap,
  tiles: [TileRow],
  parts: [Part],
  slice: SliceRow,
  specs: Specs,
) -> OffscreenCanvas {
  canvas = OffscreenCanvas(specs.input_width, specs.input_height)
  pen = canvas.get_context("2d") else return canvas
  pen.fill_style = "black"
  pen.fill_rect(0, 0, specs.input_width, specs.input_height)
  pen.rect(0, 0, slice.width, slice.height)
  pen.clip()

  for part in parts {
    if part.left < slice.x + slice.width and slice.x < part.left + part.width {
      pen.draw_image(paint(map, tiles, part, 1.0), part.left - slice.x, -slice.y)
    }
  }

  canvas
}

fn paint_tile(pen: OffscreenCanvasRenderingContext2D, row: TileRow, map: PixelMap) {
  // The outermost pixels are bright, so a tile that's off by even one shows it.
  hue = chain_hue(row.data_position)
  pen.fill_style = "hsl({hue} 75% 75%)"
  pen.fill_rect(row.x, row.y, row.width, row.height)

  // Inside those, the tiles are checkered, starting with a lighter one at the bottom left.
  is_lighter = (row.x / row.width + (map.height - row.y) / row.height) % 2 == 1
  pen.fill_style = "hsl({hue} 55% {if is_lighter { 32 } else { 22 }}%)"
  pen.fill_rect(row.x + 1, row.y + 1, row.width - 2, row.height - 2)
}

fn paint_circles(pen: OffscreenCanvasRenderingContext2D, map: PixelMap) {
  diameter = min(map.width, map.height)
  each_side = (map.width / diameter - 1) / 2
  pen.stroke_style = "rgb(255 255 255 / 0.6)"
  pen.line_width = max(diameter / 300, 1)
  for i in -each_side..=each_side {
    pen.begin_path()
    pen.arc(
      F64(map.width) / 2.0 + F64(i * diameter),
      F64(map.height) / 2.0,
      F64(diameter) * 0.48,
      0,
      tau,
    )
    pen.stroke()
  }
}

fn paint_labels(pen: OffscreenCanvasRenderingContext2D, row: TileRow) {
  size = F64(min(row.width, row.height))
  (x, y) = (F64(row.x) + F64(row.width) / 2.0, F64(row.y) + F64(row.height) / 2.0)
  pen.text_align = :center
  pen.fill_style = "white"
  pen.font = "bold {size * 0.3}px sans-serif"
  pen.fill_text(row.tile, x, y + size * 0.02)
  pen.font = "{size * 0.16}px sans-serif"
  pen.fill_text(row.data, x, y + size * 0.25)
}
