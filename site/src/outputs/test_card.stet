// Paints the pixel map as a picture to send to the wall. If each tile then shows its own name, and
// the circles are round and unbroken, the wall has been cabled and mapped correctly.
import browser
import math { tau }
import ../colors { chain_hue }
import ../rules/equipment { Service }
import ../rules/pixel_map { Patch, PixelMap }
import ../rules/wiring { Wiring }

// Browsers refuse canvases that are much larger than this.
const widest_picture = 16_384
const most_pixels = 120_000_000

// The left edge and the width of each picture that the map is saved as. They hold whole columns.
pub fn parts(map: PixelMap, column_width: Int) -> List<(Int, Int)> {
  step = min(widest_picture, most_pixels / map.height) / column_width * column_width
  List.filled_by(
    map.width.ceil_div(step),
    part => (part * step, min(step, map.width - part * step)),
  )
}

// Paints `width` of the map from `left` onward. At a `scale` of 1, each of its pixels is one LED.
pub fn paint(map: PixelMap, data: Wiring, left: Int, width: Int, scale: F64) -> OffscreenCanvas {
  canvas = OffscreenCanvas((F64(width) * scale).ceil(), (F64(map.height) * scale).ceil())
  pen = canvas.get_context("2d") else return canvas
  pen.scale(scale, scale)
  pen.translate(-left, 0)

  chain_of = data.positions()
  shown = map.patches.filter(patch => left <= patch.x < left + width)
  for patch in shown { paint_tile(pen, patch, chain_of[patch.cell]) }
  paint_circles(pen, map)
  for patch in shown { paint_labels(pen, patch, chain_of[patch.cell]) }
  canvas
}

fn paint_tile(pen: OffscreenCanvasRenderingContext2D, patch: Patch, chain: Int) {
  // The outermost pixels are bright, so a tile that's off by even one shows it.
  pen.fill_style = "hsl({chain_hue(chain)} 75% 75%)"
  pen.fill_rect(patch.x, patch.y, patch.width, patch.height)
  pen.fill_style = "hsl({chain_hue(chain)} 55% {if (patch.cell.column + patch.cell.row) % 2 == 0 { 32 } else { 22 }}%)"
  pen.fill_rect(patch.x + 1, patch.y + 1, patch.width - 2, patch.height - 2)
}

fn paint_circles(pen: OffscreenCanvasRenderingContext2D, map: PixelMap) {
  diameter = min(map.width, map.height)
  each_side = (map.width / diameter - 1) / 2
  pen.stroke_style = "rgb(255 255 255 / 0.6)"
  pen.line_width = max(diameter / 300, 1)
  for i in -each_side..=each_side {
    pen.begin_path()
    pen.arc(
      F64(map.width) / 2.0 + F64(i * diameter),
      F64(map.height) / 2.0,
      F64(diameter) * 0.48,
      0,
      tau,
    )
    pen.stroke()
  }
}

fn paint_labels(pen: OffscreenCanvasRenderingContext2D, patch: Patch, chain: Int) {
  size = F64(min(patch.width, patch.height))
  (x, y) = (F64(patch.x) + F64(patch.width) / 2.0, F64(patch.y) + F64(patch.height) / 2.0)
  pen.text_align = :center
  pen.fill_style = "white"
  pen.font = "bold {size * 0.3}px sans-serif"
  pen.fill_text(patch.cell.label(), x, y + size * 0.02)
  pen.font = "{size * 0.16}px sans-serif"
  pen.fill_text(Service.data.chain_name(chain), x, y + size * 0.25)
}
