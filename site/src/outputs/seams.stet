// Marks the slices on the pixel map's preview. A test card never has these marks.
import browser
import ../rules/pixel_map { PixelMap }
import ../rules/slice_list { SliceRow }

// The preview's box is about this many times as wide as it's tall.
const box_shape = 3

// The pen draws in the map's own pixels.
pub fn paint(pen: CanvasRenderingContext2D, map: PixelMap, slices: [SliceRow]) {
  // The marks are sized by the box, so that they look alike on any wall.
  span = F64(max(map.width, map.height * box_shape))
  pen.fill_style = "white"
  for slice in slices {
    (x, y, width, height) = (F64(slice.x), F64(slice.y), F64(slice.width), F64(slice.height))
    half = min(span / 250.0, min(width, height) / 10.0) / 2.0
    if slice.x > 0 { pen.fill_rect(x - half, y, 2.0 * half, height) }
    if slice.y > 0 { pen.fill_rect(x, y - half, width, 2.0 * half) }
  }

  for slice in slices { paint_name(pen, slice, span / 45.0) }
}

// The name is in the slice's middle, and is smaller than `largest` if it wouldn't fit.
fn paint_name(pen: CanvasRenderingContext2D, slice: SliceRow, largest: F64) {
  (x, y) = (F64(slice.x) + F64(slice.width) / 2.0, F64(slice.y) + F64(slice.height) / 2.0)
  letters = F64(slice.slice.size)
  size = min(largest, min(F64(slice.width) / letters, F64(slice.height) * 0.6))
  pen.fill_style = "white"
  pen.fill_rect(x - size * letters * 0.4, y - size * 0.6, size * letters * 0.8, size * 1.2)
  pen.fill_style = "black"
  pen.font = "bold {size}px sans-serif"
  pen.text_align = :center
  pen.fill_text(slice.slice, x, y + size * 0.35)
}
