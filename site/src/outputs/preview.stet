// The pixel map's picture on the page. It's the test card, shrunk to fit, with the slices marked on
// it. A card that's saved never has those marks.
import browser
import extra/zoomable { Zoomable }
import ../rules/pixel_map { Part, PixelMap }
import ../rules/slice_list { SliceRow }
import ../rules/tile_list { TileRow }
import ./test_card

// The picture is at most this many pixels each way.
const largest_preview = 4096.0

// The preview's box is about this many times as wide as it's tall.
const box_shape = 3

pub view Preview(map: PixelMap, tiles: List<TileRow>, slices: List<SliceRow>) {
  task repaint {
    restart on map, tiles, slices

    await next_draw()
    canvas = document.element("canvas#pixel-map")
    scale = min(largest_preview / F64(max(map.width, map.height)), 1.0)
    picture = test_card.paint(map, tiles, Part { left: 0, width: map.width }, scale)
    canvas.width = picture.width
    canvas.height = picture.height
    pen = canvas.get_context("2d") else return
    pen.draw_image(picture, 0, 0)
    pen.scale(scale, scale)
    mark_slices(pen, map, slices)
  }

  <div class="picture draggable">
    <Zoomable label="Pixel map" most={16.0} fills={true}>
      <canvas
        id="pixel-map"
        role="img"
        aria-label="Each tile's patch of the picture, colored by its data chain, and the slices with their seams"
      ></canvas>
    </Zoomable>
  </div>
}

// The pen draws in the map's own pixels.
fn mark_slices(pen: CanvasRenderingContext2D, map: PixelMap, slices: [SliceRow]) {
  // The marks are sized by the box, so that they look alike on any wall.
  box_width = F64(max(map.width, map.height * box_shape))
  pen.fill_style = "white"
  for slice in slices {
    (x, y, width, height) = (F64(slice.x), F64(slice.y), F64(slice.width), F64(slice.height))
    half = min(box_width / 250.0, min(width, height) / 10.0) / 2.0
    if slice.x > 0 { pen.fill_rect(x - half, y, 2.0 * half, height) }
    if slice.y > 0 { pen.fill_rect(x, y - half, width, 2.0 * half) }
  }

  for slice in slices { paint_name(pen, slice, box_width / 45.0) }
}

// The name is in the slice's middle, and is smaller than `largest` if it wouldn't fit.
fn paint_name(pen: CanvasRenderingContext2D, slice: SliceRow, largest: F64) {
  (x, y) = (F64(slice.x) + F64(slice.width) / 2.0, F64(slice.y) + F64(slice.height) / 2.0)
  letters = F64(slice.slice.size)
  size = min(largest, min(F64(slice.width) / letters, F64(slice.height) * 0.6))
  pen.fill_style = "white"
  pen.fill_rect(x - size * letters * 0.4, y - size * 0.6, size * letters * 0.8, size * 1.2)
  pen.fill_style = "black"
  pen.font = "bold {size}px sans-serif"
  pen.text_align = :center
  pen.fill_text(slice.slice, x, y + size * 0.35)
}
