// Saves the test cards as PNG files.
import browser
import widgets/toasts
import ../downloads
import ../project
import ../rules/pixel_map { Part, PixelMap }
import ../rules/slice_list { SliceRow }
import ../rules/tile_list { TileRow }
import ./test_card

// This has its own copies, since the design may change while the pictures are being made.
pub action save_whole(map: PixelMap, tiles: List<TileRow>, parts: List<Part>) {
  skip if running

  for part in parts {
    ending = if parts.size == 1 { "pixel map.png" } else { "pixel map from x {part.left}.png" }
    if not await save_picture(test_card.paint(map, tiles, part, 1.0), ending) { return }
  }
}

pub fn save_slice(map: PixelMap, tiles: [TileRow], parts: [Part], slice: SliceRow) {
  card = test_card.paint_slice(map, tiles, parts, slice, project.current.equipment)
  _ = await save_picture(card, "test card {slice.slice}.png")
}

// Returns false, and says why, if it couldn't be saved.
fn save_picture(canvas: OffscreenCanvas, ending: Str) -> Bool {
  picture = await canvas.convert_to_blob() catch _ {
    toasts.show("This browser couldn't make a picture that large.", kind: :error)
    return false
  }

  Files.download(File([picture], downloads.file_name(ending)))
  true
}
