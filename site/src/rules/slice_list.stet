// Each slice's tiles, pixels and processors, as the table of slices gives them.
import fields
import ./equipment { Tile }
import ./grid { Cell, row_letter }
import ./pixel_map { patch_of }
import ./rack { Rack }
import ./slicing { Slicing, slice_name }

// `x` and `y` are its top left pixel in the whole map.
pub data SliceRow {
  slice: Text,
  columns: Text,
  rows: Text,
  x: Int,
  y: Int,
  width: Int,
  height: Int,
  processors: Text,
}

pub SliceRow is fields.Fields

pub fn rows(slicing: Slicing, tile: Tile, rack: Rack) -> List<SliceRow> {
  claim result.size == slicing.slices.size
  claim every position, slice in slicing.slices {
    row = result[position]
    row.slice == "V{position + 1}"
      and row.width == slice.columns.size() * tile.pixels_wide
      and row.height == slice.rows.size() * tile.pixels_high
  }

  // Its rectangle holds the whole patch of each of its tiles.
  claim every position, slice in slicing.slices {
    every cell: Cell {
      if slice.has(cell) {
        (row, patch) = (result[position], patch_of(cell, slicing.grid, tile))
        row.x <= patch.x
          and patch.x + patch.width <= row.x + row.width
          and row.y <= patch.y
          and patch.y + patch.height <= row.y + row.height
      }
    }
  }

  List.filled_by(slicing.slices.size, position => {
    slice = slicing.slices[position]
    earlier_boxes = rack.slices.partition_point(other => other < position)
    last_box = rack.slices.partition_point(other => other <= position)
    SliceRow {
      slice: slice_name(position),
      columns: range("{slice.columns.start + 1}", "{slice.columns.end}"),
      rows: range(row_letter(slice.rows.start), row_letter(slice.rows.end - 1)),
      x: slice.columns.start * tile.pixels_wide,
      y: (slicing.grid.rows - slice.rows.end) * tile.pixels_high,
      width: slice.columns.size() * tile.pixels_wide,
      height: slice.rows.size() * tile.pixels_high,
      processors: range("{earlier_boxes + 1}", "{last_box}"),
    }
  })
}

// A spreadsheet would take "1-18" for a date.
fn range(first: Str, last: Str) -> Text {
  if first == last { first } else { "{first} to {last}" }
}
