import ./equipment { InputPixels, Model, SlicesAcross, Specs, Tile, TilePixels }

// Each slice's bottom left and top right tiles.
fn corners(columns: Int, rows: Int, equipment: Equipment = Specs {}) -> List<Text> {
  Slicing(Grid { columns, rows }, equipment).slices.map(slice => {
    first = Cell { column: i32(slice.columns.start), row: i32(slice.rows.start) }
    last = Cell { column: i32(slice.columns.end - 1), row: i32(slice.rows.end - 1) }
    "{first.label()} {last.label()}"
  })
}

fn widths(columns: Int, equipment: Equipment = Specs {}) -> List<Int> {
  Slicing(Grid { columns, rows: 8 }, equipment).slices.map(slice => slice.columns.size())
}

test "slices go up and then across, with the larger at the left and the bottom" {
  expect corners(35, 8) == ["1A 18H", "19A 35H"]
  expect corners(35, 12) == ["1A 18L", "19A 35L"]
  expect corners(35, 13) == ["1A 18G", "1H 18M", "19A 35G", "19H 35M"]
  expect corners(1, 1) == ["1A 1A"]
}

test "there are as few slices as fit the input" {
  expect widths(35, equipment: Specs { input_width: 3168 }) == [18, 17]
  expect widths(35, equipment: Specs { input_width: 3167 }) == [12, 12, 11]
  expect widths(43) == [15, 14, 14] and widths(42) == [21, 21]
  expect corners(35, 8, equipment: Specs { input_height: 176 }).size == 16
  largest = Slicing(Grid { columns: 120, rows: 20 }, Specs {}).slices
  expect largest.map(slice => (slice.columns.size(), slice.rows.size())) == [(20, 10); 12]
}

test "more slices can be asked for, but not more than there are columns" {
  expect widths(42, equipment: Specs { least_slices_across: 3 }) == [14, 14, 14]
  expect widths(43, equipment: Specs { least_slices_across: 2 }) == [15, 14, 14]
  expect widths(35, equipment: Specs { least_slices_across: 120 }) == [1; 35]
}

// Deals the tiles out like cards, to one more group each time until they fit.
fn dealt(tiles: Int, pixels: Int, input: Int, least: Int) -> List<Span> {
  for groups in 1..=tiles {
    var sizes = List.filled(groups, 0)
    for tile in 0..tiles { sizes[tile % groups] += 1 }
    if sizes.all(size => size * pixels <= input) and (groups >= least or groups == tiles) {
      return List.filled_by(groups, i => Span { start: sizes[..i].sum(), end: sizes[..=i].sum() })
    }
  }

  panic("one tile fits")
}

test "any wall is sliced as a plain model slices it" (
  grid: Grid,
  pixels: (TilePixels, TilePixels),
  input: (InputPixels, InputPixels),
  least: SlicesAcross?,
) {
  equipment: Equipment = Specs {
    tile: Tile { ..Model.studio.tile(), pixels_wide: pixels.0, pixels_high: pixels.1 },
    port_pixels: 10_000_000,
    input_width: max(input.0, pixels.0),
    input_height: max(input.1, pixels.1),
    least_slices_across: least else 1,
  }

  var expected = List<Slice>()
  for columns in dealt(grid.columns, pixels.0, equipment.input_width, least else 1) {
    for rows in dealt(grid.rows, pixels.1, equipment.input_height, 1) {
      expected.push(Slice { columns, rows })
    }
  }

  expect Slicing(grid, equipment).slices == expected
}
