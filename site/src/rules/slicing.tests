import ./equipment { InputPixels, Model, SlicesAcross, Specs, Tile, TilePixels }

// Each slice's bottom left and top right tiles.
fn corners(columns: Int, rows: Int, equipment: Equipment = Specs {}) -> List<Text> {
  Slicing(Grid { columns, rows }, equipment).slices.map(slice => {
    first = Cell { column: i32(slice.columns.start), row: i32(slice.rows.start) }
    last = Cell { column: i32(slice.columns.end - 1), row: i32(slice.rows.end - 1) }
    "{first.label()} {last.label()}"
  })
}

fn widths(columns: Int, equipment: Equipment = Specs {}, seams: [Seam] = []) -> List<Int> {
  Slicing(Grid { columns, rows: 8 }, equipment, seams).slices.map(slice => slice.columns.size())
}

test "slices go up and then across, with the larger at the left and the bottom" {
  expect corners(35, 8) == ["1A 18H", "19A 35H"]
  expect corners(35, 12) == ["1A 18L", "19A 35L"]
  expect corners(35, 13) == ["1A 18G", "1H 18M", "19A 35G", "19H 35M"]
  expect corners(1, 1) == ["1A 1A"]
}

test "there are as few slices as fit the input" {
  expect widths(35, equipment: Specs { input_width: 3168 }) == [18, 17]
  expect widths(35, equipment: Specs { input_width: 3167 }) == [12, 12, 11]
  expect widths(43) == [15, 14, 14] and widths(42) == [21, 21]
  expect corners(35, 8, equipment: Specs { input_height: 176 }).size == 16
  largest = Slicing(Grid { columns: 120, rows: 20 }, Specs {}).slices
  expect largest.map(slice => (slice.columns.size(), slice.rows.size())) == [(20, 10); 12]
}

test "more slices can be asked for, but not more than there are columns" {
  expect widths(42, equipment: Specs { least_slices_across: 3 }) == [14, 14, 14]
  expect widths(43, equipment: Specs { least_slices_across: 2 }) == [15, 14, 14]
  expect widths(35, equipment: Specs { least_slices_across: 120 }) == [1; 35]
}

test "typed seams replace the even division, however many slices are asked for" {
  expect widths(35, seams: [20]) == [20, 15] and widths(35, seams: [25, 10, 25]) == [10, 15, 10]
  expect widths(35, seams: [15, 34]) == [15, 19, 1] and widths(2, seams: [1]) == [1, 1]
  expect widths(35, equipment: Specs { least_slices_across: 5 }, seams: [20]) == [20, 15]
}

test "a part that's too wide for the input is divided evenly, and the others are left alone" {
  expect widths(35, seams: [21]) == [21, 14] and widths(35, seams: [22]) == [11, 11, 13]
  expect widths(35, seams: [14]) == [14, 21] and widths(35, seams: [12]) == [12, 12, 11]
  expect widths(120, seams: [50, 119]) == [17, 17, 16, 18, 17, 17, 17, 1]
  expect widths(35, equipment: Specs { least_slices_across: 5 }, seams: [5]) == [5, 15, 15]
}

test "each extra seam is named once, and the even division has none" {
  tall = Grid { columns: 50, rows: 13 }
  expect Slicing(tall, Specs {}, [5]).extra_seams([5]) == [20, 35]
  expect Slicing(tall, Specs {}, [20, 40]).extra_seams([20, 40]) == []
  expect Slicing(tall, Specs {}).extra_seams([]) == []
}

// Deals the tiles out like cards, to one more group each time until they fit.
fn dealt(tiles: Int, pixels: Int, input: Int, least: Int) -> List<Span> {
  for groups in 1..=tiles {
    var sizes = List.filled(groups, 0)
    for tile in 0..tiles { sizes[tile % groups] += 1 }
    if sizes.all(size => size * pixels <= input) and (groups >= least or groups == tiles) {
      return List.filled_by(groups, i => Span { start: sizes[..i].sum(), end: sizes[..=i].sum() })
    }
  }

  panic("one tile fits")
}

test "any wall is sliced as a plain model slices it" (
  grid: Grid,
  pixels: (TilePixels, TilePixels),
  input: (InputPixels, InputPixels),
  least: SlicesAcross?,
  typed: List<Seam>?,
) {
  equipment: Equipment = Specs {
    tile: Tile { ..Model.studio.tile(), pixels_wide: pixels.0, pixels_high: pixels.1 },
    port_pixels: 10_000_000,
    input_width: max(input.0, pixels.0),
    input_height: max(input.1, pixels.1),
    least_slices_across: least else 1,
  }

  seams = (typed else []).filter(seam => seam < grid.columns)
  var edges: List<Int> = [0, grid.columns], expected = List<Slice>()
  for seam in seams {
    if not edges.has(seam) { edges.push(seam) }
  }

  edges.sort()
  asked_for = if seams.is_empty() { least else 1 } else { 1 }
  for i in 1..edges.size {
    left = edges[i - 1]
    for part in dealt(edges[i] - left, pixels.0, equipment.input_width, asked_for) {
      columns = Span { start: left + part.start, end: left + part.end }
      for rows in dealt(grid.rows, pixels.1, equipment.input_height, 1) {
        expected.push(Slice { columns, rows })
      }
    }
  }

  expect Slicing(grid, equipment, seams).slices == expected
}
