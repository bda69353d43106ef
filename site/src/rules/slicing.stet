// Cuts the wall into slices, which are rectangles of whole tiles that one video signal carries.
import ./division { Span, cover_once, divide, divide_columns, keeps_to }
import ./equipment { Equipment }
import ./grid { Cell, Grid }
import ./seams { Seam }

pub data Slice { columns: Span, rows: Span }

pub fn Slice.has(self, cell: Cell) -> Bool { @columns.has(cell.column) and @rows.has(cell.row) }

// Its tiles, going up each column in turn.
pub fn Slice.cells(self) -> List<Cell> {
  var cells = List<Cell>()
  for column in @columns.start..@columns.end {
    for row in @rows.start..@rows.end { cells.push(Cell { column: i32(column), row: i32(row) }) }
  }

  cells
}

pub fn slice_name(position: Int) -> Text { "V{position + 1}" }

pub type Slicing { pub readonly grid: Grid, pub readonly slices: List<Slice> }
  // Each tile of the wall is in exactly one slice, and nothing else is in any.
  claim every cell: Cell {
    is_tile = 0 <= cell.column < @grid.columns and 0 <= cell.row < @grid.rows
    @slices.count(slice => slice.has(cell)) == if is_tile { 1 } else { 0 }
  }

// The slices go from the bottom left, up and then across.
pub fn Slicing.new(grid: Grid, equipment: Equipment, seams: [Seam] = []) -> Slicing {
  claim result.grid == grid

  // Every slice fits the input.
  claim every slice in result.slices {
    1 <= slice.columns.size() * equipment.tile.pixels_wide <= equipment.input_width
      and 1 <= slice.rows.size() * equipment.tile.pixels_high <= equipment.input_height
  }

  // There's a seam wherever one was typed, and elsewhere only in a part that's too wide.
  claim if not seams.is_empty() {
    every slice in result.slices {
      keeps_to(
        slice.columns,
        seams,
        grid.columns,
        equipment.input_width / equipment.tile.pixels_wide,
      )
    }
  }

  tile = equipment.tile
  across = divide_columns(
    grid.columns,
    equipment.input_width / tile.pixels_wide,
    equipment.least_slices_across,
    seams,
  )
  up = divide(grid.rows, equipment.input_height / tile.pixels_high)
  Slicing { grid, slices: side_by_side(across, up, grid.rows) }
}

// The whole wall as one slice, for cables that ignore the seams.
pub fn Slicing.whole(grid: Grid) -> Slicing {
  claim result.grid == grid and result.slices.size == 1

  (columns, rows) = (Span { start: 0, end: grid.columns }, Span { start: 0, end: grid.rows })
  Slicing { grid, slices: [Slice { columns, rows }] }
}

fn side_by_side(across: [Span], up: [Span], rows: Int) -> List<Slice> {
  proved require cover_once(up, rows)
  claim every slice in result { across.has(slice.columns) and up.has(slice.rows) }
  claim every cell: Cell {
    times_across = across.count(span => span.has(cell.column))
    result.count(slice => slice.has(cell)) == if 0 <= cell.row < rows { times_across } else { 0 }
  }

  var slices = List<Slice>()
  for done, columns in across {
    invariant every cell: Cell {
      times_across = across[..done].count(span => span.has(cell.column))
      slices.count(slice => slice.has(cell)) == if 0 <= cell.row < rows { times_across } else { 0 }
    }

    slices.append(stack(columns, up))
  }

  slices
}

fn stack(columns: Span, up: [Span]) -> List<Slice> {
  claim every slice in result { slice.columns == columns and up.has(slice.rows) }
  claim every cell: Cell {
    result.count(slice => slice.has(cell))
      == if columns.has(cell.column) { up.count(span => span.has(cell.row)) } else { 0 }
  }

  up.map(rows => Slice { columns, rows })
}

// The position of the slice that a tile is in.
pub fn Slicing.position_of(self, cell: Cell) -> Size {
  require @grid.has(cell)
  claim result < @slices.size and @slices[result].has(cell)

  @slices.find_where(slice => slice.has(cell)) else panic("every tile is in a slice")
}

// The upright seams that had to join the typed ones, for the slices to fit the input.
pub fn Slicing.extra_seams(self, typed: [Seam]) -> List<Seam> {
  var extra = List<Seam>()
  if typed.is_empty() { return extra }
  for seam in 1..@grid.columns {
    if not typed.has(seam) and @slices.any(slice => slice.columns.end == seam) { extra.push(seam) }
  }

  extra
}

pub fn Slicing.has_seam_between(self, a: Cell, b: Cell) -> Bool {
  @slices.any(slice => slice.has(a) != slice.has(b))
}
