// Cuts the wall into slices, which are rectangles of whole tiles that one video signal carries.
import ./equipment { Equipment }
import ./grid { Cell, Grid }
import ./seams { Seam }
import ./wall { Columns }

// Neighboring columns or rows, from `start` up to but not including `end`.
pub data Span { start: Int, end: Int }

pub fn Span.size(self) -> Int { @end - @start }
pub fn Span.has(self, place: Int) -> Bool { @start <= place < @end }

// Whether each of 0 up to `total` is in exactly one of the spans, and nothing else is in any.
spec fn cover_once(spans: [Span], total: Int) -> Bool {
  every place: Int {
    spans.count(span => span.has(place)) == if 0 <= place < total { 1 } else { 0 }
  }
}

// Divides some columns or rows into groups of at most `most`.
pub fn divide(total: Columns, most: Int, least_groups: Int = 1) -> List<Span> {
  require most >= 1
  claim cover_once(result, total)
  claim every span in result { 0 <= span.start < span.end <= total and span.size() <= most }

  // There are as many as were asked for, if there can be, and more only if fewer wouldn't fit.
  claim result.size >= min(least_groups, total)
  claim result.size <= least_groups or (result.size - 1) * most < total

  // They're in order, and differ by one at most, with the larger ones first.
  claim every i in 1..result.size { result[i].start == result[i - 1].end }
  claim every later in 0..result.size {
    every earlier in 0..later { 0 <= result[earlier].size() - result[later].size() <= 1 }
  }

  groups = min(max(total.ceil_div(most), least_groups), total)
  (smaller, larger_groups) = (total / groups, total % groups)
  var spans = List<Span>(), start = 0
  for group in 0..groups {
    invariant start == group * smaller + min(group, larger_groups) and cover_once(spans, start)
    invariant every i, span in spans {
      span.size() == smaller + if i < larger_groups { 1 } else { 0 }
    }

    end = start + smaller + if group < larger_groups { 1 } else { 0 }
    spans.push(Span { start, end })
    start = end
  }

  spans
}

// Cuts the columns at each typed seam. A part that's still wider than `most` is divided evenly,
// since no input could carry it.
fn divide_at(seams: [Seam], total: Columns, most: Int) -> List<Span> {
  require most >= 1

  var spans = List<Span>(), start = 0
  for end in 1..=total {
    if end < total and not seams.has(end) { continue }
    for span in divide(end - start, most) {
      spans.push(Span { start: start + span.start, end: start + span.end })
    }

    start = end
  }

  spans
}

pub data Slice { columns: Span, rows: Span }

pub fn Slice.has(self, cell: Cell) -> Bool { @columns.has(cell.column) and @rows.has(cell.row) }

// Its tiles, going up each column in turn.
pub fn Slice.cells(self) -> List<Cell> {
  var cells = List<Cell>()
  for column in @columns.start..@columns.end {
    for row in @rows.start..@rows.end { cells.push(Cell { column: i32(column), row: i32(row) }) }
  }

  cells
}

pub fn slice_name(position: Int) -> Text { "V{position + 1}" }

pub type Slicing { pub readonly grid: Grid, pub readonly slices: List<Slice> }
  // Each tile of the wall is in exactly one slice, and nothing else is in any.
  claim every cell: Cell {
    is_tile = 0 <= cell.column < @grid.columns and 0 <= cell.row < @grid.rows
    @slices.count(slice => slice.has(cell)) == if is_tile { 1 } else { 0 }
  }

// The slices go from the bottom left, up and then across.
pub fn Slicing.new(grid: Grid, equipment: Equipment, seams: [Seam] = []) -> Slicing {
  claim result.grid == grid

  // Every slice fits the input.
  claim every slice in result.slices {
    1 <= slice.columns.size() * equipment.tile.pixels_wide <= equipment.input_width
      and 1 <= slice.rows.size() * equipment.tile.pixels_high <= equipment.input_height
  }

  tile = equipment.tile
  most_columns = equipment.input_width / tile.pixels_wide
  across = if seams.is_empty() {
    divide(grid.columns, most_columns, least_groups: equipment.least_slices_across)
  } else {
    divide_at(seams, grid.columns, most_columns)
  }

  up = divide(grid.rows, equipment.input_height / tile.pixels_high)
  var slices = List<Slice>()
  for done, columns in across {
    invariant every cell: Cell {
      times_across = across[..done].count(span => span.has(cell.column))
      slices.count(slice => slice.has(cell))
        == if 0 <= cell.row < grid.rows { times_across } else { 0 }
    }

    slices.append(stack(columns, up))
  }

  Slicing { grid, slices }
}

// The whole wall as one slice, for cables that ignore the seams.
pub fn Slicing.whole(grid: Grid) -> Slicing {
  claim result.grid == grid and result.slices.size == 1

  (columns, rows) = (Span { start: 0, end: grid.columns }, Span { start: 0, end: grid.rows })
  Slicing { grid, slices: [Slice { columns, rows }] }
}

fn stack(columns: Span, up: [Span]) -> List<Slice> {
  claim every slice in result { slice.columns == columns and up.has(slice.rows) }
  claim every cell: Cell {
    result.count(slice => slice.has(cell))
      == if columns.has(cell.column) { up.count(span => span.has(cell.row)) } else { 0 }
  }

  up.map(rows => Slice { columns, rows })
}

// The position of the slice that a tile is in.
pub fn Slicing.position_of(self, cell: Cell) -> Size {
  require @grid.has(cell)
  claim result < @slices.size and @slices[result].has(cell)

  @slices.find_where(slice => slice.has(cell)) else panic("every tile is in a slice")
}

// The upright seams that had to join the typed ones, for the slices to fit the input.
pub fn Slicing.extra_seams(self, typed: [Seam]) -> List<Seam> {
  var extra = List<Seam>()
  if typed.is_empty() { return extra }
  for seam in 1..@grid.columns {
    if not typed.has(seam) and @slices.any(slice => slice.columns.end == seam) { extra.push(seam) }
  }

  extra
}

pub fn Slicing.has_seam_between(self, a: Cell, b: Cell) -> Bool {
  @slices.any(slice => slice.has(a) != slice.has(b))
}
