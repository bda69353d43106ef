// Cuts the wall into slices, which are rectangles of whole tiles that one video signal carries.
import ./equipment { Equipment }
import ./grid { Cell, Grid }
import ./seams { Seam, has_seam_at }
import ./wall { Columns, max_columns }

// Neighboring columns or rows, from `start` up to but not including `end`.
pub data Span { start: Int, end: Int }

pub fn Span.size(self) -> Int { @end - @start }
pub fn Span.has(self, place: Int) -> Bool { @start <= place < @end }

// Whether each of 0 up to `total` is in exactly one of the spans, and nothing else is in any.
spec fn cover_once(spans: [Span], total: Int) -> Bool {
  every place: Int {
    spans.count(span => span.has(place)) == if 0 <= place < total { 1 } else { 0 }
  }
}

// Divides some columns or rows into groups of at most `most`.
pub fn divide(total: Columns, most: Int, least_groups: Int = 1) -> List<Span> {
  require most >= 1
  claim cover_once(result, total)
  claim every span in result { 0 <= span.start < span.end <= total and span.size() <= most }

  // There are as many as were asked for, if there can be, and more only if fewer wouldn't fit.
  claim result.size >= min(least_groups, total)
  claim result.size <= least_groups or (result.size - 1) * most < total

  // They're in order, and differ by one at most, with the larger ones first.
  claim every i in 1..result.size { result[i].start == result[i - 1].end }
  claim every later in 0..result.size {
    every earlier in 0..later { 0 <= result[earlier].size() - result[later].size() <= 1 }
  }

  groups = min(max(total.ceil_div(most), least_groups), total)
  (smaller, larger_groups) = (total / groups, total % groups)
  var spans = List<Span>(), start = 0
  for group in 0..groups {
    invariant start == group * smaller + min(group, larger_groups) and cover_once(spans, start)
    invariant every i, span in spans {
      span.size() == smaller + if i < larger_groups { 1 } else { 0 }
    }

    end = start + smaller + if group < larger_groups { 1 } else { 0 }
    spans.push(Span { start, end })
    start = end
  }

  spans
}

// Any typed seams replace the even division.
fn divide_columns(total: Columns, most: Int, least_groups: Int, seams: [Seam]) -> List<Span> {
  require most >= 1
  claim cover_once(result, total)
  claim every span in result { 0 <= span.start < span.end <= total and span.size() <= most }
  claim if not seams.is_empty() {
    every span in result { keeps_to(span, seams, total, most) }
  }

  if seams.is_empty() { divide(total, most, least_groups) } else { divide_at(seams, total, most) }
}

// No typed seam runs through these columns. And they don't end inside any part of the wall, from
// one typed seam or end to another, that has at most `most` columns.
pub spec fn keeps_to(span: Span, seams: [Seam], total: Int, most: Int) -> Bool {
  (every seam in seams { seam <= span.start or span.end <= seam })
    and (has_seam_at(seams, span.end) or every left in 0..span.end {
      every right in span.end + 1..=total {
        if (left == 0 or has_seam_at(seams, left))
            and (right == total or has_seam_at(seams, right)) {
          right - left > most
        }
      }
    })
}

// Cuts the columns at each typed seam. A part that's still wider than `most` is divided evenly,
// since no input could carry it.
fn divide_at(seams: [Seam], total: Columns, most: Int) -> List<Span> {
  require most >= 1
  claim cover_once(result, total)
  claim every span in result { 0 <= span.start < span.end <= total and span.size() <= most }
  claim every span in result { keeps_to(span, seams, total, most) }

  var spans = List<Span>(), start = 0
  for end in 1..=total {
    invariant 0 <= start < end and cover_once(spans, start) and (end <= total or start == total)
    invariant every seam in seams { seam <= start or end <= seam }

    if end < total and not seams.has(end) { continue }
    spans.append(divide_part(Span { start, end }, most))
    start = end
  }

  spans
}

fn divide_part(part: Span, most: Int) -> List<Span> {
  proved require 0 <= part.start < part.end <= max_columns and most >= 1
  claim every place: Int {
    result.count(span => span.has(place)) == if part.has(place) { 1 } else { 0 }
  }

  claim every span in result {
    part.start <= span.start < span.end <= part.end and span.size() <= most
  }

  claim every span in result { part.size() > most or span.end == part.end }

  groups = divide(part.size(), most)
  prove part.size() > most or groups.size == 1
  prove part.size() > most or groups[0].has(part.size() - 1)
  var spans = List<Span>()
  for done, group in groups {
    invariant every place: Int {
      spans.count(span => span.has(place))
        == groups[..done].count(it => part.start + it.start <= place < part.start + it.end)
    }

    spans.push(Span { start: part.start + group.start, end: part.start + group.end })
  }

  prove every place in part.start..part.end { spans.count(span => span.has(place)) == 1 } by {
    offset = place - part.start
    prove groups.count(it => it.has(offset)) == 1
  }

  spans
}

pub data Slice { columns: Span, rows: Span }

pub fn Slice.has(self, cell: Cell) -> Bool { @columns.has(cell.column) and @rows.has(cell.row) }

// Its tiles, going up each column in turn.
pub fn Slice.cells(self) -> List<Cell> {
  var cells = List<Cell>()
  for column in @columns.start..@columns.end {
    for row in @rows.start..@rows.end { cells.push(Cell { column: i32(column), row: i32(row) }) }
  }

  cells
}

pub fn slice_name(position: Int) -> Text { "V{position + 1}" }

pub type Slicing { pub readonly grid: Grid, pub readonly slices: List<Slice> }
  // Each tile of the wall is in exactly one slice, and nothing else is in any.
  claim every cell: Cell {
    is_tile = 0 <= cell.column < @grid.columns and 0 <= cell.row < @grid.rows
    @slices.count(slice => slice.has(cell)) == if is_tile { 1 } else { 0 }
  }

// The slices go from the bottom left, up and then across.
pub fn Slicing.new(grid: Grid, equipment: Equipment, seams: [Seam] = []) -> Slicing {
  claim result.grid == grid

  // Every slice fits the input.
  claim every slice in result.slices {
    1 <= slice.columns.size() * equipment.tile.pixels_wide <= equipment.input_width
      and 1 <= slice.rows.size() * equipment.tile.pixels_high <= equipment.input_height
  }

  // There's a seam wherever one was typed, and elsewhere only in a part that's too wide.
  claim if not seams.is_empty() {
    every slice in result.slices {
      keeps_to(
        slice.columns,
        seams,
        grid.columns,
        equipment.input_width / equipment.tile.pixels_wide,
      )
    }
  }

  tile = equipment.tile
  across = divide_columns(
    grid.columns,
    equipment.input_width / tile.pixels_wide,
    equipment.least_slices_across,
    seams,
  )
  up = divide(grid.rows, equipment.input_height / tile.pixels_high)
  Slicing { grid, slices: side_by_side(across, up, grid.rows) }
}

fn side_by_side(across: [Span], up: [Span], rows: Int) -> List<Slice> {
  proved require cover_once(up, rows)
  claim every slice in result { across.has(slice.columns) and up.has(slice.rows) }
  claim every cell: Cell {
    times_across = across.count(span => span.has(cell.column))
    result.count(slice => slice.has(cell)) == if 0 <= cell.row < rows { times_across } else { 0 }
  }

  var slices = List<Slice>()
  for done, columns in across {
    invariant every cell: Cell {
      times_across = across[..done].count(span => span.has(cell.column))
      slices.count(slice => slice.has(cell)) == if 0 <= cell.row < rows { times_across } else { 0 }
    }

    slices.append(stack(columns, up))
  }

  slices
}

// The whole wall as one slice, for cables that ignore the seams.
pub fn Slicing.whole(grid: Grid) -> Slicing {
  claim result.grid == grid and result.slices.size == 1

  (columns, rows) = (Span { start: 0, end: grid.columns }, Span { start: 0, end: grid.rows })
  Slicing { grid, slices: [Slice { columns, rows }] }
}

fn stack(columns: Span, up: [Span]) -> List<Slice> {
  claim every slice in result { slice.columns == columns and up.has(slice.rows) }
  claim every cell: Cell {
    result.count(slice => slice.has(cell))
      == if columns.has(cell.column) { up.count(span => span.has(cell.row)) } else { 0 }
  }

  up.map(rows => Slice { columns, rows })
}

// The position of the slice that a tile is in.
pub fn Slicing.position_of(self, cell: Cell) -> Size {
  require @grid.has(cell)
  claim result < @slices.size and @slices[result].has(cell)

  @slices.find_where(slice => slice.has(cell)) else panic("every tile is in a slice")
}

// The upright seams that had to join the typed ones, for the slices to fit the input.
pub fn Slicing.extra_seams(self, typed: [Seam]) -> List<Seam> {
  var extra = List<Seam>()
  if typed.is_empty() { return extra }
  for seam in 1..@grid.columns {
    if not typed.has(seam) and @slices.any(slice => slice.columns.end == seam) { extra.push(seam) }
  }

  extra
}

pub fn Slicing.has_seam_between(self, a: Cell, b: Cell) -> Bool {
  @slices.any(slice => slice.has(a) != slice.has(b))
}
