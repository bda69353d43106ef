// Where each tile is drawn when the wall is laid flat.
import ../rules/division { Span, divide }
import ../rules/equipment { Tile }
import ../rules/geometry { Point }
import ../rules/grid { Cell, Grid }
import ../rules/slicing { Slice }

// These are in the drawing's units. The margin holds the rows' letters and the columns' numbers.
pub const tile_width = 40.0
pub const margin = 30.0

// More columns than this can't be read across a sheet of A4.
const widest_strip = 36

// `shown` has all of the wall's columns, unless this is one strip of a printout.
pub data Sheet { grid: Grid, shown: Span, tile_height: F64, is_from_behind: Bool }

pub fn Sheet.new(grid: Grid, tile: Tile, is_from_behind: Bool) -> Sheet {
  Sheet {
    grid,
    shown: Span { start: 0, end: grid.columns },
    tile_height: tile_width * tile.height() / tile.width(),
    is_from_behind,
  }
}

// The strips that the wall is printed in, from the left of the drawing.
pub fn Sheet.strips(self) -> List<Sheet> {
  strips = divide(@grid.columns, widest_strip).map(shown => Sheet { ..self, shown })
  if @is_from_behind { strips.reversed() } else { strips }
}

pub fn Sheet.width(self) -> F64 { margin + F64(@shown.size()) * tile_width }
pub fn Sheet.height(self) -> F64 { margin + F64(@grid.rows) * @tile_height }

// Mirrors a column among those that are shown, if they're seen from behind.
fn Sheet.flipped(self, column: Int) -> Int {
  if @is_from_behind { @shown.start + @shown.end - 1 - column } else { column }
}

pub fn Sheet.column_x(self, column: Int) -> F64 {
  margin + (F64(@flipped(column) - @shown.start) + 0.5) * tile_width
}

pub fn Sheet.row_y(self, row: Int) -> F64 { (F64(@grid.rows - row) - 0.5) * @tile_height }

pub fn Sheet.center(self, cell: Cell) -> Point {
  Point { x: @column_x(cell.column), y: @row_y(cell.row) }
}

// The tile that's nearest to a point of the drawing.
pub fn Sheet.cell_at(self, point: Point) -> Cell {
  across = ((point.x - margin) / tile_width).floor().to_int_clamped(0, @shown.size() - 1)
  down = (point.y / @tile_height).floor().to_int_clamped(0, @grid.rows - 1)
  Cell { column: i32(@flipped(@shown.start + across)), row: i32(@grid.rows - 1 - down) }
}

// The tile that's drawn this many to the right of another and above it, or the nearest to there.
pub fn Sheet.beside(self, cell: Cell, across: F64, up: F64) -> Cell {
  @cell_at(@center(cell) + Point { x: across * tile_width, y: -up * @tile_height })
}

// As much of a slice as is shown, if any is.
pub fn Sheet.part_of(self, slice: Slice) -> Slice? {
  (start, end) = (max(slice.columns.start, @shown.start), min(slice.columns.end, @shown.end))
  if start < end { Slice { ..slice, columns: Span { start, end } } } else { none }
}

// Whether the edge between this column and the one before is inside the wall, and is shown.
pub fn Sheet.has_edge(self, column: Int) -> Bool {
  0 < column < @grid.columns and @shown.start <= column <= @shown.end
}

// The top left and bottom right corners of a slice.
pub fn Sheet.corners(self, slice: Slice) -> (Point, Point) {
  (a, b) = (@column_x(slice.columns.start), @column_x(slice.columns.end - 1))
  half = Point { x: tile_width, y: @tile_height } * 0.5
  (
    Point { x: min(a, b), y: @row_y(slice.rows.end - 1) } - half,
    Point { x: max(a, b), y: @row_y(slice.rows.start) } + half,
  )
}

// A slice's name goes where the tiles meet in its middle, so that it's clear of the badges.
pub fn Sheet.name_spot(self, slice: Slice) -> Point {
  across = max(F64(slice.columns.size() / 2), 0.5)
  @corners(slice).0 + Point { x: across * tile_width, y: F64(slice.rows.size() / 2) * @tile_height }
}

// The `points` of a line through these tiles' centers.
pub fn Sheet.cable(self, cells: [Cell]) -> Text {
  cells.map(cell => "{@center(cell).x.to_fixed(0)},{@center(cell).y.to_fixed(0)}").join(" ")
}

// A path with a rectangle for each of these tiles.
pub fn Sheet.tiles(self, cells: [Cell]) -> Text {
  (wide, tall) = (tile_width - 2.0, @tile_height - 2.0)
  corners = cells.map(cell => @center(cell) - Point { x: wide, y: tall } * 0.5)
  corners
    .map(corner => "M{corner.x} {corner.y.round_to(1)}h{wide}v{tall.round_to(1)}h{-wide}z")
    .join("")
}
