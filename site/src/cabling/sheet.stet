// Where each tile is drawn when the wall is laid flat.
import ../rules/equipment { Tile }
import ../rules/geometry { Point }
import ../rules/grid { Cell, Grid }
import ../rules/slicing { Slice }

// These are in the drawing's units. The margin holds the rows' letters and the columns' numbers.
pub const tile_width = 40.0
pub const margin = 30.0

pub data Sheet { grid: Grid, tile_height: F64, is_from_behind: Bool }

pub fn Sheet.new(grid: Grid, tile: Tile, is_from_behind: Bool) -> Sheet {
  Sheet { grid, tile_height: tile_width * tile.height() / tile.width(), is_from_behind }
}

pub fn Sheet.width(self) -> F64 { margin + F64(@grid.columns) * tile_width }
pub fn Sheet.height(self) -> F64 { margin + F64(@grid.rows) * @tile_height }

// Converts a column to its place from the left of the drawing, or back.
fn Sheet.flipped(self, column: Int) -> Int {
  if @is_from_behind { @grid.columns - 1 - column } else { column }
}

pub fn Sheet.column_x(self, column: Int) -> F64 {
  margin + (F64(@flipped(column)) + 0.5) * tile_width
}

pub fn Sheet.row_y(self, row: Int) -> F64 { (F64(@grid.rows - row) - 0.5) * @tile_height }

pub fn Sheet.center(self, cell: Cell) -> Point {
  Point { x: @column_x(cell.column), y: @row_y(cell.row) }
}

// The tile that's nearest to a point of the drawing.
pub fn Sheet.cell_at(self, point: Point) -> Cell {
  across = ((point.x - margin) / tile_width).floor().to_int_clamped(0, @grid.columns - 1)
  down = (point.y / @tile_height).floor().to_int_clamped(0, @grid.rows - 1)
  Cell { column: i32(@flipped(across)), row: i32(@grid.rows - 1 - down) }
}

// The tile that's drawn this many to the right of another and above it, or the nearest to there.
pub fn Sheet.beside(self, cell: Cell, across: F64, up: F64) -> Cell {
  @cell_at(@center(cell) + Point { x: across * tile_width, y: -up * @tile_height })
}

// The top left and bottom right corners of a slice.
pub fn Sheet.corners(self, slice: Slice) -> (Point, Point) {
  (a, b) = (@column_x(slice.columns.start), @column_x(slice.columns.end - 1))
  half = Point { x: tile_width, y: @tile_height } * 0.5
  (
    Point { x: min(a, b), y: @row_y(slice.rows.end - 1) } - half,
    Point { x: max(a, b), y: @row_y(slice.rows.start) } + half,
  )
}

// A slice's name goes where the tiles meet in its middle, so that it's clear of the badges.
pub fn Sheet.name_spot(self, slice: Slice) -> Point {
  across = max(F64(slice.columns.size() / 2), 0.5)
  @corners(slice).0 + Point { x: across * tile_width, y: F64(slice.rows.size() / 2) * @tile_height }
}

// The `points` of a line through these tiles' centers.
pub fn Sheet.cable(self, cells: [Cell]) -> Text {
  cells.map(cell => "{@center(cell).x.to_fixed(0)},{@center(cell).y.to_fixed(0)}").join(" ")
}

// A path with a rectangle for each of these tiles.
pub fn Sheet.tiles(self, cells: [Cell]) -> Text {
  (wide, tall) = (tile_width - 2.0, @tile_height - 2.0)
  corners = cells.map(cell => @center(cell) - Point { x: wide, y: tall } * 0.5)
  corners
    .map(corner => "M{corner.x} {corner.y.round_to(1)}h{wide}v{tall.round_to(1)}h{-wide}z")
    .join("")
}
