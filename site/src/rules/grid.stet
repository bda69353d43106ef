// The wall's tiles, laid flat and seen from the front.
import json { Json }
import ./wall { Columns, Rows }

// A tile's place. Column 0 is on the left, and row 0 stands on the floor.
pub data Cell { column: i32, row: i32 }
pub Cell is Json

pub data Grid { columns: Columns, rows: Rows }

pub fn Grid.size(self) -> Int { @columns * @rows }

pub fn Grid.has(self, cell: Cell) -> Bool { 0 <= cell.column < @columns and 0 <= cell.row < @rows }

// Every tile, going up each column in turn.
pub fn Grid.cells(self) -> List<Cell> {
  claim every cell: Cell {
    result.count(other => other == cell) == if @has(cell) { 1 } else { 0 }
  }

  var cells = List<Cell>()
  for column in 0..@columns {
    for row in 0..@rows {
      invariant lists_once(cells, self, column, row)

      cells.push(Cell { column: i32(column), row: i32(row) })
    }
  }

  cells
}

// Whether `cells` has just the tiles that come before this column and row, once each.
spec fn lists_once(cells: [Cell], grid: Grid, column: Int, row: Int) -> Bool {
  every cell: Cell {
    is_earlier = cell.column < column or (cell.column == column and cell.row < row)
    cells.count(other => other == cell) == if grid.has(cell) and is_earlier { 1 } else { 0 }
  }
}

// Whether two tiles share an edge, so that a short jumper reaches from one to the other.
pub fn Cell.touches(self, other: Cell) -> Bool {
  (Int(@column) - other.column).abs() + (Int(@row) - other.row).abs() == 1
}

pub fn row_letter(row: Int) -> Text { "{Char(u8(65 + row))}" }

// What the crew calls this tile. The bottom left one is 1A.
pub fn Cell.label(self) -> Text { "{@column + 1}{row_letter(@row)}" }

expect Cell { column: 11, row: 2 }.label() == "12C"
