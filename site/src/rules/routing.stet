// How someone wants one kind of cable run: the chains that they drew by hand, and a pattern for the
// rest of the wall.
import json { Json }
import ./grid { Cell, Grid }
import ./slicing { Slicing }
import ./snake { Pattern }
import ./wiring { Budget, Chain, Wiring }

pub data Routing { pattern: Pattern = :columns, drawn: List<Chain> = [] }
pub Routing is Json

pub fn Routing.wire(self, slicing: Slicing, budget: Budget) -> Wiring {
  claim result.slicing == slicing and result.budget == budget

  rest = snake.routes(slicing, @pattern, budget.most_tiles(), @drawn.flatten())
  Wiring(slicing, budget, @drawn + rest)
}

pub fn Routing.is_drawn(self, cell: Cell) -> Bool { @drawn.any(chain => chain.has(cell)) }

// A drawn tile that was left outside the wall would come back, unasked, when the wall next grew.
pub spec fn Routing.is_within(self, grid: Grid) -> Bool {
  every chain in @drawn {
    every cell in chain {
      0 <= cell.column < grid.columns and 0 <= cell.row < grid.rows
    }
  }
}

// The drawn tiles are just those of `before` that are still in the wall, under their new numbers.
pub spec fn Routing.has_followed(self, before: Routing, grid: Grid, added_at_left: i32) -> Bool {
  @pattern == before.pattern and @is_within(grid) and every cell: Cell {
    if grid.has(cell) {
      @is_drawn(cell) == before.is_drawn(Cell { ..cell, column: cell.column -% added_at_left })
    }
  }
}

// The new chain takes its tiles from any that were drawn before.
pub fn Routing.draw(edit self, chain: [Cell]) {
  claim @pattern == old @pattern and @drawn.size >= 1 and @drawn[@drawn.size - 1] == chain
  claim every cell: Cell { @is_drawn(cell) == (chain.has(cell) or old @is_drawn(cell)) }
  claim every older in @drawn[..@drawn.size - 1] {
    every cell in chain { not older.has(cell) }
  }

  @release(chain)
  @drawn.push(chain.list())
}

// Hands these tiles back to the pattern.
pub fn Routing.release(edit self, cells: [Cell]) {
  claim @pattern == old @pattern
  claim every cell: Cell {
    @is_drawn(cell) == (old @is_drawn(cell) and not cells.has(cell))
  }

  for edit chain in @drawn { chain.retain(cell => not cells.has(cell)) }
  @drawn.retain(chain => not chain.is_empty())
}

// Keeps the drawn chains on their tiles when the wall becomes `grid`, having gained `added_at_left`
// columns at that end.
pub fn Routing.keep_on_tiles(edit self, grid: Grid, added_at_left: i32) {
  claim @has_followed(old self, grid, added_at_left)

  @drawn = @drawn.map(chain => shifted(chain, grid, added_at_left))
  @drawn.retain(chain => not chain.is_empty())
}

fn shifted(chain: [Cell], grid: Grid, columns: i32) -> Chain {
  claim every cell: Cell {
    result.has(cell)
      == (grid.has(cell) and chain.has(Cell { ..cell, column: cell.column -% columns }))
  }

  chain.map(cell => Cell { ..cell, column: cell.column +% columns }).filter(cell => grid.has(cell))
}

// Leads a chain that's being drawn to the tile under the pointer. A quick hand skips tiles, so this
// fills them in. Going back to a tile that's in the chain unwinds it to there. It stops at a
// seam.
pub fn lead(edit chain: Chain, to: Cell, most_tiles: Int, slicing: Slicing) {
  if chain.find(to) is some(position) { return chain.truncate(position + 1) }
  while chain.size < most_tiles and chain.last() is some(end) and end != to {
    next = step_toward(end, to)
    if chain.has(next) or slicing.has_seam_between(end, next) { return }
    chain.push(next)
  }
}

fn step_toward(from: Cell, to: Cell) -> Cell {
  (across, up) = (to.column - from.column, to.row - from.row)
  if across.abs() > up.abs() {
    Cell { ..from, column: from.column + across.clamp(-1, 1) }
  } else {
    Cell { ..from, row: from.row + up.clamp(-1, 1) }
  }
}
