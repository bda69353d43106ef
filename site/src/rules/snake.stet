// Proposes tidy routes for cables. wiring.stet has the last word, so nothing here needs a proof.
import json { Json }
import ./grid { Cell }
import ./slicing { Slicing }
import ./wiring { Chain }

pub table Pattern | label: Str {
  columns         | "Whole columns"
  rows            | "Whole rows"
  packed          | "Fewest chains"
}

pub Pattern is Json

data Step { columns: i32, rows: i32 }

const up = Step { columns: 0, rows: 1 }
const right = Step { columns: 1, rows: 0 }

fn Step.reversed(self) -> Step { Step { columns: -@columns, rows: -@rows } }

fn after(cell: Cell, step: Step) -> Cell {
  Cell { column: cell.column + step.columns, row: cell.row + step.rows }
}

// Routes through every tile that isn't `taken`, with at most `most_tiles` in each. The pattern runs
// in each slice as if that were the whole wall.
pub fn routes(slicing: Slicing, pattern: Pattern, most_tiles: Int, taken: [Cell]) -> List<Chain> {
  is_taken = Set.of(taken)
  slicing.slices.flat_map(slice => {
    routes_through(slice.cells().filter(cell => not is_taken.has(cell)), pattern, most_tiles)
  })
}

fn routes_through(take cells: List<Cell>, pattern: Pattern, most_tiles: Int) -> List<Chain> {
  var free = Set.of(cells), found = List<Chain>()
  if pattern == :rows { cells.sort_by(cell => cell.row) }

  (along, across) = if pattern == :rows { (right, up) } else { (up, right) }
  longest = if pattern == :packed { cells.size } else { most_tiles }
  for start in cells {
    if not free.has(start) { continue }
    found.append(cut_evenly(walk(edit free, start, along, across, longest), most_tiles))
  }

  found
}

// Takes the line of free tiles at `start`, and then each neighboring line that fits whole.
fn walk(edit free: Set<Cell>, start: Cell, along: Step, across: Step, longest: Int) -> Chain {
  var route = List<Cell>(), next = start
  while free.has(next) {
    (onward, back) = (line(free, next, along), line(free, next, along.reversed()))
    stretch = if onward.size >= back.size { onward } else { back }
    if route.size > 0 and route.size + stretch.size > longest { break }
    for cell in stretch { _ = free.swap_remove(cell) }
    route.extend(stretch)
    next = after(route[route.size - 1], across)
  }

  route
}

fn line(free: Set<Cell>, start: Cell, step: Step) -> Chain {
  var cells = List<Cell>(), next = start
  while free.has(next) {
    cells.push(next)
    next = after(next, step)
  }

  cells
}

fn cut_evenly(route: [Cell], most_tiles: Int) -> List<Chain> {
  pieces = route.size.ceil_div(most_tiles)
  List.filled_by(pieces, piece => {
    (from, to) = (route.size * piece, route.size * (piece + 1))
    route[from.ceil_div(pieces)..to.ceil_div(pieces)].list()
  })
}
