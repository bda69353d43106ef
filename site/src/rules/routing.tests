import ./equipment { Specs }
import ./helpers { labels, route }

fn wired(routing: Routing, columns: Int, rows: Int, most_tiles: Int) -> List<Text> {
  slicing = Slicing.whole(Grid { columns, rows })
  labels(routing.wire(slicing, Budget { per_tile: 1, per_chain: most_tiles }).chains)
}

test "whole columns start at the floor, and leave room unused" {
  expect wired(Routing {}, 3, 3, 8) == ["1A 1B 1C 2C 2B 2A", "3A 3B 3C"]
  expect wired(Routing {}, 4, 2, 6) == ["1A 1B 2B 2A 3A 3B", "4A 4B"]
}

test "a column that's too tall for one chain is split evenly" {
  expect wired(Routing {}, 2, 5, 4) == ["1A 1B 1C", "1D 1E", "2A 2B 2C", "2D 2E"]
}

test "whole rows snake from side to side" {
  expect wired(Routing { pattern: :rows }, 3, 3, 7) == ["1A 2A 3A 3B 2B 1B", "1C 2C 3C"]
}

test "the packed pattern cuts one snake into even lengths" {
  expect wired(Routing { pattern: :packed }, 3, 3, 5) == ["1A 1B 1C 2C 2B", "2A 3A 3B 3C"]
}

type Few = Int where 1 <= it <= 12

test "the packed pattern uses as few chains as any could" (columns: Few, rows: Few, most: Few) {
  fewest = (columns * rows).ceil_div(most)
  expect wired(Routing { pattern: :packed }, columns, rows, most).size == fewest
}

test "the pattern snakes round a chain that's drawn by hand" {
  routing = Routing { drawn: [route("1C 2C 3C")] }
  expect wired(routing, 3, 4, 6) == ["1A 1B 2B 2A 3A 3B", "1C 2C 3C", "1D 2D 3D"]
}

test "whole rows start from the floor, even where a drawn chain is in the way" {
  routing = Routing { pattern: :rows, drawn: [route("1A")] }
  expect wired(routing, 3, 2, 6) == ["1A", "2A 3A 3B 2B 1B"]
}

// Slices a wall for an input that holds this many tiles across and up.
fn sliced(grid: Grid, input: (Few, Few)) -> Slicing {
  Slicing(grid, Specs { input_width: input.0 * 176, input_height: input.1 * 176 })
}

test "each slice is cabled as a wall of its size would be, and they're numbered in turn" (
  columns: Few,
  rows: Few,
  most: Few,
  pattern: Pattern,
  input: (Few, Few),
) {
  (slicing, budget) =
    (sliced(Grid { columns, rows }, input), Budget { per_tile: 1, per_chain: most })
  var expected = List<Chain>()
  for slice in slicing.slices {
    alone = Slicing.whole(Grid { columns: slice.columns.size(), rows: slice.rows.size() })
    (left, bottom) = (i32(slice.columns.start), i32(slice.rows.start))
    for chain in Routing { pattern }.wire(alone, budget).chains {
      expected.push(chain.map(cell => Cell { column: cell.column + left, row: cell.row + bottom }))
    }
  }

  expect Routing { pattern }.wire(slicing, budget).chains == expected
}

test "what a pattern proposes never needs mending" (
  columns: Few,
  rows: Few,
  most: Few,
  pattern: Pattern,
  holes: List<(Few, Few)>,
  input: (Few, Few)?,
) {
  taken = holes.map(((column, row)) => Cell { column: i32(column - 1), row: i32(row - 1) })
  grid = Grid { columns, rows }
  slicing = if input is some(tiles) { sliced(grid, tiles) } else { Slicing.whole(grid) }
  proposed = snake.routes(slicing, pattern, most, taken)
  wiring = Wiring(slicing, Budget { per_tile: 1, per_chain: most }, proposed)
  expect proposed.all(chain => wiring.chains.has(chain))
  expect grid.cells().all(cell => taken.has(cell) != proposed.flatten().has(cell))
}

test "a new chain takes its tiles from an older one, which is cut there" {
  var routing = Routing {}
  routing.draw(route("1A 2A 3A"))
  routing.draw(route("2B 2A"))
  expect wired(routing, 3, 2, 6) == ["1A", "1B", "2B 2A", "3A", "3B"]
  routing.release(route("1A 3A"))
  expect labels(routing.drawn) == ["2B 2A"]
}

test "drawn chains stay on their tiles as the wall changes" {
  var routing = Routing { drawn: [route("1A 2A 2B"), route("1B")] }
  routing.keep_on_tiles(Grid { columns: 3, rows: 2 }, 1)
  expect labels(routing.drawn) == ["2A 3A 3B", "2B"]
  routing.keep_on_tiles(Grid { columns: 1, rows: 2 }, -2)
  expect labels(routing.drawn) == ["1A 1B"]
}

// The seams are after column 10 and row E.
fn led(stops: Str, most_tiles: Int) -> List<Text> {
  (cells, slicing) = (route(stops), sliced(Grid { columns: 20, rows: 10 }, (10, 5)))
  var chain = cells[..1].list()
  for cell in cells { lead(edit chain, cell, most_tiles, slicing) }
  labels([chain])
}

test "leading a chain fills in skipped tiles, unwinds, and stops when it's full or blocked" {
  expect led("1A 1C 3C", 9) == ["1A 1B 1C 2C 3C"]
  expect led("1A 1C 3C 1B", 9) == ["1A 1B"]
  expect led("1A 9A", 3) == ["1A 2A 3A"]
  expect led("2A 2C 3C 3B 1B", 9) == ["2A 2B 2C 3C 3B"]
}

test "leading a chain stops at a seam from any side, and goes on when the pointer comes back" {
  expect led("9A 12A", 9) == ["9A 10A"] and led("12A 9A", 9) == ["12A 11A"]
  expect led("1D 1G", 9) == ["1D 1E"] and led("1G 1D", 9) == ["1G 1F"]
  expect led("9A 12A 12B 10B 9B", 9) == ["9A 10A 10B 9B"]
}

type Spot = (Few, Few)

fn cell_at(spot: Spot, grid: Grid) -> Cell {
  Cell { column: i32(spot.0 % grid.columns), row: i32(spot.1 % grid.rows) }
}

test "whatever was drawn before, the newest chain is cabled just as it was led" (
  columns: Few,
  rows: Few,
  most: Few,
  pattern: Pattern,
  strokes: List<(Spot, [Spot; 3])>,
  input: (Few, Few)?,
) {
  (grid, budget) = (Grid { columns, rows }, Budget { per_tile: 1, per_chain: most })
  slicing = if input is some(tiles) { sliced(grid, tiles) } else { Slicing.whole(grid) }
  var routing = Routing { pattern }
  for (start, moves) in strokes.first_items(8) {
    var chain: Chain = [cell_at(start, grid)]
    for spot in moves { lead(edit chain, cell_at(spot, grid), most, slicing) }
    routing.draw(chain)
    wiring = routing.wire(slicing, budget)
    expect wiring.chains.has(chain)

    // No cable runs from a drawn tile to one of the pattern's, which Release relies on.
    for other in wiring.chains {
      expect other.all(cell => routing.is_drawn(cell) == routing.is_drawn(other[0]))
    }
  }
}

test "a pattern of whole lines fills each chain with as many as fit" (
  columns: Few,
  rows: Few,
  most: Few,
) {
  (pattern, lines, length) = each((Pattern.columns, columns, rows), (Pattern.rows, rows, columns))
  expected = if length <= most {
    lines.ceil_div(most / length)
  } else {
    lines * length.ceil_div(most)
  }

  expect wired(Routing { pattern }, columns, rows, most).size == expected
}
