// Divides the tiles into chains, for data or for power. Other code proposes where the cables should
// go, and nothing that it proposes can break the rules here.
import ./grid { Cell, Grid }
import ./slicing { Slicing }

// What each tile needs and what one chain can carry, in pixels or in watts.
pub data Budget { per_tile: Int, per_chain: Int } where 1 <= per_tile <= per_chain

pub fn Budget.most_tiles(self) -> Int {
  claim result >= 1 and result * @per_tile <= @per_chain < (result + 1) * @per_tile

  @per_chain / @per_tile
}

// A chain's tiles, in the order that its cable visits them.
pub type Chain = List<Cell>

spec fn times_wired(chains: [Chain], cell: Cell) -> Int {
  chains.sum(chain => chain.count(other => other == cell))
}

spec fn is_unbroken(chain: [Cell]) -> Bool {
  every i in 1..chain.size {
    (across, up) = (chain[i].column - chain[i - 1].column, chain[i].row - chain[i - 1].row)
    (across == 0 and (up == 1 or up == -1)) or (up == 0 and (across == 1 or across == -1))
  }
}

spec fn is_in_one_slice(chain: [Cell], slicing: Slicing) -> Bool {
  every slice in slicing.slices {
    every cell in chain { slice.has(cell) == slice.has(chain[0]) }
  }
}

pub type Wiring {
  pub readonly slicing: Slicing,
  pub readonly budget: Budget,
  pub readonly chains: List<Chain>,
}
  // Each tile of the wall is in exactly one chain, once, and nothing else is in any.
  claim every cell: Cell {
    is_tile = 0 <= cell.column < @slicing.grid.columns and 0 <= cell.row < @slicing.grid.rows
    times_wired(@chains, cell) == if is_tile { 1 } else { 0 }
  }
  // No chain is empty, or over its limit.
  claim every chain in @chains {
    chain.size >= 1 and chain.size * @budget.per_tile <= @budget.per_chain
  }
  // No jumper has to reach further than the next tile.
  claim every chain in @chains { is_unbroken(chain) }
  // No chain crosses a seam.
  claim every chain in @chains { is_in_one_slice(chain, @slicing) }
  // The chains are numbered slice by slice.
  claim every later in 0..@chains.size {
    every earlier in 0..later {
      @slicing.position_of(@chains[earlier][0]) <= @slicing.position_of(@chains[later][0])
    }
  }

// Follows each of the proposed routes in turn. A tile that's already wired or isn't in the wall is
// skipped, and a route is cut wherever it's full, leaves a gap or crosses a seam. Any tiles that
// the routes missed are wired last.
pub fn Wiring.new(slicing: Slicing, budget: Budget, routes: [Chain]) -> Wiring {
  claim result.slicing == slicing and result.budget == budget

  var loom = Loom { slicing, most_tiles: budget.most_tiles() }
  for route in routes { loom.lay_along(route) }
  loom.lay_along(slicing.grid.cells())

  // The chains are numbered slice by slice, and from left to right by where their cables come in.
  chains =
    loom.chains.sorted_by(chain => (slicing.position_of(chain[0]), chain[0].column, chain[0].row))
  Wiring { slicing, budget, chains }
}

pub fn Wiring.grid(self) -> Grid { @slicing.grid }

// The position of each chain's slice.
pub fn Wiring.chain_slices(self) -> List<Size> {
  claim result.size == @chains.size
  claim every position, chain in @chains {
    every cell in chain { @slicing.slices.get(result[position])?.has(cell) == true }
  }

  claim every later in 0..result.size {
    every earlier in 0..later { result[earlier] <= result[later] }
  }

  @chains.map(chain => @slicing.position_of(chain[0]))
}

// The position of the chain that a tile is in. It's none only for a place outside the wall.
pub fn Wiring.chain_of(self, cell: Cell) -> Size? {
  claim if result is some(position) { @chains[position].has(cell) } else { not @grid().has(cell) }

  @chains.find_where(chain => chain.has(cell))
}

// Every tile's `chain_of`, all at once.
pub fn Wiring.positions(self) -> Map<Cell, Size> {
  claim is_right_about(result, @chains)
  claim every cell: Cell {
    if @grid().has(cell) { result.has(cell) }
  }

  var found = Map<Cell, Size>()
  for position, chain in @chains {
    invariant every earlier in @chains[..position] {
      every cell in earlier { found.has(cell) }
    }

    for cell in chain { found[cell] = position }
  }

  found
}

spec fn is_right_about(positions: Map<Cell, Size>, chains: [Chain]) -> Bool {
  every cell, position in positions { position < chains.size and chains[position].has(cell) }
}

pub fn Wiring.load(self, chain: [Cell]) -> Int { chain.size * @budget.per_tile }

// The cables between one tile and the next, in all the chains.
pub fn Wiring.jumpers(self) -> Int {
  claim result == @chains.sum(chain => chain.size) - @chains.size

  @chains.sum(chain => chain.size - 1)
}

// The chains that have been laid so far.
type Loom { slicing: Slicing, most_tiles: Int, chains: List<Chain> = [], wired: Set<Cell> = Set() }
  where most_tiles >= 1
  claim every cell: Cell {
    times_wired(@chains, cell) == if @wired.has(cell) { 1 } else { 0 }
  }
  claim every cell in @wired { @slicing.grid.has(cell) }
  claim every chain in @chains { 1 <= chain.size <= @most_tiles and is_unbroken(chain) }
  claim every chain in @chains { is_in_one_slice(chain, @slicing) }

fn Loom.lay_along(edit self, route: [Cell]) {
  claim @slicing == old @slicing and @most_tiles == old @most_tiles
  claim every cell in old @wired { @wired.has(cell) }
  claim every cell in route {
    if @slicing.grid.has(cell) { @wired.has(cell) }
  }

  var is_first = true
  for cell in route {
    if not @slicing.grid.has(cell) or @wired.has(cell) { continue }
    @add(cell, is_first)
    is_first = false
  }
}

fn Loom.add(edit self, cell: Cell, starts_chain: Bool) {
  proved require @slicing.grid.has(cell) and not @wired.has(cell)
  claim @slicing == old @slicing and @most_tiles == old @most_tiles
  claim every other: Cell {
    @wired.has(other) == (other == cell or (old @wired).has(other))
  }

  last = @chains.size - 1
  if not starts_chain and last >= 0 and @can_extend(@chains[last], cell) {
    @chains[last].push(cell)
  } else {
    @chains.push([cell])
  }

  @wired.add(cell)
}

fn Loom.can_extend(self, chain: [Cell], cell: Cell) -> Bool {
  chain.size < @most_tiles
    and chain.last() is some(end)
    and end.touches(cell)
    and not @slicing.has_seam_between(end, cell)
}
