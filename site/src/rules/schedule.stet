// The cable schedule, which has a line for each chain.
import fields
import ./design { Design }
import ./equipment { Service }
import ./grid { Cell }
import ./rack { Rack }
import ./slicing { slice_name }
import ./wiring { Wiring }

// The lengths, in meters, that feed cables are rented in. The last reaches any tile of any wall.
pub const stock_lengths = [5, 10, 15, 20, 30, 50, 75, 100, 125]

// This is for dressing the cable.
const spare_mm = 3000

pub data Line {
  position: Int,
  name: Text,
  outlet: Text,
  first: Text,
  last: Text,
  tiles: Int,
  load: Int,
  feed_meters: Int,
  is_drawn: Bool,
  slice: Text,
}

pub Line is fields.Fields

pub fn lines(design: Design, service: Service, wiring: Wiring, rack: Rack) -> List<Line> {
  require wiring.grid() == design.grid() and rack.plugs.size == wiring.chains.size
  claim result.size == wiring.chains.size
  claim every position, chain in wiring.chains {
    line = result[position]
    line.position == position
      and line.name == service.chain_name(position)
      and line.outlet == service.outlet_name(rack.plugs[position])
      and (line.first, line.last) == (chain[0].label(), chain[chain.size - 1].label())
      and line.tiles == chain.size
      and line.load == chain.size * wiring.budget.per_tile
      and is_shortest_feed(line.feed_meters, design, chain[0])
  }

  // The slice that's named for a chain is the one that has its tiles.
  claim every position, chain in wiring.chains {
    any number, slice in wiring.slicing.slices {
      result[position].slice == "V{number + 1}" and every cell in chain { slice.has(cell) }
    }
  }

  slices = wiring.chain_slices()
  List.filled_by(wiring.chains.size, position => {
    chain = wiring.chains[position]
    Line {
      position,
      name: service.chain_name(position),
      outlet: service.outlet_name(rack.plugs[position]),
      first: chain[0].label(),
      last: chain[chain.size - 1].label(),
      tiles: chain.size,
      load: wiring.load(chain),
      feed_meters: feed_meters(design, chain[0]),
      is_drawn: design.routing(service).is_drawn(chain[0]),
      slice: slice_name(slices[position]),
    }
  })
}

// The racks stand behind the middle of the wall, at the back of the walkway. A feed runs across to
// the wall, along the floor, and up to the center of its chain's first tile, with 3 m to spare. The
// lengths here are in half millimeters.
spec fn reaches(meters: Int, design: Design, cell: Cell) -> Bool {
  tile = design.equipment.tile
  across = 20 * (design.rigging.walkway.units + design.rigging.foot_depth.units)
  racks = (design.wall.joints.size + 1) * tile.width_mm
  center = 2 * cell.column * tile.width_mm + tile.width_mm
  up = 2 * cell.row * tile.height_mm + tile.height_mm
  meters * 2000 >= across + (center - racks).abs() + up + 6000
}

spec fn is_shortest_feed(meters: Int, design: Design, cell: Cell) -> Bool {
  stock_lengths.has(meters) and reaches(meters, design, cell) and every shorter in stock_lengths {
    if shorter < meters { not reaches(shorter, design, cell) }
  }
}

fn feed_meters(design: Design, cell: Cell) -> Int {
  proved require design.grid().has(cell)
  claim is_shortest_feed(result, design, cell)
  claim never panics

  tile = design.equipment.tile
  half_columns = (2 * cell.column + 1 - design.wall.columns()).abs()
  half_rows = 2 * cell.row + 1
  across_mm = 10 * design.rigging.service_depth().units
  run_mm = across_mm + (half_columns * tile.width_mm + half_rows * tile.height_mm).ceil_div(2)
  stock_lengths.first_where(meters => meters * 1000 >= run_mm + spare_mm)
    else panic("the longest feed reaches every tile")
}
