// The cable schedule, which has a line for each chain.
import fields
import ./design { Design }
import ./equipment { Service }
import ./grid { Cell }
import ./wiring { Wiring }

// The lengths, in meters, that feed cables are rented in. The last reaches any tile of any wall.
pub const stock_lengths = [5, 10, 15, 20, 30, 50, 75, 100]

// This is for the way back to the racks, and for dressing the cable.
const spare_mm = 3000

pub data Line {
  position: Int,
  name: Text,
  outlet: Text,
  first: Text,
  last: Text,
  tiles: Int,
  load: Int,
  feed_meters: Int,
  is_drawn: Bool,
}

pub Line is fields.Fields

pub fn lines(design: Design, service: Service, wiring: Wiring) -> List<Line> {
  List.filled_by(wiring.chains.size, position => {
    chain = wiring.chains[position]
    Line {
      position,
      name: service.chain_name(position),
      outlet: service.outlet(design.equipment, position),
      first: chain[0].label(),
      last: chain[chain.size - 1].label(),
      tiles: chain.size,
      load: wiring.load(chain),
      feed_meters: feed_meters(design, chain[0]),
      is_drawn: design.routing(service).is_drawn(chain[0]),
    }
  })
}

// The racks stand behind the middle of the wall. A feed runs along the floor, and then up to the
// center of its chain's first tile.
fn feed_meters(design: Design, cell: Cell) -> Int {
  tile = design.equipment.tile
  along = (2 * cell.column + 1 - design.wall.columns()).abs() * tile.width_mm / 2
  up = (2 * cell.row + 1) * tile.height_mm / 2
  stock_lengths.first_where(meters => meters * 1000 >= along + up + spare_mm)
    else panic("the longest feed reaches every tile")
}
