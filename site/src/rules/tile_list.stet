// Each tile's name, pixels and chains, as the pixel map's table and its test card give them.
import fields
import ./equipment { Service }
import ./pixel_map { PixelMap }
import ./wiring { Wiring }

// `data_position` is its data chain's, which gives it a color.
pub data TileRow {
  tile: Text,
  x: Int,
  y: Int,
  width: Int,
  height: Int,
  data: Text,
  power: Text,
  data_position: Int,
}

pub TileRow is fields.Fields

pub fn rows(map: PixelMap, data: Wiring, power: Wiring) -> List<TileRow> {
  require map.patches.all(patch => data.grid().has(patch.cell) and power.grid().has(patch.cell))
  claim result.size == map.patches.size
  claim every i, patch in map.patches {
    row = result[i]
    row.tile == patch.cell.label()
      and (row.x, row.y, row.width, row.height) == (patch.x, patch.y, patch.width, patch.height)
  }

  // The chains that are named for a tile are the ones whose cables go through it.
  claim every i, patch in map.patches {
    row = result[i]
    data.chains.get(row.data_position)?.has(patch.cell) == true
      and row.data == "D{row.data_position + 1}"
      and any position, chain in power.chains {
        chain.has(patch.cell) and row.power == "P{position + 1}"
      }
  }

  (data_positions, power_positions) = (data.positions(), power.positions())
  map.patches.map(patch => TileRow {
    tile: patch.cell.label(),
    x: patch.x,
    y: patch.y,
    width: patch.width,
    height: patch.height,
    data: Service.data.chain_name(data_positions[patch.cell]),
    power: Service.power.chain_name(power_positions[patch.cell]),
    data_position: data_positions[patch.cell],
  })
}
