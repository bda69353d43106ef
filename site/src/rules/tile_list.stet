// Each tile's name, pixels, chains and slice, as the pixel map's table and its test card give them.
import fields
import ./equipment { Service }
import ./pixel_map { PixelMap }
import ./rack { Rack }
import ./slicing { slice_name }
import ./wiring { Wiring }

// `data_position` is its data chain's, which gives it a color.
pub data TileRow {
  tile: Text,
  x: Int,
  y: Int,
  width: Int,
  height: Int,
  data: Text,
  power: Text,
  data_position: Int,
  slice: Text,
  slice_x: Int,
  slice_y: Int,
  processor: Int,
  port: Int,
  place: Int,
}

pub TileRow is fields.Fields

pub fn rows(map: PixelMap, data: Wiring, power: Wiring, rack: Rack) -> List<TileRow> {
  require rack.plugs.size == data.chains.size
  require map.patches.all(patch => data.grid().has(patch.cell) and power.grid().has(patch.cell))
  claim result.size == map.patches.size
  claim every i, patch in map.patches {
    row = result[i]
    row.tile == patch.cell.label()
      and (row.x, row.y, row.width, row.height) == (patch.x, patch.y, patch.width, patch.height)
  }

  // The chains that are named for a tile are the ones whose cables go through it.
  claim every i, patch in map.patches {
    row = result[i]
    data.chains.get(row.data_position)?.has(patch.cell) == true
      and row.data == "D{row.data_position + 1}"
      and any position, chain in power.chains {
        chain.has(patch.cell) and row.power == "P{position + 1}"
      }
  }

  // Its port is that data chain's, and its place is counted from where the feed comes in.
  claim every i, patch in map.patches {
    row = result[i]
    plug = rack.plugs[row.data_position]
    (row.processor, row.port) == (plug.box, plug.outlet)
      and data.chains[row.data_position].get(row.place - 1) == patch.cell
  }

  // Its slice is the one that has it, and it's measured from that slice's top left.
  claim every i, patch in map.patches {
    row = result[i]
    any position, slice in data.slicing.slices {
      slice.has(patch.cell)
        and row.slice == "V{position + 1}"
        and row.slice_x == (patch.cell.column - slice.columns.start) * patch.width
        and row.slice_y == (slice.rows.end - 1 - patch.cell.row) * patch.height
    }
  }

  (data_positions, power_positions) = (data.positions(), power.positions())
  slice_positions = data.chain_slices()
  map.patches.map(patch => {
    (cell, chain) = (patch.cell, data_positions[patch.cell])
    slice = data.slicing.slices[slice_positions[chain]]
    TileRow {
      tile: cell.label(),
      x: patch.x,
      y: patch.y,
      width: patch.width,
      height: patch.height,
      data: Service.data.chain_name(chain),
      power: Service.power.chain_name(power_positions[cell]),
      data_position: chain,
      slice: slice_name(slice_positions[chain]),
      slice_x: (cell.column - slice.columns.start) * patch.width,
      slice_y: (slice.rows.end - 1 - cell.row) * patch.height,
      processor: rack.plugs[chain].box,
      port: rack.plugs[chain].outlet,
      place: 1 + (data.chains[chain].find(cell) else panic("a tile is in its own chain")),
    }
  })
}
