// Wires a design, and proves that its chains keep to the equipment's limits and to the seams.
part of design

import ./wiring { Wiring }

pub fn Design.wiring(self, service: Service) -> Wiring {
  spec tile = @equipment.tile
  claim result.grid().columns == @wall.joints.size + 1 and result.grid().rows == @wall.rows
  claim result.budget.per_tile == match service {
    :data => tile.pixels_wide * tile.pixels_high
    :power => tile.watts
  }

  // The limit is the equipment's own, so nothing is cut shorter for a lower one.
  claim result.budget.per_chain == match service {
    :data => @equipment.port_pixels
    :power => @equipment.volts * @equipment.amps * @equipment.load_percent / 100
  }

  // No port is sent more pixels than it can drive, and no breaker is loaded past its safe share.
  claim every chain in result.chains {
    match service {
      :data => chain.size * tile.pixels_wide * tile.pixels_high <= @equipment.port_pixels
      :power => chain.size * tile.watts * 100
        <= @equipment.volts * @equipment.amps * @equipment.load_percent
    }
  }

  // Data keeps to slices that fit the input, and no seam cuts a power chain.
  claim match service {
    :data => every slice in result.slicing.slices {
      slice.columns.size() * tile.pixels_wide <= @equipment.input_width
        and slice.rows.size() * tile.pixels_high <= @equipment.input_height
    }
    :power => result.slicing.slices.size == 1
  }

  // However a chain was drawn, one input's picture can reach any two of its tiles.
  claim if service == :data {
    every chain in result.chains { fits_input(chain, @equipment) }
  }

  // Nor does it have tiles on both sides of a seam that was typed.
  claim if service == :data {
    every chain in result.chains { keeps_to_one_side(chain, @seams) }
  }

  wiring = @routing(service).wire(@slicing(service), service.budget(@equipment))
  if service == :data {
    proof chains_fit(wiring, @equipment)
    proof chains_keep_to_sides(wiring, @seams)
  }

  wiring
}

spec fn fits_input(chain: [Cell], specs: Specs) -> Bool {
  every a in chain {
    every b in chain {
      (b.column - a.column + 1) * specs.tile.pixels_wide <= specs.input_width
        and (b.row - a.row + 1) * specs.tile.pixels_high <= specs.input_height
    }
  }
}

spec fn keeps_to_one_side(chain: [Cell], typed: [Seam]) -> Bool {
  every seam in typed {
    every cell in chain { (cell.column < seam) == (chain[0].column < seam) }
  }
}

// A chain fits the input because its slice does.
proof fn chains_fit(wiring: Wiring, specs: Specs) {
  require every slice in wiring.slicing.slices {
    slice.columns.size() * specs.tile.pixels_wide <= specs.input_width
      and slice.rows.size() * specs.tile.pixels_high <= specs.input_height
  }

  claim every chain in wiring.chains { fits_input(chain, specs) }

  prove every position, chain in wiring.chains { fits_input(chain, specs) } by {
    slice = wiring.slicing.slices[wiring.chain_slices()[position]]
    prove every cell in chain { slice.has(cell) }
  }
}

// No typed seam runs through a chain, because none runs through its slice.
proof fn chains_keep_to_sides(wiring: Wiring, typed: [Seam]) {
  require every slice in wiring.slicing.slices {
    every seam in typed { seam <= slice.columns.start or slice.columns.end <= seam }
  }

  claim every chain in wiring.chains { keeps_to_one_side(chain, typed) }
}
