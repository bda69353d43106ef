// Plugs the chains into boxes, which are processors or distros.
import ./equipment { Outlets }
import ./wiring { Wiring }

// Where a chain is plugged in, as a processor and its port. Both count from 1, as they're labeled.
pub data Plug { box: Int, outlet: Int }

// `slices` has the position of the slice that each box takes, and `plugs` has each chain's.
pub type Rack { pub readonly slices: List<Size>, pub readonly plugs: List<Plug> }
  // No two chains share an outlet.
  claim every later in 0..@plugs.size {
    every earlier in 0..later { @plugs[earlier] != @plugs[later] }
  }

// Each chain has an outlet that's really there, on a box that takes the slice that its tiles are
// in.
pub spec fn Rack.feeds(self, wiring: Wiring, outlets: Int) -> Bool {
  @plugs.size == wiring.chains.size and every position, plug in @plugs {
    1 <= plug.box <= @slices.size
      and 1 <= plug.outlet <= outlets
      and every cell in wiring.chains[position] {
        wiring.slicing.slices.get(@slices[plug.box - 1])?.has(cell) == true
      }
  }
}

// Each slice has outlets for its chains, and one box fewer wouldn't do.
pub spec fn are_just_enough(boxes: [Size], chains: [Size], outlets: Int) -> Bool {
  every slice: Size {
    (count, needed) = (boxes.count(it => it == slice), chains.count(it => it == slice))
    (count - 1) * outlets < needed <= count * outlets
  }
}

pub fn Rack.new(wiring: Wiring, outlets: Outlets) -> Rack {
  claim result.feeds(wiring, outlets)
  claim are_just_enough(result.slices, wiring.chain_slices(), outlets)

  fill(wiring.chain_slices(), outlets)
}

// `chains` has each chain's slice.
fn fill(chains: [Size], outlets: Outlets) -> Rack {
  proved require every later in 0..chains.size {
    every earlier in 0..later { chains[earlier] <= chains[later] }
  }

  claim result.plugs.size == chains.size and are_just_enough(result.slices, chains, outlets)
  claim every position, plug in result.plugs {
    1 <= plug.box <= result.slices.size
      and 1 <= plug.outlet <= outlets
      and result.slices[plug.box - 1] == chains[position]
  }

  var slices = List<Size>(), plugs = List<Plug>(), used = 0
  for done, slice in chains {
    invariant plugs.size == done and 0 <= used <= outlets
    invariant if done == 0 {
      slices.is_empty()
    } else {
      used >= 1 and slices.last() == chains[done - 1]
    }

    invariant every position, plug in plugs {
      1 <= plug.box <= slices.size
        and 1 <= plug.outlet <= outlets
        and slices[plug.box - 1] == chains[position]
        and (plug.box < slices.size or plug.outlet <= used)
    }

    invariant are_just_enough(slices, chains[..done], outlets)
    invariant if slices.last() is some(last) {
      chains[..done].count(it => it == last)
        == (slices.count(it => it == last) - 1) * outlets + used
    }

    if slices.last() != slice or used == outlets {
      slices.push(slice)
      used = 0
    }

    used += 1
    plugs.push(Plug { box: slices.size, outlet: used })
  }

  Rack { slices, plugs }
}

pub fn Rack.boxes(self) -> Int { @slices.size }
