// The designs that Open and New have replaced, latest first.
import json { Json }
import ./design { Design }

const most_designs = 5

pub type Shelf { pub readonly designs: List<Design> }
pub Shelf is Json

pub fn Shelf.new() -> Shelf { Shelf { designs: [] } }

pub fn Shelf.keep(edit self, design: Design) {
  spec others = (old @designs).filter(other => other != design)
  claim identical(@designs[0], design)

  // It's listed once, and no other is lost but to make room.
  claim @designs.size == min(others.size + 1, 5)
  claim every i in 1..@designs.size { identical(@designs[i], others[i - 1]) }

  @designs.retain(other => other != design)
  @designs.insert(0, design)
  @designs.truncate(most_designs)
}
