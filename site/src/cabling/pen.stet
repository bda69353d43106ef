// Drawing a chain by hand. The rest of the wall is rewired round it as it grows, and a second
// finger is ignored.
import ../drag { Drag, Ending, Leader }
import ../project
import ../rules/design { Design }
import ../rules/equipment { Service }
import ../rules/grid { Cell }
import ../rules/routing { Routing, lead }
import ../rules/wiring { Chain }

// The routing is kept as it was `before`, so that unwinding gives back the tiles that were taken.
data Stroke { service: Service, cells: Chain, before: Routing }

pub var is_on = false

var stroke = Drag<Stroke>()

// The chain that's being drawn.
pub live cells = @stroke.memory()?.cells

// The design as it was when a chain was last led across a seam. The reason that it stopped stays
// up after the drag, until something changes.
var stopped_at_seam: Design? = none

pub live is_at_seam = @stopped_at_seam == project.current

pub fn turn(is_wanted: Bool) { @is_on = is_wanted }

// A press keeps any chain that the keys were leading.
pub fn press(service: Service, cell: Cell, event: PointerEvent) {
  finish(:keys, :keep)
  if @is_on and @stroke.begin_by_press(event, stroke_from(service, cell)) {
    move(cell, :pointer(event.id))
  }
}

// Enter starts a chain, or finishes the one that it started.
pub fn press_enter(service: Service, cell: Cell) {
  if @cells is not none { return finish(:keys, :keep) }
  if @stroke.begin_by_keys(stroke_from(service, cell)) { move(cell, :keys) }
}

fn stroke_from(service: Service, cell: Cell) -> Stroke {
  Stroke { service, cells: [cell], before: project.current.routing(service) }
}

pub fn move(cell: Cell, leader: Leader) {
  var drawn = @stroke.led_by(leader) else return
  slicing = project.current.slicing(drawn.service)
  most_tiles = drawn.service.budget(project.current.equipment).most_tiles()
  lead(edit drawn.cells, cell, most_tiles, slicing)
  @stroke.preview(it => {
    it.routing(drawn.service) = drawn.before
    it.routing(drawn.service).draw(drawn.cells)
  })

  is_stopped = drawn.cells.size < most_tiles and slicing.has_seam_between(drawn.cells[0], cell)
  @stopped_at_seam = if is_stopped { project.current } else { none }
  @stroke.remember(drawn)
}

pub fn finish(leader: Leader, ending: Ending) { @stroke.end(leader, ending) }
