// Drawing a chain by hand. The rest of the wall is rewired round it as it grows.
import ../presses
import ../project { Gesture }
import ../rules/design { Design }
import ../rules/equipment { Service }
import ../rules/grid { Cell }
import ../rules/routing { Routing, lead }
import ../rules/wiring { Chain }

// The routing is kept as it was `before`, so that unwinding gives back the tiles that were taken.
// `pointer` is none if the chain is led by the arrow keys.
data Stroke { pointer: Int?, gesture: Gesture, service: Service, cells: Chain, before: Routing }

pub var is_on = false

var stroke: Stroke? = none

// The chain that's being drawn.
pub live cells = if project.is_mid_gesture { @stroke?.cells } else { none }

// The design as it was when a chain was last led across a seam. The reason that it stopped stays
// up after the drag, until something changes.
var stopped_at_seam: Design? = none

pub live is_at_seam = @stopped_at_seam == project.current

pub fn turn(is_wanted: Bool) { @is_on = is_wanted }

pub fn press(service: Service, cell: Cell, event: PointerEvent) {
  finish(none, true)
  if presses.is_stale(event.client_x, event.client_y) { return }
  if @is_on and event.button == 0 { start(service, cell, event.id) }
}

// Enter starts a chain, or finishes the one that it started.
pub fn press_enter(service: Service, cell: Cell) {
  if @cells is none { start(service, cell, none) } else { finish(none, true) }
}

fn start(service: Service, cell: Cell, pointer: Int?) {
  gesture = project.begin_gesture() else return
  @stroke = Stroke {
    pointer,
    gesture,
    service,
    cells: [cell],
    before: project.current.routing(service),
  }

  move(cell, pointer)
}

pub fn move(cell: Cell, pointer: Int?) {
  var drawn = copy @stroke else return
  if drawn.pointer != pointer or not project.is_under_way(drawn.gesture) { return }
  slicing = project.current.slicing(drawn.service)
  most_tiles = drawn.service.budget(project.current.equipment).most_tiles()
  lead(edit drawn.cells, cell, most_tiles, slicing)
  project.preview(drawn.gesture, it => {
    it.routing(drawn.service) = drawn.before
    it.routing(drawn.service).draw(drawn.cells)
  })

  is_stopped = drawn.cells.size < most_tiles and slicing.has_seam_between(drawn.cells[0], cell)
  @stopped_at_seam = if is_stopped { project.current } else { none }
  @stroke = drawn
}

pub fn finish(pointer: Int?, keeps: Bool) {
  if @stroke?.pointer != pointer { return }
  drawn = replace(edit @stroke, none) else return
  project.end_gesture(drawn.gesture, keeps)
}
