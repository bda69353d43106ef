// Drawing a chain by hand. The rest of the wall is rewired round it as it grows.
import ../project { Gesture }
import ../rules/equipment { Service }
import ../rules/grid { Cell }
import ../rules/routing { Routing, lead }
import ../rules/wiring { Chain }

// The routing is kept as it was `before`, so that unwinding gives back the tiles that were taken.
data Stroke { pointer: Int, gesture: Gesture, service: Service, cells: Chain, before: Routing }

pub var is_on = false

var stroke: Stroke? = none

// The chain that's being drawn.
pub live cells = if project.is_mid_gesture { @stroke?.cells } else { none }

pub fn turn(is_wanted: Bool) { @is_on = is_wanted }

pub fn press(service: Service, cell: Cell, event: PointerEvent) {
  if not @is_on or event.button != 0 { return }
  gesture = project.begin_gesture() else return
  @stroke = Stroke {
    pointer: event.id,
    gesture,
    service,
    cells: [cell],
    before: project.current.routing(service),
  }

  move(cell, event)
}

pub fn move(cell: Cell, event: PointerEvent) {
  var drawn = copy @stroke else return
  if drawn.pointer != event.id or not project.is_under_way(drawn.gesture) { return }
  lead(edit drawn.cells, cell, drawn.service.budget(project.current.equipment).most_tiles())
  project.preview(drawn.gesture, it => {
    it.routing(drawn.service) = drawn.before
    it.routing(drawn.service).draw(drawn.cells)
  })

  @stroke = drawn
}

pub fn lift(event: PointerEvent, keeps: Bool) {
  if @stroke?.pointer != event.id { return }
  drawn = replace(edit @stroke, none) else return
  project.end_gesture(drawn.gesture, keeps)
}
