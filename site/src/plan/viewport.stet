// Which part of the stage is in view.
import extra/gestures { Motion, Placement }
import ../project
import ../rules/geometry { Point }
import ./lens { Lens, place_showing, to_drawing, view_height, view_width }

const least_zoom = 0.4
const most_zoom = 8.0

var place = Placement {}

pub live shown = Lens(project.current.stage, @place)
pub live can_zoom_in = @place.scale < most_zoom

pub fn stage_point(event: PointerEvent) -> Point {
  @shown.to_stage(to_drawing(Point { x: event.x, y: event.y }, event))
}

// A plain wheel is left to scroll the page.
pub fn wheel(event: PointerEvent) {
  if not event.ctrl and not event.meta { return }
  event.prevent_default()
  pan_and_zoom(gestures.wheel(event), event)
}

pub fn press_key(event: KeyEvent) {
  apply(gestures.key(event, view_width, view_height) else return)
  event.prevent_default()
}

pub fn pan_and_zoom(motion: Motion, event: PointerEvent) {
  to = to_drawing(Point { x: motion.x, y: motion.y }, event)
  step = to - to_drawing(Point { x: motion.x - motion.dx, y: motion.y - motion.dy }, event)
  apply(Motion { ..motion, x: to.x, y: to.y, dx: step.x, dy: step.y })
}

// This shows the whole stage, and any of the wall, its supports or its service space that's off it.
fn overview() -> Placement {
  (room, areas) = (project.current.stage, project.areas)
  (shapes, floor) =
    ((areas.tiles + areas.feet + areas.service).map(area => area.shape), room.floor())
  if shapes.all(shape => shape.is_within_box(floor)) { return Placement {} }
  place_showing(room, shapes.flat_map(shape => shape.corners))
}

// A factor of 0 shows everything again.
pub fn zoom(factor: F64) {
  if factor == 0.0 {
    @place = overview()
  } else {
    apply(Motion { x: view_width / 2.0, y: view_height / 2.0, scale: factor })
  }
}

fn apply(motion: Motion) {
  // A wall that's far off the stage takes a wider view, which a pan mustn't jump out of.
  widest = min(least_zoom, min(@place.scale, overview().scale))
  @place.follow(motion, min_scale: widest, max_scale: most_zoom)
}
