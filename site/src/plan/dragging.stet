// What the pointer does on the plan. It drags a handle if it's pressed on one, and otherwise pans.
// Two at once only pan and zoom, so here a second finger abandons a drag.
import extra/gestures
import ../drag { Drag, Ending }
import ../presses
import ../project
import ../rules/brackets { degrees }
import ../rules/design { Design }
import ../rules/footprint { Pose }
import ../rules/geometry { Point, toward }
import ../rules/outline { Outline }
import ../rules/shot { Spot }
import ../rules/stage { to_offset }
import ../rules/wall { End }
import ./chosen_joint
import ./sketch
import ./viewport { stage_point }

// These are in the drawing's units.
const tap_slack = 4.0
const drag_per_degree = 6.0

pub type Handle =
  | wall
  | turn
  | end(End)
  | joint(Int)
  | obstacle(Int)
  | camera
  | actor
  | pencil
  | guide(Int)

// Each move is worked out from the design as it was `before`, so a drag can retrace its steps.
data Grab { handle: Handle, start: Point, before: Design, guide: Outline, has_moved: Bool = false }

// What the pointers are doing to the view. A pinch lasts until they've all lifted.
type Steering = nothing | panning | pinching

var aimed: Handle? = none
var grab = Drag<Grab>()
var steering = Steering.nothing
var pointers = gestures.Pointers.new()

pub live is_pinching = @steering is :pinching

// A pointer that was down when the plan last went away was never heard to lift.
pub fn forget_pointers() { (@steering, @pointers) = (:nothing, gestures.Pointers.new()) }

// A handle calls this as it's pressed, just before the press bubbles up to the plan.
pub fn aim(handle: Handle) { @aimed = handle }

pub fn press(event: PointerEvent) {
  var target = replace(edit @aimed, none)
  if sketch.is_on and target is none | some(:wall) { target = :pencil }
  if event.button > 1 { return }
  @pointers.press(event)
  @steering = :nothing
  if @pointers.count() > 1 {
    project.abandon_gesture()
    @steering = :pinching
  } else if target is some(handle) and event.button == 0 {
    take_hold(handle, event)
  } else if not presses.is_stale(event) and not project.is_mid_gesture {
    @steering = :panning
  }
}

fn take_hold(handle: Handle, event: PointerEvent) {
  start = stage_point(event)
  held = Grab { handle, start, before: project.current, guide: sketch.outline }
  if not @grab.begin_by_press(event, held) { return }
  if handle is :joint(joint) { chosen_joint.choose(joint) }
  if handle is :pencil { sketch.start_stroke(start) }
}

pub fn move(event: PointerEvent) {
  if @pointers.move(event) is some(motion) and @steering != :nothing {
    return viewport.pan_and_zoom(motion, event)
  }

  held = @grab.led_by(:pointer(event.id)) else return
  to = stage_point(event)
  if not held.has_moved and held.start.distance(to) * viewport.shown.scale < tap_slack { return }
  pull(held, to)
  @grab.remember(Grab { ..held, has_moved: true })
}

pub fn lift(event: PointerEvent, ending: Ending) {
  @pointers.cancel(event)
  if @pointers.count() > 0 { return }
  @steering = :nothing
  if @grab.memory() is some(held) and not held.has_moved and held.handle is :end(end) {
    @grab.preview(it => it.add_column(end))
  }

  @grab.end(:pointer(event.id), ending)
}

fn pull(held: Grab, to: Point) {
  var next = held.before
  (pose, shift) = (held.before.pose, to - held.start)
  match held.handle {
    :pencil => next = sketch.extend_stroke(to, held.before) else return
    :guide(position) => {
      var moved = copy held.guide
      moved.move(position, shift)
      next = sketch.refit(moved, held.before, if position == 0 { :left } else { :right })
    }
    :wall => next.pose = Pose.at(snapped(pose.point() + shift), pose.heading)
    :turn => {
      swing = (held.start - pose.point()).angle_to(to - pose.point()).to_degrees()
      next.pose = Pose.at(pose.point(), (pose.heading + swing).round())
    }
    :end(end) => next.reach(end, held.before.footprint().tip(end).0 + shift)
    :camera => next.shot.camera = Spot.at(snapped(next.shot.camera.point() + shift))
    :actor => next.shot.actor = Spot.at(snapped(next.shot.actor.point() + shift))
    :obstacle(position) => {
      edit obstacle = next.stage.obstacles[position]
      center = snapped(obstacle.center() + shift)
      (obstacle.x, obstacle.y) = (to_offset(center.x), to_offset(center.y))
    }
    :joint(joint) => {
      // Pushing a joint toward the back of the wall makes it more concave.
      push =
        shift.dot(toward(held.before.footprint().headings[joint]).to_left()) * viewport.shown.scale
      wanted = degrees(next.wall.joints[joint]) + push / drag_per_degree
      next.wall.bend(joint, next.wall.brackets.nearest_to_degrees(wanted))
    }
  }

  @grab.preview(it => it = copy next)
}

// Things land on a 10 cm grid.
fn snapped(point: Point) -> Point { Point { x: point.x.round_to(1), y: point.y.round_to(1) } }
