// What the pointer does on the plan. It drags a handle if it's pressed on one, and otherwise pans.
// Two at once only pan and zoom.
import extra/gestures
import ../presses
import ../project { Gesture }
import ../rules/brackets { degrees }
import ../rules/design { Design }
import ../rules/footprint { Pose }
import ../rules/geometry { Point, toward }
import ../rules/outline { Outline }
import ../rules/shot { Spot }
import ../rules/stage { to_offset }
import ../rules/wall { End }
import ./joints
import ./sketch
import ./viewport { stage_point }

// These are in the drawing's units.
const tap_slack = 4.0
const drag_per_degree = 6.0

pub type Handle =
  | wall
  | turn
  | end(End)
  | joint(Int)
  | obstacle(Int)
  | camera
  | actor
  | pencil
  | guide(Int)

// Each move is worked out from the design as it was `before`, so a drag can retrace its steps.
data Grab {
  handle: Handle,
  pointer: Int,
  gesture: Gesture,
  start: Point,
  before: Design,
  guide: Outline,
  has_moved: Bool = false,
}

// What the pointers that are down on the plan are doing. A pinch lasts until they've all lifted.
type Work = nothing | dragging(Grab) | panning | pinching

var aimed: Handle? = none
var work = Work.nothing
var pointers = gestures.Pointers.new()

pub live is_pinching = @work is :pinching

// A pointer that was down when the plan last went away was never heard to lift.
pub fn forget_pointers() { (@work, @pointers) = (:nothing, gestures.Pointers.new()) }

// A handle calls this as it's pressed, just before the press bubbles up to the plan.
pub fn aim(handle: Handle) { @aimed = handle }

pub fn press(event: PointerEvent) {
  var target = replace(edit @aimed, none)
  if sketch.is_on and target is none | some(:wall) { target = :pencil }
  if event.button > 1 { return }
  @pointers.press(event)
  if @pointers.count() > 1 {
    project.abandon_gesture()
    @work = :pinching
  } else if presses.is_stale(event.client_x, event.client_y) {
    @work = :nothing
  } else if target is some(handle) and event.button == 0 {
    grab(handle, event)
  } else if not project.is_mid_gesture {
    @work = :panning
  }
}

fn grab(handle: Handle, event: PointerEvent) {
  gesture = project.begin_gesture() else return
  @work = :dragging(Grab {
    handle,
    pointer: event.id,
    gesture,
    start: stage_point(event),
    before: project.current,
    guide: sketch.outline,
  })

  if handle is :joint(joint) { joints.select(joint) }
  if handle is :pencil { sketch.start_stroke(stage_point(event)) }
}

pub fn move(event: PointerEvent) {
  if @pointers.move(event) is some(motion) and @work is :panning | :pinching {
    return viewport.follow(motion, event)
  }

  :dragging(held) = copy @work else return
  if held.pointer != event.id or not project.is_under_way(held.gesture) { return }
  to = stage_point(event)
  if not held.has_moved and held.start.distance(to) * viewport.shown.scale < tap_slack { return }
  drag(held, to)
  @work = :dragging(Grab { ..held, has_moved: true })
}

pub fn lift(event: PointerEvent, keeps: Bool) {
  @pointers.cancel(event)
  if @pointers.count() > 0 { return }
  :dragging(held) = replace(edit @work, :nothing) else return
  if not held.has_moved and held.handle is :end(end) {
    project.preview(held.gesture, it => it.add_column(end))
  }

  project.end_gesture(held.gesture, keeps)
}

fn drag(held: Grab, to: Point) {
  var next = held.before
  (pose, shift) = (held.before.pose, to - held.start)
  match held.handle {
    :pencil => next = sketch.extend_stroke(held.gesture, to, held.before) else return
    :guide(position) => {
      var moved = copy held.guide
      moved.move(position, shift)
      next =
        sketch.follow(held.gesture, moved, held.before, if position == 0 { :left } else { :right })
    }
    :wall => next.pose = Pose.at(snapped(pose.point() + shift), pose.heading)
    :turn => {
      swing = (held.start - pose.point()).angle_to(to - pose.point()).to_degrees()
      next.pose = Pose.at(pose.point(), (pose.heading + swing).round())
    }
    :end(end) => next.reach(end, held.before.footprint().tip(end).0 + shift)
    :camera => next.shot.camera = Spot.at(snapped(next.shot.camera.point() + shift))
    :actor => next.shot.actor = Spot.at(snapped(next.shot.actor.point() + shift))
    :obstacle(position) => {
      edit obstacle = next.stage.obstacles[position]
      center = snapped(obstacle.center() + shift)
      (obstacle.x, obstacle.y) = (to_offset(center.x), to_offset(center.y))
    }
    :joint(joint) => {
      // Pushing a joint toward the back of the wall makes it more concave.
      push =
        shift.dot(toward(held.before.footprint().headings[joint]).to_left()) * viewport.shown.scale
      wanted = degrees(next.wall.joints[joint]) + push / drag_per_degree
      next.wall.bend(joint, next.wall.brackets.nearest_to_degrees(wanted))
    }
  }

  project.preview(held.gesture, it => it = copy next)
}

// Things land on a 10 cm grid.
fn snapped(point: Point) -> Point { Point { x: point.x.round_to(1), y: point.y.round_to(1) } }
