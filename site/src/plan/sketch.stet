// The curve tool. A curve is drawn freehand or adjusted by its handles, and the wall follows it.
import ../project { Gesture }
import ../rules/brackets { Brackets }
import ../rules/corners { rounded }
import ../rules/curve
import ../rules/design { Design }
import ../rules/footprint { Footprint }
import ../rules/geometry { Point }
import ../rules/outline { Outline }
import ../rules/wall { End, max_columns }

// These are in meters.
const stroke_step = 0.1
const close_fit = 0.25

// The curve that a drag left, and the wall that was fitted to it with these brackets.
data Guide { gesture: Gesture, outline: Outline, fitted: Footprint, brackets: Brackets }

pub var is_on = false

// The earlier ones are kept, since Escape or Undo may bring their walls back.
var guides: List<Guide> = []
var stroke: List<Point> = []

// Once the wall has changed some other way, the handles start again from the wall itself.
live current_guide = @guides.last_where(
  guide => guide.fitted == project.footprint and guide.brackets == project.current.wall.brackets
)

pub live outline = @current_guide?.outline else Outline.of_wall(project.footprint.corners)

pub live path = @outline.path()

pub live verdict = if @current_guide is none { none } else { some(judge(@path)) }

pub fn turn(is_wanted: Bool) { @is_on = is_wanted }

pub fn start_stroke(at: Point) { @stroke = [at] }

// Returns none if the pointer has hardly moved.
pub fn extend_stroke(to: Point, before: Design) -> Design? {
  if @stroke.last() is some(last) and last.distance(to) < stroke_step { return none }
  @stroke.push(to)
  drawn = Outline.of_stroke(curve.facing(@stroke, before.shot.camera.point()))

  // A slip of the hand shouldn't replace the wall with a stub.
  if drawn.reach() < 2.0 * before.equipment.tile.width() { before } else { refit(drawn, before) }
}

// Each fit starts from the design as it was `before` the drag. Otherwise a wall that was short for
// a moment would lose its hand-drawn chains.
pub fn refit(wanted: Outline, before: Design, moved_end: End = :right) -> Design {
  var next = before
  next.follow_curve(wanted.path(), moved_end)
  gesture = project.latest_gesture
  @guides.retain(guide => guide.gesture != gesture)
  @guides.push(Guide {
    gesture,
    outline: wanted,
    fitted: next.footprint(),
    brackets: next.wall.brackets,
  })

  next
}

fn judge(followed: [Point]) -> Text {
  (corners, width) = (project.footprint.corners, project.current.equipment.tile.width())
  buildable = rounded(followed, project.current.wall.brackets, width)
  if curve.length(buildable) / width > F64(max_columns) + 0.5 {
    return "That curve is longer than {max_columns} columns, so the wall follows just its middle."
  }

  // Columns come whole, so even a perfect fit may run a quarter of one past each end of its curve.
  miss = curve.stray(corners, followed)
  joints_miss = curve.stray(corners[1..corners.size - 1], followed)
  if joints_miss <= close_fit and miss <= close_fit.hypot(width / 4.0) {
    return "Every joint is within {centimeters(joints_miss)} cm of the curve."
  }

  "These brackets can't make that curve. The wall strays by {centimeters(miss)} cm."
}

fn centimeters(meters: F64) -> Int { max((meters * 100.0).ceil().to_int_clamped(), 1) }
