// Generates sketches of straights and corners, and works out where a wall should then bend.
import ./brackets { Kit }
import ./curve
import ./fit { Fit, fit }
import ./geometry { Point, toward }
import ./helpers { shaken, sharpest_bend, traced }
import ./outline { Outline }

pub type Turn = Int where 15 <= it <= 90
pub type Decimeters = Int where 0 <= it <= 40
type Width = Int where 500 <= it <= 1000

// A corner with this radius, and then a straight.
pub data Leg { turn: Turn, is_convex: Bool, radius: Decimeters, straight: Decimeters }

// A sketch as it's laid out, with the distance along it of each corner's middle, and the position
// in `path` of each corner's start.
pub data Course { path: List<Point>, middles: List<F64> = [], starts: List<Int> = [] }

const corner_steps = 30

pub fn tenths(count: Int) -> F64 { F64(count) / 10.0 }

pub fn Course.go(edit self, heading: F64, length: F64) {
  @path.push(@path[@path.size - 1] + toward(heading.to_radians()) * length)
}

// A positive turn is to the right, which is concave.
pub fn Course.turn(edit self, heading: F64, turn: F64, radius: F64) {
  length = radius * turn.abs().to_radians()
  @middles.push(curve.length(@path) + length / 2.0)
  @starts.push(@path.size - 1)
  steps = F64(corner_steps)
  for i in 0..corner_steps { @go(heading - turn * (F64(i) + 0.5) / steps, length / steps) }
}

// The ends of the straight that leads to this corner, or away from the last.
pub fn Course.straight(self, corner: Int) -> List<Point> {
  from = if corner == 0 { 0 } else { @starts[corner - 1] + corner_steps }
  [@path[from], @path[@starts.get(corner) else (@path.size - 1)]]
}

// The same straight, with the whole of the corner at each end.
pub fn Course.straight_with_corners(self, corner: Int) -> List<Point> {
  from = if corner == 0 { 0 } else { @starts[corner - 1] }
  to = if corner == @starts.size { @path.size - 1 } else { @starts[corner] + corner_steps }
  @path[from..=to].list()
}

pub fn stroke_along(path: [Point], shake: u8?) -> List<Point> {
  if shake is some(seed) { shaken(traced(path), seed) } else { traced(path) }
}

// Straights and corners, with about 3 m or more of each straight clear of the joints that round a
// corner.
pub data Backdrop {
  kit: Kit,
  width_mm: Width,
  heading: u8,
  first: Decimeters,
  legs: List<Leg>,
  shake: u8?,
} where 1 <= legs.size <= 3

pub fn Backdrop.width(self) -> F64 { F64(@width_mm) / 1000.0 }

// The kits bend less far the convex way, and the plates not at all.
pub fn Backdrop.turn(self, leg: Leg) -> F64 {
  if leg.is_convex and @kit != :plates { -15.0 - F64(leg.turn) / 3.0 } else { F64(leg.turn) }
}

// The length of wall that the brackets need for a corner.
pub fn Backdrop.needed(self, leg: Leg) -> F64 {
  sharpest = sharpest_bend(@kit.brackets(), @turn(leg) > 0.0)
  max(@turn(leg) / sharpest * @width(), tenths(leg.radius) * @turn(leg).abs().to_radians())
}

// How much further along each straight the wall's corner reaches than the one that was drawn.
fn Backdrop.setback(self, leg: Leg) -> F64 {
  turn = @turn(leg).abs().to_radians()
  (@needed(leg) / turn - tenths(leg.radius)) * (turn / 2.0).tan()
}

// How much longer the wall's arc is than the one that was drawn.
fn Backdrop.spread(self, leg: Leg) -> F64 {
  @needed(leg) - tenths(leg.radius) * @turn(leg).abs().to_radians()
}

// The length of wall that's saved by rounding a corner on its inside.
fn Backdrop.saved(self, leg: Leg) -> F64 { 2.0 * @setback(leg) - @spread(leg) }

pub fn Backdrop.course(self) -> Course {
  var course = Course { path: [Point {}] }, heading = F64(@heading) * 1.4
  course.go(heading, 3.0 + tenths(@first))
  for leg in @legs {
    spill = max(@spread(leg) / 2.0, @setback(leg) - 0.05)
    course.go(heading, spill)
    course.turn(heading, @turn(leg), tenths(leg.radius))
    heading -= @turn(leg)
    course.go(heading, spill + 3.0 + tenths(leg.straight))
  }

  course
}

pub fn Backdrop.outline(self) -> Outline { Outline.of_stroke(stroke_along(@course().path, @shake)) }

pub fn Backdrop.build(self, outline: Outline) -> Fit {
  fit(outline.path(), @kit.brackets(), @width())
}

// How far along the wall each corner's middle is, and its first joint.
pub fn Backdrop.landmarks(self, joints: Int, longer_by: F64) -> (List<F64>, F64) {
  course = @course()
  saved = @legs.map(leg => @saved(leg))
  middles = List.filled_by(saved.size, i => course.middles[i] - saved[..i].sum() - saved[i] / 2.0)
  length = curve.length(course.path) - saved.sum() + longer_by
  (middles, (length - F64(joints - 1) * @width()) / 2.0)
}

// Concave corners, each with its degrees, its radius and the straight after it.
pub fn legs_of(corners: [(Turn, Decimeters, Decimeters)]) -> List<Leg> {
  corners.map(((turn, radius, straight)) => Leg { turn, is_convex: false, radius, straight })
}
