// How far the tests let a sketch be misread. README.md gives these limits too.
import math { pi }
import ./backdrops { Backdrop, Course, Leg }
import ./brackets { Angle }
import ./curve
import ./geometry { Point }

// A straight of under 4 m may be read up to 20 cm off, or get a bent joint.
const short_straight = 3.999
pub const furthest_off = 0.2

// The straights that may be misread, each by the corner that it leads to. A `short` one may have
// one bent joint, which may belong to the corner at either end. One with `few_columns` may have a
// bent joint at each end.
pub data Excused { short: List<Int> = [], few_columns: List<Int> = [] }

pub fn excused_in_sketch(backdrop: Backdrop) -> Excused {
  course = backdrop.course()
  straights = List.filled_by(backdrop.legs.size + 1, corner => corner)
  Excused { short: straights.filter(corner => is_short(course, corner)) }
}

// The same for a wall with these joints that's refitted to its own handles. Its corners have taken
// some of each straight.
pub fn excused_in_wall(backdrop: Backdrop, joints: [Angle]) -> Excused {
  (middles, start) = backdrop.landmarks(joints.size, 0.0)
  var columns = List.filled(backdrop.legs.size + 1, 1)
  for joint, angle in joints {
    if angle == 0 {
      columns[middles.count(middle => middle < start + F64(joint) * backdrop.width())] += 1
    }
  }

  straights = List.filled_by(columns.size, corner => corner)
  Excused {
    short: straights.filter(corner => F64(columns[corner]) * backdrop.width() < short_straight),
    few_columns: straights.filter(corner => columns[corner] <= 6),
  }
}

fn is_short(course: Course, corner: Int) -> Bool {
  curve.length(course.straight(corner)) < short_straight
}

// A straight that's misread runs on into the corners at its ends, and is furthest off there.
pub fn is_by_short_straight(course: Course, point: Point) -> Bool {
  for corner in 0..=course.starts.size {
    if is_short(course, corner)
        and curve.stray([point], course.straight_with_corners(corner)) <= furthest_off {
      return true
    }
  }

  false
}

// How many meters a corner may run on into a straight. A shaky hand hides where a gentle one ends.
pub fn corner_leeway(backdrop: Backdrop) -> F64 {
  if backdrop.shake is none { 1.0 } else { 2.0 }
}

// How far the curve may be from the sketch. A shaky hand puts the stroke itself up to 4 cm off.
pub fn curve_tolerance(backdrop: Backdrop) -> F64 {
  if backdrop.shake is none { 0.1 } else { 0.14 }
}

// Whether three corners in a row, each about a column from the last, turn the path back across
// itself. Such a loop may be taken for one corner that turns the other way.
pub fn has_tiny_loop(course: Course, legs: [Leg]) -> Bool {
  for last in 2..course.middles.size {
    is_tiny = course.middles[last] - course.middles[last - 2] <= 1.2
    if is_tiny and legs[last - 2..=last].sum(leg => leg.turn) > 180 { return true }
  }

  false
}

// Whether four corners go round a loop that's under 1.5 m across, which may turn the wrong way.
// From the first to the last is three quarters of the way round.
pub fn is_small_loop(course: Course, legs: [Leg]) -> Bool {
  course.middles.size == 4
    and legs[..4].sum(leg => leg.turn) > 270
    and course.middles[3] - course.middles[0] < 0.75 * pi * 1.5
}
