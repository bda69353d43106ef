// Goes all the way from a stroke to its joints, as the page does, on arcs, waves and loops.
// Straights and corners are in outline_straights.tests.
import math { pi }
import ./backdrops { Course, Decimeters, Leg, stroke_along, tenths }
import ./brackets { Angle, Brackets, Kit }
import ./design { Design }
import ./fit { fit }
import ./footprint { Footprint, Pose }
import ./helpers { at, circling, corners_of, traced }
import ./misreadings { has_tiny_loop, is_small_loop }

test "a corner that the hand rounds is cut off, and isn't drawn out to a point" (shake: u8?) {
  drawn = [at(-1.0, -6.0)][..] + circling(Point {}, 1.0, 180.0, 90.0) + [at(6.0, 1.0)]
  expect curve.stray(Outline.of_stroke(stroke_along(drawn, shake)).path(), drawn) < 0.14
}

type Radius = Int where 4 <= it <= 100

test "an arc keeps its three handles, and is followed to about 3 cm" (radius: Radius) {
  drawn =
    circling(at(0.0, -F64(radius)), F64(radius), 90.0, 90.0 - (12.0 / F64(radius)).to_degrees())
  outline = Outline.of_stroke(traced(drawn))
  corners = corners_of(fit(outline.path(), Kit.click_lock.brackets(), 0.5), 0.5)
  expect outline.handles.size == 3 and curve.stray(corners[1..corners.size - 1], drawn) < 0.031
}

type Swing = Int where 3 <= it <= 12

test "an S bends each way in its own half, and keeps within a hand's wobble" (
  swing: Swing,
  shake: u8?,
) {
  drawn = List.filled_by(161, i => at(tenths(i), tenths(swing) * (F64(i) * pi / 80.0).sin()))
  found = fit(Outline.of_stroke(stroke_along(drawn, shake)).path(), Kit.click_lock.brackets(), 0.5)
  (corners, half) = (corners_of(found, 0.5), found.joints.size / 2)
  expect found.joints[..half - 1].all(angle => angle >= 0)
  expect found.joints[half + 2..].all(angle => angle <= 0)
  expect curve.stray(corners[1..corners.size - 1], drawn) < 0.2
}

// A sine wave that swings this far to each side, and crosses its line after each `half` meters.
fn winding(bends: Int, half: F64, swing: F64) -> List<Point> {
  List.filled_by(40 * bends + 1, i => at(half * F64(i) / 40.0, swing * (F64(i) * pi / 40.0).sin()))
}

test "a long, winding sketch isn't built flat" {
  outline = Outline.of_stroke(traced(winding(8, 6.25, 0.6)))
  joints = fit(outline.path(), Kit.click_lock.brackets(), 0.5).joints
  expect joints.any(angle => angle > 0) and joints.any(angle => angle < 0)
}

type Bends = Int where 2 <= it <= 12

test "however often a sketch or a wall winds, its curve keeps near it" (
  bends: Bends,
  swing: Swing,
) {
  drawn = winding(bends, 5.0, tenths(swing) / 2.0 + 0.15)
  expect curve.stray(drawn, Outline.of_stroke(traced(drawn)).path()) < 0.21

  corners = corners_of(fit(drawn, Kit.click_lock.brackets(), 0.5), 0.5)
  expect curve.stray(corners, Outline.of_wall(corners).path()) < 0.1
}

test "the example's handles are smooth, an arc has five and a flat wall has three" {
  expect Outline.of_wall(Design.example().footprint().corners).handles.all(it => not it.is_corner)
  expect Outline.of_wall(Footprint([5.0; 9], 0.5, Pose {}).corners).handles.size == 5
  expect Outline.of_wall(Footprint([0.0; 9], 0.5, Pose {}).corners).handles.size == 3
}

test "any scribble gives a curve that stays near it" (first: (i8, i8), rest: List<(i8, i8)>) {
  stroke =
    ([(i8(0), i8(0)), first][..] + rest.first_items(12)).map(((x, y)) => at(tenths(x), tenths(y)))
  expect Outline.of_stroke(stroke).path().all(point => point.length() < 60.0)
}

// Any brackets that can lie flat, however unevenly their stops are spaced.
fn with_flat(stops: [i8]) -> Brackets {
  angles = stops.first_items(6).map(stop => Angle(brackets.Degrees.units(Int(stop))))
  Brackets.from(angles + [Angle(0)]) else panic("there are few enough")
}

fn expect_one_way(path: [Point], shake: u8?, offered: Brackets, is_convex: Bool) {
  stroke = stroke_along(if is_convex { path.reversed() } else { path.list() }, shake)
  joints = fit(Outline.of_stroke(stroke).path(), offered, 0.5).joints
  expect joints.all(angle => if is_convex { angle <= 0 } else { angle >= 0 })
}

test "corners and arcs that all turn one way get no joint that bends the other" (
  legs: List<Leg>,
  is_convex: Bool,
  shake: u8?,
  stops: List<i8>,
) {
  var course = Course { path: [Point {}, at(2.0, 0.0)] }, heading = 0.0
  for leg in legs.first_items(4) {
    radius = tenths(leg.radius) * if leg.is_convex { 1.0 } else { 3.0 }
    course.turn(heading, F64(leg.turn), radius)
    heading -= F64(leg.turn)

    // Corners are a column apart, since three right turns on one spot are a left turn.
    course.go(heading, max(tenths(leg.straight), 0.5 - radius * F64(leg.turn).to_radians()))
  }

  if has_tiny_loop(course, legs) or is_small_loop(course, legs) { return }
  expect_one_way(course.path, shake, each(Kit.click_lock.brackets(), with_flat(stops)), is_convex)
}

test "nor does an oval, from a pointed one to one that's nearly a box" (
  across: Decimeters,
  back: Decimeters,
  squareness: Decimeters,
  is_convex: Bool,
  shake: u8?,
) {
  power = 1.2 + tenths(squareness)
  oval = circling(Point {}, 1.0, 180.0, 0.0).map(point => {
    reach = (point.x.abs().pow(power) + point.y.abs().pow(power)).pow(-1.0 / power)
    at(point.x * (3.0 + F64(across) / 5.0), point.y * (1.0 + F64(back) / 5.0)) * reach
  })

  expect_one_way(oval, shake, Kit.fine_lock.brackets(), is_convex)
}

test "a dent in the back of a U is taken out if it's slight, and kept if it's deep" {
  (depth, is_kept) = each((0.09, false), (0.25, true))
  shape = [at(-8.0, 3.0), at(-8.0, 10.0), at(0.0, 10.0 - depth), at(8.0, 10.0), at(8.0, 3.0)]
  joints = fit(Outline.of_stroke(traced(shape)).path(), Kit.click_lock.brackets(), 0.5).joints
  expect joints.any(angle => angle < 0) == is_kept
}

test "a short bend back at the end of an arc isn't taken for a dent" {
  var course = Course { path: [Point {}] }
  course.turn(0.0, 60.0, 14.0)
  course.turn(-60.0, -25.0, 7.0)
  path = Outline.of_stroke(traced(course.path)).path()
  expect curve.stray(course.path, path) < 0.2
  expect fit(path, Kit.click_lock.brackets(), 0.5).joints.any(angle => angle < 0)
}
