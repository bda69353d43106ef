// Goes all the way from a stroke to its joints, as the page does, on generated shapes.
import math { pi }
import ./brackets { Angle, Brackets, Kit, degrees }
import ./fit { Fit, fit }
import ./footprint { Footprint }
import ./geometry { toward }
import ./helpers { at, circling, shaken, traced }

type Turn = Int where 15 <= it <= 90
type Decimeters = Int where 0 <= it <= 40
type Width = Int where 500 <= it <= 1000

// A corner with this radius, and then a straight.
data Leg { turn: Turn, is_convex: Bool, radius: Decimeters, straight: Decimeters }

// A shape as it's laid out, with the distance along it of each corner's middle.
data Shape { path: List<Point>, middles: List<F64> = [] }

fn tenths(count: Int) -> F64 { F64(count) / 10.0 }

fn Shape.go(edit self, heading: F64, length: F64) {
  @path.push(@path[@path.size - 1] + toward(heading.to_radians()) * length)
}

// A positive turn is to the right, which is concave.
fn Shape.turn(edit self, heading: F64, turn: F64, radius: F64) {
  length = radius * turn.abs().to_radians()
  @middles.push(curve.length(@path) + length / 2.0)
  for i in 0..30 { @go(heading - turn * (F64(i) + 0.5) / 30.0, length / 30.0) }
}

fn stroke_along(path: [Point], shake: u8?) -> List<Point> {
  if shake is some(seed) { shaken(traced(path), seed) } else { traced(path) }
}

fn corners_of(found: Fit, width: F64) -> List<Point> {
  Footprint(found.joints.map(angle => degrees(angle)), width, found.pose).corners
}

// Straights and corners, with at least 3 m of each straight clear of the joints that round a
// corner.
data Backdrop {
  kit: Kit,
  width_mm: Width,
  heading: u8,
  first: Decimeters,
  legs: List<Leg>,
  shake: u8?,
} where 1 <= legs.size <= 3

fn Backdrop.width(self) -> F64 { F64(@width_mm) / 1000.0 }

// The kits bend less far the convex way, and the plates not at all.
fn Backdrop.turn(self, leg: Leg) -> F64 {
  if leg.is_convex and @kit != :plates { -15.0 - F64(leg.turn) / 3.0 } else { F64(leg.turn) }
}

// The length of wall that the brackets need for a corner.
fn Backdrop.needed(self, leg: Leg) -> F64 {
  sharpest = degrees(@kit.brackets().nearest(if @turn(leg) > 0.0 { 450 } else { -450 }))
  max(@turn(leg) / sharpest * @width(), tenths(leg.radius) * @turn(leg).abs().to_radians())
}

fn Backdrop.shape(self) -> Shape {
  var shape = Shape { path: [Point {}] }, heading = F64(@heading) * 1.4
  shape.go(heading, 3.0 + tenths(@first))
  for leg in @legs {
    spill = (@needed(leg) - tenths(leg.radius) * @turn(leg).abs().to_radians()) / 2.0
    shape.go(heading, spill)
    shape.turn(heading, @turn(leg), tenths(leg.radius))
    heading -= @turn(leg)
    shape.go(heading, spill + 3.0 + tenths(leg.straight))
  }

  shape
}

fn Backdrop.outline(self) -> Outline { Outline.of_stroke(stroke_along(@shape().path, @shake)) }
fn Backdrop.build(self, outline: Outline) -> Fit { fit(outline.path(), @kit.brackets(), @width()) }

// Each corner bends its own way, by its own angle to within a stop, and the rest is flat.
fn Backdrop.expect_built(self, joints: [Angle], longer_by: F64 = 0.0) {
  shape = @shape()
  start = (curve.length(shape.path) + longer_by - F64(joints.size - 1) * @width()) / 2.0
  var turned = List.filled(@legs.size, 0.0)
  for joint, angle in joints {
    if angle == 0 { continue }
    along = start + F64(joint) * @width()
    misses = shape.middles.map(middle => (middle - along).abs())
    corner = misses.find_where(miss => misses.all(other => miss <= other)) else panic("it has one")
    expect misses[corner] <= @needed(@legs[corner]) / 2.0 + 1.0 + @width() / 2.0
    expect degrees(angle) * @turn(@legs[corner]) > 0.0
    turned[corner] += degrees(angle)
  }

  stop = degrees(@kit.brackets().step(0, 1))
  for corner, leg in @legs { expect turned[corner].is_near(@turn(leg), stop + 1.5) }
}

test "what's sketched straight is built flat, and each corner turns as it was drawn" (
  backdrop: Backdrop,
) {
  backdrop.expect_built(backdrop.build(backdrop.outline()).joints)
}

test "the curve keeps to what was sketched" (backdrop: Backdrop) {
  (drawn, path) = (backdrop.shape().path, backdrop.outline().path())
  expect curve.stray(traced(path), drawn) < 0.1 and curve.stray(drawn, path) < 0.15
}

test "pulling an end outward only lengthens its straight" (backdrop: Backdrop, pull: Decimeters) {
  var outline = backdrop.outline()
  drawn = backdrop.shape().path
  outward = toward((drawn[drawn.size - 1] - drawn[drawn.size - 2]).angle())
  outline.move(outline.handles.size - 1, outward * tenths(pull))
  backdrop.expect_built(backdrop.build(outline).joints, longer_by: tenths(pull))
}

test "the handles of a wall that's already built keep its straights too" (backdrop: Backdrop) {
  corners = corners_of(backdrop.build(backdrop.outline()), backdrop.width())
  backdrop.expect_built(backdrop.build(Outline.of_wall(corners)).joints)
}

// Any brackets that can lie flat, however unevenly their stops are spaced.
fn with_flat(stops: [i8]) -> Brackets {
  angles = stops.first_items(6).map(stop => Angle(brackets.Degrees.units(Int(stop))))
  Brackets.from(angles + [Angle(0)]) else panic("there are few enough")
}

fn expect_one_way(path: [Point], shake: u8?, offered: Brackets, is_convex: Bool) {
  stroke = stroke_along(if is_convex { path.reversed() } else { path.list() }, shake)
  joints = fit(Outline.of_stroke(stroke).path(), offered, 0.5).joints
  expect joints.all(angle => if is_convex { angle <= 0 } else { angle >= 0 })
}

test "corners and arcs that all turn one way get no joint that bends the other" (
  legs: List<Leg>,
  is_convex: Bool,
  shake: u8?,
  stops: List<i8>,
) {
  var shape = Shape { path: [Point {}, at(2.0, 0.0)] }, heading = 0.0
  for leg in legs.first_items(4) {
    shape.turn(heading, F64(leg.turn), tenths(leg.radius) * if leg.is_convex { 1.0 } else { 3.0 })
    heading -= F64(leg.turn)
    shape.go(heading, tenths(leg.straight))
  }

  expect_one_way(shape.path, shake, each(Kit.click_lock.brackets(), with_flat(stops)), is_convex)
}

test "nor does an oval, from a pointed one to one that's nearly a box" (
  across: Decimeters,
  back: Decimeters,
  squareness: Decimeters,
  is_convex: Bool,
  shake: u8?,
) {
  power = 1.2 + tenths(squareness)
  oval = circling(Point {}, 1.0, 180.0, 0.0).map(point => {
    reach = (point.x.abs().pow(power) + point.y.abs().pow(power)).pow(-1.0 / power)
    at(point.x * (3.0 + F64(across) / 5.0), point.y * (1.0 + F64(back) / 5.0)) * reach
  })

  expect_one_way(oval, shake, Kit.fine_lock.brackets(), is_convex)
}
