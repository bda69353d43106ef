// Goes all the way from a stroke to its joints, as the page does, on generated shapes.
import math { pi }
import ./brackets { Angle, Brackets, Kit, degrees }
import ./design { Design }
import ./fit { Fit, fit }
import ./footprint { Footprint, Pose }
import ./geometry { toward }
import ./helpers { at, circling, corners_of, shaken, sharpest_bend, traced }

type Turn = Int where 15 <= it <= 90
type Decimeters = Int where 0 <= it <= 40
type Width = Int where 500 <= it <= 1000

// A corner with this radius, and then a straight.
data Leg { turn: Turn, is_convex: Bool, radius: Decimeters, straight: Decimeters }

// A shape as it's laid out, with the distance along it of each corner's middle, and the position
// in `path` of each corner's start.
data Shape { path: List<Point>, middles: List<F64> = [], starts: List<Int> = [] }

const corner_steps = 30

// A straight of under 4 m may be read up to 20 cm off, or get a bent joint.
const short_straight = 3.999

fn tenths(count: Int) -> F64 { F64(count) / 10.0 }

fn Shape.go(edit self, heading: F64, length: F64) {
  @path.push(@path[@path.size - 1] + toward(heading.to_radians()) * length)
}

// A positive turn is to the right, which is concave.
fn Shape.turn(edit self, heading: F64, turn: F64, radius: F64) {
  length = radius * turn.abs().to_radians()
  @middles.push(curve.length(@path) + length / 2.0)
  @starts.push(@path.size - 1)
  steps = F64(corner_steps)
  for i in 0..corner_steps { @go(heading - turn * (F64(i) + 0.5) / steps, length / steps) }
}

// The ends of the straight that leads to this corner, or away from the last.
fn Shape.straight(self, corner: Int) -> List<Point> {
  from = if corner == 0 { 0 } else { @starts[corner - 1] + corner_steps }
  [@path[from], @path[@starts.get(corner) else (@path.size - 1)]]
}

fn Shape.is_short(self, corner: Int) -> Bool { curve.length(@straight(corner)) < short_straight }

// A straight that's misread runs on into the corners at its ends, and is furthest off there.
fn Shape.is_by_short_straight(self, point: Point) -> Bool {
  for corner in 0..=@starts.size {
    from = if corner == 0 { 0 } else { @starts[corner - 1] }
    to = if corner == @starts.size { @path.size - 1 } else { @starts[corner] + corner_steps }
    if @is_short(corner) and curve.stray([point], @path[from..=to]) <= 0.2 { return true }
  }

  false
}

fn stroke_along(path: [Point], shake: u8?) -> List<Point> {
  if shake is some(seed) { shaken(traced(path), seed) } else { traced(path) }
}

// Straights and corners, with about 3 m or more of each straight clear of the joints that round a
// corner.
data Backdrop {
  kit: Kit,
  width_mm: Width,
  heading: u8,
  first: Decimeters,
  legs: List<Leg>,
  shake: u8?,
} where 1 <= legs.size <= 3

fn Backdrop.width(self) -> F64 { F64(@width_mm) / 1000.0 }

// The kits bend less far the convex way, and the plates not at all.
fn Backdrop.turn(self, leg: Leg) -> F64 {
  if leg.is_convex and @kit != :plates { -15.0 - F64(leg.turn) / 3.0 } else { F64(leg.turn) }
}

// The length of wall that the brackets need for a corner.
fn Backdrop.needed(self, leg: Leg) -> F64 {
  sharpest = sharpest_bend(@kit.brackets(), @turn(leg) > 0.0)
  max(@turn(leg) / sharpest * @width(), tenths(leg.radius) * @turn(leg).abs().to_radians())
}

// How much further along each straight the wall's corner reaches than the one that was drawn.
fn Backdrop.setback(self, leg: Leg) -> F64 {
  turn = @turn(leg).abs().to_radians()
  (@needed(leg) / turn - tenths(leg.radius)) * (turn / 2.0).tan()
}

// How much longer the wall's arc is than the one that was drawn.
fn Backdrop.spread(self, leg: Leg) -> F64 {
  @needed(leg) - tenths(leg.radius) * @turn(leg).abs().to_radians()
}

// The length of wall that's saved by rounding a corner on its inside.
fn Backdrop.saved(self, leg: Leg) -> F64 { 2.0 * @setback(leg) - @spread(leg) }

fn Backdrop.shape(self) -> Shape {
  var shape = Shape { path: [Point {}] }, heading = F64(@heading) * 1.4
  shape.go(heading, 3.0 + tenths(@first))
  for leg in @legs {
    spill = max(@spread(leg) / 2.0, @setback(leg) - 0.05)
    shape.go(heading, spill)
    shape.turn(heading, @turn(leg), tenths(leg.radius))
    heading -= @turn(leg)
    shape.go(heading, spill + 3.0 + tenths(leg.straight))
  }

  shape
}

// A shaky hand hides where a gentle corner ends, and puts the stroke itself up to 4 cm off.
fn Backdrop.leeway(self) -> F64 {
  if @shake is none { 1.0 } else { 2.0 }
}

fn Backdrop.tolerance(self) -> F64 {
  if @shake is none { 0.1 } else { 0.14 }
}

fn Backdrop.outline(self) -> Outline { Outline.of_stroke(stroke_along(@shape().path, @shake)) }
fn Backdrop.build(self, outline: Outline) -> Fit { fit(outline.path(), @kit.brackets(), @width()) }

// The straights that are under 4 m in the sketch, by the corner that each leads to.
fn Backdrop.short_in_sketch(self) -> List<Int> {
  shape = @shape()
  List.filled_by(@legs.size + 1, corner => corner).filter(corner => shape.is_short(corner))
}

// The same for a wall with these joints, whose corners take some of each straight. The second list
// has its straights of six columns or fewer.
fn Backdrop.short_in_wall(self, joints: [Angle]) -> (List<Int>, List<Int>) {
  (middles, start) = @landmarks(joints.size, 0.0)
  var columns = List.filled(@legs.size + 1, 1)
  for joint, angle in joints {
    if angle == 0 {
      columns[middles.count(middle => middle < start + F64(joint) * @width())] += 1
    }
  }

  straights = List.filled_by(columns.size, corner => corner)
  (
    straights.filter(corner => F64(columns[corner]) * @width() < short_straight),
    straights.filter(corner => columns[corner] <= 6),
  )
}

// How far along the wall each corner's middle is, and its first joint.
fn Backdrop.landmarks(self, joints: Int, longer_by: F64) -> (List<F64>, F64) {
  shape = @shape()
  saved = @legs.map(leg => @saved(leg))
  middles = List.filled_by(saved.size, i => shape.middles[i] - saved[..i].sum() - saved[i] / 2.0)
  length = curve.length(shape.path) - saved.sum() + longer_by
  (middles, (length - F64(joints - 1) * @width()) / 2.0)
}

// Each corner bends its own way, by its own angle to within a stop, and the rest is flat. But each
// of the `short` straights may have one bent joint, which may belong to the corner at either end.
// Those with `few_columns` may have one at each end.
fn Backdrop.expect_built(
  self,
  joints: [Angle],
  longer_by: F64 = 0.0,
  short: [Int] = [],
  few_columns: [Int] = [],
) {
  (middles, start) = @landmarks(joints.size, longer_by)
  var turned = List.filled(@legs.size, 0.0), misread = Set<(Int, Int)>()
  var doubtful = List<(Int, Int, F64)>()
  for joint, angle in joints {
    if angle == 0 { continue }
    along = start + F64(joint) * @width()
    misses = List.filled_by(@legs.size, i => (middles[i] - along).abs() - @needed(@legs[i]) / 2.0)
    corner = misses.find_where(miss => misses.all(other => miss <= other)) else panic("it has one")
    straight = middles.count(middle => middle < along)
    if misses[corner] > @leeway() + @width() / 2.0 {
      place = (straight, if few_columns.has(straight) { corner } else { straight })
      expect (short.has(straight) or few_columns.has(straight)) and not misread.has(place)
      misread.add(place)
    }

    if misses[corner] > 0.0 and short.has(straight) and 0 < straight < @legs.size {
      doubtful.push(
        (corner, if corner == straight { corner - 1 } else { straight }, degrees(angle))
      )
    }

    expect degrees(angle) * @turn(@legs[corner]) > 0.0
    turned[corner] += degrees(angle)
  }

  expect @is_turned_by(turned) or doubtful.any(((nearer, other, bend)) => {
    var moved = copy turned
    moved[nearer] -= bend
    moved[other] += bend
    @is_turned_by(moved)
  })
}

fn Backdrop.is_turned_by(self, turned: [F64]) -> Bool {
  stop = degrees(@kit.brackets().step(0, 1))
  for corner, leg in @legs {
    if not turned[corner].is_near(@turn(leg), stop + 1.5) { return false }
  }

  true
}

test "what's sketched straight is built flat, and each corner turns as it was drawn" (
  backdrop: Backdrop,
) {
  backdrop.expect_built(
    backdrop.build(backdrop.outline()).joints,
    short: backdrop.short_in_sketch(),
  )
}

fn Backdrop.expect_followed(self) {
  (shape, path) = (@shape(), @outline().path())
  for point in traced(path) {
    expect curve.stray([point], shape.path) < @tolerance() or shape.is_by_short_straight(point)
  }

  for point in shape.path {
    miss = curve.stray([point], path)
    expect miss < 0.15 or (miss <= 0.2 and shape.is_by_short_straight(point))
  }
}

test "the curve keeps to what was sketched" (backdrop: Backdrop) { backdrop.expect_followed() }

test "pulling an end outward only lengthens its straight" (backdrop: Backdrop, pull: Decimeters) {
  var outline = backdrop.outline()
  drawn = backdrop.shape().path
  outward = toward((drawn[drawn.size - 1] - drawn[drawn.size - 2]).angle())
  outline.move(outline.handles.size - 1, outward * tenths(pull))
  backdrop.expect_built(
    backdrop.build(outline).joints,
    longer_by: tenths(pull),
    short: backdrop.short_in_sketch(),
  )
}

fn Backdrop.expect_rebuilt(self) {
  built = @build(@outline())
  outline = Outline.of_wall(corners_of(built, @width()))
  (short, few_columns) = @short_in_wall(built.joints)
  @expect_built(@build(outline).joints, short: short, few_columns: few_columns)
}

test "the handles of a wall that's already built keep its straights too" (backdrop: Backdrop) {
  backdrop.expect_rebuilt()
}

test "a wall's straight of two wide columns may take a stop from the corner beside it" {
  legs = legs_of([(17, 0, 0), (32, 0, 11)])
  backdrop = Backdrop { kit: :plates, width_mm: 956, heading: 45, first: 0, legs, shake: some(53) }
  backdrop.expect_built(backdrop.build(backdrop.outline()).joints)
  backdrop.expect_rebuilt()
}

test "so may one of four, though it was sketched longer than 4 m" {
  legs = legs_of([(18, 0, 0), (18, 0, 11)])
  backdrop = Backdrop { kit: :plates, width_mm: 882, heading: 0, first: 26, legs, shake: none }
  backdrop.expect_built(backdrop.build(backdrop.outline()).joints)
  backdrop.expect_rebuilt()
}

test "a straight of five 1 m columns may get a bent joint at an end" {
  legs = legs_of([(23, 25, 6), (43, 0, 20), (25, 1, 0)])
  Backdrop {
    kit: :plates,
    width_mm: 1000,
    heading: 99,
    first: 26,
    legs,
    shake: none,
  }.expect_rebuilt()
}

type Nudge = Int where -15 <= it <= 15

test "any handle of a U can be moved, and its three walls stay flat" (across: Nudge, back: Nudge) {
  shape = [at(-6.0, 3.0), at(-6.0, 10.0), at(6.0, 10.0), at(6.0, 3.0)]
  var outline = Outline.of_stroke(traced(shape)), moved = shape[..].list()
  (handle, shift) = (each(0..4), at(tenths(across), tenths(back)))
  outline.move(handle, shift)
  moved[handle] += shift
  expect outline.path().size == 4 and curve.stray(moved, outline.path()) < 0.02

  joints = fit(outline.path(), Kit.click_lock.brackets(), 0.5).joints
  expect joints.all(angle => angle >= 0)
  expect List.filled_by(joints.size - 1, i => joints[i] == 0 and joints[i + 1] > 0).count(it => it)
    == 2
}

test "a corner that the hand rounds is cut off, and isn't drawn out to a point" (shake: u8?) {
  drawn = [at(-1.0, -6.0)][..] + circling(Point {}, 1.0, 180.0, 90.0) + [at(6.0, 1.0)]
  expect curve.stray(Outline.of_stroke(stroke_along(drawn, shake)).path(), drawn) < 0.14
}

type Radius = Int where 4 <= it <= 100

test "an arc keeps its three handles, and is followed to about 3 cm" (radius: Radius) {
  drawn =
    circling(at(0.0, -F64(radius)), F64(radius), 90.0, 90.0 - (12.0 / F64(radius)).to_degrees())
  outline = Outline.of_stroke(traced(drawn))
  corners = corners_of(fit(outline.path(), Kit.click_lock.brackets(), 0.5), 0.5)
  expect outline.handles.size == 3 and curve.stray(corners[1..corners.size - 1], drawn) < 0.031
}

type Swing = Int where 3 <= it <= 12

test "an S bends each way in its own half, and keeps within a hand's wobble" (
  swing: Swing,
  shake: u8?,
) {
  drawn = List.filled_by(161, i => at(tenths(i), tenths(swing) * (F64(i) * pi / 80.0).sin()))
  found = fit(Outline.of_stroke(stroke_along(drawn, shake)).path(), Kit.click_lock.brackets(), 0.5)
  (corners, half) = (corners_of(found, 0.5), found.joints.size / 2)
  expect found.joints[..half - 1].all(angle => angle >= 0)
  expect found.joints[half + 2..].all(angle => angle <= 0)
  expect curve.stray(corners[1..corners.size - 1], drawn) < 0.2
}

// A sine wave that swings this far to each side, and crosses its line after each `half` meters.
fn winding(bends: Int, half: F64, swing: F64) -> List<Point> {
  List.filled_by(40 * bends + 1, i => at(half * F64(i) / 40.0, swing * (F64(i) * pi / 40.0).sin()))
}

test "a long, winding sketch isn't built flat" {
  outline = Outline.of_stroke(traced(winding(8, 6.25, 0.6)))
  joints = fit(outline.path(), Kit.click_lock.brackets(), 0.5).joints
  expect joints.any(angle => angle > 0) and joints.any(angle => angle < 0)
}

type Bends = Int where 2 <= it <= 12

test "however often a sketch or a wall winds, its curve keeps near it" (
  bends: Bends,
  swing: Swing,
) {
  drawn = winding(bends, 5.0, tenths(swing) / 2.0 + 0.15)
  expect curve.stray(drawn, Outline.of_stroke(traced(drawn)).path()) < 0.21

  corners = corners_of(fit(drawn, Kit.click_lock.brackets(), 0.5), 0.5)
  expect curve.stray(corners, Outline.of_wall(corners).path()) < 0.1
}

test "the example's handles are smooth, an arc has five and a flat wall has three" {
  expect Outline.of_wall(Design.example().footprint().corners).handles.all(it => not it.is_corner)
  expect Outline.of_wall(Footprint([5.0; 9], 0.5, Pose {}).corners).handles.size == 5
  expect Outline.of_wall(Footprint([0.0; 9], 0.5, Pose {}).corners).handles.size == 3
}

test "any scribble gives a curve that stays near it" (first: (i8, i8), rest: List<(i8, i8)>) {
  stroke =
    ([(i8(0), i8(0)), first][..] + rest.first_items(12)).map(((x, y)) => at(tenths(x), tenths(y)))
  expect Outline.of_stroke(stroke).path().all(point => point.length() < 60.0)
}

// Any brackets that can lie flat, however unevenly their stops are spaced.
fn with_flat(stops: [i8]) -> Brackets {
  angles = stops.first_items(6).map(stop => Angle(brackets.Degrees.units(Int(stop))))
  Brackets.from(angles + [Angle(0)]) else panic("there are few enough")
}

fn expect_one_way(path: [Point], shake: u8?, offered: Brackets, is_convex: Bool) {
  stroke = stroke_along(if is_convex { path.reversed() } else { path.list() }, shake)
  joints = fit(Outline.of_stroke(stroke).path(), offered, 0.5).joints
  expect joints.all(angle => if is_convex { angle <= 0 } else { angle >= 0 })
}

// Whether three corners in a row, each about a column from the last, turn the path back across
// itself. Such a loop may be taken for one corner that turns the other way.
fn has_tiny_loop(shape: Shape, legs: [Leg]) -> Bool {
  for last in 2..shape.middles.size {
    is_tiny = shape.middles[last] - shape.middles[last - 2] <= 1.2
    if is_tiny and legs[last - 2..=last].sum(leg => leg.turn) > 180 { return true }
  }

  false
}

// Whether four corners go round a loop that's under 1.5 m across, which may turn the wrong way.
// From the first to the last is three quarters of the way round.
fn is_small_loop(shape: Shape, legs: [Leg]) -> Bool {
  shape.middles.size == 4
    and legs[..4].sum(leg => leg.turn) > 270
    and shape.middles[3] - shape.middles[0] < 0.75 * pi * 1.5
}

test "corners and arcs that all turn one way get no joint that bends the other" (
  legs: List<Leg>,
  is_convex: Bool,
  shake: u8?,
  stops: List<i8>,
) {
  var shape = Shape { path: [Point {}, at(2.0, 0.0)] }, heading = 0.0
  for leg in legs.first_items(4) {
    radius = tenths(leg.radius) * if leg.is_convex { 1.0 } else { 3.0 }
    shape.turn(heading, F64(leg.turn), radius)
    heading -= F64(leg.turn)

    // Corners are a column apart, since three right turns on one spot are a left turn.
    shape.go(heading, max(tenths(leg.straight), 0.5 - radius * F64(leg.turn).to_radians()))
  }

  if has_tiny_loop(shape, legs) or is_small_loop(shape, legs) { return }
  expect_one_way(shape.path, shake, each(Kit.click_lock.brackets(), with_flat(stops)), is_convex)
}

test "nor does an oval, from a pointed one to one that's nearly a box" (
  across: Decimeters,
  back: Decimeters,
  squareness: Decimeters,
  is_convex: Bool,
  shake: u8?,
) {
  power = 1.2 + tenths(squareness)
  oval = circling(Point {}, 1.0, 180.0, 0.0).map(point => {
    reach = (point.x.abs().pow(power) + point.y.abs().pow(power)).pow(-1.0 / power)
    at(point.x * (3.0 + F64(across) / 5.0), point.y * (1.0 + F64(back) / 5.0)) * reach
  })

  expect_one_way(oval, shake, Kit.fine_lock.brackets(), is_convex)
}

test "a dent in the back of a U is taken out if it's slight, and kept if it's deep" {
  (depth, is_kept) = each((0.09, false), (0.25, true))
  shape = [at(-8.0, 3.0), at(-8.0, 10.0), at(0.0, 10.0 - depth), at(8.0, 10.0), at(8.0, 3.0)]
  joints = fit(Outline.of_stroke(traced(shape)).path(), Kit.click_lock.brackets(), 0.5).joints
  expect joints.any(angle => angle < 0) == is_kept
}

test "a short bend back at the end of an arc isn't taken for a dent" {
  var shape = Shape { path: [Point {}] }
  shape.turn(0.0, 60.0, 14.0)
  shape.turn(-60.0, -25.0, 7.0)
  path = Outline.of_stroke(traced(shape.path)).path()
  expect curve.stray(shape.path, path) < 0.2
  expect fit(path, Kit.click_lock.brackets(), 0.5).joints.any(angle => angle < 0)
}

// Concave corners, each with its degrees, its radius and the straight after it.
fn legs_of(corners: [(Turn, Decimeters, Decimeters)]) -> List<Leg> {
  corners.map(((turn, radius, straight)) => Leg { turn, is_convex: false, radius, straight })
}

test "short, shaky straights that could be read as one long arc still come out flat" {
  backdrop = each(
    Backdrop {
      kit: :click_lock,
      width_mm: 603,
      heading: 223,
      first: 4,
      legs: legs_of([(59, 25, 1), (29, 29, 1), (56, 26, 1)]),
      shake: some(243),
    },
    Backdrop {
      kit: :plates,
      width_mm: 500,
      heading: 39,
      first: 23,
      legs: legs_of([(31, 39, 0), (69, 14, 0), (16, 0, 0)]),
      shake: some(68),
    },
  )

  backdrop.expect_built(backdrop.build(backdrop.outline()).joints)
}

test "so do steady ones between three round corners" {
  legs = legs_of([(24, 30, 0), (26, 32, 0), (27, 38, 0)])
  backdrop = Backdrop { kit: :plates, width_mm: 500, heading: 0, first: 0, legs, shake: none }
  backdrop.expect_built(backdrop.build(backdrop.outline()).joints)
}

test "a straight of about 3 m between round corners is read to within 11 cm" {
  legs = legs_of([(40, 30, 6), (38, 35, 2), (51, 16, 3)])
  backdrop = Backdrop { kit: :plates, width_mm: 500, heading: 0, first: 7, legs, shake: none }
  expect curve.stray(traced(backdrop.outline().path()), backdrop.shape().path) < 0.11
}

test "a short, shaky straight that's misread is still within 20 cm" {
  legs = legs_of([(46, 35, 11), (34, 37, 7), (41, 40, 2)])
  backdrop = Backdrop {
    kit: :plates,
    width_mm: 500,
    heading: 224,
    first: 9,
    legs,
    shake: some(171),
  }

  backdrop.expect_followed()
}

test "a short, shaky straight that gets a bent joint leaves the rest as it was drawn" {
  legs = legs_of([(44, 28, 8), (67, 9, 6), (78, 31, 0)])
  backdrop = Backdrop {
    kit: :plates,
    width_mm: 500,
    heading: 175,
    first: 0,
    legs,
    shake: some(230),
  }

  backdrop.expect_built(
    backdrop.build(backdrop.outline()).joints,
    short: backdrop.short_in_sketch(),
  )
}

test "slight corners that are evenly spaced, and so lie on a circle, keep their straights" {
  set_time_limit(2m)
  (turn, radius, straight) = (each(15..31), 10 * each(0..5), each(0, 5))
  legs = legs_of([(Turn(turn), Decimeters(radius), Decimeters(straight)); 3])
  backdrop = Backdrop {
    kit: :plates,
    width_mm: 500,
    heading: 0,
    first: straight,
    legs,
    shake: none,
  }

  backdrop.expect_built(backdrop.build(backdrop.outline()).joints)
}
