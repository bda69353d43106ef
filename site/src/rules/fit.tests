import ./brackets { Kit }
import ./equipment { TileSize }
import ./geometry { toward }
import ./helpers { at, circling, corners_of, flat_stretches, places, sharpest_bend }

const locks = Kit.click_lock.brackets()

// An arc about the origin that's centered on the y axis, from left to right.
fn arc(radius: F64, length: F64) -> List<Point> {
  List.filled_by(
    201,
    i => toward(90.0.to_radians() - (F64(i) / 200.0 - 0.5) * length / radius) * radius,
  )
}

test "a straight line gets a flat wall, centered on it" {
  found = fit([at(1.0, 2.0), at(1.0, 3.7)], locks, 0.5)
  expect found.joints == [0, 0]
  expect places(corners_of(found, 0.5)) == "1.000,2.100 1.000,2.600 1.000,3.100 1.000,3.600"
}

test "an arc that the brackets can make gets the same angle at every joint" {
  // Half-meter columns at 5° stand on a circle whose radius is 0.25 / sin 2.5° = 5.731 m.
  expect fit(arc(5.731, 10.0), locks, 0.5).joints == List.filled(19, Angle(5))
}

type Decimeters = Int where 30 <= it <= 400

test "an arc between two stops is followed to within 3 cm" (radius: Decimeters) {
  path = arc(F64(radius) / 10.0, 8.0)
  expect curve.stray(corners_of(fit(path, locks, 0.5), 0.5), path) < 0.03
}

test "an arc that's too tight gets the brackets' sharpest angle" {
  expect fit(arc(2.0, 5.0), locks, 0.5).joints == List.filled(9, Angle(10))
}

test "an S bends both ways if the brackets do" {
  path = curve.through([at(-8.0, 0.0), at(-4.0, 0.9), at(0.0, 0.0), at(4.0, -0.9), at(8.0, 0.0)])
  found = fit(path, locks, 0.5)
  expect found.joints[5] > 0
    and found.joints[26] < 0
    and curve.stray(corners_of(found, 0.5), path) < 0.04
  expect fit(path, Kit.plates.brackets(), 0.5).joints.all(angle => angle >= 0)
}

test "a sharp corner is rounded off, and the straights stay straight" {
  path = [at(-8.0, 0.0), at(0.0, 0.0), at(0.0, -8.0)]
  found = fit(path, locks, 0.5)

  // The tightest arc has a radius of 2.87 m, so its middle is 0.84 m inside both straights.
  expect curve.stray(corners_of(found, 0.5), path).is_near(0.84, 0.03)
  expect found.joints.size == 29 and found.joints[14] == 10
  expect found.joints[..9] + found.joints[20..] == List.filled(18, Angle(0))
  expect found.joints.sum(angle => angle.units) == 900
}

type Turn = Int where -45 <= it <= 90

test "any corner bends one way, and only as near to it as the brackets need" (
  kit: Kit,
  turn: Turn,
) {
  offered = kit.brackets()
  path = [at(-8.0, 0.0), at(0.0, 0.0), toward(-F64(turn).to_radians()) * 8.0]
  joints = fit(path, offered, 0.5).joints
  sharpest = sharpest_bend(offered, turn > 0).abs()
  needed = if sharpest > 0.0 { F64(turn.abs()) / sharpest } else { 0.0 }
  for joint, angle in joints {
    expect angle.units * turn >= 0
    if (F64(joint) - F64(joints.size - 1) / 2.0).abs() > needed / 2.0 + 1.0 { expect angle == 0 }
  }
}

type Side = Int where 30 <= it <= 90

test "each corner of a U turns just 90°, though more would bring its sides nearer" (
  left: Side,
  right: Side,
) {
  path = [at(-6.0, -F64(left) / 10.0), at(-6.0, 0.0), at(6.0, 0.0), at(6.0, -F64(right) / 10.0)]
  (joints, middle) = (fit(path, locks, 0.5).joints, (left + 48) / 5)
  expect joints.all(angle => angle >= 0)
  for (side, corner) in [(left, joints[..middle]), (right, joints[middle..])] {
    // A corner takes 2.87 m of a side. With no room for a column after that, the wall ends in it.
    turn = corner.sum(angle => angle.units)
    expect if side >= 33 { turn == 900 } else { 850 <= turn <= 900 }
    expect corner.count(angle => angle > 0) <= 11
  }
}

test "a corner that overshoots with uneven stops isn't made up for on the straight" {
  path = [at(-8.0, 0.0), at(0.0, 0.0), toward((-7.0).to_radians()) * 8.0]
  joints = fit(path, Brackets.read("-1 0 10") else panic("those are angles"), 0.5).joints
  expect joints.filter(angle => angle != 0) == [10]
}

test "brackets that can't lie flat zigzag along a straight line" {
  path = [at(-4.0, 0.0), at(4.0, 0.0)]
  found = fit(path, Brackets.read("-5 5") else panic("those are angles"), 0.5)

  // The joints come in runs of three, since a facet at every one would show more.
  expect found.joints.chunks(3).map(run => run.sum(angle => angle.units).abs()) == [150; 5]
  expect curve.stray(corners_of(found, 0.5), path) < 0.06
}

test "a path of no length gets one column, and a very long one gets the most" {
  expect fit([at(1.0, 1.0), at(1.0, 1.0)], locks, 0.5).joints == []
  expect fit([at(0.0, 0.0), at(100.0, 0.0)], locks, 0.5).joints.size == 119
}

type Fives = Int where 4 <= it <= 27
type Percent = Int where 0 <= it <= 90
type Spare = Int where 0 <= it <= 300

// A corner of this many times 5°, which every kit can make. It's drawn with a share of the tightest
// radius that the brackets have. The straight after it has five columns and some centimeters
// clear.
data Bend { fives: Fives, is_convex: Bool, roundness: Percent, spare: Spare }
type Bends = List<Bend> where 1 <= it.size <= 2

test "a wall stands on every straight that has room for its corners, and ends where they do" (
  kit: Kit,
  width_mm: TileSize,
  first: Spare,
  bends: Bends,
) {
  (offered, width) = (kit.brackets(), F64(width_mm) / 1000.0)
  var heading = 0.7, tip = toward(0.7) * (5.0 * width + F64(first) / 100.0)
  var tips: List<Point> = [Point {}], path: List<Point> = [Point {}]
  for bend in bends {
    // The kits bend less far the convex way, and the plates not at all.
    is_convex = bend.is_convex and kit != :plates
    turn = F64(if is_convex { -5 * (bend.fives / 2) } else { 5 * bend.fives }).to_radians()
    radius = width / sharpest_bend(offered, not is_convex).to_radians()
    (setback, share) = (radius * (turn / 2.0).tan(), F64(bend.roundness) / 100.0)
    tip += toward(heading) * setback
    tips.push(tip)
    center = tip - (toward(heading) * setback + toward(heading).to_left() * radius) * share
    start = heading.to_degrees() + 90.0
    path.extend(circling(center, radius * share, start, start - turn.to_degrees()))
    heading -= turn
    tip += toward(heading) * (setback + 5.0 * width + F64(bend.spare) / 100.0)
  }

  tips.push(tip)
  path.push(tip)
  found = fit(path, offered, width)
  joints = found.joints.map(angle => degrees(angle))
  built = corners_of(found, width)

  // A lone flat joint may be part of a corner.
  stretches = flat_stretches(joints, built).filter(((from, to)) => from.distance(to) > 2.5 * width)
  expect stretches.size == tips.size - 1
  for side, (from, to) in stretches {
    way = toward((tips[side + 1] - tips[side]).angle())
    expect max(way.cross(from - tips[side]).abs(), way.cross(to - tips[side]).abs()) < width / 4.0
  }

  expect max(built[0].length(), built[built.size - 1].distance(tip)) < width * 0.6
}

type Leg = Int where 700 <= it <= 1500

test "an L of any size isn't askew" (kit: Kit, back: Leg, side: Leg) {
  path = [at(-F64(back) / 100.0, 0.0), at(0.0, 0.0), at(0.0, -F64(side) / 100.0)]
  found = fit(path, kit.brackets(), 0.5)
  expect found.joints.sum(angle => angle.units) == 900
  built = corners_of(found, 0.5)
  expect built[..4].all(corner => corner.y.abs() < 0.03)
  expect built[built.size - 4..].all(corner => corner.x.abs() < 0.03)
  expect (built[1] - built[0]).angle().to_degrees().abs() < 0.5
}
