import ./brackets { Kit }
import ./fit { fit }
import ./geometry { toward }
import ./helpers { at, circling, corners_of, flat_stretches }

const locks = Kit.click_lock.brackets()

// The joints and the corners of the wall that follows a path.
fn built(path: [Point]) -> (List<F64>, List<Point>) {
  found = fit(path, locks, 0.5)
  (found.joints.map(angle => degrees(angle)), corners_of(found, 0.5))
}

type Decimeters = Int where 29 <= it <= 300

test "a curve that the brackets can make is left just as it is" (radius: Decimeters) {
  size = F64(radius) / 10.0
  path = [at(-size, -5.0)][..] + circling(Point {}, size, 180.0, 90.0) + [at(5.0, size)]
  expect rounded(path, locks, 0.5) == path
}

test "so is a corner that they can't turn at all" {
  convex = [at(-8.0, 0.0), at(0.0, 0.0), at(0.0, 8.0)]
  expect rounded(convex, Kit.plates.brackets(), 0.5) == convex
}

type Short = Int where 3 <= it <= 28

test "a leg that's too short is all corner, and the wall stops at its end" (leg: Short) {
  shape = [at(-12.0, 0.0), at(0.0, 0.0), at(0.0, -F64(leg) / 10.0)][..].list()
  path = each(shape, shape.reversed().map(point => at(-point.x, point.y)))
  (bends, corners) = built(path)
  expect bends.all(bend => bend >= 0.0) and bends.sum() < 90.0
  expect corners[0].distance(path[0]) < 0.25 and corners[corners.size - 1].distance(path[2]) < 0.25
  (from, to) = flat_stretches(bends, corners)
      .max_by(((a, b)) => a.distance(b).round().to_int_clamped())
    else panic("it has one")
  expect from.distance(to) > 8.0 and max(from.y.abs(), to.y.abs()) < 0.03
}

test "a back that's too short is all corner, and the sides stand as close as the brackets allow" {
  half = each(1.0, 2.0, 2.8)
  (bends, corners) = built([at(-half, -7.0), at(-half, 0.0), at(half, 0.0), at(half, -7.0)])
  expect bends.sum() == 180.0 and flat_stretches(bends, corners).size == 2
  expect corners[0].x.is_near(-2.87, 0.05) and corners[corners.size - 1].x.is_near(2.87, 0.05)
  expect corners.all(corner => -7.3 < corner.y < 0.1)
}

test "straights stand on their lines where they meet an arc at a corner" {
  back = curve.through([at(-6.0, 0.0), at(0.0, 1.5), at(6.0, 0.0)])
  (_, corners) = built([at(-6.0, -9.0)][..] + back + [at(6.0, -9.0)])
  expect corners.filter(corner => corner.y < -3.0).all(corner => corner.x.abs().is_near(6.0, 0.05))
  expect curve.stray(corners.filter(corner => corner.x.abs() < 3.0), back) < 0.05
}

test "a hairpin keeps its length" {
  path = [at(-8.0, 0.0), at(0.0, 0.0), toward(each(-155.0, -180.0, 170.0).to_radians()) * 8.0]
  expect curve.length(rounded(path, locks, 0.5)).is_near(16.0, 0.001)
}

test "any path keeps its ends, and gains no loop" (rest: List<(i8, i8)>, kit: Kit) {
  path = [Point {}, Point {}][..] + rest.first_items(12).map(((x, y)) => at(F64(x), F64(y)) * 0.1)
  cut = rounded(path, kit.brackets(), 0.5)
  expect cut[0].length() < 1e-5 and cut[cut.size - 1].distance(path[path.size - 1]) < 1e-5

  // Even an arc of 150° is only 1.36 times as long as its chord.
  expect curve.length(cut) <= 1.36 * curve.length(path) + 0.001
}

test "a cut that runs into a turn that the brackets can't make doesn't throw out a loop" {
  path = [Point {}, at(0.0, 0.1), Point {}, at(0.1, 0.0), Point {}, at(0.0, 0.1)]
  expect curve.stray(rounded(path, Kit.plates.brackets(), 0.5), path) < 0.1
}
