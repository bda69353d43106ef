// Curves on the floor. A path is a list of points with straight lines between them, and a few
// handles stand for the smooth curve that passes through them.
import math { pi }
import ./geometry { Point }

const most_handles = 9
const samples_between_handles = 24

pub fn length(path: [Point]) -> F64 {
  var total = 0.0
  for i in 1..path.size { total += path[i - 1].distance(path[i]) }
  total
}

// `count` points that are `step` apart along a path, starting `first` from its start. Beyond either
// end, the path is taken to go straight on.
pub fn stations(path: [Point], first: F64, step: F64, count: Int) -> List<Point> {
  require path.size >= 2

  var points = List<Point>(), segment = 0, passed = 0.0
  for i in 0..count {
    wanted = first + step * F64(i)
    while segment + 2 < path.size and passed + path[segment].distance(path[segment + 1]) <= wanted {
      passed += path[segment].distance(path[segment + 1])
      segment += 1
    }

    span = path[segment].distance(path[segment + 1])
    points.push(
      path[segment].mix(path[segment + 1], if span > 0.0 { (wanted - passed) / span } else { 0.0 })
    )
  }

  points
}

// How far the furthest of these points is from a path.
pub fn stray(points: [Point], path: [Point]) -> F64 {
  var furthest = 0.0
  for point in points {
    var nearest = F64.infinity()
    for i in 1..path.size {
      nearest = min(nearest, point.distance_to_segment(path[i - 1], path[i]))
    }

    furthest = max(furthest, nearest)
  }

  furthest
}

// The fewest evenly spaced handles, and at least `least`, whose curve stays near a path. That irons
// out the wobble of a hand.
pub fn handles_for(path: [Point], least: Int, tolerance: F64) -> List<Point> {
  require path.size >= 2 and least >= 2

  for count in least..most_handles {
    handles = spread(path, count)
    if stray(path, through(handles)) <= tolerance { return handles }
  }

  spread(path, most_handles)
}

fn spread(path: [Point], count: Int) -> List<Point> {
  stations(path, 0.0, length(path) / F64(count - 1), count)
}

// A smooth path through the handles. Each stretch blends the two arcs that its ends make with the
// handles on either side, so handles that lie on a circle give just that circle.
pub fn through(handles: [Point]) -> List<Point> {
  var path = handles.first_items(1).list()
  for i in 1..handles.size {
    (from, to) = (handles[i - 1], handles[i])
    before = handles.get(i - 2).map(other => lean(from, to, other))
    after = handles.get(i + 1).map(other => lean(from, to, other))
    (first, last) = (before else (after else 0.0), after else (before else 0.0))
    for sample in 1..=samples_between_handles {
      share = F64(sample) / F64(samples_between_handles)
      blend = (share * pi / 2.0).sin().powi(2)
      path.push(on_arc(from, to, first + (last - first) * blend, share))
    }
  }

  path
}

// The angle at which the circle through all three points leaves the chord from `from` to `to`. It's
// kept within a right angle, so that crossed handles don't throw out a huge loop.
fn lean(from: Point, to: Point, other: Point) -> F64 {
  (to - other).angle_to(from - other).clamp(-pi / 2.0, pi / 2.0)
}

fn on_arc(from: Point, to: Point, angle: F64, share: F64) -> Point {
  if angle.abs() < 1e-9 { return from.mix(to, share) }
  from + (to - from).rotated(angle * (1.0 - share)) * ((angle * share).sin() / angle.sin())
}

// A wall's face is on the right of its path, so this reverses a path that has `viewer` on its left.
pub fn facing(path: [Point], viewer: Point) -> List<Point> {
  var sweep = 0.0
  for i in 1..path.size { sweep += (path[i - 1] - viewer).angle_to(path[i] - viewer) }
  if sweep > 0.0 { path.reversed() } else { path.list() }
}
