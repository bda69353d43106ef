// Curves on the floor. A path is a list of points with straight lines between them, and a few
// handles stand for the curve that passes through them.
import math { pi }
import ./geometry { Point }

// This gives the longest wall a handle for every third column.
const most_handles = 41

// A path bows by at most this share of the distance from one handle to the next, as an arc of 146°
// does. With fewer handles, a ring's curve could go round the other way.
const deepest_bow = 0.37

const samples_between_handles = 24

// An angle of fewer radians than this is only a rounding error.
pub const no_lean = 1e-9

pub fn length(path: [Point]) -> F64 {
  var total = 0.0
  for i in 1..path.size { total += path[i - 1].distance(path[i]) }
  total
}

// `count` points that are `step` apart along a path, starting `first` from its start. Beyond either
// end, the path is taken to go straight on.
pub fn stations(path: [Point], first: F64, step: F64, count: Int) -> List<Point> {
  require path.size >= 2

  var points = List<Point>(), segment = 0, passed = 0.0
  for i in 0..count {
    wanted = first + step * F64(i)
    while segment + 2 < path.size and passed + path[segment].distance(path[segment + 1]) <= wanted {
      passed += path[segment].distance(path[segment + 1])
      segment += 1
    }

    gap = path[segment].distance(path[segment + 1])
    points.push(
      path[segment].mix(path[segment + 1], if gap > 0.0 { (wanted - passed) / gap } else { 0.0 })
    )
  }

  points
}

// How far the furthest of these points is from a path.
pub fn stray(points: [Point], path: [Point]) -> F64 {
  var furthest = 0.0
  for point in points {
    var nearest = F64.infinity()
    for i in 1..path.size {
      nearest = min(nearest, point.distance_to_segment(path[i - 1], path[i]))
    }

    furthest = max(furthest, nearest)
  }

  furthest
}

// The fewest evenly spaced handles, and at least `least`, whose curve stays near a path. That irons
// out the wobble of a hand.
pub fn handles_for(path: [Point], least: Int, tolerance: F64) -> List<Point> {
  require path.size >= 2 and least >= 2

  for count in least..most_handles {
    if bows_too_far(path, count, tolerance) { continue }
    handles = spread(path, count)
    smoothed = through(handles)
    if path.all(point => stray([point], smoothed) <= tolerance) { return handles }
  }

  spread(path, most_handles)
}

fn bows_too_far(path: [Point], handle_count: Int, tolerance: F64) -> Bool {
  quarters = spread(path, 4 * (handle_count - 1) + 1)
  for i in 0..quarters.size - 1 by 4 {
    chord = [quarters[i], quarters[i + 4]]
    if stray(quarters[i..i + 4], chord) > max(deepest_bow * length(chord), tolerance) {
      return true
    }
  }

  false
}

fn spread(path: [Point], count: Int) -> List<Point> {
  stations(path, 0.0, length(path) / F64(count - 1), count)
}

// A point that a curve passes through. From one corner to the next with no handle between, it's
// straight.
pub data Handle { point: Point, is_corner: Bool = false }

// A smooth path through these points. If they lie on a circle, it's just that circle.
pub fn through(points: [Point]) -> List<Point> { path_of(points.map(point => Handle { point })) }

// The path through the handles. It changes the way that it bends no more often than they do.
pub fn path_of(handles: [Handle]) -> List<Point> {
  require handles.size >= 1

  var path: List<Point> = [handles[0].point]
  for i, piece in pieces_of(handles) {
    samples = if is_straight_from(handles, i) { 1 } else { samples_between_handles }
    for sample in 1..=samples { path.push(piece.at(F64(sample) / F64(samples))) }
  }

  path
}

// A smooth path between two points, which leans away from their chord as a `Piece` does.
pub fn bridge(from: Point, to: Point, first: F64, last: F64) -> List<Point> {
  (piece, samples) = (Piece { from, to, first, last }, 2 * samples_between_handles)
  List.filled_by(samples + 1, sample => piece.at(F64(sample) / F64(samples)))
}

fn is_straight_from(handles: [Handle], i: Int) -> Bool {
  handles[i].is_corner and handles[i + 1].is_corner
}

// The curve from one handle to the next, which leans away from their chord by `first` at its start
// and by `last` at its end. It's an arc if those are equal, and an S if their signs differ.
data Piece { from: Point, to: Point, first: F64 = 0.0, last: F64 = 0.0 }

fn pieces_of(handles: [Handle]) -> List<Piece> {
  plain = List.filled_by(handles.size - 1, i => piece_from(handles, i))
  var pieces = copy plain
  for i in 1..pieces.size {
    // An S is steeper in its middle than the circle through three handles there.
    (before, after) = (plain[i - 1].first, plain[i].last)
    if handles[i].is_corner or before * after >= 0.0 { continue }
    steeper = min(before.abs(), after.abs()) * if before > 0.0 { 0.5 } else { -0.5 }
    pieces[i - 1].last += steeper
    pieces[i].first -= steeper
  }

  pieces
}

// To run smoothly, each end carries on from the straight beside it, or else follows the circle
// through the handle beyond it.
fn piece_from(handles: [Handle], i: Int) -> Piece {
  (from, to) = (handles[i].point, handles[i + 1].point)
  if is_straight_from(handles, i) { return Piece { from, to } }
  before = handles.get(i - 1).map(other => {
    lean(
      if is_straight_from(handles, i - 1) { to - from } else { to - other.point },
      from - other.point,
    )
  })

  after = handles.get(i + 2).map(other => {
    lean(
      other.point - to,
      if is_straight_from(handles, i + 1) { to - from } else { other.point - from },
    )
  })

  (first, last) = (before else (after else 0.0), after else (before else 0.0))
  Piece {
    from,
    to,
    first: if handles[i].is_corner { at_corner(first, last) } else { first },
    last: if handles[i + 1].is_corner { at_corner(last, first) } else { last },
  }
}

// A lean is kept within a right angle, so that crossed handles don't throw out a huge loop.
fn lean(way: Point, other_way: Point) -> F64 { way.angle_to(other_way).clamp(-pi / 2.0, pi / 2.0) }

// A piece runs into a corner as an arc, with the lean of its other end. But if it leaned further
// than a smooth curve would there, the corner would turn backward.
fn at_corner(smooth: F64, other_end: F64) -> F64 {
  if smooth.abs() < no_lean { return smooth }
  if smooth > 0.0 { min(other_end, smooth) } else { max(other_end, smooth) }
}

// An S eases from one lean to the other. That would put a wave in any other piece whose leans are
// far apart, so those are two arcs, which meet where the piece is parallel to its chord.
fn Piece.at(self, share: F64) -> Point {
  if @first.abs() < no_lean or @last.abs() < no_lean { return @from.mix(@to, share) }
  if @first * @last < 0.0 {
    return on_arc(@from, @to, @first + (@last - @first) * share, share)
  }

  meeting = on_arc(@from, @to, (@first + @last) / 2.0, @last / (@first + @last))
  if share <= 0.5 { return on_arc(@from, meeting, @first / 2.0, 2.0 * share) }
  on_arc(meeting, @to, @last / 2.0, 2.0 * share - 1.0)
}

fn on_arc(from: Point, to: Point, angle: F64, share: F64) -> Point {
  if angle.abs() < no_lean { return from.mix(to, share) }
  from + (to - from).rotated(angle * (1.0 - share)) * ((angle * share).sin() / angle.sin())
}

// A wall's face is on the right of its path, so this reverses a path that has `viewer` on its left.
pub fn facing(path: [Point], viewer: Point) -> List<Point> {
  var sweep = 0.0
  for i in 1..path.size { sweep += (path[i - 1] - viewer).angle_to(path[i] - viewer) }
  if sweep > 0.0 { path.reversed() } else { path.list() }
}
