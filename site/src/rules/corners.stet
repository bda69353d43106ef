// Cuts across the inside of each corner that's too sharp for the brackets, so that a wall can
// follow the rest of the path. Lengths are in meters and angles in radians. Turns, leans and radii
// are positive where they're concave.
import math { pi }
import ./brackets { Brackets, degrees }
import ./curve
import ./geometry { Point }

// A cut widens by this much at a time.
const step = 0.01

// Points that are nearer than this are the same.
const hair = 1e-6

// To cut a sharper turn than this would take most of the wall with it.
const hairpin = pi * 5.0 / 6.0

// The part of the path between two distances along it, which an arc takes the place of. `radius` is
// the tightest that the brackets can make that way.
data Cut { from: F64, to: F64, radius: F64 }

// A path, with each point's distance along it, and how far it has turned by each segment.
data Track { points: List<Point>, distances: List<F64>, turns: List<F64> }

// The same path, with an arc in place of each such corner. Where there's no room for the arc that
// the brackets need, it's the widest that fits.
pub fn rounded(path: [Point], brackets: Brackets, width: F64) -> List<Point> {
  require path.size >= 2

  track = Track(path)
  var cuts = track.sharp_points(brackets, width)
  if cuts.is_empty() { return path.list() }
  while track.widen(edit cuts) { cuts = track.joined(cuts) }

  var points = List<Point>(), passed = -1.0
  for cut in cuts.filter(cut => not track.is_hairpin(cut)) {
    (first, last) = track.leans(cut)
    points.extend(track.between(passed, cut.from))
    points.extend(curve.bridge(track.point_at(cut.from), track.point_at(cut.to), first, last))
    passed = cut.to
  }

  points + track.between(passed, F64.infinity())
}

fn Track.new(path: [Point]) -> Track {
  var track = Track { points: [path[0]], distances: [0.0], turns: [] }
  for point in path {
    last = track.points.size - 1
    onward = point - track.points[last]
    if onward.length() < 4.0 * hair { continue }
    track.turns.push(
      if last == 0 {
        0.0
      } else {
        track.turns[last - 1] + onward.angle_to(track.points[last] - track.points[last - 1])
      }
    )

    track.distances.push(track.distances[last] + onward.length())
    track.points.push(point)
  }

  track
}

fn Track.length(self) -> F64 { @distances[@distances.size - 1] }

fn Track.segment_at(self, distance: F64) -> Int {
  @distances[1..@distances.size - 1].partition_point(start => start <= distance)
}

fn Track.point_at(self, distance: F64) -> Point {
  i = @segment_at(distance)
  @points[i].mix(@points[i + 1], (distance - @distances[i]) / (@distances[i + 1] - @distances[i]))
}

fn Track.between(self, from: F64, to: F64) -> List<Point> {
  @points[
    @distances.partition_point(it => it <= from)..@distances.partition_point(it => it < to)
  ].list()
}

// How far a cut's arc leans away from its chord, at its start and at its end. It runs smoothly into
// the path, except that an end of the wall is free to point any way.
fn Track.leans(self, cut: Cut) -> (F64, F64) {
  i = @segment_at(cut.from)
  first = (@point_at(cut.to) - @point_at(cut.from)).angle_to(@points[i + 1] - @points[i])
  last = @turns[@segment_at(cut.to)] - @turns[i] - first
  match (cut.from == 0.0, cut.to == @length()) {
    (true, false) => (last, last)
    (false, true) => (first, first)
    else => (first, last)
  }
}

fn Track.is_hairpin(self, cut: Cut) -> Bool {
  (first, last) = @leans(cut)
  first.abs() + last.abs() > hairpin
}

// A cut of no width at each point where the path turns faster than the brackets can, unless they
// can't bend that way at all.
fn Track.sharp_points(self, brackets: Brackets, width: F64) -> List<Cut> {
  var cuts = List<Cut>()
  for i in 1..@turns.size {
    turn = @turns[i] - @turns[i - 1]
    sharpest = if turn > 0.0 { brackets.most_concave() } else { brackets.most_convex() }
    radius = width / degrees(sharpest).to_radians()
    room = min(max(@distances[i] - @distances[i - 1], @distances[i + 1] - @distances[i]), width)
    if radius.is_finite() and turn * radius > room {
      cuts.push(Cut { from: @distances[i] - hair, to: @distances[i] + hair, radius })
    }
  }

  cuts
}

// Takes each cut that's still too tight a step further, on its shorter side, as far as the next cut
// or the path's end. Returns whether any moved.
fn Track.widen(self, edit cuts: List<Cut>) -> Bool {
  var has_moved = false
  for i in 0..cuts.size {
    var cut = cuts[i]
    (first, last) = @leans(cut)
    chord = @point_at(cut.from).distance(@point_at(cut.to))
    lean = max(first.abs(), last.abs())
    if chord >= 2.0 * cut.radius.abs() * lean.sin() { continue }
    if first.abs() > last.abs() or cut.to == @length() {
      cut.from = max(cut.from - step, cuts.get(i - 1)?.to else 0.0)
    } else {
      cut.to = min(cut.to + step, cuts.get(i + 1)?.from else @length())
    }

    is_wider = cut.from < cuts[i].from or cut.to > cuts[i].to
    if is_wider and not @is_hairpin(cut) { (cuts[i], has_moved) = (cut, true) }
  }

  has_moved
}

// Cuts that meet and turn the same way are one corner, such as one that the hand rounded a little.
fn Track.joined(self, cuts: [Cut]) -> List<Cut> {
  var kept = List<Cut>()
  for cut in cuts {
    if edit kept.last() is some(before)
        and before.to >= cut.from
        and before.radius == cut.radius
        and not @is_hairpin(Cut { ..before, to: cut.to }) {
      before.to = cut.to
    } else {
      kept.push(cut)
    }
  }

  kept
}
