// The curve that a wall follows, and the handles that reshape it.
import ./curve { Handle }
import ./geometry { Point }
import ./stretches { Stretch }

// How faithfully a path is read. A stretch that keeps within `straight_limit` meters of a line is
// straight, and a curve may be smoothed by `wobble` meters.
table Source | straight_limit: F64 | wobble: F64 | least_handles: Int {
  hand       | 0.1                 | 0.2         | 3
  wall       | 0.03                | 0.05        | 5
}

// Two arcs that meet at more degrees than this make a corner.
const least_corner = 15.0

// Two straights are extended by up to this many meters to meet.
const corner_reach = 0.5

pub type Outline { pub readonly handles: List<Handle> }

pub fn Outline.of_stroke(stroke: [Point]) -> Outline { outline_of(stroke, :hand) }
pub fn Outline.of_wall(corners: [Point]) -> Outline { outline_of(corners, :wall) }

pub fn Outline.move(edit self, handle: Int, shift: Point) { @handles[handle].point += shift }

pub fn Outline.path(self) -> List<Point> { curve.path_of(@handles) }

// How far the curve gets from its start.
pub fn Outline.reach(self) -> F64 { curve.stray(@path(), [@handles[0].point; 2]) }

fn outline_of(path: [Point], source: Source) -> Outline {
  found = stretches.of(path, source.straight_limit)
  parts = parts_of(found)
  handles = match parts {
    // A lone straight gets a handle in its middle, to bend it by.
    [only] if only.is_straight => smooth(curve.handles_for(only.points, 3, source.wobble))
    [_] => smooth(curve.handles_for(path, source.least_handles, source.wobble))
    else => joined(parts, path, source.wobble / 2.0)
  }

  Outline { handles: ironed(handles, found, source.straight_limit) }
}

fn corner(point: Point) -> Handle { Handle { point, is_corner: true } }
fn smooth(points: [Point]) -> List<Handle> { points.map(point => Handle { point }) }

// Joins arcs that run smoothly into each other, so that each part goes from one corner to the next.
fn parts_of(found: [Stretch]) -> List<Stretch> {
  var parts = List<Stretch>()
  for i, stretch in found {
    if i == 0 or make_corner(found[i - 1], stretch) {
      parts.push(stretch)
    } else {
      parts[parts.size - 1].points.extend(stretch.points[1..])
    }
  }

  parts
}

fn make_corner(before: Stretch, after: Stretch) -> Bool {
  if before.is_straight or after.is_straight { return true }
  arriving = first_direction(before.points.reversed()) * -1.0
  arriving.angle_to(first_direction(after.points)).to_degrees().abs() > least_corner
}

// The way that an arc sets out.
fn first_direction(points: [Point]) -> Point {
  (from, middle, to) = (points[0], points[points.size / 2], points[points.size - 1])
  (middle - from).rotated((middle - to).angle_to(from - to))
}

// Each part shares its first handle with the one before, and a straight decides where that goes.
fn joined(parts: [Stretch], path: [Point], tolerance: F64) -> List<Handle> {
  var handles: List<Handle> = [corner(parts[0].points[0])]
  for i, part in parts {
    if i > 0 and part.is_straight {
      _ = handles.pop()
      handles.extend(
        if parts[i - 1].is_straight {
          meeting(parts[i - 1].points, part.points, path, tolerance)
        } else {
          [corner(part.points[0])]
        }
      )
    }

    points = if part.is_straight {
      part.points
    } else {
      curve.handles_for(part.points, 3, tolerance)
    }

    handles.extend(smooth(points[1..points.size - 1]))
    handles.push(corner(points[points.size - 1]))
  }

  handles
}

// Two straights meet where they cross, unless they're so nearly parallel that that's far away. If
// the path rounded that corner, its tip is cut off.
fn meeting(before: [Point], after: [Point], path: [Point], tolerance: F64) -> List<Handle> {
  (way, next_way) = (before[1] - before[0], after[1] - after[0])
  crossing = before[1] + way * ((after[0] - before[1]).cross(next_way) / way.cross(next_way))
  between = before[1].mix(after[0], 0.5)
  if not (crossing.distance(between) <= corner_reach) { return [corner(between)] }
  overhang = curve.stray([crossing], path)
  if overhang <= tolerance { return [corner(crossing)] }
  cut = overhang / (way.angle_to(next_way).abs() / 2.0).sin()
  [before[0], after[1]].map(
    end => corner(crossing.mix(end, min(cut / crossing.distance(end), 0.25)))
  )
}

// A wobble can leave a dent among handles that otherwise turn one way. This bridges any dents with
// straights, unless one is deeper than `limit` or an arc was drawn that way.
fn ironed(handles: [Handle], found: [Stretch], limit: F64) -> List<Handle> {
  points = handles.map(handle => handle.point)
  choices = [1.0, -1.0]
    .filter(
      way => found.all(stretch => stretch.is_straight or swept_area(stretch.points) * way > 0.0)
    )
    .map(way => turning_only(handles, way))
    .filter(kept => kept.size > 2 and curve.stray(points, kept.map(it => it.point)) <= limit)
  choices.max_by(kept => kept.size) else handles.list()
}

// This is positive if an arc turns to the left, even one that goes round more than once.
fn swept_area(points: [Point]) -> F64 {
  var doubled = 0.0
  for i in 1..points.size {
    doubled += (points[i - 1] - points[0]).cross(points[i] - points[0])
  }

  doubled / 2.0
}

// Bridges every dent. `way` is 1 for the left, and -1 for the right.
fn turning_only(handles: [Handle], way: F64) -> List<Handle> {
  var kept = List<Handle>()
  for handle in handles {
    var next = handle
    while kept is [.., before, last]
        and (last.point - before.point).angle_to(next.point - last.point) * way < -curve.no_lean {
      _ = kept.pop()
      (kept[kept.size - 1].is_corner, next.is_corner) = (true, true)
    }

    kept.push(next)
  }

  kept
}
