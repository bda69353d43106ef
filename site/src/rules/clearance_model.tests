// Compares the checks for room with a plain model, which builds its own shapes and measures the
// floor that they share. It starts from the corners of the wall's face, and uses nothing else of
// the code's geometry.
import ./brackets { Angle, Brackets }
import ./clearance { Check }
import ./design { Design }
import ./geometry { Point }
import ./helpers { Sample, at }
import ./stage { Meters, Obstacle }
import ./supports
import ./wall { Wall }

// Its corners go counterclockwise.
type Outline = List<Point>

fn box(left: F64, front: F64, right: F64, back: F64) -> Outline {
  [at(left, front), at(right, front), at(right, back), at(left, back)]
}

fn backward(face: [Point], column: Int) -> Point {
  (left, right) = (face[column], face[column + 1])
  at(left.y - right.y, right.x - left.x) * (1.0 / left.distance(right))
}

fn strip(face: [Point], column: Int, near: F64, far: F64) -> Outline {
  [(column, near), (column + 1, near), (column + 1, far), (column, far)].map(((corner, depth)) => {
    (a, b) = (backward(face, max(corner - 1, 0)), backward(face, min(corner, face.size - 2)))
    face[corner] + (a + b) * (depth / (1.0 + a.dot(b)))
  })
}

fn foot(face: [Point], column: Int, depth: F64) -> Outline {
  (left, right, back) = (face[column], face[column + 1], backward(face, column))
  half = min(0.15 / left.distance(right), 0.3)
  (from, to) = (left.mix(right, 0.5 - half), left.mix(right, 0.5 + half))
  [from + back * 0.1, to + back * 0.1, to + back * depth, from + back * depth]
}

// Cuts away what's outside each edge of `other`, and measures what's left.
fn shared_floor(shape: [Point], other: [Point]) -> F64 {
  var left = shape.list()
  for i, from in other {
    edge = other[(i + 1) % other.size] - from
    var kept = List<Point>()
    for j, point in left {
      next = left[(j + 1) % left.size]
      (here, there) = (edge.cross(point - from), edge.cross(next - from))
      if here >= 0.0 { kept.push(point) }
      if (here >= 0.0) != (there >= 0.0) { kept.push(point.mix(next, here / (here - there))) }
    }

    left = kept
  }

  var twice = 0.0
  for j, point in left { twice += point.cross(left[(j + 1) % left.size]) }
  twice / 2.0
}

fn is_reported(found: [clearance.Problem], check: Check, what: Str, column: Int) -> Bool {
  found.any(it => it.check == check and it.text.starts_with(what) and it.columns.has(column))
}

// A sliver that's under a millimeter thick counts as touching, so slivers may go either way.
fn agrees(is_found: Bool, shape: [Point], others: [Outline]) -> Bool {
  if is_found {
    others.any(other => shared_floor(shape, other) > 0.0)
  } else {
    others.all(other => shared_floor(shape, other) < 0.004)
  }
}

// The shapes that are more than `near` columns from this one.
fn beyond(shapes: [(Int, Outline)], column: Int, near: Int) -> List<Outline> {
  shapes.filter(((other, _)) => (other - column).abs() > near).map(((_, shape)) => shape)
}

fn compare(design: Design, pillar: [Point]) {
  (face, found, rigging) = (design.footprint().corners, design.problems(), design.rigging)
  (depth, walkway) = (F64(rigging.foot_depth.units) / 100.0, F64(rigging.walkway.units) / 100.0)
  tiles = List.filled_by(face.size - 1, column => (column, strip(face, column, 0.0, 0.1)))
  feet = supports.supported_columns(face.size - 1, rigging.spacing)
    .map(column => (column, foot(face, column, depth)))
  service = tiles.map(((column, _)) => (column, strip(face, column, 0.1, depth + walkway)))

  for (check, shapes) in [(Check.tiles, tiles), (Check.supports, feet), (Check.service, service)] {
    for (column, shape) in shapes {
      is_pinched = (shape[2] - shape[3]).cross(backward(face, column)) <= 0.0
      expect is_reported(found, check, "The bend pinches", column) == is_pinched
      is_off = shape.any(point => point.x.abs() > 11.001 or not (-0.001 <= point.y <= 15.001))
      expect is_reported(found, check, "The stage ends", column) == is_off

      // A space that's pinched shut has already failed, and has no floor to measure.
      if is_pinched { continue }
      expect agrees(is_reported(found, check, "Pillar", column), shape, [pillar.list()])
      clashes: List<(Str, List<Outline>)> = match check {
        :tiles => [("The wall crosses", beyond(tiles, column, 1))]
        :supports => [
          ("Supports collide", beyond(feet, column, 0)),
          ("The wall is in", beyond(tiles, column, 0)),
        ]
        else => [("Another part", beyond(tiles, column, 1) + beyond(feet, column, 2))]
      }

      for (what, others) in clashes {
        expect agrees(is_reported(found, check, what, column), shape, others)
      }
    }
  }
}

// A run of joints that are all bent alike. Sharp bends make walls that double back and cross.
data Run { stop: u8, joints: u8 }

type Runs = List<Run> where it.size <= 8

test "the checks find just the clashes that a plain model does" (
  sample: Sample,
  runs: Runs,
  depth: u8,
  walkway: u8,
  pillar: (i8, u8),
) {
  sharp = Brackets.read("-45 -20 -5 0 10 45") else panic("those are angles")
  joints = runs.flat_map(run => List.filled(1 + Int(run.joints) % 5, sharp.angles[run.stop % 6]))
  var design = sample.design()
  design.wall = Wall(sharp, joints, 1)
  design.rigging.foot_depth = Meters.units(30 + Int(depth) % 150)
  design.rigging.walkway = Meters.units(Int(walkway) % 120)

  (x, y) = (Int(pillar.0) * 5, Int(pillar.1) * 5)
  design.stage.obstacles.push(Obstacle {
    name: "Pillar",
    x: Meters.units(x),
    y: Meters.units(y),
    width: 3,
    depth: 1,
  })

  center = at(F64(x), F64(y)) * 0.01
  compare(design, box(center.x - 1.5, center.y - 0.5, center.x + 1.5, center.y + 0.5))
}
