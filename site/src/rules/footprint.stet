// Where a wall stands on the floor.
import json { Json }
import ./geometry { Point, Quad, toward }
import ./wall { End }

const furthest = 500.0

pub type Coordinate = F64 where -furthest <= it <= furthest
pub type Heading = F64 where -180.0 <= it <= 180.0

// Where the middle of a wall is, and how many degrees it's turned counterclockwise from facing the
// front edge. Since it's the middle that's placed, a bend swings only the shorter side.
pub data Pose { x: Coordinate = 0.0, y: Coordinate = 0.0, heading: Heading = 0.0 }
pub Pose is Json

pub fn Pose.at(point: Point, degrees: F64) -> Pose {
  Pose {
    x: point.x.clamp(-furthest, furthest),
    y: point.y.clamp(-furthest, furthest),
    heading: (degrees + 180.0).floor_mod(360.0) - 180.0,
  }
}

pub fn Pose.point(self) -> Point { Point { x: @x, y: @y } }

pub type Footprint {
  // The front corners of the columns, from the left end to the right end.
  pub readonly corners: List<Point>,
  // The direction of each column from its left corner to its right, in radians.
  pub readonly headings: List<F64>,
} where headings.size >= 1 and corners.size == headings.size + 1

// `bends` has the degrees of each joint, and `width` is a column's.
pub fn Footprint.new(bends: [F64], width: F64, pose: Pose) -> Footprint {
  claim result.headings.size == bends.size + 1

  var corners: List<Point> = [Point {}, Point { x: width }], headings: List<F64> = [0.0]
  for joint, bend in bends {
    heading = headings[joint] - bend.to_radians()
    headings.push(heading)
    corners.push(corners[joint + 1] + toward(heading) * width)
  }

  // The middle is a joint if there's an even number of columns, and otherwise a column's center.
  count = headings.size
  middle = corners[count / 2].mix(corners[(count + 1) / 2], 0.5)
  turn = pose.heading.to_radians() - (headings[(count - 1) / 2] + headings[count / 2]) / 2.0
  (origin, direction) = (pose.point(), toward(turn))
  Footprint {
    corners: corners.map(corner => origin + (corner - middle).rotated_to(direction)),
    headings: headings.map(heading => heading + turn),
  }
}

pub fn Footprint.columns(self) -> Int { @headings.size }

pub fn Footprint.center(self, column: Int) -> Point {
  @corners[column].mix(@corners[column + 1], 0.5)
}

// The corner at one end, and the way that the wall is pointing as it ends there.
pub fn Footprint.tip(self, end: End) -> (Point, Point) {
  match end {
    :left => (@corners[0], toward(@headings[0]) * -1.0)
    :right => (@corners[@columns()], toward(@headings[@columns() - 1]))
  }
}

// The distance straight across from one end to the other.
pub fn Footprint.opening(self) -> F64 { @corners[0].distance(@corners[@columns()]) }

// The point behind a corner that's `depth` from the faces of both of its columns.
pub fn Footprint.behind(self, corner: Int, depth: F64) -> Point {
  (before, after) = (@headings[max(corner - 1, 0)], @headings[min(corner, @columns() - 1)])
  reach = depth / ((after - before) / 2.0).cos()
  @corners[corner] + toward((before + after) / 2.0).to_left() * reach
}

// The floor from `near` to `far` behind a column's face. Neighbors' strips meet with no gap.
pub fn Footprint.strip(self, column: Int, near: F64, far: F64) -> Quad {
  Quad(
    @behind(column, near),
    @behind(column + 1, near),
    @behind(column + 1, far),
    @behind(column, far),
  )
}

// The pose that puts `column` of this footprint, which was made at `Pose {}`, on `other_column` of
// another.
pub fn Footprint.pose_onto(self, column: Int, other: Footprint, other_column: Int) -> Pose {
  turn = other.headings[other_column] - @headings[column]
  Pose.at(other.corners[other_column] - @corners[column].rotated(turn), turn.to_degrees())
}
