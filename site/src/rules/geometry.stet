// Points and shapes on the stage floor, in meters. As the camera sees it, x runs right from the
// center line, and y runs away from the front edge.

pub data Point { x: F64 = 0.0, y: F64 = 0.0 }
pub Point is vector

// Angles are in radians here, counterclockwise from the x axis.
pub fn toward(angle: F64) -> Point { Point { x: angle.cos(), y: angle.sin() } }

pub fn Point.angle(self) -> F64 { @y.atan2(@x) }
pub fn Point.length(self) -> F64 { (@x * @x + @y * @y).sqrt() }
pub fn Point.distance(self, other: Point) -> F64 { (other - self).length() }
pub fn Point.dot(self, other: Point) -> F64 { @x * other.x + @y * other.y }
pub fn Point.cross(self, other: Point) -> F64 { @x * other.y - @y * other.x }
pub fn Point.angle_to(self, other: Point) -> F64 { @cross(other).atan2(@dot(other)) }
pub fn Point.to_left(self) -> Point { Point { x: -@y, y: @x } }
pub fn Point.mix(self, other: Point, share: F64) -> Point { self + (other - self) * share }
pub fn Point.rotated(self, angle: F64) -> Point { @rotated_to(toward(angle)) }

// The same as `rotated`, for a direction that's been worked out once for many points.
pub fn Point.rotated_to(self, direction: Point) -> Point {
  Point { x: @x * direction.x - @y * direction.y, y: @x * direction.y + @y * direction.x }
}

pub fn Point.distance_to_segment(self, from: Point, to: Point) -> F64 {
  way = to - from
  share = if way.dot(way) > 0.0 { (self - from).dot(way) / way.dot(way) } else { 0.0 }
  @distance(from.mix(to, share.clamp(0.0, 1.0)))
}

// Things that overlap by less than a millimeter only touch.
pub const slack = 0.001

// A convex shape with four corners.
pub type Quad { pub readonly corners: List<Point>, low: Point, high: Point }

pub fn Quad.new(a: Point, b: Point, c: Point, d: Point) -> Quad {
  Quad {
    corners: [a, b, c, d],
    low: Point { x: min(min(a.x, b.x), min(c.x, d.x)), y: min(min(a.y, b.y), min(c.y, d.y)) },
    high: Point { x: max(max(a.x, b.x), max(c.x, d.x)), y: max(max(a.y, b.y), max(c.y, d.y)) },
  }
}

pub fn Quad.box(low: Point, high: Point) -> Quad {
  Quad(low, Point { x: high.x, y: low.y }, high, Point { x: low.x, y: high.y })
}

pub fn Quad.is_within_box(self, box: Quad) -> Bool {
  @low.x >= box.low.x - slack
    and @high.x <= box.high.x + slack
    and @low.y >= box.low.y - slack
    and @high.y <= box.high.y + slack
}

pub fn Quad.overlaps(self, other: Quad) -> Bool {
  // Most pairs are far apart, which their bounds show at once.
  if @high.x < other.low.x or other.high.x < @low.x { return false }
  if @high.y < other.low.y or other.high.y < @low.y { return false }
  not has_parting_edge(self, other) and not has_parting_edge(other, self)
}

// Two convex shapes are apart just if an edge of one of them runs between them.
fn has_parting_edge(quad: Quad, other: Quad) -> Bool {
  for i, corner in quad.corners {
    axis = toward((quad.corners[(i + 1) % 4] - corner).angle()).to_left()
    (low, high) = shadow(quad, axis)
    (other_low, other_high) = shadow(other, axis)
    if high <= other_low + slack or other_high <= low + slack { return true }
  }

  false
}

fn shadow(quad: Quad, axis: Point) -> (F64, F64) {
  var low = F64.infinity(), high = -F64.infinity()
  for corner in quad.corners {
    (low, high) = (min(low, corner.dot(axis)), max(high, corner.dot(axis)))
  }

  (low, high)
}
