// Fits a line or a circle to points by least squares. It keeps only sums, so adding one more point
// and fitting again is quick.
import ./geometry { Point, toward }

// z is x² + y².
pub type Sums {
  count: F64 = 0.0,
  x: F64 = 0.0,
  y: F64 = 0.0,
  xx: F64 = 0.0,
  xy: F64 = 0.0,
  yy: F64 = 0.0,
  xz: F64 = 0.0,
  yz: F64 = 0.0,
  zz: F64 = 0.0,
}

pub fn Sums.new() -> Sums { Sums {} }

pub fn Sums.add(edit self, point: Point) {
  (x, y, z) = (point.x, point.y, point.dot(point))
  @count += 1.0
  @x += x
  @y += y
  @xx += x * x
  @xy += x * y
  @yy += y * y
  @xz += x * z
  @yz += y * z
  @zz += z * z
}

pub fn Sums.mean(self) -> Point { Point { x: @x, y: @y } * (1.0 / @count) }

// xx, xy and yy, as they'd be if the points were measured from their mean.
fn Sums.scatter(self) -> (F64, F64, F64) {
  (@xx - @x * @x / @count, @xy - @x * @y / @count, @yy - @y * @y / @count)
}

// The best line passes through the mean, in this direction.
pub fn Sums.direction(self) -> Point {
  (xx, xy, yy) = @scatter()
  toward((2.0 * xy).atan2(xx - yy) / 2.0)
}

// The sum of the squared distances from the best line.
pub fn Sums.line_miss(self) -> F64 {
  (xx, xy, yy) = @scatter()
  (xx + yy - Point { x: xx - yy, y: 2.0 * xy }.length()) / 2.0
}

// Nearly the same for the best circle, by Kåsa's method, which fits z to a·x + b·y + c.
pub fn Sums.circle_miss(self) -> F64 {
  (xx, xy, yy) = @scatter()
  z = (@xx + @yy) / @count
  (xz, yz, zz) = (@xz - @x * z, @yz - @y * z, @zz - @count * z * z)
  determinant = xx * yy - xy * xy
  if determinant <= 0.0 { return F64.infinity() }
  center = Point { x: xz * yy - yz * xy, y: yz * xx - xz * xy } * (0.5 / determinant)
  squared_radius = center.dot(center) - 2.0 * center.dot(@mean()) + z
  max(zz - 2.0 * (center.x * xz + center.y * yz), 0.0) / (4.0 * squared_radius)
}
