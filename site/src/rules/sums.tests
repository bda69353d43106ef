import ./helpers { at, circling, places }

fn sums_of(points: [Point]) -> Sums {
  var sums = Sums()
  for point in points { sums.add(point) }
  sums
}

test "the best line runs down the middle of a long box" {
  // The box is 10 m by 1 m, and its length points along (0.8, 0.6).
  sums = sums_of([at(0.7, 2.4), at(1.3, 1.6), at(8.7, 8.4), at(9.3, 7.6)])
  expect places([sums.mean(), sums.direction()]) == "5.000,5.000 0.800,0.600"
  expect sums.line_miss().is_near(4.0 * 0.25, 1e-9)
}

test "the best circle runs between two rings, and none fits a line" {
  rings = [4.9, 5.1].flat_map(radius => circling(at(2.0, 1.0), radius, 0.0, 180.0))
  expect sums_of(rings).circle_miss().is_near(202.0 * 0.01, 0.01)
  expect sums_of([at(0.0, 0.0), at(1.0, 0.0), at(3.0, 0.0)]).circle_miss() == F64.infinity()
}
