import ./helpers { at }

const square = Quad.box(at(0.0, 0.0), at(1.0, 1.0))

fn diamond(x: F64, y: F64) -> Quad {
  Quad(at(x - 1.0, y), at(x, y - 1.0), at(x + 1.0, y), at(x, y + 1.0))
}

test "shapes that only touch don't overlap" {
  expect not square.overlaps(Quad.box(at(1.0, 0.0), at(2.0, 1.0)))
  expect not square.overlaps(diamond(1.4995, 1.5)) and not diamond(1.4995, 1.5).overlaps(square)
  expect square.overlaps(Quad.box(at(0.99, 0.0), at(2.0, 1.0)))
}

test "a slanted shape can pass a corner although their bounds overlap" {
  expect not square.overlaps(diamond(1.6, 1.6)) and not diamond(1.6, 1.6).overlaps(square)
  expect square.overlaps(diamond(1.4, 1.4))
}

test "a shape overlaps one that's wholly inside it" {
  expect square.overlaps(Quad.box(at(0.4, 0.4), at(0.6, 0.6)))
}

expect at(1.0, 2.0).distance_to_segment(at(0.0, 0.0), at(4.0, 0.0)) == 2.0
expect at(7.0, 4.0).distance_to_segment(at(0.0, 0.0), at(4.0, 0.0)) == 5.0
