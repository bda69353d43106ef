import ./helpers { Sample, at }

// The angle that a mark tells the crew to set, in degrees.
fn written_angle(joint: Mark) -> F64 {
  words = joint.purpose.cut_last(' ').1 else panic("a joint's mark ends with its angle")
  words.replace("°", "").replace("−", "-").to_float() else panic("that's a number")
}

fn in_meters(distance: Distance) -> F64 { F64(distance.units) / 1000.0 }

test "a crew that sets each bracket as its mark says lands on the next mark" (sample: Sample) {
  design = sample.design()
  (corners, width) = (for_corners(design), F64(sample.width_mm) / 1000.0)
  for i in 1..corners.size {
    expect corners[i - 1].point().distance(corners[i].point()).is_near(width, 0.0015)
  }

  // Going from the left end, a concave joint turns clockwise. Rounding the marks to a millimeter
  // can turn the narrowest column by 0.4°, and no kit has steps finer than 1°.
  for i in 1..corners.size - 1 {
    (before, corner, after) = (corners[i - 1].point(), corners[i].point(), corners[i + 1].point())
    turn = (corner - before).angle_to(after - corner).to_degrees()
    expect turn.is_near(-written_angle(corners[i]), 0.0029.to_degrees() / width)
  }
}

test "the tapes from A and B reach the place that squaring off finds" (sample: Sample) {
  design = sample.design()
  for found in for_corners(design) + for_supports(design) {
    spot = at(in_meters(found.across), in_meters(found.back))
    expect spot.distance(at(-11.0, 0.0)).is_near(in_meters(found.from_a), 0.0013)
    expect spot.distance(at(11.0, 0.0)).is_near(in_meters(found.from_b), 0.0013)
  }
}

test "each support's mark is a foot's depth behind the middle of the column that it names" (
  sample: Sample,
) {
  design = sample.design()
  corners = for_corners(design)
  var held = List<Int>()
  for i, heel in for_supports(design) {
    column = heel.purpose.strip_prefix("Heel of support at column ")?.to_int()
      else panic("it names a column")
    (left, right) = (corners[column - 1].point(), corners[column].point())
    behind = (right - left).to_left() * (1.25 / left.distance(right))
    expect heel.name == "S{i + 1}" and heel.point().distance(left.mix(right, 0.5) + behind) < 0.011
    held.push(column)
  }

  expect held.first() == 1 and held.last() == corners.size - 1
  for i in 1..held.size { expect 1 <= held[i] - held[i - 1] <= sample.spacing }
}
