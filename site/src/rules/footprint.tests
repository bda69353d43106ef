import ./helpers { at, places }

test "a flat wall is centered on its pose" {
  footprint = Footprint([0.0, 0.0], 0.5, Pose { x: 1.0, y: 8.0 })
  expect places(footprint.corners) == "0.250,8.000 0.750,8.000 1.250,8.000 1.750,8.000"
}

test "a concave joint brings both ends toward the camera" {
  footprint = Footprint([60.0], 1.0, Pose { y: 8.0 })
  expect places(footprint.corners) == "-0.866,7.500 0.000,8.000 0.866,7.500"
  expect footprint.opening().to_fixed(3) == "1.732"
}

test "a bend swings only the shorter side, and a heading turns the whole wall" {
  expect places(Footprint([0.0, 90.0], 1.0, Pose {}).corners)
    == "-1.500,0.000 -0.500,0.000 0.500,0.000 0.500,-1.000"
  expect places(Footprint([], 1.0, Pose { heading: 90.0 }).corners) == "0.000,-0.500 0.000,0.500"
}

test "36 joints of 10° come full circle" {
  expect Footprint(List.filled(35, 10.0), 0.5, Pose {}).opening() < 0.000001
}

test "a strip is mitered at a joint, and square at an end" {
  footprint = Footprint([0.0, 90.0], 1.0, Pose {})
  expect places(footprint.strip(2, 0.0, 2.0).corners)
    == "0.500,0.000 0.500,-1.000 2.500,-1.000 2.500,2.000"
}

expect Pose.at(at(900.0, 0.0), 270.0) == Pose { x: 500.0, heading: -90.0 }
