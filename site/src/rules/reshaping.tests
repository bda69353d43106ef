import ./curve
import ./equipment { Model }
import ./helpers { Sample, at, labels, places, route }

test "adding or removing a column leaves the others where they stood" (end: End) {
  var design = Design { ..Design.example(), pose: Pose { x: 1.25, y: 9.0, heading: 20.0 } }
  before = design.footprint().corners
  design.add_column(end)
  after = design.footprint().corners
  expect places(if end == :left { after[1..] } else { after[..36] }) == places(before)
  design.remove_column(end)
  expect places(design.footprint().corners) == places(before)
}

test "the columns of a lopsided wall stay put too, whatever its tiles" (sample: Sample, end: End) {
  var design = sample.design()
  before = design.footprint().corners
  design.add_column(end, angle: design.wall.brackets.angles[0])
  after = design.footprint().corners
  for i, corner in before {
    expect corner.distance(after[if end == :left { i + 1 } else { i }]) < 1e-9
  }

  design.remove_column(if end == :left { :right } else { :left })
  for i, corner in design.footprint().corners {
    expect corner.distance(after[if end == :left { i } else { i + 1 }]) < 1e-9
  }
}

test "a typed number of columns is shared between the ends" {
  var design = Design.example()
  design.set_columns(25)
  expect design.wall.joints == List.filled(24, Angle(5))
  expect places([design.pose.point()]) == "0.000,10.000"
}

test "typing a number of columns and then the old one puts the wall back" (
  sample: Sample,
  more: Columns,
) {
  var design = sample.design()
  (joints, corners) = (copy design.wall.joints, design.footprint().corners)
  design.set_columns(max(more, joints.size + 1))
  design.set_columns(joints.size + 1)
  expect design.wall.joints == joints
  for i, corner in design.footprint().corners { expect corner.distance(corners[i]) < 1e-9 }
}

test "drawn chains stay on their tiles, and lose those that are taken away" {
  var design = Design.example()
  design.data_routing.draw(route("1G 1H 2H"))
  design.power_routing.draw(route("2A 1A"))
  design.add_column(:left)
  design.set_rows(7)
  expect labels(design.data_routing.drawn) == ["2G"]
  design.remove_column(:left)
  design.remove_column(:left)
  expect design.data_routing.drawn == [] and labels(design.power_routing.drawn) == ["1A"]
}

test "a shorter curve drops the drawn tiles beyond it, and a longer one doesn't bring them back" (
  service: Service,
) {
  var design = Design.example()
  design.routing(service).draw(route("3A 4A 5A 6A"))
  design.routing(service).draw(route("9B"))
  design.follow_curve([at(-1.0, 8.0), at(1.0, 8.0)])
  design.follow_curve([at(-5.0, 8.0), at(5.0, 8.0)])
  expect labels(design.routing(service).drawn) == ["3A 4A"]
}

test "an end reaches toward a point along an arc, and draws back to one on the wall" (end: End) {
  var design = Design { ..Design.example(), wall: Wall(Kit.click_lock.brackets(), [0], 4) }
  side = if end == :left { -1.0 } else { 1.0 }
  design.reach(end, at(side * 5.5, 7.0))
  expect design.footprint().tip(end).0.distance(at(side * 5.5, 7.0)) < 0.3
  expect design.wall.joints.all(angle => angle >= 0)
  design.reach(end, at(side * 0.6, 10.0))
  expect places(design.footprint().corners) == "-0.500,10.000 0.000,10.000 0.500,10.000"
}

test "an end stops at the whole column that's nearest to the point, however wide they are" (
  end: End,
) {
  var design = Design {
    ..Design.example(),
    wall: Wall(Kit.click_lock.brackets(), [0], 4),
    equipment: Specs { tile: Model.scenic.tile() },
  }

  side = if end == :left { -1.0 } else { 1.0 }
  for (across, columns) in [(3.29, 6), (3.31, 7), (1.51, 4), (1.49, 3), (400.0, 120), (-9.0, 1)] {
    design.reach(end, at(side * across, 10.0))
    expect design.wall.columns() == columns
  }
}

test "a wall of any tiles is as long as the curve that it follows, and lies on it" (
  sample: Sample,
) {
  // This arc has a radius of 14.5 m, and is 22.07 m long.
  path = curve.through([at(-10.0, 6.0), at(0.0, 10.0), at(10.0, 6.0)])
  var design = sample.design()
  design.follow_curve(path)
  (corners, width) = (design.footprint().corners, F64(sample.width_mm) / 1000.0)
  expect design.length().is_near(22.07, width / 2.0 + 0.01)
  expect curve.stray(corners[1..corners.size - 1], path) < 0.1
  expect corners[0].distance(path[0]) < width / 4.0 + 0.1
}

type Near = Int where -3 <= it <= 3

test "any handles give a wall, even if they cross or coincide" (
  first: Near,
  others: [(Near, Near); 3],
  kit: Kit,
) {
  var design = Design.example()
  design.set_brackets(kit.brackets())
  design.follow_curve(
    curve.through([at(F64(first), 0.0)][..] + others.map(((x, y)) => at(F64(x), F64(y))))
  )
  expect design.footprint().corners.all(corner => corner.length() < 30.0)
}
