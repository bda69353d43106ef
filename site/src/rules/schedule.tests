import ./equipment { Model, Specs, Tile }
import ./geometry { toward }
import ./helpers { Sample }
import ./supports { Rigging }

test "a feed is the shortest stock length that reaches" {
  // Column 15 is 1.5 m from the middle, so with 3 m spare, 5 m only reaches its bottom tile.
  design = Design.example()
  expect feed_meters(design, Cell { column: 14, row: 0 }) == 5
  expect feed_meters(design, Cell { column: 14, row: 1 }) == 10
  expect feed_meters(design, Cell { column: 34, row: 7 }) == 20
}

test "a feed goes along by the tiles' width, and up by their height" {
  // These tiles are 0.5 m wide and 1 m tall, and column 18 is the middle one.
  design = Design { ..Design.example(), equipment: Specs { tile: Model.tall.tile() } }
  expect feed_meters(design, Cell { column: 14, row: 0 }) == 5
  expect feed_meters(design, Cell { column: 13, row: 0 }) == 10
  expect feed_meters(design, Cell { column: 17, row: 1 }) == 5
  expect feed_meters(design, Cell { column: 17, row: 2 }) == 10
}

test "a run that's half a millimeter too long for a feed takes the next" {
  var design = Design.example()
  design.equipment = Specs { tile: Tile { ..Model.tall.tile(), height_mm: 1001 } }
  expect feed_meters(design, Cell { column: 14, row: 0 }) == 10
}

test "the longest feed reaches the top corner of the largest wall" {
  var design = Design.example()
  design.equipment = Specs {
    tile: Tile { ..design.equipment.tile, width_mm: 1200, height_mm: 1200 },
  }

  design.set_columns(120)
  design.set_rows(20)
  expect feed_meters(design, Cell { column: 0, row: 19 }) == 100
}

test "a feed that's laid out on the plan gets to its tile, with 3 m left" (
  sample: Sample,
  rigging: Rigging,
  service: Service,
) {
  design = Design { ..sample.design(), rigging }
  (floor, wiring) = (design.footprint(), design.wiring(service))
  racks = design.pose.point()
    + toward(design.pose.heading.to_radians()).to_left() * rigging.service_depth()
  for line in lines(design, service, wiring) {
    cell = wiring.chains[line.position][0]
    height = (F64(cell.row) + 0.5) * design.equipment.tile.height()
    expect F64(line.feed_meters) >= racks.distance(floor.center(cell.column)) + height + 2.999
  }
}
