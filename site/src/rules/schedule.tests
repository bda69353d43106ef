import ./equipment { Model, Specs, Tile, TileSize }
import ./geometry { toward }
import ./helpers { Sample }
import ./supports { Rigging }

test "a feed is the shortest stock length that reaches" {
  // Column 15 is 1.5 m from the middle, so after 2.05 m to the wall and 3 m spare, 10 m reaches
  // 3.45 m up it.
  design = Design.example()
  expect feed_meters(design, Cell { column: 14, row: 6 }) == 10
  expect feed_meters(design, Cell { column: 14, row: 7 }) == 15
  expect feed_meters(design, Cell { column: 34, row: 7 }) == 20
}

// The tiles are 0.5 m wide, column 18 is the middle one, and a 10 m feed has 5 m left at the wall.
fn with_tall_tiles(height_mm: TileSize) -> Design {
  Design {
    ..Design.example(),
    equipment: Specs { tile: Tile { ..Model.tall.tile(), height_mm } },
    rigging: Rigging { foot_depth: 1.5, walkway: 0.5 },
  }
}

test "a feed goes along by the tiles' width, and up by their height" {
  design = with_tall_tiles(1000)
  expect feed_meters(design, Cell { column: 8, row: 0 }) == 10
  expect feed_meters(design, Cell { column: 7, row: 0 }) == 15
  expect feed_meters(design, Cell { column: 17, row: 4 }) == 10
  expect feed_meters(design, Cell { column: 17, row: 5 }) == 15
}

test "a run that's half a millimeter too long for a feed takes the next" {
  expect feed_meters(with_tall_tiles(1001), Cell { column: 8, row: 0 }) == 15
}

test "the shortest feed is still used where the racks are near enough" {
  design = Design { ..Design.example(), rigging: Rigging { walkway: 0.5 } }
  expect feed_meters(design, Cell { column: 17, row: 0 }) == 5
  expect feed_meters(design, Cell { column: 16, row: 0 }) == 10
}

test "the longest feed reaches the top corner of the largest wall" {
  var design = Design.example()
  design.equipment = Specs {
    tile: Tile { ..design.equipment.tile, width_mm: 1200, height_mm: 1200 },
  }

  design.set_columns(120)
  design.set_rows(20)
  design.rigging = Rigging { foot_depth: 8, walkway: 5 }
  expect feed_meters(design, Cell { column: 0, row: 19 }) == 125
}

test "a feed that's laid out on the plan gets to its tile, with 3 m left" (
  sample: Sample,
  rigging: Rigging,
  service: Service,
) {
  design = Design { ..sample.design(), rigging }
  (floor, wiring) = (design.footprint(), design.wiring(service))
  depth = F64(rigging.foot_depth.units + rigging.walkway.units) / 100.0
  racks = design.pose.point() + toward(design.pose.heading.to_radians()).to_left() * depth
  for line in lines(design, service, wiring, service.rack(design.equipment, wiring)) {
    cell = wiring.chains[line.position][0]
    height = (F64(cell.row) + 0.5) * design.equipment.tile.height()
    expect F64(line.feed_meters) >= racks.distance(floor.center(cell.column)) + height + 2.999
  }
}
