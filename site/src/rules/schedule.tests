import ./equipment { Specs, Tile }

test "a feed is the shortest stock length that reaches" {
  // Column 15 is 1.5 m from the middle, so with 3 m spare, 5 m only reaches its bottom tile.
  design = Design.example()
  expect feed_meters(design, Cell { column: 14, row: 0 }) == 5
  expect feed_meters(design, Cell { column: 14, row: 1 }) == 10
  expect feed_meters(design, Cell { column: 34, row: 7 }) == 20
}

test "the longest feed reaches the top corner of the largest wall" {
  var design = Design.example()
  design.equipment = Specs {
    tile: Tile { ..design.equipment.tile, width_mm: 1200, height_mm: 1200 },
  }

  design.set_columns(120)
  expect feed_meters(design, Cell { column: 0, row: 19 }) == 100
}
