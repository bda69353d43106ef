import ./equipment { Model }

test "the bottom left tile shows the bottom left of the picture" {
  map = PixelMap(Grid { columns: 3, rows: 2 }, Model.tall.tile())
  expect (map.width, map.height) == (576, 768)
  expect map.patches.map(patch => "{patch.cell.label()} {patch.x},{patch.y}")
    == ["1A 0,384", "1B 0,0", "2A 192,384", "2B 192,0", "3A 384,384", "3B 384,0"]
}

test "the largest map is saved in parts of five columns, and a small one whole" {
  sharpest = Tile { ..Model.studio.tile(), pixels_wide: 1024, pixels_high: 1024 }
  expect parts(Grid { columns: 120, rows: 20 }, sharpest).map(part => part.width) == [5120; 24]
  expect parts(Grid { columns: 16, rows: 1 }, sharpest) == [Part { left: 0, width: 16_384 }]
}
