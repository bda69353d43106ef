// Which pixels of the picture each tile shows. Pixels are counted from the top left corner.
import ./equipment { Tile }
import ./grid { Cell, Grid }

pub data Patch { cell: Cell, x: Int, y: Int, width: Int, height: Int }

spec fn Patch.covers(self, x: Int, y: Int) -> Bool {
  @x <= x < @x + @width and @y <= y < @y + @height
}

pub type PixelMap {
  pub readonly width: Int,
  pub readonly height: Int,
  pub readonly patches: List<Patch>,
}
  // There are no gaps and no overlaps, and no patch reaches outside the picture.
  claim every x: Int {
    every y: Int {
      @patches.count(patch => patch.covers(x, y))
        == if 0 <= x < @width and 0 <= y < @height { 1 } else { 0 }
    }
  }

pub fn PixelMap.new(grid: Grid, tile: Tile) -> PixelMap {
  claim result.width == grid.columns * tile.pixels_wide
  claim result.height == grid.rows * tile.pixels_high

  // Every tile has one patch, of its own size.
  claim every cell: Cell {
    is_tile = 0 <= cell.column < grid.columns and 0 <= cell.row < grid.rows
    result.patches.count(patch => patch.cell == cell) == if is_tile { 1 } else { 0 }
  }

  claim every patch in result.patches {
    patch.width == tile.pixels_wide and patch.height == tile.pixels_high
  }

  // The picture isn't mirrored, upside down or shuffled.
  claim every a in result.patches {
    every b in result.patches {
      (a.cell.column < b.cell.column) == (a.x < b.x) and (a.cell.row < b.cell.row) == (a.y > b.y)
    }
  }

  (width, height) = (grid.columns * tile.pixels_wide, grid.rows * tile.pixels_high)
  cells = grid.cells()
  patches = cells.map(cell => patch_of(cell, grid, tile))
  prove every x: Int, y: Int {
    patches.count(patch => patch.covers(x, y))
      == if 0 <= x < width and 0 <= y < height { 1 } else { 0 }
  } by {
    covered_once(cells, grid, tile, x, y)
  }

  PixelMap { width, height, patches }
}

// Browsers refuse canvases that are much larger than this.
const widest_picture = 16_384
const most_pixels = 120_000_000

// One of the pictures that a map is saved as.
pub data Part { left: Int, width: Int }

pub fn parts(grid: Grid, tile: Tile) -> List<Part> {
  claim never panics

  // Side by side, they make up the whole map with no gap or overlap.
  claim result.size >= 1 and result[0].left == 0
  claim every i in 1..result.size { result[i].left == result[i - 1].left + result[i - 1].width }
  claim result[result.size - 1].left + result[result.size - 1].width
    == grid.columns * tile.pixels_wide

  // No tile is split between two, and none is too large.
  claim every part in result {
    part.left % tile.pixels_wide == 0
      and 1 <= part.width <= widest_picture
      and part.width * grid.rows * tile.pixels_high <= most_pixels
  }

  columns = min(widest_picture, most_pixels / (grid.rows * tile.pixels_high)) / tile.pixels_wide
  List.filled_by(grid.columns.ceil_div(columns), part => Part {
    left: part * columns * tile.pixels_wide,
    width: min(columns, grid.columns - part * columns) * tile.pixels_wide,
  })
}

pub fn patch_of(cell: Cell, grid: Grid, tile: Tile) -> Patch {
  Patch {
    cell,
    x: cell.column * tile.pixels_wide,
    y: (grid.rows - 1 - cell.row) * tile.pixels_high,
    width: tile.pixels_wide,
    height: tile.pixels_high,
  }
}

// A pixel of the picture belongs to the tile that dividing by a tile's size finds, and to no other.
proof fn covered_once(cells: [Cell], grid: Grid, tile: Tile, x: Int, y: Int) {
  require every cell: Cell {
    cells.count(other => other == cell) == if grid.has(cell) { 1 } else { 0 }
  }

  spec is_inside =
    0 <= x < grid.columns * tile.pixels_wide and 0 <= y < grid.rows * tile.pixels_high
  claim cells.count(cell => patch_of(cell, grid, tile).covers(x, y))
    == if is_inside { 1 } else { 0 }

  prove every cell in cells { grid.has(cell) }
  if is_inside {
    owner = Cell {
      column: i32(x / tile.pixels_wide),
      row: i32(grid.rows - 1 - y / tile.pixels_high),
    }

    prove grid.has(owner)
    prove every cell in cells { patch_of(cell, grid, tile).covers(x, y) == (cell == owner) }
    count_same(cells, cell => patch_of(cell, grid, tile).covers(x, y), cell => cell == owner)
  } else {
    prove every cell in cells { not patch_of(cell, grid, tile).covers(x, y) }
  }
}
