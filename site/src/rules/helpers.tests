import random
import ./brackets { Brackets, Kit, degrees }
import ./curve
import ./design { Design }
import ./equipment { Model, Specs, Tile, TileSize }
import ./fit { Fit }
import ./footprint { Footprint, Pose }
import ./geometry { Point, toward }
import ./grid { Cell }
import ./supports { Rigging, Spacing }
import ./wall { Columns, Rows, Wall }
import ./wiring { Chain }

// Reads tiles by their labels, as in "1A 1B 2B".
pub fn route(labels: Str) -> Chain {
  var cells = List<Cell>()
  for label in labels.words() {
    column = label[..label.size - 1].to_int() else panic("a label starts with its column")
    cells.push(Cell { column: i32(column - 1), row: i32(label[label.size - 1]) - 65 })
  }

  cells
}

pub fn labels(chains: [Chain]) -> List<Text> {
  chains.map(chain => chain.map(cell => cell.label()).join(" "))
}

// The example, at another size.
pub fn wall_of(columns: Columns, rows: Rows) -> Design {
  var design = Design.example()
  design.set_columns(columns)
  design.set_rows(rows)
  design
}

pub fn at(x: F64, y: F64) -> Point { Point { x, y } }

// Points to the nearest millimeter, as in "0.500,8.000 1.000,8.000".
pub fn places(points: [Point]) -> Text {
  points
    .map(point => "{point.x.to_fixed(3)},{point.y.to_fixed(3)}")
    .join(" ")
    .replace("-0.000", "0.000")
}

// Where a pointer is seen as it goes along a path, about every 15 cm.
pub fn traced(path: [Point]) -> List<Point> {
  steps = (curve.length(path) / 0.15).round()
  curve.stations(path, 0.0, curve.length(path) / steps, steps.to_int_clamped(1, 10_000) + 1)
}

// Puts each point up to 3 cm off in each direction.
pub fn shaken(points: [Point], seed: u8) -> List<Point> {
  var rng = random.new(seed), moved = List<Point>()
  for point in points {
    moved.push(point + at(rng.float() - 0.5, rng.float() - 0.5) * 0.06)
  }

  moved
}

// Part of a circle, between two directions that are in degrees counterclockwise from the x axis.
pub fn circling(center: Point, radius: F64, from: F64, to: F64) -> List<Point> {
  List.filled_by(
    101,
    i => center + toward((from + (to - from) * F64(i) / 100.0).to_radians()) * radius,
  )
}

// The most degrees that these brackets bend one way. It doesn't ask them, as the code does.
pub fn sharpest_bend(offered: Brackets, is_concave: Bool) -> F64 {
  angle = if is_concave { offered.angles.max() } else { offered.angles.min() }
  degrees(angle else panic("brackets have an angle"))
}

// The corners of the wall that a fit describes.
pub fn corners_of(found: Fit, width: F64) -> List<Point> {
  Footprint(found.joints.map(angle => degrees(angle)), width, found.pose).corners
}

// The ends of each run of columns that have flat joints between them.
pub fn flat_stretches(bends: [F64], corners: [Point]) -> List<(Point, Point)> {
  var found = List<(Point, Point)>()
  for joint, bend in bends {
    if bend != 0.0 { continue }
    if joint == 0 or bends[joint - 1] != 0.0 { found.push((corners[joint], corners[joint])) }
    found[found.size - 1].1 = corners[joint + 2]
  }

  found
}

// A generated Design is mostly far off its stage, with one kind of joint. This one is on the stage
// or near it, and is seldom symmetrical or made of square tiles, which would hide a mix-up.
pub data Sample {
  kit: Kit,
  stops: List<u8>,
  rows: Rows,
  width_mm: TileSize,
  height_mm: TileSize,
  spacing: Spacing,
  across: i8,
  back: u8,
  turn: i8,
} where stops.size <= 40

pub fn Sample.design(self) -> Design {
  offered = @kit.brackets()
  joints = @stops.map(stop => offered.angles[Int(stop) % offered.angles.size])
  Design {
    name: "Sample",
    wall: Wall(offered, joints, @rows),
    pose: Pose.at(at(F64(@across) / 12.0, 1.0 + F64(@back) / 20.0), F64(@turn) * 1.4),
    equipment: Specs {
      tile: Tile { ..Model.tall.tile(), width_mm: @width_mm, height_mm: @height_mm },
    },
    rigging: Rigging { spacing: @spacing },
  }
}
