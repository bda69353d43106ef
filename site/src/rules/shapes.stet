// Walls to start from.
import ./brackets { Angle }
import ./design { Design }
import ./footprint { Pose }
import ./geometry { Point }
import ./stage { meters }
import ./wall { Columns, Wall }

pub table Shape | label: Str        | columns: Columns | bend: Angle {
  single        | "A single column" | 1                | 0
  flat          | "A flat wall"     | 21               | 0
  arc           | "A gentle arc"    | 27               | 2.5
  horseshoe     | "A horseshoe"     | 43               | 5
}

// Replaces the wall with this shape, near the back of the stage. The room and the equipment stay.
pub fn Shape.apply(self, edit design: Design) {
  claim design.wall.columns() == @columns and design.has_no_stray_tiles()
  claim design.seams.is_empty()
  claim design.wall.rows == old design.wall.rows
    and design.wall.brackets == old design.wall.brackets
  claim design.stage == old design.stage and design.equipment == old design.equipment

  design.wall = Wall(design.wall.brackets, List.filled(@columns - 1, @bend), design.wall.rows)
  back = meters(design.stage.depth) - meters(design.rigging.service_depth()) - 0.5
  design.pose = Pose.at(Point { y: back }, 0.0)
  design.seams.clear()
  design.data_routing.drawn.clear()
  design.power_routing.drawn.clear()
}

test "each shape fits the example's stage" (shape: Shape) {
  var design = Design.example()
  shape.apply(edit design)
  expect design.problems() == [] and design.pose.y.is_near(10.45, 1e-9)
}
