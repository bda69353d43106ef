// The towers that hold the wall up from behind.
import json { Json }
import ./footprint { Footprint }
import ./geometry { Quad, toward }
import ./stage { Meters, meters }
import ./wall { Columns }

// How far a tile and its bracket reach behind the face, in meters.
pub const tile_depth = 0.1

const foot_width = 0.3

pub type Spacing = Int where 1 <= it <= 8, "Use from 1 to 8 columns."
pub type FootDepth = Meters where 0.3 <= it <= 8, "Use from 0.3 to 8 m."
pub type Walkway = Meters where 0 <= it <= 5, "Use from 0 to 5 m."
pub type Ballast = Int where 0 <= it <= 2000, "Use from 0 to 2,000 kg."

pub data Rigging {
  spacing: Spacing = 2,          // The most columns from one support to the next.
  foot_depth: FootDepth = 1.25,  // From the wall's face to the back of a support.
  walkway: Walkway = 0.8,        // The clear floor that the crew needs behind that.
  ballast_kg: Ballast = 150,     // On each support.
}

pub Rigging is Json

// From the wall's face to the back of the service space, which is where the racks stand.
pub fn Rigging.service_depth(self) -> Meters { @foot_depth + @walkway }

// The columns that have a support behind them, spread as evenly as they can be.
pub fn supported_columns(columns: Columns, spacing: Spacing) -> List<Int> {
  // Both ends are held, and no stretch between two supports is longer than the spacing.
  claim result.size >= 1 and result[0] == 0 and result[result.size - 1] == columns - 1
  claim every i in 1..result.size { 1 <= result[i] - result[i - 1] <= spacing }

  // One support fewer couldn't do that.
  claim (result.size - 2) * spacing < columns - 1

  if columns == 1 { return [0] }
  gaps = (columns - 1).ceil_div(spacing)
  List.filled_by(gaps + 1, i => (i * (columns - 1) + gaps / 2) / gaps)
}

// The floor that the support behind this column stands on.
pub fn foot(footprint: Footprint, column: Int, rigging: Rigging) -> Quad {
  along = toward(footprint.headings[column])
  column_width = footprint.corners[column].distance(footprint.corners[column + 1])
  side = along * (min(foot_width, column_width * 0.6) / 2.0)
  front = footprint.center(column) + along.to_left() * tile_depth
  back = footprint.center(column) + along.to_left() * meters(rigging.foot_depth)
  Quad(front - side, front + side, back + side, back - side)
}

expect supported_columns(7, 2) == [0, 2, 4, 6]
expect supported_columns(8, 3) == [0, 2, 5, 7]
expect supported_columns(1, 3) == [0]
