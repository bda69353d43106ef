// Everything that someone decides about a wall. The rest of the page is worked out from this.
import json { Json }
import ./brackets { Angle, Kit, degrees }
import ./clearance { Areas, Problem }
import ./equipment { Equipment, Service, Specs }
import ./footprint { Footprint, Pose }
import ./grid { Cell, Grid }
import ./pixel_map { PixelMap }
import ./routing { Routing }
import ./seams { Seam }
import ./shot { Shot }
import ./slicing { Slicing }
import ./stage { Name, Obstacle, Stage }
import ./supports { Rigging }
import ./wall { Wall }

part design_wiring, reshaping

pub type SparePercent = Int where 0 <= it <= 100, "Use from 0 to 100%."

pub data Design {
  name: Name,
  wall: Wall,
  pose: Pose,
  stage: Stage = Stage {},
  equipment: Equipment = Specs {},
  rigging: Rigging = Rigging {},
  shot: Shot = Shot {},
  seams: List<Seam> = [],
  data_routing: Routing = Routing {},
  power_routing: Routing = Routing {},
  spare_percent: SparePercent = 5,
}

pub Design is Json { is_saved = true }

// What a first visit shows.
pub fn Design.example() -> Design {
  wing = List.filled(5, Angle(2.5))
  Design {
    name: "Desert drive",
    wall: Wall(Kit.click_lock.brackets(), wing + List.filled(24, Angle(5)) + wing, 8),
    pose: Pose { y: 10.0 },
    stage: Stage {
      depth: 13,
      obstacles: [
        Obstacle { name: "Pillar 1", x: -8.5, y: 10.5 },
        Obstacle { name: "Pillar 2", x: 8.5, y: 10.5 },
      ],
    },
  }
}

pub fn Design.grid(self) -> Grid { Grid { columns: @wall.columns(), rows: @wall.rows } }

// The wall's length along its face, and its height, in meters.
pub fn Design.length(self) -> F64 { F64(@wall.columns() * @equipment.tile.width_mm) / 1000.0 }
pub fn Design.height(self) -> F64 { F64(@wall.rows * @equipment.tile.height_mm) / 1000.0 }

pub fn Design.footprint(self) -> Footprint { @footprint_at(@pose) }

fn Design.footprint_at(self, pose: Pose) -> Footprint {
  Footprint(@wall.joints.map(angle => degrees(angle)), @equipment.tile.width(), pose)
}

pub fn Design.areas(self) -> Areas { clearance.areas(@footprint(), @rigging) }

pub fn Design.problems(self) -> List<Problem> { @problems_in(@areas()) }

// The page draws the design's `areas` too, so this saves working them out twice.
pub fn Design.problems_in(self, areas: Areas) -> List<Problem> {
  clearance.problems(areas, @height(), @rigging, @stage)
}

// Power ignores the seams.
pub fn Design.slicing(self, service: Service) -> Slicing {
  if service == :data { Slicing(@grid(), @equipment, @seams) } else { Slicing.whole(@grid()) }
}

pub fn Design.routing(self, service: Service) -> edit Routing {
  if service == :data { @data_routing } else { @power_routing }
}

pub fn Design.pixel_map(self) -> PixelMap {
  claim result.width == (@wall.joints.size + 1) * @equipment.tile.pixels_wide
  claim result.height == @wall.rows * @equipment.tile.pixels_high
  claim every cell: Cell {
    is_tile = 0 <= cell.column <= @wall.joints.size and 0 <= cell.row < @wall.rows
    result.patches.count(patch => patch.cell == cell) == if is_tile { 1 } else { 0 }
  }

  PixelMap(@grid(), @equipment.tile)
}
