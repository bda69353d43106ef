// Everything that someone decides about a wall. The rest of the page is worked out from this.
import json { Json }
import ./brackets { Angle, Brackets, Kit, degrees }
import ./clearance { Areas, Problem }
import ./equipment { Equipment, Service, Specs }
import ./fit { fit }
import ./footprint { Footprint, Pose }
import ./geometry { Point }
import ./grid { Cell, Grid }
import ./pixel_map { PixelMap }
import ./routing { Routing }
import ./seams { Seam, are_tidy, have_followed }
import ./shot { Shot }
import ./slicing { Slicing }
import ./stage { Name, Obstacle, Stage }
import ./supports { Rigging }
import ./wall { Columns, End, Rows, Wall, bends_only_as, max_columns }
import ./wiring { Wiring }

pub type SparePercent = Int where 0 <= it <= 100, "Use from 0 to 100%."

pub data Design {
  name: Name,
  wall: Wall,
  pose: Pose,
  stage: Stage = Stage {},
  equipment: Equipment = Specs {},
  rigging: Rigging = Rigging {},
  shot: Shot = Shot {},
  seams: List<Seam> = [],
  data_routing: Routing = Routing {},
  power_routing: Routing = Routing {},
  spare_percent: SparePercent = 5,
}

pub Design is Json { is_saved = true }

// What a first visit shows.
pub fn Design.example() -> Design {
  wing = List.filled(5, Angle(2.5))
  Design {
    name: "Desert drive",
    wall: Wall(Kit.click_lock.brackets(), wing + List.filled(24, Angle(5)) + wing, 8),
    pose: Pose { y: 10.0 },
    stage: Stage {
      depth: 13,
      obstacles: [
        Obstacle { name: "Pillar 1", x: -8.5, y: 10.5 },
        Obstacle { name: "Pillar 2", x: 8.5, y: 10.5 },
      ],
    },
  }
}

pub fn Design.grid(self) -> Grid { Grid { columns: @wall.columns(), rows: @wall.rows } }

// The wall's length along its face, and its height, in meters.
pub fn Design.length(self) -> F64 { F64(@wall.columns() * @equipment.tile.width_mm) / 1000.0 }
pub fn Design.height(self) -> F64 { F64(@wall.rows * @equipment.tile.height_mm) / 1000.0 }

pub fn Design.footprint(self) -> Footprint { @footprint_at(@pose) }

fn Design.footprint_at(self, pose: Pose) -> Footprint {
  Footprint(@wall.joints.map(angle => degrees(angle)), @equipment.tile.width(), pose)
}

pub fn Design.areas(self) -> Areas { clearance.areas(@footprint(), @rigging) }

pub fn Design.problems(self) -> List<Problem> {
  clearance.problems(@areas(), @height(), @rigging, @stage)
}

// Power ignores the seams.
pub fn Design.slicing(self, service: Service) -> Slicing {
  if service == :data { Slicing(@grid(), @equipment, @seams) } else { Slicing.whole(@grid()) }
}

pub fn Design.routing(self, service: Service) -> edit Routing {
  if service == :data { @data_routing } else { @power_routing }
}

pub fn Design.wiring(self, service: Service) -> Wiring {
  spec tile = @equipment.tile
  claim result.grid().columns == @wall.joints.size + 1 and result.grid().rows == @wall.rows
  claim result.budget.per_tile == match service {
    :data => tile.pixels_wide * tile.pixels_high
    :power => tile.watts
  }

  // The limit is the equipment's own, so nothing is cut shorter for a lower one.
  claim result.budget.per_chain == match service {
    :data => @equipment.port_pixels
    :power => @equipment.volts * @equipment.amps * @equipment.load_percent / 100
  }

  // No port is sent more pixels than it can drive, and no breaker is loaded past its safe share.
  claim every chain in result.chains {
    match service {
      :data => chain.size * tile.pixels_wide * tile.pixels_high <= @equipment.port_pixels
      :power => chain.size * tile.watts * 100
        <= @equipment.volts * @equipment.amps * @equipment.load_percent
    }
  }

  // Data keeps to slices that fit the input, and no seam cuts a power chain.
  claim match service {
    :data => every slice in result.slicing.slices {
      slice.columns.size() * tile.pixels_wide <= @equipment.input_width
        and slice.rows.size() * tile.pixels_high <= @equipment.input_height
    }
    :power => result.slicing.slices.size == 1
  }

  // However a chain was drawn, one input's picture can reach any two of its tiles.
  claim if service == :data {
    every chain in result.chains { fits_input(chain, @equipment) }
  }

  // Nor does it have tiles on both sides of a seam that was typed.
  claim if service == :data {
    every chain in result.chains { keeps_to_one_side(chain, @seams) }
  }

  wiring = @routing(service).wire(@slicing(service), service.budget(@equipment))
  if service == :data {
    proof chains_fit(wiring, @equipment)
    proof chains_keep_to_sides(wiring, @seams)
  }

  wiring
}

spec fn fits_input(chain: [Cell], specs: Specs) -> Bool {
  every a in chain {
    every b in chain {
      (b.column - a.column + 1) * specs.tile.pixels_wide <= specs.input_width
        and (b.row - a.row + 1) * specs.tile.pixels_high <= specs.input_height
    }
  }
}

spec fn keeps_to_one_side(chain: [Cell], typed: [Seam]) -> Bool {
  every seam in typed {
    every cell in chain { (cell.column < seam) == (chain[0].column < seam) }
  }
}

// A chain fits the input because its slice does.
proof fn chains_fit(wiring: Wiring, specs: Specs) {
  require every slice in wiring.slicing.slices {
    slice.columns.size() * specs.tile.pixels_wide <= specs.input_width
      and slice.rows.size() * specs.tile.pixels_high <= specs.input_height
  }

  claim every chain in wiring.chains { fits_input(chain, specs) }

  prove every position, chain in wiring.chains { fits_input(chain, specs) } by {
    slice = wiring.slicing.slices[wiring.chain_slices()[position]]
    prove every cell in chain { slice.has(cell) }
  }
}

// No typed seam runs through a chain, because none runs through its slice.
proof fn chains_keep_to_sides(wiring: Wiring, typed: [Seam]) {
  require every slice in wiring.slicing.slices {
    every seam in typed { seam <= slice.columns.start or slice.columns.end <= seam }
  }

  claim every chain in wiring.chains { keeps_to_one_side(chain, typed) }
}

pub fn Design.pixel_map(self) -> PixelMap {
  claim result.width == (@wall.joints.size + 1) * @equipment.tile.pixels_wide
  claim result.height == @wall.rows * @equipment.tile.pixels_high
  claim every cell: Cell {
    is_tile = 0 <= cell.column <= @wall.joints.size and 0 <= cell.row < @wall.rows
    result.patches.count(patch => patch.cell == cell) == if is_tile { 1 } else { 0 }
  }

  PixelMap(@grid(), @equipment.tile)
}

pub spec fn Design.has_no_stray_tiles(self) -> Bool {
  @data_routing.is_within(@grid()) and @power_routing.is_within(@grid())
}

spec fn Design.kept_drawn_tiles(self, before: Design, added_at_left: i32) -> Bool {
  @data_routing.has_followed(before.data_routing, @grid(), added_at_left)
    and @power_routing.has_followed(before.power_routing, @grid(), added_at_left)
}

pub spec fn Design.kept_seams(self, before: Design, added_at_left: Int) -> Bool {
  have_followed(@seams, before.seams, @wall.columns(), added_at_left)
    and are_tidy(@seams, @wall.columns())
}

// The columns that are already standing don't move, here or in `remove_column`. Without an `angle`,
// the new one carries on the curve.
pub fn Design.add_column(edit self, end: End, angle: Angle? = none) {
  claim if old @wall.columns() == max_columns {
    identical(self, old self)
  } else {
    @wall.columns() == old @wall.columns() + 1
      and @kept_drawn_tiles(old self, if end == :left { 1 } else { 0 })
      and @kept_seams(old self, if end == :left { 1 } else { 0 })
  }

  // It's only the new joint that takes the angle.
  claim if old @wall.columns() < max_columns {
    (if end == :left { @wall.joints[1..] } else { @wall.joints[..@wall.joints.size - 1] })
      == old @wall.joints
  }

  before = @footprint()
  if not @wall.add_column(end) { return }
  if angle is some(bend) {
    @wall.bend(if end == :left { 0 } else { @wall.joints.size - 1 }, bend)
  }

  added_at_left = if end == :left { 1 } else { 0 }
  @pose = @footprint_at(Pose {}).pose_onto(added_at_left, before, 0)
  @keep_chains_and_seams(i32(added_at_left))
}

pub fn Design.remove_column(edit self, end: End) {
  claim if old @wall.columns() == 1 {
    identical(self, old self)
  } else {
    @wall.columns() == old @wall.columns() - 1
      and @kept_drawn_tiles(old self, if end == :left { -1 } else { 0 })
      and @kept_seams(old self, if end == :left { -1 } else { 0 })
  }

  claim if old @wall.columns() > 1 {
    @wall.joints
      == if end == :left {
        (old @wall.joints)[1..]
      } else {
        (old @wall.joints)[..@wall.joints.size]
      }
  }

  before = @footprint()
  if not @wall.remove_column(end) { return }
  removed_at_left = if end == :left { 1 } else { 0 }
  @pose = @footprint_at(Pose {}).pose_onto(0, before, removed_at_left)
  @keep_chains_and_seams(i32(-removed_at_left))
}

// Takes columns away or sets new ones down, to bring one end of the wall to a point.
pub fn Design.reach(edit self, end: End, target: Point) {
  claim if old @has_no_stray_tiles() { @has_no_stray_tiles() }

  // The seams that are left haven't moved from the other end.
  claim every seam in @seams {
    added_at_left = if end == :left { @wall.columns() - old @wall.columns() } else { 0 }
    seams.has_seam_at(old @seams, seam - added_at_left)
  }

  width = @equipment.tile.width()
  while @wall.columns() > 1 {
    (corner, outward) = @footprint().tip(end)
    if target.distance(corner - outward * width) >= target.distance(corner) { break }
    @remove_column(end)
  }

  while @wall.columns() < max_columns {
    (corner, outward) = @footprint().tip(end)
    offset = target - corner
    if offset.dot(outward) < width / 2.0 { break }

    // This is the bend of an arc that leaves the end smoothly and passes through the target.
    to_left = (2.0 * width * outward.cross(offset) / offset.dot(offset)).to_degrees()
    @add_column(
      end,
      angle: @wall.brackets.nearest_to_degrees(if end == :left { to_left } else { -to_left }),
    )
  }
}

// Grows or shrinks the wall at each end in turn, so that going back undoes it.
pub fn Design.set_columns(edit self, columns: Columns) {
  claim @wall.columns() == columns and @wall.rows == old @wall.rows
  claim if old @has_no_stray_tiles() { @has_no_stray_tiles() }
  claim if old are_tidy(@seams, @wall.columns()) {
    @kept_seams(old self, columns / 2 - old @wall.columns() / 2)
  }

  while @wall.columns() < columns {
    invariant old @wall.columns() <= @wall.columns() <= max(columns, old @wall.columns())
    invariant if old are_tidy(@seams, @wall.columns()) {
      @kept_seams(old self, @wall.columns() / 2 - old @wall.columns() / 2)
    }

    @add_column(if @wall.columns() % 2 == 0 { :right } else { :left })
  }

  while @wall.columns() > columns {
    invariant if old are_tidy(@seams, @wall.columns()) {
      @kept_seams(old self, @wall.columns() / 2 - old @wall.columns() / 2)
    }

    @remove_column(if @wall.columns() % 2 == 0 { :left } else { :right })
  }
}

// Rebuilds the wall along a path, as nearly as the brackets allow. Any columns that it gains or
// loses are counted at `moved_end`, so the drawn chains and typed seams keep their distance from
// the other.
pub fn Design.follow(edit self, path: [Point], moved_end: End = :right) {
  claim @wall.brackets == old @wall.brackets and @wall.rows == old @wall.rows
  claim @kept_drawn_tiles(
    old self,
    if moved_end == :left { i32(@wall.columns() - old @wall.columns()) } else { 0 },
  )

  claim @kept_seams(
    old self,
    if moved_end == :left { @wall.columns() - old @wall.columns() } else { 0 },
  )

  found = fit(path, @wall.brackets, @equipment.tile.width())
  added = found.joints.size - @wall.joints.size
  @wall = Wall(@wall.brackets, found.joints, @wall.rows)
  @pose = found.pose
  @keep_chains_and_seams(if moved_end == :left { i32(added) } else { 0 })
}

pub fn Design.set_rows(edit self, rows: Rows) {
  claim @wall.rows == rows and @wall.joints == old @wall.joints
  claim @kept_drawn_tiles(old self, 0) and @kept_seams(old self, 0)

  @wall.rows = rows
  @keep_chains_and_seams(0)
}

pub fn Design.set_brackets(edit self, brackets: Brackets) {
  claim @wall.brackets == brackets and @grid() == old @grid()
  claim if (old @wall.joints).all(angle => brackets.angles.has(angle)) {
    @wall.joints == old @wall.joints
  }

  claim if brackets.angles.has(0) { bends_only_as(@wall.joints, old @wall.joints) }
  claim if old @has_no_stray_tiles() { @has_no_stray_tiles() }
  claim @data_routing == old @data_routing and @power_routing == old @power_routing
  claim @seams == old @seams

  @wall = Wall(brackets, @wall.joints, @wall.rows)
}

pub fn Design.drop_strays(edit self) {
  claim @kept_drawn_tiles(old self, 0) and @kept_seams(old self, 0)

  @keep_chains_and_seams(0)
}

fn Design.keep_chains_and_seams(edit self, added_at_left: i32) {
  grid = @grid()
  @data_routing.follow(grid, added_at_left)
  @power_routing.follow(grid, added_at_left)
  @seams = seams.shifted(@seams, grid.columns, added_at_left)
}
