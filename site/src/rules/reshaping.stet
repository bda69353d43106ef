// Every way to change a design's columns, rows or brackets. Each keeps the hand-drawn chains and
// the typed seams with their tiles.
part of design

import ./brackets { Brackets }
import ./fit { fit }
import ./geometry { Point }
import ./seams { are_tidy, have_followed }
import ./wall { Columns, End, Rows, bends_only_as, max_columns }

pub spec fn Design.has_no_stray_tiles(self) -> Bool {
  @data_routing.is_within(@grid()) and @power_routing.is_within(@grid())
}

spec fn Design.kept_drawn_tiles(self, before: Design, added_at_left: i32) -> Bool {
  @data_routing.has_followed(before.data_routing, @grid(), added_at_left)
    and @power_routing.has_followed(before.power_routing, @grid(), added_at_left)
}

pub spec fn Design.kept_seams(self, before: Design, added_at_left: Int) -> Bool {
  have_followed(@seams, before.seams, @wall.columns(), added_at_left)
    and are_tidy(@seams, @wall.columns())
}

// The columns that are already standing don't move, here or in `remove_column`. Without an `angle`,
// the new one carries on the curve.
pub fn Design.add_column(edit self, end: End, angle: Angle? = none) {
  claim if old @wall.columns() == max_columns {
    identical(self, old self)
  } else {
    @wall.columns() == old @wall.columns() + 1
      and @kept_drawn_tiles(old self, if end == :left { 1 } else { 0 })
      and @kept_seams(old self, if end == :left { 1 } else { 0 })
  }

  // It's only the new joint that takes the angle.
  claim if old @wall.columns() < max_columns {
    (if end == :left { @wall.joints[1..] } else { @wall.joints[..@wall.joints.size - 1] })
      == old @wall.joints
  }

  before = @footprint()
  if not @wall.add_column(end) { return }
  if angle is some(bend) {
    @wall.bend(if end == :left { 0 } else { @wall.joints.size - 1 }, bend)
  }

  added_at_left = if end == :left { 1 } else { 0 }
  @pose = @footprint_at(Pose {}).pose_onto(added_at_left, before, 0)
  @keep_chains_and_seams(i32(added_at_left))
}

pub fn Design.remove_column(edit self, end: End) {
  claim if old @wall.columns() == 1 {
    identical(self, old self)
  } else {
    @wall.columns() == old @wall.columns() - 1
      and @kept_drawn_tiles(old self, if end == :left { -1 } else { 0 })
      and @kept_seams(old self, if end == :left { -1 } else { 0 })
  }

  claim if old @wall.columns() > 1 {
    @wall.joints
      == if end == :left {
        (old @wall.joints)[1..]
      } else {
        (old @wall.joints)[..@wall.joints.size]
      }
  }

  before = @footprint()
  if not @wall.remove_column(end) { return }
  removed_at_left = if end == :left { 1 } else { 0 }
  @pose = @footprint_at(Pose {}).pose_onto(0, before, removed_at_left)
  @keep_chains_and_seams(i32(-removed_at_left))
}

// Takes columns away or sets new ones down, to bring one end of the wall to a point.
pub fn Design.reach(edit self, end: End, target: Point) {
  claim if old @has_no_stray_tiles() { @has_no_stray_tiles() }

  // The seams that are left haven't moved from the other end.
  claim every seam in @seams {
    added_at_left = if end == :left { @wall.columns() - old @wall.columns() } else { 0 }
    seams.has_seam_at(old @seams, seam - added_at_left)
  }

  width = @equipment.tile.width()
  while @wall.columns() > 1 {
    (corner, outward) = @footprint().tip(end)
    if target.distance(corner - outward * width) >= target.distance(corner) { break }
    @remove_column(end)
  }

  while @wall.columns() < max_columns {
    (corner, outward) = @footprint().tip(end)
    offset = target - corner
    if offset.dot(outward) < width / 2.0 { break }

    // This is the bend of an arc that leaves the end smoothly and passes through the target.
    to_left = (2.0 * width * outward.cross(offset) / offset.dot(offset)).to_degrees()
    @add_column(
      end,
      angle: @wall.brackets.nearest_to_degrees(if end == :left { to_left } else { -to_left }),
    )
  }
}

// Grows or shrinks the wall at each end in turn, so that going back undoes it.
pub fn Design.set_columns(edit self, columns: Columns) {
  claim @wall.columns() == columns and @wall.rows == old @wall.rows
  claim if old @has_no_stray_tiles() { @has_no_stray_tiles() }
  claim if old are_tidy(@seams, @wall.columns()) {
    @kept_seams(old self, columns / 2 - old @wall.columns() / 2)
  }

  while @wall.columns() < columns {
    invariant old @wall.columns() <= @wall.columns() <= max(columns, old @wall.columns())
    invariant if old are_tidy(@seams, @wall.columns()) {
      @kept_seams(old self, @wall.columns() / 2 - old @wall.columns() / 2)
    }

    @add_column(if @wall.columns() % 2 == 0 { :right } else { :left })
  }

  while @wall.columns() > columns {
    invariant if old are_tidy(@seams, @wall.columns()) {
      @kept_seams(old self, @wall.columns() / 2 - old @wall.columns() / 2)
    }

    @remove_column(if @wall.columns() % 2 == 0 { :left } else { :right })
  }
}

// Rebuilds the wall along a path, as nearly as the brackets allow. Any columns that it gains or
// loses are counted at `moved_end`, so the drawn chains and typed seams keep their distance from
// the other.
pub fn Design.follow_curve(edit self, path: [Point], moved_end: End = :right) {
  claim @wall.brackets == old @wall.brackets and @wall.rows == old @wall.rows
  claim @kept_drawn_tiles(
    old self,
    if moved_end == :left { i32(@wall.columns() - old @wall.columns()) } else { 0 },
  )

  claim @kept_seams(
    old self,
    if moved_end == :left { @wall.columns() - old @wall.columns() } else { 0 },
  )

  found = fit(path, @wall.brackets, @equipment.tile.width())
  added = found.joints.size - @wall.joints.size
  @wall = Wall(@wall.brackets, found.joints, @wall.rows)
  @pose = found.pose
  @keep_chains_and_seams(if moved_end == :left { i32(added) } else { 0 })
}

pub fn Design.set_rows(edit self, rows: Rows) {
  claim @wall.rows == rows and @wall.joints == old @wall.joints
  claim @kept_drawn_tiles(old self, 0) and @kept_seams(old self, 0)

  @wall.rows = rows
  @keep_chains_and_seams(0)
}

pub fn Design.set_brackets(edit self, brackets: Brackets) {
  claim @wall.brackets == brackets and @grid() == old @grid()
  claim if (old @wall.joints).all(angle => brackets.angles.has(angle)) {
    @wall.joints == old @wall.joints
  }

  claim if brackets.angles.has(0) { bends_only_as(@wall.joints, old @wall.joints) }
  claim if old @has_no_stray_tiles() { @has_no_stray_tiles() }
  claim @data_routing == old @data_routing and @power_routing == old @power_routing
  claim @seams == old @seams

  @wall = Wall(brackets, @wall.joints, @wall.rows)
}

// A design that was edited by hand may have drawn tiles outside its wall, or untidy seams.
pub fn Design.drop_strays(edit self) {
  claim @kept_drawn_tiles(old self, 0) and @kept_seams(old self, 0)

  @keep_chains_and_seams(0)
}

fn Design.keep_chains_and_seams(edit self, added_at_left: i32) {
  grid = @grid()
  @data_routing.keep_on_tiles(grid, added_at_left)
  @power_routing.keep_on_tiles(grid, added_at_left)
  @seams = seams.shifted(@seams, grid.columns, added_at_left)
}
