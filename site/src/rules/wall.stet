// The wall's tiles and joints. Columns are counted from the left as the camera sees them, and joint
// 0 is between columns 0 and 1.
import json { Json }
import ./brackets { Angle, Brackets }

pub const max_columns = 120
pub const max_rows = 20

pub type Columns = Int where 1 <= it <= max_columns, "Use from 1 to 120 columns."
pub type Rows = Int where 1 <= it <= max_rows, "Use from 1 to 20 rows."
pub type End = left | right

pub type Wall { pub readonly brackets: Brackets, pub readonly joints: List<Angle>, pub rows: Rows }
  where joints.size < max_columns
  // Every joint uses an angle that the brackets really offer.
  claim every angle in @joints { @brackets.angles.has(angle) }

pub Wall is Json

// A wall whose joints are as near to `wanted` as the brackets allow. What one joint gains or loses
// by rounding is made up at the next, so the wall as a whole keeps its shape. But if the brackets
// can lie flat, that's only done at joints that are bent, and never by reversing one.
pub fn Wall.new(take brackets: Brackets, wanted: [Angle], rows: Rows) -> Wall {
  require wanted.size < max_columns
  claim result.brackets == brackets and result.rows == rows and result.joints.size == wanted.size
  claim if wanted.all(angle => brackets.angles.has(angle)) { result.joints == wanted }
  claim if brackets.angles.has(0) { bends_only_as(result.joints, wanted) }

  (least, most) = (brackets.most_convex().units, brackets.most_concave().units)
  var joints = List<Angle>(), owed = 0
  for at, angle in wanted {
    invariant if wanted.all(it => brackets.angles.has(it)) { owed == 0 and joints == wanted[..at] }

    // A bend that's beyond the brackets isn't made up, since that would bend the flat parts too.
    goal = angle.units.clamp(least, most) + owed
    nearest = brackets.nearest(i32(goal))
    keeps_its_way = (nearest > 0 and angle > 0) or (nearest < 0 and angle < 0)
    joint: Angle = if keeps_its_way or not brackets.angles.has(0) { nearest } else { 0 }
    owed = goal - joint.units
    joints.push(joint)
  }

  Wall { brackets, joints, rows }
}

// No joint that was flat is bent, and none that was bent goes the other way.
pub spec fn bends_only_as(joints: [Angle], before: [Angle]) -> Bool {
  joints.size == before.size and every i, angle in joints {
    (angle <= 0 or before[i] > 0) and (angle >= 0 or before[i] < 0)
  }
}

pub fn Wall.columns(self) -> Columns { @joints.size + 1 }

// How far the wall turns from one end to the other, in degrees.
pub fn Wall.total_bend(self) -> F64 { F64(@joints.sum(angle => angle.units)) / 10.0 }

// Does nothing unless there's such a joint and the brackets offer the angle.
pub fn Wall.bend(edit self, joint: Int, angle: Angle) {
  spec is_allowed = 0 <= joint < old @joints.size and old @brackets.angles.has(angle)
  claim identical(self, Wall { ..old self, joints: @joints }) and @joints.size == old @joints.size
  claim every i in 0..@joints.size {
    @joints[i] == if is_allowed and i == joint { angle } else { (old @joints)[i] }
  }

  if 0 <= joint < @joints.size and @brackets.angles.has(angle) { @joints[joint] = angle }
}

pub fn Wall.bend_all(edit self, angle: Angle) {
  claim identical(self, Wall { ..old self, joints: @joints }) and @joints.size == old @joints.size
  claim if @brackets.angles.has(angle) {
    every joint in @joints { joint == angle }
  } else {
    @joints == old @joints
  }

  if @brackets.angles.has(angle) { @joints = List.filled(@joints.size, angle) }
}

// The new column carries on the curve at that end. Returns false if the wall is full.
pub fn Wall.add_column(edit self, end: End) -> Bool {
  claim result == (old @columns() < max_columns)
  claim @brackets == old @brackets and @rows == old @rows
  claim @columns() == old @columns() + if result { 1 } else { 0 }

  // The joints that were there keep their angles.
  claim if not result { identical(self, old self) }
  claim if result {
    (if end == :left { @joints[1..] } else { @joints[..@joints.size - 1] }) == old @joints
  }

  if @columns() == max_columns { return false }
  flattest = @brackets.nearest(0)
  match end {
    :left => @joints.insert(0, @joints.first() else flattest)
    :right => @joints.push(@joints.last() else flattest)
  }

  true
}

// Returns false if there's only one column.
pub fn Wall.remove_column(edit self, end: End) -> Bool {
  claim result == (old @columns() > 1)
  claim @brackets == old @brackets and @rows == old @rows
  claim @columns() == old @columns() - if result { 1 } else { 0 }

  // The joints that are left keep their angles.
  claim if not result { identical(self, old self) }
  claim if result {
    @joints == if end == :left { (old @joints)[1..] } else { (old @joints)[..@joints.size] }
  }

  if @joints.is_empty() { return false }
  @joints.remove(if end == :left { 0 } else { @joints.size - 1 })
  true
}
