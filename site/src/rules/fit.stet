// Finds a wall that follows a curve. It only proposes angles, and `Wall.new` has the last word.
import ./brackets { Angle, Brackets, degrees }
import ./corners { rounded }
import ./curve
import ./footprint { Footprint, Pose }
import ./geometry { Point, toward }
import ./wall { max_columns }

const most_passes = 8
const settling_passes = 60

// An uneven curve shows as facets on camera. So a change of 1° from one joint to the next costs as
// much as a corner that's 1 cm from the curve.
const unevenness_cost = 0.0001

// Where a curve bends by fewer degrees than this at a joint, it's straight.
const slightest_bend = 0.01

pub data Fit { joints: List<Angle>, pose: Pose }

// The wall has the whole number of columns that's nearest to the curve's length, once its sharp
// corners are cut.
pub fn fit(drawn: [Point], brackets: Brackets, width: F64) -> Fit {
  require drawn.size >= 2

  path = rounded(drawn, brackets, width)
  targets = targets_along(path, width)
  bends = rounded_off(bends_along(targets), brackets)
  uncut = bends_along(targets_along(drawn, width))
  straights = if brackets.angles.has(0) { straight_columns(uncut, bends) } else { List<Int>() }
  goal = Goal { targets, bends, straights, brackets, width }

  var joints = goal.first_guess()
  for _ in 0..most_passes {
    if not goal.improve(edit joints) { break }
  }

  has_cut_straights = path != drawn and not straights.is_empty()
  Fit { joints, pose: if has_cut_straights { goal.settle(joints) } else { goal.place(joints).0 } }
}

fn targets_along(path: [Point], width: F64) -> List<Point> {
  length = curve.length(path)
  columns = (length / width).round().to_int_clamped(1, max_columns)
  curve.stations(path, (length - F64(columns) * width) / 2.0, width, columns + 1)
}

// The degrees by which a line through these corners bends at each joint.
fn bends_along(corners: [Point]) -> List<F64> {
  List.filled_by(corners.size - 2, joint => {
    (before, corner, after) = (corners[joint], corners[joint + 1], corners[joint + 2])
    (after - corner).angle_to(corner - before).to_degrees()
  })
}

// Hands whatever is too sharp for the brackets to the nearest joints that have room, half each way.
fn rounded_off(wanted: [F64], brackets: Brackets) -> List<F64> {
  (least, most) = (degrees(brackets.most_convex()), degrees(brackets.most_concave()))
  var bends = wanted.map(bend => bend.clamp(least, most))
  rightward = List.filled_by(wanted.size, joint => joint)
  for way in [rightward.reversed(), rightward] {
    var owed = 0.0
    for joint in way {
      owed += (wanted[joint] - wanted[joint].clamp(least, most)) / 2.0
      bend = (bends[joint] + owed).clamp(least, most)
      owed -= bend - bends[joint]
      bends[joint] = bend
    }
  }

  bends
}

// The columns that stand on a straight. A corner may take up every joint of a short straight at the
// end of the wall, but the end column still counts. `uncut` has the bends as they were drawn.
fn straight_columns(uncut: [F64], bends: [F64]) -> List<Int> {
  if bends.is_empty() or uncut.is_empty() { return [] }
  List.filled_by(bends.size + 1, column => column).filter(column => {
    bend = if column == 0 { uncut[0] } else { bends.get(column) else uncut[uncut.size - 1] }
    bend.abs() < slightest_bend
  })
}

// `targets` are where the columns' corners would be if they could bend to any angle, and `bends`
// are the curve's own, once its sharp corners are rounded off. `straights` are the columns that
// stand on its straights, if the brackets can lie flat.
data Goal {
  targets: List<Point>,
  bends: List<F64>,
  straights: List<Int>,
  brackets: Brackets,
  width: F64,
}

// Whether a joint would bend a way that the curve doesn't, when a flatter stop would do. That can
// bring the wall nearer to a sharp corner, but only by putting waves in the straights beside it.
fn Goal.goes_against(self, joint: Int, angle: Angle) -> Bool {
  (angle > 0 and @bends[joint] < slightest_bend and @brackets.step(angle, -1) >= 0)
    or (angle < 0 and @bends[joint] > -slightest_bend and @brackets.step(angle, 1) <= 0)
}

// How far the wall turns from each column on a straight to the next, in tenths of a degree.
fn Goal.turns(self, joints: [Angle]) -> List<Int> {
  List.filled_by(
    max(@straights.size - 1, 0),
    i => joints[@straights[i]..@straights[i + 1]].sum(angle => angle.units),
  )
}

// Works outward from the middle, and makes up at each joint for what the last one fell short by. It
// starts on a straight if there is one, since each half of a split corner could fall short.
fn Goal.first_guess(self) -> List<Angle> {
  count = @targets.size - 2
  middle = @straights.min_by(column => (column - count / 2).abs()) else (count / 2)
  var joints = List.filled(count, @brackets.nearest(0))
  for side in [
    List.filled_by(middle, i => i).reversed(),
    List.filled_by(count - middle, i => middle + i),
  ] {
    var owed = 0.0
    for joint in side {
      owed += @bends[joint]
      joints[joint] = @brackets.nearest_to_degrees(owed)
      if @brackets.angles.has(0) and @goes_against(joint, joints[joint]) { joints[joint] = 0 }
      owed -= degrees(joints[joint])
    }
  }

  joints
}

// Tries each joint a stop further each way, both alone and with the next one giving a stop back.
// Returns whether that helped enough to be worth another pass.
fn Goal.improve(self, edit joints: List<Angle>) -> Bool {
  (first_cost, turns) = (@cost(joints), @turns(joints))
  var least_cost = first_cost
  for joint in 0..joints.size {
    for (stops, given_back) in [(1, 0), (-1, 0), (1, -1), (-1, 1)] {
      var tried = copy joints
      tried[joint] = @brackets.step(tried[joint], i32(stops))
      if edit tried.get(joint + 1) is some(next) { next = @brackets.step(next, i32(given_back)) }
      if tried == joints or @goes_against(joint, tried[joint]) { continue }
      if tried.get(joint + 1) is some(next) and @goes_against(joint + 1, next) { continue }

      // Turning a corner too far can bring the wall nearer, but it isn't what was drawn.
      if @turns(tried) != turns { continue }
      cost = @cost(tried)
      if cost < least_cost { (joints, least_cost) = (tried, cost) }
    }
  }

  least_cost < 0.95 * first_cost
}

fn Goal.cost(self, joints: [Angle]) -> F64 {
  var cost = @place(joints).1
  for i in 1..joints.size {
    cost += unevenness_cost * (degrees(joints[i]) - degrees(joints[i - 1])).powi(2)
  }

  cost
}

fn Goal.corners(self, joints: [Angle], pose: Pose) -> List<Point> {
  Footprint(joints.map(angle => degrees(angle)), @width, pose).corners
}

fn Goal.place(self, joints: [Angle]) -> (Pose, F64) { align(@corners(joints, Pose {}), @targets) }

// Whole columns seldom make a corner of just the right length, and `place` would twist the wall to
// share that out. This lets each column slide along the curve instead, by up to half its width.
fn Goal.settle(self, joints: [Angle]) -> Pose {
  unplaced = @corners(joints, Pose {})
  var pose = @place(joints).0
  for _ in 0..settling_passes {
    corners = @corners(joints, pose)
    slid = List.filled_by(@targets.size, i => {
      way = toward((@targets[min(i + 1, @targets.size - 1)] - @targets[max(i - 1, 0)]).angle())
      @targets[i] + way * way.dot(corners[i] - @targets[i]).clamp(-@width / 2.0, @width / 2.0)
    })

    pose = align(unplaced, slid).0
  }

  pose
}

// The pose that brings these corners nearest to the targets, and the sum of the squared distances
// that are left.
fn align(corners: [Point], targets: [Point]) -> (Pose, F64) {
  (middle, target_middle) = (mean(corners), mean(targets))
  var agreement = Point {}, spread = 0.0
  for i, corner in corners {
    (from, to) = (corner - middle, targets[i] - target_middle)
    agreement += Point { x: from.dot(to), y: from.cross(to) }
    spread += from.dot(from) + to.dot(to)
  }

  turn = agreement.angle()
  (
    Pose.at(target_middle - middle.rotated(turn), turn.to_degrees()),
    spread - 2.0 * agreement.length(),
  )
}

fn mean(points: [Point]) -> Point {
  var total = Point {}
  for point in points { total += point }
  total * (1.0 / F64(points.size))
}
