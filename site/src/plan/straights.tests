// Sketches the everyday shapes of a stage on the example, and reads back the joints.
import json
import math { pi }
import test_tabs { BrowserTab, css, open_tab }
import ../pages { angles, drag_on_stage, hint, saved_design }
import ../rules/curve
import ../rules/design { Design }
import ../rules/geometry { Point, toward }
import ../rules/helpers { at, circling, flat_stretches, shaken, traced }
import ./lens { Lens }

with test_tabs

const l_shape = [at(-6.0, 3.0), at(-6.0, 10.0), at(6.0, 10.0)]

fn sketched(stroke: [Point]) -> BrowserTab {
  tab = open_tab("/")
  tab.click("Draw a curve")
  drag_on_stage(tab, stroke.map(point => (point.x, point.y)))
  tab
}

fn joints(tab: BrowserTab) -> List<F64> {
  angles(tab).words().list().map(angle => angle.to_float() else panic("a slot has an angle"))
}

fn built_corners(tab: BrowserTab) -> List<Point> { saved_design(tab).footprint().corners }

fn dashed_curve(tab: BrowserTab) -> List<Point> {
  drawn = tab.attribute(css(".guide"), "points") else panic("the curve is drawn")
  numbers = drawn.replace(",", " ").words().list().filter_map(number => number.to_float())
  numbers.chunks(2).map(pair => Lens(Design.example().stage).to_stage(at(pair[0], pair[1])))
}

// The centimeters that the verdict gives.
fn reported(tab: BrowserTab) -> F64 {
  hint(tab).words().list().filter_map(word => word.to_float())[0]
}

// The wall is flat apart from `count` concave corners, each of which turns by these degrees.
fn expect_corners(tab: BrowserTab, count: Int, degrees: F64, most_joints: Int) {
  var corners = List<List<F64>>(), previous = 0.0
  for angle in joints(tab) {
    if angle != 0.0 and previous == 0.0 { corners.push([]) }
    if angle != 0.0 { corners[corners.size - 1].push(angle) }
    previous = angle
  }

  expect corners.size == count
  for corner in corners {
    expect corner.size <= most_joints and corner.all(angle => angle > 0.0)
    expect corner.sum().is_near(degrees, 2.5)
  }
}

// Each flat stretch is this near to its own side of the shape, and within 0.5° of its direction.
fn expect_standing_on(tab: BrowserTab, shape: [Point], tolerance: F64) {
  stretches = flat_stretches(joints(tab), built_corners(tab))
  expect stretches.size == shape.size - 1
  for side, (from, to) in stretches {
    (start, way) = (shape[side], toward((shape[side + 1] - shape[side]).angle()))
    expect max(way.cross(from - start).abs(), way.cross(to - start).abs()) <= tolerance
    expect way.angle_to(to - from).to_degrees().abs() <= 0.5
  }
}

test "an L is two flat walls and a corner, whichever way it's drawn" {
  set_time_limit(2m)
  tab = sketched(each(traced(l_shape), traced(l_shape).reversed()))
  expect_corners(tab, 1, 90.0, 11)
}

test "an L stands on the lines that were drawn, and still does when its end is pulled out" {
  set_time_limit(2m)
  tab = sketched(each(traced(l_shape), traced(l_shape).reversed()))
  columns = joints(tab).size + 1
  expect columns is 35 | 36
  expect_standing_on(tab, l_shape, 0.1)
  drag_on_stage(tab, [(6.0, 10.0), (6.5, 10.0), (7.0, 10.0)])
  expect joints(tab).size + 1 == columns + 2
  expect_standing_on(tab, l_shape, 0.1)
}

test "a U stands on the lines that were drawn, and ends where they do" {
  set_time_limit(2m)
  shape = l_shape[..] + [at(6.0, 3.0)]
  tab = sketched(traced(shape))
  corners = built_corners(tab)
  expect 46 <= corners.size - 1 <= 49
  expect_standing_on(tab, shape, 0.15)
  expect corners[0].distance(shape[0]) <= 0.3
    and corners[corners.size - 1].distance(shape[3]) <= 0.3
}

test "a U is three flat walls, and the page says how far they are from the dashed curve" {
  set_time_limit(2m)
  shape = l_shape[..] + [at(6.0, 3.0)]
  tab = sketched(traced(shape))
  expect_corners(tab, 2, 90.0, 11)

  (dashed, corners) = (dashed_curve(tab), built_corners(tab))
  expect curve.stray(traced(dashed), shape) < 0.02 and curve.stray(shape, dashed) < 0.02
  expect reported(tab).is_near(curve.stray(corners, dashed) * 100.0 + 0.5, 1.0)
}

test "the distance that a wall is said to stray is that of its furthest corner" {
  set_time_limit(2m)
  hook = [at(-6.0, 9.0), at(-6.0, 10.0), at(6.0, 10.0)][..].list()
  tab = sketched(
    each(
      hook,
      hook.map(point => at(-point.x, point.y)),
      traced(circling(at(0.0, 8.0), 1.0, 180.0, 0.0)),
    )
  )

  expect reported(tab)
    .is_near(curve.stray(built_corners(tab), dashed_curve(tab)) * 100.0 + 0.5, 1.0)
}

test "a back wall with wings is three flat walls" {
  set_time_limit(2m)
  tab = sketched(traced([at(-8.0, 6.0), at(-4.0, 10.0), at(4.0, 10.0), at(8.0, 6.0)]))
  expect_corners(tab, 2, 45.0, 7)
}

test "a U with round corners bends only there" {
  set_time_limit(2m)
  left = circling(at(-3.0, 6.0), 4.0, 180.0, 90.0)
  right = circling(at(3.0, 6.0), 4.0, 90.0, 0.0)
  tab = sketched(traced([at(-7.0, 2.0)][..] + left + right + [at(7.0, 2.0)]))
  (bends, corners) = (joints(tab), built_corners(tab))
  expect bends.all(angle => angle >= 0.0) and bends.sum().is_near(180.0, 5.0)
  for joint, angle in bends {
    place = [corners[joint + 1]]
    if min(curve.stray(place, left), curve.stray(place, right)) > 1.0 { expect angle == 0.0 }
  }
}

test "a shaky L is still two flat walls and a corner" {
  set_time_limit(2m)
  expect_corners(sketched(shaken(traced(l_shape), 1)), 1, 90.0, 11)
}

test "a handle lengthens an L and leaves it flat, even after a reload" {
  set_time_limit(2m)
  tab = sketched(traced(l_shape))
  before = joints(tab).size
  if each(false, true) {
    tab.reload()
    tab.click("Draw a curve")
  }

  end = dashed_curve(tab).last() else panic("the curve has an end")
  drag_on_stage(tab, [(end.x, end.y), (end.x + 0.5, end.y), (end.x + 1.0, end.y)])
  expect joints(tab).size == before + 2
  expect_corners(tab, 1, 90.0, 11)
}

test "a gentle arc isn't flattened" {
  set_time_limit(2m)
  (center, half) = (at(0.0, -19.0), (8.0 / 30.0).to_degrees())
  tab = sketched(traced(circling(center, 30.0, 90.0 + half, 90.0 - half)))
  corners = built_corners(tab)
  expect corners.size == 33 and joints(tab).all(angle => angle >= 0.0)
  expect corners[1..32].all(corner => corner.distance(center).is_near(30.0, 0.03))
}

test "an S still bends both ways" {
  set_time_limit(2m)
  wave = List.filled_by(161, i => at(F64(i) / 10.0 - 8.0, 9.0 + 0.9 * (F64(i) * pi / 80.0).sin()))
  tab = sketched(traced(wave))
  bends = joints(tab)
  (left, right) = (bends[..bends.size / 3], bends[bends.size - bends.size / 3..])
  expect left.all(angle => angle >= 0.0) and left.sum() > 0.0
  expect right.all(angle => angle <= 0.0) and right.sum() < 0.0
  expect [1, 2, 3].any(cm => hint(tab) == "Every joint is within {cm} cm of the curve.")
}
