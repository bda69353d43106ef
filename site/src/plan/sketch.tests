import math { tau }
import test_tabs { BrowserTab, css, open_tab }
import ../pages {
  angles, drag_on_stage, enter, figure, hint, open_small_wall, point_at_stage, saved_design, unfold,
}
import ../rules/geometry { Point }

with test_tabs

fn open_curve_tool() -> BrowserTab {
  tab = open_small_wall()
  tab.click("Draw a curve")
  tab
}

// Points on a circle of this radius, which reaches 11 m back, from right to left.
fn arc(radius: F64, degrees: F64) -> List<(F64, F64)> {
  List.filled_by(9, i => {
    angle = (degrees * (0.5 - F64(i) / 8.0)).to_radians()
    (radius * angle.sin(), 11.0 - radius + radius * angle.cos())
  })
}

test "a curve that's drawn backward becomes a wall that faces the camera, as one step" {
  tab = open_curve_tool()
  drag_on_stage(tab, arc(5.731, 80.0))
  expect figure(tab, "Tiles") == "16 × 3 = 48" and figure(tab, "Bend") == "75.0°"
  expect tab.value("Turned °") == "0.00" and hint(tab) == "Every joint is within 1 cm of the curve."
  tab.click("Undo")
  expect angles(tab) == "0.0 0.0 0.0 0.0" and tab.is_disabled("Undo")
  expect hint(tab).starts_with("Drag across the floor")
}

test "a curve that's too tight says so" {
  tab = open_curve_tool()
  drag_on_stage(tab, arc(1.5, 200.0))
  expect hint(tab).starts_with("These brackets can't make that curve.")
    and figure(tab, "Bend") == "90.0°"
}

test "the verdict gives how far the wall really is from the curve" {
  // Brackets that only lie flat give a straight wall. It stands at the mean of the places where
  // its corners should be, 0.51 m short of the arc's back, so its ends are 0.846 m outside.
  tab = open_curve_tool()
  unfold(tab, "Brackets")
  enter(tab, "Angles they offer", "0")
  drag_on_stage(tab, arc(5.731, 80.0))
  expect tab.value("Middle back m") == "10.49"
  expect hint(tab) == "These brackets can't make that curve. The wall strays by 85 cm."
}

test "a wall whose ends leave the curve isn't called a close fit" {
  // Its joints are within 20 cm of this arc, but its ends are 35 cm outside it.
  tab = open_curve_tool()
  drag_on_stage(tab, arc(2.0, 140.0))
  expect hint(tab).starts_with("These brackets can't make that curve.")
}

test "a handle reshapes the wall that's there" {
  tab = open_curve_tool()
  drag_on_stage(tab, [(-4.0, 10.0), (4.0, 10.0)])
  expect figure(tab, "Bend") == "0.0°" and tab.count(css(".guide-handle")) == 3
  drag_on_stage(tab, [(0.0, 10.0), (0.0, 11.0)])

  // That arc has a radius of 8.5 m and is 8.33 m long, so it takes 17 columns at 3.37° each.
  expect figure(tab, "Tiles") == "17 × 3 = 51" and figure(tab, "Bend") is "52.5°" | "55.0°"
}

test "wider tiles follow a curve with fewer columns, each bent further" {
  // Columns that are 1 m wide stand at 10° on this circle.
  tab = open_curve_tool()
  unfold(tab, "Tiles")
  enter(tab, "Tile width mm", "1000")
  drag_on_stage(tab, arc(5.737, 80.0))
  expect figure(tab, "Wall") == "8.00 × 1.50 m" and figure(tab, "Bend") == "70.0°"
  expect hint(tab) == "Every joint is within 1 cm of the curve."
}

test "the widest tiles may run past the ends of a curve that they fit" {
  tab = open_curve_tool()
  unfold(tab, "Tiles")
  enter(tab, "Tile width mm", "1200")
  drag_on_stage(tab, [(-3.32, 11.0), (3.32, 11.0)])
  expect figure(tab, "Wall") == "7.20 × 1.50 m"
  expect hint(tab) == "Every joint is within 1 cm of the curve."
}

test "a curve that's longer than the most columns says so" {
  tab = open_curve_tool()
  unfold(tab, "Tiles")
  enter(tab, "Tile width mm", "200")
  drag_on_stage(tab, arc(10.0, 130.0))
  expect figure(tab, "Tiles") == "113 × 3 = 339" and hint(tab).starts_with("Every joint")
  drag_on_stage(tab, arc(9.0, 170.0))
  expect figure(tab, "Tiles") == "120 × 3 = 360"
  expect hint(tab) == "That curve is longer than 120 columns, so the wall follows just its middle."
}

test "one that takes few enough once its corners are cut doesn't" {
  // It's 24.6 m long, and each corner saves 0.49 m.
  tab = open_curve_tool()
  unfold(tab, "Tiles")
  enter(tab, "Tile width mm", "200")
  drag_on_stage(tab, [(-6.0, 3.7), (-6.0, 10.0), (6.0, 10.0), (6.0, 3.7)])
  expect figure(tab, "Tiles") == "118 × 3 = 354"
  expect hint(tab).starts_with("These brackets can't make that curve.")
}

test "a click or a slip of the hand leaves the wall alone" {
  tab = open_curve_tool()
  drag_on_stage(tab, [(5.0, 5.0)])
  drag_on_stage(tab, [(5.0, 5.0), (5.6, 5.0)])
  expect tab.is_disabled("Undo")
}

test "so does a slip that goes out and comes back" {
  tab = open_curve_tool()
  drag_on_stage(tab, [(5.0, 5.0), (5.6, 5.0), (5.0, 5.0)])
  expect figure(tab, "Tiles") == "5 × 3 = 15" and tab.is_disabled("Undo")
}

test "no curve that's under two columns across replaces the wall, however far the hand went" {
  set_time_limit(2m)
  moves: List<(F64, F64)> = each(
    [(0.0, 0.0), (0.0, 0.7)],
    [(0.0, 0.0), (0.6, 0.0), (0.6, 0.6), (0.0, 0.6)],
    [(0.0, 0.0), (0.8, 0.3), (0.1, 0.5)],
    [(0.0, 0.0), (4.0, 0.0), (0.2, 0.0)],
  )

  tab = open_curve_tool()
  drag_on_stage(tab, (moves + moves).map(((x, y)) => (5.0 + x, 5.0 + y)))
  expect tab.is_disabled("Undo")
}

fn dashed(tab: BrowserTab) -> Text? { tab.attribute(css(".guide"), "points") }

test "Escape in the middle of a drag gives the sketched curve back" {
  tab = open_curve_tool()
  drag_on_stage(tab, [(-6.0, 3.0), (-6.0, 10.0), (6.0, 10.0)])
  sketched = dashed(tab)
  tab.pointer_down()
  point_at_stage(tab, 7.0, 10.0)
  tab.press("escape")
  expect dashed(tab) == sketched
}

test "the verdict on one set of brackets isn't given for the next" {
  tab = open_curve_tool()
  unfold(tab, "Brackets")
  enter(tab, "Angles they offer", "0")
  drag_on_stage(tab, arc(5.731, 80.0))
  enter(tab, "Angles they offer", "0, 5")
  expect hint(tab).starts_with("Drag across the floor")
}

test "Undo and Redo bring back each wall's own curve and verdict, whatever changed it" {
  set_time_limit(2m)
  tab = open_curve_tool()
  unfold(tab, "Brackets")
  var shown = List<(Text?, Text)>()
  for step in 0..6 {
    match step {
      0 => drag_on_stage(tab, [(-6.0, 3.0), (-6.0, 10.0), (6.0, 10.0)])
      1 => drag_on_stage(tab, [(6.0, 10.0), (7.0, 10.0), (8.0, 10.0)])
      2 => enter(tab, "Angles they offer", "-5, -2.5, 0, 2.5, 5, 7.5, 10, 45")
      3 => drag_on_stage(tab, arc(5.731, 80.0))
      4 => enter(tab, "Turned °", "10")
      else => drag_on_stage(tab, [(-8.0, 4.0), (-4.0, 5.0), (4.0, 5.0)])
    }

    expect not shown.has((dashed(tab), hint(tab)))
    shown.push((dashed(tab), hint(tab)))
  }

  for (button, expected) in [("Undo", shown[..5].reversed()), ("Redo", shown[1..].list())] {
    for earlier in expected {
      tab.click(button)
      expect (dashed(tab), hint(tab)) == earlier
    }
  }
}

test "a circle round the camera faces it, wherever it ends" {
  set_time_limit(3m)
  (way, past) = (each(1.0, -1.0), each(-0.16, 0.0, 0.16, 0.39, 1.0))
  circle = List.filled_by(37, i => {
    angle = way * (tau + past / 4.5) * F64(i) / 36.0
    (4.5 * angle.sin(), 6.0 - 4.5 * angle.cos())
  })

  tab = open_tab("/")
  tab.click("Draw a curve")
  drag_on_stage(tab, circle)
  bends = angles(tab).words().list()
  expect bends.all(bend => not bend.starts_with("-"))
  if past < 0.0 {
    expect bends.size == 55 and bends.all(bend => bend is "5.0" | "7.5")
  }

  expect tab.texts(css("#framing")) == ["The wall fills the background."]

  for corner in saved_design(tab).footprint().corners {
    expect corner.distance(Point { y: 6.0 }).is_near(4.5, 0.25)
  }
}
