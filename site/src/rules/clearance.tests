import ./footprint { Pose }
import ./stage { Obstacle }

// Five flat columns from x = −1.25 to 1.25, with supports behind the first, third and fifth.
const flat = [0.0, 0.0, 0.0, 0.0]

fn report(
  bends: [F64],
  pose: Pose,
  stage: Stage = Stage {},
  height: F64 = 4.0,
  rigging: Rigging = Rigging {},
) -> List<Text> {
  found = problems(areas(Footprint(bends, 0.5, pose), rigging), height, rigging, stage)
  found.map(problem => "{problem.check.name}: {problem.text}")
}

fn with_post(x: stage.Offset, y: stage.Offset) -> Stage {
  Stage { obstacles: [Obstacle { name: "Post", x, y, width: 0.1, depth: 0.1 }] }
}

test "the feet and the walkway take 2.05 m, which may reach the back of the stage exactly" {
  expect report(flat, Pose { y: 12.95 }) == []
  expect report(flat, Pose { y: 12.96 }) == ["service: The stage ends too soon at columns 1–5."]
  expect report(flat, Pose { y: 13.76 }) == [
    "supports: The stage ends too soon at columns 1, 3, 5.",
    "service: The stage ends too soon at columns 1–5.",
  ]
}

test "a wall that fits exactly passes, and a centimeter more fails" {
  snug = Stage { width: 2.5, depth: 2.05, height: 4 }
  rigging = Rigging { foot_depth: 1, walkway: 1.05 }
  expect report(flat, Pose {}, snug, rigging: rigging) == []
  expect report(flat, Pose {}, snug, height: 4.01, rigging: rigging) == [
    "headroom: The wall is 4.01 m tall, and the stage has 4.00 m.",
    "supports: A wall this tall needs feet at least 1.01 m deep.",
  ]
  expect report(flat, Pose {}, snug, rigging: Rigging { foot_depth: 0.99 })
    == ["supports: A wall this tall needs feet at least 1.00 m deep."]
}

test "a wall can run off any side of the stage" {
  expect report(flat, Pose { x: 9.8, y: 5.0 }).has("tiles: The stage ends too soon at column 5.")
  expect report(flat, Pose { x: -9.8, y: 5.0 }).has("tiles: The stage ends too soon at column 1.")
  expect report(flat, Pose { y: -0.01 }) == ["tiles: The stage ends too soon at columns 1–5."]
}

test "an obstacle only blocks what it stands in" {
  pose = Pose { y: 5.0 }
  expect report(flat, pose, with_post(0, 4.9)) == []
  expect report(flat, pose, with_post(0.5, 5)) == ["tiles: Post is in the way at column 4."]
  expect report(flat, pose, with_post(0.5, 6)) == ["service: Post is in the way at column 4."]
  expect report(flat, pose, with_post(1, 6))
    == ["supports: Post is in the way at column 5.", "service: Post is in the way at column 5."]
  expect report(flat, pose, with_post(0, 7.1)) == []
}

test "the wedge behind a concave joint is service space too" {
  expect report([40.0], Pose { y: 5.0 }, with_post(0, 6.9))
    == ["service: Post is in the way at columns 1–2."]
}

test "a taller wall needs headroom, and deeper feet" {
  expect report(flat, Pose { y: 5.0 }, height: 5.0) == []
  expect report(flat, Pose { y: 5.0 }, height: 7.5) == [
    "headroom: The wall is 7.50 m tall, and the stage has 7.00 m.",
    "supports: A wall this tall needs feet at least 1.88 m deep.",
  ]
}

test "a wall can close into a ring, but can't go on round" {
  expect report(List.filled(35, 10.0), Pose { y: 10.0 }) == []
  expect report(List.filled(36, 10.0), Pose { y: 10.0 })
    .has("tiles: The wall crosses itself at columns 1, 37.")
}

test "a gentle convex curve leaves room behind it, and a tight one doesn't" {
  expect report(List.filled(10, -5.0), Pose { y: 5.0 }) == []
  tight = report([-30.0, -30.0], Pose { y: 5.0 })
  expect tight.has("supports: Supports collide at columns 1, 3.")

  // Even an end column's strip closes 0.5 / tan 15° = 1.87 m back, which is short of 2.05 m.
  expect tight.has("service: The bend pinches it shut at columns 1–3.")
}

test "a wall that doubles back stands in its own service space" {
  hairpin = flat.list() + [-45.0, -45.0, -45.0, -45.0] + flat.list()
  found = report(hairpin, Pose { y: 5.0 }, rigging: Rigging { foot_depth: 1.25 })
  expect found.any(
    text => text.starts_with("service: Another part of the wall is in the way at columns 1–")
  )
  expect found.any(text => text.starts_with("supports: The wall is in the way at columns 1, 3"))
}

// Two flat legs of five columns that stand back to back, 1.41 m apart plus 0.5 m for each column
// `across` the end. The supports of one reach into the other's walkway if that's under 3.3 m.
fn is_first_column_blocked(across: Int) -> Bool {
  corner: List<F64> = [-45.0, 0.0, -45.0]
  bends = flat.list() + corner + List.filled(across - 1, 0.0) + corner + flat.list()
  report(bends, Pose { y: 8.0 })
    .any(text => text.starts_with("service: Another part of the wall is in the way at columns 1"))
}

test "the other leg's supports block a walkway that its tiles are well clear of" {
  expect is_first_column_blocked(3) and not is_first_column_blocked(4)
}
