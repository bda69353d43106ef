import ./footprint { Pose }
import ./helpers { places }
import ./stage { Obstacle }

// A flat wall that's 10 m wide, and 8 m ahead of the camera.
const backdrop = Footprint(List.filled(19, 0.0), 0.5, Pose { y: 10.0 })

test "the frame's right edge sees the wall's right side" {
  // At 25 mm, the edge of the frame is 8 × 12.45 / 25 = 3.984 m from the center.
  Hit { depth, surface: :face(along) } =
    Shot { focal_mm: 25 }.look(1.0, backdrop, Stage {}) else panic("it's missed")
  expect depth.is_near(8.0, 1e-9) and along.is_near(0.8984, 1e-9)
}

test "the frame passes the wall's ends below 20 mm, and its top if it's under 3.59 m" {
  expect Shot { focal_mm: 19 }.framing(backdrop, 4.0, Stage {}) == :past_end
  expect Shot { focal_mm: 20 }.framing(backdrop, 3.59, Stage {}) == :filled
  expect Shot { focal_mm: 20 }.framing(backdrop, 3.58, Stage {}) == :over_top
}

test "an obstacle only spoils the shot in front of the wall" {
  shot = Shot { focal_mm: 25 }
  expect shot.framing(backdrop, 4.0, Stage { obstacles: [Obstacle { name: "Post", x: 1, y: 9 }] })
    == :blocked
  expect shot.framing(backdrop, 4.0, Stage { obstacles: [Obstacle { name: "Post", x: 1, y: 11 }] })
    == :filled
}

test "a camera can be behind the wall, or facing away" {
  expect Shot { camera: Spot { x: 0, y: 13 } }.framing(backdrop, 4.0, Stage {}) == :behind
  expect Shot { camera: Spot { x: 0, y: 8 } }.framing(backdrop, 4.0, Stage {}) == :elsewhere
}

test "the floor in view ends at the wall, or a stage's depth ahead where it misses" {
  // At 10 mm, the frame reaches 1.245 m to each side for every meter ahead.
  outline = Shot { focal_mm: 10 }.field_of_view(backdrop, Stage {})
  expect places([outline[0], outline[100], outline[150], outline[201]])
    == "-18.675,17.000 0.000,10.000 4.980,10.000 0.000,2.000"
}

// A wide shot of a long wall that's 21 m away, with a 10 cm post this many centimeters across.
fn framing_with_post(across: Int) -> Framing {
  post = Obstacle { name: "Post", x: stage.Meters.units(across), y: 22, width: 0.1, depth: 0.1 }
  long_wall = Footprint(List.filled(119, 0.0), 0.5, Pose { y: 23.0 })
  Shot { focal_mm: 14 }.framing(long_wall, 10.0, Stage { obstacles: [post] })
}

test "a thin post spoils a wide shot from far away" { expect framing_with_post(9) == :blocked }

type Centimeters = Int where -2500 <= it <= 2500

test "a post spoils the shot just if it's in the frame" (across: Centimeters) {
  // At the post's back, the frame reaches 20.05 × 12.45 / 14 = 17.83 m to each side.
  expect framing_with_post(across) == if across.abs() - 5 <= 1783 { :blocked } else { :filled }
}
