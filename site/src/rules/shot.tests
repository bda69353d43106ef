import ./footprint { Pose }
import ./helpers { Sample, at, places }
import ./stage { Obstacle }

// A flat wall that's 10 m wide, and 8 m ahead of the camera.
const backdrop = Footprint(List.filled(19, 0.0), 0.5, Pose { y: 10.0 })

test "the frame's right edge sees the wall's right side" {
  // At 25 mm, the edge of the frame is 8 × 12.45 / 25 = 3.984 m from the center.
  Hit { depth, surface: :face(along) } =
    Shot { focal_mm: 25 }.look(1.0, backdrop, Stage {}) else panic("it's missed")
  expect depth.is_near(8.0, 1e-9) and along.is_near(0.8984, 1e-9)
}

test "the frame passes the wall's ends below 20 mm, and its top if it's under 3.59 m" {
  expect Shot { focal_mm: 19 }.framing(backdrop, 4.0, Stage {}) == :past_end
  expect Shot { focal_mm: 20 }.framing(backdrop, 3.59, Stage {}) == :filled
  expect Shot { focal_mm: 20 }.framing(backdrop, 3.58, Stage {}) == :over_top
}

test "an obstacle only spoils the shot in front of the wall" {
  shot = Shot { focal_mm: 25 }
  expect shot.framing(backdrop, 4.0, Stage { obstacles: [Obstacle { name: "Post", x: 1, y: 9 }] })
    == :blocked
  expect shot.framing(backdrop, 4.0, Stage { obstacles: [Obstacle { name: "Post", x: 1, y: 11 }] })
    == :filled
}

test "a camera can be behind the wall, or facing away" {
  expect Shot { camera: Spot { x: 0, y: 13 } }.framing(backdrop, 4.0, Stage {}) == :behind
  expect Shot { camera: Spot { x: 0, y: 8 } }.framing(backdrop, 4.0, Stage {}) == :elsewhere
}

test "the floor in view ends at the wall, or a stage's depth ahead where it misses" {
  // At 10 mm, the frame reaches 1.245 m to each side for every meter ahead.
  outline = Shot { focal_mm: 10 }.field_of_view(backdrop, Stage {})
  expect places([outline[0], outline[100], outline[150], outline[201]])
    == "-18.675,17.000 0.000,10.000 4.980,10.000 0.000,2.000"
}

// A wide shot of a long wall that's 21 m away, with a 10 cm post this many centimeters across.
fn framing_with_post(across: Int) -> Framing {
  post = Obstacle { name: "Post", x: stage.Meters.units(across), y: 22, width: 0.1, depth: 0.1 }
  long_wall = Footprint(List.filled(119, 0.0), 0.5, Pose { y: 23.0 })
  Shot { focal_mm: 14 }.framing(long_wall, 10.0, Stage { obstacles: [post] })
}

test "a thin post spoils a wide shot from far away" { expect framing_with_post(9) == :blocked }

type Centimeters = Int where -2500 <= it <= 2500

test "a post spoils the shot just if it's in the frame" (across: Centimeters) {
  // At the post's back, the frame reaches 20.05 × 12.45 / 14 = 17.83 m to each side.
  expect framing_with_post(across) == if across.abs() - 5 <= 1783 { :blocked } else { :filled }
}

// Whether two points are on opposite sides of the line through two others.
fn are_parted(a: Point, b: Point, from: Point, to: Point) -> Bool {
  (to - from).cross(a - from) * (to - from).cross(b - from) < 0.0
}

test "the actor is said to be hidden just if the wall is in the way, unless its back is seen" (
  sample: Sample,
  column: u8,
  camera_offset: (i8, i8),
  actor_offset: (i8, i8),
  focal_mm: FocalLength,
  has_post: Bool,
) {
  // Both stand within about 6 m of one of the columns, and a post may stand just ahead of the lens.
  footprint = sample.design().footprint()
  near = footprint.center(Int(column) % footprint.columns())
  spots = [camera_offset, actor_offset].map(((x, y)) => Spot.at(near + at(F64(x), F64(y)) * 0.05))
  shot = Shot { camera: spots[0], actor: spots[1], focal_mm }
  (camera, actor) = (shot.camera.point(), shot.actor.point())
  ahead = Spot.at(camera + shot.forward() * 0.3)
  post = Obstacle { name: "Post", x: ahead.x, y: ahead.y, width: 0.1, depth: 0.1 }
  remark = shot.framing(footprint, 4.0, Stage { obstacles: if has_post { [post] } else { [] } })

  // The tiles are 10 cm deep, so a line that passes nearer than 12 cm to their face may meet them.
  var clearance = F64.infinity(), is_crossed = false
  for i in 0..footprint.columns() {
    (from, to) = (footprint.corners[i], footprint.corners[i + 1])
    ends = min(camera.distance_to_segment(from, to), actor.distance_to_segment(from, to))
    if ends > 0.01 and are_parted(camera, actor, from, to) and are_parted(from, to, camera, actor) {
      is_crossed = true
    }

    for gap in [
      ends,
      from.distance_to_segment(camera, actor),
      to.distance_to_segment(camera, actor),
    ] {
      clearance = min(clearance, gap)
    }
  }

  if is_crossed {
    expect remark is :hidden_actor | :behind
  } else if clearance > 0.12 {
    expect remark != :hidden_actor
  }
}

fn framing_of(footprint: Footprint, camera: Point, actor: Point) -> Framing {
  Shot { camera: Spot.at(camera), actor: Spot.at(actor) }.framing(footprint, 4.0, Stage {})
}

test "a wall hides the actor at a joint, from against the lens, and seen edge on" {
  for camera_back in [2.0, 9.98, 10.0] {
    expect framing_of(backdrop, at(0.0, camera_back), at(0.0, 12.0)) == :hidden_actor
  }

  expect framing_of(backdrop, at(-8.0, 10.0), at(8.0, 10.0)) == :hidden_actor
}

test "it doesn't hide one who stands against its face, or beyond its end" {
  expect framing_of(backdrop, at(0.0, 6.0), at(0.0, 10.0)) == :filled
  expect framing_of(backdrop, at(5.01, 2.0), at(5.01, 12.0)) == :past_end
  expect framing_of(backdrop, at(4.99, 2.0), at(4.99, 12.0)) == :hidden_actor
}
