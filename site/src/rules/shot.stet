// What a camera on the stage would see. It's held level, and always points at the actor.
import json { Json }
import ./footprint { Footprint }
import ./geometry { Point, slack, toward }
import ./stage { Offset, Stage, meters, to_offset }
import ./supports { tile_depth }

// The camera has a Super 35 sensor, and frames for widescreen.
const sensor_width_mm = 24.9
pub const frame_ratio = 2.39
pub const lens_height = 1.5

// Anything nearer than this is out of the picture.
pub const nearest_depth = 0.05

pub type FocalLength = Int where 10 <= it <= 100

pub data Spot { x: Offset, y: Offset }
pub Spot is Json

pub fn Spot.at(point: Point) -> Spot { Spot { x: to_offset(point.x), y: to_offset(point.y) } }
pub fn Spot.point(self) -> Point { Point { x: meters(@x), y: meters(@y) } }

pub data Shot {
  camera: Spot = Spot { x: 0, y: 2 },
  actor: Spot = Spot { x: 0, y: 6.5 },
  focal_mm: FocalLength = 18,
}

pub Shot is Json

pub fn Shot.actor_depth(self) -> F64 { @camera.point().distance(@actor.point()) }

pub fn Shot.forward(self) -> Point {
  if @camera == @actor {
    Point { y: 1.0 }
  } else {
    toward((@actor.point() - @camera.point()).angle())
  }
}

// How far the frame reaches to each side, a meter ahead of the camera.
pub fn Shot.half_width(self) -> F64 { sensor_width_mm / 2.0 / F64(@focal_mm) }

// The line of sight at `across`, which is −1 at the frame's left edge and 1 at its right. Each
// length of it goes a meter further ahead.
pub fn Shot.ray(self, across: F64) -> Point {
  @forward() - @forward().to_left() * (across * @half_width())
}

// The `across` at which a point would be seen, if that's in the frame.
fn Shot.place_in_frame(self, point: Point) -> F64? {
  offset = point - @camera.point()
  (aside, reach) = (offset.cross(@forward()), offset.dot(@forward()) * @half_width())
  if aside.abs() < reach { aside / reach } else { none }
}

// `face` has how far along the wall it is, from 0 at the left end to 1 at the right.
pub type Surface = face(F64) | back | obstacle

pub data Hit { depth: F64, surface: Surface }

// The first thing that's seen at `across`.
pub fn Shot.look(self, across: F64, footprint: Footprint, stage: Stage) -> Hit? {
  (eye, ray) = (@camera.point(), @ray(across))
  var hits = List<Hit>()
  for column in 0..footprint.columns() {
    (from, to) = (footprint.corners[column], footprint.corners[column + 1])
    (depth, share) = crossing(eye, ray, from, to) else continue
    along = (F64(column) + share) / F64(footprint.columns())
    hits.push(Hit {
      depth,
      surface: if (to - from).cross(ray) > 0.0 { :face(along) } else { :back },
    })
  }

  for obstacle in stage.obstacles {
    corners = obstacle.shape().corners
    for i, corner in corners {
      (depth, _) = crossing(eye, ray, corner, corners[(i + 1) % 4]) else continue
      hits.push(Hit { depth, surface: :obstacle })
    }
  }

  hits.min_by(hit => hit.depth)
}

// The outline of the floor that's in the frame. A line of sight that meets nothing stops a stage's
// depth ahead.
pub fn Shot.field_of_view(self, footprint: Footprint, stage: Stage) -> List<Point> {
  far_edge = sweep().map(across => {
    depth = @look(across, footprint, stage)?.depth else meters(stage.depth)
    @camera.point() + @ray(across) * depth
  })

  far_edge + [@camera.point()]
}

// Closely spaced places across the frame, from edge to edge.
fn sweep() -> List<F64> { List.filled_by(201, i => F64(i - 100) / 100.0) }

// How far ahead a ray meets a segment, and what share of the way along the segment that is.
fn crossing(
  eye: Point,
  ray: Point,
  from: Point,
  to: Point,
  nearest: F64 = nearest_depth,
) -> (F64, F64)? {
  slant = ray.cross(to - from)
  if slant == 0.0 { return none }
  (depth, share) = ((from - eye).cross(to - from) / slant, (from - eye).cross(ray) / slant)

  // The margin stops a ray from slipping through a joint by rounding.
  if depth >= nearest and -1e-9 <= share <= 1.0 + 1e-9 { (depth, share) } else { none }
}

// Whether a tile stands on the line to the actor, even one that's too near to be in the picture.
fn Shot.is_actor_hidden(self, footprint: Footprint) -> Bool {
  (eye, ray) = (@camera.point(), @forward())
  for column in 0..footprint.columns() {
    corners = footprint.strip(column, 0.0, tile_depth).corners
    for i, corner in corners {
      (depth, _) = crossing(eye, ray, corner, corners[(i + 1) % 4], nearest: slack) else continue
      if depth < @actor_depth() - slack { return true }
    }
  }

  false
}

pub table Framing | text: Str {
  filled          | "The wall fills the background."
  over_top        | "The shot sees over the top of the wall."
  past_end        | "The shot sees past the end of the wall."
  blocked         | "An obstacle is in the shot."
  hidden_actor    | "The wall hides the actor."
  behind          | "The shot sees the back of the wall."
  elsewhere       | "The wall isn't in the shot."
}

pub fn Shot.framing(self, footprint: Footprint, height: F64, stage: Stage) -> Framing {
  // A thin post could stand between two lines of the sweep, so each obstacle gets one of its own.
  aimed = stage.obstacles.filter_map(obstacle => @place_in_frame(obstacle.center()))
  hits = (sweep() + aimed).map(across => @look(across, footprint, stage))
  seen = hits.filter_map(hit => hit)
  rise = @half_width() / frame_ratio
  if seen.any(hit => hit.surface is :back) { return :behind }
  if @is_actor_hidden(footprint) { return :hidden_actor }
  if not seen.any(hit => hit.surface is :face(_)) { return :elsewhere }
  if seen.any(hit => hit.surface is :obstacle) { return :blocked }
  if seen.size < hits.size { return :past_end }
  if seen.any(hit => lens_height + hit.depth * rise > height) { :over_top } else { :filled }
}
