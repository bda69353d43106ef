// Converts between meters on the stage and the units of the plan's drawing.
import extra/gestures { Placement }
import ../rules/geometry { Point }
import ../rules/stage { Stage, meters }

pub const view_width = 1000.0
pub const view_height = 620.0

const margin = 34.0

// `origin` is where the middle of the stage's front edge is drawn, and `scale` is a meter's length.
pub data Lens { origin: Point, scale: F64 }

// Fits the whole stage in the drawing, and then pans and zooms it by `place`.
pub fn Lens.new(stage: Stage, place: Placement = Placement {}) -> Lens {
  (width, depth) = (meters(stage.width), meters(stage.depth))
  fit = min((view_width - 2.0 * margin) / width, (view_height - 2.0 * margin) / depth)
  origin = Point { x: view_width, y: view_height + depth * fit } * 0.5
  Lens { origin: origin * place.scale + Point { x: place.x, y: place.y }, scale: fit * place.scale }
}

// The room that's left round a wall that runs off the stage. It's enough for the handles, and at
// the bottom for the legend and the zoom buttons too, however small the plan is drawn.
const handle_room = 66.0
const bottom_room = 150.0

// The `place` that shows all of these points on the floor, along with the stage.
pub fn place_showing(stage: Stage, points: [Point]) -> Placement {
  lens = Lens(stage)
  var low = lens.to_view(Point {}), high = low
  for point in stage.floor().corners + points {
    drawn = lens.to_view(point)
    low = Point { x: min(low.x, drawn.x), y: min(low.y, drawn.y) }
    high = Point { x: max(high.x, drawn.x), y: max(high.y, drawn.y) }
  }

  room = Point { x: view_width - 2.0 * handle_room, y: view_height - handle_room - bottom_room }
  scale = min(room.x / (high.x - low.x), room.y / (high.y - low.y))
  shift = Point { x: handle_room, y: handle_room } + room * 0.5 - low.mix(high, 0.5) * scale
  Placement { x: shift.x, y: shift.y, scale }
}

pub fn Lens.to_view(self, point: Point) -> Point {
  @origin + Point { x: point.x, y: -point.y } * @scale
}

pub fn Lens.to_stage(self, point: Point) -> Point {
  Point { x: point.x - @origin.x, y: @origin.y - point.y } * (1.0 / @scale)
}

// The `points` of a polygon or a polyline.
pub fn Lens.points(self, points: [Point]) -> Text {
  drawn = points.map(point => @to_view(point))
  drawn.map(point => "{point.x.to_fixed(1)},{point.y.to_fixed(1)}").join(" ")
}

// The `transform` that puts a drawing's origin on this point.
pub fn Lens.move_to(self, point: Point) -> Text { "translate({@points([point])})" }

// Converts a pointer's pixels to the drawing's units. The browser centers the drawing in its
// element, as large as will fit.
pub fn to_drawing(pixel: Point, event: PointerEvent) -> Point {
  units_per_pixel = max(view_width / event.width, view_height / event.height)
  from_center = pixel - Point { x: event.width, y: event.height } * 0.5
  Point { x: view_width, y: view_height } * 0.5 + from_center * units_per_pixel
}
