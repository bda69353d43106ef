// The curve that a wall follows, and the handles that reshape it.
import ./curve
import ./geometry { Point }

// This is in meters.
const hand_wobble = 0.2

pub type Outline { pub readonly handles: List<Point> }

pub fn Outline.of_stroke(stroke: [Point]) -> Outline {
  Outline { handles: curve.handles_for(stroke, 3, hand_wobble) }
}

pub fn Outline.of_wall(corners: [Point]) -> Outline {
  Outline { handles: curve.handles_for(corners, 5, 0.05) }
}

pub fn Outline.move(edit self, handle: Int, shift: Point) { @handles[handle] += shift }

pub fn Outline.path(self) -> List<Point> { curve.through(@handles) }
