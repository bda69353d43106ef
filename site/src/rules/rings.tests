// Sketches that go all the way round the camera, or nearly.
import math { tau }
import ./brackets { Kit }
import ./curve
import ./design { Design }
import ./geometry { Point, toward }
import ./helpers { at, shaken, traced }
import ./outline { Outline }
import ./wall { Wall }

type Radius = Int where 30 <= it <= 75
type Tenths = Int where 0 <= it <= 9
type Overrun = Int where -30 <= it <= 60

// A circle, or an oval that may be nearly a box. Its radii are in decimeters.
data Ring {
  radius: Radius,
  longer: Tenths?,
  squareness: Tenths?,
  start: u8,
  is_clockwise: Bool,
  overrun: Overrun,
  shake: u8?,
  kit: Kit,
  off_center: Tenths,
  bearing: u8,
}

// The point that's `share` of the way out to the ring, at this angle from its center.
fn Ring.point(self, angle: F64, share: F64) -> Point {
  (way, power) = (toward(angle), 2.0 + F64(@squareness else 0) / 2.0)
  reach = (way.x.abs().pow(power) + way.y.abs().pow(power)).pow(-1.0 / power)
  at(way.x * (1.0 + F64(@longer else 0) / 20.0), way.y) * (share * reach * F64(@radius) / 10.0)
}

fn Ring.camera(self) -> Point { @point(F64(@bearing), F64(@off_center) / 10.0) }

// Many end within a few degrees of their start, and the rest from a quarter of a turn short of it
// to a whole turn past.
fn Ring.stroke(self) -> List<Point> {
  turn = (tau + (F64(@overrun * @overrun.abs()) / 10.0).to_radians())
    * if @is_clockwise { -1.0 } else { 1.0 }
  steady = traced(List.filled_by(201, i => @point(F64(@start) + turn * F64(i) / 200.0, 1.0)))
  if @shake is some(seed) { shaken(steady, seed) } else { steady }
}

fn Ring.outline(self) -> Outline { Outline.of_stroke(curve.facing(@stroke(), @camera())) }

// Each column shows its face to the middle of the ring, and no joint bends outward.
fn Ring.expect_inward(self, outline: Outline) {
  var design = Design { ..Design.example(), wall: Wall(@kit.brackets(), [], 1) }
  design.follow_curve(outline.path())
  footprint = design.footprint()
  for column, heading in footprint.headings {
    expect toward(heading).to_left().dot(footprint.center(column)) > 0.0
  }

  expect design.wall.joints.all(angle => angle >= 0)
}

test "a ring faces inward, whichever way it's drawn and wherever it ends" (ring: Ring) {
  ring.expect_inward(ring.outline())
}

test "it still does once an end has been pulled onward, up to its start or past it" (
  ring: Ring,
  pull: Tenths,
) {
  var outline = ring.outline()
  path = outline.path()
  onward = toward((path[path.size - 1] - path[path.size - 2]).angle())
  outline.move(outline.handles.size - 1, onward * (F64(pull) / 10.0))
  ring.expect_inward(outline)
}

test "so does a circle whose handles lie on each other, as it goes round again" {
  ring = Ring {
    radius: 52,
    longer: none,
    squareness: none,
    start: 91,
    is_clockwise: false,
    overrun: 49,
    shake: none,
    kit: :plates,
    off_center: 0,
    bearing: 0,
  }

  ring.expect_inward(ring.outline())
}
