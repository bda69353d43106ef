// The marks to tape on the floor. Each can be found by squaring off the center line, or by pulling
// two tapes from the stage's front corners, which are A on the left and B on the right.
import fields
import ./brackets
import ./design { Design }
import ./geometry { Point }
import ./stage { Stage }

// Meters, to the nearest millimeter.
pub type Distance = Decimal(3)

pub data Mark {
  name: Text,
  purpose: Text,
  across: Distance,
  back: Distance,
  from_a: Distance,
  from_b: Distance,
}

pub Mark is fields.Fields

pub fn Mark.point(self) -> Point { Point { x: F64(@across.units), y: F64(@back.units) } * 0.001 }

// A mark for each corner of the wall's face, so that mark 1 is at joint 1.
pub fn for_corners(design: Design) -> List<Mark> {
  spec joints = design.wall.joints
  claim result.size == joints.size + 2
  claim every i, corner in result { corner.name == "M{i}" }
  claim result[0].purpose == "Left end" and result[joints.size + 1].purpose == "Right end"

  // Counting from the left, each joint's mark gives that joint's own angle.
  claim every joint, angle in joints {
    result[joint + 1].purpose == "Joint {joint + 1}, set to {brackets.label(angle)}"
  }

  corners = design.footprint().corners
  List.filled_by(corners.size, i => {
    purpose = match design.wall.joints.get(i - 1) {
      some(angle) => "Joint {i}, set to {brackets.label(angle)}"
      none => if i == 0 { "Left end" } else { "Right end" }
    }

    mark("M{i}", purpose, corners[i], design.stage)
  })
}

// A mark for the middle of each support's back edge.
pub fn for_supports(design: Design) -> List<Mark> {
  feet = design.areas().feet
  List.filled_by(feet.size, i => {
    corners = feet[i].shape.corners
    mark(
      "S{i + 1}",
      "Heel of support at column {feet[i].column + 1}",
      corners[2].mix(corners[3], 0.5),
      design.stage,
    )
  })
}

fn mark(name: Str, purpose: Str, point: Point, stage: Stage) -> Mark {
  Mark {
    name,
    purpose,
    across: rounded(point.x),
    back: rounded(point.y),
    from_a: rounded(point.distance(stage.front_left())),
    from_b: rounded(point.distance(stage.front_right())),
  }
}

fn rounded(meters: F64) -> Distance { Distance.units((meters * 1000.0).round().to_int_clamped()) }
