// The brackets that hinge one column to the next, and the angles at which they lock.
import json { Json }

pub const max_stops = 31

pub type Degrees = Decimal(1)

// How far a joint bends. A positive angle is concave, so it wraps the wall round the actors.
pub type Angle = Degrees where -45 <= it <= 45

// The angles are in order, from the most convex to the most concave.
pub type Brackets { pub readonly angles: List<Angle> } where 1 <= angles.size <= max_stops
  claim every i in 1..@angles.size { @angles[i - 1] < @angles[i] }

pub Brackets is Json

// Returns none if there are no angles, or too many. Their order and any repeats don't matter.
pub fn Brackets.from(angles: [Angle]) -> Brackets? {
  claim if 1 <= angles.size <= max_stops { result is not none }
  claim if result is some(brackets) {
    every angle: Angle { brackets.angles.has(angle) == angles.has(angle) }
  }

  var stops = angles.sorted()
  stops.dedup()
  if not (1 <= stops.size <= max_stops) { return none }
  Brackets { angles: stops }
}

// Reads a list such as "-5, 0, 2.5°".
pub fn Brackets.read(text: Str) -> Brackets? {
  // In a list that's spaced out, "2,5" could be one angle or two.
  spaced = text.replace("°", " ")
  if spaced.words().list().size > 1 and has_comma_between_digits(spaced) { return none }

  plain = spaced.replace(",", " ").replace("−", "-").replace("+", " ")
  var angles = List<Angle>()
  for word in plain.words() { angles.push(try Angle.of(try Degrees.read(word))) }
  Brackets.from(angles)
}

fn has_comma_between_digits(text: Str) -> Bool {
  for i in 1..text.size - 1 {
    if text[i] == ',' and text[i - 1].is_digit() and text[i + 1].is_digit() { return true }
  }

  false
}

pub fn Brackets.list(self) -> Text { @angles.map(angle => short(angle)).join(", ") }

// The furthest that a joint can bend each way. Not all brackets bend both ways, so the most convex
// angle may be flat or even concave.
pub fn Brackets.most_convex(self) -> Angle {
  claim @angles.has(result) and every angle in @angles { result <= angle }

  @angles[0]
}

pub fn Brackets.most_concave(self) -> Angle {
  claim @angles.has(result) and every angle in @angles { angle <= result }

  @angles[@angles.size - 1]
}

// The offered angle that's closest to `wanted`, which is in tenths of a degree. Of two that are
// equally close, it's the flatter.
pub fn Brackets.nearest(self, wanted: i32) -> Angle {
  claim @angles.has(result)
  claim every angle in @angles {
    (result.units - wanted).abs() <= (angle.units - wanted).abs()
  }

  var best = @angles[0]
  for angle in @angles {
    (miss, best_miss) = ((angle.units - wanted).abs(), (best.units - wanted).abs())
    if miss < best_miss or (miss == best_miss and angle.abs() < best.abs()) { best = angle }
  }

  best
}

pub fn Brackets.nearest_to_degrees(self, degrees: F64) -> Angle {
  claim @angles.has(result)

  @nearest(i32((degrees * 10.0).round().to_int_clamped(-3600, 3600)))
}

// The angle that's `steps` stops more concave than `angle`, or the last stop in that direction.
pub fn Brackets.step(self, angle: Angle, steps: i32) -> Angle {
  claim @angles.has(result)
  claim every stop, offered in @angles {
    if offered == angle { result == @angles[(stop + steps).clamp(0, @angles.size - 1)] }
  }

  stop = @angles.partition_point(other => other < angle)
  @angles[(stop + steps).clamp(0, @angles.size - 1)]
}

pub fn degrees(angle: Angle) -> F64 { F64(angle.units) / 10.0 }

fn short(angle: Angle) -> Text { "{angle}".replace(".0", "") }

// An angle as it's marked on a bracket, such as "+2.5°".
pub fn label(angle: Angle) -> Text {
  if angle > 0 { "+{short(angle)}°" } else { "{short(angle).replace("-", "−")}°" }
}

// Some common kinds of bracket.
pub table Kit | label: Str                | angles: Str {
  click_lock  | "Click locks, 2.5° steps" | "-5, -2.5, 0, 2.5, 5, 7.5, 10"
  fine_lock   | "Fine locks, 1° steps"    | "-3, -2, -1, 0, 1, 2, 3, 4, 5, 6"
  plates      | "Fixed plates, 5° steps"  | "0, 5, 10, 15"
}

pub fn Kit.brackets(self) -> Brackets {
  Brackets.read(@angles) else panic("a kit's angles are valid")
}
