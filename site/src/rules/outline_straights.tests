// The rules for a sketch of straights and corners, from its stroke to its joints. backdrops.tests
// makes the sketches, and misreadings.tests says what's let pass.
import ./backdrops { Backdrop, Decimeters, Turn, legs_of, tenths }
import ./brackets { Angle, Kit, degrees }
import ./curve
import ./fit { fit }
import ./geometry { toward }
import ./helpers { at, corners_of, traced }
import ./misreadings {
  Excused, corner_leeway, curve_tolerance, excused_in_sketch, excused_in_wall, furthest_off,
  is_by_short_straight,
}
import ./outline { Outline }

// Each corner bends its own way, by its own angle to within a stop, and the rest is flat. Only the
// straights that are `excused` may differ.
fn Backdrop.expect_built(
  self,
  joints: [Angle],
  longer_by: F64 = 0.0,
  excused: Excused = Excused {},
) {
  Excused { short, few_columns } = excused
  (middles, start) = @landmarks(joints.size, longer_by)
  var turned = List.filled(@legs.size, 0.0), misread = Set<(Int, Int)>()
  var doubtful = List<(Int, Int, F64)>()
  for joint, angle in joints {
    if angle == 0 { continue }
    along = start + F64(joint) * @width()
    misses = List.filled_by(@legs.size, i => (middles[i] - along).abs() - @needed(@legs[i]) / 2.0)
    corner = misses.find_where(miss => misses.all(other => miss <= other)) else panic("it has one")
    straight = middles.count(middle => middle < along)
    if misses[corner] > corner_leeway(self) + @width() / 2.0 {
      place = (straight, if few_columns.has(straight) { corner } else { straight })
      expect (short.has(straight) or few_columns.has(straight)) and not misread.has(place)
      misread.add(place)
    }

    if misses[corner] > 0.0 and short.has(straight) and 0 < straight < @legs.size {
      doubtful.push(
        (corner, if corner == straight { corner - 1 } else { straight }, degrees(angle))
      )
    }

    expect degrees(angle) * @turn(@legs[corner]) > 0.0
    turned[corner] += degrees(angle)
  }

  expect @is_turned_by(turned) or doubtful.any(((nearer, other, bend)) => {
    var moved = copy turned
    moved[nearer] -= bend
    moved[other] += bend
    @is_turned_by(moved)
  })
}

fn Backdrop.is_turned_by(self, turned: [F64]) -> Bool {
  stop = degrees(@kit.brackets().step(0, 1))
  for corner, leg in @legs {
    if not turned[corner].is_near(@turn(leg), stop + 1.5) { return false }
  }

  true
}

test "what's sketched straight is built flat, and each corner turns as it was drawn" (
  backdrop: Backdrop,
) {
  backdrop.expect_built(
    backdrop.build(backdrop.outline()).joints,
    excused: excused_in_sketch(backdrop),
  )
}

fn Backdrop.expect_followed(self) {
  (course, path) = (@course(), @outline().path())
  for point in traced(path) {
    expect curve.stray([point], course.path) < curve_tolerance(self)
      or is_by_short_straight(course, point)
  }

  for point in course.path {
    miss = curve.stray([point], path)
    expect miss < 0.15 or (miss <= furthest_off and is_by_short_straight(course, point))
  }
}

test "the curve keeps to what was sketched" (backdrop: Backdrop) { backdrop.expect_followed() }

test "pulling an end outward only lengthens its straight" (backdrop: Backdrop, pull: Decimeters) {
  var outline = backdrop.outline()
  drawn = backdrop.course().path
  outward = toward((drawn[drawn.size - 1] - drawn[drawn.size - 2]).angle())
  outline.move(outline.handles.size - 1, outward * tenths(pull))
  backdrop.expect_built(
    backdrop.build(outline).joints,
    longer_by: tenths(pull),
    excused: excused_in_sketch(backdrop),
  )
}

fn Backdrop.expect_rebuilt(self) {
  built = @build(@outline())
  outline = Outline.of_wall(corners_of(built, @width()))
  @expect_built(@build(outline).joints, excused: excused_in_wall(self, built.joints))
}

test "the handles of a wall that's already built keep its straights too" (backdrop: Backdrop) {
  backdrop.expect_rebuilt()
}

type Nudge = Int where -15 <= it <= 15

test "any handle of a U can be moved, and its three walls stay flat" (across: Nudge, back: Nudge) {
  shape = [at(-6.0, 3.0), at(-6.0, 10.0), at(6.0, 10.0), at(6.0, 3.0)]
  var outline = Outline.of_stroke(traced(shape)), moved = shape[..].list()
  (handle, shift) = (each(0..4), at(tenths(across), tenths(back)))
  outline.move(handle, shift)
  moved[handle] += shift
  expect outline.path().size == 4 and curve.stray(moved, outline.path()) < 0.02

  joints = fit(outline.path(), Kit.click_lock.brackets(), 0.5).joints
  expect joints.all(angle => angle >= 0)
  expect List.filled_by(joints.size - 1, i => joints[i] == 0 and joints[i + 1] > 0).count(it => it)
    == 2
}

// The rest were chosen by hand, or were found by a search and are kept so that they're always
// tried.

test "a wall's straight of two wide columns may take a stop from the corner beside it" {
  legs = legs_of([(17, 0, 0), (32, 0, 11)])
  backdrop = Backdrop { kit: :plates, width_mm: 956, heading: 45, first: 0, legs, shake: some(53) }
  backdrop.expect_built(backdrop.build(backdrop.outline()).joints)
  backdrop.expect_rebuilt()
}

test "so may one of four, though it was sketched longer than 4 m" {
  legs = legs_of([(18, 0, 0), (18, 0, 11)])
  backdrop = Backdrop { kit: :plates, width_mm: 882, heading: 0, first: 26, legs, shake: none }
  backdrop.expect_built(backdrop.build(backdrop.outline()).joints)
  backdrop.expect_rebuilt()
}

test "a straight of five 1 m columns may get a bent joint at an end" {
  legs = legs_of([(23, 25, 6), (43, 0, 20), (25, 1, 0)])
  Backdrop {
    kit: :plates,
    width_mm: 1000,
    heading: 99,
    first: 26,
    legs,
    shake: none,
  }.expect_rebuilt()
}

test "short, shaky straights that could be read as one long arc still come out flat" {
  backdrop = each(
    Backdrop {
      kit: :click_lock,
      width_mm: 603,
      heading: 223,
      first: 4,
      legs: legs_of([(59, 25, 1), (29, 29, 1), (56, 26, 1)]),
      shake: some(243),
    },
    Backdrop {
      kit: :plates,
      width_mm: 500,
      heading: 39,
      first: 23,
      legs: legs_of([(31, 39, 0), (69, 14, 0), (16, 0, 0)]),
      shake: some(68),
    },
  )

  backdrop.expect_built(backdrop.build(backdrop.outline()).joints)
}

test "so do steady ones between three round corners" {
  legs = legs_of([(24, 30, 0), (26, 32, 0), (27, 38, 0)])
  backdrop = Backdrop { kit: :plates, width_mm: 500, heading: 0, first: 0, legs, shake: none }
  backdrop.expect_built(backdrop.build(backdrop.outline()).joints)
}

test "a straight of about 3 m between round corners is read to within 11 cm" {
  legs = legs_of([(40, 30, 6), (38, 35, 2), (51, 16, 3)])
  backdrop = Backdrop { kit: :plates, width_mm: 500, heading: 0, first: 7, legs, shake: none }
  expect curve.stray(traced(backdrop.outline().path()), backdrop.course().path) < 0.11
}

test "a short, shaky straight that's misread is still within 20 cm" {
  legs = legs_of([(46, 35, 11), (34, 37, 7), (41, 40, 2)])
  backdrop = Backdrop {
    kit: :plates,
    width_mm: 500,
    heading: 224,
    first: 9,
    legs,
    shake: some(171),
  }

  backdrop.expect_followed()
}

test "a short, shaky straight that gets a bent joint leaves the rest as it was drawn" {
  legs = legs_of([(44, 28, 8), (67, 9, 6), (78, 31, 0)])
  backdrop = Backdrop {
    kit: :plates,
    width_mm: 500,
    heading: 175,
    first: 0,
    legs,
    shake: some(230),
  }

  backdrop.expect_built(
    backdrop.build(backdrop.outline()).joints,
    excused: excused_in_sketch(backdrop),
  )
}

test "slight corners that are evenly spaced, and so lie on a circle, keep their straights" {
  set_time_limit(2m)
  (turn, radius, straight) = (each(15..31), 10 * each(0..5), each(0, 5))
  legs = legs_of([(Turn(turn), Decimeters(radius), Decimeters(straight)); 3])
  backdrop = Backdrop {
    kit: :plates,
    width_mm: 500,
    heading: 0,
    first: straight,
    legs,
    shake: none,
  }

  backdrop.expect_built(backdrop.build(backdrop.outline()).joints)
}
