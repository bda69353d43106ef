import ./brackets { Kit }

const locks = Kit.click_lock.brackets()

test "a joint only bends to an angle that its brackets offer" {
  var wall = Wall(locks, [0, 0], 4)
  wall.bend(1, 7.5)
  wall.bend(0, 3)
  wall.bend(2, 5)
  wall.bend_all(15)
  expect wall.joints == [0, 7.5]
}

test "coarser brackets keep the overall bend" {
  wall = Wall(Kit.plates.brackets(), [2.5, 2.5, 2.5, 2.5], 4)
  expect wall.joints == [0, 5, 0, 5] and wall.total_bend() == 10.0
}

test "a bend that the brackets can't make doesn't spill into the next joints" {
  expect Wall(locks, [15, 15, 0, 0], 4).joints == [10, 10, 0, 0]
}

fn rebracketed(joints: [Angle], stops: Str) -> List<Angle> {
  Wall(Brackets.read(stops) else panic("those are angles"), joints, 4).joints
}

test "rounding is made up at later bent joints, and never by bending a flat one or reversing one" {
  expect rebracketed([7.5, 7.5, 7.5, 0, 0, 0], "0 2.5 5 10") == [5, 10, 5, 0, 0, 0]
  expect rebracketed([7.5, 0, 0], "-1 0 10") == [10, 0, 0]
  expect rebracketed([6, 1], "-1 0 10") == [10, 0]
  expect rebracketed([-6, -1], "-10 0 1") == [-10, 0]
  expect rebracketed([7.5, 7.5, 7.5, 7.5], Kit.plates.angles) == [5, 10, 5, 10]
  expect rebracketed([7.5, 0, 0, 7.5], "0 2.5 5 10") == [5, 0, 0, 10]
}

test "brackets that can't lie flat still zigzag along a flat wall" {
  expect rebracketed([0, 0, 0, 0], "-5 5") == [-5, 5, -5, 5]
}

test "a new column carries on the curve at its end" {
  var wall = Wall(locks, [2.5, 10], 4)
  expect wall.add_column(:left) and wall.add_column(:right)
  expect wall.joints == [2.5, 2.5, 10, 10]
  expect wall.remove_column(:left) and wall.remove_column(:left)
  expect wall.joints == [10, 10]
}

test "brackets that can't lie flat give the first joint their flattest angle" {
  var wall = Wall(Brackets.read("4 8") else panic("those are angles"), [], 1)
  expect not wall.remove_column(:right)
  expect wall.add_column(:right) and wall.joints == [4]
}

test "a saved wall with an angle that its brackets lack isn't loaded" {
  saved = json.encode(Wall(locks, [7.5], 4))
  expect json.try_decode<Wall>(saved) is not none
  expect json.try_decode<Wall>(saved.replace("[7.5]", "[7.4]")) is none
}

test "a saved wall with too many columns, or brackets that are jumbled or missing, isn't loaded" {
  saved = json.encode(Wall(Kit.plates.brackets(), List.filled(119, Angle(5)), 4))
  expect json.try_decode<Wall>(saved) is not none
  expect json.try_decode<Wall>(saved.replace("[0.0,5.0,", "[5.0,0.0,")) is none
  expect json.try_decode<Wall>(saved.replace("[0.0,5.0,10.0,15.0]", "[]")) is none
  expect json.try_decode<Wall>(saved.replace("[5.0,", "[5.0,5.0,")) is none
}

type Tenths = Int where -100 <= it <= 200
type Wanted = List<Tenths> where it.size < max_columns

test "with new brackets, no column is turned by more than half a step from where it could be" (
  wanted: Wanted,
  kit: Kit,
) {
  offered = kit.brackets().angles
  (least, step, most) =
    (offered[0].units, (offered[1] - offered[0]).units, offered[offered.size - 1].units)
  wall = Wall(kit.brackets(), wanted.map(tenths => Angle(brackets.Degrees.units(tenths))), 1)
  var drift = 0
  for i, joint in wall.joints {
    drift += joint.units - wanted[i].clamp(least, most)
    expect 2 * drift.abs() <= step
  }
}
