test "a typed list is read in any order, with or without signs and repeats" {
  expect Brackets.read("5°, −2.5 0,+10, 5")?.list() == "-2.5, 0, 5, 10"
}

test "a list that isn't all angles is refused" {
  expect Brackets.read(each("", " , ", "5, ten", "46", "2.55")) is none
}

test "a decimal comma isn't taken for two angles" { expect Brackets.read("0 2,5 5 7,5") is none }

type Listed = List<Angle> where 2 <= it.size <= max_stops

test "however a list is punctuated, it never offers other angles than were meant" (meant: Listed) {
  (separator, sign) = (each(" ", ", ", " , ", ",", "; "), each("", "°"))
  written = meant.map(angle => short(angle) + sign)
  if separator != "; " {
    expect Brackets.read(written.join(separator)) == Brackets.from(meant)
  }

  // With nothing but bare commas, no reader could tell a decimal comma from the others.
  if separator + sign == "," { return }
  with_commas = Brackets.read(written.join(separator).replace(".", ","))
  expect with_commas is none or with_commas == Brackets.from(meant)
}

test "brackets have at most 31 stops" {
  expect Brackets.read(List.filled_by(31, i => "{i}").join(" ")) is not none
  expect Brackets.read(List.filled_by(32, i => "{i}").join(" ")) is none
}

test "a tie goes to the flatter angle" {
  brackets = Brackets.read("-5 0 5") else panic("those are angles")
  expect brackets.nearest(25) == 0 and brackets.nearest(-25) == 0
  expect brackets.nearest(26) == 5 and brackets.nearest_to_degrees(-80.0) == -5
}

test "stepping stops at the last angle each way" {
  brackets = Kit.click_lock.brackets()
  expect brackets.step(0, 1) == 2.5 and brackets.step(0, -1) == -2.5
  expect brackets.step(10, 1) == 10 and brackets.step(-5, -1) == -5
}

test "every kit's list reads back as it's written" {
  for kit in Kit.all { expect kit.brackets().list() == kit.angles }
}

test "every angle's label reads back as that angle, since the marks' claim relies on it" {
  angle = Angle(Degrees.units(each(-450..451)))
  expect Brackets.read(label(angle))?.angles == [angle]
}

expect [label(2.5), label(0), label(-5), label(10)] == ["+2.5°", "0°", "−5°", "+10°"]
