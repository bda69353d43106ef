import ./helpers { at, circling, places, shaken, traced }

const limit = 0.1

fn kinds(stroke: [Point]) -> Text {
  of(stroke, limit).map(stretch => if stretch.is_straight { "straight" } else { "arc" }).join(" ")
}

// An arc of this length, whose middle is `bow` from the line between its ends.
fn bowed(length: F64, bow: F64) -> List<Point> {
  radius = length * length / (8.0 * bow)
  traced(circling(at(0.0, -radius), radius, 90.0, 90.0 - (length / radius).to_degrees()))
}

test "an L is two straights, even if the pointer was only seen at its corners" {
  shape = [at(-6.0, 3.0), at(-6.0, 10.0), at(6.0, 10.0)]
  expect of(shape, limit).map(stretch => places(stretch.points))
    == ["-6.000,3.000 -6.000,10.000", "-6.000,10.000 6.000,10.000"]
}

test "a shaky L is two straights, and a shaky arc is one arc" (seed: u8) {
  shape = traced([at(-6.0, 3.0), at(-6.0, 10.0), at(6.0, 10.0)])
  expect kinds(shaken(shape, seed)) == "straight straight"
  expect kinds(shaken(bowed(16.0, 1.06), seed)) == "arc"
}

test "a straight ends where it runs smoothly into an arc" {
  found = of(traced([at(-4.0, -5.0)][..] + circling(Point {}, 4.0, 180.0, 90.0)), limit)
  expect found.map(stretch => stretch.is_straight) == [true, false]
  expect found[1].points[0].distance(at(-4.0, 0.0)) < 0.25
}

test "a slight corner isn't taken for an arc" {
  expect kinds(traced([at(-6.0, 0.0), at(0.0, 0.25), at(6.0, 0.0)])) == "straight straight"
}

// An arc's middle is a third of its bow from the line that fits it, and its ends are two thirds.
test "a stretch is straight up to 10 cm from its line, or 2 cm for each meter if it's short" {
  expect kinds(bowed(12.0, 0.12)) == "straight" and kinds(bowed(12.0, 0.16)) == "arc"
  expect kinds(bowed(3.0, 0.07)) == "straight" and kinds(bowed(3.0, 0.1)) == "arc"
}

test "a slow wobble within the limit is one straight" {
  wobbly = List.filled_by(81, i => at(F64(i) * 0.15, 0.08 * (F64(i) / 5.0).sin()))
  expect kinds(wobbly) == "straight"
}

test "a stroke that goes nowhere is one straight of no length" {
  expect places(of([at(1.0, 1.0), at(1.0, 1.0)], limit)[0].points) == "1.000,1.000 1.000,1.000"
}
