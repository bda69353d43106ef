import ./geometry { toward }
import ./helpers { at, circling, places }

const corner = [at(0.0, 0.0), at(3.0, 0.0), at(3.0, 4.0)]

test "stations are measured along a path, and go straight on past its ends" {
  expect length(corner) == 7.0
  expect places(stations(corner, -1.0, 3.0, 4))
    == "-1.000,0.000 2.000,0.000 3.000,2.000 3.000,5.000"
}

test "handles on a circle give that circle, however they're spaced" {
  handles = [3.0, 2.2, 1.9, 0.5].map(angle => toward(angle) * 6.0)
  path = through(handles)
  expect path.all(point => point.length().is_near(6.0, 1e-9)) and length(path).is_near(15.0, 0.01)
}

test "a curve passes through each of its handles with no kink" {
  handles = [at(-8.0, 0.0), at(-4.0, 2.0), at(0.0, 0.0), at(3.0, 0.0), at(5.0, 3.0), at(9.0, 4.0)]
  path = through(handles)
  expect stray(handles, path) < 1e-9
  for i in 1..path.size - 1 {
    expect (path[i] - path[i - 1]).angle_to(path[i + 1] - path[i]).abs() < 6.0.to_radians()
  }
}

// How often a path goes from turning one way to turning the other.
fn reversals(path: [Point]) -> Int {
  turns =
    List.filled_by(path.size - 2, i => (path[i + 1] - path[i]).angle_to(path[i + 2] - path[i + 1]))
  ways = turns.filter(turn => turn.abs() > 1e-7).map(turn => turn > 0.0)
  List.filled_by(max(ways.size - 1, 0), i => ways[i] != ways[i + 1]).count(differs => differs)
}

type Turn = Int where -60 <= it <= 60
type Meters = Int where 1 <= it <= 8

// Handles that are reached by turning some degrees, and then going some way.
fn walk(steps: [(Turn, Meters)]) -> List<Point> {
  var points: List<Point> = [at(-3.0, 0.0), at(0.0, 0.0)], heading = 0.0
  for (turn, length) in steps.first_items(7) {
    heading += F64(turn).to_radians()
    points.push(points[points.size - 1] + toward(heading) * F64(length))
  }

  points
}

test "a curve has no wave that its handles don't" (steps: List<(Turn, Meters)>) {
  expect reversals(through(walk(steps))) == reversals(walk(steps))
}

test "nor does it with corners, if the handles all turn one way" (
  steps: List<(Turn, Meters)>,
  corners: [Bool; 9],
) {
  points = walk(steps.map(((turn, length)) => (Turn(turn.abs()), length)))
  handles = List.filled_by(points.size, i => Handle { point: points[i], is_corner: corners[i] })
  path = path_of(handles)
  expect stray(points, path) < 1e-9 and (path.size == 2 or reversals(path) == 0)
}

test "from corner to corner a curve is straight, or an arc if there's a handle between" {
  expect path_of(corner.map(point => Handle { point, is_corner: true })) == corner

  // These straights leave the ends of a quarter circle at 45° to it, and along it.
  middle = toward(0.75 * pi) * 4.0
  points = [at(-1.0, -3.0), at(-4.0, 0.0), middle, at(0.0, 4.0), at(5.0, 4.0)]
  path = path_of(points.map(point => Handle { point, is_corner: point != middle }))
  expect places([path[0], path[1]]) == "-1.000,-3.000 -4.000,0.000"
  expect places(path[path.size - 2..]) == "0.000,4.000 5.000,4.000"
  expect path[1..path.size - 1].all(point => point.length().is_near(4.0, 1e-9))
}

test "handles that are on top of each other still give a path" {
  expect length(through([at(1.0, 1.0), at(1.0, 1.0), at(1.0, 1.0)])) == 0.0
}

test "a shaky line needs few handles, and a corner needs more" {
  shaky = List.filled_by(41, i => at(F64(i) / 4.0, if i % 2 == 0 { 0.0 } else { 0.05 }))
  expect places(handles_for(shaky, 3, 0.1)) == "0.000,0.000 5.000,0.000 10.000,0.000"
  expect handles_for(stations(corner, 0.0, 0.25, 29), 3, 0.3).size > 3
}

test "a path is turned to face its viewer" {
  line = [at(-1.0, 5.0), at(1.0, 5.0)]
  expect facing(line, at(0.0, 0.0)) == line and facing(line.reversed(), at(0.0, 0.0)) == line
  expect facing(line, at(0.0, 9.0)) == line.reversed()
}

test "an arc has three handles up to 292°, even if the hand went back over some of it" {
  expect handles_for(circling(Point {}, 5.0, 0.0, 292.0), 3, 0.2).size == 3
  expect handles_for(circling(Point {}, 5.0, 0.0, 293.0), 3, 0.2).size == 4
  retraced = [(0.0, 40.0), (40.0, 20.0), (20.0, 120.0)].flat_map(
    ((from, to)) => circling(Point {}, 5.0, from, to)
  )
  expect handles_for(retraced, 3, 0.2).size == 3
}
