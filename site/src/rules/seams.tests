import json
import ./design { Design }
import ./geometry { Point }
import ./helpers { Sample, at }
import ./reading
import ./shapes { Shape }
import ./wall { End }

fn example_with(typed: [Seam]) -> Design { Design { ..Design.example(), seams: typed.list() } }

test "a column that's added or removed at the left moves the seams, and one at the right doesn't" {
  var design = example_with([10, 25])
  design.add_column(:left)
  design.add_column(:right)
  expect design.seams == [11, 26]
  design.remove_column(:right)
  expect design.seams == [11, 26]
  design.remove_column(:left)
  expect design.seams == [10, 25]
}

test "a seam goes with the last column on either side of it, and doesn't come back" {
  var design = example_with([1, 2, 33, 34])
  design.set_columns(33)
  expect design.seams == [1, 32]
  design.set_columns(35)
  expect design.seams == [2, 33]
  design.set_columns(1)
  expect design.seams == []
}

test "seams keep their distance from the end of a curve that doesn't move" {
  // The wall goes from 35 columns to 20.
  var from_right = example_with([10, 19, 20, 25]), from_left = example_with([10, 19, 20, 25])
  from_right.follow_curve([at(-5.0, 8.0), at(5.0, 8.0)], :right)
  from_left.follow_curve([at(-5.0, 8.0), at(5.0, 8.0)], :left)
  expect from_right.seams == [10, 19] and from_left.seams == [4, 5, 10]
}

test "seams follow an end that's dragged in or out" {
  var design = example_with([2, 10, 25])
  design.reach(:left, design.footprint().corners[3])
  expect design.wall.columns() == 32 and design.seams == [7, 22]
  (corner, outward) = design.footprint().tip(:left)
  design.reach(:left, corner + outward * 2.0)
  expect design.wall.columns() == 36 and design.seams == [11, 26]
  design.reach(:right, design.footprint().corners[26])
  expect design.wall.columns() == 26 and design.seams == [11]
}

test "a new shape has no typed seams" (shape: Shape) {
  var design = example_with([10, 20])
  shape.apply(edit design)
  expect design.seams == []
}

test "seams that were edited by hand are put in order, without any that are beyond the wall" {
  text = json.encode(example_with([25, 35, 10, 25]))
  expect reading.from_file(text).seams == [10, 25] and reading.from_browser(text)?.seams == [10, 25]
  expect reading.from_file(text.replace("[25,35,", "[0,35,")) fails reading.Refusal.not_a_wall
}

type Change = add(End) | remove(End) | columns(Columns) | rows(wall.Rows)

// Where the joint stands that each seam is on.
fn spots(design: Design) -> List<Point> {
  corners = design.footprint().corners
  design.seams.map(seam => corners[seam])
}

// Columns that are standing never move, so this needn't know how they're numbered.
test "a seam stays at its place on the floor for as long as it has a column on each side" (
  sample: Sample,
  typed: List<Seam>,
  changes: List<Change>,
) {
  // The wall is flat, so that no two joints can stand in one place.
  var design = sample.design()
  design.wall.bend_all(0)
  design.seams = tidied(typed, design.wall.columns())
  for change in changes.first_items(6) {
    before = spots(design)
    match change {
      :add(end) => design.add_column(end)
      :remove(end) => design.remove_column(end)
      :columns(columns) => design.set_columns(columns)
      :rows(rows) => design.set_rows(rows)
    }

    joints = design.footprint().corners[1..design.wall.columns()].list()
    expected = joints.filter(joint => before.any(spot => spot.distance(joint) < 1e-6))
    expect spots(design) == expected
  }
}

test "typed numbers may have commas or spaces between them, in any order" {
  expect from_text(each("10, 25", "25, 10 25", "10,25", " 25\t010 ,"), 35) == [10, 25]
  expect from_text("1 34", 35) == [1, 34] and from_text(" ", 35) == [] and from_text("", 1) == []
}

test "one bad entry refuses the whole list" {
  bad = each("0", "35", "-3", "12.5", "ten", "10-25", "10;25", "1e1", "1,000", "9".repeat(30))
  expect from_text("15 {bad}", 35) is none
}

test "any numbers are read as a sorted set, or refused if one is out of range" (
  numbers: List<u8>,
  columns: Columns,
) {
  found = from_text(numbers.map(number => "{number}").join(" "), columns)
  expect (found is none) == numbers.any(number => number == 0 or number >= columns)
  if found is some(seams) {
    var expected = numbers.sorted()
    expected.dedup()
    expect seams.map(seam => u8(seam)) == expected and from_text(to_text(seams), columns) == seams
  }
}
