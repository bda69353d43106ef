import ./brackets { Kit }
import ./equipment { Model, Specs }
import ./footprint { Pose }
import ./helpers { Sample }
import ./marks
import ./snake { Pattern }
import ./supports { Rigging }
import ./wall { Wall }

fn needed(list: [Item], start: Str) -> Int {
  list.filter(it => it.name.starts_with(start)).sum(it => it.needed)
}

type Few = Int where 1 <= it <= 12

test "every tile gets one cable of each kind, and every joint gets its brackets" (
  columns: Few,
  rows: Few,
  per_port: Few,
  pattern: Pattern,
) {
  var design = Design.example()
  design.set_columns(columns)
  design.set_rows(rows)
  design.equipment = Specs { port_pixels: per_port * 176 * 176 }
  design.data_routing.pattern = pattern
  list = items(design)
  expect needed(list, "Data ") == columns * rows and needed(list, "Power ") == columns * rows
  expect needed(list, "Processor") * 10 >= needed(list, "Data feed")
  expect needed(list, "Bracket") == (columns - 1) * rows
}

test "a wall of oblong tiles is listed by the right side of each" {
  // The tiles are 0.6 m wide and 1.2 m tall. A port drives three columns, and a circuit two.
  design = Design {
    name: "Oblong",
    wall: Wall(Kit.click_lock.brackets(), [10, 10, 0, 0, 0, 0, 0, -5], 2),
    pose: Pose {},
    equipment: Specs { tile: Model.scenic.tile(), port_pixels: 130_000, ports_per_processor: 1 },
    rigging: Rigging { spacing: 3, foot_depth: 0.9, walkway: 4.1, ballast_kg: 60 },
    spare_percent: 20,
  }

  expect items(design).map(it => "{it.name}: {it.needed} + {it.spare} = {it.total}") == [
    "Tile, 600 × 1200 mm, 104 × 208 px: 18 + 4 = 22",
    "Bracket at −5°: 2 + 1 = 3",
    "Bracket at 0°: 10 + 2 = 12",
    "Bracket at +10°: 4 + 1 = 5",
    "Base bar, 600 mm: 9 + 0 = 9",
    "Rear support, 2.40 m tall, 0.90 m foot: 4 + 0 = 4",
    "Ballast, 25 kg: 12 + 0 = 12",
    "Processor, 1 port: 3 + 0 = 3",
    "Video cable: 3 + 1 = 4",
    // Feeds come in at columns 1, 4 and 7. With 5 m from the racks, the rise and the spare, they
    // take 11, 9.2 and 9.8 m.
    "Data feed, 10 m: 2 + 1 = 3",
    "Data feed, 15 m: 1 + 1 = 2",
    "Data jumper, tile to tile: 15 + 3 = 18",
    "Distro, 12 × 16 A at 230 V: 1 + 0 = 1",
    // At columns 1, 3, 5, 7 and 9, they take 11, 9.8, 8.6, 9.8 and 11 m.
    "Power feed, 10 m: 3 + 1 = 4",
    "Power feed, 15 m: 2 + 1 = 3",
    "Power jumper, tile to tile: 13 + 3 = 16",
  ]
}

test "the truck has a bracket and a support for everything that the floor marks call for" (
  sample: Sample,
) {
  design = sample.design()
  (list, corners) = (items(design), marks.for_corners(design))
  for corner in corners {
    angle = corner.purpose.cut_text("set to ").1 else continue
    joints = corners.count(other => other.purpose.ends_with("set to {angle}"))
    expect needed(list, "Bracket at {angle}") == joints * sample.rows
  }

  expect needed(list, "Base bar, {sample.width_mm} mm") == corners.size - 1
  expect needed(list, "Rear support") == marks.for_supports(design).size
}
