// Checks that each field shows its own part of the design, and changes that part and no other.
import test_tabs { BrowserTab }
import ./pages { enter, open_small_wall, saved_design, show, small_wall, unfold }
import ./rules/brackets { Kit }
import ./rules/design { Design }
import ./rules/equipment { Specs, Tile }
import ./rules/footprint { Pose }
import ./rules/shot { Shot, Spot }
import ./rules/stage { Obstacle, Stage }
import ./rules/supports { Rigging }

with test_tabs

// No two of these are alike, so a field that's tied to the wrong thing shows.
const plan_fields = [
  ("Name", "Odd"), ("Rows", "7"), ("Middle across m", "-1.50"), ("Middle back m", "6.25"),
  ("Turned °", "12.50"), ("Tile width mm", "610"), ("Tile height mm", "340"),
  ("Pixels across", "240"), ("Pixels down", "135"), ("Weight kg", "7.3"), ("Peak draw W", "155"),
  ("At least every columns", "3"), ("Foot depth m", "1.10"), ("Walkway behind m", "0.65"),
  ("Ballast on each kg", "90"), ("Stage width m", "19.00"), ("Stage depth m", "14.00"),
  ("Clear height m", "5.50"), ("Across", "4.00"), ("Back", "2.00"), ("Width", "0.90"),
  ("Depth", "1.70"), ("Camera across m", "-3.10"), ("Camera back m", "1.20"),
  ("Actor across m", "0.40"), ("Actor back m", "4.80"),
]

const data_fields = [
  ("Pixels per port", "500000"),
  ("Ports on each", "6"),
  ("Input width px", "1920"),
  ("Input height px", "1080"),
  ("Slices across, at least", "2"),
  ("Seams after columns", "1, 4"),
]

const power_fields = [
  ("Supply V", "208"),
  ("Breaker A", "20"),
  ("Load up to %", "75"),
  ("Circuits per distro", "9"),
]

fn expected() -> Design {
  var design = Design {
    ..small_wall(),
    name: "Odd",
    pose: Pose { x: -1.5, y: 6.25, heading: 12.5 },
    stage: Stage {
      width: 19,
      depth: 14,
      height: 5.5,
      obstacles: [Obstacle { name: "Pillar 1", x: 4, y: 2, width: 0.9, depth: 1.7 }],
    },
    equipment: Specs {
      tile: Tile {
        width_mm: 610,
        height_mm: 340,
        pixels_wide: 240,
        pixels_high: 135,
        kilograms: 7.3,
        watts: 155,
      },
      port_pixels: 500_000,
      ports_per_processor: 6,
      input_width: 1920,
      input_height: 1080,
      least_slices_across: 2,
      volts: 208,
      amps: 20,
      load_percent: 75,
      circuits_per_distro: 9,
    },
    rigging: Rigging { spacing: 3, foot_depth: 1.1, walkway: 0.65, ballast_kg: 90 },
    seams: [1, 4],
    shot: Shot { camera: Spot { x: -3.1, y: 1.2 }, actor: Spot { x: 0.4, y: 4.8 } },
  }

  design.wall.rows = 7
  design
}

fn fill_in(tab: BrowserTab, fields: [(Str, Str)]) {
  for (field, text) in fields { enter(tab, field, text) }
  for (field, text) in fields { expect (field, tab.value(field)) == (field, text.text()) }
}

test "every field shows and saves its own value" {
  set_time_limit(3m)
  tab = open_small_wall()
  for title in ["Tiles", "Brackets", "Supports", "Stage", "Camera and actor"] { unfold(tab, title) }
  tab.click("Add an obstacle")
  fill_in(tab, plan_fields)
  expect tab.value("Bracket kit") == Kit.click_lock.name
  expect tab.is_visible("19.00 × 14.00 m, in 1 m squares")
  show(tab, "Data")
  fill_in(tab, data_fields)
  show(tab, "Power")
  fill_in(tab, power_fields)
  expect saved_design(tab) == expected()
}
