// Checks the brief's rules on the files that a crew is handed, for a wall with nothing regular
// about it. The proofs stop at the values that these files are written from.
import test_tabs { BrowserTab }
import ../pages { download_table, open_design, small_wall }
import ../rules/brackets { Kit }
import ../rules/design { Design }
import ../rules/equipment { Model, Specs }
import ../rules/helpers { route }
import ../rules/routing { Routing }
import ../rules/wall { Wall }

with test_tabs

// Seven columns of four tiles, each of 192 × 384 pixels and 340 W. The drawn chains are too long,
// jump, overlap and leave the wall, as a file that was edited by hand might have them.
fn open_awkward_wall() -> BrowserTab { open_design(awkward_wall()) }

fn awkward_wall() -> Design {
  Design {
    ..small_wall(),
    wall: Wall(Kit.plates.brackets(), [15, 0, 5, 5, 10, 0], 4),
    equipment: Specs { tile: Model.tall.tile(), port_pixels: 400_000, volts: 120, amps: 15 },
    data_routing: Routing { drawn: [route("1B 2B 3B 4B 5B 6B 7B 8B"), route("3A 3B 3C 6D")] },
    power_routing: Routing { pattern: :packed, drawn: [route("4D 4C 4C 4B 5B 5A 9Z")] },
  }
}

fn number(text: Str) -> Int { text.to_int() else panic("that's a number") }

test "the files put each tile in one chain of each kind, and agree on which" {
  tab = open_awkward_wall()
  tiles = download_table(tab, "Pixel map")
  order = download_table(tab, "Rental list")
  expect Set.of(tiles.map(tile => tile[0])).size == 28 and tiles.size == 28

  for (name, field, per_tile, limit) in [("Data", 5, 73_728, 400_000), ("Power", 6, 340, 1440)] {
    chains = download_table(tab, name)
    cabled = chains.flat_map(chain => chain[4].words().map(tile => "{tile} {chain[0]}"))
    expect cabled.sorted() == tiles.map(tile => "{tile[0]} {tile[field]}").sorted()
    for chain in chains {
      expect number(chain[2]) == chain[4].words().list().size * per_tile <= limit
      feed = order.first_where(item => item[0] == "{name} feed, {chain[3]} m")
      expect feed?.get(2) == "{chains.count(other => other[3] == chain[3])}"
    }
  }
}

test "the files agree on each tile's slice and port, and every tile is inside its processor's input" {
  // The input holds three columns and three rows, so the drawn chains cross seams both ways.
  var design = awkward_wall()
  design.equipment = Specs {
    ..design.equipment,
    input_width: 700,
    input_height: 1200,
    ports_per_processor: 2,
  }

  tab = open_design(design)
  slices = download_table(tab, "Pixel map", button: "Slices (CSV)")
  (tiles, chains) = (download_table(tab, "Pixel map"), download_table(tab, "Data"))
  expect slices.size == 6 and Set.of(chains.map(chain => chain[1])).size == chains.size

  var slice_of_processor = Map<Int, Text>()
  for tile in tiles {
    slice = slices.first_where(it => it[0] == tile[7]) else panic("its slice is listed")
    (x, y, processor) = (number(tile[8]), number(tile[9]), number(tile[10]))
    expect (number(slice[3]) + x, number(slice[4]) + y) == (number(tile[1]), number(tile[2]))
    expect 0 <= x and x + 192 <= number(slice[5]) <= 700
    expect 0 <= y and y + 384 <= number(slice[6]) <= 1200
    expect slice_of_processor.get_or_insert(processor, tile[7]) == tile[7]
    ends = slice[7].words().list()
    expect number(ends[0]) <= processor <= number(ends[ends.size - 1])

    chain = chains.first_where(it => it[0] == tile[5]) else panic("its chain is listed")
    expect chain[1] == "Processor {processor}, port {tile[11]}" and chain[5] == tile[7]
    expect chain[4].words().list()[number(tile[12]) - 1] == tile[0]
  }

  order = download_table(tab, "Rental list")
  expect slice_of_processor.size > slices.size
  for name in ["Processor, 2 ports", "Video cable"] {
    expect order.first_where(item => item[0] == name)?.get(2) == "{slice_of_processor.size}"
  }
}

test "the pixel map's file has no gap or overlap" {
  patches = download_table(open_awkward_wall(), "Pixel map").map(tile => tile[..5].join(" "))
  var expected = List<Text>()
  for column in 0..7 {
    for (letter, y) in [("A", 1152), ("B", 768), ("C", 384), ("D", 0)] {
      expected.push("{column + 1}{letter} {column * 192} {y} 192 384")
    }
  }

  expect patches == expected
}

test "the marks' file and the rental list call for the same brackets" {
  tab = open_awkward_wall()
  set_to =
    download_table(tab, "Floor marks").filter_map(mark => mark[1].cut_text("set to ").1?.text())
  expect set_to == ["+15°", "0°", "+5°", "+5°", "+10°", "0°"]
  ordered = download_table(tab, "Rental list").filter(item => item[0].starts_with("Bracket"))
  expect ordered.map(item => "{item[0]}: {item[2]}")
    == ["Bracket at 0°: 8", "Bracket at +5°: 8", "Bracket at +10°: 4", "Bracket at +15°: 4"]
}
