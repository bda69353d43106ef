import test_tabs { BrowserTab, css, open_tab, role }
import ../pages {
  enter, file_rows, open_design, open_small_data, open_small_wall, show, small_wall, table_rows,
}
import ../rules/design { Design }
import ../rules/equipment { Model, Specs, Tile }
import ../rules/helpers { route }
import ../rules/snake { Pattern }

with test_tabs

fn cable(tab: BrowserTab, name: Str) -> Text? {
  tab.attribute(css("[data-name={name}] polyline"), "points")
}

test "the schedule and the drawing show each data chain" {
  tab = open_small_data()
  enter(tab, "Ports on each", "2")
  expect table_rows(tab) == [
    "D1 | Processor 1, port 1 | V1 | 1A | 2A | 6 | 185,856 px 85% | 10 m",
    "D2 | Processor 1, port 2 | V1 | 3A | 4A | 6 | 185,856 px 85% | 10 m",
    "D3 | Processor 2, port 1 | V1 | 5A | 5C | 3 | 92,928 px 43% | 10 m",
  ]
  expect tab.is_visible("3 chains on 2 processors")
  expect tab.texts(css("#budget"))
    == ["A port carries 220,000 px, and a tile takes 30,976 px. So a chain has at most 7 tiles."]
  expect cable(tab, "D1") == "50,100 50,60 50,20 90,20 90,60 90,100"
}

test "from behind, column 1 is on the right" {
  tab = open_small_data()
  tab.click("Seen from behind")
  expect cable(tab, "D1") == "210,100 210,60 210,20 170,20 170,60 170,100"
  expect tab.attribute(css(".rulers text", text: "1"), "x") == "210"
}

test "power has its own limits and its own pattern" {
  tab = open_small_data()
  show(tab, "Power")
  enter(tab, "Supply V", "120")
  enter(tab, "Breaker A", "20")
  enter(tab, "Load up to %", "75")
  tab.click("Whole rows")
  expect table_rows(tab) == [
    "P1 | Distro 1, circuit 1 | 1A | 1B | 10 | 1,800 W 100% | 10 m",
    "P2 | Distro 1, circuit 2 | 1C | 5C | 5 | 900 W 50% | 10 m",
  ]
  show(tab, "Data")
  expect tab.is_checked("Whole columns") and table_rows(tab).size == 3
}

test "the packed pattern saves ports on the example" {
  tab = open_tab("/")
  show(tab, "Data")
  expect tab.is_visible("18 chains on 2 processors")
  tab.click("Fewest chains")
  expect tab.is_visible("15 chains on 2 processors")
  tab.click("Undo")
  expect tab.is_checked("Whole columns")
}

test "each tab says where the packed pattern's snake runs" {
  tab = open_small_wall()
  show(tab, "Data")
  expect tab.is_visible("Runs one snake through each slice, and cuts it into even lengths.")
  show(tab, "Power")
  expect tab.is_visible("Runs one snake through the wall, and cuts it into even lengths.")
}

test "a hint speaks of the whole wall only if seams don't matter, and of slices only if they do" {
  (name, pattern) = (each("Data", "Power"), each(Pattern.all))
  tab = open_small_wall()
  show(tab, name)
  tab.click(pattern.label)
  (hint, before) = (tab.texts(css(".choice:has(:checked) small"))[0], table_rows(tab))
  show(tab, "Data")
  enter(tab, "Seams after columns", "2")
  show(tab, name)
  expect not hint.contains(if table_rows(tab) == before { "slice" } else { "wall" })
}

test "a port that couldn't drive one tile is refused" {
  tab = open_small_data()
  enter(tab, "Pixels per port", "30000")
  expect tab.is_visible("One tile has 30,976 pixels, and a port would drive only 30,000.")
  expect tab.value("Pixels per port") == "220000"
}

test "a chain is picked out from the drawing or the schedule, and put back by a second click" {
  tab = open_small_data()
  tab.click(role(:button, "D2"))
  expect tab.texts(css(".chain:not(.dimmed) text")) == ["D2"]
  tab.click(css("[data-name=D3] rect"))
  expect tab.texts(css(".chain-name[aria-pressed=true]")) == ["D3"]
  tab.click(role(:button, "D3"))
  expect tab.count(css(".dimmed")) == 0
}

test "the schedule's file lists each chain's tiles in order" {
  tab = open_small_data()
  tab.click("Table (CSV)")
  expect tab.downloads()[0].name == "Small - data chains.csv"
  expect file_rows(tab) == [
    "Chain | Plugs into | Load (px) | Feed (m) | Tiles in order | Slice",
    "D1 | Processor 1, port 1 | 185856 | 10 | 1A 1B 1C 2C 2B 2A | V1",
    "D2 | Processor 1, port 2 | 185856 | 10 | 3A 3B 3C 4C 4B 4A | V1",
    "D3 | Processor 1, port 3 | 92928 | 10 | 5A 5B 5C | V1",
  ]
}

test "a printout says which side it's seen from, and has no controls" {
  tab = open_small_data()
  tab.click("Seen from behind")
  expect tab.is_visible("Draw a chain") and not tab.is_visible(css(".paper-only"))
  tab.set_printing(true)
  expect tab.texts(css(".paper-only")) == ["Data chains, seen from behind"]
  expect not tab.is_visible("Draw a chain") and table_rows(tab).size == 3
}

test "the drawing's badges, end dots and row letters are on the right tiles" {
  tab = open_small_data()
  expect tab.attribute(css("[data-name=D3] text"), "y") == "100"
  expect tab.attribute(css("[data-name=D3] circle"), "cy") == "20"
  expect tab.attribute(css(".rulers text", text: "A"), "y") == "100"
  expect tab.attribute(css("[data-name=D3] path"), "d")
    == "M191 81h38v38h-38zM191 41h38v38h-38zM191 1h38v38h-38z"
}

test "oblong tiles are drawn in proportion, with a badge where each feed comes in" {
  // These are twice as tall as they're wide, and a port drives eight of them.
  tab = open_design(Design { ..small_wall(), equipment: Specs { tile: Model.tall.tile() } })
  show(tab, "Data")
  tab.click("Fewest chains")
  expect cable(tab, "D1") == "50,200 50,120 50,40 90,40 90,120 90,200 130,200 130,120"
  for (part, x, y, place) in [
    ("text", "x", "y", "50,200"),
    ("rect", "x", "y", "31,188"),
    ("circle", "cx", "cy", "130,120"),
  ] {
    shape = css("[data-name=D1] {part}")
    expect "{tab.attribute(shape, x) else ""},{tab.attribute(shape, y) else ""}" == place
  }
}

// Each load's parts are side by side, in its own cell, and its figure is under the heading.
fn expect_tidy_loads(tab: BrowserTab) {
  heading = tab.bounding_box(css("thead th button"))
  cells = tab.bounding_boxes(css("td:has(.load)"))
  percents = tab.bounding_boxes(css(".load small"))
  expect not cells.is_empty()
  expect not tab.overflows_horizontally(css("td:has(.load)", text: tab.texts(css(".load")).last()))
  for row, figure in tab.bounding_boxes(css(".load > span")) {
    percent = percents[row]
    expect figure.height < 25.0 and percent.height < 25.0
    expect (percent.y + percent.height / 2.0).is_near(figure.y + figure.height / 2.0, 3.0)
    expect min(percent.x, figure.x) >= cells[row].x
    expect figure.x < heading.x + heading.width / 2.0 < figure.x + figure.width
  }
}

test "the example's loads are on one line, under their heading" {
  tab = open_tab("/")
  tab.resize(1440, 900)
  show(tab, "Data")
  expect_tidy_loads(tab)
}

test "so are the longest and the shortest, in any window that has a table" {
  set_time_limit(2m)
  tile = Tile { ..Model.studio.tile(), pixels_wide: 1000, pixels_high: 1000, watts: 10 }
  var design = Design {
    ..small_wall(),
    equipment: Specs { tile, port_pixels: 10_000_000, input_width: 5000 },
  }

  design.set_rows(2)
  design.power_routing.draw(route("1A"))
  tab = open_design(design)
  for width in [900, 1024, 1440, 2560] {
    tab.resize(width, 900)
    for (service, load) in [("Data", "10,000,000 px 100%"), ("Power", "10 W 1%")] {
      show(tab, service)
      expect tab.texts(css(".load"))[0] == load
      expect_tidy_loads(tab)
    }
  }
}

test "sorting the schedule doesn't reach its file" {
  tab = open_tab("/")
  show(tab, "Power")
  tab.click(css("thead th button"))
  expect table_rows(tab)[0].starts_with("P18 |") and table_rows(tab)[0].contains("| 1,440 W ")
  tab.click("Table (CSV)")
  expect file_rows(tab)[1..].map(row => row.cut(' ').0.text())
    == List.filled_by(18, i => "P{i + 1}")
}
