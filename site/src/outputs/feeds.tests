// Reads the feeds' lengths back from the schedules, their files and the rental list.
import test_tabs { BrowserTab, css, open_tab }
import ../pages { download_table, enter, open_design, show, table_rows, unfold }
import ../rules/design { Design }
import ../rules/equipment { Model, Specs, Tile }
import ../rules/helpers { route }
import ../rules/supports { Rigging }

with test_tabs

// Each line of a schedule's file, as in "D8 at 15A: 10 m".
fn feeds(tab: BrowserTab, service: Str) -> List<Text> {
  download_table(tab, service).map(row => "{row[0]} at {row[4].cut(' ').0}: {row[3]} m")
}

// Its input is tall enough for a data chain to take a whole column.
fn flat_wall(columns: Int, rigging: Rigging) -> Design {
  var design = Design { ..Design.example(), rigging, equipment: Specs { input_height: 3520 } }
  design.set_columns(columns)
  design.set_rows(20)
  design.wall.bend_all(0)
  design
}

test "the example's feeds cross its feet and its walkway, in every table and file" {
  // D8 runs 2.05 m to the wall, 1.5 m along and 0.25 m up, so with the spare it needs 6.8 m.
  tab = open_tab("/")
  lengths = (List.filled(4, 15) + List.filled(10, 10) + List.filled(4, 15)).map(it => "{it} m")
  expect feeds(tab, "Data")[7] == "D8 at 15A: 10 m"
  for service in ["Data", "Power"] {
    expect feeds(tab, service).map(line => line[line.size - 4..].text()) == lengths
    expect tab.texts(css("tbody td:last-of-type")) == lengths
  }

  show(tab, "Rental list")
  expect table_rows(tab).filter(row => row.contains(" feed, ")) == [
    "Data feed, 10 m | Data | 10 | 1 | 11",
    "Data feed, 15 m | Data | 8 | 1 | 9",
    "Power feed, 10 m | Power | 10 | 1 | 11",
    "Power feed, 15 m | Power | 8 | 1 | 9",
  ]
  expect tab.is_visible(
    "The racks stand behind the wall's middle, at the back of the walkway. Feeds run 2.05 m to the wall, then along and up it, with 3 m to spare."
  )
}

test "a tall wall's deep feet lengthen its feeds, and a run that just fits keeps the shorter" {
  tab = open_design(flat_wall(21, Rigging { foot_depth: 2.5 }))
  expect feeds(tab, "Power")[15] == "P16 at 8K: 15 m"
  expect feeds(tab, "Data")[7] == "D8 at 8A: 10 m" and feeds(tab, "Data")[3] == "D4 at 4A: 15 m"
  show(tab, "Plan")
  unfold(tab, "Supports")
  enter(tab, "Walkway behind m", "0.75")
  expect feeds(tab, "Data")[3] == "D4 at 4A: 10 m"
}

test "the top corner of the largest wall needs 110.8 m, and gets 125 m" {
  set_time_limit(2m)
  var largest = flat_wall(120, Rigging { foot_depth: 8, walkway: 5 })
  largest.equipment = Specs {
    tile: Tile { ..Model.studio.tile(), width_mm: 1200, height_mm: 1200 },
  }

  largest.data_routing.draw(route("1T 2T"))
  tab = open_design(largest)
  expect feeds(tab, "Data").has("D12 at 1T: 125 m")
  show(tab, "Rental list")
  expect table_rows(tab).any(row => row.starts_with("Data feed, 125 m | Data | 1 |"))
}
