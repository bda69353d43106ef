import test_tabs { BrowserTab, css }
import ../pages { drag_on_stage, enter, open_small_data, show, table_rows, trace_tiles }

with test_tabs

fn open_pen() -> BrowserTab {
  tab = open_small_data()
  tab.click("Draw a chain")
  tab
}

// Each chain's name, first tile, last tile and size.
fn chains(tab: BrowserTab) -> List<Text> {
  table_rows(tab).map(row => {
    parts = row.split_text(" | ").list()
    "{parts[0].replace(" Release", "*")} {parts[parts.size - 5..parts.size - 2].join(" ")}"
  })
}

const automatic: List<Text> = ["D1 1A 2A 6", "D2 3A 4A 6", "D3 5A 5C 3"]

test "the pattern makes way for a drawn chain, until it's released" {
  tab = open_pen()
  trace_tiles(tab, "5C 1C")
  expect tab.is_visible("5 of at most 7 tiles.")
  tab.pointer_up()
  expect chains(tab) == ["D1 1A 3B 6", "D2 4A 5A 4", "D3* 5C 1C 5"]
  show(tab, "Power")
  expect chains(tab) == ["P1 1A 5C 15"]
  show(tab, "Data")
  tab.click("Release D3")
  expect chains(tab) == automatic
}

test "a chain stops at its limit, and unwinding gives an older one its tiles back" {
  tab = open_pen()
  trace_tiles(tab, "1C 5C")
  tab.pointer_up()
  trace_tiles(tab, "1A 5A 5C 1C")
  expect tab.is_visible("That's all that one chain can carry: 7 tiles.")
  expect chains(tab) == ["D1* 1A 5C 7", "D2 1B 4B 4", "D3* 1C 4C 4"]
  tab.point_at(css(".elevation svg"), 210.0, 100.0)
  tab.pointer_up()
  expect chains(tab) == ["D1* 1A 5A 5", "D2 1B 5B 5", "D3* 1C 5C 5"]
  tab.click("Release all")
  expect chains(tab) == automatic
}

test "a lower limit cuts a drawn chain, and a higher one joins it again" {
  tab = open_pen()
  trace_tiles(tab, "1C 5C")
  tab.pointer_up()
  enter(tab, "Pixels per port", "100000")
  expect chains(tab).filter(chain => chain.has('*')) == ["D2* 1C 3C 3", "D6* 4C 5C 2"]
  enter(tab, "Pixels per port", "220000")
  expect chains(tab).has("D2* 1C 5C 5")
}

test "Escape abandons a chain" {
  tab = open_pen()
  trace_tiles(tab, "1C 5C")
  tab.press("escape")
  tab.pointer_up()
  expect chains(tab) == automatic
}

test "a second finger doesn't disturb a chain, and an interrupted touch abandons it" {
  tab = open_pen()
  drawing = css(".elevation svg")
  tab.finger_down(drawing, 50.0, 20.0)
  tab.finger_down(drawing, 210.0, 100.0, finger: 2)
  tab.finger_move(drawing, 170.0, 100.0, finger: 2)
  tab.finger_up(finger: 2)
  tab.finger_move(drawing, 130.0, 20.0)
  expect chains(tab).filter(chain => chain.has('*')) == ["D2* 1C 3C 3"]
  tab.cancel_touch()
  expect chains(tab) == automatic
}

test "a chain that's led off the drawing stops at the wall's edge" {
  tab = open_pen()
  trace_tiles(tab, "4B")
  tab.point_at(css(".elevation svg"), 170.0, 145.0)
  tab.point_at(css(".elevation svg"), 260.0, 145.0)
  expect tab.is_visible("3 of at most 7 tiles.")
  tab.pointer_up()
  expect chains(tab).any(chain => chain.ends_with("* 4B 5A 3"))
}

test "from behind, a chain is drawn on the mirrored tiles" {
  tab = open_pen()
  tab.click("Seen from behind")
  trace_tiles(tab, "1A 1C")
  tab.pointer_up()
  expect chains(tab)[2] == "D3* 5A 5C 3"
}

test "a drawn chain outlasts a new curve that starts shorter than it" {
  tab = open_pen()
  trace_tiles(tab, "1C 5C")
  tab.pointer_up()
  show(tab, "Plan")
  tab.click("Draw a curve")
  drag_on_stage(tab, [(-3.0, 11.0), (-1.8, 11.0), (3.0, 11.0)])
  show(tab, "Data")
  expect chains(tab).has("D2* 1C 5C 5")
}

test "pulling in the curve's left end keeps a chain that was drawn at the right" {
  tab = open_pen()
  trace_tiles(tab, "5C 4C")
  tab.pointer_up()
  show(tab, "Plan")
  tab.click("Draw a curve")
  drag_on_stage(tab, [(-1.25, 8.0), (-0.25, 8.0)])
  show(tab, "Data")
  expect chains(tab).any(chain => chain.ends_with("* 3C 2C 2"))
}

test "either end's handle leaves the chains as that end's + does, going in or out" {
  set_time_limit(2m)
  (side, pull) = (each(-1.0, 1.0), each(-1.0, 1.0))
  tab = open_pen()
  trace_tiles(tab, "1A 2A 2B 4B 4C 5C")
  tab.pointer_up()

  var outcomes = List<List<Text>>()
  for (tool, across) in [("Arrange", 1.8), ("Draw a curve", 1.25)] {
    show(tab, "Plan")
    tab.click(tool)
    drag_on_stage(tab, [(side * across, 8.0), (side * (across + pull), 8.0)])
    show(tab, "Data")
    outcomes.push(chains(tab))
    tab.click("Undo")
  }

  expect outcomes[0] == outcomes[1]
}
