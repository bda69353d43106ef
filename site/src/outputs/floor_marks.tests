import test_tabs { BrowserTab, css, role }
import ../pages { enter, file_rows, open_design, show, small_wall, table_rows }
import ../rules/brackets { Kit }
import ../rules/design { Design }
import ../rules/footprint { Pose }
import ../rules/wall { Wall }

with test_tabs

// Two columns at 10°, so each end is 0.5 cos 5° = 0.498 m across from the joint, and 0.044 m
// nearer.
fn open_marks() -> BrowserTab {
  var design = small_wall()
  design.wall = Wall(Kit.click_lock.brackets(), [10], 3)
  design.pose = Pose { x: -5.0, y: 8.0 }
  tab = open_design(design)
  show(tab, "Floor marks")
  tab
}

test "each corner and each support has a mark, in the table and in its file" {
  tab = open_marks()
  expect table_rows(tab) == [
    "M0 | Left end | -5.498 | 7.956 | 9.673 | 18.316",
    "M1 | Joint 1, set to +10° | -5.000 | 8.000 | 10.000 | 17.889",
    "M2 | Right end | -4.502 | 7.956 | 10.273 | 17.425",
    "S1 | Heel of support at column 1 | -5.358 | 9.223 | 10.812 | 18.779",
    "S2 | Heel of support at column 2 | -4.642 | 9.223 | 11.203 | 18.159",
  ]
  tab.click("Table (CSV)")
  expect file_rows(tab)[0] == "Mark | For | Across (m) | Back (m) | From A (m) | From B (m)"
  expect file_rows(tab)[1..].list() == table_rows(tab)
}

test "a lopsided wall's marks give its angles from the left" {
  // The middle column is flat on, so the left end is 0.25 + 0.5 cos 10° across and 0.5 sin 10°
  // nearer, and the right end is 0.25 + 0.5 cos 5° across and 0.5 sin 5° further.
  tab = open_design(Design { ..small_wall(), wall: Wall(Kit.click_lock.brackets(), [10, -5], 3) })
  show(tab, "Floor marks")
  expect table_rows(tab)[..4].list() == [
    "M0 | Left end | -0.742 | 7.913 | 12.955 | 14.160",
    "M1 | Joint 1, set to +10° | -0.250 | 8.000 | 13.400 | 13.804",
    "M2 | Joint 2, set to −5° | 0.250 | 8.000 | 13.804 | 13.400",
    "M3 | Right end | 0.748 | 8.044 | 14.238 | 13.031",
  ]
}

test "a long wall's marks are all on one page, so that none is left off a printout" {
  tab = open_design(Design.example())
  show(tab, "Floor marks")
  tab.set_printing(true)
  expect table_rows(tab).size == 36 + 18
}

test "choosing a mark draws its two tapes" {
  tab = open_marks()
  tab.click(role(:button, "M1"))
  expect tab.texts(css("#directions"))
    == ["Pull 10.000 m of tape from A and 17.889 m from B, and mark where they meet."]
  expect tab.texts(css(".tape text")) == ["A", "10.000 m", "B", "17.889 m"]

  // A meter is 36.8 of the drawing's units.
  expect tab.attribute(css(".tape:has(+ .tape) polyline"), "points") == "95.2,586.0 316.0,291.6"
  expect tab.attribute(css(".cross.chosen"), "transform") == "translate(316.0,291.6)"
  tab.click(css(".cross[data-tip=S2]"))
  expect tab.is_visible("S2: Heel of support at column 2")
  expect tab.texts(css(".row-link[aria-current=true]")) == ["S2"]
}

test "every fifth mark is named on the drawing, in front of its own corner" {
  // The ends are 1.25 m from the center line, and a meter is 36.8 of the drawing's units.
  tab = open_design(small_wall())
  show(tab, "Floor marks")
  expect tab.texts(css(".marks > g[transform]:not(.cross) text")) == ["M0", "M5"]
  expect tab.attribute(css(".marks > g:last-child"), "transform") == "translate(546.0,321.6)"
}

test "marks for a wall that doesn't fit come with a warning" {
  tab = open_marks()
  expect tab.count(role(:alert)) == 0
  show(tab, "Plan")
  enter(tab, "Rows", "15")
  show(tab, "Floor marks")
  expect tab.texts(css(".board .alert")) == [
    "This wall fails its checks. Headroom: The wall is 7.50 m tall, and the stage has 7.00 m. The plan lists 1 more.",
  ]
}
