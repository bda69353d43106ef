import test_tabs { css, open_tab }
import ./pages {
  angles, enter, figure, open_design, open_small_wall, point_at_stage, problems, show, small_wall,
  unfold,
}
import ./rules/brackets { Kit }
import ./rules/design { Design }
import ./rules/wall { Wall }

with test_tabs

test "a first visit shows an example wall and its figures" {
  tab = open_tab("/")
  expect tab.texts(css(".summary dd")) == [
    "17.50 × 4.00 m", "35 × 8 = 280", "145.0°", "12.08 m", "6,160 × 1,408", "2,632 kg", "50.4 kW",
  ]
  expect tab.count(css(".area-tiles polygon")) == 35
  expect tab.count(css(".area-supports polygon")) == 18
}

test "a change is saved, and can be undone and redone" {
  tab = open_tab("/")
  expect tab.is_disabled("Undo") and tab.is_disabled("Redo")
  enter(tab, "Columns", "21")
  enter(tab, "Rows", "6")
  tab.click("Undo")
  expect figure(tab, "Tiles") == "21 × 8 = 168" and tab.value("Rows") == "8"
  tab.press("ctrl+z")
  expect figure(tab, "Tiles") == "35 × 8 = 280"
  tab.press("ctrl+shift+z")
  tab.click("Redo")
  tab.reload()
  expect figure(tab, "Wall") == "10.50 × 3.00 m"
}

test "another tab's change shows here, and can't be undone from here" {
  (tab, other) = (open_tab("/"), open_tab("/"))
  enter(tab, "Rows", "6")
  enter(other, "Columns", "20")
  expect figure(tab, "Tiles") == "20 × 6 = 120" and tab.is_disabled("Undo")
}

test "another tab's change ends a drag here, and isn't overwritten by it" {
  (tab, other) = (open_small_wall(), open_tab("/"))
  point_at_stage(tab, 0.0, 9.0)
  tab.pointer_down()
  point_at_stage(tab, 2.0, 9.0)
  expect tab.value("Middle across m") == "2.00" and other.value("Middle across m") == "0.00"
  enter(other, "Rows", "6")
  point_at_stage(tab, 3.0, 9.0)
  tab.pointer_up()
  for each_tab in [tab, other] {
    expect each_tab.value("Rows") == "6" and each_tab.value("Middle across m") == "0.00"
  }
}

test "a number that's out of range changes nothing" {
  tab = open_tab("/")
  for typed in ["0", "121", "2.5", "many", ""] {
    enter(tab, "Columns", typed)
    tab.focus("Rows")
    expect figure(tab, "Tiles") == "35 × 8 = 280" and tab.value("Columns") == "35"
    expect tab.is_disabled("Undo")
  }
}

test "other tiles change the figures" {
  tab = open_tab("/")
  unfold(tab, "Tiles")
  tab.type("Tile model", "Tall 2.6 mm")
  enter(tab, "Rows", "3")
  expect figure(tab, "Wall") == "17.50 × 3.00 m" and figure(tab, "Pixels") == "6,720 × 1,152"
  enter(tab, "Weight kg", "10.1")
  enter(tab, "Peak draw W", "101")
  expect figure(tab, "Tile weight") == "1,061 kg" and figure(tab, "Peak power") == "10.7 kW"
  expect tab.value("Tile model") == ""
  enter(tab, "Tile width mm", "600")
  enter(tab, "Tile height mm", "337")
  expect figure(tab, "Wall") == "21.00 × 1.01 m"
}

test "a tile that no port could drive is refused" {
  tab = open_tab("/")
  unfold(tab, "Tiles")
  enter(tab, "Pixels across", "1000")
  enter(tab, "Pixels down", "1000")
  expect tab.is_visible("One tile has 1,000,000 pixels, and a port would drive only 650,000.")
  expect tab.value("Pixels down") == "176"
}

test "new brackets move the joints that they can't hold, and say so" {
  tab = open_tab("/")
  unfold(tab, "Brackets")
  tab.type("Bracket kit", "Fixed plates, 5° steps")
  expect tab.is_visible("10 joints moved to suit these brackets.")
    and figure(tab, "Bend") == "145.0°"
  enter(tab, "Angles they offer", "0, two")
  expect tab.is_visible("List up to 31 angles from −45 to 45, such as 0, 2.5, 5.")
  expect tab.value("Angles they offer") == "0, 5, 10, 15"
  enter(tab, "Angles they offer", "1")
  expect figure(tab, "Bend") == "34.0°"
}

test "new brackets leave flat joints flat, and give the old and new totals if those differ" {
  bent = Wall(Kit.click_lock.brackets(), [7.5, 7.5, 7.5, 0, 0, 0], 3)
  tab = open_design(Design { ..small_wall(), wall: bent })
  unfold(tab, "Brackets")
  enter(tab, "Angles they offer", "0, 2.5, 5, 10")
  expect angles(tab) == "5.0 10.0 5.0 0.0 0.0 0.0"
  expect tab.is_visible(
    "3 joints moved to suit these brackets. The total bend was 22.5°, and is now 20°."
  )
}

test "a failed check says where, and marks those columns" {
  tab = open_tab("/")
  expect problems(tab) == [] and tab.count(css(".faulty")) == 0

  // The middle column's walkway ends 1 cm past the back edge, at the corners that its neighbors
  // share.
  enter(tab, "Middle back m", "10.96")
  expect problems(tab) == ["The stage ends too soon at columns 17–19."]
  expect tab.count(css(".checks .failed")) == 1 and tab.has_text(css(".failed"), "Service space")
  expect tab.count(css(".area-service .faulty")) == 3 and tab.count(css(".faulty")) == 3
  unfold(tab, "Supports")
  enter(tab, "Walkway behind m", "0.7")
  enter(tab, "Foot depth m", "0.9")
  expect problems(tab) == ["A wall this tall needs feet at least 1.00 m deep."]
  enter(tab, "At least every columns", "4")
  expect tab.count(css(".area-supports polygon")) == 10
}

test "every tab fits a phone" {
  tab = open_tab("/")
  tab.resize(390, 800)
  for item in Tab.all {
    show(tab, item.label)
    expect not tab.overflows_horizontally(css("html"))
  }
}

test "the plan draws and numbers the columns where the fields put them" {
  // Turned to face right, the wall runs from 6.75 to 9.25 m back. A meter is 36.8 of the drawing's
  // units.
  tab = open_small_wall()
  enter(tab, "Turned °", "90")
  enter(tab, "Middle across m", "-5")
  expect tab.attribute(css(".area-tiles polygon:first-child"), "points")
    == "316.0,337.6 316.0,319.2 312.3,319.2 312.3,337.6"
  expect tab.texts(css(".column-numbers text")) == ["1", "5"]
  expect tab.attribute(css(".column-numbers > g:first-child"), "transform")
    == "translate(255.3,328.4)"
}
