import test_tabs { BrowserTab, css, open_tab, role }
import ../pages {
  angles, drag_on_stage, enter, figure, open_small_wall, point_at_stage, pose_fields, show,
  stage_box,
}

with test_tabs

test "the wall is dragged by its supports, and lands on a 10 cm grid" {
  tab = open_small_wall()
  drag_on_stage(tab, [(0.0, 9.0), (1.0, 9.0), (3.02, 6.48)])
  expect pose_fields(tab) == ["3.00", "5.50", "0.00"]
  tab.click("Undo")
  expect pose_fields(tab) == ["0.00", "8.00", "0.00"] and tab.is_disabled("Undo")
}

test "the knob in front turns the wall" {
  tab = open_small_wall()
  drag_on_stage(tab, [(0.0, 6.86), (6.0, 2.0)])
  expect pose_fields(tab) == ["0.00", "8.00", "45.00"]
}

test "a click selects a joint, and a drag bends it to an offered angle" {
  tab = open_small_wall()
  drag_on_stage(tab, [(-0.25, 8.0)])
  expect tab.has_text(css(".joints h2"), "Joint 2") and tab.is_disabled("Undo")
  drag_on_stage(tab, [(-0.75, 8.0), (-0.75, 8.85)])
  expect angles(tab) == "5.0 0.0 0.0 0.0" and tab.texts(css(".joint.selected text")) == ["+5°"]
  drag_on_stage(tab, [(0.75, 8.0), (0.75, 2.0)])
  expect angles(tab) == "5.0 0.0 0.0 -5.0"
}

test "an end adds a column at a click, and many or fewer at a drag" {
  tab = open_small_wall()
  tab.click(css("#end-left"))
  expect figure(tab, "Tiles") == "6 × 3 = 18" and pose_fields(tab) == ["-0.25", "8.00", "0.00"]
  drag_on_stage(tab, [(1.8, 8.0), (4.8, 8.0)])
  expect figure(tab, "Tiles") == "12 × 3 = 36" and figure(tab, "Opening") == "6.00 m"
  drag_on_stage(tab, [(4.8, 8.0), (-9.0, 8.0)])
  expect figure(tab, "Tiles") == "1 × 3 = 3" and pose_fields(tab) == ["-1.50", "8.00", "0.00"]
}

test "Escape abandons a drag, and the next one works" {
  tab = open_small_wall()
  point_at_stage(tab, 0.0, 9.0)
  tab.pointer_down()
  point_at_stage(tab, 2.0, 9.0)
  expect pose_fields(tab)[0] == "2.00"
  tab.press("escape")
  point_at_stage(tab, 3.0, 9.0)
  tab.pointer_up()
  expect pose_fields(tab)[0] == "0.00" and tab.is_disabled("Undo")
  drag_on_stage(tab, [(0.0, 9.0), (1.0, 9.0)])
  expect pose_fields(tab)[0] == "1.00"
}

test "dragging the floor only pans, and the wall still follows the pointer after a zoom" {
  tab = open_small_wall()
  before = stage_box(tab)
  drag_on_stage(tab, [(-5.0, 5.0), (-4.0, 5.0)])
  expect (stage_box(tab).x - before.x).is_near(before.width / 22.0, 1.0)
  tab.click("Zoom in")
  expect stage_box(tab).width.is_near(before.width * 2.0, 2.0)
  drag_on_stage(tab, [(0.0, 9.0), (-2.0, 8.0)])
  expect pose_fields(tab) == ["-2.00", "7.00", "0.00"]
}

test "leaving the plan in the middle of a drag abandons it" {
  tab = open_small_wall()
  point_at_stage(tab, 0.0, 9.0)
  tab.pointer_down()
  point_at_stage(tab, 2.0, 9.0)
  tab.press_in(role(:tab, "Plan"), "right")
  tab.pointer_up()
  tab.click(role(:tab, "Plan"))
  expect pose_fields(tab)[0] == "0.00"
  drag_on_stage(tab, [(0.0, 9.0), (1.0, 9.0)])
  expect pose_fields(tab)[0] == "1.00"
}

test "the arrow keys wait while columns are being set down" {
  tab = open_small_wall()
  point_at_stage(tab, 1.8, 8.0)
  tab.pointer_down()
  point_at_stage(tab, 4.8, 8.0)
  tab.press("up")
  tab.pointer_up()
  expect figure(tab, "Tiles") == "11 × 3 = 33" and figure(tab, "Bend") == "0.0°"
}

test "a button that's pressed in the middle of a drag acts on the wall that's shown" {
  tab = open_small_wall()
  point_at_stage(tab, 1.8, 8.0)
  tab.pointer_down()
  point_at_stage(tab, 2.8, 8.0)
  tab.press_in("+5°", "enter")
  point_at_stage(tab, 6.0, 8.0)
  tab.pointer_up()
  expect angles(tab) == "0.0 0.0 0.0 0.0 0.0 5.0"
}

test "the right button drags nothing, on the chart, on the plan or on a chain's tiles" {
  tab = open_tab("/")
  before = angles(tab)
  tab.point_at(css(".bars"), 5.0, 5.0)
  tab.right_click(css(".bars"))
  tab.right_click(css("#end-right"))
  expect angles(tab) == before and tab.is_disabled("Undo")

  show(tab, "Data")
  tab.click("Draw a chain")
  tab.point_at(css(".elevation svg"), 50.0, 300.0)
  tab.right_click(css(".elevation svg"))
  expect tab.count(css("[aria-label^=Release]")) == 0 and tab.is_disabled("Undo")

  show(tab, "Plan")
  tab.click(css("#end-right"))
  expect figure(tab, "Tiles") == "36 × 8 = 288"
}
