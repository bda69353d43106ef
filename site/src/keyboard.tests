// What a drag can do, done with the keyboard alone.
import random
import test_tabs { css }
import ./pages { enter, open_small_wall, saved_text, show, stage_box, table_rows, unfold }

with test_tabs

test "the camera can be moved" {
  tab = open_small_wall()
  unfold(tab, "Camera and actor")
  enter(tab, "Camera back m", "13")
  expect tab.is_visible("The shot sees the back of the wall.")
}

test "the plan can be panned" {
  tab = open_small_wall()
  before = stage_box(tab)
  for key in ["shift+right", "shift+up"] { tab.press_in(css(".plan"), key) }
  after = stage_box(tab)
  expect after.x < before.x and after.y > before.y and tab.is_disabled("Undo")
}

test "a chain can be drawn" {
  tab = open_small_wall()
  show(tab, "Data")
  tab.press_in("Draw a chain", "enter")
  for key in "tab tab enter right right up enter".words() { tab.press(key) }
  expect table_rows(tab)[0].starts_with("D1 Release | Processor 1, port 1 | V1 | 1A | 3B | 4 |")
}

const arrows = [("left", -1, 0), ("right", 1, 0), ("up", 0, 1), ("down", 0, -1)]

test "the arrow keys lead a chain just as a pointer that goes the same way does" {
  set_time_limit(3m)
  (is_from_behind, seed) = (each(false, true), each(1, 2))
  var rng = random.new(u64(seed)), moves = List<(Str, Int, Int)>()
  for _ in 0..14 { moves.push(arrows[rng.below(4)]) }

  tab = open_small_wall()
  show(tab, "Power")
  enter(tab, "Breaker A", "5")
  if is_from_behind { tab.click("Seen from behind") }
  tab.click("Draw a chain")

  // Both start in the middle, at 3B.
  (drawing, inward) = (css(".elevation svg"), if is_from_behind { "left" } else { "right" })
  for key in [inward, inward, "up", "enter"] { tab.press_in(drawing, key) }
  for (key, _, _) in moves { tab.press(key) }
  tab.press("enter")
  by_keys = saved_text(tab)
  tab.click("Undo")

  var x = 2, y = 1
  tab.point_at(drawing, 130.0, 60.0)
  tab.pointer_down()
  for (_, across, up) in moves {
    (x, y) = ((x + across).clamp(0, 4), (y + up).clamp(0, 2))
    tab.point_at(drawing, 50.0 + 40.0 * F64(x), 100.0 - 40.0 * F64(y))
  }

  tab.pointer_up()
  expect saved_text(tab) == by_keys
}

test "Escape abandons a chain, and leaving the drawing keeps it" {
  tab = open_small_wall()
  show(tab, "Data")
  tab.click("Draw a chain")
  (last_key, is_kept) = each(("escape", false), ("tab", true))
  for key in ["enter", "right", last_key] { tab.press_in(css(".elevation svg"), key) }
  expect tab.is_visible("Release D1") == is_kept and tab.is_disabled("Undo") != is_kept
}

test "the drawing of a long wall scrolls to the keyboard's place" {
  tab = open_small_wall()
  enter(tab, "Columns", "120")
  show(tab, "Data")
  tab.click("Seen from behind")
  tab.press_in(css(".elevation svg"), "up")
  (frame, cursor) = (tab.bounding_box(css(".elevation")), tab.bounding_box(css("#tile-cursor")))
  expect frame.x < cursor.x < frame.x + frame.width
}
