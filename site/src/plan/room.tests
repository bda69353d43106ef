import test_tabs { css, open_tab }
import ../pages { drag_on_stage, enter, open_small_wall, problems, unfold }

with test_tabs

test "a smaller stage fails the checks" {
  tab = open_small_wall()
  unfold(tab, "Stage")
  enter(tab, "Stage depth m", "10")
  enter(tab, "Clear height m", "1.4")
  expect problems(tab) == [
    "The wall is 1.50 m tall, and the stage has 1.40 m.",
    "The stage ends too soon at columns 1–5.",
  ]
  enter(tab, "Stage width m", "2.4")
  expect problems(tab)[0] == "The stage ends too soon at columns 1, 5."
}

test "the floor is ruled in 1 m squares from the center line and the front edge" {
  tab = open_small_wall()
  unfold(tab, "Stage")
  enter(tab, "Stage width m", "4")
  enter(tab, "Stage depth m", "2")

  // A meter is now 233 of the drawing's units.
  lines = List.filled_by(5, i => "M{34 + 233 * i}.0,543.0 {34 + 233 * i}.0,77.0").join("")
  expect tab.attribute(css(".floor .grid"), "d")
    == "{lines}M34.0,310.0 966.0,310.0M34.0,77.0 966.0,77.0"
}

test "an obstacle is added, dragged into the walkway, resized, renamed and removed" {
  tab = open_small_wall()
  unfold(tab, "Stage")
  tab.click("Add an obstacle")
  drag_on_stage(tab, [(-10.0, 1.0), (-1.0, 9.8)])
  expect (tab.value("Across"), tab.value("Back")) == ("-1.00", "9.80")
  expect problems(tab) == ["Pillar 1 is in the way at columns 1–2."]
  enter(tab, "Width", "2")
  enter(tab, "Depth", "1")
  expect tab.attribute(css(".obstacle polygon"), "points")
    == "426.4,243.8 500.0,243.8 500.0,207.0 426.4,207.0"
  enter(tab, "Obstacle's name", "Fire door")
  expect problems(tab) == ["Fire door is in the way at columns 1–3."]
  enter(tab, "Across", "1.5")
  expect problems(tab) == ["Fire door is in the way at columns 4–5."]
  enter(tab, "Back", "11")
  expect problems(tab) == []
  tab.click("Remove Fire door")
  expect tab.count(css(".obstacle")) == 0
}

test "a new obstacle takes a name that's free" {
  tab = open_tab("/")
  unfold(tab, "Stage")
  tab.click("Remove Pillar 1")
  tab.click("Add an obstacle")
  tab.click("Add an obstacle")
  expect tab.texts(css(".obstacle text")) == ["Pillar 2", "Pillar 1", "Pillar 3"]
}

test "a stage has up to 40 obstacles" {
  set_time_limit(2m)
  tab = open_tab("/")
  unfold(tab, "Stage")
  for _ in 0..38 { tab.click("Add an obstacle") }
  expect tab.count(css(".obstacle")) == 40 and tab.is_disabled("Add an obstacle")
  tab.click("Remove Pillar 1")
  expect tab.count(css(".obstacle")) == 39 and tab.is_enabled("Add an obstacle")
}
