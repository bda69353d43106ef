import test_tabs { BrowserTab, TestColor, css, open_tab }
import ../pages { drag_on_stage, enter, open_small_wall, show, unfold }

with test_tabs

fn framing(tab: BrowserTab) -> Text { tab.texts(css("#framing"))[0] }

// Whether the picture has scenery at these shares of its width and height, and not the dark room.
fn is_lit(tab: BrowserTab, across: F64, down: F64) -> Bool {
  box = tab.bounding_box(css("#viewfinder"))
  tab.color_at(css("#viewfinder"), box.width * across, box.height * down).r > 45
}

test "a wider lens sees over the wall, and Undo puts the old one back" {
  tab = open_tab("/")
  expect framing(tab) == "The wall fills the background."
  tab.type("Lens", "14")
  expect framing(tab) == "The shot sees over the top of the wall." and tab.is_visible("14 mm")
  tab.click("Undo")
  expect tab.is_visible("18 mm") and tab.is_disabled("Undo")
}

test "the picture follows the camera and the actor" {
  // The wall's ends are 1.25 / 6 × 400 = 83 of the picture's 720 pixels from its center.
  tab = open_small_wall()
  expect framing(tab) == "The shot sees past the end of the wall."
  expect is_lit(tab, 0.605, 0.55) and not is_lit(tab, 0.625, 0.55) and not is_lit(tab, 0.5, 0.55)
  drag_on_stage(tab, [(0.0, 6.4), (2.0, 6.4)])
  expect is_lit(tab, 0.25, 0.55) and not is_lit(tab, 0.605, 0.55)
  drag_on_stage(tab, [(0.0, 2.0), (0.0, 13.0)])
  expect framing(tab) == "The shot sees the back of the wall."
}

test "it warns when the wall hides the actor" {
  tab = open_tab("/")
  unfold(tab, "Camera and actor")
  for (field, back, remark) in [
    ("Actor back m", "9.9", "The wall fills the background."),
    ("Actor back m", "10.1", "The wall hides the actor."),
    ("Actor back m", "12", "The wall hides the actor."),
    ("Middle back m", "3", "The wall hides the actor."),
    ("Camera back m", "12", "The shot sees the back of the wall."),
  ] {
    enter(tab, field, back)
    expect framing(tab) == remark
    expect tab.count(css("#framing.warning")) == if back == "9.9" { 0 } else { 1 }
    tab.click("Undo")
  }
}

fn sky_color(tab: BrowserTab) -> TestColor {
  box = tab.bounding_box(css("#viewfinder"))
  tab.color_at(css("#viewfinder"), box.width * 0.3, box.height * 0.35)
}

test "the scenery is only a view, which outlasts a visit to another tab but not a reload" {
  tab = open_tab("/")
  desert = sky_color(tab)
  tab.type("Scenery", "City at night")
  city = sky_color(tab)
  expect city != desert and tab.is_disabled("Undo")
  show(tab, "Data")
  show(tab, "Plan")
  expect tab.value("Scenery") == "city" and sky_color(tab) == city
  tab.reload()
  expect tab.value("Scenery") == "desert" and sky_color(tab) == desert
}
