import test_tabs { BoundingBox, BrowserTab, css, open_tab }
import ../pages { enter, open_design, stage_box }
import ../rules/design { Design }
import ../rules/footprint { Pose }

with test_tabs

fn overlap(a: BoundingBox, b: BoundingBox) -> Bool {
  a.x < b.x + b.width and b.x < a.x + a.width and a.y < b.y + b.height and b.y < a.y + a.height
}

// The wall, its handles and the stage are inside the plan, and not under what's drawn over that.
fn expect_all_in_view(tab: BrowserTab) {
  frame = tab.bounding_box(css(".plan-frame"))
  covers = tab.bounding_boxes(css(".legend, .plan-frame button"))
  boxes =
    tab.bounding_boxes(css("#end-left, #end-right, #turn, .area-tiles, .area-service, .boards"))
  expect covers.size == 4 and boxes.size == 6
  for box in boxes {
    expect frame.x <= box.x and box.x + box.width <= frame.x + frame.width
    expect frame.y <= box.y and box.y + box.height <= frame.y + frame.height
    expect not covers.any(cover => overlap(cover, box))
  }
}

const windows = [(1440, 900), (2560, 1440), (1280, 540), (900, 700), (700, 900), (320, 640)]

test "Show all brings in both ends of a wall that runs off the front of the stage" {
  set_time_limit(2m)
  tab = open_tab("/")
  enter(tab, "Middle back m", "3")
  tab.click("Zoom in")
  tab.click("Show all")
  for (width, height) in windows {
    tab.resize(width, height)
    expect_all_in_view(tab)
  }
}

test "it does so off any side or corner, however far away the wall is" {
  set_time_limit(3m)
  (x, y, heading) = each(
    (-16.0, 2.0, 0.0),
    (16.0, 2.0, 0.0),
    (0.0, 15.0, 180.0),
    (-30.0, 6.0, -90.0),
    (500.0, -500.0, 0.0),
  )
  tab = open_design(Design { ..Design.example(), pose: Pose { x, y, heading } })
  tab.click("Show all")
  for (width, height) in windows {
    tab.resize(width, height)
    expect_all_in_view(tab)
  }
}

test "a very wide view can be panned, and zoomed in and out again" {
  tab = open_tab("/")
  enter(tab, "Middle across m", "200")
  tab.click("Show all")
  before = stage_box(tab)
  tab.press_in(css(".plan"), "shift+right")
  expect stage_box(tab).width.is_near(before.width, 0.1) and stage_box(tab).x < before.x
  tab.click("Zoom in")
  tab.click("Zoom out")
  expect stage_box(tab).width.is_near(before.width, 0.1)
}

test "once the wall is back on the stage, Show all gives the first view again" {
  tab = open_tab("/")
  first = stage_box(tab)
  enter(tab, "Middle back m", "3")
  tab.click("Show all")
  expect stage_box(tab).width < first.width
  tab.click("Undo")
  tab.click("Show all")
  expect stage_box(tab) == first
}

test "the closest view is 8 times the first" {
  tab = open_tab("/")
  first = stage_box(tab)
  for _ in 0..3 { tab.click("Zoom in") }
  expect tab.is_disabled("Zoom in") and (stage_box(tab).width / first.width).is_near(8.0, 0.02)
}
