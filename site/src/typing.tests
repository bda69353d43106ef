// A drag that starts while a field has typing that hasn't been entered.
import test_tabs { BrowserTab, css, open_tab }
import ./pages { angles, figure, middle_of, put_finger, slide_finger }
import ./rules/geometry { Point }

with test_tabs

type Pointer = mouse | finger

// These places are in the plan's units.
fn Pointer.drag(self, tab: BrowserTab, from: Point, to: Point) {
  match self {
    :mouse => {
      tab.point_at(css(".plan"), from.x, from.y)
      tab.pointer_down()
      tab.point_at(css(".plan"), to.x, to.y)
      tab.pointer_up()
    }
    :finger => {
      put_finger(tab, 1, from)
      slide_finger(tab, 1, to)
      tab.finger_up()
    }
  }
}

// That's 20 px, in the tests' window.
fn Pointer.push_back(self, tab: BrowserTab, selector: Str) {
  from = middle_of(tab, selector)
  @drag(tab, from, from - Point { y: 21.7 })
}

test "it doesn't bend a joint that has moved away, or one that has gone" {
  set_time_limit(2m)
  pointer = each(Pointer.all)
  (tool, selector) = each(
    ("Arrange", "#joint-17 .dot"),
    ("Arrange", "#joint-30 .dot"),
    ("Draw a curve", ".guide-handle:last-child circle"),
  )

  tab = open_tab("/")
  tab.click(tool)
  tab.type("Columns", "21")
  pointer.push_back(tab, selector)
  expect figure(tab, "Tiles") == "21 × 8 = 168" and angles(tab) == ["5.0"; 20].join(" ")
}

test "it bends a joint that's still there, and the typing is entered" {
  tab = open_tab("/")
  tab.type("Name", "Moon")
  each(Pointer.all).push_back(tab, "#joint-17 .dot")
  tab.reload()
  expect angles(tab).words().list()[16] == "7.5" and figure(tab, "Bend") == "147.5°"
  expect tab.value("Name") == "Moon"
}
