// Prints the cable drawings, in a window that's as large as what A4 has inside its margins.
import test_tabs { BrowserTab, css }
import ../pages { open_design, show }
import ../rules/design { Design }
import ../rules/equipment { Tile }
import ../rules/grid { Grid }
import ../rules/helpers { route, wall_of }
import ./sheet { Sheet }

with test_tabs

fn print(design: Design, service: Str, is_from_behind: Bool = false) -> BrowserTab {
  tab = open_design(design)
  show(tab, service)
  if is_from_behind { tab.click("Seen from behind") }
  expect not tab.is_visible(css(".strips"))
  tab.resize(718, 1047)
  tab.set_printing(true)
  tab
}

fn in_strip(strip: Int, selector: Str) -> Text {
  css(".strips figure:nth-of-type({strip + 1}) {selector}")
}

test "any wall's strips have each column once, in order, and no more than 36" (
  grid: Grid,
  tile: Tile,
  is_from_behind: Bool,
) {
  strips = Sheet(grid, tile, is_from_behind).strips()
  expect strips.size == grid.columns.ceil_div(36)
  var drawn = List<Int>()
  for strip in strips {
    expect strip.shown.size() <= 36
    for place in 0..strip.shown.size() {
      x = 50.0 + 40.0 * F64(place)
      drawn.extend(
        List.filled_by(grid.columns, i => i).filter(column => strip.column_x(column) == x)
      )
    }
  }

  expect drawn
    == List.filled_by(grid.columns, i => if is_from_behind { grid.columns - 1 - i } else { i })
}

test "120 columns print in four numbered strips that can be read" {
  set_time_limit(2m)
  (service, is_from_behind) = each(("Data", false), ("Data", true), ("Power", true))
  tab = print(wall_of(120, 12), service, is_from_behind: is_from_behind)
  expect tab.count(css(".strips figure")) == 4 and not tab.is_visible(css(".elevation"))
  expect not tab.overflows_horizontally(css("html"))
  for strip in 0..4 {
    // Each column has a chain of its own, under its own number.
    columns = List.filled_by(30, i => if is_from_behind {
      120 - 30 * strip - i
    } else {
      30 * strip + i + 1
    })

    expect tab.texts(in_strip(strip, ".rulers text")).join(" ")
      == "{columns.sorted().map(it => "{it}").join(" ")} A B C D E F G H I J K L"
    expect tab.texts(in_strip(strip, ".chain text"))
      == columns.sorted().map(it => "{service[..1]}{it}")
    first = tab.bounding_box(in_strip(strip, "[data-name={service[..1]}{columns[0]}] rect"))
    last = tab.bounding_box(in_strip(strip, "[data-name={service[..1]}{columns[29]}] rect"))
    expect 0.0 < first.x < 30.0
      and 680.0 < last.x
      and last.x + last.width <= 718.0
      and first.width > 20.0
  }

  side = if is_from_behind { "behind" } else { "the front" }
  expect tab.texts(css("figcaption"))[3] == "{service} chains, seen from {side}, strip 4 of 4"
}

test "a strip has its own seams, and names each slice that it has a part of" {
  // The seams are after every 20 columns, and the one after column 60 starts the third strip.
  tab = print(wall_of(120, 12), "Data")
  for strip, names in ["V1 V2", "V2 V3", "V4 V5", "V5 V6"] {
    expect tab.texts(in_strip(strip, ".slice-name")).join(" ") == names
  }

  expect List.filled_by(4, strip => tab.count(in_strip(strip, ".seams line"))) == [1, 1, 2, 1]
  expect tab.attribute(in_strip(1, ".seams line"), "x1") == "430"
}

test "a cable that goes on to the next strip is in both, and is cut off at their edges" {
  // The strips have 19 columns and 18, and this is the only cable that crosses between them.
  var design = wall_of(37, 1)
  design.power_routing.draw(route("17A 18A 19A 20A 21A"))
  tab = print(design, "Power")
  expect tab.count(css(".strips [data-name=P2]")) == 2
  (first, second) = (tab.bounding_box(in_strip(0, "> svg")), tab.bounding_box(in_strip(1, "> svg")))
  expect first.height.is_near(second.height, 0.5)

  // The cable starts to the left of the second strip's frame, which leaves out the margin.
  expect tab.attribute(in_strip(1, "[data-name=P2] polyline"), "points")
    == "-70,20 -30,20 10,20 50,20 90,20"
  expect tab.attribute(in_strip(1, "svg svg"), "viewBox") == "30 -30 720 100"
}

test "the example prints in one piece, and so do 36 columns" {
  tab = print(wall_of(each(35, 36), 8), "Data")
  expect tab.is_visible(css(".elevation svg")) and tab.count(css(".strips")) == 0
  expect tab.bounding_boxes(css("tbody tr")).all(row => row.height < 40.0)
}
