// Finds where the wall, its supports or the space behind it run into something.
import ./footprint { Footprint }
import ./geometry { Quad, slack }
import ./stage { Stage, meters }
import ./supports { Rigging, tile_depth }

pub table Check | label: Str {
  tiles         | "Room for the tiles"
  headroom      | "Headroom"
  supports      | "Rear supports"
  service       | "Service space"
}

// `columns` are the ones to mark on the plan.
pub data Problem { check: Check, text: Text, columns: List<Int> = [] }

// The floor that's needed by one column's tiles, support or service space.
pub data Area { column: Int, shape: Quad }

pub data Areas { tiles: List<Area>, feet: List<Area>, service: List<Area> }

pub fn areas(footprint: Footprint, rigging: Rigging) -> Areas {
  spec columns = footprint.headings.size

  // No column is left out of the checks.
  claim result.tiles.size == columns and every i, area in result.tiles { area.column == i }
  claim result.service.size == columns and every i, area in result.service { area.column == i }

  // The feet that are checked, drawn, marked and rented hold both ends, and keep to the spacing.
  claim result.feet.first()?.column == 0 and result.feet.last()?.column == columns - 1
  claim every i in 1..result.feet.size {
    1 <= result.feet[i].column - result.feet[i - 1].column <= rigging.spacing
  }

  feet = supports.supported_columns(footprint.columns(), rigging.spacing)
  Areas {
    tiles: strips(footprint, 0.0, tile_depth),
    feet: feet.map(column => Area { column, shape: supports.foot(footprint, column, rigging) }),
    service: strips(footprint, tile_depth, meters(rigging.service_depth())),
  }
}

fn strips(footprint: Footprint, near: F64, far: F64) -> List<Area> {
  List.filled_by(footprint.columns(), column => Area {
    column,
    shape: footprint.strip(column, near, far),
  })
}

pub fn problems(areas: Areas, height: F64, rigging: Rigging, stage: Stage) -> List<Problem> {
  tile_problems(areas, stage)
    + height_problems(height, rigging, stage)
    + support_problems(areas, stage)
    + service_problems(areas, stage)
}

fn tile_problems(areas: Areas, stage: Stage) -> List<Problem> {
  crossing = columns_where(areas.tiles, area => meets(area, areas.tiles, skipping: 1))
  stage_problems(:tiles, areas.tiles, stage) + problem(:tiles, "The wall crosses itself", crossing)
}

fn height_problems(height: F64, rigging: Rigging, stage: Stage) -> List<Problem> {
  var found = List<Problem>()
  if height > meters(stage.height) + slack {
    text = "The wall is {height.to_fixed(2)} m tall, and the stage has {stage.height} m."
    found.push(Problem { check: :headroom, text })
  }

  // This is a rule of thumb, which catches feet that were left as they were for a lower wall.
  if meters(rigging.foot_depth) < height / 4.0 - slack {
    least = ((height / 4.0 - slack) * 100.0).ceil() / 100.0
    text = "A wall this tall needs feet at least {least.to_fixed(2)} m deep."
    found.push(Problem { check: :supports, text })
  }

  found
}

fn support_problems(areas: Areas, stage: Stage) -> List<Problem> {
  colliding = columns_where(areas.feet, foot => meets(foot, areas.feet, skipping: 0))
  under_tiles = columns_where(areas.feet, foot => meets(foot, areas.tiles, skipping: 0))
  stage_problems(:supports, areas.feet, stage)
    + problem(:supports, "Supports collide", colliding)
    + problem(:supports, "The wall is in the way", under_tiles)
}

fn service_problems(areas: Areas, stage: Stage) -> List<Problem> {
  // The supports of its own stretch of wall stand in a service space by design.
  blocked = columns_where(areas.service, area => {
    meets(area, areas.tiles, skipping: 1) or meets(area, areas.feet, skipping: 2)
  })

  pinched = columns_where(areas.service, area => is_inside_out(area.shape))
  stage_problems(:service, areas.service, stage)
    + problem(:service, "Another part of the wall is in the way", blocked)
    + problem(:service, "The bend pinches it shut", pinched)
}

// Behind a tight convex bend, a strip's two sides cross before they reach its back.
fn is_inside_out(strip: Quad) -> Bool {
  (strip.corners[1] - strip.corners[0]).dot(strip.corners[2] - strip.corners[3]) <= 0.0
}

fn stage_problems(check: Check, areas: [Area], stage: Stage) -> List<Problem> {
  floor = stage.floor()
  var found = problem(
    check,
    "The stage ends too soon",
    columns_where(areas, area => not area.shape.is_within_box(floor)),
  )
  for obstacle in stage.obstacles {
    shape = obstacle.shape()
    hit = columns_where(areas, area => area.shape.overlaps(shape))
    found.append(problem(check, "{obstacle.name} is in the way", hit))
  }

  found
}

// Whether an area overlaps any of the others, leaving out those within `skipping` columns of it.
fn meets(area: Area, others: [Area], skipping: Int) -> Bool {
  others.any(
    other => (other.column - area.column).abs() > skipping and area.shape.overlaps(other.shape)
  )
}

fn columns_where(areas: [Area], is_wanted: fn(Area) -> Bool) -> List<Int> {
  areas.filter_map(area => if is_wanted(area) { some(area.column) } else { none })
}

fn problem(check: Check, what: Str, columns: [Int]) -> List<Problem> {
  if columns.is_empty() { return [] }
  [Problem { check, text: "{what} at {name_columns(columns)}.", columns: columns.list() }]
}

// Such as "columns 1–3, 7".
fn name_columns(columns: [Int]) -> Text {
  var runs = List<(Int, Int)>()
  for column in columns {
    if edit runs.last() is some(run) and run.1 == column {
      run.1 = column + 1
    } else {
      runs.push((column + 1, column + 1))
    }
  }

  names = runs.map(((first, last)) => if first == last { "{first}" } else { "{first}–{last}" })
  "{if columns.size == 1 { "column" } else { "columns" }} {names.join(", ")}"
}
