// The parts of the plan that are only to look at.
import ../project
import ../rules/clearance { Area, Check }
import ../rules/geometry { Point }
import ../rules/stage { Stage, meters }
import ./lens { Lens }

pub view Floor(stage: Stage, lens: Lens) {
  live back = Point { y: meters(stage.depth) }

  <g class="floor">
    <polygon class="boards" points={lens.points(stage.floor().corners)}/>
    <path class="grid" d={grid_lines(stage, lens)}/>
    <polyline class="center-line" points={lens.points([Point {}, @back])}/>
    <Caption at={lens.move_to(@back)} dy={-9.0}>
      "{stage.width} × {stage.depth} m, in 1 m squares"
    </Caption>
    <Caption at={lens.move_to(Point {})} dy={19.0}>"Front edge"</Caption>
  </g>
}

fn grid_lines(stage: Stage, lens: Lens) -> Text {
  (right, back) = (stage.front_right().x, meters(stage.depth))
  var lines = List<Text>()
  for meter in -stage.width.units / 200..=stage.width.units / 200 {
    lines.push(lens.points([Point { x: F64(meter) }, Point { x: F64(meter), y: back }]))
  }

  for meter in 1..=stage.depth.units / 100 {
    lines.push(lens.points([Point { x: -right, y: F64(meter) }, Point { x: right, y: F64(meter) }]))
  }

  "M" + lines.join("M")
}

pub view Caption(at: Str, dy: F64, children: view()) {
  <g transform={at}><text class="pin" y={dy}>children()</text></g>
}

// The wall from above, with anything that fails a check in red.
pub view WallShape(lens: Lens) {
  <polyline
    class="glow"
    points={lens.points(project.footprint.corners)}
    stroke-width={lens.scale * 0.5}
  />
  <Areas areas={project.areas.service} check={:service} lens={lens}/>
  <Areas areas={project.areas.feet} check={:supports} lens={lens}/>
  <Areas areas={project.areas.tiles} check={:tiles} lens={lens}/>
}

view Areas(areas: [Area], check: Check, lens: Lens) {
  live faulty =
    project.problems.filter(problem => problem.check == check).flat_map(problem => problem.columns)

  <g class="area-{check.name}">
    for area in areas key area.column {
      <polygon class.faulty={@faulty.has(area.column)} points={lens.points(area.shape.corners)}/>
    }
  </g>
}

// Numbers the first column and every fifth, on the walkway behind them.
pub view ColumnNumbers(lens: Lens) {
  live rigging = project.current.rigging
  live depth = meters(@rigging.service_depth()) - meters(@rigging.walkway) / 2.0

  <g class="column-numbers">
    for column in 0..project.footprint.columns() if column == 0 or column % 5 == 4 {
      spot = project.footprint.behind(column, @depth)
        .mix(project.footprint.behind(column + 1, @depth), 0.5)
      <Caption at={lens.move_to(spot)} dy={4.0}>"{column + 1}"</Caption>
    }
  </g>
}

// The floor that's in the camera's frame.
pub view Sightlines(lens: Lens) {
  <polygon
    class="sightlines"
    points={lens.points(
      project.current.shot.field_of_view(project.footprint, project.current.stage)
    )}
  />
}
