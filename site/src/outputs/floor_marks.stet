// The tab that says where to tape the floor.
import extra/data_table { column }
import ../downloads
import ../panel { Group }
import ../plan/drawing { Caption, Floor }
import ../plan/lens { Lens, view_height, view_width }
import ../project
import ../rules/geometry { Point }
import ../rules/marks { Mark }
import ./paperwork { TakeAway, Warning }

const columns = [
  column("name", "Mark", sortable: false, width: 70),
  column("purpose", "For", sortable: false),
  column("across", "Across (m)", sortable: false, width: 100, numeric: true),
  column("back", "Back (m)", sortable: false, width: 100, numeric: true),
  column("from_a", "From A (m)", sortable: false, width: 100, numeric: true),
  column("from_b", "From B (m)", sortable: false, width: 100, numeric: true),
]

var chosen_name = "M0"

live corner_marks = marks.for_corners(project.current)
live support_marks = marks.for_supports(project.current)
live all_marks = @corner_marks + @support_marks
live chosen = @all_marks.first_where(mark => mark.name == @chosen_name) else @all_marks[0]

pub view MarksTab() {
  live table = data_table.table(@all_marks, mark => mark.name, columns, is_paged: false)

  <section class="board">
    <Warning/>
    <MarksPlan lens={Lens(project.current.stage)}/>
    <p class="paper-only">
      "Floor marks. Across is from the center line, with minus toward A, and Back is from the front edge."
    </p>
    <data_table.Table table={@table} label="Floor marks" class="listing">
      view cell(mark, field) {
        match field {
          "name" => <button
            class="plain row-link"
            aria-current={mark.name == @chosen.name}
            on.click={@chosen_name = mark.name}
          >
            {mark.name}
          </button>
          else => "{@table.cell_text(mark, field)}"
        }
      }
    </data_table.Table>
  </section>
  <aside class="panel">
    <Group title="{@chosen.name}: {@chosen.purpose}">
      <p id="directions">
        "Pull {@chosen.from_a} m of tape from A and {@chosen.from_b} m from B, and mark where they meet."
      </p>
      <small>
        "Or square it off. Across is from the center line, with minus toward A, and Back is from the front edge. "
        "The M marks are on the wall's face."
      </small>
    </Group>
    <TakeAway on.download={downloads.save_csv("floor marks", columns, @all_marks)}/>
  </aside>
}

view MarksPlan(lens: Lens) {
  live room = project.current.stage

  <svg
    class="plan marks"
    viewBox="0 0 {view_width} {view_height}"
    role="img"
    aria-label="Where the floor marks go"
  >
    <Floor stage={@room} lens={lens}/>
    for i, obstacle in @room.obstacles key i {
      <g class="obstacle"><polygon points={lens.points(obstacle.shape().corners)}/></g>
    }
    for foot in project.areas.feet key foot.column {
      <polygon class="foot" points={lens.points(foot.shape.corners)}/>
    }
    <polyline class="face" points={lens.points(project.footprint.corners)}/>
    <Tape name="A" from={@room.front_left()} length="{@chosen.from_a}" lens={lens}/>
    <Tape name="B" from={@room.front_right()} length="{@chosen.from_b}" lens={lens}/>
    for mark in @all_marks key mark.name { <Cross mark={mark} lens={lens}/> }
    for i, mark in @corner_marks if i % 5 == 0 key i {
      <Caption at={lens.move_to(label_spot(i, lens))} dy={5.0}>{mark.name}</Caption>
    }
  </svg>
}

fn label_spot(corner: Int, lens: Lens) -> Point {
  project.footprint.behind(min(corner, project.footprint.columns()), -30.0 / lens.scale)
}

view Tape(name: Str, from: Point, length: Str, lens: Lens) {
  <g class="tape">
    <polyline points={lens.points([from, @chosen.point()])}/>
    <Caption at={lens.move_to(from)} dy={19.0}>{name}</Caption>
    <Caption at={lens.move_to(from.mix(@chosen.point(), 0.5))} dy={0.0}>"{length} m"</Caption>
  </g>
}

view Cross(mark: Mark, lens: Lens) {
  <g
    class="cross"
    class.chosen={mark.name == @chosen.name}
    data-tip={mark.name}
    transform={lens.move_to(mark.point())}
    on.pointerup={@chosen_name = mark.name}
  >
    <circle r="10"/>
    <path d="M -5 0 H 5 M 0 -5 V 5"/>
  </g>
}
