// Choosing a joint and bending it, by buttons, by keys, or by dragging across a chart of them all.
import icons { Icon }
import ../drag { Drag }
import ../project
import ../rules/brackets { degrees }
import ../rules/wall { Wall }
import ./dragging

var chosen = 11

live wall = project.current.wall

// It's none if the wall is a single column.
pub live selected = if @wall.joints.is_empty() {
  none
} else {
  some(min(@chosen, @wall.joints.size - 1))
}

pub fn select(joint: Int) { @chosen = max(joint, 0) }

pub fn press_key(event: KeyEvent) {
  joint = @selected else return
  if event.ctrl or event.meta or event.alt or project.is_mid_gesture { return }
  match event.key {
    "ArrowLeft" => select(joint - 1)
    "ArrowRight" => select(joint + 1)
    "ArrowUp" => step(joint, 1)
    "ArrowDown" => step(joint, -1)
    else => return
  }

  event.prevent_default()
}

fn step(joint: Int, stops: i32) {
  project.change(it => it.wall.bend(joint, it.wall.brackets.step(it.wall.joints[joint], stops)))
}

pub view Joints() {
  <section class="joints" aria-label="Joints">
    if @selected is some(joint) {
      <JointButtons joint={joint}/>
      <BendChart/>
    } else {
      <p class="muted">"One column has no joints. Add another, and you can bend between them."</p>
    }
  </section>
}

view JointButtons(joint: Int) {
  <div class="row">
    <div class="chooser">
      <button
        class="ghost icon small"
        aria-label="Previous joint"
        disabled={joint == 0}
        on.click={select(joint - 1)}
      >
        <Icon name={icons.chevron_left}/>
      </button>
      <h2>"Joint {joint + 1}" <small>"columns {joint + 1} and {joint + 2}"</small></h2>
      <button
        class="ghost icon small"
        aria-label="Next joint"
        disabled={joint + 1 >= @wall.joints.size}
        on.click={select(joint + 1)}
      >
        <Icon name={icons.chevron_right}/>
      </button>
    </div>
    <div class="segmented" role="group" aria-label="Angle">
      for i, angle in @wall.brackets.angles key i {
        <button
          aria-pressed={@wall.joints.get(joint) == angle}
          on.click={project.change(it => it.wall.bend(joint, angle))}
        >
          {brackets.label(angle)}
        </button>
      }
    </div>
    <button
      class="ghost small"
      on.click={project.change(it => it.wall.bend_all(it.wall.joints[joint]))}
    >
      "Use on every joint"
    </button>
    <small class="muted end wide-only">"Drag across the bars to bend many."</small>
  </div>
}

// Where a pointer last was on the chart.
data Brush { joint: Int, degrees: F64 }

view BendChart() {
  var stroke = Drag<Brush>()

  // The chart has room for every angle and for flat, with a margin above and below.
  live angles = @wall.brackets.angles
  live least = min(degrees(@angles[0]), 0.0)
  live most = max(degrees(@angles[@angles.size - 1]), 0.0)
  live margin = max((@most - @least) * 0.1, 0.5)
  live range = @most - @least + 2.0 * @margin
  live flat = percent_up(0.0)

  fn percent_up(bend: F64) -> F64 { (bend - @least + @margin) / @range * 100.0 }

  fn brush_at(event: PointerEvent) -> Brush {
    count = @wall.joints.size
    joint = (event.x / event.width * F64(count)).floor().to_int_clamped(0, max(count - 1, 0))
    Brush { joint, degrees: @most + @margin - event.y / event.height * @range }
  }

  fn press(event: PointerEvent) {
    if not dragging.is_pinching and @stroke.begin_by_press(event, brush_at(event)) { move(event) }
  }

  fn move(event: PointerEvent) {
    from = @stroke.led_by(:pointer(event.id)) else return
    to = brush_at(event)
    @stroke.preview(it => paint(edit it.wall, from, to))
    select(to.joint)
    @stroke.remember(to)
  }

  <div class="bend-chart">
    <div class="axis" aria-hidden="true">
      for i, angle in @angles
          if i == 0 or i == @angles.size - 1 or (angle == 0 and 22.0 < @flat < 78.0)
          key i {
        <span style.bottom="{percent_up(degrees(angle))}%">{brackets.label(angle)}</span>
      }
    </div>
    <div
      class="bars draggable"
      tabindex="0"
      role="application"
      aria-label="Every joint's angle. Left and right choose a joint, and up and down bend it."
      on.keydown={press_key(event)}
      on.pointerdown={press(event)}
      on.pointermove={move(event)}
      on.pointerup={@stroke.end(:pointer(event.id), :keep)}
      on.pointercancel={@stroke.end(:pointer(event.id), :abandon)}
    >
      for i, angle in @angles key i { <hr style.bottom="{percent_up(degrees(angle))}%"/> }
      for joint, angle in @wall.joints key joint {
        tip = percent_up(degrees(angle))
        <div class="slot" class.selected={@selected == joint} data-angle="{angle}">
          <span
            class.convex={angle < 0}
            style.bottom="{min(tip, @flat)}%"
            style.height="{(tip - @flat).abs()}%"
          ></span>
        </div>
      }
    </div>
  </div>
}

// A quick drag skips joints, so they're bent along the line between the two places.
fn paint(edit wall: Wall, from: Brush, to: Brush) {
  for joint in min(from.joint, to.joint)..=max(from.joint, to.joint) {
    share = if from.joint == to.joint {
      1.0
    } else {
      F64(joint - from.joint) / F64(to.joint - from.joint)
    }

    wanted = from.degrees + (to.degrees - from.degrees) * share
    wall.bend(joint, wall.brackets.nearest_to_degrees(wanted))
  }
}
