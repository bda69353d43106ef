// A bar for each joint's angle. Dragging across them bends many, and a second finger is ignored.
import ../drag { Drag }
import ../project
import ../rules/brackets { degrees }
import ../rules/wall { Wall }
import ./chosen_joint
import ./dragging

live wall = project.current.wall

// Where a pointer last was on the chart.
data Brush { joint: Int, degrees: F64 }

pub view BendChart() {
  var stroke = Drag<Brush>()

  // The chart has room for every angle and for flat, with a margin above and below.
  live angles = @wall.brackets.angles
  live least = min(degrees(@wall.brackets.most_convex()), 0.0)
  live most = max(degrees(@wall.brackets.most_concave()), 0.0)
  live margin = max((@most - @least) * 0.1, 0.5)
  live range = @most - @least + 2.0 * @margin
  live flat = percent_up(0.0)

  fn percent_up(bend: F64) -> F64 { (bend - @least + @margin) / @range * 100.0 }

  fn brush_at(event: PointerEvent) -> Brush {
    count = @wall.joints.size
    joint = (event.x / event.width * F64(count)).floor().to_int_clamped(0, max(count - 1, 0))
    Brush { joint, degrees: @most + @margin - event.y / event.height * @range }
  }

  fn press(event: PointerEvent) {
    if not dragging.is_pinching and @stroke.begin_by_press(event, brush_at(event)) { move(event) }
  }

  fn move(event: PointerEvent) {
    from = @stroke.led_by(:pointer(event.id)) else return
    to = brush_at(event)
    @stroke.preview(it => paint(edit it.wall, from, to))
    chosen_joint.choose(to.joint)
    @stroke.remember(to)
  }

  <div class="bend-chart">
    <div class="axis" aria-hidden="true">
      for i, angle in @angles
          if i == 0 or i == @angles.size - 1 or (angle == 0 and 22.0 < @flat < 78.0)
          key i {
        <span style.bottom="{percent_up(degrees(angle))}%">{brackets.label(angle)}</span>
      }
    </div>
    <div
      class="bars draggable"
      tabindex="0"
      role="application"
      aria-label="Every joint's angle. Left and right choose a joint, and up and down bend it."
      on.keydown={chosen_joint.press_key(event)}
      on.pointerdown={press(event)}
      on.pointermove={move(event)}
      on.pointerup={@stroke.end(:pointer(event.id), :keep)}
      on.pointercancel={@stroke.end(:pointer(event.id), :abandon)}
    >
      for i, angle in @angles key i { <hr style.bottom="{percent_up(degrees(angle))}%"/> }
      for joint, angle in @wall.joints key joint {
        tip = percent_up(degrees(angle))
        <div class="slot" class.selected={chosen_joint.position == joint} data-angle="{angle}">
          <span
            class.convex={angle < 0}
            style.bottom="{min(tip, @flat)}%"
            style.height="{(tip - @flat).abs()}%"
          ></span>
        </div>
      }
    </div>
  </div>
}

// A quick drag skips joints, so they're bent along the line between the two places.
fn paint(edit wall: Wall, from: Brush, to: Brush) {
  for joint in min(from.joint, to.joint)..=max(from.joint, to.joint) {
    share = if from.joint == to.joint {
      1.0
    } else {
      F64(joint - from.joint) / F64(to.joint - from.joint)
    }

    wanted = from.degrees + (to.degrees - from.degrees) * share
    wall.bend(joint, wall.brackets.nearest_to_degrees(wanted))
  }
}
