// The joint that's chosen, and the arrow keys that choose and bend it on the plan and the chart.
import ../project

// This is kept while the wall is too short to have it.
var wanted = 11

live wall = project.current.wall

// It's none if the wall is a single column.
pub live position = if @wall.joints.is_empty() {
  none
} else {
  some(min(@wanted, @wall.joints.size - 1))
}

pub fn choose(joint: Int) { @wanted = max(joint, 0) }

pub fn press_key(event: KeyEvent) {
  joint = @position else return
  if event.ctrl or event.meta or event.alt or project.is_mid_gesture { return }
  match event.key {
    "ArrowLeft" => choose(joint - 1)
    "ArrowRight" => choose(joint + 1)
    "ArrowUp" => step(joint, 1)
    "ArrowDown" => step(joint, -1)
    else => return
  }

  event.prevent_default()
}

fn step(joint: Int, stops: i32) {
  project.change(it => it.wall.bend(joint, it.wall.brackets.step(it.wall.joints[joint], stops)))
}
