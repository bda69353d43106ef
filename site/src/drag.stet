// A drag, which changes the design as it goes and is then one step to undo. The plan, the chart and
// the chain's pen each keep one, and it does the checks that they all need.
import ./presses
import ./project { Gesture }
import ./rules/design { Design }

// What a drag listens to. It ignores any other pointer.
pub type Leader = pointer(Int) | keys

pub type Ending = keep | abandon

// `T` is whatever has to be remembered from one move to the next.
pub type Drag<T: Copy> { latest: Begun<T>? }

data Begun<T> { leader: Leader, gesture: Gesture, memory: T }

pub fn Drag.new() -> Drag<T> { Drag { latest: none } }

// Returns false, and begins nothing, if it's another button than the main one, if the press's own
// typing took away what was pressed, or if something is already being dragged.
pub fn Drag.begin_by_press(edit self, event: PointerEvent, take memory: T) -> Bool {
  event.button == 0 and not presses.is_stale(event) and @begin(:pointer(event.id), memory)
}

// Returns false if something is already being dragged.
pub fn Drag.begin_by_keys(edit self, take memory: T) -> Bool { @begin(:keys, memory) }

fn Drag.begin(edit self, leader: Leader, take memory: T) -> Bool {
  gesture = project.begin_gesture() else return false
  @latest = Begun { leader, gesture, memory }
  true
}

// It's none once the drag is over. Escape, Undo or any other change ends it, though its pointer may
// still be down.
pub fn Drag.memory(self) -> T? {
  begun = try @latest
  if project.is_under_way(begun.gesture) { begun.memory } else { none }
}

// The same, but it's also none if this isn't the drag's leader. Each move starts by asking this.
pub fn Drag.led_by(self, leader: Leader) -> T? {
  if @latest?.leader == leader { @memory() } else { none }
}

pub fn Drag.remember(edit self, take memory: T) {
  if edit @latest is some(begun) { begun.memory = memory }
}

// Shows a change without saving it. This does nothing once the drag is over.
pub fn Drag.preview(self, make_change: fn(edit Design)) {
  if @latest is some(begun) { project.preview(begun.gesture, make_change) }
}

// Does nothing if the drag is already over, or this isn't its leader.
pub fn Drag.end(self, leader: Leader, ending: Ending) {
  if @led_by(leader) is none { return }
  match ending {
    :keep => project.keep_gesture()
    :abandon => project.abandon_gesture()
  }
}
