// The design that's open. It's saved in the browser, and every change to it can be undone.
import storage
import extra/undo
import widgets/toasts
import ./rules/design { Design }
import ./rules/equipment { Equipment, Specs }
import ./rules/reading

var history = undo.History<Design>.new(max_steps: 200)

// The design as a drag has it so far. It's shown, but isn't saved until the drag ends.
var draft: Design? = none

// A drag's right to change the draft. A finger can stay down after its drag has been interrupted,
// and mustn't then join in the next one.
pub type Gesture { number: Int }

pub var latest_gesture = Gesture { number: 0 }

const storage_key = "design"

live store = storage.slot(
  storage_key,
  Design.example(),
  from_text: reading.from_browser,
  on.outside_change: forget_history(),
)

pub live current = @draft else @store.value
pub live is_mid_gesture = @draft is not none
pub live footprint = @current.footprint()
pub live areas = @current.areas()
pub live problems = @current.problems_in(@areas)

pub live is_unreadable = @store.is_unreadable
pub live can_undo = @history.can_undo()
pub live can_redo = @history.can_redo()

// What the browser has saved, whether or not that can be read.
pub fn saved_text() -> Text? { Storage.get(:local, storage_key) }

// Undoing past another tab's change would erase it.
fn forget_history() {
  @history.clear()
  @draft = none
}

// Makes `current` the design that's saved, even if another tab has only just changed it.
pub fn catch_up() {
  @draft = none
  @store.read_again()
}

// Makes one step that can be undone, unless nothing would change.
pub fn replace_with(next: Design) {
  @draft = none
  if next == @store.value { return }
  @history.record(@store.value)
  @store.set(next)
}

// This changes the design that's shown, since that's the one whose joints and chains a handler
// knows. So in the middle of a drag, it keeps the drag so far and ends it.
pub fn change(make_change: fn(edit Design)) {
  var next = copy @current
  make_change(edit next)
  replace_with(next)
}

// Refuses, and says why, if a port, a circuit or an input could then no longer take even one tile.
pub fn change_equipment(make_change: fn(edit Specs)) {
  var specs: Specs = @current.equipment
  make_change(edit specs)
  equipment = Equipment.of(specs) else return toasts.show(specs.shortfall(), kind: :error)
  change(it => it.equipment = equipment)
}

// Drags go through drag.stet, which calls these. This returns none if one is already under way.
pub fn begin_gesture() -> Gesture? {
  if @draft is not none { return none }
  @draft = @store.value
  @latest_gesture.number += 1
  @latest_gesture
}

pub fn is_under_way(gesture: Gesture) -> Bool { @is_mid_gesture and gesture == @latest_gesture }

// Does nothing if the gesture has been interrupted.
pub fn preview(gesture: Gesture, make_change: fn(edit Design)) {
  if is_under_way(gesture) and edit @draft is some(dragged) { make_change(edit dragged) }
}

pub fn keep_gesture() {
  if @draft.take() is some(dragged) { replace_with(dragged) }
}

pub fn abandon_gesture() { @draft = none }

// In the middle of a drag, Undo takes back just that drag.
pub fn undo_step() {
  if @is_mid_gesture { return abandon_gesture() }
  var next = copy @store.value
  if @history.undo(edit next) { @store.set(next) }
}

pub fn redo_step() {
  if @is_mid_gesture { return }
  var next = copy @store.value
  if @history.redo(edit next) { @store.set(next) }
}
