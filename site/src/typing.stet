// Typing that hasn't been entered. The browser's own undo is no use for that, since it keeps one
// history for all the fields, and goes back past what has been entered.
import browser

// What the field with the cursor held before the typing began.
var before = ""

var has_typed = false

fn focused_field() -> HTMLInputElement? { document.active_element?.as<HTMLInputElement>() }

// Text that isn't valid stays in its field after Enter, and so still counts.
pub fn is_under_way() -> Bool {
  field = focused_field() else return false
  @has_typed or not field.validity.valid
}

task follow_every_field {
  document.on_beforeinput(event => {
    if event.input_type == "insertLineBreak" or is_under_way() { return }
    @before = focused_field()?.value else return
  })

  // A slider or a checkbox sends an input event too, but of another type.
  document.on_input(event => {
    if event.as<InputEvent>() is not none { @has_typed = true }
  })

  document.on_keydown(event => if event.key == "Enter" and not event.is_composing {
    @has_typed = false
  })

  document.on_focusin(_ => @has_typed = false)
}

// Does what Tab would, without going on to another field.
pub action enter() {
  overlap if running

  field = focused_field() else return
  field.blur()

  // Stet puts a field back as it's left, if it has refused the text by then. But it doesn't hear
  // of the change until this handler is over, so such a field has to be left a second time.
  await next_draw()
  if field.validity.valid { return }
  field.focus(prevent_scroll: true)
  field.blur()
}

pub fn take_back() {
  field = focused_field() else return
  field.value = @before
  field.set_custom_validity("")
  @has_typed = false

  // A field that's typed in misses another tab's change to it, and catches up only as it's left.
  field.blur()
  field.focus()
}
