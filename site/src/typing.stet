// Typing that hasn't been entered. The browser's own undo is no use for that, since it keeps one
// history for all the fields, and goes back past what has been entered.
import browser

// What the field with the cursor held before the typing began.
var before = ""

var has_typed = false

fn focused_field() -> HTMLInputElement? { document.active_element?.as<HTMLInputElement>() }

// Text that isn't valid stays in its field after Enter, and so still counts.
pub fn is_under_way() -> Bool {
  field = focused_field() else return false
  @has_typed or not field.validity.valid
}

fn is_in_search() -> Bool { focused_field()?.type == "search" }

fn remember_text() {
  if not is_under_way() and focused_field() is some(field) { @before = field.value }
}

task follow_every_field {
  document.on_beforeinput(event => if event.input_type != "insertLineBreak" { remember_text() })

  // Escape and a search's × empty it with no `beforeinput`.
  document.on_keydown(event => if event.key == "Escape" { remember_text() })
  document.on_click(_ => remember_text())

  // They send a plain input event, but so does a slider or a checkbox.
  document.on_input(event => {
    if event.as<InputEvent>() is not none or is_in_search() { @has_typed = true }
  })

  document.on_keydown(event => if event.key == "Enter" and not event.is_composing {
    @has_typed = false
  })

  document.on_focusin(_ => @has_typed = false)
}

// Does what Tab would, without going on to another field.
pub action enter() {
  overlap if running

  field = focused_field() else return
  field.blur()

  // Stet puts a field back as it's left, if it has refused the text by then. But it doesn't hear
  // of the change until this handler is over, so such a field has to be left a second time.
  await next_draw()
  if field.validity.valid { return }
  field.focus(prevent_scroll: true)
  field.blur()
}

pub fn take_back() {
  field = focused_field() else return
  if is_in_search() {
    // A search acts on each key, so its table has to hear this as typing too.
    field.select()
    _ = document.exec_command(:insert_text, @before)
  } else {
    field.value = @before
    field.set_custom_validity("")
  }

  @has_typed = false

  // A field that's typed in misses another tab's change to it, and catches up only as it's left.
  field.blur()
  field.focus()
}
