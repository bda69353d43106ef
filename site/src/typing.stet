// Typing that hasn't been entered. The browser's own undo is no use for that, since it keeps one
// history for all the fields, and goes back past what has been entered.
import browser

// What the field with the cursor held before the typing began.
var before = ""

var has_typed = false

fn focused_field() -> HTMLInputElement? { document.active_element?.as<HTMLInputElement>() }

// Text that isn't valid stays in its field after Enter, and so still counts.
pub fn is_under_way() -> Bool {
  field = focused_field() else return false
  @has_typed or not field.validity.valid
}

fn remember_text() {
  if not is_under_way() and focused_field() is some(field) { @before = field.value }
}

task watch_every_field {
  document.on_beforeinput(event => if event.input_type != "insertLineBreak" { remember_text() })

  // A slider or a checkbox sends a plain event, which isn't typing.
  document.on_input(event => if event.as<InputEvent>() is not none { @has_typed = true })

  document.on_keydown(event => if event.key == "Enter" and not event.is_composing {
    @has_typed = false
  })

  document.on_focusin(_ => @has_typed = false)
}

// Does what Tab would, without going on to another field.
pub action enter() {
  overlap if running

  field = focused_field() else return
  field.blur()

  // Stet puts a field back as it's left, if it has refused the text by then. But it doesn't hear
  // of the change until this handler is over, so such a field has to be left a second time.
  await next_draw()
  if field.validity.valid { return }
  field.focus(prevent_scroll: true)
  field.blur()
}

pub fn take_back() {
  field = focused_field() else return
  put_text(field, @before)
  @has_typed = false

  // A field that's typed in misses another tab's change to it, and catches up only as it's left.
  field.blur()
  field.focus()
}

// The rest is for the pixel map's search, which differs from the other fields in two ways.

fn is_search(field: HTMLInputElement) -> Bool { field.type == "search" }

// Escape and its × empty it, which counts as typing. But they send no `beforeinput`, and only a
// plain input event.
task watch_search_emptying {
  document.on_keydown(event => if event.key == "Escape" { remember_text() })
  document.on_click(_ => remember_text())
  document.on_input(_ => if focused_field() is some(field) and is_search(field) {
    @has_typed = true
  })
}

// And it acts on each key, so its table has to hear any new text as typing.
fn put_text(field: HTMLInputElement, text: Str) {
  if is_search(field) {
    field.select()
    _ = document.exec_command(:insert_text, text)
  } else {
    field.value = text
    field.set_custom_validity("")
  }
}
