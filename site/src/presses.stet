// A press on anything with the class "draggable" first enters the typing, which may redraw the
// page. The browser still gives the press to what was there before, so drag.stet asks `is_stale`
// before it begins a drag.
import browser
import page { Rect }
import ./typing

// A finger that just misses a handle is given to it anyway. `near_miss` then has the handle's box.
data Press { target: Element, near_miss: Rect? }

// It's none unless the latest press entered some typing.
var press_that_entered: Press? = none

// This hears a press before any handler does, and the page is redrawn in between.
task enter_typing_first {
  window.on_pointerdown(event => {
    @press_that_entered = none
    target = event.target_element?.closest(".draggable") else return
    if not typing.is_under_way() { return }
    is_hit = is_at(target, event.client_x, event.client_y)
    @press_that_entered = Press { target, near_miss: if is_hit { none } else { box_of(target) } }
    typing.enter()
  }, capture: true)
}

// A tap clicks whatever is there as the finger lifts, and so could dismiss the message that it
// brought up. A click by the keyboard has no `detail`.
task keep_message {
  window.on_click(event => {
    is_on_message = event.target_element?.closest("#notices, [data-kind]") is not none
    if is_on_message and @press_that_entered is not none and event.detail > 0 {
      event.stop_propagation()
    }
  }, capture: true)
}

// Whether the typing took away what was pressed, or put something else in its place.
pub fn is_stale(event: PointerEvent) -> Bool {
  press = @press_that_entered else return false
  not is_at(press.target, event.client_x, event.client_y)
    and press.near_miss != box_of(press.target)
}

// This looks through whatever can't be dragged, since the typing's message may come up right there.
fn is_at(target: Element, x: F64, y: F64) -> Bool {
  draggables = document.elements_from_point(x, y).filter_map(it => it.closest(".draggable"))
  target.is_same_node(draggables.first())
}

fn box_of(target: Element) -> Rect {
  box = target.get_bounding_client_rect()
  Rect { x: box.x, y: box.y, width: box.width, height: box.height }
}
