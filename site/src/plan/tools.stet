// The bar above the plan, which chooses what a drag does.
import icons { Icon }
import ./sketch

pub view Tools() {
  <div class="tools">
    <div class="segmented" role="group" aria-label="Tool">
      <button aria-pressed={not sketch.is_on} on.click={sketch.turn(false)}>
        <Icon name={icons.mouse_pointer_2}/>"Arrange"
      </button>
      <button aria-pressed={sketch.is_on} on.click={sketch.turn(true)}>
        <Icon name={icons.spline}/>"Draw a curve"
      </button>
    </div>
    <p id="hint" class="muted" role="status">
      if not sketch.is_on {
        "Drag the wall to move it, a dot to bend that joint, or a + to set down more columns."
      } else if sketch.verdict is some(verdict) {
        {verdict}
      } else {
        "Drag across the floor to draw a new wall, or drag a handle to reshape this one."
      }
    </p>
  </div>
}
