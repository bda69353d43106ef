// The stage plan, seen from above.
import extra/zoomable/buttons
import ../project
import ./chosen_joint
import ./dragging { aim }
import ./drawing { ColumnNumbers, Floor, Sightlines, WallShape }
import ./handles { CurveHandles, ShotHandles, WallHandles }
import ./lens { view_height, view_width }
import ./room { Obstacles }
import ./sketch
import ./viewport

pub view Board() {
  task start_afresh { dragging.forget_pointers() }

  <div class="plan-frame">
    <svg
      class="plan draggable"
      class.sketching={sketch.is_on}
      viewBox="0 0 {view_width} {view_height}"
      tabindex="0"
      role="img"
      aria-label="Stage plan"
      on.keydown={
        if event.shift { viewport.press_key(event) } else { chosen_joint.press_key(event) }
      }
      on.pointerdown={dragging.press(event)}
      on.pointermove={dragging.move(event)}
      on.pointerup={dragging.lift(event, :keep)}
      on.pointercancel={dragging.lift(event, :abandon)}
      on.wheel={viewport.wheel(event)}
    >
      <Floor stage={project.current.stage} lens={viewport.shown}/>
      <Sightlines lens={viewport.shown}/>
      <g class="movable" class.draggable={not sketch.is_on} on.pointerdown={aim(:wall)}>
        <WallShape lens={viewport.shown}/>
      </g>
      <ColumnNumbers lens={viewport.shown}/>
      <Obstacles/>
      <ShotHandles/>
      if sketch.is_on { <CurveHandles/> } else { <WallHandles/> }
    </svg>
    <div class="legend" aria-hidden="true">
      <span class="tiles">"Tiles"</span>
      <span>"Supports"</span>
      <span class="service">"Service space"</span>
    </div>
    <buttons.Buttons
      can_zoom_in={viewport.can_zoom_in}
      can_zoom_out={true}
      on.zoom={viewport.zoom(value)}
    />
  </div>
}
