// The things on the plan that can be dragged.
import math { pi }
import ../project
import ../rules/brackets
import ../rules/geometry { toward }
import ../rules/wall { End }
import ./chosen_joint
import ./dragging { Handle, aim }
import ./sketch
import ./viewport

// A round handle. Its children are drawn about its center.
pub view Knob(handle: Handle, at: Str, tip: Str, children: view(), ...g) {
  <g ... class="draggable" transform={at} data-tip={tip} on.pointerdown={aim(handle)}>
    <g class="pin knob"><circle r="11"/>children()</g>
  </g>
}

pub view WallHandles() {
  live pose = project.current.pose
  live ahead =
    @pose.point() + toward(@pose.heading.to_radians() - pi / 2.0) * (42.0 / viewport.shown.scale)

  <polyline class="stem" points={viewport.shown.points([@pose.point(), @ahead])}/>
  <Knob id="turn" handle={:turn} at={viewport.shown.move_to(@ahead)} tip="Drag to turn the wall">
    <path d="M 4.5 2 A 5 5 0 1 1 4 -3 M 4.8 -6 V -2.4 H 1.2"/>
  </Knob>
  for joint, angle in project.current.wall.joints key joint {
    <JointDot joint={joint} label={brackets.label(angle)}/>
  }
  for end in End.all {
    (corner, outward) = project.footprint.tip(end)
    <Knob
      id="end-{end.name}"
      handle={:end(end)}
      at={viewport.shown.move_to(corner + outward * (20.0 / viewport.shown.scale))}
      tip="Click to add a column, or drag to add and remove"
    >
      <path d="M -5 0 H 5 M 0 -5 V 5"/>
    </Knob>
  }
}

view JointDot(joint: Int, label: Str) {
  live reach = min(project.current.equipment.tile.width() * viewport.shown.scale / 2.0, 14.0)

  // The label goes in front of the wall, where there's nothing else to hide.
  corner = project.footprint.corners.get(joint + 1) else return
  front = project.footprint.behind(joint + 1, -22.0 / viewport.shown.scale)

  <g
    id="joint-{joint + 1}"
    class="joint draggable"
    class.selected={chosen_joint.position == joint}
    on.pointerdown={aim(:joint(joint))}
  >
    <g transform={viewport.shown.move_to(corner)}>
      <circle class="reach" r={@reach}/>
      <circle class="dot" r={min(@reach * 0.45, 4.0)}/>
    </g>
    <g transform={viewport.shown.move_to(front)}><text class="pin" y="4">{label}</text></g>
  </g>
}

pub view ShotHandles() {
  live shot = project.current.shot

  <Knob
    id="actor"
    handle={:actor}
    at={viewport.shown.move_to(@shot.actor.point())}
    tip="The actor, whom the camera follows"
  >
    <path d="M -2.4 -3 a 2.4 2.4 0 1 0 4.8 0 a 2.4 2.4 0 1 0 -4.8 0 M -5 5.5 a 5 4 0 0 1 10 0"/>
  </Knob>
  <Knob
    id="camera"
    handle={:camera}
    at={viewport.shown.move_to(@shot.camera.point())}
    tip="The camera"
  >
    <path
      d="M -6 -3.5 h 8 v 7 h -8 z M 2 -1 l 4 -2.2 v 6.4 l -4 -2.2"
      transform="rotate({-@shot.forward().angle().to_degrees()})"
    />
  </Knob>
}

pub view CurveHandles() {
  <polyline class="guide" points={viewport.shown.points(sketch.path)}/>
  for i, handle in sketch.outline.handles key i {
    <g
      class="guide-handle draggable"
      transform={viewport.shown.move_to(handle.point)}
      on.pointerdown={aim(:guide(i))}
    >
      <circle class="pin" r="8"/>
    </g>
  }
}
