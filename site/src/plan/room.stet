// The stage's size and its obstacles, on the plan and in the panel.
import icons { Icon }
import ../panel { Field, Folded }
import ../project { change }
import ../rules/stage { Obstacle, max_obstacles }
import ./dragging { aim }
import ./drawing { Caption }
import ./viewport

pub view Obstacles() {
  for i, obstacle in project.current.stage.obstacles key i {
    corners = obstacle.shape().corners
    <g class="obstacle movable draggable" on.pointerdown={aim(:obstacle(i))}>
      <polygon points={viewport.shown.points(corners)}/>
      <Caption at={viewport.shown.move_to(corners[2].mix(corners[3], 0.5))} dy={-6.0}>
        {obstacle.name}
      </Caption>
    </g>
  }
}

pub view StageSettings() {
  live room = project.current.stage

  <Folded title="Stage" gist={@room.obstacles.size.with_noun("obstacle", "obstacles")}>
    <div class="fields three">
      <Field label="Stage width" unit="m">
        <input value={@room.width} on.change={change(it => it.stage.width = value)}/>
      </Field>
      <Field label="Stage depth" unit="m">
        <input value={@room.depth} on.change={change(it => it.stage.depth = value)}/>
      </Field>
      <Field label="Clear height" unit="m">
        <input value={@room.height} on.change={change(it => it.stage.height = value)}/>
      </Field>
    </div>
    for i, obstacle in @room.obstacles key i { <ObstacleFields position={i} obstacle={obstacle}/> }
    <button
      disabled={@room.obstacles.size == max_obstacles}
      on.click={change(it => it.stage.add_obstacle())}
    >
      <Icon name={icons.plus}/>"Add an obstacle"
    </button>
  </Folded>
}

view ObstacleFields(position: Int, obstacle: Obstacle) {
  fn put(changed: Obstacle) { change(it => it.stage.obstacles[position] = changed) }

  <div class="obstacle-fields" role="group" aria-label={obstacle.name}>
    <input
      aria-label="Obstacle's name"
      value={obstacle.name}
      on.change={put(Obstacle { ..obstacle, name: value })}
    />
    <button
      class="ghost icon"
      aria-label="Remove {obstacle.name}"
      on.click={change(it => it.stage.obstacles.remove(position))}
    >
      <Icon name={icons.trash_2}/>
    </button>
    <div class="fields four">
      <Field label="Across">
        <input value={obstacle.x} on.change={put(Obstacle { ..obstacle, x: value })}/>
      </Field>
      <Field label="Back">
        <input value={obstacle.y} on.change={put(Obstacle { ..obstacle, y: value })}/>
      </Field>
      <Field label="Width">
        <input value={obstacle.width} on.change={put(Obstacle { ..obstacle, width: value })}/>
      </Field>
      <Field label="Depth">
        <input value={obstacle.depth} on.change={put(Obstacle { ..obstacle, depth: value })}/>
      </Field>
    </div>
  </div>
}
