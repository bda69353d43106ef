// The stage plan, seen from above.
import ../project
import ./drawing { Caption, ColumnNumbers, Floor, WallShape }
import ./lens { Lens, view_height, view_width }

pub view Board() {
  live lens = Lens(project.current.stage)

  <svg
    id="plan"
    class="plan"
    viewBox="0 0 {view_width} {view_height}"
    role="img"
    aria-label="Stage plan"
  >
    <Floor stage={project.current.stage} lens={@lens}/>
    <WallShape lens={@lens}/>
    <ColumnNumbers lens={@lens}/>
    for i, obstacle in project.current.stage.obstacles key i {
      <g class="obstacle">
        <polygon points={@lens.points(obstacle.shape().corners)}/>
        <Caption
          at={@lens.move_to(obstacle.shape().corners[2].mix(obstacle.shape().corners[3], 0.5))}
          dy={-6.0}
        >
          {obstacle.name}
        </Caption>
      </g>
    }
  </svg>
}
