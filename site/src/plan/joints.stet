// The section under the plan, with the chosen joint's buttons and the chart of them all.
import icons { Icon }
import ../project
import ../rules/brackets
import ./chart { BendChart }
import ./chosen_joint

live wall = project.current.wall

pub view Joints() {
  <section class="joints" aria-label="Joints">
    if chosen_joint.position is some(joint) {
      <JointButtons joint={joint}/>
      <BendChart/>
    } else {
      <p class="muted">"One column has no joints. Add another, and you can bend between them."</p>
    }
  </section>
}

view JointButtons(joint: Int) {
  <div class="row">
    <div class="chooser">
      <button
        class="ghost icon small"
        aria-label="Previous joint"
        disabled={joint == 0}
        on.click={chosen_joint.choose(joint - 1)}
      >
        <Icon name={icons.chevron_left}/>
      </button>
      <h2>"Joint {joint + 1}" <small>"columns {joint + 1} and {joint + 2}"</small></h2>
      <button
        class="ghost icon small"
        aria-label="Next joint"
        disabled={joint + 1 >= @wall.joints.size}
        on.click={chosen_joint.choose(joint + 1)}
      >
        <Icon name={icons.chevron_right}/>
      </button>
    </div>
    <div class="segmented" role="group" aria-label="Angle">
      for i, angle in @wall.brackets.angles key i {
        <button
          aria-pressed={@wall.joints.get(joint) == angle}
          on.click={project.change(it => it.wall.bend(joint, angle))}
        >
          {brackets.label(angle)}
        </button>
      }
    </div>
    <button
      class="ghost small"
      on.click={project.change(it => it.wall.bend_all(it.wall.joints[joint]))}
    >
      "Use on every joint"
    </button>
    <small class="muted end wide-only">"Drag across the bars to bend many."</small>
  </div>
}
