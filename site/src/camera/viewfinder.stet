// Shows the wall through the camera.
import browser
import ../project
import ../rules/design { Design }
import ../rules/shot { FocalLength, Shot }
import ./render
import ./scenery { Scene }

var scene = Scene.desert

pub view Viewfinder() {
  // While the slider is moving, the lens is only tried out, so that the whole slide is one step.
  var tried_lens: FocalLength? = none

  live design = Design {
    ..project.current,
    shot: Shot { ..project.current.shot, focal_mm: @tried_lens else project.current.shot.focal_mm },
  }

  live framing = @design.shot.framing(project.footprint, @design.height(), @design.stage)

  task forget_tried_lens {
    restart on project.current.shot.focal_mm

    @tried_lens = none
  }

  task repaint {
    restart on @design, @scene

    await next_draw()
    canvas = document.element("canvas#viewfinder")
    render.draw(canvas.get_context("2d") else return, @design, @scene)
  }

  <section class="group viewfinder" aria-label="Camera">
    <canvas
      id="viewfinder"
      width={render.width}
      height={render.height}
      role="img"
      aria-label="What the camera sees"
    ></canvas>
    <small id="framing" class.warning={@framing != :filled}>{@framing.text}</small>
    <div class="row">
      <input
        type="range"
        class="draggable"
        aria-label="Lens"
        min="10"
        max="100"
        value={@design.shot.focal_mm}
        on.input={@tried_lens = value}
        on.change={project.change(it => it.shot.focal_mm = value)}
      />
      <span class="number">"{@design.shot.focal_mm} mm"</span>
      <select aria-label="Scenery" value={edit @scene}>
        for choice in Scene.all { <option value={choice.name}>{choice.label}</option> }
      </select>
    </div>
  </section>
}
