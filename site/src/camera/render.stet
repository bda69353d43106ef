// Draws the camera's view, one upright band at a time.
import browser
import math { tau }
import ../rules/design { Design }
import ../rules/shot { Hit, frame_ratio, lens_height }
import ../rules/stage { meters }
import ./scenery { Scene }

pub const width = 720.0
pub const height = 360.0

// Like a real viewfinder, this shows a little more than the frame.
const frame_width = width / 1.3
const band_width = 2.0
const horizon = height / 2.0

pub fn draw(pen: CanvasRenderingContext2D, design: Design, scene: Scene) {
  // This is how many pixels tall a meter is, a meter ahead of the camera.
  zoom = frame_width / 2.0 / design.shot.half_width()
  picture = scenery.paint(scene, design.length(), design.height())
  footprint = design.footprint()

  draw_room(pen)
  for band in 0..(width / band_width).to_int_clamped() {
    x = F64(band) * band_width
    across = (2.0 * x + band_width - width) / frame_width
    hit = design.shot.look(across, footprint, design.stage) else continue
    draw_band(pen, x, hit, zoom / hit.depth, design, picture)
  }

  // The actor is hidden by anything that's nearer, and is left out from very close.
  depth = design.shot.actor_depth()
  nearest = design.shot.look(0.0, footprint, design.stage)?.depth else depth
  if 0.5 < depth <= nearest { draw_actor(pen, zoom / depth) }
  draw_frame_lines(pen)
}

fn draw_room(pen: CanvasRenderingContext2D) {
  pen.fill_style = "#06070b"
  pen.fill_rect(0, 0, width, horizon)
  pen.fill_style = "#14161d"
  pen.fill_rect(0, horizon, width, height - horizon)
}

// `meter` is how many pixels tall a meter is at the hit's depth.
fn draw_band(
  pen: CanvasRenderingContext2D,
  x: F64,
  hit: Hit,
  meter: F64,
  design: Design,
  picture: OffscreenCanvas,
) {
  floor = horizon + lens_height * meter
  tall = meter
    * if hit.surface is :obstacle { meters(design.stage.height) } else { design.height() }
  if hit.surface is :face(along) {
    source = along.clamp(0.0, 1.0) * F64(picture.width - 1)
    pen.draw_image(picture, source, 0, 1, picture.height, x, floor - tall, band_width, tall)

    // The floor reflects the wall faintly.
    pen.save()
    pen.global_alpha = 0.2
    pen.scale(1, -1)
    pen.draw_image(
      picture,
      source,
      0,
      1,
      picture.height,
      x,
      -floor - tall * 0.6,
      band_width,
      tall * 0.6,
    )
    pen.restore()
  } else {
    pen.fill_style = if hit.surface is :back { "#232834" } else { "#3a4252" }
    pen.fill_rect(x, floor - tall, band_width, tall)
  }
}

// The right half of a standing figure, in meters, from the neck down round to between the legs.
const half_figure = [
  (0.05, 1.56), (0.06, 1.5), (0.21, 1.44), (0.25, 1.3), (0.29, 0.82), (0.23, 0.8), (0.18, 1.22),
  (0.16, 1.02), (0.18, 0.86), (0.16, 0.08), (0.2, 0.0), (0.06, 0.0), (0.0, 0.8),
]

fn draw_actor(pen: CanvasRenderingContext2D, meter: F64) {
  pen.save()
  pen.translate(width / 2.0, horizon + lens_height * meter)
  pen.scale(meter, -meter)
  pen.fill_style = "#05050a"
  pen.begin_path()
  for (x, y) in half_figure { pen.line_to(x, y) }
  for (x, y) in half_figure.reversed() { pen.line_to(-x, y) }
  pen.fill()
  pen.begin_path()
  pen.ellipse(0, 1.65, 0.09, 0.12, 0, 0, tau)
  pen.fill()
  pen.restore()
}

fn draw_frame_lines(pen: CanvasRenderingContext2D) {
  frame_height = frame_width / frame_ratio
  (left, top) = ((width - frame_width) / 2.0, (height - frame_height) / 2.0)
  pen.fill_style = "rgb(0 0 0 / 0.35)"
  pen.begin_path()
  pen.rect(0, 0, width, height)
  pen.rect(left, top, frame_width, frame_height)
  pen.fill(fill_rule: :evenodd)
  pen.stroke_style = "rgb(255 255 255 / 0.75)"
  pen.line_width = 2
  pen.stroke_rect(left, top, frame_width, frame_height)
}
