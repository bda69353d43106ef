// Paints stand-in scenery, as it would be sent to the wall. Everything is measured in meters of
// wall, so a longer wall shows more of the landscape.
import browser
import math { tau }

pub table Scene | label: Str       | sky: [Str; 3]                     | sun: Str  | land: [Str; 3] {
  desert        | "Desert dusk"    | ["#2a2464", "#e2566b", "#ffc46b"] | "#fff3c9" | ["#c2595a", "#853554", "#451f3e"]
  peaks         | "Alpine morning" | ["#1c62b8", "#7dbdf0", "#f4f1e4"] | "#ffffff" | ["#a9c4e4", "#5b85b4", "#234a5c"]
  city          | "City at night"  | ["#050820", "#1f1a5c", "#b8399a"] | "#dfe6ff" | ["#4a2a82", "#261858", "#0d0a28"]
}

pub fn paint(scene: Scene, length: F64, height: F64) -> OffscreenCanvas {
  per_meter = min(2400.0 / length, 600.0 / height)
  picture = OffscreenCanvas((length * per_meter).ceil(), (height * per_meter).ceil())
  pen = picture.get_context("2d") else return picture

  // From here on, the origin is on the floor at the wall's middle, and y is up.
  pen.translate(F64(picture.width) / 2.0, picture.height)
  pen.scale(F64(picture.width) / length, -F64(picture.height) / height)
  paint_sky(pen, scene, length, height)
  for layer in 0..3 { paint_ridge(pen, scene, layer, length) }
  picture
}

fn paint_sky(pen: OffscreenCanvasRenderingContext2D, scene: Scene, length: F64, height: F64) {
  sky = pen.create_linear_gradient(0, 4.2, 0, 1.3)
  for i, color in scene.sky { sky.add_color_stop(F64(i) / 2.0, color) }
  pen.fill_style = sky
  pen.fill_rect(-length / 2.0, 0, length, height)

  pen.fill_style = scene.sun
  for (radius, alpha) in [(1.0, 0.1), (0.65, 0.15), (0.38, 1.0)] {
    pen.global_alpha = alpha
    pen.begin_path()
    pen.arc(2.0, if scene == :desert { 2.25 } else { 3.0 }, radius, 0, tau)
    pen.fill()
  }
}

fn paint_ridge(pen: OffscreenCanvasRenderingContext2D, scene: Scene, layer: Int, length: F64) {
  // Each nearer layer is lower, and starts elsewhere along the same skyline.
  (base, relief) = (1.35 - 0.48 * F64(layer), 1.0 - 0.24 * F64(layer))
  steps = 500
  pen.fill_style = scene.land[layer]
  pen.begin_path()
  pen.move_to(-length / 2.0, 0)
  for step in 0..=steps {
    x = length * (F64(step) / F64(steps) - 0.5)
    pen.line_to(x, base + relief * skyline(scene, x + 17.0 * F64(layer)))
  }

  pen.line_to(length / 2.0, 0)
  pen.fill()
}

// The land's height at x, from about 0 to 1.3.
fn skyline(scene: Scene, x: F64) -> F64 {
  match scene {
    :desert =>
      (noise(x * 0.8) * 5.0 - 2.4).clamp(0.0, 0.85) + noise(x * 2.0) * 0.2 + noise(x * 9.0) * 0.05
    :peaks => noise(x * 0.7) * 1.1 + noise(x * 2.3) * 0.35 + noise(x * 7.0) * 0.1
    :city => scatter((x * 2.4).floor()).powi(2) * 1.3
  }
}

fn noise(x: F64) -> F64 {
  (before, after) = (scatter(x.floor()), scatter(x.floor() + 1.0))
  before + (after - before) * (x - x.floor())
}

// A number from 0 to 1 that looks random, but is always the same for the same whole number.
fn scatter(whole: F64) -> F64 { ((whole * 12.9898).sin() * 43758.5453).floor_mod(1.0) }
