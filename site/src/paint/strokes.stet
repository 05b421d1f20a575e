// Short ways to draw with vectors.
import browser
import math { tau }
import ../rules/vector { Vector }

pub type Pen = CanvasRenderingContext2D

// Gives the canvas a pixel for each of the screen's, and returns its size in the page's pixels,
// which the pen then draws in.
pub fn fit(pen: Pen) -> Vector {
  canvas = pen.canvas
  size = Vector { x: F64(canvas.client_width), y: F64(canvas.client_height) }
  density = min(window.device_pixel_ratio, 2.0)
  width = (size.x * density).round().to_int_clamped()
  height = (size.y * density).round().to_int_clamped()
  if canvas.width != width { canvas.width = width }
  if canvas.height != height { canvas.height = height }
  pen.set_transform(density, 0, 0, density, 0, 0)
  pen.line_cap = :round
  pen.line_join = :round
  size
}

// Starts a path through the points.
pub fn path(pen: Pen, points: [Vector]) {
  pen.begin_path()
  for point in points { pen.line_to(point.x, point.y) }
}

pub fn polygon(pen: Pen, corners: [Vector]) {
  path(pen, corners)
  pen.close_path()
}

pub fn circle(pen: Pen, center: Vector, radius: F64) {
  pen.begin_path()
  pen.arc(center.x, center.y, radius, 0, tau)
}

pub fn fill(pen: Pen, color: Str) {
  pen.fill_style = color
  pen.fill()
}

pub fn stroke(pen: Pen, color: Str, width: F64) {
  pen.stroke_style = color
  pen.line_width = width
  pen.stroke()
}

// For hundreds of strokes, this is quicker than giving each a color of its own.
pub fn faint_stroke(pen: Pen, opacity: F64, width: F64) {
  pen.global_alpha = opacity.clamp(0.0, 1.0)
  pen.line_width = width
  pen.stroke()
  pen.global_alpha = 1
}

pub fn dash(pen: Pen, color: Str, width: F64, on: F64, off: F64) {
  pen.set_line_dash([on, off])
  stroke(pen, color, width)
  pen.set_line_dash(List<F64>())
}

// Fills a disc with a color, such as "255 120 80", that fades out toward its rim.
pub fn glow(pen: Pen, center: Vector, radius: F64, rgb: Str, opacity: F64) {
  shade = pen.create_radial_gradient(center.x, center.y, 0, center.x, center.y, radius)
  for at in [0.0, 0.25, 0.5, 0.75, 1.0] {
    shade.add_color_stop(at, tint(rgb, opacity * (1.0 - at * at)))
  }

  circle(pen, center, radius)
  pen.fill_style = shade
  pen.fill()
}

pub fn tint(rgb: Str, opacity: F64) -> Text { "rgb({rgb} / {opacity.clamp(0.0, 1.0).to_fixed(3)})" }

// Writes centered text, with a rim of `halo` that keeps it legible over anything.
pub fn label(pen: Pen, text: Str, at: Vector, font: Str, color: Str, halo: Str) {
  pen.font = font
  pen.text_align = :center
  pen.text_baseline = :middle
  pen.stroke_style = halo
  pen.line_width = 3
  pen.stroke_text(text, at.x, at.y)
  pen.fill_style = color
  pen.fill_text(text, at.x, at.y)
}

// A number from 0 to 1 that looks random, but is always the same for the same arguments. It lets
// spray and ripples be drawn from the clock alone, with nothing to remember.
pub fn noise(first: Int, second: Int = 0, third: Int = 0) -> F64 {
  (
    (F64(first) * 12.9898 + F64(second) * 78.233 + F64(third) * 37.719).sin() * 43758.5453
  ).floor_mod(1.0)
}
