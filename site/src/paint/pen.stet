// Small helpers for drawing on a canvas.
import browser
import math { tau }
import ../rules/vector { Vector }
import ./color { Color, space }

pub type Pen = CanvasRenderingContext2D

// Gives the canvas one pixel for each of the screen's, up to a density past which nobody could
// tell, and sets the pen to draw in CSS pixels. Returns the size in those.
pub fn fit(pen: Pen) -> Vector {
  canvas = pen.canvas
  size = Vector { x: F64(max(1, canvas.client_width)), y: F64(max(1, canvas.client_height)) }
  density = window.device_pixel_ratio.clamp(1.0, 2.0)
  (width, height) = ((size.x * density).round(), (size.y * density).round())
  if F64(canvas.width) != width { canvas.width = width }
  if F64(canvas.height) != height { canvas.height = height }
  pen.set_transform(density, 0, 0, density, 0, 0)
  size
}

// Adds a circle to the current path.
pub fn circle(pen: Pen, center: Vector, radius: F64) {
  pen.move_to(center.x + radius, center.y)
  pen.arc(center.x, center.y, radius, 0, tau)
}

// A soft light that fades from the inner radius to the outer.
pub fn glow(pen: Pen, center: Vector, inner: F64, outer: F64, color: Color, alpha: F64) {
  light = pen.create_radial_gradient(center.x, center.y, inner, center.x, center.y, outer)
  light.add_color_stop(0, color.css(alpha: alpha))
  light.add_color_stop(0.35, color.css(alpha: alpha * 0.35))
  light.add_color_stop(1, color.css(alpha: 0.0))
  pen.fill_style = light
  pen.fill_rect(center.x - outer, center.y - outer, 2.0 * outer, 2.0 * outer)
}

pub fn label(pen: Pen, text: Str, center: Vector, color: Color, alpha: F64 = 1.0) {
  use_label_font(pen)
  pen.fill_style = color.css(alpha: alpha)
  pen.fill_text(text, center.x, center.y)
}

// A dark border to put a label on, which keeps what's behind it out of the letters.
pub fn outline(pen: Pen, text: Str, center: Vector) {
  pen.save()
  use_label_font(pen)
  pen.line_width = 4
  pen.line_join = :round
  pen.stroke_style = space.css(alpha: 0.85)
  pen.stroke_text(text, center.x, center.y)
  pen.restore()
}

fn use_label_font(pen: Pen) {
  pen.font = "12px system-ui, sans-serif"
  pen.text_align = :center
  pen.text_baseline = :middle
}
