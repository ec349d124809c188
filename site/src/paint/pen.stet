// Small helpers for drawing on a canvas.
import browser
import math { tau }
import ../vector { Vector }

pub type Pen = CanvasRenderingContext2D

// Gives the canvas a pixel for each of the screen's, and returns a pen that works in CSS pixels.
pub fn fitted_pen(canvas: HTMLCanvasElement) -> Pen? {
  ratio = min(window.device_pixel_ratio, 2.0)
  width = (F64(canvas.client_width) * ratio).round().to_int_clamped(0, 8192)
  height = (F64(canvas.client_height) * ratio).round().to_int_clamped(0, 8192)
  if width == 0 or height == 0 { return none }
  if canvas.width != width { canvas.width = width }
  if canvas.height != height { canvas.height = height }
  pen = try canvas.get_context("2d")
  pen.set_transform(ratio, 0, 0, ratio, 0, 0)
  pen.line_cap = :round
  pen.line_join = :round
  pen
}

// Runs `paint` with the pen in ball radii and y pointing up, where `origin` is a pixel.
pub fn in_radii(pen: Pen, origin: Vector, scale: F64, paint: fn()) {
  pen.save()
  pen.translate(origin.x, origin.y)
  pen.scale(scale, -scale)
  paint()
  pen.restore()
}

// Runs `paint` with the origin moved to `point`, and the axes turned counterclockwise.
pub fn placed(pen: Pen, point: Vector, angle: F64, paint: fn()) {
  pen.save()
  pen.translate(point.x, point.y)
  pen.rotate(angle)
  paint()
  pen.restore()
}

pub fn trace_path(pen: Pen, points: [Vector]) {
  pen.begin_path()
  for point in points { pen.line_to(point.x, point.y) }
}

pub fn line(pen: Pen, points: [Vector], width: F64, color: Str) {
  trace_path(pen, points)
  pen.line_width = width
  pen.stroke_style = color
  pen.stroke()
}

pub fn polygon(pen: Pen, points: [Vector], color: Str) {
  trace_path(pen, points)
  pen.fill_style = color
  pen.fill()
}

pub fn oval(pen: Pen, center: Vector, across: F64, up: F64, color: Str, tilt: F64 = 0.0) {
  pen.begin_path()
  pen.ellipse(center.x, center.y, across, up, tilt, 0, tau)
  pen.fill_style = color
  pen.fill()
}

pub fn disk(pen: Pen, center: Vector, radius: F64, color: Str) {
  oval(pen, center, radius, radius, color)
}

pub fn ring(pen: Pen, center: Vector, radius: F64, width: F64, color: Str) {
  pen.begin_path()
  pen.arc(center.x, center.y, radius, 0, tau)
  pen.line_width = width
  pen.stroke_style = color
  pen.stroke()
}

// A disk that fades from one color at its center to another at its edge.
pub fn glow(pen: Pen, center: Vector, radius: F64, inner: Str, outer: Str) {
  fade = pen.create_radial_gradient(center.x, center.y, 0, center.x, center.y, radius)
  fade.add_color_stop(0, inner)
  fade.add_color_stop(1, outer)
  pen.fill_style = fade
  pen.fill_rect(center.x - radius, center.y - radius, 2.0 * radius, 2.0 * radius)
}

// A pointed leaf that bows from its root to its tip.
pub fn blade(pen: Pen, root: Vector, tip: Vector, width: F64, color: Str) {
  waist = root.y + (tip.y - root.y) * 0.7
  pen.begin_path()
  pen.move_to(root.x - width / 2.0, root.y)
  pen.quadratic_curve_to(root.x - width / 2.0, waist, tip.x, tip.y)
  pen.quadratic_curve_to(root.x + width / 2.0, waist, root.x + width / 2.0, root.y)
  pen.fill_style = color
  pen.fill()
}
