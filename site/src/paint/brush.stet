// The few shapes that every picture here is made of.
import browser
import math { tau }
import ../scene/camera { Point }

pub type Pen = CanvasRenderingContext2D

pub const ink = "#43230f"
pub const cream = "#fff6df"

pub fn oval(pen: Pen, x: F64, y: F64, across: F64, down: F64, color: Str, tilt: F64 = 0.0) {
  pen.fill_style = color
  pen.begin_path()
  pen.ellipse(x, y, across, down, tilt, 0, tau)
  pen.fill()
}

pub fn trace_circle(pen: Pen, x: F64, y: F64, radius: F64) {
  pen.begin_path()
  pen.arc(x, y, radius, 0, tau)
}

pub fn disc(pen: Pen, x: F64, y: F64, radius: F64, color: Str) {
  pen.fill_style = color
  trace_circle(pen, x, y, radius)
  pen.fill()
}

pub fn block(pen: Pen, x: F64, y: F64, width: F64, height: F64, color: Str) {
  pen.fill_style = color
  pen.fill_rect(x, y, width, height)
}

fn trace_path(pen: Pen, points: [(F64, F64)]) {
  pen.begin_path()
  for (x, y) in points { pen.line_to(x, y) }
}

pub fn polygon(pen: Pen, points: [(F64, F64)], color: Str) {
  pen.fill_style = color
  trace_path(pen, points)
  pen.fill()
}

pub fn stroke(pen: Pen, width: F64, color: Str) {
  pen.stroke_style = color
  pen.line_width = width
  pen.stroke()
}

pub fn line(pen: Pen, points: [(F64, F64)], width: F64, color: Str) {
  trace_path(pen, points)
  stroke(pen, width, color)
}

// Runs `paint` with its origin at (x, y) and a unit of `size`, and then puts the pen back as it
// was.
pub fn placed(pen: Pen, x: F64, y: F64, size: F64, paint: fn()) {
  pen.save()
  pen.translate(x, y)
  pen.scale(size, size)
  paint()
  pen.restore()
}

pub fn around(pen: Pen, point: Point, size: F64, paint: fn()) {
  placed(pen, point.x, point.y, size, paint)
}

// A number from 0 to 1 that looks random, but is the same in every frame.
pub fn scatter(n: Int) -> F64 { ((F64(n) * 12.9898 + 4.1).sin() * 43758.5453).floor_mod(1.0) }
