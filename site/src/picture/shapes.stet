// Small strokes that the paintings share.
import browser
import math { tau }
import ../rules/vector { Vector }

pub type Pen = CanvasRenderingContext2D

// Adds a line to the pen's path.
pub fn line(pen: Pen, from: Vector, to: Vector) {
  pen.move_to(from.x, from.y)
  pen.line_to(to.x, to.y)
}

// Strokes the path, and begins the next.
pub fn stroke(pen: Pen, color: Str, width: F64) {
  pen.stroke_style = color
  pen.line_width = width
  pen.stroke()
  pen.begin_path()
}

pub fn disc(pen: Pen, center: Vector, radius: F64, color: Str) {
  pen.fill_style = color
  pen.arc(center.x, center.y, radius, 0, tau)
  pen.fill()
  pen.begin_path()
}
