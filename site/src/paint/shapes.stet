// Short ways to draw the few shapes that the city is made of.
import browser
import math { tau }
import ../rules/geometry { Area, Point }

pub type Pen = CanvasRenderingContext2D

pub fn fill(pen: Pen, area: Area, color: Str) {
  pen.fill_style = color
  pen.fill_rect(area.left, area.top, area.width(), area.height())
}

pub fn outline(pen: Pen, area: Area, color: Str, width: F64) {
  pen.stroke_style = color
  pen.line_width = width
  pen.stroke_rect(area.left, area.top, area.width(), area.height())
}

pub fn disc(pen: Pen, at: Point, radius: F64, color: Str) {
  pen.fill_style = color
  pen.begin_path()
  pen.arc(at.x, at.y, radius, 0, tau)
  pen.fill()
}

pub fn line(pen: Pen, points: [Point], color: Str, width: F64) {
  pen.stroke_style = color
  pen.line_width = width
  pen.begin_path()
  for point in points { pen.line_to(point.x, point.y) }
  pen.stroke()
}
