// Which part of the city is on the screen.
import ../rules/geometry { Area, Point }

pub const max_scale = 24.0

// `scale` is in CSS pixels for each unit of the plan, and `width` and `height` are the canvas's.
pub data Camera { middle: Point, scale: F64, width: F64, height: F64 }

// The same screen, showing all of this area as large as it can.
pub fn Camera.framing(self, area: Area) -> Camera {
  scale = min(@width / area.width(), @height / area.height())
  Camera { ..self, middle: area.middle(), scale: min(scale, max_scale) }
}

pub fn Camera.to_screen(self, point: Point) -> Point {
  Point(
    (point.x - @middle.x) * @scale + @width / 2.0,
    (point.y - @middle.y) * @scale + @height / 2.0,
  )
}

pub fn Camera.to_plan(self, x: F64, y: F64) -> Point {
  Point((x - @width / 2.0) / @scale + @middle.x, (y - @height / 2.0) / @scale + @middle.y)
}

pub fn Camera.seen(self) -> Area { Area(@to_plan(0.0, 0.0), @to_plan(@width, @height)) }

pub fn Camera.pixel_size(self) -> (Int, Int) {
  (@width.round().to_int_clamped(1, 16_384), @height.round().to_int_clamped(1, 16_384))
}

test "a framed area fills the screen one way, and is in the middle of it the other" {
  area = Area(Point(100.0, 100.0), Point(200.0, 200.0))
  camera = Camera { middle: Point(0.0, 0.0), scale: 1.0, width: 800.0, height: 400.0 }.framing(area)
  expect camera.to_screen(Point(100.0, 100.0)) == Point(200.0, 0.0)
  expect camera.to_plan(600.0, 400.0) == Point(200.0, 200.0)
}
