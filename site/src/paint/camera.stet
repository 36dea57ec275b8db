// Which part of the city is on the screen.
import ../rules/geometry { Area, Point }

pub const max_scale = 24.0

// `scale` is in CSS pixels for each unit of the plan, and `width` and `height` are the canvas's.
pub data Camera { middle: Point, scale: F64, width: F64, height: F64 }

// The same screen, showing all of this area as large as it can.
pub fn Camera.framing(self, area: Area) -> Camera {
  scale = min(@width / area.width(), @height / area.height())
  Camera { ..self, middle: area.middle(), scale: min(scale, max_scale) }
}

pub fn Camera.to_screen(self, point: Point) -> Point {
  Point(
    (point.x - @middle.x) * @scale + @width / 2.0,
    (point.y - @middle.y) * @scale + @height / 2.0,
  )
}

pub fn Camera.area_on_screen(self, area: Area) -> Area {
  Area(@to_screen(area.spot(0.0, 0.0)), @to_screen(area.spot(1.0, 1.0)))
}

pub fn Camera.to_plan(self, x: F64, y: F64) -> Point {
  Point((x - @width / 2.0) / @scale + @middle.x, (y - @height / 2.0) / @scale + @middle.y)
}

pub fn Camera.seen(self) -> Area { Area(@to_plan(0.0, 0.0), @to_plan(@width, @height)) }

pub fn Camera.pixel_size(self) -> (Int, Int) {
  (@width.round().to_int_clamped(1, 16_384), @height.round().to_int_clamped(1, 16_384))
}

// Zooms, and puts the plan's point `held` at the screen's point `under`. The city can't be lost:
// the farther out the camera is, the nearer it's kept to the middle of `bounds`.
pub fn Camera.zoomed(self, factor: F64, held: Point, under: Point, bounds: Area) -> Camera {
  least = @framing(bounds).scale
  scale = (@scale * factor).clamp(least, max_scale)
  inset = 0.4 * least / scale
  range = bounds.part(inset, inset, 1.0 - inset, 1.0 - inset)
  x = held.x - (under.x - @width / 2.0) / scale
  y = held.y - (under.y - @height / 2.0) / scale
  Camera {
    ..self,
    scale,
    middle: Point(x.clamp(range.left, range.right), y.clamp(range.top, range.bottom)),
  }
}

// Goes this share of the way to another view, or all of it if what's left couldn't be seen.
pub fn Camera.toward(self, target: Camera, share: F64) -> Camera {
  pixels_off = @middle.distance_to(target.middle) * target.scale
  if pixels_off < 0.5 and (@scale / target.scale - 1.0).abs() < 0.002 { return target }
  scale = 1.0 / ((1.0 - share) / @scale + share / target.scale)
  Camera { ..target, middle: @middle.toward(target.middle, share), scale }
}

test "a framed area fills the screen one way, and is in the middle of it the other" {
  area = Area(Point(100.0, 100.0), Point(200.0, 200.0))
  camera = Camera { middle: Point(0.0, 0.0), scale: 1.0, width: 800.0, height: 400.0 }.framing(area)
  expect camera.to_screen(Point(100.0, 100.0)) == Point(200.0, 0.0)
  expect camera.to_plan(600.0, 400.0) == Point(200.0, 200.0)
}

test "a zoom keeps its point under the pointer, and a glide comes to an end" {
  bounds = Area(Point(0.0, 0.0), Point(800.0, 400.0))
  var camera = Camera { middle: bounds.middle(), scale: 1.0, width: 800.0, height: 400.0 }
  close = camera.zoomed(1000.0, Point(100.0, 50.0), Point(160.0, 80.0), bounds)
  expect close.scale == max_scale and close.to_screen(Point(100.0, 50.0)) == Point(160.0, 80.0)
  for _ in 0..200 { camera = camera.toward(close, 0.07) }
  expect camera == close
}
