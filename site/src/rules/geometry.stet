// Places on the city's plan, in tenths of a meter. East is to the right and south is down.

pub data Point { x: F64, y: F64 }

pub fn Point.new(x: F64, y: F64) -> Point { Point { x, y } }

pub fn Point.distance_to(self, other: Point) -> F64 {
  (dx, dy) = (other.x - @x, other.y - @y)
  (dx * dx + dy * dy).sqrt()
}

expect Point(1.0, 1.0).distance_to(Point(4.0, 5.0)) == 5.0

pub fn Point.moved(self, dx: F64, dy: F64) -> Point { Point(@x + dx, @y + dy) }

// The point that's this share of the way to another.
pub fn Point.toward(self, other: Point, share: F64) -> Point {
  Point(@x + (other.x - @x) * share, @y + (other.y - @y) * share)
}

pub data Area { left: F64, top: F64, right: F64, bottom: F64 }

// The area that has these two points at opposite corners.
pub fn Area.new(a: Point, b: Point) -> Area {
  Area { left: min(a.x, b.x), top: min(a.y, b.y), right: max(a.x, b.x), bottom: max(a.y, b.y) }
}

pub fn Area.width(self) -> F64 { @right - @left }
pub fn Area.height(self) -> F64 { @bottom - @top }
pub fn Area.middle(self) -> Point { Point((@left + @right) / 2.0, (@top + @bottom) / 2.0) }

pub fn Area.has(self, point: Point) -> Bool {
  @left <= point.x <= @right and @top <= point.y <= @bottom
}

pub fn Area.grown(self, by: F64) -> Area {
  Area { left: @left - by, top: @top - by, right: @right + by, bottom: @bottom + by }
}

pub fn Area.moved(self, dx: F64, dy: F64) -> Area {
  Area { left: @left + dx, top: @top + dy, right: @right + dx, bottom: @bottom + dy }
}

pub fn Area.overlaps(self, other: Area) -> Bool {
  @left < other.right and other.left < @right and @top < other.bottom and other.top < @bottom
}

// The piece of this area that's between these shares of its width and its height.
pub fn Area.part(self, left: F64, top: F64, right: F64, bottom: F64) -> Area {
  Area(@spot(left, top), @spot(right, bottom))
}

pub fn Area.spot(self, across: F64, down: F64) -> Point {
  Point(@left + @width() * across, @top + @height() * down)
}

// The least area that holds both.
pub fn Area.joined(self, other: Area) -> Area {
  Area {
    left: min(@left, other.left),
    top: min(@top, other.top),
    right: max(@right, other.right),
    bottom: max(@bottom, other.bottom),
  }
}
