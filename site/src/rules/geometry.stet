// Places on the city's plan, in tenths of a meter. East is to the right and south is down.

pub data Point { x: F64, y: F64 }

pub fn Point.new(x: F64, y: F64) -> Point { Point { x, y } }

pub fn Point.distance_to(self, other: Point) -> F64 {
  (dx, dy) = (other.x - @x, other.y - @y)
  (dx * dx + dy * dy).sqrt()
}

expect Point(1.0, 1.0).distance_to(Point(4.0, 5.0)) == 5.0
