// Name tags for the houses that are lit.
import ../paint/camera { Camera }
import ../rules/city { city }
import ../rules/geometry { Point }

// A tag is about this many pixels across and down.
const tag_width = 136.0
const tag_height = 24.0

// Where a house's tag points, which is at the edge of its court so that the court stays in sight.
pub fn anchor(house: Size) -> Point {
  home = city.houses[house]
  if home.doorstep.y < home.court.top {
    Point(home.doorstep.x, home.plot.bottom)
  } else {
    home.court.spot(0.5, 0.0)
  }
}

// Leaves out each house whose tag would cover that of one before it.
pub fn with_room_for_tags(houses: [Size], camera: Camera) -> List<Size> {
  var tagged = List<Size>()
  for house in houses {
    if not tagged.any(other => collide(anchor(house), anchor(other), camera.scale)) {
      tagged.push(house)
    }
  }

  tagged
}

fn collide(a: Point, b: Point, scale: F64) -> Bool {
  (a.x - b.x).abs() * scale < tag_width and (a.y - b.y).abs() * scale < tag_height
}

test "neighbors both get tags only when the camera is close" {
  far = Camera { middle: Point(0.0, 0.0), scale: 0.1, width: 800.0, height: 600.0 }
  expect with_room_for_tags([2, 0], far) == [2]
  expect with_room_for_tags([2, 0], Camera { ..far, scale: 5.0 }) == [2, 0]
}
