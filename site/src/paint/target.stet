// What's under the pointer.
import ../rules/city { city }
import ../rules/clog { Corner }
import ../rules/diary { Diary, Stripe }
import ../rules/geometry { Point }
import ./camera { Camera }
import ./course

pub type Target = ground | house(Size) | clog(Corner) | cause(Corner) | stripe(Corner, Stripe)

const opened_views = city.corners.map(course.surroundings)

// Whether the camera is close enough to tell one stripe from the next. On a small screen, that's
// about as close as opening a corner brings it.
pub fn can_pick_stripes(camera: Camera) -> Bool {
  camera.scale > 2.0 or opened_views.any(area => camera.scale > 0.9 * camera.framing(area).scale)
}

// From far off a clog is one target, with room around it for a finger.
pub fn at(point: Point, blockages: [Diary], shows_stripes: Bool) -> Target {
  for blockage in blockages {
    (corner, snag) = (blockage.corner, course.snag_at(blockage.corner))
    if not course.area_of(corner, 0, blockage.size).joined(snag).grown(12.0).has(point) { continue }
    if not shows_stripes { return :clog(corner) }
    for stripe in blockage.stripes {
      if course.area_of(corner, stripe.from, stripe.to).has(point) {
        return :stripe(corner, stripe)
      }
    }

    if snag.has(point) { return :cause(corner) }
  }

  :house(city.houses.find_where(house => house.plot.has(point)) else return :ground)
}
