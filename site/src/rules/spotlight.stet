// What stays bright when the rest of the city fades.
import ./city { city }
import ./clog { Corner }
import ./diary { Stripe }
import ./drains

pub type Spotlight = everything | stripe(Corner, Stripe)

pub fn Spotlight.lights_moving(self) -> Bool { self is :everything }

pub fn Spotlight.lights_stuck(self, junction: Size, depth: Size) -> Bool {
  match self {
    :stripe(corner, stripe) => junction == corner.junction and stripe.from <= depth < stripe.to
    else => @lights_moving()
  }
}

pub fn Spotlight.houses(self) -> List<Size> {
  match self {
    :everything => []
    :stripe(_, stripe) => stripe.houses()
  }
}

// The reaches that lead down from those houses, which for a stripe end at its clog.
pub fn Spotlight.reaches(self) -> List<Size> {
  end = if self is :stripe(corner, _) { corner.junction } else { drains.outfall }
  var reaches = List<Size>()
  for house in @houses() {
    for reach in city.drains.route(city.houses[house].yard) {
      if reach == end or reaches.has(reach) { break }
      reaches.push(reach)
    }
  }

  reaches
}
