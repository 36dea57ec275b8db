// What stays bright when the rest of the city fades.
import ./census { Filter }
import ./city { city }
import ./clog { Corner }
import ./diary { Stripe }
import ./drains
import ./sweeping { Source }

pub type Spotlight =
  | everything
  | sifted(filter: Filter, houses: List<Size>)
  | stripe(Corner, Stripe)

pub fn Spotlight.lights_moving(self, source: Source) -> Bool {
  match self {
    :everything => true
    :sifted(filter, _) => filter.admits(source)
    :stripe(_, _) => false
  }
}

pub fn Spotlight.lights_stuck(self, source: Source, junction: Size, depth: Size) -> Bool {
  match self {
    :stripe(corner, stripe) => junction == corner.junction and stripe.from <= depth < stripe.to
    else => @lights_moving(source)
  }
}

pub fn Spotlight.houses(self) -> List<Size> {
  match self {
    :everything => []
    :sifted(_, houses) => houses
    :stripe(_, stripe) => stripe.houses()
  }
}

// The reaches that lead down from those houses, which for a stripe end at its clog.
pub fn Spotlight.reaches(self) -> List<Size> {
  end = if self is :stripe(corner, _) { corner.junction } else { drains.outfall }
  var reaches = List<Size>()
  for house in @houses() {
    for reach in city.drains.route(city.houses[house].yard) {
      if reach == end or reaches.has(reach) { break }
      reaches.push(reach)
    }
  }

  reaches
}
