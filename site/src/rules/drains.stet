// The drains are a tree of junctions, whose root is the outfall at the river. A reach is the
// straight piece of drain that leaves a junction, and it's known by that junction's number.
import ./geometry { Point }

// Heights are above the river, in units so fine that every speck in a clog has a height of its own.
pub const units_per_meter = 100_000_000
pub const max_height = 10 * units_per_meter
pub type Height = Int where 0 <= it <= max_height

pub const outfall = 0

// `fall` is the height that's lost in each unit of the plan. Larger drains have gentler slopes.
pub table Channel | width: F64 | fall: F64 {
  yard            | 5.0        | 260_000.0
  spout           | 5.0        | 150_000.0
  lane            | 20.0       | 210_000.0
  street          | 28.0       | 160_000.0
  main            | 44.0       | 118_000.0
}

pub data Junction { at: Point, height: Height, next: Size, channel: Channel }

pub type Drains { pub readonly junctions: List<Junction> }
  claim @junctions.size > 0 and @junctions[outfall].height == 0
  // Every reach runs downhill, and toward the outfall.
  claim every i in 1..@junctions.size {
    @junctions[i].next < i and @junctions[@junctions[i].next].height < @junctions[i].height
  }

pub fn Drains.new(river: Point) -> Drains {
  Drains { junctions: [Junction { at: river, height: 0, next: outfall, channel: :main }] }
}

// Lays a reach from `at` down to the junction `next`, and returns the new junction.
pub fn Drains.lay(edit self, at: Point, next: Size, channel: Channel) -> Size {
  below = @junctions[next]
  fall = (at.distance_to(below.at) * channel.fall).to_int_clamped(1, Int.max_value())
  @junctions.push(Junction { at, height: below.height + fall, next, channel })
  @junctions.size - 1
}

// Whether water from one junction comes to the other.
pub spec fn Drains.leads(self, from: Int, to: Int) -> Bool {
  decreases from

  if from <= outfall or from >= @junctions.size { return from == to }
  from == to or @leads(@junctions[from].next, to)
}

// No way through the drains ends higher than it began.
pub proof fn no_route_climbs(drains: Drains, from: Size, to: Size) {
  require from < drains.junctions.size and drains.leads(from, to)
  claim to <= from and drains.junctions[to].height <= drains.junctions[from].height
  decreases from

  if from != to { no_route_climbs(drains, drains.junctions[from].next, to) }
}

pub fn Drains.passes(self, from: Size, to: Size) -> Bool {
  claim result == @leads(from, to)

  var here = from
  while here != to and here != outfall { here = @junctions[here].next }

  here == to
}

// The junctions on the way down from `from` to the outfall.
pub fn Drains.route(self, from: Size) -> List<Size> {
  claim result.first() == from and result.last() == outfall
  claim every i in 1..result.size {
    result[i] < from and @junctions.get(result[i - 1])?.next == result[i]
  }

  var route: List<Size> = [from], here = from
  while here != outfall {
    invariant route.first() == from and route.last() == here and here <= from

    here = @junctions[here].next
    route.push(here)
  }

  route
}
