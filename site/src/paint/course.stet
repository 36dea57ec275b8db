// Turns a speck's height into a place on the plan.
import ../rules/city { city }
import ../rules/clog { Corner }
import ../rules/drains { Channel, outfall }
import ../rules/geometry { Area, Point }

// A line across a drain. `bank` is the step from its middle to its right bank.
pub data Crossing { height: F64, middle: Point, bank: Point }

// A straight piece of a speck's way down. The coefficients are worked out once, for `place`.
pub data Leg { top: Crossing, foot: Crossing, x: Coefficients, y: Coefficients }

pub data Coefficients { at_top: F64, by_fall: F64, by_side: F64, by_both: F64 }

fn Leg.new(top: Crossing, foot: Crossing) -> Leg {
  fall = top.height - foot.height
  x = Coefficients {
    at_top: top.middle.x,
    by_fall: (foot.middle.x - top.middle.x) / fall,
    by_side: top.bank.x,
    by_both: (foot.bank.x - top.bank.x) / fall,
  }

  y = Coefficients {
    at_top: top.middle.y,
    by_fall: (foot.middle.y - top.middle.y) / fall,
    by_side: top.bank.y,
    by_both: (foot.bank.y - top.bank.y) / fall,
  }

  Leg { top, foot, x, y }
}

// The legs from each house's yard to the river.
pub const from_houses = city.houses.map(house => legs_along(city.drains.route(house.yard)))

const yard_width = 34.0

// `side` runs from -1 at the left bank to 1 at the right.
pub inline fn Leg.place(self, height: F64, side: F64) -> Point {
  fall = @top.height - height
  Point {
    x: @x.at_top + @x.by_fall * fall + (@x.by_side + @x.by_both * fall) * side,
    y: @y.at_top + @y.by_fall * fall + (@y.by_side + @y.by_both * fall) * side,
  }
}

pub fn Leg.comes_near(self, area: Area) -> Bool {
  Area(@top.middle, @foot.middle).grown(Channel.main.width / 2.0).overlaps(area)
}

// The leg in which a clog at this corner lies.
pub fn above(corner: Corner) -> Leg {
  corner_legs.get(corner.junction) else panic("it's no corner of the city")
}

const corner_legs = Map.of(city.corners, corner => (corner.junction, leg_into(corner)))

fn leg_into(corner: Corner) -> Leg {
  inlet = city.drains.junctions.find_where(junction => junction.next == corner.junction)
    else panic("every corner has a reach above it")
  Leg(crossing(inlet, bank_of(inlet)), crossing(corner.junction, bank_of(inlet)))
}

pub fn runs_east(corner: Corner) -> Bool { above(corner).foot.bank.x == 0.0 }

// Where these layers of a clog lie, from bank to bank.
pub fn area_of(corner: Corner, from: Size, to: Size) -> Area {
  leg = above(corner)
  Area(leg.place(F64(corner.height_of(from)), -1.0), leg.place(F64(corner.height_of(to)), 1.0))
}

// Where the cause of a clog lies, with its near edge under the oldest layers.
pub fn snag_at(corner: Corner) -> Area {
  leg = above(corner)
  radius = city.drains.junctions[corner.junction].channel.width / 2.0
  middle = leg.foot.middle.toward(
    leg.top.middle,
    -0.75 * radius / leg.foot.middle.distance_to(leg.top.middle),
  )
  Area(middle, middle).grown(radius)
}

// What to show of a corner, so that a full clog and its cause are both in view.
pub fn surroundings(corner: Corner) -> Area {
  area_of(corner, 0, corner.room).joined(snag_at(corner)).grown(12.0)
}

// What to show of a plucked corner, so that its specks are in view wherever they've got to.
pub fn way_to_river(corner: Corner) -> Area {
  var area = surroundings(corner)
  for junction in city.drains.route(corner.junction) {
    at = city.drains.junctions[junction].at
    area = area.joined(Area(at, at))
  }

  area.grown(50.0)
}

// A turn is crossed on the diagonal, so that a speck near either bank rounds it without a jump.
fn legs_along(route: [Size]) -> List<Leg> {
  var crossings: List<Crossing> = [crossing(route[0], bank_of(route[0]))]
  for i in 1..route.size - 1 {
    (before, after) = (bank_of(route[i - 1]), bank_of(route[i]))
    if before.x * after.x + before.y * after.y == 0.0 {
      crossings.push(crossing(route[i], before.moved(after.x, after.y)))
    } else if i == 1 or is_corner(route[i]) or is_corner(route[i + 1]) {
      crossings.push(crossing(route[i], after))
    }
  }

  crossings.push(crossing(outfall, bank_of(route[route.size - 2])))
  List.filled_by(crossings.size - 1, i => Leg(crossings[i], crossings[i + 1]))
}

fn is_corner(junction: Size) -> Bool { city.corners.any(corner => corner.junction == junction) }

fn crossing(junction: Size, bank: Point) -> Crossing {
  here = city.drains.junctions[junction]
  Crossing { height: F64(here.height), middle: here.at, bank }
}

fn bank_of(reach: Size) -> Point {
  top = city.drains.junctions[reach]
  foot = city.drains.junctions[top.next].at
  width = if top.channel == :yard { yard_width } else { top.channel.width }
  share = width / 2.0 / top.at.distance_to(foot)
  Point((top.at.y - foot.y) * share, (foot.x - top.at.x) * share)
}
