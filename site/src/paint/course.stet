// Turns a speck's height into a place on the plan.
import ../rules/city { city }
import ../rules/clog { Corner }
import ../rules/drains { outfall }
import ../rules/geometry { Area, Point }

// A line across a drain. `bank` is the step from its middle to its right bank.
pub data Crossing { height: F64, middle: Point, bank: Point }

// A straight piece of a speck's way down.
pub data Leg { top: Crossing, foot: Crossing }

// The legs from each house's yard to the river.
pub const from_houses = city.houses.map(house => legs_along(city.drains.route(house.yard)))

const yard_width = 34.0

// `side` runs from -1 at the left bank to 1 at the right.
pub inline fn Leg.place(self, height: F64, side: F64) -> Point {
  down = (@top.height - height) / (@top.height - @foot.height)
  (top_x, top_y) = (@top.middle.x + @top.bank.x * side, @top.middle.y + @top.bank.y * side)
  Point {
    x: top_x + (@foot.middle.x + @foot.bank.x * side - top_x) * down,
    y: top_y + (@foot.middle.y + @foot.bank.y * side - top_y) * down,
  }
}

// The leg in which a clog at this corner lies.
pub fn above(corner: Corner) -> Leg {
  inlet = city.drains.junctions.find_where(junction => junction.next == corner.junction)
    else panic("every corner has a reach above it")
  Leg { top: crossing(inlet, bank_of(inlet)), foot: crossing(corner.junction, bank_of(inlet)) }
}

pub fn runs_east(corner: Corner) -> Bool { above(corner).foot.bank.x == 0.0 }

// Where these layers of a clog lie, from bank to bank.
pub fn area_of(corner: Corner, from: Size, to: Size) -> Area {
  leg = above(corner)
  Area(leg.place(F64(corner.height_of(from)), -1.0), leg.place(F64(corner.height_of(to)), 1.0))
}

// Where the cause of a clog lies, with its near edge under the oldest layers.
pub fn snag_at(corner: Corner) -> Area {
  leg = above(corner)
  radius = city.drains.junctions[corner.junction].channel.width / 2.0
  middle = leg.foot.middle.toward(
    leg.top.middle,
    -0.75 * radius / leg.foot.middle.distance_to(leg.top.middle),
  )
  Area(middle, middle).grown(radius)
}

// What to show of a corner, so that a full clog and its cause are both in view.
pub fn surroundings(corner: Corner) -> Area {
  area_of(corner, 0, corner.room).joined(snag_at(corner)).grown(12.0)
}

// A turn is crossed on the diagonal, so that a speck near either bank rounds it without a jump.
fn legs_along(route: [Size]) -> List<Leg> {
  var crossings: List<Crossing> = [crossing(route[0], bank_of(route[0]))]
  for i in 1..route.size - 1 {
    (before, after) = (bank_of(route[i - 1]), bank_of(route[i]))
    if before.x * after.x + before.y * after.y == 0.0 {
      crossings.push(crossing(route[i], before.moved(after.x, after.y)))
    } else if i == 1 or is_corner(route[i]) or is_corner(route[i + 1]) {
      crossings.push(crossing(route[i], after))
    }
  }

  crossings.push(crossing(outfall, bank_of(route[route.size - 2])))
  List.filled_by(crossings.size - 1, i => Leg { top: crossings[i], foot: crossings[i + 1] })
}

fn is_corner(junction: Size) -> Bool { city.corners.any(corner => corner.junction == junction) }

fn crossing(junction: Size, bank: Point) -> Crossing {
  here = city.drains.junctions[junction]
  Crossing { height: F64(here.height), middle: here.at, bank }
}

fn bank_of(reach: Size) -> Point {
  top = city.drains.junctions[reach]
  foot = city.drains.junctions[top.next].at
  width = if top.channel == :yard { yard_width } else { top.channel.width }
  share = width / 2.0 / top.at.distance_to(foot)
  Point((top.at.y - foot.y) * share, (foot.x - top.at.x) * share)
}
