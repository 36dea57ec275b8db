// The plan of the invented city. Lanes drain east into three streets, the streets drain into the
// Great Drain that runs through the middle, and that turns two corners to reach the river.
import ./chance
import ./clog { Corner }
import ./drains { Channel, Drains, outfall }
import ./geometry { Area, Point }
import ./households { House, Trade }

pub data City { drains: Drains, houses: List<House> = [], corners: List<Corner> = [] }

pub const city = lay_out()
pub const bounds = Area { left: 10.0, top: 0.0, right: 1550.0, bottom: 1120.0 }
pub const river_bank = 1480.0
pub const bath_house = Area { left: 42.0, top: 272.0, right: 398.0, bottom: 518.0 }

const main_y = 560.0
const block_width = 356.0
const block_depth = 246.0

// How many stuck specks fit in a square unit of drain.
pub const packing = 4.0

// A block is the houses on both sides of a lane. `side` is -1 north of the Great Drain and 1 south.
data Street { name: Text, x: F64, side: F64, lanes: List<Text?> }

// They're listed from the river upward. The block with no lane is the Great Bath.
const streets = [
  Street { name: "Kiln Street", x: 1270.0, side: -1.0, lanes: ["Shard Lane", "Smoke Lane"] },
  Street { name: "Ferry Street", x: 1270.0, side: 1.0, lanes: ["Fish Lane", "Rope Lane"] },
  Street { name: "Market Street", x: 850.0, side: -1.0, lanes: ["Carters' Lane", "Salt Lane"] },
  Street { name: "Well Street", x: 850.0, side: 1.0, lanes: ["Dancers' Lane", "Goat Lane"] },
  Street { name: "Bath Street", x: 430.0, side: -1.0, lanes: [none, "Scribes' Lane"] },
  Street { name: "Granary Street", x: 430.0, side: 1.0, lanes: ["Quern Lane", "Sparrow Lane"] },
]

fn lay_out() -> City {
  var plan = City { drains: Drains(Point(river_bank + 14.0, 730.0)) }
  last_turn = plan.drains.lay(Point(1412.0, 730.0), outfall, :main)
  bend = plan.drains.lay(Point(1412.0, main_y), last_turn, :main)
  var crossing =
    plan.lay_corner("Great Drain", bend, Point(1384.0, main_y), Point(1288.0, main_y), :main)
  for street in streets {
    if street.side < 0.0 {
      crossing = plan.drains.lay(Point(street.x, main_y), crossing, :main)
    }

    plan.lay_street(street, crossing)
  }

  head = plan.drains.lay(Point(150.0, main_y), crossing, :street)
  _ = plan.drains.lay(Point(150.0, 471.0), head, :lane)
  plan
}

// Lays a reach that can clog, from `inlet` to `mouth`, and joins it to `next`. Returns the inlet.
fn City.lay_corner(
  edit self,
  name: Str,
  next: Size,
  mouth: Point,
  inlet: Point,
  channel: Channel,
) -> Size {
  junction = @drains.lay(mouth, next, channel)
  above = @drains.lay(inlet, junction, channel)
  foot = @drains.junctions[junction].height
  room = (mouth.distance_to(inlet) * channel.width * packing * 0.95).to_int_clamped(1, 60_000)
  rise = (channel.fall / (channel.width * packing)).to_int_clamped(1, 60_000)
  @corners.push(Corner {
    name,
    junction,
    foot,
    rise: u16(rise),
    room: u16(room),
    grip: grip_of(channel),
  })

  above
}

// A stronger current carries more past a snag.
table grip_of(channel: Channel) -> u8 {
  :main   => 12
  :street => 35
  else    => 50
}

fn City.lay_street(edit self, street: Street, crossing: Size) {
  (x, side) = (street.x, street.side)
  var below = @lay_corner(
    street.name,
    crossing,
    Point(x, main_y + side * 42.0),
    Point(x, main_y + side * 138.0),
    :street,
  )
  for rank, lane in street.lanes {
    name = lane else continue
    near = main_y + side * (42.0 + F64(rank) * (block_depth + 10.0))
    block = Area(Point(x - 32.0 - block_width, near), Point(x - 32.0, near + side * block_depth))
    y = block.middle().y + chance.between(-14.0, 14.0, below, 0).round()
    below = @drains.lay(Point(x, y), below, :street)
    @lay_lane(name, block, y, below)
  }
}

fn City.lay_lane(edit self, name: Str, block: Area, y: F64, street: Size) {
  var homes = row_of_homes(block, y - 19.0, block.top, street)
    + row_of_homes(block, y + 19.0, block.bottom, -street)
  homes.sort_with((a, b) => a.doorstep.x > b.doorstep.x)
  var below = @lay_corner(name, street, Point(block.right, y), Point(block.right - 108.0, y), :lane)
  for home in homes {
    below = @drains.lay(Point(home.doorstep.x, y), below, :lane)
    @add_house(home, name, below)
  }
}

data Home { plot: Area, doorstep: Point }

// The corner house is the widest, with its door at the far end, which leaves room for a clog.
fn row_of_homes(block: Area, front: F64, back: F64, seed: Int) -> List<Home> {
  walls = [
    0.0,
    chance.between(60.0, 82.0, seed, 1),
    chance.between(140.0, 152.0, seed, 2),
    chance.between(212.0, 220.0, seed, 3),
    block_width + 4.0,
  ]
  List.filled_by(4, i => {
    (left, right) = (block.left + walls[i], block.left + walls[i + 1] - 4.0)
    depth = (back - front) * chance.between(0.84, 1.0, seed, 4, i)
    door = if i == 3 { left + 24.0 } else { chance.between(left + 24.0, right - 24.0, seed, 5, i) }
    Home {
      plot: Area(Point(left, front), Point(right, front + depth)),
      doorstep: Point(door, front),
    }
  })
}

fn City.add_house(edit self, home: Home, lane: Str, below: Size) {
  (id, door) = (@houses.size, home.doorstep)
  inward = if home.plot.middle().y < door.y { -1.0 } else { 1.0 }
  hole = @drains.lay(Point(door.x, door.y + inward * 20.0), below, :spout)
  yard = @drains.lay(Point(door.x, door.y + inward * 56.0), hole, :yard)
  court =
    Area(Point(door.x - 19.0, door.y + inward * 18.0), Point(door.x + 19.0, door.y + inward * 59.0))

  // Each run of four houses has one of every trade, so that every lane's diary is in four colors.
  trade = Trade.all[(id + chance.roll(4, id / 4, 6)) % 4]
  @houses.push(House {
    name: households.name_of(id),
    trade,
    lane,
    plot: home.plot,
    court,
    doorstep: door,
    yard,
  })
}

pub fn corner_named(name: Str) -> Corner {
  city.corners.first_where(corner => corner.name == name) else panic("no corner has that name")
}
