test "a speck at a junction's height is drawn at that junction, on every route" {
  for id, house in city.houses {
    for number in city.drains.route(house.yard) {
      junction = city.drains.junctions[number]
      height = F64(junction.height)
      leg = from_houses[id].first_where(leg => leg.foot.height <= height) else panic("no leg")
      expect leg.place(height, 0.0).distance_to(junction.at) < 0.01
    }
  }
}

test "a speck is drawn where it was, when it sticks or comes loose" {
  for corner in city.corners {
    height = F64(corner.height_of(corner.room / 2))
    for id, house in city.houses {
      if not city.drains.passes(house.yard, corner.junction) { continue }
      leg = from_houses[id].first_where(leg => leg.foot.height <= height) else panic("no leg")
      expect leg.place(height, 0.9).distance_to(above(corner).place(height, 0.9)) < 0.01
    }
  }
}
