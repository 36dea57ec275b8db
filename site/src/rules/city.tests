test "every house has a name, a yard and a plot of its own" {
  expect city.houses.size == 88
  expect Set.of(city.houses.map(house => house.name)).size == 88
  for house in city.houses {
    yard = city.drains.junctions[house.yard].at
    expect house.court.has(yard) and house.plot.has(house.doorstep)
    expect city.houses.count(other => other.plot.has(yard)) == 1
  }
}

test "a house drains past its own lane's corner, one street's and the Great Drain's" {
  for house in city.houses {
    passed = city.corners.filter(corner => city.drains.passes(house.yard, corner.junction))
    expect passed.size == 3 and passed[0].name == "Great Drain" and passed[2].name == house.lane
  }
}

test "a full clog fits in the one reach above its corner" {
  expect city.corners.size == 18
  for corner in city.corners {
    inlets = city.drains.junctions.filter(junction => junction.next == corner.junction)
    expect inlets.size == 1 and corner.height_of(corner.room) < inlets[0].height
    expect corner.foot == city.drains.junctions[corner.junction].height
  }
}
