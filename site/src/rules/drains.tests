test "two branches share a trunk, and neither leads to the other" {
  var drains = Drains(Point(0.0, 0.0))
  fork = drains.lay(Point(100.0, 0.0), outfall, :main)
  left = drains.lay(Point(100.0, 10.0), fork, :lane)
  right = drains.lay(Point(100.0, -10.0), fork, :street)
  expect drains.junctions.map(junction => junction.height)
    == [0, 11_800_000, 13_900_000, 13_400_000]
  expect drains.route(right) == [right, fork, outfall]
  expect drains.passes(left, fork) and not drains.passes(fork, left)
  expect not drains.passes(right, left)
}

test "a reach with no length still falls" {
  var drains = Drains(Point(0.0, 0.0))
  stub = drains.lay(Point(0.0, 0.0), outfall, :lane)
  expect drains.junctions[stub].height == 1
}
