import ./helpers { mouth, north_yard, source, south_yard, speck, two_lanes }
import ./silting

fn sample() -> List<Entry> {
  var flow = two_lanes()
  flow.block(mouth, :lost(:wheel))
  flow.sweep_in(source(north_yard), [speck(0, 447_000), speck(1, 448_000), speck(2, 900_000)])
  flow.sweep_in(source(south_yard, day: 2), [speck(0, 447_000), speck(1, 500)])
  flow.sweep_in(source(north_yard, material: :clay, day: 2), [speck(0, 449_000)])
  silting.advance(edit flow, 100)
  of(flow)
}

test "each part of a filter narrows the count" {
  entries = sample()
  expect total(entries, Filter {}) == Tally { swept: 6, moving: 2, stuck: 3, washed_out: 1 }
  expect total(entries, Filter { material: :clay }) == Tally { swept: 1, stuck: 1 }
  expect total(entries, Filter { house: 1 }) == Tally { swept: 2, moving: 1, washed_out: 1 }
  expect total(entries, Filter { house: 0, day: 1 }) == Tally { swept: 3, moving: 1, stuck: 2 }
  expect total(entries, Filter { material: :clay, day: 1 }) == Tally {}
}

test "each house's row has its own specks, and a house that swept none has no row" {
  expect by_house(sample(), Filter { day: 2 }, 3) == [
    Sweeper { house: 1, tally: Tally { swept: 2, moving: 1, washed_out: 1 } },
    Sweeper { house: 0, tally: Tally { swept: 1, stuck: 1 } },
  ]
}
