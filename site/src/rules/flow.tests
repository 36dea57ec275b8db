import ./helpers { mouth, north_yard, numbers_stuck_at, source, south_yard, speck, two_lanes }

test "a speck is washed out at the moment that it reaches the river" {
  var flow = two_lanes()
  flow.sweep_in(source(north_yard), [speck(0, 10_000), speck(1, 10_001)])
  flow.run_until(99)
  expect flow.sweepings[0].washed_out == 0
  flow.run_until(100)
  expect flow.sweepings[0].washed_out == 1
  expect flow.sweepings[0].moving.map(left => left.number) == [1]
  flow.run_until(50)
  expect flow.now == 100
}

fn blocked_lane() -> Flow {
  var flow = two_lanes()
  flow.block(mouth, :lost(:wheel))
  flow.sweep_in(source(north_yard), [speck(0, 447_000), speck(1, 446_500), speck(2, 446_005)])
  flow.sweep_in(source(south_yard), [speck(0, 447_000)])
  flow
}

test "a speck lodges once, and no sooner than it gets there" {
  var flow = blocked_lane()
  expect not flow.lodge(mouth.junction, Layer { sweeping: 0, number: 0, arrived: 9 })
  expect flow.lodge(mouth.junction, Layer { sweeping: 0, number: 0, arrived: 10 })
  expect not flow.lodge(mouth.junction, Layer { sweeping: 0, number: 0, arrived: 10 })
  expect numbers_stuck_at(flow, mouth) == [0] and flow.sweepings[0].moving.size == 2
}

test "a speck can't lodge out of turn, from another lane, or above where it is" {
  var flow = blocked_lane()
  flow.lodge(mouth.junction, Layer { sweeping: 0, number: 0, arrived: 10 })
  expect not flow.lodge(mouth.junction, Layer { sweeping: 0, number: 1, arrived: 5 })
  expect not flow.lodge(mouth.junction, Layer { sweeping: 1, number: 0, arrived: 10 })
  expect not flow.lodge(mouth.junction, Layer { sweeping: 0, number: 2, arrived: 10 })
  expect numbers_stuck_at(flow, mouth) == [0]
}
