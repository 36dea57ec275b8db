import ./helpers { mouth, north_yard, numbers_stuck_at, source, south_yard, speck, two_lanes }

test "a speck is washed out at the moment that it reaches the river" {
  var flow = two_lanes()
  flow.sweep_in(source(north_yard), [speck(0, 10_000), speck(1, 10_001)])
  flow.run_until(99)
  expect flow.sweepings[0].washed_out == 0
  flow.run_until(100)
  expect flow.sweepings[0].washed_out == 1
  expect flow.sweepings[0].moving.map(left => left.number) == [1]
  flow.run_until(50)
  expect flow.now == 100
}

const near_mouth = [
  speck(0, 447_000), speck(1, 446_500), speck(2, 446_005), speck(3, 447_009), speck(4, 447_010),
]

fn blocked_lane() -> Flow {
  var flow = two_lanes()
  flow.block(mouth, :lost(:wheel))
  flow.sweep_in(source(north_yard), near_mouth)
  flow.sweep_in(source(south_yard), near_mouth)
  flow
}

fn lodges(edit flow: Flow, number: Size, arrived: Time, sweeping: Size = 0) -> Bool {
  face = flow.clogs[mouth.junction].face()
  flow.lodge(mouth.junction, Layer(sweeping, near_mouth[number], arrived, face))
}

test "a speck lodges once, and neither sooner nor later than it gets there" {
  var flow = blocked_lane()
  expect not lodges(edit flow, 0, 9)
  expect not lodges(edit flow, 0, 11)
  expect not flow.lodge(mouth.junction, Layer(0, near_mouth[0], 10, mouth.foot + 1))
  expect lodges(edit flow, 0, 10)
  expect not lodges(edit flow, 0, 10)
  expect numbers_stuck_at(flow, mouth) == [0] and flow.sweepings[0].moving.size == 4
}

test "a speck can't lodge out of turn, from another lane, or above where it is" {
  var flow = blocked_lane()
  expect lodges(edit flow, 0, 10)
  expect not lodges(edit flow, 1, 5)
  expect not lodges(edit flow, 4, 10, sweeping: 1)
  expect not lodges(edit flow, 2, each(0, 10))

  // The first of these passed the second place a hundredth of a millisecond too soon.
  expect not lodges(edit flow, 3, 10)
  expect lodges(edit flow, 4, 10)
  expect numbers_stuck_at(flow, mouth) == [0, 4]
}
