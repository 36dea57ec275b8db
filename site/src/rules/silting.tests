import ./helpers { bend, mouth, north_yard, numbers_stuck_at, source, south_yard, speck, two_lanes }

test "a fast speck that overtakes a slow one lies under it" {
  var flow = two_lanes()
  flow.block(mouth, :lost(:wheel))
  flow.sweep_in(source(north_yard), [speck(0, 456_000, pace: 10), speck(1, 466_050, pace: 100)])
  advance(edit flow, 2000)
  expect flow.clogs.get(mouth.junction)?.layers == [
    Layer { sweeping: 0, number: 1, arrived: 201 },
    Layer { sweeping: 0, number: 0, arrived: 1000 },
  ]
}

test "a speck stops at the first clog on its own route" {
  var flow = two_lanes()
  flow.block(bend, :lost(:seal))
  flow.block(mouth, :lost(:wheel))
  flow.sweep_in(source(north_yard), [speck(7, 500_000)])
  flow.sweep_in(source(south_yard), [speck(8, 500_000)])
  advance(edit flow, 60_000)
  expect numbers_stuck_at(flow, mouth) == [7] and numbers_stuck_at(flow, bend) == [8]
}

test "a full clog keeps the first to come, and lets the rest by" {
  var flow = two_lanes()
  flow.block(mouth, :lost(:wheel))
  flow.sweep_in(source(north_yard), List.filled_by(700, n => speck(n, 600_000 - n)))
  advance(edit flow, 60_000)
  expect numbers_stuck_at(flow, mouth) == List.filled_by(600, n => Size(699 - n))
  expect flow.sweepings[0].washed_out == 100
}

test "the layers are in the order that someone watching would see" (starts: List<(u16, u8)>) {
  specks = List.filled_by(min(starts.size, 50), n => {
    speck(n, 450_000 + Int(starts[n].0), pace: 50 + Int(starts[n].1))
  })

  var flow = two_lanes()
  flow.block(mouth, :lost(:wheel))
  flow.sweep_in(source(north_yard), specks)
  advance(edit flow, 2000)

  // The watcher looks once a millisecond, and notes when each speck is first at the corner.
  seen = specks.map(watched => {
    var height: Int = watched.start_height, time = 0
    while height > mouth.foot { (height, time) = (height - watched.pace, time + 1) }
    time
  })

  expect numbers_stuck_at(flow, mouth).map(number => seen[number]) == seen.sorted()
}
