import ./helpers { bend, mouth, north_yard, numbers_stuck_at, source, south_yard, speck, two_lanes }

test "a fast speck that overtakes a slow one lies under it" {
  var flow = two_lanes()
  flow.block(mouth, :lost(:wheel))
  flow.sweep_in(source(north_yard), [speck(0, 456_000, pace: 10), speck(1, 466_050, pace: 100)])
  advance(edit flow, 2000)
  expect flow.clogs.get(mouth.junction)?.layers == [
    Layer { sweeping: 0, number: 1, arrived: 201 },
    Layer { sweeping: 0, number: 0, arrived: 1000 },
  ]
}

test "a speck stops at the first clog on its own route" {
  var flow = two_lanes()
  flow.block(bend, :lost(:seal))
  flow.block(mouth, :lost(:wheel))
  flow.sweep_in(source(north_yard), [speck(7, 500_000)])
  flow.sweep_in(source(south_yard), [speck(8, 500_000)])
  advance(edit flow, 60_000)
  expect numbers_stuck_at(flow, mouth) == [7] and numbers_stuck_at(flow, bend) == [8]
}

test "a full clog keeps the first to come, and lets the rest by" {
  var flow = two_lanes()
  flow.block(mouth, :lost(:wheel))
  flow.sweep_in(source(north_yard), List.filled_by(700, n => speck(n, 600_000 - n)))
  advance(edit flow, 60_000)
  expect numbers_stuck_at(flow, mouth) == List.filled_by(600, n => Size(699 - n))
  expect flow.sweepings[0].washed_out == 100
}

test "the layers are in the order that someone watching would see" (starts: List<(u16, u8)>) {
  specks = List.filled_by(min(starts.size, 50), n => {
    speck(n, 450_000 + Int(starts[n].0), pace: 50 + Int(starts[n].1))
  })

  var flow = two_lanes()
  flow.block(mouth, :lost(:wheel))
  flow.sweep_in(source(north_yard), specks)
  advance(edit flow, 2000)

  // The watcher looks once a millisecond, and notes when each speck is first at the corner.
  seen = specks.map(watched => {
    var height: Int = watched.start_height, time = 0
    while height > mouth.foot { (height, time) = (height - watched.pace, time + 1) }
    time
  })

  expect numbers_stuck_at(flow, mouth).map(number => seen[number]) == seen.sorted()
}

fn clogged_with(count: Size) -> Flow {
  var flow = two_lanes()
  flow.block(mouth, :lost(:wheel))
  flow.sweep_in(source(north_yard), List.filled_by(count, n => speck(n, 500_000 + n)))
  advance(edit flow, 1000)
  flow
}

test "a third of a plucked clog lodges at the next corner, and after the last it all washes out" {
  var flow = clogged_with(9)
  expect unravel(edit flow, mouth.junction, [mouth, bend]) == bend
  expect flow.sweepings[0].moving.size == 9
  advance(edit flow, 2000)
  expect numbers_stuck_at(flow, bend) == [0, 3, 6] and flow.sweepings[0].washed_out == 6
  expect flow.clogs.get(bend.junction)?.cause == some(:clod(:wheel))

  expect unravel(edit flow, bend.junction, [mouth, bend]) is none
  advance(edit flow, 3000)
  expect flow.clogs.is_empty() and flow.sweepings[0].washed_out == 9
}

test "fresh specks slip past a clod" {
  var flow = two_lanes()
  flow.block(bend, :clod(:wheel))
  flow.sweep_in(source(north_yard), [speck(0, 500_000)])
  advance(edit flow, 60_000)
  expect flow.sweepings[0].washed_out == 1
}

test "plucking a bare thing, or plucking twice, leaves no clod" {
  var flow = clogged_with(0)
  expect unravel(edit flow, mouth.junction, [mouth, bend]) is none
  expect unravel(edit flow, mouth.junction, [mouth, bend]) is none
  expect flow.clogs.is_empty()
}

test "a full corner is passed over" {
  var flow = clogged_with(9)
  fork = Corner { name: "Fork", junction: 2, foot: 236_000, rise: 10, room: 0 }
  flow.block(fork, :lost(:die))
  expect unravel(edit flow, mouth.junction, [mouth, fork, bend]) == bend
}
