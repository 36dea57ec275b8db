import random
import ./clog { Corner }
import ./things { Cause }
import ./helpers {
  bend, moment_at, mouth, north_yard, numbers_stuck_at, source, south_yard, speck, two_lanes,
}

test "a fast speck that overtakes a slow one lies under it" {
  var flow = two_lanes()
  flow.block(mouth, :lost(:wheel))
  (slow, fast) = (speck(0, 456_000, pace: 10), speck(1, 466_050, pace: 100))
  flow.sweep_in(source(north_yard), [slow, fast])
  advance(edit flow, 2000)
  expect flow.clogs.get(mouth.junction)?.layers
    == [Layer(0, fast, 201, 446_000), Layer(0, slow, 999, 446_010)]
}

test "a speck stops at the first clog on its own route" {
  var flow = two_lanes()
  flow.block(bend, :lost(:seal))
  flow.block(mouth, :lost(:wheel))
  flow.sweep_in(source(north_yard), [speck(0, 500_000)])
  flow.sweep_in(source(south_yard), [speck(0, 500_000)])
  advance(edit flow, 60_000)
  expect flow.clogs[mouth.junction].layers.map(layer => layer.sweeping) == [0]
  expect flow.clogs[bend.junction].layers.map(layer => layer.sweeping) == [1]
}

test "a full clog keeps the first to come, and lets the rest by" {
  var flow = two_lanes()
  flow.block(mouth, :lost(:wheel))
  flow.sweep_in(source(north_yard), List.filled_by(700, n => speck(n, 600_000 - 11 * n)))
  advance(edit flow, 60_000)
  expect numbers_stuck_at(flow, mouth) == List.filled_by(600, n => Size(699 - n))
  expect flow.sweepings[0].washed_out == 100
}

test "a speck that's already below the face when it rises seeps through" {
  var flow = two_lanes()
  flow.block(mouth, :lost(:wheel))
  flow.sweep_in(source(north_yard), List.filled_by(700, n => speck(n, 600_000 - n)))
  advance(edit flow, 60_000)
  expect numbers_stuck_at(flow, mouth) == List.filled_by(70, n => Size(699 - 10 * n))
  expect flow.sweepings[0].washed_out == 630
}

// A plain model, which knows nothing of steps. Again and again it asks which speck in all the
// drains is the next to touch a clog's face, and lays it there.
fn watched(flow: Flow, until: Time) -> List<List<Layer>> {
  clogs = flow.clogs.values()
  var piles = clogs.map(clog => clog.layers), clock = F64(flow.now), stuck = Set<(Size, Size)>()
  loop {
    var touches = List<(F64, Size, Layer)>()
    for i, clog in clogs {
      if piles[i].size == clog.corner.room { continue }
      face = clog.corner.foot + piles[i].size * clog.corner.rise
      for id, sweeping in flow.sweepings {
        if clog.corner.junction == mouth.junction and sweeping.source.yard == south_yard {
          continue
        }

        // Of two that touch at once, the lower number wins.
        for one in sweeping.moving.sorted_by(one => one.number) {
          if stuck.has((id, one.number)) or (clog.cause is :clod and one.caked_by is none) {
            continue
          }

          if one.freed_from == clog.corner.junction { continue }
          moment = moment_at(one, face)
          if F64(flow.now) < moment and clock <= moment <= F64(until) {
            arrived = moment.ceil().to_int_clamped(0, until)
            touches.push((moment, i, Layer(id, one, arrived, face)))
          }
        }
      }
    }

    (moment, i, layer) =
      touches.first_where(touch => touches.all(other => touch.0 <= other.0)) else return piles
    piles[i].push(layer)
    stuck.add((layer.sweeping, layer.number))
    clock = moment
  }
}

fn piles_in(flow: Flow) -> List<List<Layer>> { flow.clogs.map((_, clog) => clog.layers) }

test "the layers are in the order that someone watching would see" (starts: List<(u16, u8)>) {
  specks = List.filled_by(min(starts.size, 50), n => {
    speck(n, 450_000 + Int(starts[n].0), pace: 50 + Int(starts[n].1))
  })

  var flow = two_lanes()
  flow.block(mouth, :lost(:wheel))
  flow.sweep_in(source(north_yard), specks)
  expected = watched(flow, 2000)
  advance(edit flow, 2000)
  expect piles_in(flow) == expected
}

test "two clogs fill as someone watching would see, however time is cut up" (
  seed: u32,
  room: u8,
  cause: Cause,
  spans: List<u8>,
) {
  var rng = random.new(seed), flow = two_lanes()
  flow.block(Corner { ..bend, foot: 430_000, rise: 40 }, cause)
  flow.block(Corner { ..mouth, room }, :lost(:wheel))

  // The heights and paces are coarse, so that many specks tie.
  for yard in [north_yard, south_yard, north_yard] {
    var specks = List<Speck>()
    for number in 0..60 {
      plain = speck(number, 446_010 + 10 * rng.below(500), pace: 10 + 10 * rng.below(5))
      specks.push(Speck {
        ..plain,
        caked_by: if rng.below(2) == 0 { :pluck(:wheel) } else { none },
      })
    }

    flow.sweep_in(source(yard), specks)
  }

  expected = watched(flow, 3000)
  for span in spans.map(drawn => Int(drawn)) + [3000] {
    advance(edit flow, flow.now + span)
    expect piles_in(flow) == expected.map(pile => pile.filter(layer => layer.arrived <= flow.now))
  }
}

test "a clog that's raked as it grows goes on filling as someone watching would see" (
  seed: u32,
  room: u8,
) {
  var rng = random.new(seed), flow = two_lanes()
  flow.block(Corner { ..bend, foot: 430_000, rise: 40 }, :lost(:seal))
  flow.block(Corner { ..mouth, room }, :lost(:wheel))
  specks = List.filled_by(120, n => {
    speck(n, 446_010 + 10 * rng.below(500), pace: 10 + 10 * rng.below(5))
  })

  flow.sweep_in(source(north_yard), specks)
  for _ in 0..8 {
    size = flow.clogs[mouth.junction].layers.size
    from = rng.below(size + 1)
    flow.rake(mouth.junction, from, from + rng.below(size - from + 1))
    until = flow.now + rng.below(60)
    expected = watched(flow, until)
    advance(edit flow, until)
    expect piles_in(flow) == expected
  }
}

test "a face that climbs fast meets specks that began the step far above it" {
  var flow = two_lanes()
  flow.block(mouth, :lost(:wheel))
  flow.sweep_in(source(north_yard), List.filled_by(500, n => speck(n, 446_001 + 10 * n, pace: 1)))
  advance(edit flow, 1)
  expect numbers_stuck_at(flow, mouth) == List.filled_by(500, n => Size(n))
}

test "a clog catches as many in a hundred as its grip" {
  grip = each(0, 35, 100)
  var flow = two_lanes()
  flow.block(Corner { ..mouth, room: 2000, grip: u8(grip) }, :lost(:wheel))
  flow.sweep_in(source(north_yard), List.filled_by(2000, n => speck(n, 500_000 + 11 * n)))
  advance(edit flow, 60_000)
  expect (numbers_stuck_at(flow, mouth).size - 20 * grip).abs() <= if grip == 35 { 60 } else { 0 }
}

test "fresh specks slip past a clod" {
  var flow = two_lanes()
  flow.block(bend, :clod)
  flow.sweep_in(source(north_yard), [speck(0, 500_000)])
  advance(edit flow, 60_000)
  expect flow.sweepings[0].washed_out == 1
}
