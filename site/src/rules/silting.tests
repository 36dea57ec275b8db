import random
import ./city { city, corner_named }
import ./sweeping { Source }
import ./clog { upset_behind }
import ./things { Cause, Upset }
import ./helpers {
  bend, moment_at, mouth, north_yard, numbers_stuck_at, source, south_yard, speck, two_lanes,
}

test "a fast speck that overtakes a slow one lies under it" {
  var flow = two_lanes()
  flow.block(mouth, :lost(:wheel))
  (slow, fast) = (speck(0, 456_000, pace: 10), speck(1, 466_050, pace: 100))
  flow.sweep_in(source(north_yard), [slow, fast])
  advance(edit flow, 2000)
  expect flow.clogs.get(mouth.junction)?.layers
    == [Layer(0, fast, 201, 446_000), Layer(0, slow, 999, 446_010)]
}

test "a speck stops at the first clog on its own route" {
  var flow = two_lanes()
  flow.block(bend, :lost(:seal))
  flow.block(mouth, :lost(:wheel))
  flow.sweep_in(source(north_yard), [speck(0, 500_000)])
  flow.sweep_in(source(south_yard), [speck(0, 500_000)])
  advance(edit flow, 60_000)
  expect flow.clogs[mouth.junction].layers.map(layer => layer.sweeping) == [0]
  expect flow.clogs[bend.junction].layers.map(layer => layer.sweeping) == [1]
}

test "a full clog keeps the first to come, and lets the rest by" {
  var flow = two_lanes()
  flow.block(mouth, :lost(:wheel))
  flow.sweep_in(source(north_yard), List.filled_by(700, n => speck(n, 600_000 - 11 * n)))
  advance(edit flow, 60_000)
  expect numbers_stuck_at(flow, mouth) == List.filled_by(600, n => Size(699 - n))
  expect flow.sweepings[0].washed_out == 100
}

test "a speck that's already below the face when it rises seeps through" {
  var flow = two_lanes()
  flow.block(mouth, :lost(:wheel))
  flow.sweep_in(source(north_yard), List.filled_by(700, n => speck(n, 600_000 - n)))
  advance(edit flow, 60_000)
  expect numbers_stuck_at(flow, mouth) == List.filled_by(70, n => Size(699 - 10 * n))
  expect flow.sweepings[0].washed_out == 630
}

// A plain model, which knows nothing of steps. Again and again it asks which speck in all the
// drains is the next to touch a clog's face, and lays it there.
fn watched(flow: Flow, until: Time) -> List<List<Layer>> {
  clogs = flow.clogs.values()
  var piles = clogs.map(clog => clog.layers), clock = F64(flow.now), stuck = Set<(Size, Size)>()
  loop {
    var touches = List<(F64, Size, Layer)>()
    for i, clog in clogs {
      if piles[i].size == clog.corner.room { continue }
      face = clog.corner.foot + piles[i].size * clog.corner.rise
      for id, sweeping in flow.sweepings {
        if clog.corner.junction == mouth.junction and sweeping.source.yard == south_yard {
          continue
        }

        // Of two that touch at once, the lower number wins.
        for one in sweeping.moving.sorted_by(one => one.number) {
          if stuck.has((id, one.number)) or (clog.cause is :clod and one.caked_by is none) {
            continue
          }

          if one.freed_from == clog.corner.junction { continue }
          moment = moment_at(one, face)
          if F64(flow.now) < moment and clock <= moment <= F64(until) {
            arrived = moment.ceil().to_int_clamped(0, until)
            touches.push((moment, i, Layer(id, one, arrived, face)))
          }
        }
      }
    }

    (moment, i, layer) =
      touches.first_where(touch => touches.all(other => touch.0 <= other.0)) else return piles
    piles[i].push(layer)
    stuck.add((layer.sweeping, layer.number))
    clock = moment
  }
}

fn piles_in(flow: Flow) -> List<List<Layer>> { flow.clogs.map((_, clog) => clog.layers) }

test "the layers are in the order that someone watching would see" (starts: List<(u16, u8)>) {
  specks = List.filled_by(min(starts.size, 50), n => {
    speck(n, 450_000 + Int(starts[n].0), pace: 50 + Int(starts[n].1))
  })

  var flow = two_lanes()
  flow.block(mouth, :lost(:wheel))
  flow.sweep_in(source(north_yard), specks)
  expected = watched(flow, 2000)
  advance(edit flow, 2000)
  expect piles_in(flow) == expected
}

test "two clogs fill as someone watching would see, however time is cut up" (
  seed: u32,
  room: u8,
  cause: Cause,
  spans: List<u8>,
) {
  var rng = random.new(seed), flow = two_lanes()
  flow.block(Corner { ..bend, foot: 430_000, rise: 40 }, cause)
  flow.block(Corner { ..mouth, room }, :lost(:wheel))

  // The heights and paces are coarse, so that many specks tie.
  for yard in [north_yard, south_yard, north_yard] {
    var specks = List<Speck>()
    for number in 0..60 {
      plain = speck(number, 446_010 + 10 * rng.below(500), pace: 10 + 10 * rng.below(5))
      specks.push(Speck {
        ..plain,
        caked_by: if rng.below(2) == 0 { :pluck(:wheel) } else { none },
      })
    }

    flow.sweep_in(source(yard), specks)
  }

  expected = watched(flow, 3000)
  for span in spans.map(drawn => Int(drawn)) + [3000] {
    advance(edit flow, flow.now + span)
    expect piles_in(flow) == expected.map(pile => pile.filter(layer => layer.arrived <= flow.now))
  }
}

test "a clog that's raked as it grows goes on filling as someone watching would see" (
  seed: u32,
  room: u8,
) {
  var rng = random.new(seed), flow = two_lanes()
  flow.block(Corner { ..bend, foot: 430_000, rise: 40 }, :lost(:seal))
  flow.block(Corner { ..mouth, room }, :lost(:wheel))
  specks = List.filled_by(120, n => {
    speck(n, 446_010 + 10 * rng.below(500), pace: 10 + 10 * rng.below(5))
  })

  flow.sweep_in(source(north_yard), specks)
  for _ in 0..8 {
    size = flow.clogs[mouth.junction].layers.size
    from = rng.below(size + 1)
    flow.rake(mouth.junction, from, from + rng.below(size - from + 1))
    until = flow.now + rng.below(60)
    expected = watched(flow, until)
    advance(edit flow, until)
    expect piles_in(flow) == expected
  }
}

test "a face that climbs fast meets specks that began the step far above it" {
  var flow = two_lanes()
  flow.block(mouth, :lost(:wheel))
  flow.sweep_in(source(north_yard), List.filled_by(500, n => speck(n, 446_001 + 10 * n, pace: 1)))
  advance(edit flow, 1)
  expect numbers_stuck_at(flow, mouth) == List.filled_by(500, n => Size(n))
}

test "a clog catches as many in a hundred as its grip" {
  grip = each(0, 35, 100)
  var flow = two_lanes()
  flow.block(Corner { ..mouth, room: 2000, grip: u8(grip) }, :lost(:wheel))
  flow.sweep_in(source(north_yard), List.filled_by(2000, n => speck(n, 500_000 + 11 * n)))
  advance(edit flow, 60_000)
  expect (numbers_stuck_at(flow, mouth).size - 20 * grip).abs() <= if grip == 35 { 60 } else { 0 }
}

fn clogged_with(count: Size) -> Flow {
  var flow = two_lanes()
  flow.block(mouth, :lost(:wheel))
  flow.sweep_in(source(north_yard), List.filled_by(count, n => speck(n, 500_000 + 11 * n)))
  advance(edit flow, 1000)
  flow
}

fn is_clod_of(flow: Flow, corner: Corner, upset: Upset) -> Bool {
  clog = flow.clogs[corner.junction]
  clog.cause is :clod and upset_behind(clog.layers) == upset
}

test "a third of a plucked clog lodges at the next corner, and after the last it all washes out" {
  var flow = clogged_with(9)
  expect unravel(edit flow, mouth.junction, [mouth, bend]) == bend
  expect flow.sweepings[0].moving.size == 9
  advance(edit flow, 2000)
  expect numbers_stuck_at(flow, bend) == [0, 3, 6] and flow.sweepings[0].washed_out == 6
  expect is_clod_of(flow, bend, :pluck(:wheel))

  expect unravel(edit flow, bend.junction, [mouth, bend]) is none
  advance(edit flow, 3000)
  expect flow.clogs.is_empty() and flow.sweepings[0].washed_out == 9
}

test "a diary slips past whatever blocks its corner next" (cause: Cause) {
  var flow = clogged_with(9)
  _ = unravel(edit flow, mouth.junction, [mouth, bend])
  flow.block(mouth, cause)
  advance(edit flow, 2000)
  expect numbers_stuck_at(flow, mouth) == [] and numbers_stuck_at(flow, bend) == [0, 3, 6]
}

test "fresh specks slip past a clod" {
  var flow = two_lanes()
  flow.block(bend, :clod)
  flow.sweep_in(source(north_yard), [speck(0, 500_000)])
  advance(edit flow, 60_000)
  expect flow.sweepings[0].washed_out == 1
}

test "plucking a bare thing, or plucking twice, leaves no clod" {
  var flow = clogged_with(0)
  expect unravel(edit flow, mouth.junction, [mouth, bend]) is none
  expect unravel(edit flow, mouth.junction, [mouth, bend]) is none
  expect flow.clogs.is_empty()
}

test "a full corner is passed over" {
  var flow = clogged_with(9)
  fork = Corner { name: "Fork", junction: 2, foot: 236_000, rise: 10, room: 0 }
  flow.block(fork, :lost(:die))
  expect unravel(edit flow, mouth.junction, [mouth, fork, bend]) == bend
}

test "the caked specks that one corner has no room for lodge at the next" {
  room = each(1..=3)
  var flow = clogged_with(9)
  fork = Corner { name: "Fork", junction: 2, foot: 236_000, rise: 10, room: u16(room) }
  corners = [bend, mouth, fork]
  expect unravel(edit flow, mouth.junction, corners) == fork
  for _ in 0..100 {
    were_full = full_clogs(flow)
    advance(edit flow, flow.now + 1)
    overflow(edit flow, were_full, corners)
  }

  caked: List<Size> = [0, 3, 6]
  expect numbers_stuck_at(flow, fork) == caked[..room]
  if room == 3 {
    expect not flow.clogs.has(bend.junction)
  } else {
    expect numbers_stuck_at(flow, bend) == caked[room..]
    expect is_clod_of(flow, bend, :pluck(:wheel))
  }
}

test "a rake frees just its own layers, and every third from the oldest lodges further down" {
  (from, to) = each((0, 4), (1, 8), (4, 5), (5, 9))
  var flow = clogged_with(9)
  numbers = numbers_stuck_at(flow, mouth)
  rake(edit flow, mouth.junction, from, to, [mouth, bend])
  expect flow.sweepings[0].moving.map(one => (one.number, one.height_at(flow.now)))
    == numbers[from..to].map(number => (number, mouth.foot + 10 * number))
  advance(edit flow, 2000)
  expect numbers_stuck_at(flow, mouth) == numbers[..from] + numbers[to..]
  expect numbers_stuck_at(flow, bend) == numbers[from..to].chunks(3).map(three => three[0])
  expect is_clod_of(flow, bend, :rake)
}

test "a full clog that's raked has just that much room again, and catches at its new face" {
  var flow = clogged_with(600)
  rake(edit flow, mouth.junction, 100, 103, [mouth])
  flow.sweep_in(source(north_yard), List.filled_by(5, n => speck(n, 600_000 + 11 * n)))
  advance(edit flow, 60_000)
  expect flow.clogs[mouth.junction].layers[596..].map(layer => (layer.number, layer.landed))
    == [(599, 451_990), (0, 451_970), (1, 451_980), (2, 451_990)]
  expect flow.sweepings.map(sweeping => sweeping.washed_out) == [3, 2]
}

// Fills each of the corners from a sweeping of its own.
fn city_with(clogs: [(Corner, Size)]) -> Flow {
  var flow = Flow(city.drains)
  for (corner, size) in clogs {
    flow.block(Corner { ..corner, grip: 100 }, :lost(:wheel))
    id = flow.sweepings.size
    specks = List.filled_by(size, n => speck(n, corner.height_of(n) + 100))
    flow.sweep_in(Source { house: 0, yard: corner.junction, material: :ash, day: 1 }, specks)
    for n, one in specks {
      expect flow.lodge(corner.junction, Layer(id, one, 1, corner.height_of(n)))
    }
  }

  flow.run_until(1)
  flow
}

// Frees the lowest layers, by a pluck if that's all of them. Only the Great Drain gets a clod.
fn free(edit flow: Flow, corner: Corner, size: Size) {
  berths = [corner_named("Great Drain")]
  if size == flow.clogs[corner.junction].layers.size {
    _ = unravel(edit flow, corner.junction, berths)
  } else {
    rake(edit flow, corner.junction, 0, size, berths)
  }
}

test "like stripes or clogs that are freed together both lodge, whichever corners they leave" {
  set_time_limit(120s)
  sizes = each((48, 48), (96, 96), (600, 600), (600, 601))
  left = each((0, 0), (48, 48), (0, 15), (48, 64), (80, 48))
  drain = corner_named("Great Drain")
  corners = city.corners.filter(corner => corner != drain)
  for one in corners {
    for other in corners {
      // What's left of a street's clog would catch its lanes' specks on the way.
      if one.junction <= other.junction or city.drains.passes(one.junction, other.junction) {
        continue
      }

      var flow = city_with([(one, sizes.0 + left.0), (other, sizes.1 + left.1)])
      free(edit flow, one, sizes.0)
      free(edit flow, other, sizes.1)
      advance(edit flow, 120_000)
      for id, size in [sizes.0, sizes.1] {
        lodged = flow.clogs[drain.junction].layers.count(layer => layer.sweeping == id)
        expect 8 * lodged >= 7 * size.ceil_div(3)
      }
    }
  }
}
