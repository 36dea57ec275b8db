import ./city { city, corner_named }
import ./clog { Layer, upset_behind }
import ./helpers { bend, mouth, north_yard, numbers_stuck_at, source, speck, two_lanes }
import ./silting { advance }
import ./sweeping { Source }
import ./things { Cause, Upset }

fn clogged_with(count: Size) -> Flow {
  var flow = two_lanes()
  flow.block(mouth, :lost(:wheel))
  flow.sweep_in(source(north_yard), List.filled_by(count, n => speck(n, 500_000 + 11 * n)))
  advance(edit flow, 1000)
  flow
}

fn is_clod_of(flow: Flow, corner: Corner, upset: Upset) -> Bool {
  clog = flow.clogs[corner.junction]
  clog.cause is :clod and upset_behind(clog.layers) == upset
}

test "a third of a plucked clog lodges at the next corner, and after the last it all washes out" {
  var flow = clogged_with(9)
  expect pluck(edit flow, mouth.junction, [mouth, bend]) == bend
  expect flow.sweepings[0].moving.size == 9
  advance(edit flow, 2000)
  expect numbers_stuck_at(flow, bend) == [0, 3, 6] and flow.sweepings[0].washed_out == 6
  expect is_clod_of(flow, bend, :pluck(:wheel))

  expect pluck(edit flow, bend.junction, [mouth, bend]) is none
  advance(edit flow, 3000)
  expect flow.clogs.is_empty() and flow.sweepings[0].washed_out == 9
}

test "a diary slips past whatever blocks its corner next" (cause: Cause) {
  var flow = clogged_with(9)
  _ = pluck(edit flow, mouth.junction, [mouth, bend])
  flow.block(mouth, cause)
  advance(edit flow, 2000)
  expect numbers_stuck_at(flow, mouth) == [] and numbers_stuck_at(flow, bend) == [0, 3, 6]
}

test "plucking a bare thing, or plucking twice, leaves no clod" {
  var flow = clogged_with(0)
  expect pluck(edit flow, mouth.junction, [mouth, bend]) is none
  expect pluck(edit flow, mouth.junction, [mouth, bend]) is none
  expect flow.clogs.is_empty()
}

test "a full corner is passed over" {
  var flow = clogged_with(9)
  fork = Corner { name: "Fork", junction: 2, foot: 236_000, rise: 10, room: 0 }
  flow.block(fork, :lost(:die))
  expect pluck(edit flow, mouth.junction, [mouth, fork, bend]) == bend
}

test "the caked specks that one corner has no room for lodge at the next" {
  room = each(1..=3)
  var flow = clogged_with(9)
  fork = Corner { name: "Fork", junction: 2, foot: 236_000, rise: 10, room: u16(room) }
  corners = [bend, mouth, fork]
  expect pluck(edit flow, mouth.junction, corners) == fork
  for _ in 0..100 {
    were_full = full_clogs(flow)
    advance(edit flow, flow.now + 1)
    overflow(edit flow, were_full, corners)
  }

  caked: List<Size> = [0, 3, 6]
  expect numbers_stuck_at(flow, fork) == caked[..room]
  if room == 3 {
    expect not flow.clogs.has(bend.junction)
  } else {
    expect numbers_stuck_at(flow, bend) == caked[room..]
    expect is_clod_of(flow, bend, :pluck(:wheel))
  }
}

test "a rake frees just its own layers, and every third from the oldest lodges further down" {
  (from, to) = each((0, 4), (1, 8), (4, 5), (5, 9))
  var flow = clogged_with(9)
  numbers = numbers_stuck_at(flow, mouth)
  rake(edit flow, mouth.junction, from, to, [mouth, bend])
  expect flow.sweepings[0].moving.map(one => (one.number, one.height_at(flow.now)))
    == numbers[from..to].map(number => (number, mouth.foot + 10 * number))
  advance(edit flow, 2000)
  expect numbers_stuck_at(flow, mouth) == numbers[..from] + numbers[to..]
  expect numbers_stuck_at(flow, bend) == numbers[from..to].chunks(3).map(three => three[0])
  expect is_clod_of(flow, bend, :rake)
}

test "a full clog that's raked has just that much room again, and catches at its new face" {
  var flow = clogged_with(600)
  rake(edit flow, mouth.junction, 100, 103, [mouth])
  flow.sweep_in(source(north_yard), List.filled_by(5, n => speck(n, 600_000 + 11 * n)))
  advance(edit flow, 60_000)
  expect flow.clogs[mouth.junction].layers[596..].map(layer => (layer.number, layer.landed))
    == [(599, 451_990), (0, 451_970), (1, 451_980), (2, 451_990)]
  expect flow.sweepings.map(sweeping => sweeping.washed_out) == [3, 2]
}

// Fills each of the corners from a sweeping of its own.
fn city_with(clogs: [(Corner, Size)]) -> Flow {
  var flow = Flow(city.drains)
  for (corner, size) in clogs {
    flow.block(Corner { ..corner, grip: 100 }, :lost(:wheel))
    id = flow.sweepings.size
    specks = List.filled_by(size, n => speck(n, corner.height_of(n) + 100))
    flow.sweep_in(Source { house: 0, yard: corner.junction, material: :ash, day: 1 }, specks)
    for n, one in specks {
      expect flow.lodge(corner.junction, Layer(id, one, 1, corner.height_of(n)))
    }
  }

  flow.run_until(1)
  flow
}

// Frees the lowest layers, by a pluck if that's all of them. Only the Great Drain gets a clod.
fn free(edit flow: Flow, corner: Corner, size: Size) {
  berths = [corner_named("Great Drain")]
  if size == flow.clogs[corner.junction].layers.size {
    _ = pluck(edit flow, corner.junction, berths)
  } else {
    rake(edit flow, corner.junction, 0, size, berths)
  }
}

test "like stripes or clogs that are freed together both lodge, whichever corners they leave" {
  set_time_limit(120s)
  sizes = each((48, 48), (96, 96), (600, 600), (600, 601))
  left = each((0, 0), (48, 48), (0, 15), (48, 64), (80, 48))
  drain = corner_named("Great Drain")
  corners = city.corners.filter(corner => corner != drain)
  for one in corners {
    for other in corners {
      // What's left of a street's clog would catch its lanes' specks on the way.
      if one.junction <= other.junction or city.drains.passes(one.junction, other.junction) {
        continue
      }

      var flow = city_with([(one, sizes.0 + left.0), (other, sizes.1 + left.1)])
      free(edit flow, one, sizes.0)
      free(edit flow, other, sizes.1)
      advance(edit flow, 120_000)
      for id, size in [sizes.0, sizes.1] {
        lodged = flow.clogs[drain.junction].layers.count(layer => layer.sweeping == id)
        expect 8 * lodged >= 7 * size.ceil_div(3)
      }
    }
  }
}

// There are more of them than there are hastes, so it's what each leaves behind that parts them.
test "two dozen like stripes that are raked from one clog at one instant all lodge" {
  (lane, drain) = (corner_named("Fish Lane"), corner_named("Great Drain"))
  var flow = city_with([(lane, 25 * 48)])
  for _ in 0..24 { free(edit flow, lane, 48) }
  advance(edit flow, 120_000)
  lodged = numbers_stuck_at(flow, drain)
  for stripe in 0..24 { expect lodged.count(number => number / 48 == stripe) == 16 }
}
