import random
import ./calendar { day_length }
import ./helpers { moment_at }
import ./visits { Haunt, layers_at, meddle, pluck, rake, stripes_at }

fn moving_count(town: Town) -> Int { town.flow.sweepings.sum(sweeping => sweeping.moving.size) }

test "about a hundred thousand specks are on the move, day after day" {
  var town = at_opening()
  expect 99_000 < moving_count(town) < 104_000
  for _ in 0..30 {
    town.run_for(day_length)
    expect 85_000 < moving_count(town) < 125_000
  }
}

test "each chore is done once, however time is cut up" {
  var town = Town()
  for _ in 0..2 * day_length / 16 { town.run_for(16) }
  expected = (chores.on_day(1) + chores.on_day(2)).map(chore => (chore.source, chore.size))
  expect town.flow.sweepings.map(sweeping => (sweeping.source, sweeping.size)) == expected
}

test "a thing can be dropped in only once it's found, and only at a clear corner" {
  var town = at_opening()
  expect town.finds() == [] and not town.drop_in(:wheel, corner_named("Salt Lane"))
  expect pluck(edit town, "Carters' Lane") == "Market Street"
  expect town.finds() == [:wheel] and not town.drop_in(:wheel, corner_named("Fish Lane"))
  expect town.drop_in(:wheel, corner_named("Salt Lane")) and town.finds() == []
}

test "a thing whose corner is taken is lost later" {
  var town = at_opening()
  corner = corner_named("Dancers' Lane")
  pluck(edit town, "Carters' Lane")
  expect town.drop_in(:wheel, corner)
  town.run_for(4 * day_length)
  expect town.flow.clogs.get(corner.junction)?.cause == some(:lost(:wheel))
  pluck(edit town, corner.name)
  town.run_for(1)
  expect town.flow.clogs.get(corner.junction)?.cause == some(:lost(:bead))
}

test "a diary unravels even if another thing is waiting to be lost at its corner" {
  var town = at_opening()
  corner = corner_named("Dancers' Lane")
  pluck(edit town, "Carters' Lane")
  expect town.drop_in(:wheel, corner)
  town.run_for(5 * day_length)
  (size, plucked_at) = (town.flow.clogs[corner.junction].layers.size, town.flow.now)
  expect pluck(edit town, corner.name) == "Well Street"
  town.run_for(2 * day_length)
  in_lane = town.flow.clogs[corner.junction].layers
  expect in_lane.size > 0 and in_lane.count(layer => layer.speck.started == plucked_at) == 0
  expect layers_at(town, "Well Street").size > size / 4
}

// How many of the specks that a pluck at this time set loose have stuck again.
fn lodged_from(town: Town, plucked_at: Time) -> Int {
  town.flow.clogs.values()
    .sum(clog => clog.layers.count(layer => layer.speck.started == plucked_at))
}

test "some of a diary lodges even if the next corner fills before it gets there" {
  var town = at_opening()
  lane = corner_named("Sparrow Lane")
  pluck(edit town, "Fish Lane")
  expect town.drop_in(:die, lane)
  town.run_for(23_000)
  (size, plucked_at) = (town.flow.clogs[lane.junction].layers.size, town.flow.now)
  expect pluck(edit town, lane.name) == "Granary Street"
  frame = each(100, longest_step)
  for _ in 0..4 * day_length / frame { town.run_for(frame) }
  expect lodged_from(town, plucked_at) > size / 4
}

test "some of a diary lodges even if a bare thing is plucked from the next corner" {
  var town = at_opening()
  (lane, street) = (corner_named("Goat Lane"), corner_named("Well Street"))
  pluck(edit town, "Fish Lane")
  town.run_for(1)
  plucked_at = town.flow.now
  expect town.drop_in(:die, street) and pluck(edit town, lane.name) == street.name
  pluck(edit town, street.name)
  town.run_for(4 * day_length)
  expect lodged_from(town, plucked_at) > lane.room / 4
}

// The height of each speck in the drains, by its sweeping and its number.
fn heights(flow: Flow) -> Map<(Int, Int), Int> {
  var seen = List<((Int, Int), Int)>()
  for id, sweeping in flow.sweepings {
    for speck in sweeping.moving { seen.push(((id, speck.number), speck.height_at(flow.now))) }
  }

  for _, clog in flow.clogs {
    for depth, layer in clog.layers {
      seen.push(((layer.sweeping, layer.number), clog.corner.height_of(depth)))
    }
  }

  by_speck = Map.of(seen, entry => entry)
  expect by_speck.size == seen.size
  by_speck
}

// Follows every speck through a deed, a short frame and then a wait. None may climb, be in two
// places, or come back from the river.
fn follow_every_speck(edit town: Town, deed: fn(edit Town), wait: Time) {
  for span in [0, 16, wait] {
    (before, sweepings) = (heights(town.flow), town.flow.sweepings.size)
    if span == 0 { deed(edit town) } else { town.run_for(span) }
    for speck, height in heights(town.flow) {
      expect if before.get(speck) is some(was) { height <= was } else { speck.0 >= sweepings }
    }
  }
}

test "followed one by one through plucks or rakes, no speck climbs, doubles or comes back" {
  set_time_limit(240s)
  var plucked = at_opening(), raked = copy plucked
  for name in ["Carters' Lane", "Granary Street", "Market Street", "Fish Lane", "Great Drain"] {
    follow_every_speck(edit plucked, (edit town) => pluck(edit town, name), 9000)
  }

  for stripe in [0, 12, 23] {
    follow_every_speck(
      edit raked,
      (edit town) => rake(edit town, "Fish Lane", stripe: stripe),
      3000,
    )
  }
}

test "any stripe can be raked, and is kept as it read, while the clog keeps all the rest" {
  opening = at_opening()
  junction = corner_named("Fish Lane").junction
  was = opening.flow.clogs[junction].layers
  for i, stripe in stripes_at(opening, "Fish Lane") {
    var town = copy opening
    rake(edit town, "Fish Lane", stripe: i)
    expect town.flow.clogs[junction].layers == was[..stripe.from] + was[stripe.to..]
    expect moving_count(town) == moving_count(opening) + stripe.size() and town.finds() == []
    [kept] = town.old_diaries else panic("it should be one diary")
    expect kept.is_raked() and kept.layers == was[stripe.from..stripe.to]
    expect kept.diary.stripes == [Stripe { ..stripe, from: 0, to: stripe.size() }]
  }
}

test "a rake is refused at a clear corner, in the middle of a stripe, and at a clog's only stripe" {
  var town = at_opening()
  lane = corner_named("Fish Lane")
  expect not town.rake(corner_named("Salt Lane").junction, 0) and not town.rake(lane.junction, 1)
  pluck(edit town, lane.name)
  expect town.drop_in(:die, lane) and not town.rake(lane.junction, 0)
  town.run_for(1000)
  expect stripes_at(town, "Fish Lane").map(stripe => stripe.size()) == [62]
  expect not town.rake(lane.junction, 0) and town.old_diaries.size == 1
}

// Runs the town, and checks each new layer against the speck as it was moving beforehand.
fn watch_arrivals(edit town: Town, span: Time) {
  before = copy town.flow
  town.run_for(span)
  for junction, clog in town.flow.clogs {
    var latest = F64(before.now)
    for depth in (before.clogs.get(junction)?.layers.size else 0)..clog.layers.size {
      layer = clog.layers[depth]
      speck = before.sweepings[layer.sweeping].moving.first_where(one => one.number == layer.number)
        else panic("it wasn't moving")
      came = moment_at(speck, clog.corner.foot + depth * clog.corner.rise)
      expect F64(layer.arrived) == came.ceil() and latest <= came <= F64(town.flow.now)
      latest = came
    }
  }
}

test "each speck is dated by when it came to where it lies, and came after those under it" {
  var town = at_opening()
  pluck(edit town, "Goat Lane")
  for span in [16, 1000, 250, 1000, 1, 1000] { watch_arrivals(edit town, span) }
}

fn sizes_of_clogs(town: Town) -> List<(Text, Size)> {
  town.flow.clogs.map((_, clog) => (clog.corner.name, clog.layers.size))
}

// Runs the town in frames, and compares it with a copy that runs the whole span at once.
fn expect_same_clogs_in_frames(edit town: Town, span: Time, frame: Time) {
  var hurried = copy town
  hurried.run_for(span)
  while town.flow.now < hurried.flow.now {
    town.run_for(min(frame, hurried.flow.now - town.flow.now))
  }

  // The sizes come first, since a difference in them is easier to read.
  expect sizes_of_clogs(town) == sizes_of_clogs(hurried)
  expect town.flow.clogs == hurried.flow.clogs
}

test "the clogs are the same after two days of short frames as after one long step" {
  var town = at_opening()
  pluck(edit town, "Scribes' Lane")
  expect_same_clogs_in_frames(edit town, 2 * day_length, 160)
}

test "the things that are lost during a visit gather the same layers at any frame rate" {
  set_time_limit(240s)
  var town = at_opening()
  expect_same_clogs_in_frames(edit town, 200_000, each(999, 268, 16))
  expect ["Sparrow Lane", "Dancers' Lane"].map(name => stripes_at(town, name).size) == [26, 29]
  expect town.flow.clogs.size == 8
}

// Finds go in the streets, where they fill up while old silt is still coming down the lanes.
const lanes_and_streets = [
  ("Carters' Lane", "Market Street"),
  ("Goat Lane", "Well Street"),
  ("Fish Lane", "Ferry Street"),
  ("Smoke Lane", "Kiln Street"),
].flat_map(((lane, street)) => [
  Haunt { corner: lane, drop_at: street },
  Haunt { corner: street, drop_at: lane },
]) + [Haunt { corner: "Great Drain", drop_at: "Great Drain" }]

test "whatever is done, every clog is the same however the time is cut into frames" {
  set_time_limit(240s)
  var rng = random.new(u64(each(0..6))), town = at_opening()
  for _ in 0..24 {
    for _ in 0..2 { meddle(edit town, edit rng, lanes_and_streets, rakes: true) }
    expect_same_clogs_in_frames(edit town, rng.below(10_000), 50 + rng.below(950))
  }
}

test "what overflows a find lodges the same at any frame rate, whenever the find fills" {
  set_time_limit(120s)
  var town = at_opening()
  pluck(edit town, "Goat Lane")
  expect town.drop_in(:bangle, corner_named("Ferry Street"))
  town.run_for(each(28_000, 34_000, 40_000, 46_000))
  pluck(edit town, "Fish Lane")
  expect_same_clogs_in_frames(edit town, 20_000, each(50, 999))
  expect layers_at(town, "Great Drain").size > 0
}

test "the highest clog on a house's way is a full one in its own lane" {
  lanes = city.houses.map(house => corner_named(house.lane))
  expect highest_clogs == lanes.map(lane => lane.foot + Int(lane.room) * lane.rise)
}

// `lodging.next_filling` counts on this and on the next.
test "a step is too short for a fresh speck to get from one clog to the next" {
  for upper in city.corners {
    for lower in city.corners {
      if upper == lower or not city.drains.passes(upper.junction, lower.junction) { continue }
      expect upper.foot - lower.height_of(lower.room) > fastest_pace * longest_step
    }
  }
}

test "the only corner with two others above it on one way is the Great Drain, which is the last" {
  drain = corner_named("Great Drain")
  for upper in city.corners {
    below = city.corners.filter(
      lower => lower != upper and city.drains.passes(upper.junction, lower.junction)
    )
    expect below.count(lower => lower != drain) <= 1 and below.is_empty() == (upper == drain)
  }
}

test "the town runs to the end of time, and stops there" {
  var town = Town()
  town.flow.run_until(end_of_time - 4 * day_length)
  town.run_for(3 * day_length)
  expect pluck(edit town, "Fish Lane") == "Ferry Street"
  for _ in 0..7 { watch_arrivals(edit town, longest_step) }
  expect town.flow.now == end_of_time
  expect layers_at(town, "Ferry Street").size > 0
}
