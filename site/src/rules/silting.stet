// Works out which specks each clog catches, and in what order. The Flow checks each one again.
import ./calendar { Time }
import ./chance
import ./clog { Clog, Corner, Layer }
import ./drains { Height }
import ./flow { Flow, has_raked, has_set_loose, have_arrived_by, keeps_layers, keeps_sources }
import ./speck { Arrival, Speck }

// A speck that a clog may catch. It's `due` at the face at this time, if the face stays where it
// is.
data Comer { sweeping: Size, speck: Speck, due: Int }

// A clog seldom gains this many layers in one frame.
const usual_growth = 64

// The clogs come out the same however the time is cut into steps.
pub fn advance(edit flow: Flow, until: Time) {
  claim flow.now == max(old flow.now, until)
  claim has_only_silted(old flow, flow, flow.now)

  // A clog upstream has a higher junction, and gets the first pick.
  junctions = flow.clogs.keys().sorted()
  for junction in reverse junctions {
    invariant flow.now == old flow.now and has_only_silted(old flow, flow, max(flow.now, until))

    layers = layers_caught(flow.clogs[junction], flow, until)
    for layer in layers { flow.lodge(junction, layer) }
  }

  flow.run_until(until)
}

spec fn has_only_silted(before: Flow, after: Flow, until: Int) -> Bool {
  identical(after.drains, before.drains)
    and keeps_sources(before.sweepings, after.sweepings)
    and keeps_layers(before.clogs, after.clogs)
    and (every junction, _ in after.clogs { before.clogs.has(junction) })
    and if have_arrived_by(before.clogs, before.now) { have_arrived_by(after.clogs, until) }
}

// The face rises with each speck, so each place goes to whichever gets there first once the place
// under it is filled. A speck that's below the new face by then seeps through.
fn layers_caught(clog: Clog, flow: Flow, until: Time) -> List<Layer> {
  claim every layer in result { layer.arrived <= until }

  if clog.is_full() { return [] }
  comers = within_reach(clog, flow, until).sorted_by(comer => comer.due)
  slowest = comers.map(comer => comer.speck.pace).min() else return []
  var layers = List<Layer>(), latest = Arrival { time: flow.now }, gone: Size = 0
  for depth in clog.layers.size..clog.corner.room {
    place = clog.corner.height_of(depth)
    while gone < comers.size and comers[gone].speck.arrival_at(place).is_before(latest) {
      gone += 1
    }

    most_early = (place - clog.face()).ceil_div(slowest)
    (comer, arrival) = first_to_reach(place, comers[gone..], latest, most_early) else break
    if arrival.time > until { break }
    layers.push(Layer(comer.sweeping, comer.speck, arrival.time, place))
    latest = arrival
  }

  layers
}

// None of the comers gets there more than `most_early` before it's due, so few have to be looked
// at.
fn first_to_reach(
  place: Height,
  comers: [Comer],
  since: Arrival,
  most_early: Time,
) -> (Comer, Arrival)? {
  var first: (Comer, Arrival)? = none
  for comer in comers {
    arrival = comer.speck.arrival_at(place)
    if arrival.is_before(since) { continue }
    if first is some((leader, soonest)) {
      if comer.due > soonest.time + most_early { break }
      if soonest.is_before(arrival) { continue }
      if not arrival.is_before(soonest) and wins_tie(leader, comer) { continue }
    }

    first = (comer, arrival)
  }

  first
}

fn wins_tie(one: Comer, other: Comer) -> Bool {
  (one.sweeping, one.speck.number) < (other.sweeping, other.speck.number)
}

// The face can't rise by more layers than there are specks to lay, so this looks further up the
// drain until it has allowed for as many as it finds.
fn within_reach(clog: Clog, flow: Flow, until: Time) -> List<Comer> {
  var growth: Size = usual_growth
  loop {
    top = min(clog.layers.size + growth, clog.corner.room)
    comers = comers_down_to(clog.corner.height_of(top), clog, flow, until)
    if comers.size <= growth or top == clog.corner.room { return comers }
    growth = 2 * comers.size
  }
}

fn comers_down_to(level: Height, clog: Clog, flow: Flow, until: Time) -> List<Comer> {
  (junction, face, now) = (clog.corner.junction, clog.face(), flow.now)
  var comers = List<Comer>()
  for id, sweeping in flow.sweepings {
    if sweeping.moving.is_empty() or not flow.drains.passes(sweeping.source.yard, junction) {
      continue
    }

    for speck in sweeping.moving {
      if speck.height_at(until) <= level
          and face < speck.height_at(now)
          and catches(clog, id, speck) {
        comers.push(Comer { sweeping: id, speck, due: speck.arrival_at(face).time })
      }
    }
  }

  comers
}

// The specks that aren't caught seep through.
fn catches(clog: Clog, sweeping: Size, speck: Speck) -> Bool {
  if speck.freed_from == clog.corner.junction { return false }
  if speck.caked_by is not none { return true }
  if clog.cause is :clod { return false }
  chance.roll(100, clog.corner.junction, sweeping, speck.number) < clog.corner.grip
}

// The corner is below the junction and has room, and a caked speck from that way has yet to pass
// it.
spec fn could_lodge(flow: Flow, junction: Size, corner: Corner) -> Bool {
  depth = flow.clogs.get(corner.junction)?.layers.size else 0
  corner.junction != junction
    and flow.drains.leads(junction, corner.junction)
    and depth < corner.room
    and any sweeping in flow.sweepings {
      flow.drains.leads(sweeping.source.yard, junction) and any speck in sweeping.moving {
        speck.caked_by is not none
          and speck.freed_from != corner.junction
          and speck.height_at(flow.now) > corner.foot + depth * corner.rise
      }
    }
}

// If the caked specks that go by this junction could lodge further down, a clog is waiting there.
pub spec fn has_berth(flow: Flow, junction: Size, corners: [Corner]) -> Bool {
  if any corner in corners { could_lodge(flow, junction, corner) } {
    any corner in corners {
      could_lodge(flow, junction, corner) and flow.clogs.has(corner.junction)
    }
  }
}

// Plucks a clog, and returns the corner where some of it will lodge.
pub fn unravel(edit flow: Flow, junction: Size, corners: [Corner]) -> Corner? {
  claim identical(flow.drains, old flow.drains) and flow.now == old flow.now
  claim keeps_sources(old flow.sweepings, flow.sweepings)
  claim not flow.clogs.has(junction) and has_set_loose(old flow, flow, junction)
  claim every other, clog in old flow.clogs { other == junction or flow.clogs.get(other) == clog }
  claim every other, clog in flow.clogs {
    (old flow.clogs).get(other) == clog or is_new_clod(clog, corners)
  }

  claim if (old flow.clogs).has(junction) { has_berth(flow, junction, corners) }

  if not flow.clogs.has(junction) { return none }
  flow.pluck(junction)
  pass_on(edit flow, junction, corners)
}

// Rakes out some of a clog's layers, and sees that the caked ones have somewhere to lodge.
pub fn rake(edit flow: Flow, junction: Size, from: Size, to: Size, corners: [Corner]) {
  proved require flow.clogs.get(junction) is some(clog) and from <= to <= clog.layers.size
  proved require junction < flow.drains.junctions.size
  claim never panics
  claim identical(flow.drains, old flow.drains) and flow.now == old flow.now
  claim has_raked(old flow, flow, junction, from, to)
  claim every other, clog in flow.clogs {
    (old flow.clogs).has(other) or is_new_clod(clog, corners)
  }

  claim has_berth(flow, junction, corners)

  flow.rake(junction, from, to)
  pass_on(edit flow, junction, corners)
}

pub fn full_clogs(flow: Flow) -> List<Size> {
  claim every junction: Size {
    result.has(junction) == (flow.clogs.get(junction) is some(clog) and clog.is_full())
  }

  flow.clogs.keys().filter(junction => flow.clogs.get(junction) is some(clog) and clog.is_full())
}

// When the next clog fills up that could overflow to a new clod, or else `until`. Each is asked by
// itself, so `until` has to be too soon for a speck that one of them would catch to fill another.
pub fn next_filling(flow: Flow, until: Time, corners: [Corner]) -> Time {
  proved require flow.now < until
  claim flow.now < result <= until

  var first = until
  for junction, clog in flow.clogs {
    below = corners.filter(corner => flow.drains.passes(junction, corner.junction))
    if below.all(corner => flow.clogs.has(corner.junction)) { continue }
    layers = layers_caught(clog, flow, first)
    top = layers.last() else continue
    if clog.layers.size + layers.size == clog.corner.room and flow.now < top.arrived {
      first = top.arrived
    }
  }

  first
}

// When a clog fills up, the caked specks that it has no room for go on to the next corner.
pub fn overflow(edit flow: Flow, were_full: [Size], corners: [Corner]) {
  proved require every junction, _ in flow.clogs { junction < flow.drains.junctions.size }
  claim never panics
  claim has_only_left_clods(old flow, flow, corners)
  claim every junction, clog in old flow.clogs {
    if clog.is_full() and not were_full.has(junction) { has_berth(flow, junction, corners) }
  }

  full = full_clogs(flow)
  for at, junction in full {
    invariant has_only_left_clods(old flow, flow, corners)
    invariant every done in full[..at] { were_full.has(done) or has_berth(flow, done, corners) }

    if not were_full.has(junction) { pass_on(edit flow, junction, corners) }
  }
}

spec fn is_new_clod(clog: Clog, corners: [Corner]) -> Bool {
  clog.cause is :clod and clog.layers.is_empty() and corners.has(clog.corner)
}

spec fn has_only_left_clods(before: Flow, after: Flow, corners: [Corner]) -> Bool {
  identical(after.drains, before.drains)
    and after.now == before.now
    and identical(after.sweepings, before.sweepings)
    and (every junction, clog in before.clogs { after.clogs.get(junction) == clog })
    and every junction, clog in after.clogs {
      before.clogs.has(junction) or is_new_clod(clog, corners)
    }
}

// Returns the next corner where the caked specks that go by this junction could lodge. If it's
// clear, a clod is left there for them to cling to.
fn pass_on(edit flow: Flow, junction: Size, corners: [Corner]) -> ignorable Corner? {
  claim has_only_left_clods(old flow, flow, corners)
  claim flow.clogs.has(junction) == (old flow.clogs).has(junction)
  claim has_berth(flow, junction, corners)
  claim every other: Size {
    if has_berth(old flow, other, corners) { has_berth(flow, other, corners) }
  }

  corner = try next_berth(flow, junction, corners)
  flow.block(corner, :clod)
  corner
}

// Of two corners on one way down, the nearer has the higher junction.
fn next_berth(flow: Flow, junction: Size, corners: [Corner]) -> Corner? {
  claim if result is some(next) { corners.has(next) and could_lodge(flow, junction, next) }
  claim every corner in corners {
    if could_lodge(flow, junction, corner) {
      result is some(next) and corner.junction <= next.junction
    }
  }

  corners.filter(corner => is_bound_for(corner, flow, junction)).max_by(corner => corner.junction)
}

// Whether any caked speck could lodge at this corner by way of the junction.
fn is_bound_for(corner: Corner, flow: Flow, junction: Size) -> Bool {
  claim result == could_lodge(flow, junction, corner)

  depth = flow.clogs.get(corner.junction)?.layers.size else 0
  if corner.junction == junction or depth >= corner.room { return false }
  if not flow.drains.passes(junction, corner.junction) { return false }
  face = corner.height_of(depth)
  flow.sweepings.any(sweeping => {
    flow.drains.passes(sweeping.source.yard, junction) and sweeping.moving.any(speck => {
      speck.caked_by is not none
        and speck.freed_from != corner.junction
        and speck.height_at(flow.now) > face
    })
  })
}
