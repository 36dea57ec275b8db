// Works out which specks each clog catches, and in what order. The Flow checks each one again.
import ./calendar { Time }
import ./chance
import ./clog { Clog, Layer }
import ./drains { Height }
import ./flow { Flow, have_arrived_by, keeps_layers, keeps_sources }
import ./speck { Arrival, Speck }

// A speck that a clog may catch. It's `due` at the face at this time, if the face stays where it
// is.
data Comer { sweeping: Size, speck: Speck, due: Int }

// A clog seldom gains this many layers in one frame.
const usual_growth = 64

// The clogs come out the same however the time is cut into steps.
pub fn advance(edit flow: Flow, until: Time) {
  claim flow.now == max(old flow.now, until)
  claim has_only_silted(old flow, flow, flow.now)

  // A clog upstream has a higher junction, and gets the first pick.
  junctions = flow.clogs.keys().sorted()
  for junction in reverse junctions {
    invariant flow.now == old flow.now and has_only_silted(old flow, flow, max(flow.now, until))

    layers = layers_caught(flow.clogs[junction], flow, until)
    for layer in layers { flow.lodge(junction, layer) }
  }

  flow.run_until(until)
}

spec fn has_only_silted(before: Flow, after: Flow, until: Int) -> Bool {
  identical(after.drains, before.drains)
    and keeps_sources(before.sweepings, after.sweepings)
    and keeps_layers(before.clogs, after.clogs)
    and (every junction, _ in after.clogs { before.clogs.has(junction) })
    and if have_arrived_by(before.clogs, before.now) { have_arrived_by(after.clogs, until) }
}

// When the clog will fill up, if that's by `until`. It takes no notice of any other clog.
pub fn fills_at(clog: Clog, flow: Flow, until: Time) -> Time? {
  claim if result is some(time) { time <= until }

  layers = layers_caught(clog, flow, until)
  if clog.layers.size + layers.size == clog.corner.room { layers.last()?.arrived } else { none }
}

// The face rises with each speck, so each place goes to whichever gets there first once the place
// under it is filled. A speck that's below the new face by then seeps through.
fn layers_caught(clog: Clog, flow: Flow, until: Time) -> List<Layer> {
  claim every layer in result { layer.arrived <= until }

  if clog.is_full() { return [] }
  comers = within_reach(clog, flow, until).sorted_by(comer => comer.due)
  slowest = comers.map(comer => comer.speck.pace).min() else return []
  var layers = List<Layer>(), latest = Arrival { time: flow.now }, gone: Size = 0
  for depth in clog.layers.size..clog.corner.room {
    place = clog.corner.height_of(depth)
    while gone < comers.size and comers[gone].speck.arrival_at(place).is_before(latest) {
      gone += 1
    }

    most_early = (place - clog.face()).ceil_div(slowest)
    (comer, arrival) = first_to_reach(place, comers[gone..], latest, most_early) else break
    if arrival.time > until { break }
    layers.push(Layer(comer.sweeping, comer.speck, arrival.time, place))
    latest = arrival
  }

  layers
}

// None of the comers gets there more than `most_early` before it's due, so few have to be looked
// at.
fn first_to_reach(
  place: Height,
  comers: [Comer],
  since: Arrival,
  most_early: Time,
) -> (Comer, Arrival)? {
  var first: (Comer, Arrival)? = none
  for comer in comers {
    arrival = comer.speck.arrival_at(place)
    if arrival.is_before(since) { continue }
    if first is some((leader, soonest)) {
      if comer.due > soonest.time + most_early { break }
      if soonest.is_before(arrival) { continue }
      if not arrival.is_before(soonest) and wins_tie(leader, comer) { continue }
    }

    first = (comer, arrival)
  }

  first
}

fn wins_tie(one: Comer, other: Comer) -> Bool {
  (one.sweeping, one.speck.number) < (other.sweeping, other.speck.number)
}

// The face can't rise by more layers than there are specks to lay, so this looks further up the
// drain until it has allowed for as many as it finds.
fn within_reach(clog: Clog, flow: Flow, until: Time) -> List<Comer> {
  var growth: Size = usual_growth
  loop {
    top = min(clog.layers.size + growth, clog.corner.room)
    comers = comers_down_to(clog.corner.height_of(top), clog, flow, until)
    if comers.size <= growth or top == clog.corner.room { return comers }
    growth = 2 * comers.size
  }
}

fn comers_down_to(level: Height, clog: Clog, flow: Flow, until: Time) -> List<Comer> {
  (junction, face, now) = (clog.corner.junction, clog.face(), flow.now)
  var comers = List<Comer>()
  for id, sweeping in flow.sweepings {
    if sweeping.moving.is_empty() or not flow.drains.passes(sweeping.source.yard, junction) {
      continue
    }

    for speck in sweeping.moving {
      if speck.height_at(until) <= level
          and face < speck.height_at(now)
          and catches(clog, id, speck) {
        comers.push(Comer { sweeping: id, speck, due: speck.arrival_at(face).time })
      }
    }
  }

  comers
}

// The specks that aren't caught seep through.
fn catches(clog: Clog, sweeping: Size, speck: Speck) -> Bool {
  if speck.freed_from == clog.corner.junction { return false }
  if speck.caked_by is not none { return true }
  if clog.cause is :clod { return false }
  chance.roll(100, clog.corner.junction, sweeping, speck.number) < clog.corner.grip
}
