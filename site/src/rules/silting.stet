// Works out which specks each clog catches, and in what order. The Flow checks each one again.
import ./calendar { Time }
import ./chance
import ./clog { Clog, Corner, Layer }
import ./flow { Flow }
import ./speck { Speck }

// `delay` has fractions of a millisecond, since many specks may arrive within one.
data Arrival { junction: Size, layer: Layer, delay: F64 }

pub fn advance(edit flow: Flow, until: Time) {
  var arrivals = List<Arrival>()
  for _, clog in flow.clogs {
    if not clog.is_full() { arrivals.append(arrivals_at(clog, flow, until)) }
  }

  arrivals.sort_with((a, b) => a.delay < b.delay)
  for arrival in arrivals { flow.lodge(arrival.junction, arrival.layer) }
  flow.run_until(until)
}

fn arrivals_at(clog: Clog, flow: Flow, until: Time) -> List<Arrival> {
  (junction, face, now) = (clog.corner.junction, clog.face(), flow.now)
  var arrivals = List<Arrival>()
  for id, sweeping in flow.sweepings {
    if sweeping.moving.is_empty() or not flow.drains.passes(sweeping.source.yard, junction) {
      continue
    }

    for speck in sweeping.moving {
      if speck.height_at(until) <= face < speck.height_at(now) and catches(clog, id, speck) {
        drop = speck.height_at(now) - face
        layer = Layer {
          sweeping: id,
          number: speck.number,
          arrived: now + drop.ceil_div(speck.pace),
        }

        arrivals.push(Arrival { junction, layer, delay: F64(drop) / F64(speck.pace) })
      }
    }
  }

  arrivals
}

// The specks that aren't caught seep through.
fn catches(clog: Clog, sweeping: Size, speck: Speck) -> Bool {
  if speck.is_caked { return true }
  if clog.cause is :clod(_) { return false }
  chance.roll(100, clog.corner.junction, sweeping, speck.number) < clog.corner.grip
}

// Plucks a clog, and returns the corner where some of it will lodge. If that corner is clear, a
// clod is left there for the caked specks to cling to.
pub fn unravel(edit flow: Flow, junction: Size, corners: [Corner]) -> Corner? {
  clog = try flow.clogs.get(junction)
  (thing, was_bare) = (clog.cause.thing(), clog.layers.is_empty())
  flow.pluck(junction)
  if was_bare { return none }
  corner = try next_corner_with_room(flow, junction, corners)
  flow.block(corner, :clod(thing))
  corner
}

fn next_corner_with_room(flow: Flow, from: Size, corners: [Corner]) -> Corner? {
  for junction in flow.drains.route(from)[1..] {
    corner = corners.first_where(corner => corner.junction == junction) else continue
    if not (flow.clogs.get(junction)?.is_full() else false) { return corner }
  }

  none
}
