// Works out which specks each clog catches, and in what order. The Flow checks each one again.
import ./calendar { Time }
import ./chance
import ./clog { Clog, Layer }
import ./flow { Flow }
import ./speck { Speck }

// `delay` has fractions of a millisecond, since many specks may arrive within one.
data Arrival { junction: Size, layer: Layer, delay: F64 }

pub fn advance(edit flow: Flow, until: Time) {
  var arrivals = List<Arrival>()
  for _, clog in flow.clogs {
    if not clog.is_full() { arrivals.append(arrivals_at(clog, flow, until)) }
  }

  arrivals.sort_with((a, b) => a.delay < b.delay)
  for arrival in arrivals { flow.lodge(arrival.junction, arrival.layer) }
  flow.run_until(until)
}

fn arrivals_at(clog: Clog, flow: Flow, until: Time) -> List<Arrival> {
  (junction, face, now) = (clog.corner.junction, clog.face(), flow.now)
  var arrivals = List<Arrival>()
  for id, sweeping in flow.sweepings {
    if sweeping.moving.is_empty() or not flow.drains.passes(sweeping.source.yard, junction) {
      continue
    }

    for speck in sweeping.moving {
      if speck.height_at(until) <= face < speck.height_at(now) and catches(clog, id, speck) {
        drop = speck.height_at(now) - face
        layer = Layer {
          sweeping: id,
          number: speck.number,
          arrived: now + drop.ceil_div(speck.pace),
        }

        arrivals.push(Arrival { junction, layer, delay: F64(drop) / F64(speck.pace) })
      }
    }
  }

  arrivals
}

// The specks that aren't caught seep through.
fn catches(clog: Clog, sweeping: Size, speck: Speck) -> Bool {
  chance.roll(100, clog.corner.junction, sweeping, speck.number) < clog.corner.grip
}
