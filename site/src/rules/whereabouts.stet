// How many of an old diary's specks are moving, stuck at each corner, and washed out.
import ./census { Filter }
import ./clog { Corner, Layer }
import ./drains { no_route_climbs }
import ./flow { Flow }
import ./places { Place, is_at, places_of }

pub data Lodged { corner: Corner, count: Int }

// `size` is how many specks were looked for.
pub data Whereabouts { size: Size, moving: Int, stuck: List<Lodged>, washed_out: Int }

spec fn count_at(flow: Flow, layers: [Layer], place: Place) -> Int {
  layers.count(layer => is_at(flow, layer.sweeping, layer.number, place))
}

// Finds those of the layers' specks that the filter admits.
pub fn of(layers: [Layer], flow: Flow, filter: Filter) -> Whereabouts {
  require layers.all(
    layer => flow.sweepings.get(layer.sweeping) is some(swept) and layer.number < swept.size
  )
  claim never panics

  // Each figure is how many of those very specks are in that place.
  spec sought = layers.filter(
    layer => flow.sweepings.get(layer.sweeping) is some(sweeping) and filter.admits(sweeping.source)
  )
  claim result.size == sought.size
  claim result.moving == count_at(flow, sought, :moving)
  claim result.washed_out == count_at(flow, sought, :washed_out)
  claim every lodged in result.stuck {
    flow.clogs.get(lodged.corner.junction)?.corner == lodged.corner
      and 0 < lodged.count
      and lodged.count == count_at(flow, sought, :stuck(lodged.corner.junction))
  }

  // None is lost or counted twice.
  claim result.moving + result.stuck.sum(lodged => lodged.count) + result.washed_out == result.size

  // No corner is listed twice, or after one that its water runs to.
  claim every later, lodged in result.stuck {
    every earlier in 0..later {
      not flow.drains.leads(lodged.corner.junction, result.stuck[earlier].corner.junction)
    }
  }

  wanted = layers.filter(layer => filter.admits(flow.sweepings[layer.sweeping].source))
  places = places_of(wanted, flow)
  prove every place: Place {
    places.count(other => other == place) == count_at(flow, wanted, place)
  }

  prove every from, _ in flow.clogs {
    every to: Size {
      if flow.drains.leads(from, to) { to <= from }
    }
  } by {
    if from < flow.drains.junctions.size and flow.drains.leads(from, to) {
      no_route_climbs(flow.drains, from, to)
    }
  }

  tally(places, flow)
}

fn tally(places: [Place], flow: Flow) -> Whereabouts {
  proved require every place in places {
    if place is :stuck(junction) { flow.clogs.has(junction) }
  }

  claim never panics
  claim result.size == places.size
  claim result.moving == places.count(place => place == :moving)
  claim result.washed_out == places.count(place => place == :washed_out)
  claim every lodged in result.stuck {
    flow.clogs.get(lodged.corner.junction)?.corner == lodged.corner
      and 0 < lodged.count
      and lodged.count == places.count(place => place == :stuck(lodged.corner.junction))
  }

  claim result.moving + result.stuck.sum(lodged => lodged.count) + result.washed_out == result.size
  claim every later, lodged in result.stuck {
    every earlier in 0..later {
      lodged.corner.junction < result.stuck[earlier].corner.junction
    }
  }

  var moving = 0, washed_out = 0, counts = Map<Size, Int>()
  for at, place in places {
    invariant moving + counts.entry_list().sum(entry => entry.value) + washed_out == at
    invariant every _, count in counts { count > 0 }
    invariant every junction: Size {
      (counts.get(junction) else 0) == places[..at].count(other => other == :stuck(junction))
    }

    match place {
      :moving => moving += 1
      :stuck(junction) => counts.get_or_insert(junction, 0) += 1
      :washed_out => washed_out += 1
    }
  }

  // Of two corners on one way down, the one upstream has the higher junction.
  stuck = counts.map((junction, count) => Lodged { corner: flow.clogs[junction].corner, count })
  prove stuck.all_distinct(lodged => lodged.corner.junction)
  Whereabouts {
    size: places.size,
    moving,
    stuck: stuck.sorted_by(lodged => -lodged.corner.junction),
    washed_out,
  }
}
