// Where the specks of an old diary are now. A speck is known by its sweeping and its number.
import ./census { Filter }
import ./clog { Clog, Corner, Layer }
import ./drains { no_route_climbs }
import ./flow { Flow, copies_stuck, stuck_were_swept, were_swept }
import ./sweeping { Sweeping, copies }

pub data Lodged { corner: Corner, count: Int }

// `size` is how many specks were looked for.
pub data Whereabouts { size: Size, moving: Int, stuck: List<Lodged>, washed_out: Int }

type Place = moving | stuck(junction: Size) | washed_out

spec fn is_at(flow: Flow, id: Size, number: Int, place: Place) -> Bool {
  flow.sweepings.get(id) is some(sweeping) and match place {
    :moving => sweeping.moving.any(speck => speck.number == number)
    :stuck(junction) => flow.clogs.get(junction) is some(clog)
      and clog.layers.any(layer => layer.sweeping == id and layer.number == number)
    :washed_out => sweeping.in_river.any(speck => speck.number == number)
  }
}

spec fn count_at(flow: Flow, layers: [Layer], place: Place) -> Int {
  layers.count(layer => is_at(flow, layer.sweeping, layer.number, place))
}

// Finds those of the layers' specks that the filter admits.
pub fn of(layers: [Layer], flow: Flow, filter: Filter) -> Whereabouts {
  require layers.all(
    layer => flow.sweepings.get(layer.sweeping) is some(swept) and layer.number < swept.size
  )
  claim never panics

  // Each figure is how many of those very specks are in that place.
  spec sought = layers.filter(
    layer => flow.sweepings.get(layer.sweeping) is some(sweeping) and filter.admits(sweeping.source)
  )
  claim result.size == sought.size
  claim result.moving == count_at(flow, sought, :moving)
  claim result.washed_out == count_at(flow, sought, :washed_out)
  claim every lodged in result.stuck {
    flow.clogs.get(lodged.corner.junction)?.corner == lodged.corner
      and 0 < lodged.count
      and lodged.count == count_at(flow, sought, :stuck(lodged.corner.junction))
  }

  // None is lost or counted twice.
  claim result.moving + result.stuck.sum(lodged => lodged.count) + result.washed_out == result.size

  // No corner is listed twice, or after one that its water runs to.
  claim every later, lodged in result.stuck {
    every earlier in 0..later {
      not flow.drains.leads(lodged.corner.junction, result.stuck[earlier].corner.junction)
    }
  }

  wanted = layers.filter(layer => filter.admits(flow.sweepings[layer.sweeping].source))
  places = places_of(wanted, flow)
  prove every place: Place {
    places.count(other => other == place) == count_at(flow, wanted, place)
  }

  prove every from, _ in flow.clogs {
    every to: Size {
      if flow.drains.leads(from, to) { to <= from }
    }
  } by {
    if from < flow.drains.junctions.size and flow.drains.leads(from, to) {
      no_route_climbs(flow.drains, from, to)
    }
  }

  tally(places, flow)
}

fn tally(places: [Place], flow: Flow) -> Whereabouts {
  proved require every place in places {
    if place is :stuck(junction) { flow.clogs.has(junction) }
  }

  claim never panics
  claim result.size == places.size
  claim result.moving == places.count(place => place == :moving)
  claim result.washed_out == places.count(place => place == :washed_out)
  claim every lodged in result.stuck {
    flow.clogs.get(lodged.corner.junction)?.corner == lodged.corner
      and 0 < lodged.count
      and lodged.count == places.count(place => place == :stuck(lodged.corner.junction))
  }

  claim result.moving + result.stuck.sum(lodged => lodged.count) + result.washed_out == result.size
  claim every later, lodged in result.stuck {
    every earlier in 0..later {
      lodged.corner.junction < result.stuck[earlier].corner.junction
    }
  }

  var moving = 0, washed_out = 0, counts = Map<Size, Int>()
  for at, place in places {
    invariant moving + counts.entry_list().sum(entry => entry.value) + washed_out == at
    invariant every _, count in counts { count > 0 }
    invariant every junction: Size {
      (counts.get(junction) else 0) == places[..at].count(other => other == :stuck(junction))
    }

    match place {
      :moving => moving += 1
      :stuck(junction) => counts.get_or_insert(junction, 0) += 1
      :washed_out => washed_out += 1
    }
  }

  // Of two corners on one way down, the one upstream has the higher junction.
  stuck = counts.map((junction, count) => Lodged { corner: flow.clogs[junction].corner, count })
  prove stuck.all_distinct(lodged => lodged.corner.junction)
  Whereabouts {
    size: places.size,
    moving,
    stuck: stuck.sorted_by(lodged => -lodged.corner.junction),
    washed_out,
  }
}

fn places_of(layers: [Layer], flow: Flow) -> List<Place> {
  proved require were_swept(layers, flow.sweepings)
  claim never panics
  claim result.size == layers.size
  claim every i, layer in layers {
    every place: Place {
      is_at(flow, layer.sweeping, layer.number, place) == (result[i] == place)
    }
  }

  prove every id, sweeping in flow.sweepings {
    every number in 0..sweeping.size {
      every place: Place {
        is_at(flow, id, number, place) == (place == place_of(flow, id, number))
      }
    }
  } by {
    has_one_place(flow, id, number, place)
  }

  // For each of the layers' sweepings, this has the place of every speck.
  var places = Map<Size, List<Place>>()
  for at, layer in layers {
    invariant has_places(places, flow, _ => false)
    invariant every done in layers[..at] { places.has(done.sweeping) }

    id = layer.sweeping
    if not places.has(id) { places[id] = places_unless_stuck(flow.sweepings[id]) }
  }

  for junction, clog in flow.clogs {
    invariant has_places(places, flow, done => not _rest.has(done))
    invariant every layer in layers { places.has(layer.sweeping) }

    proof stuck_were_swept(flow, junction)
    mark(edit places, clog.layers, :stuck(junction))
  }

  layers.map(layer => places[layer.sweeping][layer.number])
}

spec fn has_places(places: Map<Size, List<Place>>, flow: Flow, is_done: fn(Size) -> Bool) -> Bool {
  every id, row in places {
    flow.sweepings.get(id)?.size == row.size and every number, place in row {
      actual = place_of(flow, id, number)
      place
        == if actual is :stuck(junction) and not is_done(junction) { :washed_out } else { actual }
    }
  }
}

spec fn place_of(flow: Flow, id: Size, number: Int) -> Place {
  if is_at(flow, id, number, :moving) { return :moving }
  junction =
    flow.clogs.keys().first_where(at => is_at(flow, id, number, :stuck(at))) else return :washed_out
  :stuck(junction)
}

proof fn has_one_place(flow: Flow, id: Size, number: Size, place: Place) {
  require id < flow.sweepings.size and number < flow.sweepings[id].size
  claim is_at(flow, id, number, place) == (place == place_of(flow, id, number))

  sweeping = flow.sweepings[id]
  stuck = copies_stuck(flow.clogs, id, number)
  prove copies(sweeping.moving, number) + stuck + copies(sweeping.in_river, number) == 1
  prove stuck >= 0
  prove is_at(flow, id, number, :moving) == (copies(sweeping.moving, number) > 0)
  prove is_at(flow, id, number, :washed_out) == (copies(sweeping.in_river, number) > 0)
  prove (stuck > 0) == flow.clogs.keys().any(junction => is_at(flow, id, number, :stuck(junction)))
  if (place, place_of(flow, id, number)) is (:stuck(one), :stuck(other))
      and is_at(flow, id, number, place) {
    is_in_one_clog(flow, id, number, one, other)
  }
}

proof fn is_in_one_clog(flow: Flow, id: Size, number: Size, one: Size, other: Size) {
  require is_at(flow, id, number, :stuck(one)) and is_at(flow, id, number, :stuck(other))
  claim one == other

  // With one of the clogs taken away, no copy of the speck is left in the rest.
  rest = without(flow.clogs, one)
  prove copies_stuck(rest, id, number) < copies_stuck(flow.clogs, id, number)
  prove if one != other { copies_stuck(rest, id, number) >= 1 }
}

spec fn without(clogs: Map<Size, Clog>, junction: Size) -> Map<Size, Clog> {
  var rest = clogs
  _ = rest.swap_remove(junction)
  rest
}

fn mark(edit places: Map<Size, List<Place>>, layers: [Layer], place: Place) {
  proved require every layer in layers {
    if places.get(layer.sweeping) is some(row) { layer.number < row.size }
  }

  claim never panics
  claim has_marked(old places, places, layers, place)

  for at, layer in layers {
    invariant has_marked(old places, places, layers[..at], place)

    if edit places.get(layer.sweeping) is some(row) { row[layer.number] = place }
  }
}

spec fn has_marked(
  before: Map<Size, List<Place>>,
  after: Map<Size, List<Place>>,
  layers: [Layer],
  place: Place,
) -> Bool {
  (every id, _ in before { after.has(id) }) and every id, row in after {
    before.get(id) is some(was) and was.size == row.size and every number, marked in row {
      marked
        == if layers.any(layer => layer.sweeping == id and layer.number == number) {
          place
        } else {
          was[number]
        }
    }
  }
}

fn places_unless_stuck(sweeping: Sweeping) -> List<Place> {
  proved require every number: Size {
    if number >= sweeping.size { copies(sweeping.moving, number) == 0 }
  }

  claim never panics
  claim result.size == sweeping.size
  claim every number, place in result {
    place
      == if sweeping.moving.any(speck => speck.number == number) { :moving } else { :washed_out }
  }

  var places = List.filled(sweeping.size, Place.washed_out)
  for speck in sweeping.moving { places[speck.number] = :moving }
  places
}
