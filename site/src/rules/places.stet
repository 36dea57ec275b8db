// Finds specks one by one. A speck is known by its sweeping and its number.
import ./clog { Clog, Layer }
import ./flow { Flow, copies_stuck, stuck_were_swept, were_swept }
import ./sweeping { Sweeping, copies }

pub type Place = moving | stuck(junction: Size) | washed_out

pub spec fn is_at(flow: Flow, id: Size, number: Int, place: Place) -> Bool {
  flow.sweepings.get(id) is some(sweeping) and match place {
    :moving => sweeping.moving.any(speck => speck.number == number)
    :stuck(junction) => flow.clogs.get(junction) is some(clog)
      and clog.layers.any(layer => layer.sweeping == id and layer.number == number)
    :washed_out => sweeping.in_river.any(speck => speck.number == number)
  }
}

// Each of the layers' specks is in the place that's given for it, and in no other.
pub fn places_of(layers: [Layer], flow: Flow) -> List<Place> {
  proved require were_swept(layers, flow.sweepings)
  claim never panics
  claim result.size == layers.size
  claim every i, layer in layers {
    every place: Place {
      is_at(flow, layer.sweeping, layer.number, place) == (result[i] == place)
    }
  }

  prove every id, sweeping in flow.sweepings {
    every number in 0..sweeping.size {
      every place: Place {
        is_at(flow, id, number, place) == (place == place_of(flow, id, number))
      }
    }
  } by {
    has_one_place(flow, id, number, place)
  }

  // For each of the layers' sweepings, this has the place of every speck.
  var places = Map<Size, List<Place>>()
  for at, layer in layers {
    invariant has_places(places, flow, _ => false)
    invariant every done in layers[..at] { places.has(done.sweeping) }

    id = layer.sweeping
    if not places.has(id) { places[id] = places_unless_stuck(flow.sweepings[id]) }
  }

  for junction, clog in flow.clogs {
    invariant has_places(places, flow, done => not _rest.has(done))
    invariant every layer in layers { places.has(layer.sweeping) }

    proof stuck_were_swept(flow, junction)
    mark(edit places, clog.layers, :stuck(junction))
  }

  layers.map(layer => places[layer.sweeping][layer.number])
}

// Every place is right, but a speck in a clog that isn't done yet is down as washed out.
spec fn has_places(places: Map<Size, List<Place>>, flow: Flow, is_done: fn(Size) -> Bool) -> Bool {
  every id, row in places {
    flow.sweepings.get(id)?.size == row.size and every number, place in row {
      actual = place_of(flow, id, number)
      place
        == if actual is :stuck(junction) and not is_done(junction) { :washed_out } else { actual }
    }
  }
}

spec fn place_of(flow: Flow, id: Size, number: Int) -> Place {
  if is_at(flow, id, number, :moving) { return :moving }
  junction =
    flow.clogs.keys().first_where(at => is_at(flow, id, number, :stuck(at))) else return :washed_out
  :stuck(junction)
}

proof fn has_one_place(flow: Flow, id: Size, number: Size, place: Place) {
  require id < flow.sweepings.size and number < flow.sweepings[id].size
  claim is_at(flow, id, number, place) == (place == place_of(flow, id, number))

  sweeping = flow.sweepings[id]
  stuck = copies_stuck(flow.clogs, id, number)
  prove copies(sweeping.moving, number) + stuck + copies(sweeping.in_river, number) == 1
  prove stuck >= 0
  prove is_at(flow, id, number, :moving) == (copies(sweeping.moving, number) > 0)
  prove is_at(flow, id, number, :washed_out) == (copies(sweeping.in_river, number) > 0)
  prove (stuck > 0) == flow.clogs.keys().any(junction => is_at(flow, id, number, :stuck(junction)))
  if (place, place_of(flow, id, number)) is (:stuck(one), :stuck(other))
      and is_at(flow, id, number, place) {
    is_in_one_clog(flow, id, number, one, other)
  }
}

proof fn is_in_one_clog(flow: Flow, id: Size, number: Size, one: Size, other: Size) {
  require is_at(flow, id, number, :stuck(one)) and is_at(flow, id, number, :stuck(other))
  claim one == other

  // With one of the clogs taken away, no copy of the speck is left in the rest.
  rest = without(flow.clogs, one)
  prove copies_stuck(rest, id, number) < copies_stuck(flow.clogs, id, number)
  prove if one != other { copies_stuck(rest, id, number) >= 1 }
}

spec fn without(clogs: Map<Size, Clog>, junction: Size) -> Map<Size, Clog> {
  var rest = clogs
  _ = rest.swap_remove(junction)
  rest
}

fn mark(edit places: Map<Size, List<Place>>, layers: [Layer], place: Place) {
  proved require every layer in layers {
    if places.get(layer.sweeping) is some(row) { layer.number < row.size }
  }

  claim never panics
  claim has_marked(old places, places, layers, place)

  for at, layer in layers {
    invariant has_marked(old places, places, layers[..at], place)

    if edit places.get(layer.sweeping) is some(row) { row[layer.number] = place }
  }
}

spec fn has_marked(
  before: Map<Size, List<Place>>,
  after: Map<Size, List<Place>>,
  layers: [Layer],
  place: Place,
) -> Bool {
  (every id, _ in before { after.has(id) }) and every id, row in after {
    before.get(id) is some(was) and was.size == row.size and every number, marked in row {
      marked
        == if layers.any(layer => layer.sweeping == id and layer.number == number) {
          place
        } else {
          was[number]
        }
    }
  }
}

fn places_unless_stuck(sweeping: Sweeping) -> List<Place> {
  proved require every number: Size {
    if number >= sweeping.size { copies(sweeping.moving, number) == 0 }
  }

  claim never panics
  claim result.size == sweeping.size
  claim every number, place in result {
    place
      == if sweeping.moving.any(speck => speck.number == number) { :moving } else { :washed_out }
  }

  var places = List.filled(sweeping.size, Place.washed_out)
  for speck in sweeping.moving { places[speck.number] = :moving }
  places
}
