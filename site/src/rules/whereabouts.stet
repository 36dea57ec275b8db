// Where the specks of an old diary are now. A speck is known by its sweeping and its number.
import ./census { Filter }
import ./clog { Corner, Layer }
import ./flow { Flow }
import ./sweeping { Sweeping }

pub data Lodged { corner: Corner, count: Int }

// `size` is how many specks were looked for.
pub data Whereabouts { size: Size, moving: Int, stuck: List<Lodged>, washed_out: Int }

type Place = moving | stuck(junction: Size) | washed_out

// Finds those of the layers' specks that the filter admits.
pub fn of(layers: [Layer], flow: Flow, filter: Filter) -> Whereabouts {
  wanted = layers.filter(layer => filter.admits(flow.sweepings[layer.sweeping].source))
  places = places_of(wanted, flow)
  stuck = flow.clogs.map((junction, clog) => Lodged {
    corner: clog.corner,
    count: places.count(place => place is :stuck(at) and at == junction),
  })

  // Of two corners on one way down, the one upstream has the higher junction.
  Whereabouts {
    size: places.size,
    moving: places.count(place => place is :moving),
    stuck: stuck.filter(lodged => lodged.count > 0).sorted_by(lodged => -lodged.corner.junction),
    washed_out: places.count(place => place is :washed_out),
  }
}

fn places_of(layers: [Layer], flow: Flow) -> List<Place> {
  // For each of the layers' sweepings, this has the place of every speck.
  var places = Map<Size, List<Place>>()
  for layer in layers {
    id = layer.sweeping
    if not places.has(id) { places[id] = places_unless_stuck(flow.sweepings[id]) }
  }

  for junction, clog in flow.clogs {
    for layer in clog.layers {
      if edit places.get(layer.sweeping) is some(row) { row[layer.number] = :stuck(junction) }
    }
  }

  layers.map(layer => places[layer.sweeping][layer.number])
}

fn places_unless_stuck(sweeping: Sweeping) -> List<Place> {
  var places = List.filled(sweeping.size, Place.washed_out)
  for speck in sweeping.moving { places[speck.number] = :moving }
  places
}
