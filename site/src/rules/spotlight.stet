// What stays bright when the rest of the city fades.
import ./census { Filter }
import ./city { city }
import ./clog { Corner, Layer }
import ./diary { Stripe }
import ./drains
import ./old_diary { OldDiary }
import ./sweeping { Source, Sweeping }

pub type Spotlight =
  | everything
  | sifted(filter: Filter, houses: List<Size>)
  | stripe(Corner, Stripe)
  | old_diary(SpeckSet)
  | old_stripe(Corner, Stripe, SpeckSet)

// For each sweeping that has any of the specks, this has their numbers.
pub type SpeckSet { numbers: Map<Size, Set<Size>> = Map() }

// Those of the layers' specks that the filter admits.
pub fn SpeckSet.new(layers: [Layer], sweepings: [Sweeping], filter: Filter) -> SpeckSet {
  claim every id, sweeping in sweepings {
    every number: Size {
      result.has(id, number)
        == (filter.admits(sweeping.source)
          and layers.any(layer => layer.sweeping == id and layer.number == number))
    }
  }

  var specks = SpeckSet {}
  for layer in layers {
    if filter.admits(sweepings[layer.sweeping].source) {
      specks.numbers.get_or_insert(layer.sweeping, Set()).add(layer.number)
    }
  }

  specks
}

pub fn SpeckSet.numbers_in(self, sweeping: Size) -> read Set<Size>? { @numbers.get(sweeping) }

pub fn SpeckSet.has(self, sweeping: Size, number: Size) -> Bool {
  @numbers.get(sweeping) is some(numbers) and numbers.has(number)
}

// A picked stripe shows whole, whatever the filter.
pub fn on_old(kept: OldDiary, picked: Stripe?, sweepings: [Sweeping], filter: Filter) -> Spotlight {
  stripe = picked else return :old_diary(SpeckSet(kept.layers, sweepings, filter))
  specks = SpeckSet(kept.layers[stripe.from..stripe.to], sweepings, Filter {})
  :old_stripe(kept.diary.corner, stripe, specks)
}

// These are lit one by one, wherever they are, and not by their source or their place in a clog.
pub fn Spotlight.followed(self) -> read SpeckSet? {
  match self {
    :old_diary(specks) | :old_stripe(_, _, specks) => specks
    else => none
  }
}

pub fn Spotlight.picked(self) -> (Corner, Stripe)? {
  match self {
    :stripe(corner, stripe) | :old_stripe(corner, stripe, _) => (corner, stripe)
    else => none
  }
}

pub fn Spotlight.lights_moving(self, source: Source) -> Bool {
  match self {
    :everything => true
    :sifted(filter, _) => filter.admits(source)
    :stripe(_, _) | :old_diary(_) | :old_stripe(_, _, _) => false
  }
}

pub fn Spotlight.lights_stuck(self, source: Source, junction: Size, depth: Size) -> Bool {
  match self {
    :stripe(corner, stripe) => junction == corner.junction and stripe.from <= depth < stripe.to
    else => @lights_moving(source)
  }
}

pub fn Spotlight.houses(self) -> List<Size> {
  match self {
    :everything | :old_diary(_) => []
    :sifted(_, houses) => houses
    :stripe(_, stripe) | :old_stripe(_, stripe, _) => stripe.houses()
  }
}

// The reaches that lead down from those houses, which for a stripe end at its corner.
pub fn Spotlight.reaches(self) -> List<Size> {
  end = if @picked() is some((corner, _)) { corner.junction } else { drains.outfall }
  var reaches = List<Size>()
  for house in @houses() {
    for reach in city.drains.route(city.houses[house].yard) {
      if reach == end or reaches.has(reach) { break }
      reaches.push(reach)
    }
  }

  reaches
}
