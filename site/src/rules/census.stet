// The counts that the page shows.
import ./flow { Flow, stuck_count }
import ./sweeping { Material, Source }

pub data Tally { swept: Int = 0, moving: Int = 0, stuck: Int = 0, washed_out: Int = 0 }

spec fn balances(tally: Tally) -> Bool {
  tally.moving + tally.stuck + tally.washed_out == tally.swept
}

// What has become of one sweeping.
pub data Entry { source: Source, tally: Tally }

// A part that's none lets everything through.
pub data Filter { material: Material? = none, house: Size? = none, day: Int? = none }

pub fn Filter.admits(self, source: Source) -> Bool {
  (@material is none or @material == source.material)
    and (@house is none or @house == source.house)
    and (@day is none or @day == source.day)
}

// The stuck specks are counted one by one, and not taken to be whatever is left over.
pub fn of(flow: Flow) -> List<Entry> {
  claim result.size == flow.sweepings.size
  claim every id, sweeping in flow.sweepings {
    tally = result[id].tally
    result[id].source == sweeping.source
      and (tally.swept, tally.washed_out) == (sweeping.size, sweeping.washed_out)
      and tally.moving == sweeping.moving.size
      and tally.stuck == stuck_count(flow.clogs, id)
  }

  claim every entry in result { balances(entry.tally) }

  stuck = stuck_by_sweeping(flow)
  List.filled_by(flow.sweepings.size, id => {
    sweeping = flow.sweepings[id]
    tally = Tally {
      swept: sweeping.size,
      moving: sweeping.moving.size,
      stuck: stuck[id],
      washed_out: sweeping.washed_out,
    }

    Entry { source: sweeping.source, tally }
  })
}

fn stuck_by_sweeping(flow: Flow) -> List<Int> {
  claim result.size == flow.sweepings.size
  claim every id, count in result { count == stuck_count(flow.clogs, id) }

  var counts = List.filled(flow.sweepings.size, 0)
  for _, clog in flow.clogs {
    for layer in clog.layers { counts[layer.sweeping] += 1 }
  }

  counts
}

pub fn total(entries: [Entry], filter: Filter) -> Tally {
  spec admitted = entries.filter(entry => filter.admits(entry.source))
  claim result.swept == admitted.sum(entry => entry.tally.swept)
  claim result.moving == admitted.sum(entry => entry.tally.moving)
  claim result.stuck == admitted.sum(entry => entry.tally.stuck)
  claim result.washed_out == admitted.sum(entry => entry.tally.washed_out)
  claim if entries.all(entry => balances(entry.tally)) { balances(result) }

  var sum = Tally {}
  for entry in entries {
    if filter.admits(entry.source) { sum.add(entry.tally) }
  }

  sum
}

pub data Sweeper { house: Size, tally: Tally }

// The houses that swept anything that the filter admits, from most to least.
pub fn by_house(entries: [Entry], filter: Filter, house_count: Size) -> List<Sweeper> {
  claim if entries.all(entry => balances(entry.tally)) {
    result.all(sweeper => balances(sweeper.tally))
  }

  claim every i in 1..result.size { result[i - 1].tally.swept >= result[i].tally.swept }

  var sweepers = List.filled_by(house_count, house => Sweeper { house, tally: Tally {} })
  for entry in entries {
    if filter.admits(entry.source) { sweepers[entry.source.house].tally.add(entry.tally) }
  }

  sweepers.retain(sweeper => sweeper.tally.swept > 0)
  sweepers.sort_by(sweeper => -sweeper.tally.swept)
  sweepers
}

fn Tally.add(edit self, other: Tally) {
  @swept += other.swept
  @moving += other.moving
  @stuck += other.stuck
  @washed_out += other.washed_out
}
