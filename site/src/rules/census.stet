// The counts that the page shows.
import ./flow { Flow, stuck_count }
import ./sweeping { Material, Source }

pub data Tally { swept: Int = 0, moving: Int = 0, stuck: Int = 0, washed_out: Int = 0 }

spec fn balances(tally: Tally) -> Bool {
  tally.moving + tally.stuck + tally.washed_out == tally.swept
}

// What has become of one sweeping.
pub data Entry { source: Source, tally: Tally }

// A part that's none lets everything through.
pub data Filter { material: Material? = none, house: Size? = none, day: Int? = none }

pub fn Filter.admits(self, source: Source) -> Bool {
  // It's refused just when the visitor asked for some other material, house or day.
  spec is_other_material = @material is some(wanted) and wanted != source.material
  spec is_other_house = @house is some(wanted) and wanted != source.house
  spec is_other_day = @day is some(wanted) and wanted != source.day
  claim result == not (is_other_material or is_other_house or is_other_day)

  (@material is none or @material == source.material)
    and (@house is none or @house == source.house)
    and (@day is none or @day == source.day)
}

// The stuck specks are counted one by one, and not taken to be whatever is left over.
pub fn of(flow: Flow) -> List<Entry> {
  claim result.size == flow.sweepings.size
  claim every id, sweeping in flow.sweepings {
    tally = result[id].tally
    result[id].source == sweeping.source
      and (tally.swept, tally.washed_out) == (sweeping.size, sweeping.washed_out)
      and tally.moving == sweeping.moving.size
      and tally.stuck == stuck_count(flow.clogs, id)
  }

  claim every entry in result { balances(entry.tally) }

  stuck = stuck_by_sweeping(flow)
  List.filled_by(flow.sweepings.size, id => {
    sweeping = flow.sweepings[id]
    tally = Tally {
      swept: sweeping.size,
      moving: sweeping.moving.size,
      stuck: stuck[id],
      washed_out: sweeping.washed_out,
    }

    Entry { source: sweeping.source, tally }
  })
}

fn stuck_by_sweeping(flow: Flow) -> List<Int> {
  claim result.size == flow.sweepings.size
  claim every id, count in result { count == stuck_count(flow.clogs, id) }

  var counts = List.filled(flow.sweepings.size, 0)
  for _, clog in flow.clogs {
    for layer in clog.layers { counts[layer.sweeping] += 1 }
  }

  counts
}

spec fn is_total(tally: Tally, entries: [Entry]) -> Bool {
  tally.swept == entries.sum(entry => entry.tally.swept)
    and tally.moving == entries.sum(entry => entry.tally.moving)
    and tally.stuck == entries.sum(entry => entry.tally.stuck)
    and tally.washed_out == entries.sum(entry => entry.tally.washed_out)
}

pub fn total(entries: [Entry], filter: Filter) -> Tally {
  claim is_total(result, entries.filter(entry => filter.admits(entry.source)))
  claim if entries.all(entry => balances(entry.tally)) { balances(result) }

  var sum = Tally {}
  for entry in entries {
    if filter.admits(entry.source) { sum.add(entry.tally) }
  }

  sum
}

pub data Sweeper { house: Size, tally: Tally }

spec fn swept_by(house: Int, entries: [Entry], filter: Filter) -> [Entry] {
  entries.filter(entry => entry.source.house == house and filter.admits(entry.source))
}

// The houses that swept anything that the filter admits, from most to least.
pub fn by_house(entries: [Entry], filter: Filter, house_count: Size) -> List<Sweeper> {
  // A house's row holds that house's specks, all of them and no others.
  claim every sweeper in result {
    is_total(sweeper.tally, swept_by(sweeper.house, entries, filter))
  }

  // A house has one row if it swept anything, and otherwise has none.
  claim every sweeper in result { sweeper.house < house_count and sweeper.tally.swept > 0 }
  claim result.all_distinct(sweeper => sweeper.house)
  claim every house in 0..house_count {
    if swept_by(house, entries, filter).sum(entry => entry.tally.swept) > 0 {
      result.any(sweeper => sweeper.house == house)
    }
  }

  claim if entries.all(entry => balances(entry.tally)) {
    result.all(sweeper => balances(sweeper.tally))
  }

  claim every i in 1..result.size { result[i - 1].tally.swept >= result[i].tally.swept }

  var sweepers = List.filled_by(house_count, house => Sweeper { house, tally: Tally {} })
  for at, entry in entries {
    invariant sweepers.size == house_count
    invariant every house, sweeper in sweepers {
      sweeper.house == house and is_total(sweeper.tally, swept_by(house, entries[..at], filter))
    }

    if filter.admits(entry.source) { sweepers[entry.source.house].tally.add(entry.tally) }
  }

  sweepers.retain(sweeper => sweeper.tally.swept > 0)
  sweepers.sort_by(sweeper => -sweeper.tally.swept)
  sweepers
}

fn Tally.add(edit self, other: Tally) {
  @swept += other.swept
  @moving += other.moving
  @stuck += other.stuck
  @washed_out += other.washed_out
}
