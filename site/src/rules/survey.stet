// All that the page's words and figures are read from.
import ./calendar { Time }
import ./census { Entry }
import ./chores { is_at_home }
import ./clog { Corner }
import ./diary { Diary }
import ./things { Thing }
import ./town { Town }

pub data Survey {
  now: Time,
  entries: List<Entry>,
  // The clogs that have formed, which are all that a visitor can see, pick or pluck.
  blockages: List<Diary>,
  // The clods that have yet to form. Only the news of a pluck names one, and leads to its sheet.
  clods_to_come: List<Diary>,
  finds: List<Thing>,
}

pub fn Survey.new(surveyed: Town) -> Survey {
  claim never panics
  claim terminates

  // Each clog has its diary, in one list or the other.
  spec clogs = surveyed.flow.clogs.values()
  spec seen = clogs.filter(clog => clog.has_formed())
  spec unseen = clogs.filter(clog => not clog.has_formed())
  claim result.blockages.size == seen.size and every i, clog in seen {
    result.blockages[i] == diary.of(clog, surveyed.flow.sweepings)
  }

  claim result.clods_to_come.size == unseen.size and every i, clog in unseen {
    result.clods_to_come[i] == diary.of(clog, surveyed.flow.sweepings)
  }

  // Each sweeping is counted under a house of the city.
  claim result.entries == census.of(surveyed.flow)
  claim every entry in result.entries { is_at_home(entry.source) }
  claim result.now == surveyed.flow.now and result.finds == surveyed.finds()

  flow = surveyed.flow
  var blockages = List<Diary>(), clods_to_come = List<Diary>()
  for _, clog in flow.clogs {
    reading = diary.of(clog, flow.sweepings)
    if clog.has_formed() { blockages.push(reading) } else { clods_to_come.push(reading) }
  }

  Survey {
    now: flow.now,
    entries: census.of(flow),
    blockages,
    clods_to_come,
    finds: surveyed.finds(),
  }
}

pub fn Survey.blockage_at(self, corner: Corner) -> read Diary? {
  @blockages.first_where(blockage => blockage.corner == corner)
}

// This finds a clod that has yet to form, too.
pub fn Survey.diary_at(self, corner: Corner) -> read Diary? {
  if @blockage_at(corner) is some(blockage) { return blockage }
  @clods_to_come.first_where(clod => clod.corner == corner)
}
