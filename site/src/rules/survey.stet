// All that the page's words and figures are read from.
import ./calendar { Time }
import ./census { Entry }
import ./chores { is_at_home }
import ./diary { Diary }
import ./things { Thing }
import ./town { Town }

pub data Survey { now: Time, entries: List<Entry>, diaries: List<Diary>, finds: List<Thing> }

pub fn Survey.new(surveyed: Town) -> Survey {
  claim never panics
  claim terminates

  // Each clog has its diary, and each sweeping is counted under a house of the city.
  claim result.diaries.size == surveyed.flow.clogs.size
  claim every i, clog in surveyed.flow.clogs.values() {
    result.diaries[i] == diary.of(clog, surveyed.flow.sweepings)
  }

  claim result.entries == census.of(surveyed.flow)
  claim every entry in result.entries { is_at_home(entry.source) }
  claim result.now == surveyed.flow.now and result.finds == surveyed.finds()

  flow = surveyed.flow
  diaries = flow.clogs.map((_, clog) => diary.of(clog, flow.sweepings))
  Survey { now: flow.now, entries: census.of(flow), diaries, finds: surveyed.finds() }
}
