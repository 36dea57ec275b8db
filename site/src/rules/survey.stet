// All that the page's words and figures are read from.
import ./calendar { Time }
import ./census { Entry }
import ./diary { Diary }
import ./things { Thing }
import ./town { Town }

pub data Survey { now: Time, entries: List<Entry>, diaries: List<Diary>, finds: List<Thing> }

pub fn Survey.new(surveyed: Town) -> Survey {
  claim never panics
  claim terminates

  flow = surveyed.flow
  diaries = flow.clogs.map((_, clog) => diary.of(clog, flow.sweepings))
  Survey { now: flow.now, entries: census.of(flow), diaries, finds: surveyed.finds() }
}
