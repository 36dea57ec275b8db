import ./calendar { Time }
import ./drains { Height }

// The height that a speck loses in each millisecond.
pub type Pace = Int where 1 <= it <= 100_000
pub const usual_pace = 4000

// A moving speck. It has no position but its height, which is enough, since just one point on the
// route from its doorstep is at that height. So nothing has to be rewritten as time passes.
pub data Speck {
  number: Size,  // This tells it from the others of its sweeping.
  started: Time,
  start_height: Height,
  pace: Pace,
  // It's sticky from an old clog, and will cling to the next that it meets.
  is_caked: Bool = false,
}

pub fn Speck.height_at(self, time: Time) -> Int { @start_height - @pace * (time - @started) }

pub proof fn specks_only_sink(speck: Speck, earlier: Time, later: Time) {
  claim if earlier < later { speck.height_at(later) < speck.height_at(earlier) }
}
