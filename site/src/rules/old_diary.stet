// What's kept of a clog once it's plucked, or of a stripe once it's raked out.
import ./calendar { Time }
import ./clog { Clog, Layer }
import ./diary { Diary, Stripe }
import ./loosening { Deed }
import ./speck { Speck }

// The diary is as it read then, and the layers say which specks those were. `left_behind` is how
// many stayed in the clog.
pub data OldDiary {
  diary: Diary,
  layers: List<Layer>,
  freed_by: Deed,
  freed_at: Time,
  left_behind: Size,
}

pub fn of_pluck(clog: Clog, whole: Diary, now: Time) -> OldDiary {
  OldDiary { diary: whole, layers: clog.layers, freed_by: :pluck, freed_at: now, left_behind: 0 }
}

pub fn of_rake(clog: Clog, stripe: Stripe, now: Time) -> OldDiary {
  proved require stripe.from <= stripe.to <= clog.layers.size

  OldDiary {
    diary: diary.of_stripe(clog, stripe),
    layers: clog.layers[stripe.from..stripe.to],
    freed_by: :rake,
    freed_at: now,
    left_behind: clog.layers.size - stripe.size(),
  }
}

pub fn OldDiary.is_raked(self) -> Bool { @freed_by == :rake }

// Whether this is the last diary that the speck lay in. A speck that has come loose knows where and
// when, and how many it left behind. No two old diaries have all three in common, since each leaves
// fewer, and a clog takes time to gather any more.
pub fn OldDiary.was_last_to_hold(self, speck: Speck) -> Bool {
  speck.started == @freed_at
    and speck.left_behind == @left_behind
    and speck.freed_from == @diary.corner.junction
}
