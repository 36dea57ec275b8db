import ./calendar { Time }
import ./drains { Height }
import ./things { Upset }

// The height that a speck loses in each millisecond.
pub type Pace = Int where 1 <= it <= 100_000
pub const usual_pace = 4000

// A moving speck. It has no position but its height, which is enough, since just one point on the
// route from its doorstep is at that height. So nothing has to be rewritten as time passes.
pub data Speck {
  number: Size,  // This tells it from the others of its sweeping.
  started: Time,
  start_height: Height,
  pace: Pace,
  // The junction of the clog that it last came loose from, at the time that it `started`.
  freed_from: Size? = none,
  // How many specks stayed in that clog. It's kept only to tell which old diary the speck lay in,
  // since several may be freed from one corner at one time (`OldDiary.was_last_to_hold`).
  left_behind: Size = 0,
  // A caked speck clings to the next clog that it meets. This is what's blamed for freeing it.
  caked_by: Upset? = none,
}

pub fn Speck.height_at(self, time: Time) -> Int { @start_height - @pace * (time - @started) }

pub proof fn specks_only_sink(speck: Speck, earlier: Time, later: Time) {
  claim if earlier < later { speck.height_at(later) < speck.height_at(earlier) }
}

// An exact time, of `fall / pace` milliseconds. The claims about arrival are in these terms.
pub spec data Instant { fall: Int, pace: Int }

pub spec fn Speck.instant_at(self, height: Int) -> Instant {
  Instant { fall: @started * @pace + @start_height - height, pace: @pace }
}

// Whether it's no later than the other.
pub spec fn Instant.is_by(self, other: Instant) -> Bool { @fall * other.pace <= other.fall * @pace }

pub spec fn Instant.rounds_up_to(self, time: Int) -> Bool {
  (time - 1) * @pace < @fall <= time * @pace
}

// The same in numbers that are small enough to work with. Many specks may arrive within one
// millisecond, and this one is `overshoot / pace` of a millisecond before `time`.
pub data Arrival { time: Int, overshoot: u32 = 0, pace: Pace = 1 }

pub fn Speck.arrival_at(self, height: Height) -> Arrival {
  claim @instant_at(height).rounds_up_to(result.time)

  time = @started + (@start_height - height).ceil_div(@pace)
  overshoot = (time - @started) * @pace - (@start_height - height)
  Arrival { time, overshoot: u32(overshoot), pace: @pace }
}

pub fn Arrival.is_before(self, other: Arrival) -> Bool {
  if @time != other.time { return @time < other.time }
  @overshoot * other.pace > other.overshoot * @pace
}

// A speck is dated by the first millisecond at which it's drawn at that height or lower.
pub proof fn dates_are_true(speck: Speck, height: Height, time: Time) {
  claim speck.instant_at(height).rounds_up_to(time)
    == (speck.height_at(time) <= height < speck.height_at(time) + speck.pace)
}

pub proof fn arrivals_compare_exactly(
  one: Speck,
  height: Height,
  other: Speck,
  other_height: Height,
) {
  claim one.arrival_at(height).is_before(other.arrival_at(other_height))
    == not other.instant_at(other_height).is_by(one.instant_at(height))
}

pub proof fn order_is_transitive(first: Instant, second: Instant, third: Instant) {
  require first.pace > 0 and second.pace > 0 and third.pace > 0
  claim if first.is_by(second) and second.is_by(third) { first.is_by(third) }
}

pub proof fn dates_keep_order(
  first: Instant,
  first_date: Time,
  second: Instant,
  second_date: Time,
) {
  require first.rounds_up_to(first_date) and second.rounds_up_to(second_date)
  claim if first.is_by(second) { first_date <= second_date }
}
