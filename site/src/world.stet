// The town that's being watched, and how fast its time runs.
import ./rules/clog { Corner }
import ./rules/survey { Survey }
import ./rules/things { Cause, Thing }
import ./rules/town { at_opening }

pub table Speed | label: Str | factor: F64 {
  paused        | "Pause"    | 0.0
  usual         | "Play"     | 1.0
  fast          | "Hurry"    | 4.0
}

// `diary_number` is the clog's old diary, if it held anything, and `next` is where some of that
// will lodge.
pub data Plucked { cause: Cause, diary_number: Size?, next: Corner? }

// The words and figures are read from a survey, which is taken a few times a second. Nobody could
// read them if they changed in every frame.
const survey_interval = 250.0

pub var town = at_opening()
pub var survey = Survey(@town)

// The town as it was at the last survey. Only the diary that's being read is looked up in it, so
// the others cost nothing.
pub var surveyed = @town

// An old diary's number is its place in this list.
pub live old_diaries = @surveyed.old_diaries

pub var speed = if prefers_stillness() { Speed.paused } else { Speed.usual }

// This goes up whenever the town or its survey changes, and is far quicker to compare than they
// are.
pub var revision = 0

pub fn prefers_stillness() -> Bool { Window.matches_media("(prefers-reduced-motion: reduce)") }

pub fn take_survey() {
  (@survey, @surveyed) = (Survey(@town), @town)
  @revision += 1
}

pub fn set_speed(chosen: Speed) {
  @speed = chosen
  take_survey()
}

pub fn pass_time(milliseconds: F64) {
  if @speed == :paused { return }
  @town.run_for((milliseconds * @speed.factor).round().to_int_clamped(0, 10_000))
  @revision += 1
  if F64(@town.flow.now - @survey.now) >= survey_interval * @speed.factor { take_survey() }
}

// Time has to run for the clog to unravel.
pub fn pluck(corner: Corner) -> Plucked {
  (cause, count) = (copy @town.flow.clogs[corner.junction].cause, @town.old_diaries.size)
  next = @town.pluck(corner.junction)
  set_speed(:usual)
  Plucked { cause, diary_number: number_if_kept(count), next }
}

// Returns the number of the stripe's old diary. The speed is left alone, so that the visitor can go
// on raking.
pub fn rake(corner: Corner, from: Size) -> Size? {
  count = @town.old_diaries.size
  _ = @town.rake(corner.junction, from)
  take_survey()
  number_if_kept(count)
}

// The number of the old diary that has just been kept, if there are now more than `count`.
fn number_if_kept(count: Size) -> Size? {
  if @town.old_diaries.size > count { count } else { none }
}

pub fn drop_in(thing: Thing, corner: Corner) -> Bool {
  is_dropped = @town.drop_in(thing, corner)
  take_survey()
  is_dropped
}
