// The town that's being watched, and how fast its time runs.
import ./rules/clog { Corner }
import ./rules/survey { Survey }
import ./rules/things { Thing }
import ./rules/town { at_opening }

pub table Speed | label: Str | factor: F64 {
  paused        | "Pause"    | 0.0
  usual         | "Play"     | 1.0
  fast          | "Hurry"    | 4.0
}

// The words and figures are read from a survey, which is taken a few times a second. Nobody could
// read them if they changed in every frame.
const survey_interval = 250.0

pub var town = at_opening()
pub var survey = Survey(@town)

// The town as it was at the last survey. Only the diary that's being read is looked up in it, so
// the others cost nothing.
pub var surveyed = @town
pub live old_diaries = @surveyed.old_diaries

pub var speed = if prefers_stillness() { Speed.paused } else { Speed.usual }

// This goes up whenever the town or its survey changes, and is far quicker to compare than they
// are.
pub var revision = 0

pub fn prefers_stillness() -> Bool { Window.matches_media("(prefers-reduced-motion: reduce)") }

pub fn take_survey() {
  (@survey, @surveyed) = (Survey(@town), @town)
  @revision += 1
}

pub fn set_speed(chosen: Speed) {
  @speed = chosen
  take_survey()
}

pub fn pass_time(milliseconds: F64) {
  if @speed == :paused { return }
  @town.run_for((milliseconds * @speed.factor).round().to_int_clamped(0, 10_000))
  @revision += 1
  if F64(@town.flow.now - @survey.now) >= survey_interval * @speed.factor { take_survey() }
}

// Returns the corner where some of the clog will lodge. Time has to run for it to unravel.
pub fn pluck(corner: Corner) -> Corner? {
  next = @town.pluck(corner.junction)
  set_speed(:usual)
  next
}

// Returns the stripe's old diary. The speed is left alone, so that the visitor can go on raking.
pub fn rake(corner: Corner, from: Size) -> Size? {
  is_raked = @town.rake(corner.junction, from)
  take_survey()
  if is_raked { @town.old_diaries.size - 1 } else { none }
}

pub fn drop_in(thing: Thing, corner: Corner) -> Bool {
  is_dropped = @town.drop_in(thing, corner)
  take_survey()
  is_dropped
}
