// The town that's being watched, and how fast its time runs.
import ./rules/town { at_opening }

pub table Speed | label: Str | factor: F64 {
  paused        | "Pause"    | 0.0
  usual         | "Play"     | 1.0
  fast          | "Hurry"    | 4.0
}

pub var town = at_opening()

pub var speed = if Window.matches_media("(prefers-reduced-motion: reduce)") {
  Speed.paused
} else {
  Speed.usual
}

pub fn set_speed(chosen: Speed) { @speed = chosen }

pub fn pass_time(milliseconds: F64) {
  if @speed == :paused { return }
  @town.run_for((milliseconds * @speed.factor).round().to_int_clamped(0, 10_000))
}
