// The city's time, in milliseconds of watching at the usual speed. Its days begin at dawn.

// Time stops at the end of a day, after nearly four months of watching. That keeps every speck's
// sums within JavaScript's exact numbers.
pub const end_of_time = 9_599_999_999
pub type Time = Int where 0 <= it <= end_of_time

pub const hour = 500
pub const day_length = 24 * hour

const parts_of_day: List<Text> = ["dawn", "morning", "noon", "afternoon", "dusk", "night"]

// Days are counted from 1.
pub fn day_of(time: Time) -> Int { time / day_length + 1 }

pub fn start_of(day: Int) -> Time { (day - 1) * day_length }

pub fn next_dawn(time: Time) -> Int { day_of(time) * day_length }

pub fn describe(time: Time) -> Text {
  part = time % day_length * parts_of_day.size / day_length
  "Day {day_of(time)}, {parts_of_day[part]}"
}

expect describe(0) == "Day 1, dawn"
expect describe(11_999) == "Day 1, night"
expect describe(start_of(3) + 9 * hour) == "Day 3, noon"
