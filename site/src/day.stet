// The time of day, in hours since the midnight before the journey began.
import ./numbers { floor }

pub fn hour_of_day(hours: F64) -> F64 { hours.floor_mod(24.0) }

// An hour of daylight takes 100 seconds. There's less to see at night, so that goes faster.
pub fn hours_after(hours: F64, seconds: F64) -> F64 {
  hours + seconds / (if 4.5 < hour_of_day(hours) < 20.0 { 100.0 } else { 25.0 })
}

pub fn time_in_words(hours: F64) -> Text {
  "Day {floor(hours / 24.0) + 1}, {part_of_day(floor(hour_of_day(hours)))}"
}

table part_of_day(hour: Int) -> Str {
  5       => "dawn"
  6..=7   => "early morning"
  8..=10  => "morning"
  11..=12 => "midday"
  13..=15 => "afternoon"
  16..=17 => "evening"
  18      => "dusk"
  else    => "night"
}

expect time_in_words(7.5) == "Day 1, early morning" and time_in_words(42.2) == "Day 2, dusk"
expect hours_after(12.0, 50.0) == 12.5 and hours_after(23.0, 25.0) == 24.0
