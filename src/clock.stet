// The shop's day. A time is a count of seconds since the doors opened.

pub const minute = 60
pub const hour = 60 * minute
pub const opening_hour = 8
pub const open_hours = 12
pub const closing_time = open_hours * hour

// One of the hours that the shop is open, counted from its first.
pub type Hour = Int where 0 <= it < open_hours

// The time as the clock on the wall shows it.
pub fn time_of_day(time: Int) -> Text {
  "{opening_hour + time / hour}:{(time % hour / minute).zero_pad(2)}"
}

// A length of time, in minutes and seconds.
pub fn span(seconds: Int) -> Text { "{seconds / minute}:{(seconds % minute).zero_pad(2)}" }

// The same, for where it could be mistaken for a time of day.
pub fn span_with_units(seconds: Int) -> Text {
  "{seconds / minute}m{(seconds % minute).zero_pad(2)}s"
}

pub fn hours_and_minutes(minutes: Int) -> Text { "{minutes / 60}h{(minutes % 60).zero_pad(2)}m" }

expect hours_and_minutes(181) == "3h01m"
expect span_with_units(605) == "10m05s"
expect span(0) == "0:00" and span(605) == "10:05"
expect time_of_day(0) == "8:00"
expect time_of_day(12 * hour + 5 * minute + 59) == "20:05"
