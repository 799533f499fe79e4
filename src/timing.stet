// Times and lengths of time, in whole milliseconds. Linux stamps files from a clock that ticks no
// faster than that, and whole numbers let printed parts add up to a printed total.
import time

// Milliseconds since 1970, in the years 0 to 9999, which are those that can be printed.
pub type Time = Int where time.min_millis <= it <= time.max_millis

// The time from `from` up to `to`. No span can have a negative length.
pub data Span { from: Time, to: Time } where from <= to

pub fn Span.length(self) -> Size { @to - @from }

// In UTC, as in "2027-01-04 09:30:00.250".
pub fn format_time(at: Time) -> Text {
  time.format_ms(Moment.from_ms(at)).replace("T", " ").trim_suffix("Z")
}

// As in "2d 03:04:05.678". Nothing is rounded.
pub fn format_length(ms: Size) -> Text {
  seconds = ms / 1000
  days = seconds / 86_400
  clock = [seconds / 3600 % 24, seconds / 60 % 60, seconds % 60].map(part => part.zero_pad(2))
  within_day = "{clock.join(":")}.{(ms % 1000).zero_pad(3)}"
  if days == 0 { within_day } else { "{days}d {within_day}" }
}
