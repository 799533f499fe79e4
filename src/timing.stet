// Times and lengths of time, in whole milliseconds. Linux stamps files from a clock that ticks no
// faster than that, and whole numbers let printed parts add up to a printed total.
import time

// Milliseconds since 1970, in the years 0 to 9999, which are those that can be printed.
pub type Time = Int where time.min_millis <= it <= time.max_millis

// The time from `from` up to `to`. No span can have a negative length.
pub data Span { from: Time, to: Time } where from <= to

pub fn Span.length(self) -> Size { @to - @from }
