// Times and lengths of time, in whole milliseconds. Linux stamps files from a clock that ticks no
// faster than that, and whole numbers let printed parts add up to a printed total.
import time

// Milliseconds since 1970, in the years 0 to 9999, which are those that can be printed.
pub type Time = Int where time.min_millis <= it <= time.max_millis

// The time from `from` up to `to`. No span can have a negative length.
pub data Span { from: Time, to: Time } where from <= to

pub fn Span.length(self) -> Size { @to - @from }

// For each of the times, the earliest of those from that one on.
pub fn earliest_from_each(times: [Time]) -> List<Time> {
  claim result.size == times.size
  claim every i in 0..times.size {
    every later in i..times.size { result[i] <= times[later] }
  }

  claim times.is_empty() or times.has(result[0])

  var floors = copy times
  for index in reverse 1..floors.size { floors[index - 1] = min(floors[index - 1], floors[index]) }

  floors
}

// The smallest part that's printed. `clock_width` is how much of "03:04:05.678" that keeps.
pub table Unit | ms: Size | clock_width: Size {
  millisecond  | 1        | 12
  second       | 1000     | 8
  minute       | 60_000   | 5
}

// The nearest multiple of the unit. Halves go up.
pub fn Unit.round(self, ms: Int) -> Int {
  claim result % @ms == 0 and -@ms < 2 * (result - ms) <= @ms

  (ms + @ms / 2).floor_div(@ms) * @ms
}

// Rounds three lengths so that they add up to their rounded total. Those with the largest
// remainders go up, and in a tie the first does.
pub fn Unit.round_parts(self, parts: [Size; 3]) -> [Int; 3] {
  claim result[0] + result[1] + result[2] == @round(parts[0] + parts[1] + parts[2])

  // Each is a whole number of units, and is off by less than one.
  claim every i in 0..3 { result[i] % @ms == 0 and (result[i] - parts[i]).abs() < @ms }

  // Each is the nearest, unless those wouldn't add up.
  claim if @round(parts[0]) + @round(parts[1]) + @round(parts[2])
      == @round(parts[0] + parts[1] + parts[2]) {
    every i in 0..3 { result[i] == @round(parts[i]) }
  }

  [@round_part(parts, 0), @round_part(parts, 1), @round_part(parts, 2)]
}

fn Unit.round_part(self, parts: [Size; 3], at: Size) -> Int {
  rests = [parts[0] % @ms, parts[1] % @ms, parts[2] % @ms]
  spare_units = @round(rests[0] + rests[1] + rests[2]) / @ms
  own = rests[at]
  rank = rests[..at].count(rest => rest >= own) + rests[at + 1..].count(rest => rest > own)
  parts[at] - own + if rank < spare_units { @ms } else { 0 }
}

// In UTC, as in "2027-01-04 09:30:00.250". Parts below the unit are dropped, as a clock does.
pub fn format_time(at: Time, unit: Unit) -> Text {
  (date, some(clock)) = time.format_ms(Moment.from_ms(at)).cut('T') else panic("it's RFC 3339")
  "{date} {clock[..unit.clock_width]}"
}

// As in "2d 03:04:05.678", to the nearest unit.
pub fn format_length(exact: Size, unit: Unit) -> Text {
  ms = unit.round(exact)
  seconds = ms / 1000
  days = seconds / 86_400
  parts = [seconds / 3600 % 24, seconds / 60 % 60, seconds % 60].map(part => part.zero_pad(2))
  clock = "{parts.join(":")}.{(ms % 1000).zero_pad(3)}"
  within_day = clock[..unit.clock_width]
  if days == 0 { within_day } else { "{days}d {within_day}" }
}
