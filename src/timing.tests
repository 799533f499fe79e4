test "times print in UTC, to the ends of their range" {
  expect format_time(1_799_055_000_250, :millisecond) == "2027-01-04 09:30:00.250"
  expect format_time(time.min_millis, :millisecond) == "0000-01-01 00:00:00.000"
  expect format_time(time.max_millis, :millisecond) == "9999-12-31 23:59:59.999"
}

test "a length shows days only if it has any" {
  expect format_length(86_399_999, :millisecond) == "23:59:59.999"
  expect format_length(183_845_006, :millisecond) == "2d 03:04:05.006"
}

fn read_length(printed: Str) -> Int {
  parts = printed.replace("d ", ":").replace(".", ":").split(':').map(part => part.to_int())
  var total = 0
  for index, part in parts.reversed() {
    total += (part else panic("not a number")) * [1, 1000, 60_000, 3_600_000, 86_400_000][index]
  }

  total
}

test "a printed length reads back exactly" (ms: Size) {
  expect read_length(format_length(ms, :millisecond)) == ms
}

test "a length goes to the nearest unit, with halves going up" {
  expect format_length(347_825_323, :minute) == "4d 00:37"
  expect format_length(347_825_323, :second) == "4d 00:37:05"
  expect [499, 500].map(ms => format_length(ms, :second)) == ["00:00:00", "00:00:01"]
  expect [29_999, 30_000].map(ms => format_length(ms, :minute)) == ["00:00", "00:01"]
  expect format_length(86_399_500, :second) == "1d 00:00:00"
}

test "a time drops its smaller parts, even before 1970" {
  expect format_time(-1, :second) == "1969-12-31 23:59:59"
  expect format_time(time.min_millis, :minute) == "0000-01-01 00:00"
  expect format_time(time.max_millis, :minute) == "9999-12-31 23:59"
}

// A unit, its length, and what it leaves off the end of a figure.
const coarse_units: [(Unit, Int, Str); 2] = [(:second, 1000, ".000"), (:minute, 60_000, ":00.000")]

test "a rounded length reads back as the nearest whole unit" (ms: Size) {
  for (unit, step, rest) in coarse_units {
    below = ms - ms % step
    nearest = if ms - below < below + step - ms { below } else { below + step }
    expect read_length(format_length(ms, unit) + rest) == nearest
  }
}

test "a shortened time is less than a unit before the exact one" (at: Time) {
  for (unit, step, rest) in coarse_units {
    expect format_time(at, unit) + rest == format_time(at - at.floor_mod(step), :millisecond)
  }
}

test "where rounded parts would miss their total, the one nearest a half gives way" {
  expect Unit.second.round_parts([1400, 2450, 300]) == [1000, 3000, 0]
  expect Unit.second.round_parts([1600, 2550, 700]) == [2000, 2000, 1000]
  expect Unit.second.round_parts([1000, 500, 500]) == [1000, 1000, 0]
  expect Unit.minute.round_parts([20_000, 20_000, 20_000]) == [60_000, 0, 0]
}
