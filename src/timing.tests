test "times print in UTC, to the ends of their range" {
  expect format_time(1_799_055_000_250) == "2027-01-04 09:30:00.250"
  expect format_time(time.min_millis) == "0000-01-01 00:00:00.000"
  expect format_time(time.max_millis) == "9999-12-31 23:59:59.999"
}

test "a length shows days only if it has any" {
  expect format_length(86_399_999) == "23:59:59.999"
  expect format_length(183_845_006) == "2d 03:04:05.006"
}

test "a printed length reads back exactly" (ms: Size) {
  parts =
    format_length(ms).replace("d ", ":").replace(".", ":").split(':').map(part => part.to_int())
  var total = 0
  for index, part in parts.reversed() {
    total += (part else panic("not a number")) * [1, 1000, 60_000, 3_600_000, 86_400_000][index]
  }

  expect total == ms
}
