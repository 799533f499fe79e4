import ./fixtures { Instant, reversed, timed }

test "a start and a later end make a timed attempt" {
  expect pair([1], [5]) == [timed(1, 5)]
  expect pair([5], [5]) == [timed(5, 5)]
  expect pair([], []).is_empty()
}

test "a missing marker stays missing" {
  expect pair([1], []) == [:unended(1)]
  expect pair([], [5]) == [:unstarted(5)]
}

test "each further marker is a retry" {
  expect pair([1, 7], [5, 9]) == [timed(1, 5), timed(7, 9)]
  expect pair([1, 7], [9]) == [:unended(1), timed(7, 9)]
  expect pair([7], [3, 5, 9]) == [:unstarted(3), :unstarted(5), timed(7, 9)]
  expect pair([1], [5, 9]) == [timed(1, 5), :unstarted(9)]
}

test "a retry may start at the moment that the last attempt ended" {
  expect pair([1, 5], [5, 9]) == [timed(1, 5), timed(5, 9)]
}

test "an end before its start is reversed" {
  expect pair([5], [3]) == [reversed(5, 3)]
  expect pair([1, 10], [5, 9]) == [timed(1, 5), reversed(10, 9)]
  expect pair([5, 10], [3, 20]) == [reversed(5, 3), timed(10, 20)]
}

test "attempts that ran one after another are recovered" (gaps_and_lengths: List<(u8, u8)>) {
  var spans = List<Span>(), now = 0
  for (gap, length) in gaps_and_lengths {
    spans.push(Span { from: now + gap, to: now + gap + length })
    now += Int(gap) + length
  }

  expect pair(spans.map(span => span.from), spans.map(span => span.to))
    == spans.map(span => Attempt.timed(span))
}

test "attempts never overlap, whatever the markers" (starts: List<Instant>, ends: List<Instant>) {
  paired = pair(starts.map(at => Time(at)).sorted(), ends.map(at => Time(at)).sorted())
  expect every i in 1..paired.size { paired[i - 1].extent().to <= paired[i].extent().from }
}
