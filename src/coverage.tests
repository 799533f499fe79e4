import ./fixtures { Instant }

test "the search matches a look at each span" (
  pairs: List<(Instant, Instant)>,
  from: Instant,
  to: Instant,
) {
  spans = pairs.map(((a, b)) => Span { from: min(a, b), to: max(a, b) })
  expect Coverage.new(spans).reaches_into(from, to)
    == spans.any(span => from < span.to and span.from < to)
}
