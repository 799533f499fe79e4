import ./fixtures { Instant, reversed, timed }

fn markers_of(name: Str, starts: [Time], ends: [Time]) -> List<Marker> {
  starts.map(at => Marker { side: :start, at, try_folder: [name] })
    + ends.map(at => Marker { side: :end, at, try_folder: [name] })
}

test "tries are put in order of time, and may touch" {
  expect pair(markers_of("try-10", [5], [9]) + markers_of("try-9", [1], [5]))
    == [timed(1, 5), timed(5, 9)]
  expect pair(markers_of("a", [1], []) + markers_of("b", [9], [7])) == [:unended(1), reversed(9, 7)]
  expect pair(markers_of("a", [1], []) + markers_of("b", [], [7])) == [:unended(1), :unstarted(7)]
}

test "of tries that overlap, the last is the last to begin, or of those the last to end" {
  first = markers_of("a", [0], [10])
  expect pair(first + markers_of("b", [8], [])) == [timed(0, 10), :unended(8)]
  expect pair(first + markers_of("b", [3], [5])) == [timed(0, 10), timed(3, 5)]
  expect pair(first + markers_of("b", [0], [10])) == [timed(0, 10), timed(0, 10)]
  expect pair(first + markers_of("b", [5], [15])) == [timed(0, 10), timed(5, 15)]
  expect pair(first + markers_of("b", [0], [5])) == [timed(0, 5), timed(0, 10)]
  expect pair(first + markers_of("b", [], [5])) == [timed(0, 10), :unstarted(5)]
  expect pair(first + markers_of("b", [5], [-1])) == [timed(0, 10), reversed(5, -1)]
}

test "a lone try is paired just by time" (starts: List<Instant>, ends: List<Instant>) {
  (begun, ended) = (starts.map(at => Time(at)), ends.map(at => Time(at)))
  expect pair(markers_of("a", begun, ended)) == attempts.pair(begun.sorted(), ended.sorted())
}
