import random { Rng }
import system { FakeDisk }
import ./disk { scan_with, tasks_in, touch, write_jobs }
import ./fixtures { Instant, reversed, timed }
import ./plain_sketches { make_overlapping_run }
import ./sketches { Try }

with Fs, Disk, FileInfo, FileControl = FakeDisk.new()

fn markers_of(name: Str, starts: [Time], ends: [Time]) -> List<Marker> {
  starts.map(at => Marker { side: :start, at, try_folder: [name] })
    + ends.map(at => Marker { side: :end, at, try_folder: [name] })
}

test "tries are put in order of time, and may touch" {
  expect pair(markers_of("try-10", [5], [9]) + markers_of("try-9", [1], [5]))
    == [timed(1, 5), timed(5, 9)]
  expect pair(markers_of("a", [1], []) + markers_of("b", [9], [7])) == [:unended(1), reversed(9, 7)]
  expect pair(markers_of("a", [1], []) + markers_of("b", [], [7])) == [:unended(1), :unstarted(7)]
}

test "of tries that overlap, the last is the last to begin, or of those the last to end" {
  first = markers_of("a", [0], [10])
  expect pair(first + markers_of("b", [8], [])) == [timed(0, 10), :unended(8)]
  expect pair(first + markers_of("b", [3], [5])) == [timed(0, 10), timed(3, 5)]
  expect pair(first + markers_of("b", [0], [10])) == [timed(0, 10), timed(0, 10)]
  expect pair(first + markers_of("b", [5], [15])) == [timed(0, 10), timed(5, 15)]
  expect pair(first + markers_of("b", [0], [5])) == [timed(0, 5), timed(0, 10)]
  expect pair(first + markers_of("b", [], [5])) == [timed(0, 10), :unstarted(5)]
  expect pair(first + markers_of("b", [5], [-1])) == [timed(0, 10), reversed(5, -1)]
}

test "a lone try is paired just by time" (starts: List<Instant>, ends: List<Instant>) {
  (begun, ended) = (starts.map(at => Time(at)), ends.map(at => Time(at)))
  expect pair(markers_of("a", begun, ended)) == attempts.pair(begun.sorted(), ended.sorted())
}

test "a task has its own tries, even in folders that it shares" {
  for at, name in ["try-1/x.s", "try-1/y.s", "try-2/x.s", "try-1/y.e", "try-1/x.e"] {
    touch(name, at)
  }

  expect tasks_in(scan_with([`stage a|in .|start try-*/{s}.s|end try-*/{s}.e`]))
    == [("s=x", [timed(0, 4), :unended(2)]), ("s=y", [timed(1, 3)])]
}

// A stage's lines, and where its markers go. # stands for a try's number.
table TryPaths | lines: Str                           | start: Str | end: Str    | has_tries: Bool {
  plain        | "start t*/s*|end t*/e*"              | "t#/s"     | "t#/e"      | true
  outer        | "start */t/s*|end ./*/t/e*"          | "#/t/s"    | "#/t/e"     | true
  inner        | "start t/*/s*|end t/*/out/e*"        | "t/#/s"    | "t/#/out/e" | true
  forked       | "start t*/a/s*|end t*/b/e*|end t*/x" | "t#/a/s"   | "t#/b/e"    | true
  unalike      | "start t*/s*|end t?/e*"              | "t#/s"     | "t#/e"      | false
  one_folder   | "start t/*/s*|end t/?/e*"            | "t/#/s"    | "t/#/e"     | false
  stray_line   | "start t*/s*|end t*/e*|end x"        | "t#/s"     | "t#/e"      | false
  file_names   | "start s*|end e*"                    | "s#-"      | "e#-"       | false
}

// Tries begin `gap` apart. Their markers are close together, and often missing or out of order.
fn make_tries(edit rng: Rng, gap: Int) -> List<Try> {
  List.filled_by(rng.between(1, 4), _ => {
    from = gap * rng.below(6)
    starts = List.filled_by([0, 1, 1, 1, 2][rng.below(5)], _ => Time(from + rng.below(4)))
    ends = List.filled_by([0, 1, 1, 1, 2][rng.below(5)], _ => Time(from + rng.below(5)))
    Try { starts: starts.sorted(), ends: ends.sorted() }
  })
}

fn copies(among: [Attempt], attempt: Attempt) -> Int { among.count(each => each == attempt) }

// The attempts are those that each try would give if it were the only one.
fn expect_paired_by_try(found: [Attempt], tries: [Try]) {
  own = tries.flat_map(each => each.attempts())
  for attempt in found + own { expect copies(found, attempt) == copies(own, attempt) }
}

test "markers are paired within each try if the patterns share folders, and else by time" (
  seed: u64,
) {
  var rng = random.new(seed)
  for layout in TryPaths.all {
    tasks = [1, 4, 4, 9].map(gap => make_tries(edit rng, gap))
    for task, tries in tasks {
      folder = "{layout.name}/{task}"
      touch("{folder}/input", 0)
      for number, each in tries {
        for (name, times) in [(layout.start, each.starts), (layout.end, each.ends)] {
          for index, at in times { touch("{folder}/{name.replace("#", "{number}")}{index}", at) }
        }
      }
    }

    jobs = scan_with(["stage a", layout.lines], layout.name).run.jobs
    for task, tries in tasks {
      found = jobs[task].attempts
      starts = tries.flat_map(each => each.starts).sorted()
      ends = tries.flat_map(each => each.ends).sorted()
      expect found.filter_map(attempt => attempt.start()) == starts
      expect found.filter_map(attempt => attempt.end()).sorted() == ends
      if layout.has_tries {
        expect_paired_by_try(found, tries)
      } else {
        expect found == attempts.pair(starts, ends)
      }
    }
  }
}

test "under any plan, tries that overlap keep their own attempts" (seed: u64) {
  var rng = random.new(seed)
  sketch = make_overlapping_run(edit rng).seen()
  write_jobs("all", sketch.jobs)
  found = scan_with([sketch.plan_text], "all").run.jobs
  expect found.size == sketch.jobs.size
  for index, job in sketch.jobs { expect_paired_by_try(found[index].attempts, job.tries) }
}
