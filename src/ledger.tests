import ./fixtures {
  Leftovers, generated_run, job_of, pipeline_run, pipeline_waits, reversed, timed,
}
import ./hidden { may_await_hidden }
import ./runs { Job }
import ./sketches { all_sketches }
import ./slow_chain { expected_steps }

// Each entry's stage, reason and span.
fn entries_of(jobs: [Job]) -> Text {
  run = pipeline_run(jobs)
  ledger = account(run, chain.trace_back(run)) else panic("the run has markers")
  words = ledger.entries.map(entry => {
    "{run.stage_name(run.jobs[entry.job])} {entry.reason.name} {entry.span.from}-{entry.span.to}"
  })

  words.join(", ")
}

test "time between an end and the next start is waiting" {
  expect entries_of([job_of(0, "x", [timed(0, 2), timed(3, 5)]), job_of(1, "x", [timed(8, 9)])])
    == "a running 0-2, a retrying 2-3, a running 3-5, b queued 5-8, b running 8-9"
}

test "an attempt that a rerun made pointless is off the chain, even while the chain waits" {
  a = job_of(0, "x", [timed(0, 5), timed(20, 30)])
  expect entries_of([a, job_of(1, "x", [timed(6, 9), timed(40, 50)])])
    == "a running 0-5, a retrying 5-20, a running 20-30, b queued 30-40, b running 40-50"
}

test "time beside a missing marker is unknown" {
  expect entries_of([job_of(0, "x", [:unended(0), timed(3, 5)]), job_of(1, "x", [:unstarted(9)])])
    == "a no_end 0-3, a running 3-5, b no_start 5-9"
  expect entries_of([job_of(0, "x", [:unended(0)]), job_of(1, "x", [timed(8, 9)])])
    == "a no_end 0-8, b running 8-9"
}

test "a wait is unknown if another dependency may still have been running" {
  expect entries_of([
    job_of(1, "x", [:unended(1)]),
    job_of(1, "y", [timed(0, 5)]),
    job_of(2, ".", [timed(8, 9)]),
  ]) == "b running 0-5, merge no_release 5-8, merge running 8-9"
}

test "time that the clocks disagree about is unknown, and counts once" {
  expect entries_of([job_of(0, "x", [timed(0, 10)]), job_of(1, "x", [timed(7, 20)])])
    == "a running 0-7, a out_of_order 7-10, b running 10-20"
  expect entries_of([job_of(0, "x", [timed(5, 6)]), job_of(1, "x", [timed(0, 20)])])
    == "a out_of_order 0-5, a out_of_order 5-6, b running 6-20"
  expect entries_of([job_of(0, "x", [timed(0, 2)]), job_of(1, "x", [reversed(9, 4)])])
    == "a running 0-2, b queued 2-4, b out_of_order 4-9"
}

test "overlapping work counts once, up to the end that was waited for" {
  a = job_of(0, "x", [timed(0, 16), timed(1, 2), timed(4, 5)])
  expect entries_of([a, job_of(1, "x", [timed(7, 20)])])
    == "a running 0-5, b queued 5-7, b running 7-20"
  expect entries_of([job_of(0, "x", [timed(0, 5), timed(4, 9), timed(12, 13)])])
    == "a running 0-5, a running 5-9, a retrying 9-12, a running 12-13"
}

test "another try's missing or reversed marker takes nothing from a try's work" {
  expect entries_of([job_of(0, "x", [timed(0, 5), :unended(4), timed(8, 9)])])
    == "a running 0-5, a no_end 5-8, a running 8-9"
  expect entries_of([job_of(0, "x", [timed(2, 5), reversed(7, 0)])])
    == "a out_of_order 0-2, a running 2-5, a out_of_order 5-7"
}

test "a wait is unknown after a retry with no end, even one that began before the first end" {
  expect entries_of([job_of(0, "x", [timed(0, 5), :unended(4)]), job_of(1, "x", [timed(8, 9)])])
    == "a running 0-5, b no_release 5-8, b running 8-9"
}

test "a rerun with no start puts a wait for a retry in doubt too, but other reasons come first" {
  a = job_of(0, "x", [timed(0, 1), timed(3, 4), :unstarted(12)])
  expect entries_of([a, job_of(1, "x", [timed(2, 6), timed(9, 20)])])
    == "a running 0-1, b queued 1-2, b running 2-6, b unseen_rerun 6-9, b running 9-20"
  expect entries_of([a, job_of(1, "x", [timed(2, 6), :unended(7), timed(9, 20)])])
    .ends_with("b unseen_rerun 6-7, b no_end 7-9, b running 9-20")

  merge = job_of(2, ".", [timed(9, 20)])
  expect entries_of([Job { ..a, stage: 1 }, job_of(1, "y", []), merge])
    .contains("merge no_release 4-9")
  expect entries_of([Job { ..a, stage: 1 }, Job { ..merge, has_hidden_marker: true }])
    .contains("merge own_hidden 4-9")
}

data Marker { at: Int, is_start: Bool, step: Int, attempt: Int, may_wait: Bool }

// What the markers say of one millisecond. They have to agree on where in the chain it falls, but
// work counts whatever its own task's other attempts say.
fn kind_at(markers: [Marker], at: Int) -> Kind {
  for index in 1..markers.size {
    (start, end) = (markers[index - 1], markers[index])
    if (start.step, start.attempt) == (end.step, end.attempt)
        and start.at <= at < end.at
        and markers.all(
          each => each.step == end.step or (each.step < end.step) == (each.at <= at)
        ) {
      return :working
    }
  }

  passed = markers.count(marker => marker.at <= at)
  if markers[..passed].any(marker => marker.at > at) { return :unknown }
  (before, after) = (markers[passed - 1], markers[passed])
  if not before.is_start and after.is_start and after.may_wait { :waiting } else { :unknown }
}

// A rerun with no start may have run at any time since its attempt before.
fn may_be_rerunning(job: Job, at: Int) -> Bool {
  for index in 1..job.attempts.size {
    :unstarted(end) = job.attempts[index] else continue
    before = job.attempts[index - 1].extent()
    if at < end and (before.to <= at or before.from <= at and end < before.to) { return true }
  }

  false
}

fn expect_verdicts(run: Run, waits_for: [List<Int>], stranded: [Int] = []) {
  var markers = List<Marker>()
  for position, step in expected_steps(run.jobs, waits_for, stranded) {
    for index in step.first..=step.last {
      tried = run.jobs[step.job].attempts[index]
      wait_from = markers.map(marker => marker.at).max() else tried.opening()
      is_in_doubt = any at in wait_from..tried.opening() {
        waits_for[step.job].any(other => may_be_rerunning(run.jobs[other], at))
      }

      may_wait = (step.is_released or index > step.first) and not is_in_doubt
      end = tried.end().map(at => min(at, step.until))
      for (time, is_start) in [(tried.start(), true), (end, false)] {
        at = time else continue
        markers.push(Marker { at, is_start, step: position, attempt: index, may_wait })
      }
    }
  }

  times = markers.map(marker => marker.at).sorted()
  accounts = account(run, chain.trace_back(run))
  expect (accounts is none) == times.is_empty()
  ledger = accounts else return
  expect ledger.span == Span { from: times[0], to: times[times.size - 1] }
  kinds = List.filled_by(ledger.span.length(), offset => kind_at(markers, times[0] + offset))
  expect ledger.entries.flat_map(entry => List.filled(entry.span.length(), entry.reason.kind))
    == kinds
  for kind in Kind.all {
    expect ledger.total(kind) == kinds.count(each => each == kind)
  }
}

test "the totals match a verdict on each millisecond" (leftovers: [Leftovers; 5]) {
  expect_verdicts(generated_run(leftovers), pipeline_waits)
}

test "the totals match those verdicts under any plan" (seed: u64) {
  for sketch in all_sketches(seed) {
    expect_verdicts(sketch.run(), sketch.waits_for, sketch.stranded)
  }
}

fn totals_of(run: Run) -> List<Size> {
  ledger = account(run, chain.trace_back(run)) else return []
  Kind.all.map(kind => ledger.total(kind))
}

test "the totals are the same whether a stage lost its markers or its folders too" (seed: u64) {
  for sketch in all_sketches(seed) {
    run = sketch.run()
    for lost in 0..run.plan.stages.size {
      emptied =
        run.jobs.map(job => if job.stage == lost { Job { ..job, attempts: [] } } else { job })
      removed = run.jobs.filter(job => job.stage != lost)
      expect totals_of(Run { ..run, jobs: removed }) == totals_of(Run { ..run, jobs: emptied })
    }
  }
}

// Puts an obstacle at the folder of the step's job, unless that's the top of the run.
fn obstructed(run: Run, step: Step) -> Run {
  folder = run.jobs[step.job].folder
  Run { ..run, obstacles: if folder.is_empty() { [] } else { [folder] } }
}

// Whether the entry comes before the first attempt of its step.
fn is_wait_to_start(run: Run, steps: [Step], entry: Entry) -> Bool {
  step = steps.first_where(each => each.job == entry.job) else panic("the job is on the chain")
  entry.span.to <= run.jobs[step.job].attempts[step.first].opening()
}

// The entry if something may be hidden. Other reasons for unknown time come first, but for one. If
// both may be hidden, a wait to start blames the dependency and a wait for a retry its own task.
fn in_doubt(
  entry: Entry,
  is_to_start: Bool,
  is_own_hidden: Bool,
  is_awaited_hidden: Bool,
) -> Entry {
  if entry.reason.kind is not :waiting and entry.reason is not :unseen_rerun { return entry }
  if is_awaited_hidden and (is_to_start or not is_own_hidden) {
    return Entry { ..entry, reason: :awaited_hidden }
  }

  if is_own_hidden { Entry { ..entry, reason: :own_hidden } } else { entry }
}

test "an obstacle turns just the waits of tasks behind it, and the waits for them, to unknown" (
  seed: u64,
) {
  for sketch in all_sketches(seed) {
    run = sketch.run()
    steps = chain.trace_back(run)
    clear = account(run, steps) else continue
    for step in steps {
      blocked = obstructed(run, step)
      expected = clear.entries.map(entry => {
        is_behind = blocked.obstacles.any(path => run.jobs[entry.job].folder.starts_with(path))
        is_to_start = is_wait_to_start(run, steps, entry)
        in_doubt(entry, is_to_start, is_behind, may_await_hidden(blocked, entry.job))
      })

      expect account(blocked, steps)?.entries == expected
    }
  }
}

test "a withheld marker does the same to the waits of its task, and the waits for it" (seed: u64) {
  for sketch in all_sketches(seed) {
    run = sketch.run()
    steps = chain.trace_back(run)
    clear = account(run, steps) else continue
    for withheld in Set.of(steps.flat_map(step => sketch.waits_for[step.job])) {
      var jobs = run.jobs
      jobs[withheld].has_hidden_marker = true
      expect account(Run { ..run, jobs }, steps)?.entries == clear.entries.map(entry => {
        is_to_start = is_wait_to_start(run, steps, entry)
        in_doubt(
          entry,
          is_to_start,
          entry.job == withheld,
          sketch.waits_for[entry.job].has(withheld),
        )
      })
    }
  }
}

test "the sketches reach long chains, and every reason for an entry" {
  var longest = 0, reasons = List<Reason>()
  for seed in 0..10 {
    for sketch in all_sketches(u64(seed)) {
      run = sketch.run()
      steps = chain.trace_back(run)
      longest = max(longest, steps.size)
      ledger = account(run, steps) else continue
      blocked = account(obstructed(run, steps[0]), steps) else panic("the chain is the same")
      for entry in ledger.entries + blocked.entries { reasons.push_unique(entry.reason) }
    }
  }

  expect longest == 5 and reasons.size == Reason.all.size
}
