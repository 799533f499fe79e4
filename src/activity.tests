import ./fixtures {
  Leftovers, generated_run, job_of, pipeline_run, pipeline_waits, reversed, timed,
}
import ./sketches { all_sketches }

fn stretches_of(jobs: [Job]) -> List<Stretch> {
  run = pipeline_run(jobs)
  stretches(run, run.extent() else panic("the run has markers"))
}

fn stretch(from: Time, to: Time, active: Size, unsure: Size) -> Stretch {
  Stretch { span: Span { from, to }, active, unsure }
}

test "a task with no end is unsure, and never active" {
  all = stretches_of([job_of(0, "x", [:unended(2)]), job_of(0, "y", [timed(0, 9)])])
  expect all == [stretch(0, 2, 1, 0), stretch(2, 9, 1, 1)]
}

test "doubt stops at a neighboring attempt" {
  all = stretches_of([job_of(0, "x", [:unended(0), timed(2, 3), :unstarted(5), reversed(9, 7)])])
  expect all.map(each => (Int(each.span.to), Int(each.active), Int(each.unsure)))
    == [(2, 0, 1), (3, 1, 0), (5, 0, 1), (7, 0, 0), (9, 0, 1)]
}

test "idle stretches are whole, and the longest comes first" {
  all = stretches_of([
    job_of(0, "x", [timed(0, 1), timed(2, 3), timed(8, 9)]),
    job_of(0, "y", [:unended(5)]),
  ])
  expect idle(all) == [stretch(3, 8, 0, 1), stretch(1, 2, 0, 0)]
}

test "a period's width is round" {
  expect period_width(168h.ms(), 30) == 6h.ms()
  expect period_width(168h.ms(), 5) == 48h.ms()
  expect period_width(0, 30) == 1
}

fn count_active(run: Run, at: Int) -> Int {
  running = run.jobs.filter(job => {
    job.attempts.any(attempt => attempt is :timed(span) and span.from <= at < span.to)
  })

  Set.of(running.map(job => job.task_name())).size
}

// A lone marker leaves the time open up to the job's next marker, or back to the one before.
fn may_be_running(job: Job, at: Int) -> Bool {
  spans = job.attempts.map(attempt => attempt.extent())
  spans.any(span => span.from <= at < span.to)
    or job.attempts.last_where(attempt => attempt.extent().from <= at) is some(:unended(_))
    or job.attempts.first_where(attempt => attempt.extent().to > at) is some(:unstarted(_))
}

// When the first of those that wait for this job began, if any did.
fn first_waiter(run: Run, waits_for: [List<Int>], job: Int) -> Time? {
  var openings = List<Time>()
  for index, waiter in run.jobs {
    if waits_for[index].has(job) {
      openings += waiter.attempts.map(attempt => attempt.opening())
    }
  }

  openings.min()
}

// `needed` has each job's first waiter. A job with no markers leaves the time before that open.
fn count_unsure(run: Run, needed: [Time?], at: Int) -> Int {
  var possible = Set<Text>()
  for index, job in run.jobs {
    is_unseen = job.attempts.is_empty() and needed[index] is some(opening) and at < opening
    if is_unseen or may_be_running(job, at) { possible.add(job.task_name()) }
  }

  possible.size - count_active(run, at)
}

type Width = Int where 1 <= it <= 8

fn expect_counts(run: Run, waits_for: [List<Int>], width: Width) {
  extent = run.extent() else return
  counts = List.filled_by(extent.length(), offset => count_active(run, extent.from + offset))
  all = stretches(run, extent)
  expect idle(all).sum(each => each.span.length()) == counts.count(count => count == 0)

  needed = List.filled_by(run.jobs.size, job => first_waiter(run, waits_for, job))
  unsure =
    List.filled_by(extent.length(), offset => count_unsure(run, needed, extent.from + offset))
  for each in idle(all) {
    expect unsure[each.span.from - extent.from..each.span.to - extent.from].max()
      == Int(each.unsure)
  }

  rows = periods(all, extent, width)
  expect rows.map(row => Int(row.unsure)) == unsure.chunks(width).filter_map(chunk => chunk.max())
  expect rows.size == counts.chunks(width).count()
  for index, chunk in counts.chunks(width).list() {
    expect chunk.max() == Int(rows[index].peak)
    expect rows[index].mean == F64(chunk.sum()) / F64(chunk.size)
  }
}

test "the chart and the idle time match a count at each millisecond" (
  leftovers: [Leftovers; 5],
  width: Width,
) {
  expect_counts(generated_run(leftovers), pipeline_waits, width)
}

test "they match that count with tasks inside tasks" (seed: u64, width: Width) {
  for sketch in all_sketches(seed) { expect_counts(sketch.run(), sketch.waits_for, width) }
}

test "work that a stage waited for is never surely idle time once its markers are lost" (
  seed: u64,
) {
  all = all_sketches(seed)
  for sketch in all[..5] + all.last_items(2) {
    whole = sketch.run()
    for lost, job in whole.jobs {
      needed = first_waiter(whole, sketch.waits_for, lost) else continue
      var jobs = whole.jobs
      jobs[lost] = Job { ..job, attempts: [] }
      run = Run { ..whole, jobs }
      for each in stretches(run, run.extent() else panic("the waiter has a marker")) {
        was_working = timed_spans(job).any(span => {
          max(span.from, each.span.from) < min(min(span.to, needed), each.span.to)
        })

        if was_working { expect each.active + each.unsure > 0 }
      }
    }
  }
}
