// How many tasks were active at each moment of the run.
import ./runs { Job, Run, Task }
import ./timing { Span, Time }

// A task is active while any of its stages is in a timed attempt. It's unsure if it isn't active,
// but a missing or reversed marker leaves open that it was.
pub data Stretch { span: Span, active: Size, unsure: Size }

// A row of the chart. `peak` and `unsure` are the most at any one moment.
pub data Period { span: Span, mean: F64, peak: Size, unsure: Size }

data Change { at: Time, active: Int = 0, possible: Int = 0 }

// Divides the run's extent wherever a count may change.
pub fn stretches(run: Run, extent: Span) -> List<Stretch> {
  deadlines = deadlines_in(run)
  var changes: List<Change> = [Change { at: extent.to }]
  for _, jobs in run.jobs.group_by(job => job.task()) {
    for span in merged(jobs.flat_map(timed_spans)) {
      changes.extend([Change { at: span.from, active: 1 }, Change { at: span.to, active: -1 }])
    }

    for span in merged(jobs.flat_map(job => possible_spans(run, job, extent, deadlines))) {
      changes.extend([Change { at: span.from, possible: 1 }, Change { at: span.to, possible: -1 }])
    }
  }

  changes.sort_by_int(change => change.at)
  var found = List<Stretch>(), now = extent.from, active = 0, possible = 0
  for change in changes {
    if change.at > now {
      span = Span { from: now, to: change.at }
      found.push(Stretch { span, active, unsure: possible - active })
      now = change.at
    }

    active += change.active
    possible += change.possible
  }

  found
}

fn timed_spans(job: Job) -> List<Span> {
  job.attempts.filter_map(attempt => if attempt is :timed(span) { span } else { none })
}

// For a stage, one that it waits for and the part that their tasks share, the first opening of a
// job that waits.
type Deadlines = Map<(Size, Size, Task), Time>

fn deadlines_in(run: Run) -> Deadlines {
  var deadlines = Deadlines()
  for job in run.jobs {
    opening = job.attempts.first()?.opening() else continue
    for dependency in run.plan.stages[job.stage].after {
      shared = run.shared_part(job.stage, dependency, job)
      edit deadline = deadlines.get_or_insert((job.stage, dependency.stage, shared), opening)
      deadline = min(deadline, opening)
    }
  }

  deadlines
}

// When the first job that waits for this one opened, if any did.
fn deadline_of(run: Run, job: Job, deadlines: Deadlines) -> Time? {
  var found = List<Time>()
  for index, stage in run.plan.stages {
    dependency = stage.after.first_where(each => each.stage == job.stage) else continue
    shared = run.shared_part(index, dependency, job)
    if deadlines.get((index, job.stage, shared)) is some(at) { found.push(at) }
  }

  found.min()
}

// When the job could have been running. Where a marker is missing, that reaches as far as the
// neighboring attempt, or else the edge of the run. A job with no markers is taken not to have run,
// unless one that waits for it did.
fn possible_spans(run: Run, job: Job, extent: Span, deadlines: Deadlines) -> List<Span> {
  if job.attempts.is_empty() {
    deadline = deadline_of(run, job, deadlines) else return []
    return [Span { from: extent.from, to: deadline }]
  }

  List.filled_by(job.attempts.size, index => match job.attempts[index] {
    :timed(_) | :reversed(_) => job.attempts[index].extent()
    :unended(start) => Span {
      from: start,
      to: job.attempts.get(index + 1)?.opening() else extent.to,
    }
    :unstarted(end) => Span { from: job.earliest_start(index) else extent.from, to: end }
  })
}

fn merged(take spans: List<Span>) -> List<Span> {
  spans.sort_by_int(span => span.from)
  var apart = List<Span>()
  for span in spans {
    if edit apart.last() is some(last) and span.from <= last.to {
      last.to = max(last.to, span.to)
    } else {
      apart.push(span)
    }
  }

  apart
}

// The whole stretches in which no task is known to be active, longest first.
pub fn idle(all: [Stretch]) -> List<Stretch> {
  var found = List<Stretch>()
  for parts in all.split_where(stretch => stretch.active > 0) {
    unsure = parts.map(part => part.unsure).max() else continue
    span = Span { from: parts[0].span.from, to: parts[parts.size - 1].span.to }
    found.push(Stretch { span, active: 0, unsure })
  }

  found.sorted_by(stretch => -stretch.span.length())
}

// Summarizes the stretches in periods of one width. The last period ends with the run.
pub fn periods(all: [Stretch], extent: Span, width: Size) -> List<Period> {
  require width > 0

  List.filled_by(extent.length().ceil_div(width), row => {
    from = extent.from + row * width
    summarize(all, Span { from, to: min(from + width, extent.to) })
  })
}

fn summarize(all: [Stretch], span: Span) -> Period {
  var task_time = 0.0, peak = 0, unsure = 0
  for stretch in all[all.partition_point(each => each.span.to <= span.from)..] {
    if stretch.span.from >= span.to { break }
    overlap = min(stretch.span.to, span.to) - max(stretch.span.from, span.from)
    task_time += F64(stretch.active) * F64(overlap)
    peak = max(peak, stretch.active)
    unsure = max(unsure, stretch.unsure)
  }

  Period { span, mean: task_time / F64(span.length()), peak, unsure }
}

const round_widths = [
  1ms,
  10ms,
  100ms,
  1s,
  2s,
  5s,
  15s,
  30s,
  1m,
  2m,
  5m,
  15m,
  30m,
  1h,
  2h,
  4h,
  6h,
  12h,
]

// The narrowest round width, or whole number of days, that covers `length` in at most `rows` rows.
pub fn period_width(length: Size, rows: Int) -> Size {
  require rows > 0

  needed = length.ceil_div(rows)
  round_widths.first_where(width => width.ms() >= needed)?.ms() else needed.round_up(24h.ms())
}
