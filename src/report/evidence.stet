// The sections on what's odd or missing in the run's files.
import ../attempts { Attempt }
import ../clocks { Fault }
import ../runs { Job, Run }
import ../timing { Unit, format_length, format_time }
import ../walk { Skipped }
import ../wild { WildMarker }
import ./layout { listing }

pub fn retries(run: Run, top: Int, unit: Unit) -> Text {
  listing(
    "Retries",
    [("stage", :left), ("task", :left), ("attempts", :right), ("first to last", :right)],
    run.jobs.filter(job => job.attempts.size > 1).sorted_by(job => -time_to_last_attempt(job)),
    top,
    job => [
      run.stage_name(job),
      job.task_name(),
      "{job.attempts.size}",
      format_length(time_to_last_attempt(job), unit),
    ],
  )
}

fn time_to_last_attempt(job: Job) -> Int {
  job.attempts[job.attempts.size - 1].opening() - job.attempts[0].opening()
}

type Finding = fault(read Fault) | wild(read WildMarker)

pub fn impossible_orderings(
  run: Run,
  faults: [Fault],
  left_out: [WildMarker],
  top: Int,
  unit: Unit,
) -> Text {
  var found = List<(Int, Finding)>()
  for fault in faults { found.push((fault.amount, :fault(fault))) }
  for marker in left_out { found.push((marker.distance, :wild(marker))) }
  found.sort_by_int(((amount, _)) => -amount)
  listing(
    "Impossible orderings",
    [("stage", :left), ("task", :left), ("by", :right), ("what", :left)],
    found,
    top,
    ((_, finding)) => match finding {
      :fault(fault) => fault_row(run, fault, unit)
      :wild(marker) => wild_row(run, marker, unit)
    },
  )
}

fn fault_row(run: Run, fault: Fault, unit: Unit) -> List<Text> {
  job = run.jobs[fault.job]
  what = match fault.kind {
    :reversed => "ends before it starts"
    :early(other) => "is ahead of {run.describe(run.jobs[other])}, which it waits for"
    :future => "is dated in the future"
  }

  [run.stage_name(job), job.task_name(), format_length(fault.amount, unit), what]
}

fn wild_row(run: Run, marker: WildMarker, unit: Unit) -> List<Text> {
  date = format_time(marker.at, unit)
  [
    run.plan.stages[marker.stage].name,
    marker.task.name(),
    format_length(marker.distance, unit),
    "{marker.side.name} dated {date} is far from the median, and was left out",
  ]
}

pub fn missing_markers(run: Run, top: Int, unit: Unit) -> Text {
  var gaps = List<(read Job, Text)>()
  for job in run.jobs {
    if job.attempts.last() is some(last) and lack(last, unit) is some(words) {
      gaps.push((job, words))
    }
  }

  // These come last, since they mostly follow from a stage above that died.
  for job in run.jobs {
    if job.attempts.is_empty() { gaps.push((job, "no start and no end")) }
  }

  listing(
    "Missing markers",
    [("stage", :left), ("task", :left), ("last attempt", :left)],
    gaps,
    top,
    ((job, words)) => [run.stage_name(job), job.task_name(), words],
  )
}

fn lack(attempt: Attempt, unit: Unit) -> Text? {
  match attempt {
    :unended(start) => "no end, started {format_time(start, unit)}"
    :unstarted(end) => "no start, ended {format_time(end, unit)}"
    :timed(_) | :reversed(_) => none
  }
}

pub fn skipped_paths(skipped: [Skipped], top: Int) -> Text {
  listing(
    "Not read",
    [("path", :left), ("why", :left)],
    skipped.sorted_by(each => each.reason is :link),
    top,
    each => match each.reason {
      :link => [each.path, "a link, which isn't followed"]
      :unreadable(why) => [each.path, why]
    },
  )
}
