// How long each stage usually took, and which tasks took much longer.
import ./runs { Job, Run }

pub data StageSummary {
  tasks: Size,
  timed: Size,  // The tasks that have a working time.
  median: Size?,
  longest: Size?,
}

pub data Straggler { job: Size, worked: Size, median: Size }

// One summary for each of the plan's stages.
pub fn summarize_stages(run: Run) -> List<StageSummary> {
  List.filled_by(run.plan.stages.size, stage => {
    times =
      run.jobs.filter_map(job => if job.stage == stage { working_time(job) } else { none }).sorted()
    StageSummary {
      tasks: run.jobs.count(job => job.stage == stage),
      timed: times.size,
      // Of two middle values this takes the lower, so that one of two tasks can be a straggler.
      median: times.get((times.size - 1) / 2),
      longest: times.last(),
    }
  })
}

// Those that were furthest over their stage's median come first.
pub fn find(run: Run, stages: [StageSummary]) -> List<Straggler> {
  var found = List<Straggler>()
  for index, job in run.jobs {
    worked = working_time(job) else continue
    median = stages[job.stage].median else panic("a stage with a timed job has a median")
    if is_straggler(worked, median) { found.push(Straggler { job: index, worked, median }) }
  }

  found.sorted_by(straggler => straggler.median - straggler.worked)
}

fn is_straggler(worked: Size, median: Size) -> Bool { 2 * worked > 3 * median }

// The total of a job's timed attempts. It's none unless the last attempt is timed, since a job that
// never finished would pass for a quick one.
fn working_time(job: Job) -> Size? {
  if job.attempts.last() is not some(:timed(_)) { return none }
  job.attempts.filter_map(attempt => attempt.duration()).sum()
}
