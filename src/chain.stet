// Follows the run's last marker back through whatever each job waited for last.
import ./pattern { are_nested }
import ./runs { Hold, Job, Run, hold_at, is_declared }
import ./timing { Time }

// A job on the chain. Its attempts from `first` to `last` are the ones that delayed the finish.
pub data Step {
  job: Size,
  first: Size,
  last: Size,
  is_released: Bool,  // Everything that `first` waited for left an end.
}

data Position { job: Size, attempt: Size }

// Returns the chain from its beginning. It's empty if the run has no markers.
pub fn trace_back(run: Run) -> List<Step> {
  // Every link is a declared dependency.
  claim every i in 1..result.size { is_declared(run, result[i].job, result[i - 1].job) }

  var steps = List<Step>(), next = finish(run)
  while next is some(position) {
    invariant if next is some(earlier) and steps.size > 0 {
      is_declared(run, steps[0].job, earlier.job)
    }

    (step, blocker) = step_back(run, position)
    steps.insert(0, step)
    next = blocker
  }

  steps
}

// In a tie, the later stage wins, as it may have waited for the other.
fn finish(run: Run) -> Position? {
  end = (try run.extent()).to
  job = try run.jobs.find_max_by(each => (each.extent()?.to == end, each.stage))
  Position { job, attempt: run.jobs[job].attempts.size - 1 }
}

// Returns the step that ends with this attempt, and the attempt of another job that held it up.
fn step_back(run: Run, position: Position) -> (Step, Position?) {
  claim result.0.job == position.job
  claim if result.1 is some(blocker) { is_declared(run, position.job, blocker.job) }

  job = run.jobs[position.job]
  holds = dependencies(run, position.job).map(other => run.holds(other))
  first = first_delaying_attempt(run, job, holds, position.attempt)
  opening = job.attempts[first].opening()
  is_released = holds.all(each => {
    hold_at(each, opening) is some(hold)
      and run.jobs[hold.job].attempts[hold.attempt].end() is not none
  })

  step = Step { job: position.job, first, last: position.attempt, is_released }
  (
    step,
    latest_hold(run, holds, opening).map(hold => Position { job: hold.job, attempt: hold.attempt }),
  )
}

fn dependencies(run: Run, waiter: Size) -> List<Size> {
  claim every other in result { is_declared(run, waiter, other) }
  claim every other in 0..run.jobs.size {
    if is_declared(run, waiter, other) { result.has(other) }
  }

  job = run.jobs[waiter]
  after = run.plan.stages[job.stage].after
  var found = List<Size>()
  for index, other in run.jobs {
    is_awaited = after.any(dependency => {
      dependency.stage == other.stage
        and (dependency.scope is :all or are_nested(job.folder, other.folder))
    })

    if is_awaited { found.push(index) }
  }

  found
}

// A job's earlier attempts delayed its last one, unless they were over before a rerun of one of
// its dependencies was. Then it's that rerun that the job waited for.
fn first_delaying_attempt(run: Run, job: Job, holds: [List<Hold>], last: Size) -> Size {
  var first = last
  loop {
    hold = latest_hold(run, holds, job.attempts[first].opening()) else return 0
    first = job.attempts[..first].partition_point(attempt => attempt.opening() < hold.from)
    if first == 0 or job.attempts[first - 1].closing() <= hold.until { return first }
    first -= 1
  }
}

// Of each dependency's holds, the one that lasted longest for an attempt that opened at `opening`.
fn latest_hold(run: Run, holds: [List<Hold>], opening: Time) -> Hold? {
  holds
    .filter_map(each => hold_at(each, opening))
    .max_by(hold => (hold.until, run.jobs[hold.job].stage))
}
