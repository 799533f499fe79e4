// Follows the run's last marker back through whatever each job waited for last.
import ./labels { Label, agree }
import ./pattern { are_nested }
import ./runs { Hold, Job, Run, hold_at, hold_at_is_last, is_declared, is_in_scope, is_last_hold }
import ./timing { Time }

// A job on the chain. Its attempts from `first` to `last` are the ones that delayed the finish.
pub data Step {
  job: Size,
  first: Size,
  last: Size,
  is_released: Bool,  // Everything that `first` waited for left an end.
}

data Position { job: Size, attempt: Size }

// When the step's first attempt opened.
spec fn opening_of(run: Run, step: Step) -> Int {
  run.jobs.get(step.job)?.attempts.get(step.first)?.opening() else 0
}

// Of all that the step waited for, nothing closed later than this attempt.
spec fn is_blocker(run: Run, step: Step, job: Int, attempt: Int) -> Bool {
  opening = opening_of(run, step)
  blocker = run.jobs.get(job) else return false
  blocker.is_last_awaited(attempt, opening) and every other, awaited in run.jobs {
    every index, each in awaited.attempts {
      if is_declared(run, step.job, other) and awaited.is_awaited(index, opening) {
        each.closing() <= blocker.attempts[attempt].closing()
      }
    }
  }
}

spec fn has_no_blocker(run: Run, step: Step) -> Bool {
  every other, awaited in run.jobs {
    if is_declared(run, step.job, other) { awaited.attempts.is_empty() }
  }
}

// The attempt that a dependent with this opening waited for left an end.
spec fn has_ended(job: Job, opening: Int) -> Bool {
  any index, attempt in job.attempts {
    job.is_last_awaited(index, opening) and attempt.end() is not none
  }
}

// Each stage that the plan has this job wait for has a task that could have left an end.
spec fn has_awaited_folders(run: Run, waiter: Int) -> Bool {
  job = run.jobs.get(waiter) else return false
  every dependency in run.plan.stages[job.stage].after {
    if run.plan.applies_in(dependency, job.folder) {
      any other, awaited in run.jobs {
        awaited.stage == dependency.stage and is_declared(run, waiter, other)
      }
    }
  }
}

// No link or unreadable folder hides a task that this job would wait for, or a marker of one,
// whether or not the run has that task.
spec fn awaits_nothing_hidden(run: Run, job: Job) -> Bool {
  every path: List<Text> {
    every labels: List<Label> {
      every obstacle in run.obstacles {
        every dependency in run.plan.stages[job.stage].after {
          awaited = run.plan.stages[dependency.stage]
          if awaited.hides(obstacle, path, labels) {
            not is_in_scope(dependency.scope, job, path.first_items(awaited.depth()), labels)
          }
        }
      }
    }
  }
}

// The step names some of its job's attempts. It's released just if each dependency left an end, and
// none may be out of sight.
spec fn is_sound(run: Run, step: Step) -> Bool {
  job = run.jobs.get(step.job) else return false
  step.first <= step.last < job.attempts.size
    and (not step.is_released or awaits_nothing_hidden(run, job))
    and step.is_released
      == (has_awaited_folders(run, step.job)
        and not may_await_hidden(run, job)
        and every other, awaited in run.jobs {
          if is_declared(run, step.job, other) { has_ended(awaited, opening_of(run, step)) }
        })
}

// This is a job's last attempt, and the run has no later marker.
spec fn is_finish(run: Run, job: Int, attempt: Int) -> Bool {
  tried = run.jobs.get(job)?.attempts else return false
  0 <= attempt == tried.size - 1 and every other in run.jobs {
    every each in other.attempts { each.extent().to <= tried[attempt].extent().to }
  }
}

// Returns the chain from its beginning. It's empty if the run has no markers.
pub fn trace_back(run: Run) -> List<Step> {
  // Every link is a declared dependency.
  claim every i in 1..result.size { is_declared(run, result[i].job, result[i - 1].job) }

  // It goes back from the last marker, each time to the dependency that ended last, until there's
  // none.
  claim if result.last() is some(last) {
    is_finish(run, last.job, last.last) and has_no_blocker(run, result[0])
  } else {
    every job in run.jobs { job.attempts.is_empty() }
  }

  claim every i in 1..result.size {
    is_blocker(run, result[i], result[i - 1].job, result[i - 1].last)
  }

  // A wait counts as released just if all that it waited for is in sight, and left an end.
  claim every step in result { is_sound(run, step) }

  var steps = List<Step>(), next = finish(run)
  while next is some(position) {
    invariant if steps.size == 0 {
      next == finish(run)
    } else {
      is_finish(run, steps[steps.size - 1].job, steps[steps.size - 1].last)
        and if next is some(earlier) {
          is_declared(run, steps[0].job, earlier.job)
            and is_blocker(run, steps[0], earlier.job, earlier.attempt)
        } else {
          has_no_blocker(run, steps[0])
        }
    }

    (step, blocker) = step_back(run, position)
    steps.insert(0, step)
    next = blocker
  }

  steps
}

// In a tie, the later stage wins, as it may have waited for the other.
fn finish(run: Run) -> Position? {
  claim if result is some(last) {
    is_finish(run, last.job, last.attempt)
  } else {
    every job in run.jobs { job.attempts.is_empty() }
  }

  end = (try run.extent()).to
  job = try run.jobs.find_max_by(each => (each.extent()?.to == end, each.stage))
  Position { job, attempt: run.jobs[job].attempts.size - 1 }
}

// Returns the step that ends with this attempt, and the attempt of another job that held it up.
fn step_back(run: Run, position: Position) -> (Step, Position?) {
  proved require position.job < run.jobs.size
    and position.attempt < run.jobs[position.job].attempts.size
  claim result.0.job == position.job and result.0.last == position.attempt
  claim is_sound(run, result.0)
  claim if result.1 is some(blocker) {
    is_declared(run, position.job, blocker.job)
      and is_blocker(run, result.0, blocker.job, blocker.attempt)
  } else {
    has_no_blocker(run, result.0)
  }

  job = run.jobs[position.job]
  others = dependencies(run, position.job)
  holds = others.map(other => run.holds(other))
  first = first_delaying_attempt(run, job, holds, position.attempt)
  opening = job.attempts[first].opening()
  prove every i, other in others {
    is_last_hold(run, other, hold_at(holds[i], opening), opening)
  } by {
    hold_at_is_last(run, other, holds[i], opening)
  }

  // A stage whose tasks are gone left no end either.
  has_folders = run.plan.stages[job.stage].after.all(dependency => {
    not run.plan.applies_in(dependency, job.folder)
      or others.any(other => run.jobs[other].stage == dependency.stage)
  })

  is_released = has_folders and not may_await_hidden(run, job) and holds.all(each => {
    hold_at(each, opening) is some(hold)
      and run.jobs[hold.job].attempts[hold.attempt].end() is not none
  })

  step = Step { job: position.job, first, last: position.attempt, is_released }
  (
    step,
    latest_hold(run, holds, opening).map(hold => Position { job: hold.job, attempt: hold.attempt }),
  )
}

// Whether a link or an unreadable folder could hide a task that this job waits for, or a marker of
// one.
fn may_await_hidden(run: Run, job: Job) -> Bool {
  claim result or awaits_nothing_hidden(run, job)

  run.plan.stages[job.stage].after.any(dependency => {
    awaited = run.plan.stages[dependency.stage]
    run.obstacles.any(obstacle => match dependency.scope {
      :nested => awaited.may_hide_behind(obstacle, [])
        and are_nested(job.folder, obstacle.first_items(awaited.depth()))
      :labels => awaited.may_hide_behind(obstacle, job.labels)
      :all => awaited.may_hide_behind(obstacle, [])
    })
  })
}

fn dependencies(run: Run, waiter: Size) -> List<Size> {
  claim every other in result { is_declared(run, waiter, other) }
  claim every other in 0..run.jobs.size {
    if is_declared(run, waiter, other) { result.has(other) }
  }

  job = run.jobs[waiter]
  after = run.plan.stages[job.stage].after
  var found = List<Size>()
  for index, other in run.jobs {
    is_awaited = after.any(dependency => {
      dependency.stage == other.stage and match dependency.scope {
        :nested => are_nested(job.folder, other.folder)
        :labels => agree(job.labels, other.labels)
        :all => true
      }
    })

    if is_awaited { found.push(index) }
  }

  found
}

// A job's earlier attempts delayed its last one, unless they were over before a rerun of one of
// its dependencies was. Then it's that rerun that the job waited for.
fn first_delaying_attempt(run: Run, job: Job, holds: [List<Hold>], last: Size) -> Size {
  claim result <= last

  var first = last
  loop {
    hold = latest_hold(run, holds, job.attempts[first].opening()) else return 0
    first = job.attempts[..first].partition_point(attempt => attempt.opening() < hold.from)
    if first == 0 or job.attempts[first - 1].closing() <= hold.until { return first }
    first -= 1
  }
}

// Of each dependency's holds, the one that lasted longest for an attempt that opened at `opening`.
fn latest_hold(run: Run, holds: [List<Hold>], opening: Time) -> Hold? {
  claim if result is some(latest) {
    (any each in holds { hold_at(each, opening) == latest }) and every each in holds {
      if hold_at(each, opening) is some(hold) { hold.until <= latest.until }
    }
  } else {
    every each in holds { hold_at(each, opening) is none }
  }

  holds
    .filter_map(each => hold_at(each, opening))
    .max_by(hold => (hold.until, run.jobs[hold.job].stage))
}
