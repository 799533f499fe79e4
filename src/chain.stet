// Follows the run's last marker back through whatever each job waited for last.
import ./attempts { Attempt }
import ./holds {
  Hold, has_ended, has_released, holds_of, is_awaited, is_longest_hold, leader_on, leaders,
  longest_hold,
}
import ./runs { Job, Run, is_declared }
import ./timing { Time }

// A job on the chain. Its attempts from `first` to `last` are the ones that delayed the finish.
pub data Step {
  job: Size,
  first: Size,
  last: Size,
  until: Time,        // The end that the next step waited for, or else the run's last marker.
  is_released: Bool,  // Each stage that `first` waited for has tasks, and they all left an end.
}

data Position { job: Size, attempt: Size, until: Time }

// The step's first attempt, which is the one that waited for other jobs.
spec fn waiter_of(run: Run, step: Step) -> Attempt? {
  run.jobs.get(step.job)?.attempts.get(step.first)
}

// The step waited for this attempt, which closed at `until`, and for nothing that closed later.
spec fn is_blocker(run: Run, step: Step, job: Int, attempt: Int, until: Int) -> Bool {
  waiter = waiter_of(run, step) else return false
  blocker = run.jobs.get(job) else return false
  is_awaited(blocker, attempt, waiter)
    and blocker.attempts[attempt].closing() == until
    and every other, awaited in run.jobs {
      every index, each in awaited.attempts {
        if is_declared(run, step.job, other) and is_awaited(awaited, index, waiter) {
          each.closing() <= until
        }
      }
    }
}

spec fn has_no_blocker(run: Run, step: Step) -> Bool {
  every other, awaited in run.jobs {
    if is_declared(run, step.job, other) { awaited.attempts.is_empty() }
  }
}

// Each stage that the plan has this job wait for has a task that could have left an end.
spec fn has_awaited_folders(run: Run, waiter: Int) -> Bool {
  job = run.jobs.get(waiter) else return false
  every dependency in run.plan.stages[job.stage].after {
    if run.plan.applies_in(dependency, job.folder) {
      any other, awaited in run.jobs {
        awaited.stage == dependency.stage and is_declared(run, waiter, other)
      }
    }
  }
}

// The step names some of its job's attempts. It's released just if each dependency left an end.
spec fn is_sound(run: Run, step: Step) -> Bool {
  job = run.jobs.get(step.job) else return false
  step.first <= step.last < job.attempts.size
    and step.is_released
      == (has_awaited_folders(run, step.job) and every other, awaited in run.jobs {
        if is_declared(run, step.job, other) { has_ended(awaited, job.attempts[step.first]) }
      })
}

// This attempt has a marker at `until`, and the run has no later one.
spec fn is_finish(run: Run, job: Int, attempt: Int, until: Int) -> Bool {
  last = run.jobs.get(job)?.attempts.get(attempt) else return false
  last.extent().to == until and every other in run.jobs {
    every each in other.attempts { each.extent().to <= until }
  }
}

// Returns the chain from its beginning. It's empty if the run has no markers.
pub fn trace_back(run: Run) -> List<Step> {
  // Every link is a declared dependency.
  claim every i in 1..result.size { is_declared(run, result[i].job, result[i - 1].job) }

  // It goes back from the last marker, each time to the dependency that ended last, until there's
  // none.
  claim if result.last() is some(last) {
    is_finish(run, last.job, last.last, last.until) and has_no_blocker(run, result[0])
  } else {
    every job in run.jobs { job.attempts.is_empty() }
  }

  claim every i in 1..result.size {
    is_blocker(run, result[i], result[i - 1].job, result[i - 1].last, result[i - 1].until)
  }

  // A wait counts as released just if all that it waited for is there, and left an end.
  claim every step in result { is_sound(run, step) }

  var steps = List<Step>(), next = finish(run)
  while next is some(position) {
    invariant if steps.size == 0 {
      next == finish(run)
    } else {
      steps.last() is some(last)
        and is_finish(run, last.job, last.last, last.until)
        and if next is some(earlier) {
          is_declared(run, steps[0].job, earlier.job)
            and is_blocker(run, steps[0], earlier.job, earlier.attempt, earlier.until)
        } else {
          has_no_blocker(run, steps[0])
        }
    }

    (step, blocker) = step_back(run, position)
    steps.insert(0, step)
    next = blocker
  }

  steps
}

// In a tie, the later stage wins, as it may have waited for the other.
fn finish(run: Run) -> Position? {
  claim if result is some(last) {
    is_finish(run, last.job, last.attempt, last.until)
  } else {
    every job in run.jobs { job.attempts.is_empty() }
  }

  end = (try run.extent()).to
  job = try run.jobs.find_max_by(each => (each.extent()?.to == end, each.stage))
  attempt = try run.jobs[job].attempts.find_last_where(each => each.extent().to == end)
  Position { job, attempt, until: end }
}

// Returns the step that ends with this attempt, and the attempt of another job that held it up.
fn step_back(run: Run, position: Position) -> (Step, Position?) {
  proved require position.job < run.jobs.size
    and position.attempt < run.jobs[position.job].attempts.size
  claim result.0.job == position.job and result.0.last == position.attempt
  claim result.0.until == position.until
  claim is_sound(run, result.0)
  claim if result.1 is some(blocker) {
    is_declared(run, position.job, blocker.job)
      and is_blocker(run, result.0, blocker.job, blocker.attempt, blocker.until)
  } else {
    has_no_blocker(run, result.0)
  }

  job = run.jobs[position.job]
  others = run.dependencies(position.job)
  first = first_delaying_attempt(run, job, others, position.attempt)
  waiter = job.attempts[first]

  // A stage whose tasks are gone left no end either.
  has_folders = run.plan.stages[job.stage].after.all(dependency => {
    not run.plan.applies_in(dependency, job.folder)
      or others.any(other => run.jobs[other].stage == dependency.stage)
  })

  is_released = has_folders and others.all(other => has_released(run, other, waiter))

  latest = blocker_among(run, others, waiter)
  (
    Step { job: position.job, first, last: position.attempt, until: position.until, is_released },
    latest.map(hold => Position { job: hold.job, attempt: hold.attempt, until: hold.until }),
  )
}

// Of these jobs' holds on the waiter, the one that lasted longest.
fn blocker_among(run: Run, others: [Size], waiter: Attempt) -> Hold? {
  claim if result is some(latest) {
    others.has(latest.job) and is_longest_hold(run, latest.job, latest, waiter)
  }

  claim every other in others {
    every index, attempt in run.jobs[other].attempts {
      result is some(latest)
        and if is_awaited(run.jobs[other], index, waiter) { attempt.closing() <= latest.until }
    }
  }

  others.filter_map(other => longest_hold(run, other, waiter)).max_by(hold => rank(run, hold))
}

// The hold that lasted longest wins. A tie goes to the later stage, its first task and that task's
// last attempt.
fn rank(run: Run, hold: Hold) -> (Time, Size, Int, Size) {
  (hold.until, run.jobs[hold.job].stage, -hold.job, hold.attempt)
}

// A job's earlier attempts delayed its last one, unless they were all over before a rerun of one of
// its dependencies was. Then it's that rerun that the job waited for.
fn first_delaying_attempt(run: Run, job: Job, others: [Size], last: Size) -> Size {
  claim result <= last

  if last == 0 { return 0 }

  // A rerun holds a retry that has a start once it's under way, but one with no start only once
  // it's over. So the holds lead in a different order for each, and the second is seldom needed.
  on_started = leaders_among(run, others, has_start: true)
  on_unstarted: List<Hold> = if job.attempts.all(attempt => attempt.has_start()) {
    []
  } else {
    leaders_among(run, others, has_start: false)
  }

  all_over = latest_closings(job.attempts[..last])
  for first in reverse 1..=last {
    retry = job.attempts[first]
    leading = if retry.has_start() { on_started[..] } else { on_unstarted[..] }
    blocker = leader_on(leading, retry) else return 0
    is_new = not blocker.applies_to(job.attempts[first - 1])
    if is_new and all_over[first - 1] <= blocker.until { return first }
  }

  0
}

fn leaders_among(run: Run, others: [Size], has_start: Bool) -> List<Hold> {
  leaders(others.flat_map(other => holds_of(run, other)), has_start, hold => rank(run, hold))
}

// For each attempt, when it and all those before it were over. Tries may overlap, so that can be
// later than its own closing.
fn latest_closings(attempts: [Attempt]) -> List<Time> {
  var times = attempts.map(attempt => attempt.closing())
  for index in 1..times.size { times[index] = max(times[index], times[index - 1]) }
  times
}
