// Finds the orderings that one true clock couldn't have produced.
import ./holds { Hold, holds_of, is_hold_of, leader_on, leaders }
import ./plan { Dependency }
import ./runs { Run, Task, is_declared, same_part_is_declared }

pub type FaultKind =
  | reversed                 // An attempt ends before it starts.
  | early(dependency: Size)  // An attempt opens before a job that it waits for has closed.
  | future                   // A marker is later than the survey itself.

pub data Fault { job: Size, kind: FaultKind, amount: Size }

// One of the job's attempts opened this long before one of the other's closed. If it has no start,
// the other had no earlier end, so that wasn't a rerun.
spec fn is_ahead(run: Run, job: Int, other: Int, amount: Int) -> Bool {
  tried = run.jobs.get(job)?.attempts else return false
  awaited = run.jobs.get(other)?.attempts else return false
  any waiter in tried {
    (any attempt in awaited { attempt.closing() == waiter.opening() + amount })
      and (waiter.start() is not none or every attempt in awaited {
        if attempt.end() is some(end) { waiter.opening() + amount <= end }
      })
  }
}

// The largest come first.
pub fn faults(run: Run, now: Moment) -> List<Fault> {
  // A job is only said to be ahead of one that the plan has it wait for.
  claim every fault in result {
    if fault.kind is :early(other) { is_declared(run, fault.job, other) }
  }

  // An attempt with no start is never said to be ahead of a rerun.
  claim every fault in result {
    if fault.kind is :early(other) { is_ahead(run, fault.job, other, fault.amount) }
  }

  var found = List<Fault>()
  for index, job in run.jobs {
    for attempt in job.attempts {
      :reversed(markers) = attempt else continue
      found.push(Fault { job: index, kind: :reversed, amount: markers.start - markers.end })
    }

    if job.extent() is some(extent) and extent.to > now.ms() {
      found.push(Fault { job: index, kind: :future, amount: extent.to - now.ms() })
    }
  }

  for index, stage in run.plan.stages {
    for dependency in stage.after { found.append(early_attempts(run, index, dependency)) }
  }

  found.sorted_by(fault => -fault.amount)
}

// When thousands of jobs each wait for thousands, there are too many pairs to compare. So the holds
// are grouped by the part of the task that a dependent has to share.
fn early_attempts(run: Run, stage: Size, dependency: Dependency) -> List<Fault> {
  proved require stage < run.plan.stages.size and run.plan.stages[stage].after.has(dependency)
  claim every fault in result {
    fault.kind is :early(other)
      and is_declared(run, fault.job, other)
      and is_ahead(run, fault.job, other, fault.amount)
  }

  groups = leaders_by_part(run, stage, dependency)
  var found = List<Fault>()
  for index, job in run.jobs {
    if job.stage != stage { continue }
    leading = groups.get(run.shared_part(stage, dependency, job)) else continue
    for attempt in job.attempts {
      opening = attempt.opening()
      hold = leader_on(leading, attempt) else continue
      if hold.until > opening {
        proof same_part_is_declared(run, dependency, index, hold.job)
        found.push(Fault { job: index, kind: :early(hold.job), amount: hold.until - opening })
      }
    }
  }

  found
}

// The awaited stage's holds, ranked by how long they last. One order serves for all waiters. Those
// with no start can only be ahead of a first end, and first ends lead in either order.
fn leaders_by_part(run: Run, stage: Size, dependency: Dependency) -> Map<Task, List<Hold>> {
  claim are_grouped(run, stage, dependency, result)

  var groups = Map<Task, List<Hold>>()
  for index, job in run.jobs {
    invariant are_grouped(run, stage, dependency, groups)

    if job.stage != dependency.stage or job.attempts.is_empty() { continue }
    groups.get_or_insert(run.shared_part(stage, dependency, job), []).append(holds_of(run, index))
  }

  for _, edit group in groups {
    group = leaders(group, has_start: true, rank: hold => hold.until)
  }

  groups
}

// Each group has only holds of the awaited stage, from tasks whose shared part is the group's key.
spec fn are_grouped(
  run: Run,
  stage: Size,
  dependency: Dependency,
  groups: Map<Task, List<Hold>>,
) -> Bool {
  every key, group in groups {
    every hold in group {
      run.jobs.get(hold.job) is some(job)
        and job.stage == dependency.stage
        and is_hold_of(job, hold)
        and key == run.shared_part(stage, dependency, job)
    }
  }
}
