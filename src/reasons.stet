// What time on the chain can be spent on, and the one rule for whether a gap is waiting or unknown.
import ./chain { Step }
import ./coverage { Coverage }
import ./hidden { awaits_nothing_hidden, is_in_sight }
import ./runs { Run, is_declared }
import ./timing { Time }

pub type Kind = working | waiting | unknown

pub table Reason | kind: Kind | words: Str {
  running        | :working   | ""
  queued         | :waiting   | "to start"
  retrying       | :waiting   | "for a retry"
  no_end         | :unknown   | "no end marker"
  no_start       | :unknown   | "no start marker"
  no_release     | :unknown   | "a dependency has no end"
  awaited_hidden | :unknown   | "a dependency has no end"
  own_hidden     | :unknown   | "a marker may be hidden"
  unseen_rerun   | :unknown   | "a dependency has no start"
  out_of_order   | :unknown   | "markers out of order"
}

// The time from the latest of the chain's markers so far to the opening of its next attempt.
pub data Gap {
  from: Time,
  to: Time,
  follows_end: Bool,     // The attempt before it left an end.
  leads_to_start: Bool,  // The attempt after it left a start.
  is_retry: Bool,        // Both attempts are in the same step.
}

// What the run leaves open about all of one step's waits.
pub type Doubts {
  is_released: Bool,
  is_own_hidden: Bool,      // One of the job's own markers could be hidden.
  is_awaited_hidden: Bool,  // A task that it waits for could be hidden, or a marker of one.
  reruns: Coverage,         // When those tasks' reruns with no start may have run.
}

// The first reason that applies wins. Only markers that are out of order come before all of these,
// as the ledger takes the time that they disagree about out of the gap.
pub fn Doubts.reason_for(self, gap: Gap) -> Reason {
  claim result is not :running

  if not gap.follows_end { return :no_end }
  if not gap.leads_to_start { return :no_start }
  if gap.is_retry {
    if @is_own_hidden { return :own_hidden }
    if @is_awaited_hidden { return :awaited_hidden }
  } else {
    if not @is_released { return :no_release }
    if @is_awaited_hidden { return :awaited_hidden }
    if @is_own_hidden { return :own_hidden }
  }

  if @reruns.reaches_into(gap.from, gap.to) { return :unseen_rerun }
  if gap.is_retry { :retrying } else { :queued }
}

pub fn Doubts.new(run: Run, step: Step) -> Doubts {
  claim every gap: Gap {
    if result.reason_for(gap).kind is :waiting {
      gap.follows_end
        and gap.leads_to_start
        and (gap.is_retry or step.is_released)
        and is_sure_wait(run, step.job, gap.from, gap.to)
    }
  }

  reruns = run.dependencies(step.job).flat_map(other => run.jobs[other].unstarted_reruns())
  Doubts {
    is_released: step.is_released,
    is_own_hidden: hidden.may_hide_marker_of(run, step.job),
    is_awaited_hidden: hidden.may_await_hidden(run, step.job),
    reruns: Coverage.new(reruns),
  }
}

// No unseen work, of the job's own or of a task that it waits for, can have run in this time.
pub spec fn is_sure_wait(run: Run, job: Int, from: Int, to: Int) -> Bool {
  is_in_sight(run, job)
    and awaits_nothing_hidden(run, job)
    and is_clear_of_reruns(run, job, from, to)
}

// Nothing that the job waits for has a rerun with no start that may have run in this time, which it
// may have done ever since its attempt before was over.
pub spec fn is_clear_of_reruns(run: Run, job: Int, from: Int, to: Int) -> Bool {
  every other, awaited in run.jobs {
    every index in 1..awaited.attempts.size {
      if is_declared(run, job, other) and awaited.attempts[index] is :unstarted(end) {
        min(end, to) <= max(awaited.attempts[index - 1].extent().to, from)
      }
    }
  }
}
