// Which of a job's attempts a dependent had to wait for. The claims go by `is_awaited`, and the
// code gives each attempt a hold that can be tried on any dependent.
import time
import ./attempts { Attempt }
import ./runs { Job, Run }
import ./timing { Time }

// This attempt has the job's first end. If the job has no end, its first attempt stands in.
spec fn ends_first(job: Job, index: Int) -> Bool {
  attempt = job.attempts.get(index) else return false
  end = attempt.end() else return index == 0 and every each in job.attempts { each.end() is none }
  every other, each in job.attempts {
    if each.end() is some(at) { end < at or end == at and index <= other }
  }
}

// The waiter had to wait for this attempt. It's the first that ended, one that was over when the
// waiter opened, or a rerun that was under way at its start. One that began before the first end is
// no rerun.
pub spec fn is_awaited(job: Job, index: Int, waiter: Attempt) -> Bool {
  attempt = job.attempts.get(index) else return false
  is_rerun = any each in job.attempts { each.end() is some(end) and end <= attempt.opening() }
  ends_first(job, index)
    or attempt.closing() <= waiter.opening()
    or is_rerun and waiter.start() is some(start) and attempt.opening() < start
}

// Which dependents an attempt held up.
pub type Reach =
  | all                // It has the job's first end, or stands in for that.
  | after_start(Time)  // It's a rerun that began then, and holds those that started later.
  | once_over          // It holds those that opened once it was over.

// What one of a job's attempts, which closed at `until`, meant for the job's dependents.
pub data Hold { job: Size, attempt: Size, reach: Reach, until: Time }

// A waiter with no start may have begun before any rerun, so it's only taken to have waited for one
// that was over by its own end.
pub fn Hold.applies_to(self, waiter: Attempt) -> Bool {
  match (@reach, waiter.start()) {
    (:all, _) => true
    (:after_start(began), some(start)) => began < start
    else => @until <= waiter.opening()
  }
}

pub spec fn is_hold_of(job: Job, hold: Hold) -> Bool {
  job.attempts.get(hold.attempt)?.closing() == hold.until and every waiter: Attempt {
    hold.applies_to(waiter) == is_awaited(job, hold.attempt, waiter)
  }
}

// One hold for each of the job's attempts.
pub fn holds_of(run: Run, job: Size) -> List<Hold> {
  claim result.size == run.jobs[job].attempts.size
  claim result.is_empty() or any hold in result { hold.reach is :all }
  claim every index, hold in result {
    hold.job == job and hold.attempt == index and is_hold_of(run.jobs[job], hold)
  }

  tried = run.jobs[job].attempts
  first = tried.find_min_by(attempt => (attempt.end() is none, attempt.closing())) else return []
  List.filled_by(tried.size, attempt => {
    (opening, until) = (tried[attempt].opening(), tried[attempt].closing())
    reach: Reach = if attempt == first {
      :all
    } else if tried[first].closing() <= opening < until {
      :after_start(opening)
    } else {
      :once_over
    }

    Hold { job, attempt, reach, until }
  })
}

// The last attempt that the waiter waited for left an end.
pub spec fn has_ended(job: Job, waiter: Attempt) -> Bool {
  any index, attempt in job.attempts {
    attempt.end() is not none
      and is_awaited(job, index, waiter)
      and every later in index + 1..job.attempts.size { not is_awaited(job, later, waiter) }
  }
}

// Whether the job is known to have let the waiter go.
pub fn has_released(run: Run, job: Size, waiter: Attempt) -> Bool {
  claim result == has_ended(run.jobs[job], waiter)

  last = holds_of(run, job).find_last_where(hold => hold.applies_to(waiter)) else return false
  run.jobs[job].attempts[last].end() is not none
}

// This is one of the job's awaited attempts, and none of them closed later. It's none if there's
// none.
pub spec fn is_longest_hold(run: Run, job: Int, found: Hold?, waiter: Attempt) -> Bool {
  awaited = run.jobs.get(job) else return false
  hold = found else return awaited.attempts.is_empty()
  hold.job == job
    and is_awaited(awaited, hold.attempt, waiter)
    and awaited.attempts[hold.attempt].closing() == hold.until
    and every index, attempt in awaited.attempts {
      if is_awaited(awaited, index, waiter) { attempt.closing() <= hold.until }
    }
}

pub fn longest_hold(run: Run, job: Size, waiter: Attempt) -> Hold? {
  claim is_longest_hold(run, job, result, waiter)

  holds_of(run, job).max_by(hold => (hold.applies_to(waiter), hold.until, hold.attempt))
}

// The earliest opening that this applies to, among waiters that have a start or those that don't.
fn Hold.threshold(self, has_start: Bool) -> Int {
  claim every waiter: Attempt {
    if waiter.has_start() == has_start { @applies_to(waiter) == (result <= waiter.opening()) }
  }

  match @reach {
    :all => time.min_millis
    :after_start(began) if has_start => began + 1  // Times are in whole milliseconds.
    else => @until
  }
}

// Thousands of waiters may each face thousands of holds, so this prepares them for `leader_on`. It
// puts them in the order in which they begin to apply, to waiters that have a start or to those
// that don't, and keeps the ones that outrank all before them.
pub fn leaders<K: Ordered>(
  take holds: List<Hold>,
  has_start: Bool,
  rank: fn(Hold) -> K,
) -> List<Hold> {
  claim every hold in result { (old holds).has(hold) }

  if holds.size <= 1 { return holds }  // Most tasks have one attempt, and need no new list.
  holds.sort_by_int(hold => hold.threshold(has_start))
  var kept = List<Hold>()
  for hold in holds {
    if kept.last() is some(leader) and rank(hold) <= rank(leader) { continue }
    kept.push(hold)
  }

  kept
}

// Of the leaders that apply to the waiter, the one with the highest rank.
pub fn leader_on(leading: [Hold], waiter: Attempt) -> Hold? {
  leading[..leading.partition_point(hold => hold.applies_to(waiter))].last()
}
