// Accounts for every millisecond along the chain as working, waiting or unknown.
part proofs/ledger

import ./attempts { Attempt }
import ./chain { Step }
import ./hidden { awaits_nothing_hidden, is_in_sight }
import ./reasons { Doubts, Gap, Kind, Reason, is_clear_of_reruns, is_sure_wait }
import ./runs { Run }
import ./timing { Span, Time, earliest_from_each }

pub data Entry { job: Size, reason: Reason, span: Span }

pub type Ledger { pub readonly span: Span, pub readonly entries: List<Entry> }
  // The entries follow one another through the span, with no gap and no overlap.
  claim every i in 1..@entries.size { @entries[i].span.from == @entries[i - 1].span.to }
  claim (@entries.first()?.span.from else @span.to) == @span.from
  claim (@entries.last()?.span.to else @span.from) == @span.to
  claim time_spent(@entries, :working)
      + time_spent(@entries, :waiting)
      + time_spent(@entries, :unknown)
    == @span.to - @span.from

spec fn time_spent(entries: [Entry], kind: Kind) -> Int {
  entries.sum(entry => if entry.reason.kind == kind { entry.span.to - entry.span.from } else { 0 })
}

pub fn Ledger.total(self, kind: Kind) -> Size {
  claim result == time_spent(@entries, kind)
  claim never panics

  var total = 0
  for done, entry in @entries {
    invariant 0 <= total <= (@entries.get(done)?.span.from else @span.to) - @span.from

    if entry.reason.kind == kind { total += entry.span.length() }
  }

  total
}

pub proof fn totals_add_up(ledger: Ledger) {
  claim ledger.total(:working) + ledger.total(:waiting) + ledger.total(:unknown)
    == ledger.span.length()
}

// Accounts for the time up to `to`, apart from what's accounted for already.
fn Ledger.extend(edit self, job: Size, reason: Reason, to: Time) {
  if to <= @span.to { return }
  @entries.push(Entry { job, reason, span: Span { from: @span.to, to } })
  @span.to = to
}

// A marker on the chain, with what the time since the marker before it was spent on.
// `next_step` is the position of the first mark after those of its own step.
data Mark { at: Time, job: Size, reason: Reason, next_step: Size }

// One of the job's attempts has a start and an end that enclose this time.
spec fn is_enclosed(run: Run, job: Int, from: Int, to: Int) -> Bool {
  found = run.jobs.get(job) else return false
  any attempt in found.attempts {
    attempt is :timed(span) and span.from <= from and to <= span.to
  }
}

// One of the chain's attempts, which is off the chain after `until`. `is_cleared` says that nothing
// it waited for is missing an end.
spec data Leg { attempt: Attempt, until: Int, is_cleared: Bool }

spec fn Leg.closing(self) -> Int { min(@attempt.closing(), @until) }

spec fn Leg.earliest(self) -> Int { min(@attempt.opening(), @closing()) }

spec fn Leg.latest(self) -> Int { max(@attempt.opening(), @closing()) }

// The attempts that the steps name, in the chain's order.
spec fn legs_along(run: Run, steps: [Step]) -> [Leg] {
  step = steps.last() else return []
  legs_along(run, steps[..steps.size - 1]) + legs_of(run, step)
}

spec fn legs_of(run: Run, step: Step) -> [Leg] {
  job = run.jobs.get(step.job) else return []
  if not (step.first <= step.last + 1 <= job.attempts.size) { return [] }
  range_list(step.first, step.last + 1).map(index => Leg {
    attempt: job.attempts[index],
    until: step.until,
    is_cleared: step.is_released or index > step.first,
  })
}

// This is the time from the earliest of the legs' markers to the latest.
spec fn is_extent_of(legs: [Leg], span: Span) -> Bool {
  (every leg in legs { span.from <= leg.earliest() and leg.latest() <= span.to })
    and (any leg in legs { leg.earliest() == span.from })
    and (any leg in legs { leg.latest() == span.to })
}

// This time lies between one leg's end and the start of the leg `next`, which was free to start.
// All the legs before that one were over, and none of the others had begun.
spec fn is_gap(legs: [Leg], next: Int, span: Span) -> Bool {
  1 <= next < legs.size
    and legs[next - 1].attempt.end() is not none
    and legs[next].attempt.start() is not none
    and legs[next].is_cleared
    and (every i in 0..next { legs[i].latest() <= span.from })
    and (every i in next..legs.size { span.to <= legs[i].earliest() })
}

// Returns none for an empty chain.
pub fn account(run: Run, steps: [Step]) -> Ledger? {
  spec legs = legs_along(run, steps)

  // The span goes from the earliest of the chain's own markers to the latest.
  claim if result is some(ledger) { is_extent_of(legs, ledger.span) } else { legs.size == 0 }

  // Time is only called working if the stage's own start and end enclose it.
  claim if result is some(ledger) {
    every entry in ledger.entries {
      if entry.reason.kind is :working {
        is_enclosed(run, entry.job, entry.span.from, entry.span.to)
      }
    }
  }

  // Time is only called waiting if none of the chain's attempts was running.
  claim if result is some(ledger) {
    every entry in ledger.entries {
      if entry.reason.kind is :waiting {
        any next in 1..legs.size { is_gap(legs, next, entry.span) }
      }
    }
  }

  // Nor is it if one of that job's own markers could be hidden.
  claim if result is some(ledger) {
    every entry in ledger.entries {
      if entry.reason.kind is :waiting { is_in_sight(run, entry.job) }
    }
  }

  // Nor if a task that it waits for could be, or a marker of one.
  claim if result is some(ledger) {
    every entry in ledger.entries {
      if entry.reason.kind is :waiting { awaits_nothing_hidden(run, entry.job) }
    }
  }

  // Nor if a dependency's rerun with no start may have run then.
  claim if result is some(ledger) {
    every entry in ledger.entries {
      if entry.reason.kind is :waiting {
        is_clear_of_reruns(run, entry.job, entry.span.from, entry.span.to)
      }
    }
  }

  marks = marks_along(run, steps)
  accounts = settle(marks)
  if accounts is some(ledger) {
    proof marks_speak_for_legs(marks, legs, ledger)
    proof waits_stay_sure(run, marks, ledger)
  }

  accounts
}

// The chain's markers, an attempt at a time, whatever their times say. An attempt's only marker
// comes twice, with no time between. One that outlasts its step closes with that step.
fn marks_along(run: Run, steps: [Step]) -> List<Mark> {
  claim are_marks_of(result, legs_along(run, steps))
  claim every i in 1..result.size {
    if result[i].reason is :running {
      is_enclosed(run, result[i].job, result[i - 1].at, result[i].at)
    }
  }

  claim are_waits_sure(run, result)

  var marks = List<Mark>(), latest: Time? = none, unended_job: Size? = none
  spec var legs: [Leg] = []
  for done, step in steps {
    invariant legs == legs_along(run, steps[..done]) and are_marks_of(marks, legs)
    invariant are_waits_sure(run, marks) and is_time_of_mark(marks, latest)
    invariant unended_job is not none
      or legs.size == 0
      or legs[legs.size - 1].attempt.end() is not none

    doubts = Doubts.new(run, step)
    tried = run.jobs[step.job].attempts[step.first..step.last + 1]
    next_step = marks.size + 2 * tried.size
    for index, attempt in tried {
      invariant are_marks_of(marks, legs)
      invariant are_waits_sure(run, marks) and is_time_of_mark(marks, latest)

      (opening, closing) = (attempt.opening(), min(attempt.closing(), step.until))
      gap = Gap {
        from: latest else opening,
        to: opening,
        follows_end: unended_job is none,
        leads_to_start: attempt.has_start(),
        is_retry: index > 0,
      }

      // The time after an attempt with no end is listed under that attempt's job.
      job = unended_job else step.job
      marks.push(Mark { at: opening, job, reason: doubts.reason_for(gap), next_step })
      marks.push(Mark {
        at: closing,
        job: step.job,
        reason: if attempt is :timed(_) { :running } else { :out_of_order },
        next_step,
      })

      spec legs = legs + [legs_of(run, step)[index]]
      latest = max(gap.from, max(opening, closing))
      unended_job = if attempt is :unended(_) { step.job } else { none }
    }
  }

  marks
}

// Where clocks differ, the marks step back and cover some time twice. That time is counted once, as
// unknown. So a mark's reason only holds up to the earliest of the marks from there on. But a
// job's own attempts may overlap, so only the marks of later steps cut its work short.
fn settle(marks: [Mark]) -> Ledger? {
  proved require marks.is_empty() or marks[0].reason is not :running
  claim if result is some(ledger) { is_range_of(marks, ledger.span) } else { marks.is_empty() }
  claim if result is some(ledger) {
    every entry in ledger.entries { entry.reason is :out_of_order or leads_to_mark(marks, entry) }
  }

  floors = earliest_from_each(marks.map(mark => mark.at))
  start = try floors.first()
  var ledger = Ledger { span: Span { from: start, to: start }, entries: [] }
  for index, mark in marks {
    invariant ledger.span.from == start and every i in 0..index { marks[i].at <= ledger.span.to }

    rivals = if mark.reason is :running { mark.next_step } else { index }
    ledger.extend(mark.job, mark.reason, min(mark.at, floors.get(rivals) else mark.at))
    ledger.extend(mark.job, :out_of_order, mark.at)
  }

  ledger
}
