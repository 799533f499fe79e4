// Accounts for every millisecond along the chain as working, waiting or unknown.
import ./chain { Step }
import ./runs { Run }
import ./timing { Span, Time }

pub type Kind = working | waiting | unknown

pub table Reason | kind: Kind | words: Str {
  running        | :working   | ""
  queued         | :waiting   | "to start"
  retrying       | :waiting   | "for a retry"
  no_end         | :unknown   | "no end marker"
  no_start       | :unknown   | "no start marker"
  no_release     | :unknown   | "a dependency has no end"
  out_of_order   | :unknown   | "markers out of order"
}

pub data Entry { job: Size, reason: Reason, span: Span }

pub type Ledger { pub readonly span: Span, pub readonly entries: List<Entry> }
  // The entries follow one another through the span, with no gap and no overlap.
  claim every i in 1..@entries.size { @entries[i].span.from == @entries[i - 1].span.to }
  claim (@entries.first()?.span.from else @span.to) == @span.from
  claim (@entries.last()?.span.to else @span.from) == @span.to
  claim time_spent(@entries, :working)
      + time_spent(@entries, :waiting)
      + time_spent(@entries, :unknown)
    == @span.to - @span.from

spec fn time_spent(entries: [Entry], kind: Kind) -> Int {
  entries.sum(entry => if entry.reason.kind == kind { entry.span.to - entry.span.from } else { 0 })
}

pub fn Ledger.total(self, kind: Kind) -> Size {
  claim result == time_spent(@entries, kind)

  @entries.sum(entry => if entry.reason.kind == kind { entry.span.length() } else { 0 })
}

pub proof fn totals_add_up(ledger: Ledger) {
  claim ledger.total(:working) + ledger.total(:waiting) + ledger.total(:unknown)
    == ledger.span.length()
}

// Accounts for the time up to `to`, apart from what's accounted for already.
fn Ledger.extend(edit self, job: Size, reason: Reason, to: Time) {
  if to <= @span.to { return }
  @entries.push(Entry { job, reason, span: Span { from: @span.to, to } })
  @span.to = to
}

// A marker on the chain, with what the time since the marker before it was spent on.
data Mark { at: Time, job: Size, reason: Reason }

// One of the job's attempts has a start and an end that enclose this time.
spec fn is_enclosed(run: Run, job: Int, from: Int, to: Int) -> Bool {
  found = run.jobs.get(job) else return false
  any attempt in found.attempts {
    attempt is :timed(span) and span.from <= from and to <= span.to
  }
}

// Returns none for an empty chain.
pub fn account(run: Run, steps: [Step]) -> Ledger? {
  // Time is only called working if the stage's own start and end enclose it.
  claim if result is some(ledger) {
    every entry in ledger.entries {
      if entry.reason.kind is :working {
        is_enclosed(run, entry.job, entry.span.from, entry.span.to)
      }
    }
  }

  settle(marks_along(run, steps))
}

// The chain's markers in the order that they must have been made, whatever their times say.
fn marks_along(run: Run, steps: [Step]) -> List<Mark> {
  claim every i in 1..result.size {
    if result[i].reason is :running {
      is_enclosed(run, result[i].job, result[i - 1].at, result[i].at)
    }
  }

  var marks = List<Mark>(), unended_job: Size? = none
  for step in steps {
    var wait: Reason = if step.is_released { :queued } else { :no_release }
    for attempt in run.jobs[step.job].attempts[step.first..step.last + 1] {
      at = attempt.opening()
      marks.push(
        if unended_job is some(job) {
          Mark { at, job, reason: :no_end }
        } else {
          Mark {
            at,
            job: step.job,
            reason: if attempt is :unstarted(_) { :no_start } else { wait },
          }
        }
      )

      match attempt {
        :timed(span) => marks.push(Mark { at: span.to, job: step.job, reason: :running })
        :reversed(markers) =>
          marks.push(Mark { at: markers.end, job: step.job, reason: :out_of_order })
        :unended(_) | :unstarted(_) => {}
      }

      unended_job = if attempt is :unended(_) { step.job } else { none }
      wait = :retrying
    }
  }

  marks
}

// Where clocks differ, the marks step back and cover some time twice. That time is counted once, as
// unknown. So a mark's reason only holds up to the earliest of the marks from there on.
fn settle(marks: [Mark]) -> Ledger? {
  claim if result is some(ledger) {
    every entry in ledger.entries { entry.reason is :out_of_order or leads_to_mark(marks, entry) }
  }

  floors = earliest_from_each(marks)
  start = try floors.first()
  var ledger = Ledger { span: Span { from: start, to: start }, entries: [] }
  for index, mark in marks {
    invariant ledger.span.to >= if index == 0 { start } else { marks[index - 1].at }

    ledger.extend(mark.job, mark.reason, floors[index])
    ledger.extend(mark.job, :out_of_order, mark.at)
  }

  ledger
}

spec fn leads_to_mark(marks: [Mark], entry: Entry) -> Bool {
  any i in 1..marks.size {
    marks[i].job == entry.job
      and marks[i].reason == entry.reason
      and marks[i - 1].at <= entry.span.from
      and entry.span.to <= marks[i].at
  }
}

fn earliest_from_each(marks: [Mark]) -> List<Time> {
  claim result.size == marks.size and every i in 0..marks.size { result[i] <= marks[i].at }

  var floors = marks.map(mark => mark.at)
  for index in reverse 1..floors.size { floors[index - 1] = min(floors[index - 1], floors[index]) }
  floors
}
