// How the ledger's claims about marks carry over to the attempts that the marks came from.
part of ledger

// Each leg has two marks, and time is only spent waiting before the first of them.
spec fn are_marks_of(marks: [Mark], legs: [Leg]) -> Bool {
  marks.size == 2 * legs.size and every i, leg in legs {
    marks[2 * i].at == leg.attempt.opening()
      and marks[2 * i + 1].at == leg.closing()
      and marks[2 * i].reason is not :running
      and marks[2 * i + 1].reason.kind is not :waiting
      and if marks[2 * i].reason.kind is :waiting {
        leg.is_cleared
          and leg.attempt.start() is not none
          and (i == 0 or legs[i - 1].attempt.end() is not none)
      }
  }
}

spec fn are_waiters_in_sight(run: Run, marks: [Mark]) -> Bool {
  every mark in marks {
    if mark.reason.kind is :waiting { is_in_sight(run, mark.job) }
  }
}

spec fn is_range_of(marks: [Mark], span: Span) -> Bool {
  (every mark in marks { span.from <= mark.at <= span.to })
    and (any mark in marks { mark.at == span.from })
    and (any mark in marks { mark.at == span.to })
}

spec fn leads_to_mark(marks: [Mark], entry: Entry) -> Bool {
  any i in 1..marks.size {
    marks[i].job == entry.job
      and marks[i].reason == entry.reason
      and if entry.reason is :running {
        marks[i - 1].at <= entry.span.from and entry.span.to <= marks[i].at
      } else {
        divides(marks, i, entry.span)
      }
  }
}

// This time is after all the marks before `next`, and before all the others.
spec fn divides(marks: [Mark], next: Int, span: Span) -> Bool {
  every i, mark in marks {
    if i < next { mark.at <= span.from } else { span.to <= mark.at }
  }
}

proof fn marks_speak_for_legs(marks: [Mark], legs: [Leg], ledger: Ledger) {
  require are_marks_of(marks, legs), is_range_of(marks, ledger.span)
  require every entry in ledger.entries {
    entry.reason is :out_of_order or leads_to_mark(marks, entry)
  }

  claim is_extent_of(legs, ledger.span)
  claim every entry in ledger.entries {
    if entry.reason.kind is :waiting {
      any next in 1..legs.size { is_gap(legs, next, entry.span) }
    }
  } by {
    gap_between_marks(marks, legs, entry)
  }
}

proof fn gap_between_marks(marks: [Mark], legs: [Leg], entry: Entry) {
  require are_marks_of(marks, legs), leads_to_mark(marks, entry), entry.reason.kind is :waiting
  claim any next in 1..legs.size { is_gap(legs, next, entry.span) }

  prove every i in 1..marks.size {
    if marks[i].reason == entry.reason and divides(marks, i, entry.span) {
      is_gap(legs, i / 2, entry.span)
    }
  }
}

// The marks are the same, except that some waits have become unknown.
spec fn are_doubted_from(doubted: [Mark], marks: [Mark]) -> Bool {
  doubted.size == marks.size and every i, mark in marks {
    doubted[i].at == mark.at
      and doubted[i].job == mark.job
      and (doubted[i].reason == mark.reason
        or mark.reason.kind is :waiting and doubted[i].reason.kind is :unknown)
  }
}

spec fn are_doubts_of(run: Run, job: Int, doubts: Doubts) -> Bool {
  (doubts.may_be_hidden or awaits_nothing_hidden(run, job)) and every from: Time {
    every to: Time {
      doubts.reason(from, to) is not none or is_clear_of_reruns(run, job, from, to)
    }
  }
}

// Each wait is for nothing hidden, and is clear of reruns with no start since an earlier mark.
spec fn are_waits_clear(run: Run, marks: [Mark]) -> Bool {
  every i in 1..marks.size {
    if marks[i].reason.kind is :waiting {
      awaits_nothing_hidden(run, marks[i].job) and any before in 0..i {
        is_clear_of_reruns(run, marks[i].job, marks[before].at, marks[i].at)
      }
    }
  }
}

proof fn waits_stay_clear(run: Run, marks: [Mark], ledger: Ledger) {
  require are_waits_clear(run, marks)
  require every entry in ledger.entries {
    entry.reason is :out_of_order or leads_to_mark(marks, entry)
  }

  claim every entry in ledger.entries {
    if entry.reason.kind is :waiting {
      awaits_nothing_hidden(run, entry.job)
        and is_clear_of_reruns(run, entry.job, entry.span.from, entry.span.to)
    }
  }
}
