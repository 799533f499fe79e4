// How the ledger's claims about marks carry over to the attempts that the marks came from.
part of ledger

// Each leg has two marks, and time is only spent waiting before the first of them.
spec fn are_marks_of(marks: [Mark], legs: [Leg]) -> Bool {
  marks.size == 2 * legs.size and every i, leg in legs {
    marks[2 * i].at == leg.attempt.opening()
      and marks[2 * i + 1].at == leg.closing()
      and marks[2 * i].reason is not :running
      and marks[2 * i + 1].reason.kind is not :waiting
      and if marks[2 * i].reason.kind is :waiting {
        leg.is_cleared
          and leg.attempt.start() is not none
          and (i == 0 or legs[i - 1].attempt.end() is not none)
      }
  }
}

spec fn is_range_of(marks: [Mark], span: Span) -> Bool {
  (every mark in marks { span.from <= mark.at <= span.to })
    and (any mark in marks { mark.at == span.from })
    and (any mark in marks { mark.at == span.to })
}

spec fn leads_to_mark(marks: [Mark], entry: Entry) -> Bool {
  any i in 1..marks.size {
    marks[i].job == entry.job
      and marks[i].reason == entry.reason
      and if entry.reason is :running {
        marks[i - 1].at <= entry.span.from and entry.span.to <= marks[i].at
      } else {
        divides(marks, i, entry.span)
      }
  }
}

// This time is after all the marks before `next`, and before all the others.
spec fn divides(marks: [Mark], next: Int, span: Span) -> Bool {
  every i, mark in marks {
    if i < next { mark.at <= span.from } else { span.to <= mark.at }
  }
}

proof fn marks_speak_for_legs(marks: [Mark], legs: [Leg], ledger: Ledger) {
  require are_marks_of(marks, legs), is_range_of(marks, ledger.span)
  require every entry in ledger.entries {
    entry.reason is :out_of_order or leads_to_mark(marks, entry)
  }

  claim is_extent_of(legs, ledger.span)
  claim every entry in ledger.entries {
    if entry.reason.kind is :waiting {
      any next in 1..legs.size { is_gap(legs, next, entry.span) }
    }
  } by {
    gap_between_marks(marks, legs, entry)
  }
}

proof fn gap_between_marks(marks: [Mark], legs: [Leg], entry: Entry) {
  require are_marks_of(marks, legs), leads_to_mark(marks, entry), entry.reason.kind is :waiting
  claim any next in 1..legs.size { is_gap(legs, next, entry.span) }

  prove every i in 1..marks.size {
    if marks[i].reason == entry.reason and divides(marks, i, entry.span) {
      is_gap(legs, i / 2, entry.span)
    }
  }
}

spec fn is_time_of_mark(marks: [Mark], time: Time?) -> Bool {
  if time is some(at) {
    any mark in marks { mark.at == at }
  } else {
    marks.size == 0
  }
}

// Each wait has been sure since an earlier mark.
spec fn are_waits_sure(run: Run, marks: [Mark]) -> Bool {
  every i in 1..marks.size {
    if marks[i].reason.kind is :waiting {
      any before in 0..i {
        is_sure_wait(run, marks[i].job, marks[before].at, marks[i].at)
      }
    }
  }
}

proof fn waits_stay_sure(run: Run, marks: [Mark], ledger: Ledger) {
  require are_waits_sure(run, marks)
  require every entry in ledger.entries {
    entry.reason is :out_of_order or leads_to_mark(marks, entry)
  }

  claim every entry in ledger.entries {
    if entry.reason.kind is :waiting {
      is_sure_wait(run, entry.job, entry.span.from, entry.span.to)
    }
  }
}
