// A dependency's reruns, where one of them or the stage that waits has no start.
import server/scenarios
import ../main { with_plan }
import ./samples { fit_in_tries, merge_after_fit }
import ./survey { attempt, chain_rows, expect_clean_run, expect_totals, first_row, section, touch }

with scenarios

test "an attempt with no start can be ahead of a first end, but not of a rerun" {
  with_plan([fit_in_tries, merge_after_fit], () => {
    attempt("s1/try-1/", "08:00", "09:00")
    attempt("s1/try-2/", "15:30", "17:00")
    touch("m.done", "16:00")
    expect section("Impossible") == "Impossible orderings: none"
  })

  with_plan([fit_in_tries, merge_after_fit], () => {
    attempt("s1/try-1/", "08:00", "17:00")
    touch("m.done", "16:00")
    expect first_row("Impossible")
      == "merge . 01:00:00.000 is ahead of fit (s1), which it waits for"
  })
}

test "a retry that overwrote its start isn't blamed for a clock fault" {
  with_plan([fit_in_tries, merge_after_fit], () => {
    attempt("s1/try-1/", "08:00", "09:00")
    attempt("s1/try-2/", "15:30", "17:00")
    touch("m.done1", "16:00")
    attempt("m.", "17:05", "18:00")
    expect chain_rows() == [
      "fit s1 01:00:00.000 working",
      "fit s1 06:30:00.000 waiting (for a retry)",
      "fit s1 01:30:00.000 working",
      "merge . 00:05:00.000 waiting (to start)",
      "merge . 00:55:00.000 working",
    ]
    expect_clean_run(working: "03:25", waiting: "06:35", span: "10:00")
  })
}

test "a wait is unknown if a rerun with no start may have run in it" {
  with_plan([fit_in_tries, merge_after_fit], () => {
    attempt("s1/try-1/", "08:00", "09:00")
    touch("s1/try-2/done", "15:01")
    attempt("m.", "15:00", "16:00")
    expect chain_rows()[1] == "merge . 06:00:00.000 unknown (a dependency has no start)"
    expect_totals(working: "02:00", waiting: "00:00", unknown: "06:00", span: "08:00")
  })
}

test "it's still waiting if that rerun's attempt before came after the wait" {
  with_plan([fit_in_tries, merge_after_fit], () => {
    attempt("s1/try-1/", "08:00", "09:00")
    attempt("s1/try-2/", "15:10", "15:20")
    touch("s1/try-3/done", "15:30")
    attempt("m.", "15:00", "16:00")
    expect chain_rows()[1] == "merge . 06:00:00.000 waiting (to start)"
    expect_totals(working: "02:00", waiting: "06:00", unknown: "00:00", span: "08:00")
  })
}
