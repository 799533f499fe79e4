// How tries are paired, and what happens when they overlap.
import server/scenarios
import ../main { with_plan }
import ./samples { fit_in_tries, merge_after_fit }
import ./survey {
  attempt, chain_rows, expect_clean_run, expect_totals, first_row, peak, section, touch,
}

with scenarios

test "a dead try isn't given the end of a retry whose clock was slow" {
  with_plan([fit_in_tries], () => {
    touch("s1/try-1/started", "08:00")
    attempt("s1/try-2/", "09:40", "09:38")
    expect_totals(working: "00:00", waiting: "00:00", unknown: "01:40", span: "01:40")
    expect section("Retries").ends_with("\n  fit    s1           2   01:40:00.000")
    expect section("Impossible") == """
      Impossible orderings: 1
        stage  task            by  what
        fit    s1    00:02:00.000  ends before it starts
      """
    expect section("Missing") == "Missing markers: none"
  })
}

test "a dead retry isn't given the end of the try before it" {
  with_plan([fit_in_tries], () => {
    attempt("s1/try-1/", "08:00", "10:00")
    touch("s1/try-2/started", "09:40")
    expect_totals(working: "02:00", waiting: "00:00", unknown: "00:00", span: "02:00")
    expect section("Chain").ends_with("The last stage left no end, so the true finish is unknown.")
    expect section("Missing").ends_with("s1    no end, started 2024-03-04 09:40:00.000")
  })
}

test "markers are paired by time if their patterns share no folder" {
  with_plan(["stage fit|in s1|start try-*/started|end done"], () => {
    touch("s1/try-1/started", "08:00")
    touch("s1/try-2/started", "09:40")
    touch("s1/done", "10:00")
    expect_totals(working: "00:20", waiting: "00:00", unknown: "01:40", span: "02:00")
  })
}

test "a straggler is still found if its retry's clock is a second behind" {
  with_plan([fit_in_tries], () => {
    attempt("s1/try-1/", "08:00", "09:00:01")
    attempt("s1/try-2/", "09:00", "15:00")
    attempt("s2/try-1/", "08:00", "09:00")
    attempt("s3/try-1/", "08:00", "09:00")
    expect first_row("Retries") == "fit s1 2 01:00:00.000"
    expect first_row("Stages\n") == "fit 3 3 01:00:00.000 07:00:01.000"
    expect first_row("Stragglers") == "fit s1 07:00:01.000 06:00:01.000"
    expect peak() == 3 and section("Idle") == "Idle stretches: none"
    expect_clean_run(working: "07:00", waiting: "00:00", span: "07:00")
  })
}

test "a task isn't idle between two tries while a third is running" {
  with_plan([fit_in_tries], () => {
    attempt("s1/try-1/", "08:00", "16:00")
    attempt("s1/try-2/", "09:00", "10:00")
    attempt("s1/try-3/", "14:00", "15:00")
    expect first_row("Retries") == "fit s1 3 06:00:00.000"
    expect first_row("Stages\n") == "fit 1 1 10:00:00.000 10:00:00.000"
    expect peak() == 1 and section("Idle") == "Idle stretches: none"
    expect_clean_run(working: "08:00", waiting: "00:00", span: "08:00")
  })
}

test "a try that outlasts the first end is only waited for once it's over" {
  (first_end, second_end) = each(("10:00", "16:00"), ("16:00", "10:00"))
  (start, in_fit) = each(("10:05", "02:00"), ("16:05", "08:00"))
  with_plan([fit_in_tries, merge_after_fit], () => {
    attempt("s1/try-1/", "08:00", first_end)
    attempt("s1/try-2/", "09:00", second_end)
    attempt("m.", start, "17:00")
    rows = chain_rows()
    expect rows[..rows.size - 2].all(row => row.starts_with("fit s1") and row.ends_with("working"))
    expect rows[rows.size - 2] == "merge . 00:05:00.000 waiting (to start)"
    expect section("Stages that held").contains("fit    {in_fit}:00.000")
    expect_clean_run(working: "08:55", waiting: "00:05", span: "09:00")
    if start == "10:05" { expect section("Idle") == "Idle stretches: none" }
  })
}
