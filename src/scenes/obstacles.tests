// Links and unreadable folders, and the waits that they put in doubt.
import server/scenarios { run_command }
import ../main { with_plan, write_plan }
import ./samples { align_then_merge, fit_in_tries, leave_two_samples, merge_after_fit, two_orders }
import ./survey {
  attempt, chain_rows, chmod, expect_clean_run, expect_totals, leave_files, make_link, section,
  touch,
}

with scenarios

test "a link that no pattern matches changes nothing" {
  with_plan(align_then_merge, () => {
    leave_two_samples()
    make_link("latest")
    expect chain_rows() == [
      "align samples/s2 06:00:00.000 working",
      "merge . 00:05:00.000 waiting (to start)",
      "merge . 00:25:00.000 working",
    ]
    expect_clean_run(working: "06:25", waiting: "00:05", span: "06:30")
    expect section("Not read") == "Not read: none"
  })
}

test "a link in a task's place is a task with no markers" {
  with_plan(align_then_merge, () => {
    attempt("samples/s1/align.", "08:00", "09:00")
    make_link("samples/s2")
    attempt("merge.", "14:05", "14:30")
    expect chain_rows() == [
      "align samples/s1 01:00:00.000 working",
      "merge . 05:05:00.000 unknown (a dependency has no end)",
      "merge . 00:25:00.000 working",
    ]
    expect_totals(working: "01:25", waiting: "00:00", unknown: "05:05", span: "06:30")
    expect section("Run").starts_with("Run of 3 tasks")
    expect section("Idle").ends_with("\n  2024-03-04 09:00:00.000  05:05:00.000             1")
    expect section("Missing").ends_with("\n  align  samples/s2  no start and no end")
    expect section("Not read").ends_with("\n  samples/s2  a link, which isn't followed")
  })
}

test "a link above tasks only makes a wait unknown if it could hide what was awaited" {
  align = "stage align|in batches/*/s*|start align.started|end align.done"
  pack = "stage pack|in batches/*|start pack.started|end pack.done|after align"
  merge = "stage merge|in .|start merge.started|end merge.done|after align"
  with_plan([align, pack, merge, "after pack"], () => {
    attempt("batches/b1/s1/align.", "08:00", "09:00")
    attempt("batches/b1/pack.", "09:10", "09:30")
    make_link("batches/b2")
    attempt("merge.", "14:05", "14:30")
    expect chain_rows() == [
      "align batches/b1/s1 01:00:00.000 working",
      "pack batches/b1 00:10:00.000 waiting (to start)",
      "pack batches/b1 00:20:00.000 working",
      "merge . 04:35:00.000 unknown (a dependency has no end)",
      "merge . 00:25:00.000 working",
    ]
    expect_totals(working: "01:45", waiting: "00:10", unknown: "04:35", span: "06:30")

    write_plan([align, merge])
    expect_totals(working: "01:25", waiting: "00:00", unknown: "05:05", span: "06:30")
    expect section("Run").starts_with("Run of 2 tasks")
  })
}

test "a link inside an awaited task makes the wait unknown" {
  with_plan([fit_in_tries, merge_after_fit], () => {
    attempt("s1/try-1/", "08:00", "09:00")
    make_link("s1/try-2")
    attempt("m.", "14:05", "14:30")
    expect_totals(working: "01:25", waiting: "00:00", unknown: "05:05", span: "06:30")
  })
}

test "a link that could hide a rerun puts a wait for a retry in doubt" {
  (link, spent, waiting, unknown) = each(
    ("try-2", "unknown (a dependency has no end)", "00:00", "05:00"),
    ("other", "waiting (for a retry)", "05:00", "00:00"),
  )
  with_plan([fit_in_tries, merge_after_fit], () => {
    attempt("s1/try-1/", "08:00", "09:00")
    make_link("s1/{link}")
    touch("m.start1", "09:00")
    touch("m.done1", "10:00")
    attempt("m.", "15:00", "16:00")
    expect chain_rows()[2] == "merge . 05:00:00.000 {spent}"
    expect_totals(working: "03:00", waiting, unknown, span: "08:00")
  })
}

test "a try that can be listed but not entered puts the wait for it in doubt" {
  (mode, not_read) = each((0, "s1/try-2"), (0o444, "s1/try-2/done s1/try-2/started"))
  with_plan([fit_in_tries, merge_after_fit], () => {
    attempt("s1/try-1/", "08:00", "09:00")
    attempt("s1/try-2/", "09:10", "14:50")
    attempt("m.", "15:00", "16:00")
    chmod("s1/try-2", mode)
    ran = run_command("plan run --round minute")
    expect ran.exit_code == 1
    expect ran.stdout.contains("""
        fit    s1    2024-03-04 08:00   01:00  working
        merge  .     2024-03-04 09:00   06:00  unknown (a dependency has no end)
        merge  .     2024-03-04 15:00   01:00  working
      """)
    rows = ran.stdout.cut_text("Not read").1?.lines() else []
    expect rows[2..].filter_map(row => row.words().first()).join(" ") == not_read
  })
}

test "a link among a task's tries makes its wait for a retry unknown" {
  with_plan([fit_in_tries], () => {
    attempt("s1/try-1/", "08:00", "09:00")
    attempt("s1/try-3/", "15:00", "16:00")
    expect chain_rows()[1] == "fit s1 06:00:00.000 waiting (for a retry)"
    make_link("s1/try-2")
    expect chain_rows()[1] == "fit s1 06:00:00.000 unknown (a marker may be hidden)"
    expect_totals(working: "02:00", waiting: "00:00", unknown: "06:00", span: "08:00")
  })
}

test "it makes its wait to start unknown too, but not another task's" {
  (task, spent, waiting, unknown) = each(
    ("s1", "unknown (a marker may be hidden)", "00:00", "07:00"),
    ("s2", "waiting (to start)", "07:00", "00:00"),
  )
  with_plan(["stage index|in .|start started|end done", fit_in_tries, "after index"], () => {
    attempt("", "07:00", "08:00")
    attempt("s1/try-2/", "15:00", "16:00")
    leave_files("{task}/input")
    make_link("{task}/try-1")
    expect chain_rows()[1] == "fit s1 07:00:00.000 {spent}"
    expect_totals(working: "02:00", waiting, unknown, span: "09:00")
  })
}

test "a link among one stage's tries leaves another stage's waits as they are" {
  fetch = "stage fetch|in s*|start started|end done"
  plot = "stage plot|in s*|start plot.started|end plot.done|after fetch"
  with_plan([fetch, fit_in_tries, plot], () => {
    attempt("s1/", "07:00", "08:00")
    attempt("s1/plot.", "09:00", "10:00")
    make_link("s1/try-1")
    expect chain_rows()[1] == "plot s1 01:00:00.000 waiting (to start)"
  })
}

test "a task's own marker may be hidden whichever order its path has the labels in" {
  with_plan(two_orders, () => {
    attempt("align/s1/", "08:00", "09:00")
    attempt("call/1/s1/try-2/", "15:00", "16:00")
    make_link("call/1/s1/try-1")
    expect chain_rows()[1] == "call sample=s1,chr=1 06:00:00.000 unknown (a marker may be hidden)"
  })
}
