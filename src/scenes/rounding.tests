// Reports to the minute and to the second.
import server/scenarios { run_command }
import ../main { with_plan, write_plan }
import ./samples { align_then_merge, fit_in_tries, leave_two_samples }
import ./survey { attempt, leave_files, make_link, nothing_found, refusal, section, touch }

with scenarios

const fit = "stage fit|in s*|start started|end done"
const merge = "stage merge|in .|start merge.started|end merge.done|after fit"
const by_minute = "--round minute"
const by_second = "--round second"

test "--round takes minute or second, and nothing else" {
  with_plan([fit, merge], () => {
    leave_files("s1/notes.txt")
    for line in ["plan run --round minute", "--round second --top 3 --rows 5 plan run"] {
      expect run_command(line) == nothing_found()
    }

    for unit in ["hour", "", "millisecond", "min", "minutes", "Minute", "1"] {
      ran = run_command("plan run --round {unit}")
      expect ran.exit_code == 2 and ran.stdout == "" and ran.stderr.contains("--round")
    }

    write_plan([fit, merge.replace("after fit", "after fat")])
    expect run_command("plan run --round minute")
      == refusal("line 9 of the plan: no stage 'fat' is declared above this one")
  })
}

test "a report to the minute rounds its lengths, and cuts its times short" {
  with_plan([fit, merge], () => {
    attempt("s1/", "08:00:10", "09:00:20")
    attempt("merge.", "09:05:45", "09:30:35")
    expect section("Run", by_minute) == """
      Run of 2 tasks over 01:30
        from 2024-03-04 08:00 to 2024-03-04 09:30. All times are UTC, to the minute.
      """
    expect section("Chain", by_minute) == """
      Chain of waits that determined the finish
        stage  task  from              length  spent
        fit    s1    2024-03-04 08:00   01:00  working
        merge  .     2024-03-04 09:00   00:05  waiting (to start)
        merge  .     2024-03-04 09:05   00:25  working
      """
    expect section("Time along", by_minute) == """
      Time along the chain
        spent    length   share
        working   01:25   94.0%
        waiting   00:05    6.0%
        unknown   00:00    0.0%
        span      01:30  100.0%
      """
    expect section("Idle", by_minute).lines()[2..] == ["  2024-03-04 09:00   00:05             0"]
    expect section("Stages\n", by_minute).ends_with("\n  merge      1      1   00:25    00:25")
  })
}

test "a row whose length rounds to zero stays, with its exact share" {
  with_plan([fit, merge], () => {
    attempt("s1/", "08:00:10", "09:00:20")
    attempt("merge.", "09:00:08", "09:30:35")
    expect section("Impossible", by_minute).lines()[2..]
      == ["  merge  .     00:00  is ahead of fit (s1), which it waits for"]
    expect section("Chain", by_minute).lines()[3]
      == "  fit    s1    2024-03-04 09:00   00:00  unknown (markers out of order)"
    expect section("Time along", by_minute).lines()[2..5]
      == ["  working   01:30   99.8%", "  waiting   00:00    0.0%", "  unknown   00:00    0.2%"]
  })
}

test "the rounded totals add up to the span, even if one then isn't the nearest" {
  // Working is 01:24:34 and waiting is 00:05:51, in a span of 01:30:25.
  with_plan([fit, merge], () => {
    attempt("s1/", "08:00:10", "09:00:20")
    attempt("merge.", "09:06:11", "09:30:35")
    expect section("Time along", by_minute).lines()[2..].map(line => Text(line.words().list()[1]))
      == ["01:24", "00:06", "00:00", "01:30"]
  })
}

test "a length can round up to a day while its end stays in the minute before" {
  with_plan([fit], () => {
    attempt("s1/", "08:00", "2024-03-05 07:59:30.5")
    expect section("Run", by_minute) == """
      Run of 1 task over 1d 00:00
        from 2024-03-04 08:00 to 2024-03-05 07:59. All times are UTC, to the minute.
      """
    expect section("Run", by_second) == """
      Run of 1 task over 23:59:31
        from 2024-03-04 08:00:00 to 2024-03-05 07:59:30. All times are UTC, to the second.
      """
  })
}

test "the chart's rows are at least one unit long" {
  with_plan([fit], () => {
    attempt("s1/", "08:00", "08:03")
    expect section("Tasks active", by_minute) == """
      Tasks active, in rows of 00:01
        from              mean  peak  unsure  # mean, - peak
        2024-03-04 08:00   1.0     1       0  ########################################
        2024-03-04 08:01   1.0     1       0  ########################################
        2024-03-04 08:02   1.0     1       0  ########################################
      """
    lines = section("Tasks active", by_second).lines().map(line => Text(line))
    expect lines[0] == "Tasks active, in rows of 00:00:15" and lines[2..].size == 12
    expect section("Tasks active", "{by_second} --rows 9999").lines()[2..].size == 180
  })
}

test "a marker that's left out is listed to the unit too" {
  with_plan(align_then_merge, () => {
    leave_two_samples()
    touch("samples/s1/align.started", "1970-01-01 00:00:45")
    expect section("Impossible", by_minute).lines()[2]
      == "  align  samples/s1  19786d 08:59  start dated 1970-01-01 00:00"
        + " is far from the median, and was left out"
  })
}

test "a hidden marker makes a wait unknown in a rounded report too" {
  with_plan([fit_in_tries], () => {
    attempt("s1/try-1/", "08:00", "09:00")
    make_link("s1/try-2")
    attempt("s1/try-3/", "15:00", "16:00")
    expect section("Chain", by_minute).contains("09:00   06:00  unknown (a marker may be hidden)")
  })
}
