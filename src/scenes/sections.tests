// What each section of the report prints.
import server/scenarios
import ../main { with_plan }
import ./samples { leave_busy_run, work_then_merge }
import ./survey { attempt, leave_files, section, touch }

with scenarios

test "the overview gives the run's extent" {
  with_plan(work_then_merge, () => {
    leave_busy_run()
    expect section("Run") == """
      Run of 4 tasks over 02:00:00.000
        from 2024-03-04 00:00:00.000 to 2024-03-04 02:00:00.000. All times are UTC.
      """
  })
}

test "the chart shows the active tasks, and idle stretches are listed" {
  with_plan(work_then_merge, () => {
    leave_busy_run()
    expect section("Tasks active", "--rows 4") == """
      Tasks active, in rows of 00:30:00.000
        from                     mean  peak  unsure  # mean, - peak
        2024-03-04 00:00:00.000   1.5     2       1  ##############################----------
        2024-03-04 00:30:00.000   1.0     1       0  ####################
        2024-03-04 01:00:00.000   0.0     0       0
        2024-03-04 01:30:00.000   1.0     1       0  ####################
      """
    expect section("Idle") == """
      Idle stretches: 1
        from                           length  unsure tasks
        2024-03-04 01:00:00.000  00:30:00.000             0
      """
  })
}

test "a run with one marker has no chart" {
  with_plan(work_then_merge, () => {
    touch("a/start", "00:01")
    expect section("Tasks") == "Tasks active: no time passed"
  })
}

test "several idle stretches are added up" {
  with_plan(work_then_merge, () => {
    touch("a/done", "00:00")
    attempt("b/", "00:02", "00:03")
    touch("merge.started", "00:08")
    expect section("Idle") == """
      Idle stretches: 2
        from                           length  unsure tasks
        2024-03-04 00:03:00.000  00:05:00.000             0
        2024-03-04 00:00:00.000  00:02:00.000             0
        00:07:00.000 in all
      """
  })
}

test "time isn't surely idle while an awaited stage with no markers may have run" {
  with_plan(work_then_merge, () => {
    attempt("a/", "00:00", "00:05")
    leave_files("b/input")
    attempt("merge.", "01:40", "01:50")
    expect section("Chain").contains("01:35:00.000  unknown (a dependency has no end)")
    expect section("Idle") == """
      Idle stretches: 1
        from                           length  unsure tasks
        2024-03-04 00:05:00.000  01:35:00.000             1
      """
  })
}

test "stages are summarized, and stragglers named" {
  with_plan(work_then_merge, () => {
    leave_busy_run()
    expect section("Stages\n") == """
      Stages
        stage  tasks  timed        median       longest
        work       3      3  00:10:00.000  00:55:00.000
        merge      1      1  00:30:00.000  00:30:00.000
      """
    expect section("Stragglers") == """
      Stragglers: 1
        stage  task        worked   over median
        work   c     00:55:00.000  00:45:00.000
      """
  })
}

test "the chain is printed with its totals" {
  with_plan(work_then_merge, () => {
    leave_busy_run()
    expect section("Chain") == """
      Chain of waits that determined the finish
        stage  task  from                           length  spent
        work   c     2024-03-04 00:05:00.000  00:55:00.000  working
        merge  .     2024-03-04 01:00:00.000  00:30:00.000  waiting (to start)
        merge  .     2024-03-04 01:30:00.000  00:30:00.000  working
      """
    expect section("Time along") == """
      Time along the chain
        spent          length   share
        working  01:25:00.000   73.9%
        waiting  00:30:00.000   26.1%
        unknown  00:00:00.000    0.0%
        span     01:55:00.000  100.0%
      """
    expect section("Stages that held") == """
      Stages that held up the finish
        stage  on the chain  share
        merge  01:00:00.000  52.2%
        work   00:55:00.000  47.8%
      """
  })
}

test "a chain with loose ends says so" {
  with_plan(work_then_merge, () => {
    leave_files("a/input")
    touch("merge.started", "00:05")
    expect section("Chain") == """
      Chain of waits that determined the finish
        stage  task  from        length  spent
        merge  .     -     00:00:00.000
        The chain is cut short: what its first stage waits for left no markers.
        The last stage left no end, so the true finish is unknown.
      """
  })
}

test "retries are listed" {
  with_plan(work_then_merge, () => {
    leave_busy_run()
    expect section("Retries") == """
      Retries: 1
        stage  task  attempts  first to last
        work   b            2   00:20:00.000
      """
  })
}

test "the longest retries come first, and only a last attempt can be missing a marker" {
  with_plan(work_then_merge, () => {
    touch("a/start.1", "00:00")
    attempt("a/", "00:05", "00:06")
    touch("b/start.1", "00:08")
    touch("b/done.1", "00:10")
    attempt("b/", "00:15", "00:15")
    attempt("merge.", "00:15", "00:20")
    expect section("Retries") == """
      Retries: 2
        stage  task  attempts  first to last
        work   b            2   00:07:00.000
        work   a            2   00:05:00.000
      """
    expect section("Missing") == "Missing markers: none"
  })
}

test "impossible orderings are listed" {
  with_plan(work_then_merge, () => {
    attempt("a/", "00:00", "01:00")
    attempt("b/", "00:09", "00:08")
    attempt("merge.", "00:57", "01:10")
    expect section("Impossible") == """
      Impossible orderings: 2
        stage  task            by  what
        merge  .     00:03:00.000  is ahead of work (a), which it waits for
        work   b     00:01:00.000  ends before it starts
      """
  })
}

test "missing markers are listed" {
  with_plan(work_then_merge, () => {
    touch("a/start", "00:01")
    touch("b/done", "00:02")
    expect section("Missing") == """
      Missing markers: 3
        stage  task  last attempt
        work   a     no end, started 2024-03-04 00:01:00.000
        work   b     no start, ended 2024-03-04 00:02:00.000
        merge  .     no start and no end
      """
    expect section("Missing", "--top 1").ends_with("00:01:00.000\n  and 2 more")
  })
}
