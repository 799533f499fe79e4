// These tests run the real main on a simulated machine.
import file_details
import server/scenarios { CommandResult, main_host, run_command, write_file }
import ./fixtures { plan_text }

// Runs the scene on a machine that has this plan, as `plan_text` takes it, and a run with no
// markers.
pub fn with_plan(plan: [Str], scene: fn()) {
  scenarios.run(
    main,
    autostart: false,
    files: [("plan", plan_text(plan)), ("run/notes", "")],
    scene,
  )
}

pub fn write_plan(plan: [Str]) { write_file("plan", plan_text(plan)) }

const first_plan = """
  stage work
    start start*
    end done*
  stage merge
    in .
    start merge.start
    end merge.done
    after work
  """

// A file's time is in minutes after 2020-01-01 00:00.
fn touch(name: Str, minutes: Int, past: Duration = 0s) {
  main_host().edit_disk(disk => {
    disk.time = (1_577_836_800 + minutes * 60) * 1_000_000_000 + past.ms() * 1_000_000
    disk.write_file("run/{name}", [])
  })
}

fn with_run(markers: [(Str, Int)], scene: fn()) {
  scenarios.run(main, autostart: false, files: [("plan", first_plan), ("run/notes", "")], () => {
    for (name, minutes) in markers { touch(name, minutes) }
    scene()
  })
}

// The paragraph of the report that begins with this title.
fn section(title: Str, options: Str = "") -> Text {
  ran = run_command("plan run {options}")
  expect ran.exit_code == 0 and ran.stderr == ""
  found = ran.stdout.split_text("\n\n").first_where(part => part.starts_with(title))
  (found else panic("the report has no such section")).trim_end()
}

const busy_run: [(Str, Int); 9] = [
  ("a/start", 0),
  ("a/done", 10),
  ("b/start.1", 0),
  ("b/start.2", 20),
  ("b/done", 30),
  ("c/start", 5),
  ("c/done", 60),
  ("merge.start", 90),
  ("merge.done", 120),
]

test "--top and --rows have no upper limit" with scenarios {
  with_run([("a/start", 1)], () => {
    most = Int.max_value()
    expect section("Missing", "--top {most} --rows {most}").lines().size == 4
  })
}

test "a run with no markers exits with 1" with scenarios {
  with_run([("a/other", 1)], () => {
    expect run_command("plan run") == CommandResult {
      exit_code: 1,
      stdout: "No file matches any marker in the plan.\n\nNot read: none\n",
    }
  })
}

test "a run that's partly unreadable is reported, and exits with 1" with scenarios {
  with_run(busy_run, () => {
    write_file("run/a/unused/file", "")
    main_host().edit_disk(disk => { disk.denied = ["run/c", "run/a/unused"] })
    ran = run_command("plan run")
    expect ran.exit_code == 1 and ran.stderr == "timeline: part of the run couldn't be read\n"
    expect ran.stdout.starts_with("Run of 4 tasks")
    expect ran.stdout.ends_with("Not read: 1\n  path  why\n  c     access is denied\n")
  })
}

fn refusal(message: Str) -> CommandResult {
  CommandResult { exit_code: 2, stderr: "timeline: {message}\n" }
}

test "a bad plan or argument exits with 2" with scenarios {
  with_run(busy_run, () => {
    expect run_command("gone run") == refusal("\"gone\": no such file or folder")
    expect run_command("plan gone") == refusal("\"gone\": no such file or folder")
    expect run_command("plan run --top 0").exit_code == 2
    write_file("plan", "start x")
    expect run_command("plan run") == refusal("line 1 of the plan: expected 'stage NAME'")
    write_file("plan", "stage x\nstart start\nend *")
    expect run_command("plan run") == refusal("'a/start' both starts and ends stage 'x'")
  })
}

// A stage in these folders under samples/, whose markers are named after it.
fn stage_text(name: Str, folders: Str, after: Str = "") -> Text {
  lines = "stage {name}\n  in samples/{folders}\n  start {name}.start\n  end {name}.done\n"
  if after.is_empty() { lines } else { "{lines}  after {after}\n" }
}

// A time on 2024-03-04, as `with_run` takes it.
fn at(hours: Int, minutes: Int = 0) -> Int { (1524 * 24 + hours) * 60 + minutes }

fn make_link(path: Path) {
  main_host().edit_disk(disk => {
    with Fs, Disk, FileInfo, FileControl = edit disk {
      file_details.make_symlink("/elsewhere", path)
    }
  })
}

const merge_stage = "stage merge\nin .\nstart merge.start\nend merge.done\nafter align\n"

// The markers of align in samples/s1 and samples/s2, and then those of merge.
fn two_samples() -> List<(Str, Int)> {
  [
    ("samples/s1/align.start", at(8)),
    ("samples/s1/align.done", at(9)),
    ("samples/s2/align.start", at(8)),
    ("samples/s2/align.done", at(14)),
    ("merge.start", at(14, 5)),
    ("merge.done", at(14, 30)),
  ]
}

fn with_samples(markers: [(Str, Int)], scene: fn()) {
  with_run(markers, () => {
    write_file("plan", stage_text("align", "*") + merge_stage)
    scene()
  })
}

// Writes a plan that has | for each line break.
fn write_lines(lines: Str) { write_file("plan", lines.replace("|", "\n")) }

const started_done = "|start started|end done"

// Each attempt is a prefix for its markers' names, its start and its end.
fn with_attempts(lines: Str, attempts: [(Str, Int, Int)], scene: fn()) {
  with_run([], () => {
    write_lines(lines)
    for (prefix, start, end) in attempts {
      touch("{prefix}started", start)
      touch("{prefix}done", end)
    }

    scene()
  })
}

const fit_in_tries = "stage fit|in s*|start try-*/started|end try-*/done"

const fit_alone = "stage fit|in s*" + started_done
const fit_then_merge = fit_alone + "|stage merge|in .|start merge.start|end merge.done|after fit"
const by_minute = "--round minute"
const by_second = "--round second"

test "--round takes minute or second, and nothing else" with scenarios {
  with_run([("s1/notes.txt", 0)], () => {
    write_lines(fit_then_merge)
    for line in ["plan run --round minute", "--round second --top 3 --rows 5 plan run"] {
      expect run_command(line) == CommandResult {
        exit_code: 1,
        stdout: "No file matches any marker in the plan.\n\nNot read: none\n",
      }
    }

    for unit in ["hour", "", "millisecond", "min", "minutes", "Minute", "1"] {
      ran = run_command("plan run --round {unit}")
      expect ran.exit_code == 2 and ran.stdout == "" and ran.stderr.contains("--round")
    }

    write_lines(fit_then_merge.replace("after fit", "after fat"))
    expect run_command("plan run --round minute")
      == refusal("line 9 of the plan: no stage 'fat' is declared above this one")
  })
}

// In s1, fit runs from 08:00:10 to 09:00:20. Merge starts this long after 09:00, and ends at
// 09:30:35.
fn with_merge_from(past_nine: Duration, scene: fn()) {
  with_run([], () => {
    write_lines(fit_then_merge)
    touch("s1/started", at(8), 10s)
    touch("s1/done", at(9), 20s)
    touch("merge.start", at(9), past_nine)
    touch("merge.done", at(9, 30), 35s)
    scene()
  })
}

test "a report to the minute rounds its lengths, and cuts its times short" with scenarios {
  with_merge_from(5m + 45s, () => {
    expect section("Run", by_minute) == """
      Run of 2 tasks over 01:30
        from 2024-03-04 08:00 to 2024-03-04 09:30. All times are UTC, to the minute.
      """
    expect section("Chain", by_minute) == """
      Chain of waits that determined the finish
        stage  task  from              length  spent
        fit    s1    2024-03-04 08:00   01:00  working
        merge  .     2024-03-04 09:00   00:05  waiting (to start)
        merge  .     2024-03-04 09:05   00:25  working
      """
    expect section("Time along", by_minute) == """
      Time along the chain
        spent    length   share
        working   01:25   94.0%
        waiting   00:05    6.0%
        unknown   00:00    0.0%
        span      01:30  100.0%
      """
    expect section("Idle", by_minute).lines()[2..] == ["  2024-03-04 09:00   00:05             0"]
    expect section("Stages\n", by_minute).ends_with("\n  merge      1      1   00:25    00:25")
  })
}

test "a row whose length rounds to zero stays, with its exact share" with scenarios {
  with_merge_from(8s, () => {
    expect section("Impossible", by_minute).lines()[2..]
      == ["  merge  .     00:00  is ahead of fit (s1), which it waits for"]
    expect section("Chain", by_minute).lines()[3]
      == "  fit    s1    2024-03-04 09:00   00:00  unknown (markers out of order)"
    expect section("Time along", by_minute).lines()[2..5]
      == ["  working   01:30   99.8%", "  waiting   00:00    0.0%", "  unknown   00:00    0.2%"]
  })
}

test "the rounded totals add up to the span, even if one then isn't the nearest" with scenarios {
  // Working is 01:24:34 and waiting is 00:05:51, in a span of 01:30:25.
  with_merge_from(6m + 11s, () => {
    expect section("Time along", by_minute).lines()[2..].map(line => Text(line.words().list()[1]))
      == ["01:24", "00:06", "00:00", "01:30"]
  })
}

test "a length can round up to a day while its end stays in the minute before" with scenarios {
  with_attempts(fit_alone, [("s1/", at(8), at(8))], () => {
    touch("s1/done", at(24 + 7, 59), 30.5s)
    expect section("Run", by_minute) == """
      Run of 1 task over 1d 00:00
        from 2024-03-04 08:00 to 2024-03-05 07:59. All times are UTC, to the minute.
      """
    expect section("Run", by_second) == """
      Run of 1 task over 23:59:31
        from 2024-03-04 08:00:00 to 2024-03-05 07:59:30. All times are UTC, to the second.
      """
  })
}

test "the chart's rows are at least one unit long" with scenarios {
  with_attempts(fit_alone, [("s1/", at(8), at(8, 3))], () => {
    expect section("Tasks active", by_minute) == """
      Tasks active, in rows of 00:01
        from              mean  peak  unsure  # mean, - peak
        2024-03-04 08:00   1.0     1       0  ########################################
        2024-03-04 08:01   1.0     1       0  ########################################
        2024-03-04 08:02   1.0     1       0  ########################################
      """
    lines = section("Tasks active", by_second).lines().map(line => Text(line))
    expect lines[0] == "Tasks active, in rows of 00:00:15" and lines[2..].size == 12
    expect section("Tasks active", "{by_second} --rows 9999").lines()[2..].size == 180
  })
}

test "a marker that's left out is listed to the unit too" with scenarios {
  with_samples(two_samples(), () => {
    touch("samples/s1/align.start", -18_262 * 24 * 60, 45s)
    expect section("Impossible", by_minute).lines()[2]
      == "  align  samples/s1  19786d 08:59  start dated 1970-01-01 00:00"
        + " is far from the median, and was left out"
  })
}

test "a hidden marker makes a wait unknown in a rounded report too" with scenarios {
  with_attempts(fit_in_tries, [("s1/try-1/", at(8), at(9)), ("s1/try-3/", at(15), at(16))], () => {
    make_link("run/s1/try-2")
    expect section("Chain", by_minute).contains("09:00   06:00  unknown (a marker may be hidden)")
  })
}

fn peak() -> Int? {
  section("Tasks active").lines()[2..].filter_map(row => row.words().get(3)?.to_int()).max()
}

fn chmod(path: Path, mode: Int) {
  main_host().edit_disk(disk => {
    with Fs, Disk, FileInfo, FileControl = edit disk { file_details.chmod(path, mode) }
  })
}
