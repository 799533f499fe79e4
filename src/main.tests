// These tests run the real main on a simulated machine.
import file_details
import server/scenarios { CommandResult, main_host, run_command, write_file }
import ./fixtures { plan_text }

// Runs the scene on a machine that has this plan, as `plan_text` takes it, and a run with no
// markers.
pub fn with_plan(plan: [Str], scene: fn()) {
  scenarios.run(
    main,
    autostart: false,
    files: [("plan", plan_text(plan)), ("run/notes", "")],
    scene,
  )
}

pub fn write_plan(plan: [Str]) { write_file("plan", plan_text(plan)) }

const first_plan = """
  stage work
    start start*
    end done*
  stage merge
    in .
    start merge.start
    end merge.done
    after work
  """

// A file's time is in minutes after 2020-01-01 00:00.
fn touch(name: Str, minutes: Int, past: Duration = 0s) {
  main_host().edit_disk(disk => {
    disk.time = (1_577_836_800 + minutes * 60) * 1_000_000_000 + past.ms() * 1_000_000
    disk.write_file("run/{name}", [])
  })
}

fn with_run(markers: [(Str, Int)], scene: fn()) {
  scenarios.run(main, autostart: false, files: [("plan", first_plan), ("run/notes", "")], () => {
    for (name, minutes) in markers { touch(name, minutes) }
    scene()
  })
}

// The paragraph of the report that begins with this title.
fn section(title: Str, options: Str = "") -> Text {
  ran = run_command("plan run {options}")
  expect ran.exit_code == 0 and ran.stderr == ""
  found = ran.stdout.split_text("\n\n").first_where(part => part.starts_with(title))
  (found else panic("the report has no such section")).trim_end()
}

const busy_run: [(Str, Int); 9] = [
  ("a/start", 0),
  ("a/done", 10),
  ("b/start.1", 0),
  ("b/start.2", 20),
  ("b/done", 30),
  ("c/start", 5),
  ("c/done", 60),
  ("merge.start", 90),
  ("merge.done", 120),
]

test "--top and --rows have no upper limit" with scenarios {
  with_run([("a/start", 1)], () => {
    most = Int.max_value()
    expect section("Missing", "--top {most} --rows {most}").lines().size == 4
  })
}

test "a run with no markers exits with 1" with scenarios {
  with_run([("a/other", 1)], () => {
    expect run_command("plan run") == CommandResult {
      exit_code: 1,
      stdout: "No file matches any marker in the plan.\n\nNot read: none\n",
    }
  })
}

test "a run that's partly unreadable is reported, and exits with 1" with scenarios {
  with_run(busy_run, () => {
    write_file("run/a/unused/file", "")
    main_host().edit_disk(disk => { disk.denied = ["run/c", "run/a/unused"] })
    ran = run_command("plan run")
    expect ran.exit_code == 1 and ran.stderr == "timeline: part of the run couldn't be read\n"
    expect ran.stdout.starts_with("Run of 4 tasks")
    expect ran.stdout.ends_with("Not read: 1\n  path  why\n  c     access is denied\n")
  })
}

fn refusal(message: Str) -> CommandResult {
  CommandResult { exit_code: 2, stderr: "timeline: {message}\n" }
}

test "a bad plan or argument exits with 2" with scenarios {
  with_run(busy_run, () => {
    expect run_command("gone run") == refusal("\"gone\": no such file or folder")
    expect run_command("plan gone") == refusal("\"gone\": no such file or folder")
    expect run_command("plan run --top 0").exit_code == 2
    write_file("plan", "start x")
    expect run_command("plan run") == refusal("line 1 of the plan: expected 'stage NAME'")
    write_file("plan", "stage x\nstart start\nend *")
    expect run_command("plan run") == refusal("'a/start' both starts and ends stage 'x'")
  })
}

fn chmod(path: Path, mode: Int) {
  main_host().edit_disk(disk => {
    with Fs, Disk, FileInfo, FileControl = edit disk { file_details.chmod(path, mode) }
  })
}
