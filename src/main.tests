// The command line and the exit codes. Like those in scenes/, which use `with_plan` too, these
// tests run the real main on a simulated machine.
import server/scenarios { main_host, run_command, write_file }
import ./fixtures { plan_text }
import ./scenes/samples { leave_busy_run, work_then_merge }
import ./scenes/survey { leave_files, nothing_found, refusal, section, touch }

with scenarios

// The machine has a file "plan" with these parts, and a folder "run" with no markers yet.
pub fn with_plan(plan: [Str], scene: fn()) {
  text = plan_text(plan)
  scenarios.run(main, autostart: false, files: [("plan", text), ("run/notes", "")], scene)
}

pub fn write_plan(plan: [Str]) { write_file("plan", plan_text(plan)) }

test "--top and --rows have no upper limit" {
  with_plan(work_then_merge, () => {
    touch("a/start", "00:01")
    most = Int.max_value()
    expect section("Missing", "--top {most} --rows {most}").lines().size == 4
  })
}

test "a run with no markers exits with 1" {
  with_plan(work_then_merge, () => {
    leave_files("a/other")
    expect run_command("plan run") == nothing_found()
  })
}

test "a run that's partly unreadable is reported, and exits with 1" {
  with_plan(work_then_merge, () => {
    leave_busy_run()
    leave_files("a/unused/file")
    main_host().edit_disk(disk => { disk.denied = ["run/c", "run/a/unused"] })
    ran = run_command("plan run")
    expect ran.exit_code == 1 and ran.stderr == "timeline: part of the run couldn't be read\n"
    expect ran.stdout.starts_with("Run of 4 tasks")
    expect ran.stdout.ends_with("Not read: 1\n  path  why\n  c     access is denied\n")
  })
}

test "a bad plan or argument exits with 2" {
  with_plan(work_then_merge, () => {
    leave_busy_run()
    expect run_command("gone run") == refusal("\"gone\": no such file or folder")
    expect run_command("plan gone") == refusal("\"gone\": no such file or folder")
    expect run_command("plan run --top 0").exit_code == 2
    write_plan(["start x"])
    expect run_command("plan run") == refusal("line 1 of the plan: expected 'stage NAME'")
    write_plan(["stage x|start started|end *"])
    expect run_command("plan run") == refusal("'a/started' both starts and ends stage 'x'")
  })
}

test "a refusal says what's wrong, and prints no report" {
  fit = "stage fit|in s*|start started|end done"
  (first, second, arguments, hint) = each(
    ("stage fit|in s*|start started|end ../done", "", "plan run", "relative"),
    (fit, fit, "plan run", "already"),
    ("stage merge|in .|start m.start|end m.done|after fit", fit, "plan run", "above"),
    (fit, "", "plan run --top 0", "--top"),
    (fit, "", "plan gone", "gone"),
  )
  with_plan([first, second], () => {
    leave_files("s1/started done")
    ran = run_command(arguments)
    expect ran.exit_code == 2 and ran.stdout == "" and ran.stderr.contains(hint)
  })
}
