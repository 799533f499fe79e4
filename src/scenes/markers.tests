// Which files are markers.
import server/scenarios { run_command }
import ../main { with_plan }
import ./samples { fit_in_tries, merge_after_fit, two_orders }
import ./survey { leave_files, nothing_found, refusal, touch }

with scenarios

fn expect_no_marker(plan: [Str], files: Str) {
  with_plan(plan, () => {
    leave_files(files)
    expect run_command("plan run") == nothing_found()
  })
}

test "a wildcard doesn't match a leading dot" {
  expect_no_marker(
    ["stage fit|start *.begin|end *.done"],
    "s1/.command.begin s1/.command.done .snapshot/fit.begin fit.done",
  )
}

test "brackets are ordinary characters, and ** is one name" {
  expect_no_marker(
    ["stage fit|in s*|start [ab].start|end **/done"],
    "s1/a.start s1/done s1/x/y/done",
  )
}

test "a file in a try is only a marker if its whole path matches" {
  (lines, files) = each(
    ("start try-*/started|end try-*/done", "s1/try-1/log.txt s1/started s1/other/done"),
    ("start try-*/started|end done", "s1/try-1/done"),
    (
      "start try-*/log/started|start try-*/begun|end try-*/out/done",
      "s1/try-1/log/done s1/try-2/out/started",
    ),
  )
  expect_no_marker(["stage fit|in s*", lines], files)
}

test "a file at the wrong depth, or a folder with a marker's name, is no marker" {
  expect_no_marker([fit_in_tries, merge_after_fit], "s1/try-1/log.txt s1/try-2/log.txt s1/m.done")
  expect_no_marker([fit_in_tries, merge_after_fit], "s1/try-2/done/out.txt m.done1/out.txt")
  expect_no_marker(two_orders, "align/s1/log.txt call/1/s1/try-1/log.txt call/s1/try-1/done")
}

test "a file is only a marker if it gives each label a text, and the same one each time" {
  expect_no_marker(
    [
      `stage align|in align/{sample}|start started|end done`,
      `stage call|in logs|start {sample}_{chr}.start|end {sample}_{chr}.done|after align`,
      "stage merge|in .|start started|end done|after call",
    ],
    "align/s1/notes.txt logs/s1.start logs/_2.done logs/.s1_2.start",
  )
  expect_no_marker(
    [
      `stage align|in align/{sample}|start {sample}.start|end {sample}.done`,
      `stage old|in \{sample}|start started|end done`,
    ],
    "align/s1/s2.start align/s1/s11.done s1/started",
  )
}

test "a file in a try can't both start and end it" {
  with_plan(["stage fit|in s*|start try-*/fit.*|end try-*/*.done"], () => {
    leave_files("s1/try-1/fit.done")
    expect run_command("plan run")
      == refusal("'s1/try-1/fit.done' both starts and ends stage 'fit'")
  })
}

test "a file that starts and ends a later try is refused too" {
  with_plan(["stage fit|in s*|start try-*/start*|end try-*/*done"], () => {
    leave_files("s1/try-1/started s1/try-1/done s1/try-2/start-done")
    expect run_command("plan run")
      == refusal("'s1/try-2/start-done' both starts and ends stage 'fit'")
  })
}

test "a name keeps its escaped space and its hash, among comments and CR LF" {
  lines = "# Made on another system|stage fit # the only one"
    + `|  start try\ #1  # a space and a hash|  end try*|`
  with_plan([lines.replace("|", "\r|")], () => {
    touch("s1/try #1", "08:00")
    expect run_command("plan run") == refusal("'s1/try #1' both starts and ends stage 'fit'")
  })
}
