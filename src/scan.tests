// Which files are a job's markers. search.tests has the same for stages with labels.
import system { FakeDisk }
import ./disk { scan_with, touch, work_and_merge, write_jobs }
import ./fixtures { timed }
import ./search { AmbiguousMarker }
import ./sketches { plain_runs }

with Fs, Disk, FileInfo, FileControl = FakeDisk.new()

test "each matching folder is a job, with its markers in order of time" {
  touch("tasks/a/try-9/start", 1)
  touch("tasks/a/try-10/start", 5)
  touch("tasks/a/done", 9)
  touch("tasks/b/input", 2)
  touch("tasks/b/done/is-a-folder", 2)
  touch("tasks/.snapshot/done", 3)
  touch("tasks/readme", 4)
  touch("merge.done", 20)
  expect scan_with(work_and_merge).skipped.is_empty()
  expect scan_with(work_and_merge).run.jobs == [
    Job { stage: 0, folder: ["tasks", "a"], attempts: [:unended(1), timed(5, 9)] },
    Job { stage: 0, folder: ["tasks", "b"], attempts: [] },
    Job { stage: 1, folder: [], attempts: [:unstarted(20)] },
  ]
}

test "every 'start' and 'end' line counts, and a file that matches two counts once" {
  for at, name in ["begun", "done", "second/begun", "failed/why"] { touch("t/{name}", at) }
  stage = "stage a|start begun|start b*|start second/begun|end done|end failed/why"
  expect scan_with([stage]).run.jobs
    == [Job { stage: 0, folder: ["t"], attempts: [timed(0, 1), timed(2, 3)] }]
}

test "a backslash makes a leading dot, a slash or a space literal too" {
  (written, name) = each(
    (`\.command\.begin`, ".command.begin"),
    (`logs\/begun`, "logs/begun"),
    (`try\ #1`, "try #1"),
    (`begun\ `, "begun "),
  )
  touch("t/{name}", 1)
  expect scan_with(["stage a|start {written}|end e"]).run.jobs[0].attempts == [:unended(1)]
}

test "one file can end a stage and start the next" {
  touch("t/in", 1)
  touch("t/middle", 2)
  touch("t/out", 4)
  found = scan_with(["stage a|start in|end middle", "stage b|start middle|end out"])
  expect found.run.jobs.map(job => job.attempts[0]) == [timed(1, 2), timed(2, 4)]
}

test "one file can't start and end the same stage" {
  touch("t/job.start", 1)
  expect scan_with(["stage a|start job.start|end job.*"]) fails AmbiguousMarker {
    path: "t/job.start",
    stage: "a",
  }
}

test "under any plan, each marker is found once, in its own stage and task" (seed: u64) {
  for index, whole in plain_runs(seed)[..3] {
    sketch = whole.seen()
    write_jobs("{index}", sketch.jobs)
    found = scan_with([sketch.plan_text], "{index}")
    expect found.run == sketch.run() and found.skipped.is_empty()
  }
}
