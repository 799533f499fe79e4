import file_details
import random { Rng }
import system { FakeDisk, FileTime }
import ./fixtures { timed }
import ./disk {
  Obstacle, obstruct, report_on, scan_with, stamp, tasks_in, touch, work_and_merge, write_jobs,
}
import ./labelled_sketches { Layout, make_labelled_run }
import ./search { AmbiguousMarker }
import ./sketches { Sketch, SketchedJob, Try, plain_runs }

with Fs, Disk, FileInfo, FileControl = FakeDisk.new()

test "each matching folder is a job, with its markers in order of time" {
  touch("tasks/a/try-9/start", 1)
  touch("tasks/a/try-10/start", 5)
  touch("tasks/a/done", 9)
  touch("tasks/b/input", 2)
  touch("tasks/b/done/is-a-folder", 2)
  touch("tasks/.snapshot/done", 3)
  touch("tasks/readme", 4)
  touch("merge.done", 20)
  expect scan_with(work_and_merge).skipped.is_empty()
  expect scan_with(work_and_merge).run.jobs == [
    Job { stage: 0, folder: ["tasks", "a"], attempts: [:unended(1), timed(5, 9)] },
    Job { stage: 0, folder: ["tasks", "b"], attempts: [] },
    Job { stage: 1, folder: [], attempts: [:unstarted(20)] },
  ]
}

test "every 'start' and 'end' line counts, and a file that matches two counts once" {
  for at, name in ["begun", "done", "second/begun", "failed/why"] { touch("t/{name}", at) }
  stage = "stage a|start begun|start b*|start second/begun|end done|end failed/why"
  expect scan_with([stage]).run.jobs
    == [Job { stage: 0, folder: ["t"], attempts: [timed(0, 1), timed(2, 3)] }]
}

test "a backslash makes a leading dot, a slash or a space literal too" {
  (written, name) = each(
    (`\.command\.begin`, ".command.begin"),
    (`logs\/begun`, "logs/begun"),
    (`try\ #1`, "try #1"),
    (`begun\ `, "begun "),
  )
  touch("t/{name}", 1)
  expect scan_with(["stage a|start {written}|end e"]).run.jobs[0].attempts == [:unended(1)]
}

test "one file can end a stage and start the next" {
  touch("t/in", 1)
  touch("t/middle", 2)
  touch("t/out", 4)
  found = scan_with(["stage a|start in|end middle", "stage b|start middle|end out"])
  expect found.run.jobs.map(job => job.attempts[0]) == [timed(1, 2), timed(2, 4)]
}

test "one file can't start and end the same stage" {
  touch("t/job.start", 1)
  expect scan_with(["stage a|start job.start|end job.*"]) fails AmbiguousMarker {
    path: "t/job.start",
    stage: "a",
  }
}

test "a link to a task is reported, and is a task whose markers aren't counted twice" {
  touch("tasks/a/done", 9)
  file_details.make_symlink("a", "run/tasks/latest")
  expect scan_with(work_and_merge).skipped == [Skipped { path: "tasks/latest", reason: :link }]
  expect scan_with(work_and_merge).run.jobs.filter(job => job.stage == 0) == [
    Job { stage: 0, folder: ["tasks", "a"], attempts: [:unstarted(9)] },
    Job { stage: 0, folder: ["tasks", "latest"], attempts: [] },
  ]
}

test "a link that's a marker is still reported if it stands for other tasks' folder" {
  touch("store/a/done", 9)
  file_details.make_symlink("store", "run/tasks")
  found = scan_with(work_and_merge + ["stage fetch|in .|start fetch.start|end tasks"])
  expect found.skipped == [Skipped { path: "tasks", reason: :link }]
  expect found.run.jobs.last()?.attempts is some([:unstarted(_)])
  expect found.run.obstacles == [["tasks"]]
}

test "an unreadable folder is reported, unless the plan has no use for it" {
  for name in ["tasks/a/done", "tasks/b/done", "private/done"] { touch(name, 9) }
  file_details.chmod("run/tasks/a", 0)
  file_details.chmod("run/private", 0)
  expect scan_with(work_and_merge).skipped
    == [Skipped { path: "tasks/a", reason: :unreadable("access is denied") }]
  expect scan_with(work_and_merge).run.jobs[1].attempts == [:unstarted(9)]
}

test "an unreadable task counts once, and a folder with a marker's name isn't entered" {
  for name in ["tasks/a/done/inside", "tasks/b/done"] { touch(name, 9) }
  file_details.chmod("run/tasks/a/done", 0)
  file_details.chmod("run/tasks/b", 0)
  expect scan_with(work_and_merge).skipped.map(each => each.path) == ["tasks/b"]
  expect scan_with(work_and_merge).run.jobs.map(job => job.task_name())
    == ["tasks/a", "tasks/b", "."]
}

test "a marker whose time can't be read is reported and not used" {
  touch("tasks/a/done", 9)
  file_details.chmod("run/tasks/a", 0o400)
  expect scan_with(work_and_merge).run.jobs[0].attempts.is_empty()
  expect scan_with(work_and_merge).skipped
    == [Skipped { path: "tasks/a/done", reason: :unreadable("access is denied") }]
  expect scan_with(work_and_merge).run.obstacles.is_empty()
}

test "a time before 1970 is rounded down like any other" {
  stamp("merge.done", FileTime.from_nanos(-1))
  expect scan_with(work_and_merge).run.jobs[0].attempts == [:unstarted(-1)]
}

test "a time that no calendar has is reported and not used" {
  stamp("merge.done", FileTime.from_seconds(each(300_000_000_000, Int.max_value())))
  expect scan_with(work_and_merge).run.jobs[0].attempts.is_empty()
  expect scan_with(work_and_merge).skipped[0].reason
    == :unreadable("its time is outside the years 0 to 9999")
}

test "under any plan, each marker is found once, in its own stage and task" (seed: u64) {
  for index, whole in plain_runs(seed)[..3] {
    sketch = whole.seen()
    write_jobs("{index}", sketch.jobs)
    found = scan_with([sketch.plan_text], "{index}")
    expect found.run == sketch.run() and found.skipped.is_empty()
  }
}

test "under any plan, a link on the way to a marker is reported, whatever else it matches" (
  seed: u64,
) {
  sketch = plain_runs(seed)[0].seen()
  for index, job in sketch.jobs.filter(each => each.path != ".") {
    names = job.path.split('/').list()
    for depth in 1..=names.size {
      (run, link) = ("{index}-{depth}", names[..depth].join("/"))
      obstruct("{run}/{link}", :link)
      for marker in ["start other", "start {link}", "end {link}", "end *", "end */*"] {
        found = scan_with([sketch.plan_text, "stage extra|in .|start s|end e|{marker}"], run)
        expect found.skipped == [Skipped { path: link, reason: :link }]
      }
    }
  }
}

test "if all the labels are in 'in', each matching folder is a task" {
  for at, name in ["s1/s1.start", "s1/s2.done", "s2/input"] { touch("align/{name}", at) }
  expect tasks_in(scan_with([`stage a|in align/{s}|start {s}.start|end {s}.done`]))
    == [("s=s1", [:unended(0)]), ("s=s2", [])]
}

test "otherwise the tasks are those that markers name, and each keeps its own" {
  for at, name in ["b1/start/x", "b1/start/y", "b2/done/x", "b1/done/x", "b3/start/.x"] {
    touch(name, at)
  }

  found = scan_with([`stage a|in {batch}|start start/{s}|end done/{s}`])
  expect tasks_in(found) == [
    ("batch=b1,s=x", [timed(0, 3)]),
    ("batch=b1,s=y", [:unended(1)]),
    ("batch=b2,s=x", [:unstarted(2)]),
  ]
  expect found.run.jobs.map(job => job.folder.join("/")) == ["b1", "b1", "b2"]
}

test "the first line that a file matches gives its labels" {
  touch("x.1.s", 0)
  (lines, task) = each((`start {a}.s|start {a}.*.s`, "a=x.1"), (`start {a}.*.s|start {a}.s`, "a=x"))
  expect tasks_in(scan_with([`stage a|in .|end {a}.e`, lines])) == [(task, [:unended(0)])]
}

test "a file can't start one task and end another" {
  touch("logs/s1.done.log", 0)
  expect scan_with([`stage a|in logs|start {s}.log|end {s}.done.log`]) fails AmbiguousMarker {
    path: "logs/s1.done.log",
    stage: "a",
  }
}

test "tasks are in order of their texts, with the labels as the plan first uses them" {
  for name in ["1_s10_x", "1_s1_x", "2_s1_x", "10_s1_x"] { touch("{name}/input", 0) }
  first = `stage a|in none/{sample}|start s|end e`
  expect tasks_in(scan_with([first, `stage b|in {chr}_{sample}_x|start s|end e`]))
      .map(task => task.0)
    == ["sample=s1,chr=1", "sample=s1,chr=10", "sample=s1,chr=2", "sample=s10,chr=1"]
}

const flat_stage = `stage a|in logs|start {s}.s|end {s}.e`

test "a marker whose time can't be read still names its task" {
  touch("logs/x.e", 1)
  stamp(each("logs/y.s", "logs/y.e"), FileTime.from_seconds(Int.max_value()))
  expect tasks_in(scan_with([flat_stage])) == [("s=x", [:unstarted(1)]), ("s=y", [])]
  expect scan_with([flat_stage]).skipped.size == 1
}

test "in any layout, each marker is found once, in the task that its labels name" (seed: u64) {
  var rng = random.new(seed)
  for index in 0..2 {
    sketch = make_labelled_run(edit rng, Layout.all).seen()
    write_jobs("{index}", sketch.jobs)
    touch("{index}/input", 0)
    found = scan_with([sketch.plan_text], "{index}")
    expect found.run == sketch.run() and found.skipped.is_empty()
  }
}

test "the report is the same whether stages share the samples' folders or have their own" (
  seed: u64,
) {
  var rng = random.new(seed)
  sketch = make_labelled_run(edit rng, [:shared, :shared, :mixed]).seen()
  moved = sketch.jobs.map(job => {
    SketchedJob { ..job, path: job.path.replace("samples", "s{job.stage}") }
  })

  var lines = sketch.plan_text
  for stage in 0..5 {
    lines = lines.replace("s{stage}\nin samples", "s{stage}\nin s{stage}")
  }

  expect report_on("together", sketch.plan_text, sketch.jobs) == report_on("apart", lines, moved)
}
