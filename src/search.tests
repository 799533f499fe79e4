// Which tasks labels name, and which markers are theirs.
import random
import system { FakeDisk, FileTime }
import ./disk { report_on, scan_with, stamp, tasks_in, touch, write_jobs }
import ./fixtures { timed }
import ./labelled_sketches { Layout, make_labelled_run }
import ./sketches { SketchedJob }

with Fs, Disk, FileInfo, FileControl = FakeDisk.new()

test "if all the labels are in 'in', each matching folder is a task" {
  for at, name in ["s1/s1.start", "s1/s2.done", "s2/input"] { touch("align/{name}", at) }
  expect tasks_in(scan_with([`stage a|in align/{s}|start {s}.start|end {s}.done`]))
    == [("s=s1", [:unended(0)]), ("s=s2", [])]
}

test "otherwise the tasks are those that markers name, and each keeps its own" {
  for at, name in ["b1/start/x", "b1/start/y", "b2/done/x", "b1/done/x", "b3/start/.x"] {
    touch(name, at)
  }

  found = scan_with([`stage a|in {batch}|start start/{s}|end done/{s}`])
  expect tasks_in(found) == [
    ("batch=b1,s=x", [timed(0, 3)]),
    ("batch=b1,s=y", [:unended(1)]),
    ("batch=b2,s=x", [:unstarted(2)]),
  ]
  expect found.run.jobs.map(job => job.folder.join("/")) == ["b1", "b1", "b2"]
}

test "the first line that a file matches gives its labels" {
  touch("x.1.s", 0)
  (lines, task) = each((`start {a}.s|start {a}.*.s`, "a=x.1"), (`start {a}.*.s|start {a}.s`, "a=x"))
  expect tasks_in(scan_with([`stage a|in .|end {a}.e`, lines])) == [(task, [:unended(0)])]
}

test "a file can't start one task and end another" {
  touch("logs/s1.done.log", 0)
  expect scan_with([`stage a|in logs|start {s}.log|end {s}.done.log`]) fails AmbiguousMarker {
    path: "logs/s1.done.log",
    stage: "a",
  }
}

test "tasks are in order of their texts, with the labels as the plan first uses them" {
  for name in ["1_s10_x", "1_s1_x", "2_s1_x", "10_s1_x"] { touch("{name}/input", 0) }
  first = `stage a|in none/{sample}|start s|end e`
  expect tasks_in(scan_with([first, `stage b|in {chr}_{sample}_x|start s|end e`]))
      .map(task => task.0)
    == ["sample=s1,chr=1", "sample=s1,chr=10", "sample=s1,chr=2", "sample=s10,chr=1"]
}

test "a marker whose time can't be read still names its task" {
  stage = `stage a|in logs|start {s}.s|end {s}.e`
  touch("logs/x.e", 1)
  stamp(each("logs/y.s", "logs/y.e"), FileTime.from_seconds(Int.max_value()))
  expect tasks_in(scan_with([stage])) == [("s=x", [:unstarted(1)]), ("s=y", [])]
  expect scan_with([stage]).skipped.size == 1
}

test "in any layout, each marker is found once, in the task that its labels name" (seed: u64) {
  var rng = random.new(seed)
  for index in 0..2 {
    sketch = make_labelled_run(edit rng, Layout.all).seen()
    write_jobs("{index}", sketch.jobs)
    touch("{index}/input", 0)
    found = scan_with([sketch.plan_text], "{index}")
    expect found.run == sketch.run() and found.skipped.is_empty()
  }
}

test "the report is the same whether stages share the samples' folders or have their own" (
  seed: u64,
) {
  var rng = random.new(seed)
  sketch = make_labelled_run(edit rng, [:shared, :shared, :mixed]).seen()
  moved = sketch.jobs.map(job => {
    SketchedJob { ..job, path: job.path.replace("samples", "s{job.stage}") }
  })

  var lines = sketch.plan_text
  for stage in 0..5 {
    lines = lines.replace("s{stage}\nin samples", "s{stage}\nin s{stage}")
  }

  expect report_on("together", sketch.plan_text, sketch.jobs) == report_on("apart", lines, moved)
}
