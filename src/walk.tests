// What the walk makes of links, unreadable folders and odd times.
import file_details
import system { FakeDisk, FileTime }
import ./disk { obstruct, scan_with, stamp, touch, work_and_merge }
import ./runs { Job }
import ./sketches { plain_runs }

with Fs, Disk, FileInfo, FileControl = FakeDisk.new()

test "a link to a task is reported, and is a task whose markers aren't counted twice" {
  touch("tasks/a/done", 9)
  file_details.make_symlink("a", "run/tasks/latest")
  expect scan_with(work_and_merge).skipped == [Skipped { path: "tasks/latest", reason: :link }]
  expect scan_with(work_and_merge).run.jobs.filter(job => job.stage == 0) == [
    Job { stage: 0, folder: ["tasks", "a"], attempts: [:unstarted(9)] },
    Job { stage: 0, folder: ["tasks", "latest"], attempts: [] },
  ]
}

test "a link that's a marker is still reported if it stands for other tasks' folder" {
  touch("store/a/done", 9)
  file_details.make_symlink("store", "run/tasks")
  found = scan_with(work_and_merge + ["stage fetch|in .|start fetch.start|end tasks"])
  expect found.skipped == [Skipped { path: "tasks", reason: :link }]
  expect found.run.jobs.last()?.attempts is some([:unstarted(_)])
  expect found.run.obstacles == [["tasks"]]
}

test "under any plan, a link on the way to a marker is reported, whatever else it matches" (
  seed: u64,
) {
  sketch = plain_runs(seed)[0].seen()
  for index, job in sketch.jobs.filter(each => each.path != ".") {
    names = job.path.split('/').list()
    for depth in 1..=names.size {
      (run, link) = ("{index}-{depth}", names[..depth].join("/"))
      obstruct("{run}/{link}", :link)
      for marker in ["start other", "start {link}", "end {link}", "end *", "end */*"] {
        found = scan_with([sketch.plan_text, "stage extra|in .|start s|end e|{marker}"], run)
        expect found.skipped == [Skipped { path: link, reason: :link }]
      }
    }
  }
}

test "an unreadable folder is reported, unless the plan has no use for it" {
  for name in ["tasks/a/done", "tasks/b/done", "private/done"] { touch(name, 9) }
  file_details.chmod("run/tasks/a", 0)
  file_details.chmod("run/private", 0)
  expect scan_with(work_and_merge).skipped
    == [Skipped { path: "tasks/a", reason: :unreadable("access is denied") }]
  expect scan_with(work_and_merge).run.jobs[1].attempts == [:unstarted(9)]
}

test "an unreadable task counts once, and a folder with a marker's name isn't entered" {
  for name in ["tasks/a/done/inside", "tasks/b/done"] { touch(name, 9) }
  file_details.chmod("run/tasks/a/done", 0)
  file_details.chmod("run/tasks/b", 0)
  expect scan_with(work_and_merge).skipped.map(each => each.path) == ["tasks/b"]
  expect scan_with(work_and_merge).run.jobs.map(job => job.task_name())
    == ["tasks/a", "tasks/b", "."]
}

test "a marker whose time can't be read is reported and not used" {
  touch("tasks/a/done", 9)
  file_details.chmod("run/tasks/a", 0o400)
  expect scan_with(work_and_merge).run.jobs[0].attempts.is_empty()
  expect scan_with(work_and_merge).skipped
    == [Skipped { path: "tasks/a/done", reason: :unreadable("access is denied") }]
  expect scan_with(work_and_merge).run.obstacles.is_empty()
}

test "a time before 1970 is rounded down like any other" {
  stamp("merge.done", FileTime.from_nanos(-1))
  expect scan_with(work_and_merge).run.jobs[0].attempts == [:unstarted(-1)]
}

test "a time that no calendar has is reported and not used" {
  stamp("merge.done", FileTime.from_seconds(each(300_000_000_000, Int.max_value())))
  expect scan_with(work_and_merge).run.jobs[0].attempts.is_empty()
  expect scan_with(work_and_merge).skipped[0].reason
    == :unreadable("its time is outside the years 0 to 9999")
}
