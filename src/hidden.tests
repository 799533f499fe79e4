// Which waits an obstacle or a withheld marker puts in doubt. ledger.tests checks the reasons that
// they're then given.
import file_details
import random
import system { FakeDisk, FileTime }
import ./chain
import ./disk { Obstacle, obstruct, scan_with, stamp, touch, work_and_merge, write_jobs }
import ./labelled_sketches { Layout, make_labelled_run }
import ./ledger
import ./reasons { Reason }
import ./runs { Job }
import ./sketches { Sketch, all_sketches, plain_runs }
import ./slow_chain { expected_steps }

with Fs, Disk, FileInfo, FileControl = FakeDisk.new()

fn reasons_on_chain(run: Run) -> List<Reason> {
  accounts = ledger.account(run, chain.trace_back(run)) else panic("the run has markers")
  accounts.entries.map(entry => entry.reason)
}

test "an obstacle inside a task puts a wait in doubt just if it could hide an awaited marker" {
  // The last stage has a use for each of these paths, so the walk notes them all.
  stages: List<Str> = [
    "stage fit|start try-*/started|end try-*/out/done",
    "stage plot|in */plots|start started|end done|after fit",
    "stage other|start */*/*/started|end */*/*/done",
  ]
  (path, wait) = each(
    ("s1/try-2", Reason.awaited_hidden),
    ("s1/try-2/out", Reason.awaited_hidden),
    ("s1/try-2/logs", Reason.queued),
    ("s1/try-2/out/done", Reason.queued),
    ("s1/inputs", Reason.queued),
    ("s2/try-2", Reason.queued),
  )
  for at, name in ["try-1/started", "try-1/out/done", "plots/started", "plots/done"] {
    touch("s1/{name}", at)
  }

  obstruct(path, each(Obstacle.all))
  run = scan_with(stages).run
  plot = chain.trace_back(run).last() else panic("the run has markers")
  expect run.obstacles.size == 1 and run.stage_name(run.jobs[plot.job]) == "plot"
  expect reasons_on_chain(run) == [:running, wait, :running]
}

test "a task's own wait is in doubt just if an obstacle is on the way to a marker of its own" {
  // How the paths of the markers begin: in the plan, and then for task @ in try #.
  (folders, pattern, prefix) = each(
    ("s*", "try-*/out/", "@/try-#/out/"),
    (`{s}`, "try-*/", "@/try-#/"),
    (".", `{s}/try-*/`, "@/try-#/"),
    (".", `try-*/{s}/`, "try-#/@/"),
    ("logs", `try-*/{s}.`, "logs/try-#/@."),
    ("logs", `{s}.try-*/`, "logs/@.try-#/"),
  )
  own = prefix.replace("@", "s1")
  var places = Set.of([Text("s1/inputs")])
  for task in ["s1", "s2"] {
    names = prefix.replace("@", task).replace("#", "2").split('/').map(name => Text(name))
    for depth in 1..names.size { places.add(names[..depth].join("/")) }
  }

  // The other stage has a use for each of these paths, so the walk notes them all.
  fit = "stage fit|in {folders}|start {pattern}started|end {pattern}done"
  other = "stage other|in .|start */*/*/*/s|end */*/*/*/e"
  obstacle = each(Obstacle.all)
  for index, path in places.keys().filter(place => not own.starts_with("{place}/")) {
    for at, (number, name) in [("1", "started"), ("1", "done"), ("3", "started"), ("3", "done")] {
      touch("{index}/{own.replace("#", number)}{name}", at)
    }

    obstruct("{index}/{path}", obstacle)
    run = scan_with([fit, other], "{index}").run
    wait: Reason = if own.replace("#", "2").starts_with("{path}/") {
      :own_hidden
    } else {
      :retrying
    }

    expect run.obstacles.size == 1 and reasons_on_chain(run) == [:running, wait, :running]
  }
}

// Leaves what can be seen of a run, with an obstacle at `path`, and checks what the survey finds.
fn expect_seen(below: Str, seen: Sketch, path: Str, obstacle: Obstacle) {
  write_jobs(below, seen.jobs.filter(job => job.path != path))
  obstruct("{below}/{path}", obstacle)
  run = scan_with([seen.plan_text], below).run
  expect run.jobs == seen.run().jobs
  expect chain.trace_back(run) == expected_steps(run.jobs, seen.waits_for, seen.stranded)
  for job in 0..run.jobs.size {
    expect may_await_hidden(run, job) == seen.awaits_hidden.has(job)
  }
}

// Each of these has a subfolder for every `in` that could match one, so what it could hide is just
// what it does hide.
const hiding_places: List<Text> = ["n1", "t1", "n1/p", "t1/p", "t1/q", "n1/p/x", "t1/p/y"]

test "under any plan, a wait is in doubt just if something that it awaited is out of sight" (
  seed: u64,
  obstacle: Obstacle,
) {
  for index, whole in plain_runs(seed)[..hiding_places.size] {
    path = hiding_places[index]
    expect_seen("{index}", whole.seen(path), path, obstacle)
  }
}

test "in any layout, a wait is in doubt just if a marker that it awaited could be out of sight" (
  seed: u64,
  obstacle: Obstacle,
) {
  var rng = random.new(seed)
  for index in 0..4 {
    whole = make_labelled_run(edit rng, Layout.all)
    path = rng.choice(whole.hiding_places()) else continue
    expect_seen("{index}", whole.seen(path), path, obstacle)
  }
}

const fit_in_tries = "stage fit|start try-*/started|end try-*/done"

// Three tries of stage fit in s1, and one in s2.
fn write_tries() {
  for at, folder in ["s2/try-1", "s1/try-1", "s1/try-2", "s1/try-3"] {
    touch("{folder}/started", 10 * at)
    touch("{folder}/done", 10 * at + 5)
  }
}

fn reasons_in_tries() -> List<Reason> { reasons_on_chain(scan_with([fit_in_tries]).run) }

test "a try that can be listed but not entered puts its own task's waits in doubt" {
  write_tries()
  file_details.chmod("run/s2/try-1", 0o400)
  expect reasons_in_tries() == [:running, :retrying, :running, :retrying, :running]
  file_details.chmod("run/s1/try-2", 0o400)
  expect reasons_in_tries() == [:running, :own_hidden, :running]
}

// A folder is the only entry whose kind the walk has to look up here. Some file systems make it
// look up every entry's.
test "a marker is hidden if the walk can't even look at the entry that has its name" {
  touch("tasks/a/done/inside", 9)
  file_details.chmod("run/tasks/a", 0o400)
  expect scan_with(work_and_merge).skipped.map(each => each.path) == ["tasks/a/done"]
  expect scan_with(work_and_merge).run.jobs[0].has_hidden_marker
}

test "a withheld marker stays hidden if another of its task's has an impossible date" {
  write_tries()
  stamp(each("s1/try-1/done", "s1/try-3/done"), FileTime.from_seconds(Int.max_value()))
  file_details.chmod("run/s1/try-2", 0o400)
  expect scan_with([fit_in_tries]).run.jobs[0].has_hidden_marker
}

test "a marker with a wild or impossible date isn't hidden" {
  write_tries()
  time = FileTime.from_seconds(each(1_000_000_000, Int.max_value()))
  for name in ["started", "done"] { stamp("s1/try-2/{name}", time) }
  expect reasons_in_tries() == [:running, :retrying, :running]
}

test "a withheld marker puts just the waits for its task in doubt, under any plan" (seed: u64) {
  var rng = random.new(seed)
  for sketch in all_sketches(seed) {
    whole = sketch.run()
    jobs = whole.jobs.map(job => Job { ..job, has_hidden_marker: rng.chance(0.1) })
    run = Run { ..whole, jobs }
    expect chain.trace_back(run) == expected_steps(jobs, sketch.waits_for, sketch.stranded)
    for waiter, others in sketch.waits_for {
      expect may_await_hidden(run, waiter) == others.any(other => jobs[other].has_hidden_marker)
    }
  }
}
