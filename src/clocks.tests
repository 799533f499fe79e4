import ./attempts { Attempt }
import ./fixtures {
  Leftovers, generated_run, job_of, pipeline_run, pipeline_waits, plan_text, reversed, timed,
}
import ./runs { Job }
import ./sketches { all_sketches }

const now = Moment.from_ms(1000)

fn faults_of(jobs: [Job]) -> List<Fault> { faults(pipeline_run(jobs), now) }

test "a reversed attempt and a marker in the future are faults" {
  expect faults_of([job_of(0, "x", [reversed(5, 3)]), job_of(0, "y", [timed(0, 1007)])])
    == [Fault { job: 1, kind: :future, amount: 7 }, Fault { job: 0, kind: :reversed, amount: 2 }]
}

test "equal times are no fault" {
  a = job_of(0, "x", [timed(0, 5), timed(5, 9)])
  expect faults_of([a, job_of(1, "x", [timed(5, 1000)])]).is_empty()
}

test "a rerun of a dependency is only a fault if the dependent starts during it" {
  a = job_of(0, "x", [timed(0, 5), timed(20, 30)])
  expect faults_of([a, job_of(1, "x", [timed(6, 25)])]).is_empty()
  expect faults_of([a, job_of(1, "x", [timed(28, 40)])])
    == [Fault { job: 1, kind: :early(0), amount: 2 }]
}

test "another task's stage only matters with 'after all'" {
  var run = pipeline_run([job_of(0, "y", [timed(0, 9)]), job_of(1, "x", [timed(5, 6)])])
  expect faults(run, now).is_empty()
  run.plan = plan.parse(plan_text(["stage a|start s|end e", "stage b|start s|end e|after all a"]))
  expect faults(run, now) == [Fault { job: 1, kind: :early(0), amount: 4 }]
}

test "an early start is only checked against a stage's own 'after' lines" {
  a = job_of(0, "x", [timed(0, 9)])
  expect faults_of([a, job_of(1, "x", []), job_of(2, ".", [timed(5, 6)])]).is_empty()
}

// How long after the waiter opened a dependency was still at work, going by its markers alone. An
// attempt that began before its first end is no rerun, and only a start can fall in a rerun.
fn overrun(tried: [Attempt], waiter: Attempt) -> Int {
  at = waiter.opening()
  first = tried.filter_map(attempt => attempt.end()).min() else tried.first()?.opening() else at
  var amount = max(first - at, 0)
  start = waiter.start() else return amount
  for attempt in tried {
    if attempt is :timed(span) and first <= span.from < start { amount = max(amount, span.to - at) }
  }

  amount
}

test "early attempts match a comparison of every pair" (leftovers: [Leftovers; 5]) {
  run = generated_run(leftovers)
  var expected = List<(Int, Int)>()
  for index, job in run.jobs {
    for attempt in job.attempts {
      overruns = pipeline_waits[index].map(other => overrun(run.jobs[other].attempts, attempt))
      if overruns.max() is some(amount) and amount > 0 { expected.push((index, amount)) }
    }
  }

  early = faults(run, now).filter(fault => fault.kind is :early(_))
  expect early.map(fault => (Int(fault.job), Int(fault.amount))).sorted() == expected.sorted()
}

// For each attempt and each stage that it waits for, the job that kept it waiting the longest.
test "early attempts match that comparison under any plan, and blame the right job" (seed: u64) {
  for sketch in all_sketches(seed) {
    run = sketch.run()
    var expected = List<(Int, Int, Int)>()
    for index, job in run.jobs {
      for attempt in job.attempts {
        for stage, others in sketch.waits_for[index].group_by(other => run.jobs[other].stage) {
          overruns = others.map(other => overrun(run.jobs[other].attempts, attempt))
          if overruns.max() is some(amount) and amount > 0 { expected.push((index, stage, amount)) }
        }
      }
    }

    var found = List<(Int, Int, Int)>()
    for fault in faults(run, now) {
      :early(other) = fault.kind else continue
      found.push((fault.job, run.jobs[other].stage, fault.amount))
      expect sketch.waits_for[fault.job].has(other)
      expect run.jobs[fault.job].attempts.any(attempt => {
        overrun(run.jobs[other].attempts, attempt) == fault.amount
      })
    }

    expect found.sorted() == expected.sorted()
  }
}
