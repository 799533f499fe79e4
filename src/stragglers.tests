import ./fixtures { job_of, pipeline_run, reversed, timed }

fn stragglers_of(jobs: [Job]) -> List<Int> {
  run = pipeline_run(jobs)
  find(run, summarize_stages(run)).map(straggler => Int(straggler.job))
}

fn lasting(stage: Size, lengths: [Int]) -> List<Job> {
  lengths.map(length => job_of(stage, "t", [timed(0, length)]))
}

test "a straggler took over one and a half times the median" {
  expect stragglers_of(lasting(0, [100, 100, 100, 150, 151])) == [4]
  expect stragglers_of(lasting(0, [900, 100])) == [0]
  expect stragglers_of(lasting(0, [0, 0])).is_empty()
}

test "stragglers are ranked by time lost, each against its own stage" {
  expect stragglers_of(lasting(0, [1, 1, 50]) + lasting(1, [100, 100, 200])) == [5, 2]
}

test "timed attempts add up, and a job with no timed finish has no working time" {
  run = pipeline_run([
    job_of(0, "retried", [timed(0, 30), :unended(40), timed(90, 100)]),
    job_of(0, "died", [timed(0, 1), :unended(2)]),
    job_of(0, "skewed", [reversed(5, 3)]),
  ])
  stages = summarize_stages(run)
  expect stages[0] == StageSummary { tasks: 3, timed: 1, median: 40, longest: 40 }
  expect stages[1] == StageSummary { tasks: 0, timed: 0, median: none, longest: none }
}
