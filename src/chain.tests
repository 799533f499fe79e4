import ./fixtures {
  Leftovers, generated_run, job_of, pipeline_run, pipeline_waits, plan_text, timed,
}
import ./plan
import ./sketches { all_sketches }
import ./slow_chain { expected_steps }

// Each step's job and its range of attempts, with a question mark if it isn't known to be released.
fn chain_of(jobs: [Job]) -> Text {
  run = pipeline_run(jobs)
  trace_back(run)
    .map(step => {
      doubt = if step.is_released { "" } else { "?" }
      "{run.describe(run.jobs[step.job])} {step.first}-{step.last}{doubt}"
    })
    .join(", ")
}

test "the chain follows the dependency that ended last, within its own task" {
  expect chain_of([
    job_of(0, "x", [timed(0, 9)]),
    job_of(0, "y", [timed(0, 2)]),
    job_of(1, "x", [timed(9, 11)]),
    job_of(1, "y", [timed(10, 20)]),
    job_of(2, ".", [timed(25, 30)]),
  ]) == "a (y) 0-0, b (y) 0-0, merge (.) 0-0"
}

test "stages that take no time stay on the chain" {
  instant = [timed(5, 5)]
  expect chain_of([job_of(0, "x", instant), job_of(1, "x", instant), job_of(2, ".", instant)])
    == "a (x) 0-0, b (x) 0-0, merge (.) 0-0"
}

test "retries stay within one step, even if the first looks early" {
  b = job_of(1, "x", [:unended(each(4, 6)), timed(20, 30)])
  expect chain_of([job_of(0, "x", [timed(0, 5)]), b]) == "a (x) 0-0, b (x) 0-1"
}

test "a rerun of a dependency is on the chain only if it was waited for" {
  a = job_of(0, "x", [timed(0, 5), timed(20, 30)])
  expect chain_of([a, job_of(1, "x", [timed(6, 50)])]) == "a (x) 0-0, b (x) 0-0"
  expect chain_of([a, job_of(1, "x", [timed(6, 9), timed(40, 50)])]) == "a (x) 0-1, b (x) 1-1"
  expect chain_of([a, job_of(1, "x", [timed(6, 35), timed(40, 50)])]) == "a (x) 0-0, b (x) 0-1"
}

test "the chain doesn't jump over a stage with no markers" {
  expect chain_of([
    job_of(0, "x", [timed(0, 5)]),
    job_of(1, "x", []),
    job_of(2, ".", [timed(8, 9)]),
  ]) == "merge (.) 0-0?"
}

test "a dependency with no end leaves the release in doubt" {
  expect chain_of([
    job_of(0, "y", [timed(0, 0)]),
    job_of(1, "x", [:unended(1)]),
    job_of(1, "y", [timed(0, 5)]),
    job_of(2, ".", [timed(8, 9)]),
  ]) == "a (y) 0-0, b (y) 0-0, merge (.) 0-0?"
}

test "'after all' lets the chain cross to another task" {
  var run = pipeline_run([
    job_of(0, "x", [timed(0, 1)]),
    job_of(0, "y", [timed(0, 4)]),
    job_of(1, "x", [timed(5, 6)]),
  ])
  run.plan = plan.parse(plan_text(["stage a|start s|end e", "stage b|start s|end e|after all a"]))
  expect trace_back(run).map(step => Int(step.job)) == [1, 2]
}

test "the chain ends at the last marker, and goes back as far as it can" (
  leftovers: [Leftovers; 5],
) {
  run = generated_run(leftovers)
  steps = trace_back(run)
  latest = leftovers.flat_map(each => each.starts + each.ends).max() else {
    expect steps.is_empty()
    return
  }

  last = steps[steps.size - 1]
  expect run.jobs[last.job].attempts[last.last].extent().to == latest
  expect pipeline_waits[steps[0].job].all(other => run.jobs[other].attempts.is_empty())
}

test "a tie between tasks goes to the first" {
  tied: List<Job> = [
    job_of(0, "x", [timed(0, 0)]),
    job_of(1, "x", [timed(0, 5)]),
    job_of(1, "y", [timed(1, 5)]),
  ]
  expect chain_of(tied) == "a (x) 0-0, b (x) 0-0"
  expect chain_of(tied + [job_of(2, ".", [timed(6, 7)])]) == "a (x) 0-0, b (x) 0-0, merge (.) 0-0"
}

test "the chain matches a slow model, however jumbled the markers" (leftovers: [Leftovers; 5]) {
  run = generated_run(leftovers)
  expect trace_back(run) == expected_steps(run.jobs, pipeline_waits)
}

test "the chain matches that model under any plan" (seed: u64) {
  for sketch in all_sketches(seed) {
    run = sketch.run()
    expect trace_back(run) == expected_steps(run.jobs, sketch.waits_for, sketch.stranded)
  }
}
