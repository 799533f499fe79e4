import ../chain
import ../clocks { Fault }
import ../fixtures { Instant, plan_text, timed }
import ../plan
import ../runs { Job }

// Any two of these patterns that could name related folders do so in this tree.
const patterns: List<Text> = [".", "*", "t*", "*1", "n2", "*/*", "t*/p", "*2/?", "n1/q"]
const tree: List<Text> = ["", "n1", "n2", "t1", "t2", "n1/p", "n1/q", "n2/p", "t1/p", "t2/p"]

fn names_in(folder: Str) -> List<Text> {
  folder.split('/').filter(name => name != "").map(name => Text(name))
}

fn are_related(a: Str, b: Str) -> Bool { a.starts_with(b) or b.starts_with(a) }

// Stage b ran from 10 to 30 in this task. `ends` says when stage a ended in each of the tree's
// folders, if it left markers there.
fn expect_own_waits(stages: plan.Plan, task: Str, ends: [Instant?]) {
  var jobs = List<Job>(), awaited = List<Int>()
  for at, folder in tree {
    if not stages.stages[0].folders.matches(names_in(folder)) { continue }
    if are_related(folder, task) { awaited.push(jobs.size) }
    attempts = ends[at..at + 1].filter_map(end => end.map(to => timed(0, to)))
    jobs.push(Job { stage: 0, folder: names_in(folder), attempts })
  }

  waiter = jobs.size
  jobs.push(Job { stage: 1, folder: names_in(task), attempts: [timed(10, 30)] })
  run = Run { plan: stages, jobs }
  steps = chain.trace_back(run)
  faults = clocks.faults(run, Moment.from_ms(1000))
  is_cut_short = caveats(run, steps).contains("cut short")

  last_end = awaited.filter_map(job => jobs[job].extent()?.to).max() else {
    expect steps.size == 1 and faults.is_empty()
    expect is_cut_short == not awaited.is_empty()
    return
  }

  blocker = awaited.first_where(job => jobs[job].extent()?.to == last_end) else panic("one ended")
  expect steps.map(step => Int(step.job)) == [blocker, waiter] and not is_cut_short
  expect steps[1].is_released == awaited.all(job => not jobs[job].attempts.is_empty())
  if last_end > 10 {
    expect faults == [Fault { job: waiter, kind: :early(blocker), amount: last_end - 10 }]
  } else {
    expect faults.is_empty()
  }
}

test "whatever the patterns, a task waits in just the folders related to its own" (
  ends: [Instant?; 10],
) {
  for awaited in patterns {
    for waiter in patterns {
      text = plan_text(["stage a|in {awaited}|start s|end e", "stage b|in {waiter}|start s|end e"])
      unlinked = plan.parse(text).stages
      folders = unlinked.map(stage => tree.filter(each => stage.folders.matches(names_in(each))))
      if folders[1].any(task => folders[0].any(other => are_related(task, other))) {
        for task in folders[1] { expect_own_waits(plan.parse("{text}\nafter a"), task, ends) }
      } else {
        expect plan.parse("{text}\nafter a") fails plan.Mistake { line_number: 9, .. }
      }
    }
  }
}
