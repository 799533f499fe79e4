// A slow model of the chain, from the rules in README.md and NOTES.md. It goes back one attempt at
// a time, and shares no code with chain.stet or holds.stet.
import ./attempts { Attempt }
import ./chain { Step }
import ./runs { Job }

// A job's position, and that of one of its attempts.
data AttemptId { job: Int, attempt: Int }

// `waits_for` has the positions of the jobs that each job waits for, and `stranded` those of the
// jobs that wait for a folder that isn't there.
pub fn expected_steps(jobs: [Job], waits_for: [List<Int>], stranded: [Int] = []) -> List<Step> {
  var steps = List<Step>(), next = last_marker(jobs)
  while next is some(last) {
    (tried, others) = (jobs[last.job].attempts, waits_for[last.job])
    var first = last.attempt
    while first > 0 and not is_rerun_to_blame(jobs, others, tried[..first], tried[first]) {
      first -= 1
    }

    is_released = not stranded.has(last.job) and others.all(other => {
      awaited(jobs[other].attempts, tried[first]).last() is some(index)
        and jobs[other].attempts[index].end() is not none
    })

    ending = tried[last.attempt]
    until = if steps.is_empty() { max(opened(ending), closed(ending)) } else { closed(ending) }
    steps.insert(0, Step { job: last.job, first, last: last.attempt, until, is_released })
    next = blocker(jobs, others, tried[first])
  }

  steps
}

fn markers(attempt: Attempt) -> List<Int> {
  [attempt.start(), attempt.end()].filter_map(marker => marker.map(at => Int(at)))
}

fn opened(attempt: Attempt) -> Int { markers(attempt)[0] }

fn closed(attempt: Attempt) -> Int { markers(attempt).reversed()[0] }

// A tie goes to the later stage, and then to the first task by its texts or its folder, and then to
// that task's last attempt.
fn latest(jobs: [Job], timed: [(Int, AttemptId)]) -> AttemptId? {
  ranked = timed.sorted_by(((at, each)) => {
    (-at, -jobs[each.job].stage, tie_breaker(jobs[each.job]), -each.attempt)
  })

  ranked.first()?.1
}

fn tie_breaker(job: Job) -> List<Text> {
  if job.labels.is_empty() { job.folder } else { job.labels.map(label => label.text) }
}

fn last_marker(jobs: [Job]) -> AttemptId? {
  var timed = List<(Int, AttemptId)>()
  for index, job in jobs {
    for attempt, each in job.attempts {
      for at in markers(each) { timed.push((at, AttemptId { job: index, attempt })) }
    }
  }

  latest(jobs, timed)
}

// A stage waits for its dependency's first end, for whatever was over when it started, and for any
// rerun that was under way. An attempt that began before the first end is no rerun. With no start,
// it waits for no rerun whose end is later than its own.
fn awaited(tried: [Attempt], waiter: Attempt) -> List<Int> {
  first_end = tried.filter_map(attempt => attempt.end()).min()
  first = tried.find_where(attempt => attempt.end() == first_end) else return []
  List.filled_by(tried.size, index => Int(index)).filter(index => {
    is_under_way =
      waiter.start() is some(start) and closed(tried[first]) <= opened(tried[index]) < start
    index == first or closed(tried[index]) <= opened(waiter) or is_under_way
  })
}

// The dependency that ended last. One with no end competes by its start.
fn blocker(jobs: [Job], others: [Int], waiter: Attempt) -> AttemptId? {
  var timed = List<(Int, AttemptId)>()
  for job in others {
    for attempt in awaited(jobs[job].attempts, waiter) {
      timed.push((closed(jobs[job].attempts[attempt]), AttemptId { job, attempt }))
    }
  }

  latest(jobs, timed)
}

// The retry waited for a rerun that the attempt before it didn't, and that outlasted all of the
// earlier attempts.
fn is_rerun_to_blame(jobs: [Job], others: [Int], earlier: [Attempt], retry: Attempt) -> Bool {
  rerun = blocker(jobs, others, retry) else return false
  tried = jobs[rerun.job].attempts
  not awaited(tried, earlier[earlier.size - 1]).has(rerun.attempt)
    and earlier.all(each => closed(each) <= closed(tried[rerun.attempt]))
}
