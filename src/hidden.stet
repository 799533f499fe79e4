// What the survey may not have seen. An obstacle, which is a link or an unreadable folder, can hide
// tasks and markers. A folder can also list a marker and withhold its time.
import ./labels { Label, agree, differ }
import ./pattern { Pattern, are_nested, labels_only_grow }
import ./plan { Stage }
import ./runs { Run, is_declared, is_in_scope, waits_for }

// No folder withheld the time of one of the job's own markers. No obstacle is at or above the job's
// folder, or on the way to such a marker.
pub spec fn is_in_sight(run: Run, index: Int) -> Bool {
  job = run.jobs.get(index) else return false
  stage = run.plan.stages[job.stage]
  not job.has_hidden_marker and every path: List<Text> {
    every labels: List<Label> {
      every obstacle in run.obstacles {
        if hides(stage, obstacle, path, labels) and not differ(job.labels, labels) {
          not job.folder.is_prefix_of(path)
        }
      }
    }
  }
}

// Whether a folder withheld the time of one of the job's own markers, or an obstacle could hide
// one.
pub fn may_hide_marker_of(run: Run, index: Size) -> Bool {
  claim result or is_in_sight(run, index)

  job = run.jobs[index]
  stage = run.plan.stages[job.stage]
  job.has_hidden_marker or run.obstacles.any(obstacle => {
    are_nested(job.folder, obstacle) and may_hide_behind(stage, obstacle, job.labels)
  })
}

// No folder withheld the time of a marker of a task that this job waits for. No obstacle hides such
// a marker, or such a task, whether or not the run has that task.
pub spec fn awaits_nothing_hidden(run: Run, waiter: Int) -> Bool {
  job = run.jobs.get(waiter) else return false
  (every other, awaited in run.jobs {
    if is_declared(run, waiter, other) { not awaited.has_hidden_marker }
  })
    and every path: List<Text> {
      every labels: List<Label> {
        every obstacle in run.obstacles {
          every dependency in run.plan.stages[job.stage].after {
            awaited = run.plan.stages[dependency.stage]
            if hides(awaited, obstacle, path, labels) {
              not is_in_scope(dependency.scope, job, path.first_items(awaited.depth()), labels)
            }
          }
        }
      }
    }
}

// Whether a task that this job waits for could be hidden, or a marker of one.
pub fn may_await_hidden(run: Run, waiter: Size) -> Bool {
  claim result or awaits_nothing_hidden(run, waiter)

  job = run.jobs[waiter]
  after = run.plan.stages[job.stage].after
  if run.jobs.any(other => other.has_hidden_marker and waits_for(after, job, other)) { return true }
  after.any(dependency => {
    awaited = run.plan.stages[dependency.stage]
    run.obstacles.any(obstacle => match dependency.scope {
      :nested => may_hide_behind(awaited, obstacle, [])
        and are_nested(job.folder, obstacle.first_items(awaited.depth()))
      :labels => may_hide_behind(awaited, obstacle, job.labels)
      :all => may_hide_behind(awaited, obstacle, [])
    })
  })
}

// The obstacle is at or above one of the stage's folders, or on the way to one of its markers. That
// has this path, and gives these labels.
spec fn hides(stage: Stage, obstacle: [Text], path: [Text], labels: [Label]) -> Bool {
  obstacle.is_prefix_of(path)
    and (stage.folders.gives(path, labels)
      or obstacle.size < path.size and any marker in stage.starts + stage.ends {
        stage.folders.join(marker).gives(path, labels)
      })
}

// Whether an obstacle at this path could hide one of the stage's tasks that agrees with these
// labels, or a marker of one.
fn may_hide_behind(stage: Stage, obstacle: [Text], labels: [Label]) -> Bool {
  claim every path: List<Text> {
    every given: List<Label> {
      if hides(stage, obstacle, path, given) and not differ(labels, given) { result }
    }
  }

  may_lead_to(stage.folders, obstacle, labels) or (stage.starts + stage.ends).any(marker => {
    whole = stage.folders.join(marker)
    obstacle.size < whole.names.size and may_lead_to(whole, obstacle, labels)
  })
}

// Whether a path at or inside the folder could match, and agree with these labels.
fn may_lead_to(pattern: Pattern, folder: [Text], labels: [Label]) -> Bool {
  claim every path: List<Text> {
    every given: List<Label> {
      if folder.is_prefix_of(path) and pattern.gives(path, given) and not differ(labels, given) {
        result
      }
    }
  } by {
    labels_only_grow(pattern, folder, path)
  }

  folder.size <= pattern.names.size and pattern.read(folder) is some(given) and agree(labels, given)
}
