// A run's schedule, as rebuilt from its markers.
import time
import ./attempts { Attempt, are_in_order, stay_in_order }
import ./labels { Label, differ }
import ./pattern { are_nested }
import ./plan { Dependency, Plan, Scope }
import ./timing { Span, Time }

// A task is known by its labels, wherever its files are. Without any, it's known by its folder.
pub type Task = folder(List<Text>) | labels(List<Label>)

pub fn Task.name(self) -> Text {
  match self {
    :folder(names) => if names.is_empty() { "." } else { names.join("/") }
    :labels(labels) => labels.map(label => "{label.name}={label.text}").join(",")
  }
}

// One stage of one task. Its attempts are oldest first, and there may be none.
pub data Job {
  stage: Size,
  folder: List<Text>,  // The one that matches the stage's `in`. Tasks with labels may share it.
  labels: List<Label> = [],
  attempts: List<Attempt>,
  has_hidden_marker: Bool = false,  // A folder listed one of its markers, but withheld the time.
} where are_in_order(attempts)

pub fn Job.task(self) -> Task {
  if @labels.is_empty() { :folder(@folder) } else { :labels(@labels) }
}

pub fn Job.task_name(self) -> Text { @task().name() }

// From the job's earliest marker to its latest.
pub fn Job.extent(self) -> Span? {
  claim if result is some(span) {
    (every each in @attempts {
      span.from <= each.extent().from and each.extent().to <= span.to
    })
      and (any each in @attempts { each.extent().from == span.from })
      and (any each in @attempts { each.extent().to == span.to })
  } else {
    @attempts.is_empty()
  }

  proof stay_in_order(@attempts)
  Span { from: (try @attempts.first()).extent().from, to: (try @attempts.last()).extent().to }
}

// A dependent that opened at `opening` had to wait for this attempt. It's the first that ended, or
// a rerun that was under way or over by then.
pub spec fn Job.is_awaited(self, index: Int, opening: Int) -> Bool {
  attempt = @attempts.get(index) else return false
  first = @attempts.find_where(each => each.end() is not none) else 0
  index == first or index > first and (attempt.opening() < opening or attempt.closing() <= opening)
}

pub spec fn Job.is_last_awaited(self, index: Int, opening: Int) -> Bool {
  @is_awaited(index, opening)
    and every later in index + 1..@attempts.size { not @is_awaited(later, opening) }
}

// A dependent that opens at `from` or later had to wait for this attempt, which closed at `until`.
pub data Hold { job: Size, attempt: Size, from: Time, until: Time }

// Of holds that are in order of `from`, the one that applies to an attempt with this opening.
pub fn hold_at(holds: [Hold], opening: Time) -> Hold? {
  holds[..holds.partition_point(hold => hold.from <= opening)].last()
}

// A job's folder is as deep as its stage's `in`, and it has one text for each of its stage's
// labels.
pub data Run {
  plan: Plan,
  jobs: List<Job>,
  obstacles: List<List<Text>> = [],  // The links and unreadable folders that the walk stopped at.
}
  where jobs.all(job => {
    plan.stages.get(job.stage) is some(stage)
      and job.folder.size == stage.depth()
      and job.labels.size == stage.labels.size
      and every i, label in job.labels { label.name == stage.labels[i] }
  })

// A dependency with this scope has the job wait for a task with this folder and these labels.
pub spec fn is_in_scope(scope: Scope, waiter: Job, folder: [Text], labels: [Label]) -> Bool {
  match scope {
    :nested => every i in 0..min(waiter.folder.size, folder.size) { waiter.folder[i] == folder[i] }
    :labels => not differ(waiter.labels, labels)
    :all => true
  }
}

// The plan says that the job `later` waits for the job `earlier`.
pub spec fn is_declared(run: Run, later: Int, earlier: Int) -> Bool {
  waiter = run.jobs.get(later) else return false
  awaited = run.jobs.get(earlier) else return false
  stage = run.plan.stages.get(waiter.stage) else return false
  any dependency in stage.after {
    dependency.stage == awaited.stage
      and is_in_scope(dependency.scope, waiter, awaited.folder, awaited.labels)
  }
}

// Without `after all`, no task waits for one that has a different text for a label that they share.
pub proof fn waits_keep_to_labels(run: Run, later: Size, earlier: Size) {
  require is_declared(run, later, earlier)
  require differ(run.jobs[later].labels, run.jobs[earlier].labels)
  claim run.plan.stages[run.jobs[later].stage].after.any(dependency => {
    dependency.stage == run.jobs[earlier].stage and dependency.scope is :all
  })
}

// The part of a job's task that one of `stage`'s dependencies goes by. A job of that stage waits
// for just those of the awaited stage that have the same part.
pub fn Run.shared_part(self, stage: Size, dependency: Dependency, job: Job) -> Task {
  waiter = @plan.stages[stage]
  awaited = @plan.stages[dependency.stage]
  match dependency.scope {
    :nested => :folder(job.folder[..min(waiter.depth(), awaited.depth())])
    :labels => :labels(
      job.labels.filter(label => waiter.labels.has(label.name) and awaited.labels.has(label.name))
    )
    :all => :folder([])
  }
}

pub proof fn same_part_is_declared(run: Run, dependency: Dependency, later: Size, earlier: Size) {
  require later < run.jobs.size and earlier < run.jobs.size

  spec waiter = run.jobs[later]
  spec awaited = run.jobs[earlier]

  require run.plan.stages[waiter.stage].after.has(dependency) and awaited.stage == dependency.stage
  require run.shared_part(waiter.stage, dependency, waiter)
    == run.shared_part(waiter.stage, dependency, awaited)

  claim is_declared(run, later, earlier)
}

// No link or unreadable folder is at or above the job's folder, or on the way to a marker of its
// own.
pub spec fn is_in_sight(run: Run, index: Int) -> Bool {
  job = run.jobs.get(index) else return false
  stage = run.plan.stages[job.stage]
  not job.has_hidden_marker and every path: List<Text> {
    every obstacle in run.obstacles {
      if stage.hides(obstacle, path, job.labels) { not job.folder.is_prefix_of(path) }
    }
  }
}

// Whether a link or an unreadable folder could hide one of the job's own markers.
pub fn Run.may_hide_marker_of(self, index: Size) -> Bool {
  claim result or is_in_sight(self, index)

  job = @jobs[index]
  stage = @plan.stages[job.stage]
  job.has_hidden_marker or @obstacles.any(obstacle => {
    are_nested(job.folder, obstacle) and stage.may_hide_behind(obstacle, job.labels)
  })
}

pub fn Run.stage_name(self, job: Job) -> Text { @plan.stages[job.stage].name }

pub fn Run.describe(self, job: Job) -> Text { "{@stage_name(job)} ({job.task_name()})" }

// From the run's earliest marker to its latest.
pub fn Run.extent(self) -> Span? {
  claim if result is some(span) {
    (every job in @jobs {
      if job.extent() is some(own) { span.from <= own.from and own.to <= span.to }
    })
      and (any job in @jobs { job.extent()?.from == span.from })
      and (any job in @jobs { job.extent()?.to == span.to })
  } else {
    every job in @jobs { job.attempts.is_empty() }
  }

  extents = @jobs.filter_map(job => job.extent())
  Span {
    from: try extents.map(span => span.from).min(),
    to: try extents.map(span => span.to).max(),
  }
}

// The ways in which a job held up its dependents, oldest first. They all had to wait for its first
// end. A rerun after that only holds those that opened once it was under way.
pub fn Run.holds(self, job: Size) -> List<Hold> {
  claim every hold in result { hold.job == job }
  claim are_holds_of(@jobs[job], result)

  tried = @jobs[job].attempts
  first = tried.find_where(attempt => attempt.end() is not none) else 0
  var holds = List<Hold>()
  for attempt in first..tried.size {
    invariant holds.size == attempt - first

    until = tried[attempt].closing()
    from = if attempt == first { time.min_millis } else { min(tried[attempt].opening() + 1, until) }
    holds.push(Hold { job, attempt, from, until })
  }

  holds
}

// There's a hold for each attempt from the first that ended.
spec fn are_holds_of(job: Job, holds: [Hold]) -> Bool {
  first = job.attempts.find_where(each => each.end() is not none) else 0
  holds.size == job.attempts.size - first
    and every i, hold in holds { hold.attempt == first + i and is_hold_of(job, hold) }
}

spec fn is_hold_of(job: Job, hold: Hold) -> Bool {
  job.attempts.get(hold.attempt)?.closing() == hold.until and every opening: Time {
    (hold.from <= opening) == job.is_awaited(hold.attempt, opening)
  }
}

// This is the job's last awaited attempt, and no awaited one closed later. It's none if there's
// none.
pub spec fn is_last_hold(run: Run, job: Int, found: Hold?, opening: Int) -> Bool {
  awaited = run.jobs.get(job) else return false
  hold = found else return awaited.attempts.is_empty()
  hold.job == job
    and awaited.is_last_awaited(hold.attempt, opening)
    and awaited.attempts[hold.attempt].closing() == hold.until
    and every index, attempt in awaited.attempts {
      if awaited.is_awaited(index, opening) { attempt.closing() <= hold.until }
    }
}

pub proof fn hold_at_is_last(run: Run, job: Size, holds: [Hold], opening: Time) {
  require job < run.jobs.size and are_holds_of(run.jobs[job], holds)
  require every hold in holds { hold.job == job }
  claim is_last_hold(run, job, hold_at(holds, opening), opening)

  stay_in_order(run.jobs[job].attempts)
}
