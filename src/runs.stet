// A run's schedule, as rebuilt from its markers.
import time
import ./attempts { Attempt, are_in_order }
import ./labels { Label, agree, differ }
import ./pattern { are_nested }
import ./plan { Dependency, Plan, Scope }
import ./timing { Span, Time }

// A task is known by its labels, wherever its files are. Without any, it's known by its folder.
pub type Task = folder(List<Text>) | labels(List<Label>)

pub fn Task.name(self) -> Text {
  match self {
    :folder(names) => if names.is_empty() { "." } else { names.join("/") }
    :labels(labels) => labels.map(label => "{label.name}={label.text}").join(",")
  }
}

// One stage of one task. Its attempts may overlap, and there may be none.
pub data Job {
  stage: Size,
  folder: List<Text>,  // The one that matches the stage's `in`. Tasks with labels may share it.
  labels: List<Label> = [],
  attempts: List<Attempt>,
  has_hidden_marker: Bool = false,  // A folder listed one of its markers, but withheld the time.
} where are_in_order(attempts)

pub fn Job.task(self) -> Task {
  if @labels.is_empty() { :folder(@folder) } else { :labels(@labels) }
}

pub fn Job.task_name(self) -> Text { @task().name() }

// From the job's earliest marker to its latest.
pub fn Job.extent(self) -> Span? {
  claim if result is some(span) {
    (every each in @attempts {
      span.from <= each.extent().from and each.extent().to <= span.to
    })
      and (any each in @attempts { each.extent().from == span.from })
      and (any each in @attempts { each.extent().to == span.to })
  } else {
    @attempts.is_empty()
  }

  Span {
    from: (try @attempts.min_by(each => each.extent().from)).extent().from,
    to: (try @attempts.max_by(each => each.extent().to)).extent().to,
  }
}

// The earliest that an attempt with no start may have begun. That's when the attempt before it was
// over, or when that one began if the two overlap. It's none for the job's first.
pub fn Job.earliest_start(self, index: Size) -> Time? {
  before = (try @attempts.get(index - 1)).extent()
  if before.to <= @attempts[index].opening() { before.to } else { before.from }
}

// When each of the job's later attempts that have no start may have run.
pub fn Job.unstarted_reruns(self) -> List<Span> {
  claim every index in 1..@attempts.size {
    if @attempts[index] is :unstarted(end) {
      any span in result {
        span.from <= @attempts[index - 1].extent().to and span.to == end
      }
    }
  }

  var spans = List<Span>()
  for index, attempt in @attempts {
    if attempt is :unstarted(to) and @earliest_start(index) is some(from) {
      spans.push(Span { from, to })
    }
  }

  spans
}

// This attempt has the job's first end. If the job has no end, its first attempt stands in.
spec fn Job.ends_first(self, index: Int) -> Bool {
  attempt = @attempts.get(index) else return false
  end = attempt.end() else return index == 0 and every each in @attempts { each.end() is none }
  every other, each in @attempts {
    if each.end() is some(at) { end < at or end == at and index <= other }
  }
}

// The waiter had to wait for this attempt. It's the first that ended, one that was over when the
// waiter opened, or a rerun that was under way at its start. One that began before the first end is
// no rerun.
pub spec fn Job.is_awaited(self, index: Int, waiter: Attempt) -> Bool {
  attempt = @attempts.get(index) else return false
  is_rerun = any each in @attempts { each.end() is some(end) and end <= attempt.opening() }
  @ends_first(index)
    or attempt.closing() <= waiter.opening()
    or is_rerun and waiter.start() is some(start) and attempt.opening() < start
}

// The last attempt that the waiter waited for left an end.
pub spec fn Job.has_ended(self, waiter: Attempt) -> Bool {
  any index, attempt in @attempts {
    attempt.end() is not none
      and @is_awaited(index, waiter)
      and every later in index + 1..@attempts.size { not @is_awaited(later, waiter) }
  }
}

// A dependent that starts at `from` or later had to wait for this attempt, which closed at `until`.
pub data Hold { job: Size, attempt: Size, from: Time, until: Time }

// The earliest opening that this holds. A dependent with no start may have begun before any rerun,
// so it's only taken to have waited for one that was over by its own end.
pub fn Hold.threshold(self, has_start: Bool) -> Time {
  if has_start or @from == time.min_millis { @from } else { @until }
}

pub fn Hold.applies_to(self, waiter: Attempt) -> Bool {
  @threshold(waiter.has_start()) <= waiter.opening()
}

// Of holds that are in order of their thresholds, the last that applies to the waiter.
pub fn hold_on(holds: [Hold], waiter: Attempt) -> Hold? {
  holds[..holds.partition_point(hold => hold.applies_to(waiter))].last()
}

// A job's folder is as deep as its stage's `in`, and it has one text for each of its stage's
// labels.
pub data Run {
  plan: Plan,
  jobs: List<Job>,
  obstacles: List<List<Text>> = [],  // The links and unreadable folders that the walk stopped at.
}
  where jobs.all(job => {
    plan.stages.get(job.stage) is some(stage)
      and job.folder.size == stage.depth()
      and job.labels.size == stage.labels.size
      and every i, label in job.labels { label.name == stage.labels[i] }
  })

// A dependency with this scope has the job wait for a task with this folder and these labels.
pub spec fn is_in_scope(scope: Scope, waiter: Job, folder: [Text], labels: [Label]) -> Bool {
  match scope {
    :nested => every i in 0..min(waiter.folder.size, folder.size) { waiter.folder[i] == folder[i] }
    :labels => not differ(waiter.labels, labels)
    :all => true
  }
}

// The plan says that the job `later` waits for the job `earlier`.
pub spec fn is_declared(run: Run, later: Int, earlier: Int) -> Bool {
  waiter = run.jobs.get(later) else return false
  awaited = run.jobs.get(earlier) else return false
  stage = run.plan.stages.get(waiter.stage) else return false
  any dependency in stage.after {
    dependency.stage == awaited.stage
      and is_in_scope(dependency.scope, waiter, awaited.folder, awaited.labels)
  }
}

// Whether one of these dependencies has the job wait for the other.
pub fn waits_for(after: [Dependency], job: Job, other: Job) -> Bool {
  after.any(dependency => {
    dependency.stage == other.stage and match dependency.scope {
      :nested => are_nested(job.folder, other.folder)
      :labels => agree(job.labels, other.labels)
      :all => true
    }
  })
}

// The positions of the jobs that this one waits for.
pub fn Run.dependencies(self, waiter: Size) -> List<Size> {
  claim every other in result { is_declared(self, waiter, other) }
  claim every other in 0..@jobs.size {
    if is_declared(self, waiter, other) { result.has(other) }
  }

  job = @jobs[waiter]
  after = @plan.stages[job.stage].after
  var found = List<Size>()
  for index, other in @jobs {
    if waits_for(after, job, other) { found.push(index) }
  }

  found
}

// Without `after all`, no task waits for one that has a different text for a label that they share.
pub proof fn waits_keep_to_labels(run: Run, later: Size, earlier: Size) {
  require is_declared(run, later, earlier)
  require differ(run.jobs[later].labels, run.jobs[earlier].labels)
  claim run.plan.stages[run.jobs[later].stage].after.any(dependency => {
    dependency.stage == run.jobs[earlier].stage and dependency.scope is :all
  })
}

// The part of a job's task that one of `stage`'s dependencies goes by. A job of that stage waits
// for just those of the awaited stage that have the same part.
pub fn Run.shared_part(self, stage: Size, dependency: Dependency, job: Job) -> Task {
  waiter = @plan.stages[stage]
  awaited = @plan.stages[dependency.stage]
  match dependency.scope {
    :nested => :folder(job.folder[..min(waiter.depth(), awaited.depth())])
    :labels => :labels(
      job.labels.filter(label => waiter.labels.has(label.name) and awaited.labels.has(label.name))
    )
    :all => :folder([])
  }
}

pub proof fn same_part_is_declared(run: Run, dependency: Dependency, later: Size, earlier: Size) {
  require later < run.jobs.size and earlier < run.jobs.size

  spec waiter = run.jobs[later]
  spec awaited = run.jobs[earlier]

  require run.plan.stages[waiter.stage].after.has(dependency) and awaited.stage == dependency.stage
  require run.shared_part(waiter.stage, dependency, waiter)
    == run.shared_part(waiter.stage, dependency, awaited)

  claim is_declared(run, later, earlier)
}

pub fn Run.stage_name(self, job: Job) -> Text { @plan.stages[job.stage].name }

pub fn Run.describe(self, job: Job) -> Text { "{@stage_name(job)} ({job.task_name()})" }

// From the run's earliest marker to its latest.
pub fn Run.extent(self) -> Span? {
  claim if result is some(span) {
    (every job in @jobs {
      if job.extent() is some(own) { span.from <= own.from and own.to <= span.to }
    })
      and (any job in @jobs { job.extent()?.from == span.from })
      and (any job in @jobs { job.extent()?.to == span.to })
  } else {
    every job in @jobs { job.attempts.is_empty() }
  }

  extents = @jobs.filter_map(job => job.extent())
  Span {
    from: try extents.map(span => span.from).min(),
    to: try extents.map(span => span.to).max(),
  }
}

// How each of a job's attempts held up its dependents. They all had to wait for its first end. A
// rerun after that holds those that started once it was under way, and any other attempt those that
// started once it was over.
pub fn Run.holds(self, job: Size) -> List<Hold> {
  claim result.size == @jobs[job].attempts.size
  claim result.is_empty() or any hold in result { hold.from == time.min_millis }
  claim every index, hold in result {
    hold.job == job and hold.attempt == index and is_hold_of(@jobs[job], hold)
  }

  tried = @jobs[job].attempts
  first = tried.find_min_by(attempt => (attempt.end() is none, attempt.closing())) else return []
  List.filled_by(tried.size, attempt => {
    (opening, until) = (tried[attempt].opening(), tried[attempt].closing())
    from = if attempt == first {
      time.min_millis
    } else if tried[first].closing() <= opening < until {
      opening + 1
    } else {
      until
    }

    Hold { job, attempt, from, until }
  })
}

pub spec fn is_hold_of(job: Job, hold: Hold) -> Bool {
  job.attempts.get(hold.attempt)?.closing() == hold.until and every waiter: Attempt {
    hold.applies_to(waiter) == job.is_awaited(hold.attempt, waiter)
  }
}

// Whether the job is known to have let the waiter go.
pub fn Run.has_released(self, job: Size, waiter: Attempt) -> Bool {
  claim result == @jobs[job].has_ended(waiter)

  last = @holds(job).find_last_where(hold => hold.applies_to(waiter)) else return false
  @jobs[job].attempts[last].end() is not none
}

// This is one of the job's awaited attempts, and none of them closed later. It's none if there's
// none.
pub spec fn is_longest_hold(run: Run, job: Int, found: Hold?, waiter: Attempt) -> Bool {
  awaited = run.jobs.get(job) else return false
  hold = found else return awaited.attempts.is_empty()
  hold.job == job
    and awaited.is_awaited(hold.attempt, waiter)
    and awaited.attempts[hold.attempt].closing() == hold.until
    and every index, attempt in awaited.attempts {
      if awaited.is_awaited(index, waiter) { attempt.closing() <= hold.until }
    }
}

pub fn Run.longest_hold(self, job: Size, waiter: Attempt) -> Hold? {
  claim is_longest_hold(self, job, result, waiter)

  @holds(job).max_by(hold => (hold.applies_to(waiter), hold.until, hold.attempt))
}
