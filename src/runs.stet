// A run's schedule, as rebuilt from its markers: its jobs, and which of them wait for which.
import ./attempts { Attempt, are_in_order }
import ./labels { Label, agree, differ }
import ./pattern { are_nested }
import ./plan { Dependency, Plan, Scope }
import ./timing { Span, Time }

// A task is known by its labels, wherever its files are. Without any, it's known by its folder.
pub type Task = folder(List<Text>) | labels(List<Label>)

pub fn Task.new(folder: [Text], labels: [Label]) -> Task {
  if labels.is_empty() { :folder(folder) } else { :labels(labels) }
}

pub fn Task.name(self) -> Text {
  match self {
    :folder(names) => if names.is_empty() { "." } else { names.join("/") }
    :labels(labels) => labels.map(label => "{label.name}={label.text}").join(",")
  }
}

// One stage of one task. Its attempts may overlap, and there may be none.
pub data Job {
  stage: Size,
  folder: List<Text>,  // The one that matches the stage's `in`. Tasks with labels may share it.
  labels: List<Label> = [],
  attempts: List<Attempt>,
  has_hidden_marker: Bool = false,  // A folder listed one of its markers, but withheld the time.
} where are_in_order(attempts)

pub fn Job.task(self) -> Task { Task.new(@folder, @labels) }

pub fn Job.task_name(self) -> Text { @task().name() }

// From the job's earliest marker to its latest.
pub fn Job.extent(self) -> Span? {
  claim if result is some(span) {
    (every each in @attempts {
      span.from <= each.extent().from and each.extent().to <= span.to
    })
      and (any each in @attempts { each.extent().from == span.from })
      and (any each in @attempts { each.extent().to == span.to })
  } else {
    @attempts.is_empty()
  }

  Span {
    from: (try @attempts.min_by(each => each.extent().from)).extent().from,
    to: (try @attempts.max_by(each => each.extent().to)).extent().to,
  }
}

// The earliest that an attempt with no start may have begun. That's when the attempt before it was
// over, or when that one began if the two overlap. It's none for the job's first.
pub fn Job.earliest_start(self, index: Size) -> Time? {
  before = (try @attempts.get(index - 1)).extent()
  if before.to <= @attempts[index].opening() { before.to } else { before.from }
}

// When each of the job's later attempts that have no start may have run.
pub fn Job.unstarted_reruns(self) -> List<Span> {
  claim every index in 1..@attempts.size {
    if @attempts[index] is :unstarted(end) {
      any span in result {
        span.from <= @attempts[index - 1].extent().to and span.to == end
      }
    }
  }

  var spans = List<Span>()
  for index, attempt in @attempts {
    if attempt is :unstarted(to) and @earliest_start(index) is some(from) {
      spans.push(Span { from, to })
    }
  }

  spans
}

// A job's folder is as deep as its stage's `in`, and it has one text for each of its stage's
// labels.
pub data Run {
  plan: Plan,
  jobs: List<Job>,
  obstacles: List<List<Text>> = [],  // The links and unreadable folders that the walk stopped at.
}
  where jobs.all(job => {
    plan.stages.get(job.stage) is some(stage)
      and job.folder.size == stage.depth()
      and job.labels.size == stage.labels.size
      and every i, label in job.labels { label.name == stage.labels[i] }
  })

// A dependency with this scope has the job wait for a task with this folder and these labels.
pub spec fn is_in_scope(scope: Scope, waiter: Job, folder: [Text], labels: [Label]) -> Bool {
  match scope {
    :nested => every i in 0..min(waiter.folder.size, folder.size) { waiter.folder[i] == folder[i] }
    :labels => not differ(waiter.labels, labels)
    :all => true
  }
}

// The plan says that the job `later` waits for the job `earlier`.
pub spec fn is_declared(run: Run, later: Int, earlier: Int) -> Bool {
  waiter = run.jobs.get(later) else return false
  awaited = run.jobs.get(earlier) else return false
  stage = run.plan.stages.get(waiter.stage) else return false
  any dependency in stage.after {
    dependency.stage == awaited.stage
      and is_in_scope(dependency.scope, waiter, awaited.folder, awaited.labels)
  }
}

// Whether one of these dependencies has the job wait for the other.
pub fn waits_for(after: [Dependency], job: Job, other: Job) -> Bool {
  after.any(dependency => {
    dependency.stage == other.stage and match dependency.scope {
      :nested => are_nested(job.folder, other.folder)
      :labels => agree(job.labels, other.labels)
      :all => true
    }
  })
}

// The positions of the jobs that this one waits for.
pub fn Run.dependencies(self, waiter: Size) -> List<Size> {
  claim every other in result { is_declared(self, waiter, other) }
  claim every other in 0..@jobs.size {
    if is_declared(self, waiter, other) { result.has(other) }
  }

  job = @jobs[waiter]
  after = @plan.stages[job.stage].after
  var found = List<Size>()
  for index, other in @jobs {
    if waits_for(after, job, other) { found.push(index) }
  }

  found
}

// Without `after all`, no task waits for one that has a different text for a label that they share.
pub proof fn waits_keep_to_labels(run: Run, later: Size, earlier: Size) {
  require is_declared(run, later, earlier)
  require differ(run.jobs[later].labels, run.jobs[earlier].labels)
  claim run.plan.stages[run.jobs[later].stage].after.any(dependency => {
    dependency.stage == run.jobs[earlier].stage and dependency.scope is :all
  })
}

// The part of a job's task that one of `stage`'s dependencies goes by. A job of that stage waits
// for just those of the awaited stage that have the same part.
pub fn Run.shared_part(self, stage: Size, dependency: Dependency, job: Job) -> Task {
  waiter = @plan.stages[stage]
  awaited = @plan.stages[dependency.stage]
  match dependency.scope {
    :nested => :folder(job.folder[..min(waiter.depth(), awaited.depth())])
    :labels => :labels(
      job.labels.filter(label => waiter.labels.has(label.name) and awaited.labels.has(label.name))
    )
    :all => :folder([])
  }
}

pub proof fn same_part_is_declared(run: Run, dependency: Dependency, later: Size, earlier: Size) {
  require later < run.jobs.size and earlier < run.jobs.size

  spec waiter = run.jobs[later]
  spec awaited = run.jobs[earlier]

  require run.plan.stages[waiter.stage].after.has(dependency) and awaited.stage == dependency.stage
  require run.shared_part(waiter.stage, dependency, waiter)
    == run.shared_part(waiter.stage, dependency, awaited)

  claim is_declared(run, later, earlier)
}

pub fn Run.stage_name(self, job: Job) -> Text { @plan.stages[job.stage].name }

pub fn Run.describe(self, job: Job) -> Text { "{@stage_name(job)} ({job.task_name()})" }

// From the run's earliest marker to its latest.
pub fn Run.extent(self) -> Span? {
  claim if result is some(span) {
    (every job in @jobs {
      if job.extent() is some(own) { span.from <= own.from and own.to <= span.to }
    })
      and (any job in @jobs { job.extent()?.from == span.from })
      and (any job in @jobs { job.extent()?.to == span.to })
  } else {
    every job in @jobs { job.attempts.is_empty() }
  }

  extents = @jobs.filter_map(job => job.extent())
  Span {
    from: try extents.map(span => span.from).min(),
    to: try extents.map(span => span.to).max(),
  }
}
