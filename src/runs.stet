// A run's schedule, as rebuilt from its markers.
import ./attempts { Attempt }
import ./plan { Plan }
import ./timing { Span }

// One stage in one task's folder. Its attempts are oldest first, and there may be none.
pub data Job { stage: Size, folder: List<Text>, attempts: List<Attempt> }

pub fn Job.task_name(self) -> Text {
  if @folder.is_empty() { "." } else { @folder.join("/") }
}

// From the job's earliest marker to its latest.
pub fn Job.extent(self) -> Span? {
  Span { from: (try @attempts.first()).extent().from, to: (try @attempts.last()).extent().to }
}

pub data Run { plan: Plan, jobs: List<Job> }

pub fn Run.stage_name(self, job: Job) -> Text { @plan.stages[job.stage].name }

// From the run's earliest marker to its latest.
pub fn Run.extent(self) -> Span? {
  extents = @jobs.filter_map(job => job.extent())
  Span {
    from: try extents.map(span => span.from).min(),
    to: try extents.map(span => span.to).max(),
  }
}
