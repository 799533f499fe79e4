// Helpers that several modules' tests share.
import ./attempts { Attempt, Reversal }
import ./plan
import ./runs { Job, Run }
import ./timing { Span, Time }

pub fn timed(from: Time, to: Time) -> Attempt { :timed(Span { from, to }) }

pub fn reversed(start: Time, end: Time) -> Attempt { :reversed(Reversal { start, end }) }

// Each task does a and then b. At the top, merge waits for every b.
const pipeline = """
  stage a
    start s
    end e
  stage b
    start s
    end e
    after a
  stage merge
    in .
    start s
    end e
    after b
  """

pub fn job_of(stage: Size, task: Str, attempts: [Attempt]) -> Job {
  Job { stage, folder: if task == "." { [] } else { [task] }, attempts }
}

pub fn pipeline_run(jobs: [Job]) -> Run { Run { plan: plan.parse(pipeline), jobs } }
