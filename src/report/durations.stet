// The sections on how long the stages took.
import ../runs { Run }
import ../stragglers { StageSummary, Straggler }
import ../timing { format_length }
import ./layout { grid, listing }

pub fn stage_table(run: Run, stages: [StageSummary]) -> Text {
  var rows = List<List<Text>>()
  for index, stage in stages {
    rows.push([
      run.plan.stages[index].name,
      "{stage.tasks}",
      "{stage.timed}",
      stage.median.map(format_length) else "-",
      stage.longest.map(format_length) else "-",
    ])
  }

  "Stages\n" + grid(
    [
      ("stage", :left),
      ("tasks", :right),
      ("timed", :right),
      ("median", :right),
      ("longest", :right),
    ],
    rows,
  )
}

pub fn slowest(run: Run, found: [Straggler], top: Int) -> Text {
  listing(
    "Stragglers",
    [("stage", :left), ("task", :left), ("worked", :right), ("over median", :right)],
    found,
    top,
    straggler => {
      job = run.jobs[straggler.job]
      excess = straggler.worked - straggler.median
      [run.stage_name(job), job.task_name(), format_length(straggler.worked), format_length(excess)]
    },
  )
}
