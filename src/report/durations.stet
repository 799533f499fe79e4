// The sections on how long the stages took.
import ../runs { Run }
import ../stragglers { StageSummary, Straggler }
import ../timing { Unit, format_length }
import ./layout { grid, listing }

pub fn stage_table(run: Run, stages: [StageSummary], unit: Unit) -> Text {
  var rows = List<List<Text>>()
  for index, stage in stages {
    rows.push([
      run.plan.stages[index].name,
      "{stage.tasks}",
      "{stage.timed}",
      stage.median.map(length => format_length(length, unit)) else "-",
      stage.longest.map(length => format_length(length, unit)) else "-",
    ])
  }

  "Stages\n" + grid(
    [
      ("stage", :left),
      ("tasks", :right),
      ("timed", :right),
      ("median", :right),
      ("longest", :right),
    ],
    rows,
  )
}

pub fn slowest(run: Run, found: [Straggler], top: Int, unit: Unit) -> Text {
  listing(
    "Stragglers",
    [("stage", :left), ("task", :left), ("worked", :right), ("over median", :right)],
    found,
    top,
    straggler => {
      job = run.jobs[straggler.job]
      excess = straggler.worked - straggler.median
      [
        run.stage_name(job),
        job.task_name(),
        format_length(straggler.worked, unit),
        format_length(excess, unit),
      ]
    },
  )
}
