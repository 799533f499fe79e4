// Puts the report's sections together.
import ../runs { Run }
import ../scan { Scan }
import ../stragglers
import ../timing { Span, format_length, format_time }
import ./durations
import ./evidence

pub fn render(scanned: Scan, top: Size) -> Text {
  run = scanned.run
  not_read = evidence.skipped_paths(scanned.skipped, top)
  extent = run.extent() else return "No file matches any marker in the plan.\n\n{not_read}"
  stages = stragglers.summarize_stages(run)
  [
    overview(run, extent),
    durations.stage_table(run, stages),
    durations.slowest(run, stragglers.find(run, stages), top),
    evidence.retries(run, top),
    evidence.missing_markers(run, top),
    not_read,
  ].join("\n")
}

fn overview(run: Run, extent: Span) -> Text {
  tasks = Set.of(run.jobs.map(job => job.task_name())).size.with_noun("task", "tasks")
  """
    Run of {tasks} over {format_length(extent.length())}
      from {format_time(extent.from)} to {format_time(extent.to)}. All times are UTC.

    """
}
