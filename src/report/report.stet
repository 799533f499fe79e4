// Puts the report's sections together.
import ../activity
import ../chain
import ../clocks
import ../ledger
import ../runs { Run }
import ../scan { Scan }
import ../stragglers
import ../timing { Span, format_length, format_time }
import ./durations
import ./evidence
import ./load
import ./waits

pub fn render(scanned: Scan, now: Moment, top: Int, rows: Int) -> Text {
  run = scanned.run
  not_read = evidence.skipped_paths(scanned.skipped, top)
  extent = run.extent() else return "No file matches any marker in the plan.\n\n{not_read}"
  stages = stragglers.summarize_stages(run)
  stretches = activity.stretches(run, extent)
  steps = chain.trace_back(run)
  accounts = ledger.account(run, steps) else panic("a run with a marker has a chain")
  [
    overview(run, extent),
    load.chart(stretches, extent, rows),
    load.idle_stretches(stretches, top),
    durations.stage_table(run, stages),
    durations.slowest(run, stragglers.find(run, stages), top),
    waits.chain_table(run, steps, accounts),
    waits.totals(accounts),
    waits.stage_shares(run, steps, accounts),
    evidence.retries(run, top),
    evidence.impossible_orderings(run, clocks.faults(run, now), scanned.left_out, top),
    evidence.missing_markers(run, top),
    not_read,
  ].join("\n")
}

fn overview(run: Run, extent: Span) -> Text {
  tasks = Set.of(run.jobs.map(job => job.task())).size.with_noun("task", "tasks")
  """
    Run of {tasks} over {format_length(extent.length())}
      from {format_time(extent.from)} to {format_time(extent.to)}. All times are UTC.

    """
}
