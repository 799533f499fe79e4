// Puts the report's sections together.
import ../activity
import ../chain
import ../clocks
import ../ledger
import ../runs { Run }
import ../scan { Scan }
import ../stragglers
import ../timing { Span, Unit, format_length, format_time }
import ./durations
import ./evidence
import ./load
import ./waits

pub fn render(scanned: Scan, now: Moment, top: Int, rows: Int, unit: Unit) -> Text {
  run = scanned.run
  not_read = evidence.skipped_paths(scanned.skipped, top)
  extent = run.extent() else return "No file matches any marker in the plan.\n\n{not_read}"
  stages = stragglers.summarize_stages(run)
  stretches = activity.stretches(run, extent)
  steps = chain.trace_back(run)
  accounts = ledger.account(run, steps) else panic("a run with a marker has a chain")
  [
    overview(run, extent, unit),
    load.chart(stretches, extent, rows, unit),
    load.idle_stretches(stretches, top, unit),
    durations.stage_table(run, stages, unit),
    durations.slowest(run, stragglers.find(run, stages), top, unit),
    waits.chain_table(run, steps, accounts, unit),
    waits.totals(accounts, unit),
    waits.stage_shares(run, steps, accounts, unit),
    evidence.retries(run, top, unit),
    evidence.impossible_orderings(run, clocks.faults(run, now), scanned.left_out, top, unit),
    evidence.missing_markers(run, top, unit),
    not_read,
  ].join("\n")
}

fn overview(run: Run, extent: Span, unit: Unit) -> Text {
  tasks = Set.of(run.jobs.map(job => job.task())).size.with_noun("task", "tasks")
  (from, to) = (format_time(extent.from, unit), format_time(extent.to, unit))
  precision = if unit is :millisecond { "" } else { ", to the {unit.name}" }
  """
    Run of {tasks} over {format_length(extent.length(), unit)}
      from {from} to {to}. All times are UTC{precision}.

    """
}
