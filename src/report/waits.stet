// The sections on the chain of waits that determined the finish.
import ../chain { Step }
import ../ledger { Entry, Ledger }
import ../reasons { Kind }
import ../runs { Run }
import ../timing { Unit, format_length, format_time }
import ./layout { grid }

pub fn chain_table(run: Run, steps: [Step], ledger: Ledger, unit: Unit) -> Text {
  body = grid(
    [("stage", :left), ("task", :left), ("from", :left), ("length", :right), ("spent", :left)],
    steps.flat_map(step => step_rows(run, step, ledger, unit)),
  )
  "Chain of waits that determined the finish\n{body}{caveats(run, steps)}"
}

fn step_rows(run: Run, step: Step, ledger: Ledger, unit: Unit) -> List<List<Text>> {
  // Without a row, the step's neighbors would look linked to each other.
  claim result.size > 0

  job = run.jobs[step.job]
  entries = ledger.entries.filter(entry => entry.job == step.job)
  if entries.is_empty() {
    return [[run.stage_name(job), job.task_name(), "-", format_length(0, unit)]]
  }

  entries.map(entry => [
    run.stage_name(job),
    job.task_name(),
    format_time(entry.span.from, unit),
    format_length(entry.span.length(), unit),
    spent_on(entry),
  ])
}

fn spent_on(entry: Entry) -> Text {
  reason = entry.reason
  if reason.words.is_empty() { reason.kind.name } else { "{reason.kind.name} ({reason.words})" }
}

fn caveats(run: Run, steps: [Step]) -> Text {
  var lines = ""
  first_job = run.jobs[steps[0].job]
  if run.plan.waits_in(first_job.stage, first_job.folder) {
    lines += "  The chain is cut short: what its first stage waits for left no markers.\n"
  }

  last_job = run.jobs[steps[steps.size - 1].job]
  if last_job.attempts.last() is some(:unended(_)) {
    lines += "  The last stage left no end, so the true finish is unknown.\n"
  }

  lines
}

pub fn totals(ledger: Ledger, unit: Unit) -> Text {
  rounded = rounded_totals(ledger, unit)
  var rows: List<List<Text>> = Kind.all.map(kind => [
    kind.name,
    format_length(rounded[Int(kind)], unit),
    share(ledger.total(kind), ledger),
  ])

  span = ledger.span.length()
  rows.push(["span", format_length(span, unit), share(span, ledger)])
  "Time along the chain\n" + grid([("spent", :left), ("length", :right), ("share", :right)], rows)
}

// Rounded one by one, these could miss the span by a unit.
fn rounded_totals(ledger: Ledger, unit: Unit) -> [Int; 3] {
  claim result[0] + result[1] + result[2] == unit.round(ledger.span.length())
  claim every kind: Kind { (result[Int(kind)] - ledger.total(kind)).abs() < unit.ms }

  unit.round_parts([ledger.total(:working), ledger.total(:waiting), ledger.total(:unknown)])
}

pub fn stage_shares(run: Run, steps: [Step], ledger: Ledger, unit: Unit) -> Text {
  var shares = steps.map(step => {
    length =
      ledger.entries.sum(entry => if entry.job == step.job { entry.span.length() } else { 0 })
    (run.stage_name(run.jobs[step.job]), length)
  })

  shares.sort_by(((_, length)) => -length)
  rows: List<List<Text>> =
    shares.map(((name, length)) => [name, format_length(length, unit), share(length, ledger)])
  body = grid([("stage", :left), ("on the chain", :right), ("share", :right)], rows)
  "Stages that held up the finish\n{body}"
}

fn share(length: Size, ledger: Ledger) -> Text {
  whole = ledger.span.length()
  if whole == 0 { "-" } else { "{(100.0 * F64(length) / F64(whole)).to_fixed(1)}%" }
}
