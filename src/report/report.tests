import ../fixtures { Leftovers, generated_run, pipeline_waits }
import ../labelled_sketches { all_sketches }
import ../slow_chain { expected_steps }

test "any markers can be reported" (leftovers: [Leftovers; 5], rows: u8) {
  scanned = Scan { run: generated_run(leftovers), skipped: [] }
  expect render(scanned, Moment.from_ms(10), 3, Int(rows) + 1, :millisecond)
    .ends_with("Not read: none\n")
}

// The cells of a section's table, without its headings or the sentences below it.
fn table_in(report: Str, title: Str) -> List<List<Text>> {
  section = report.split_text("\n\n").first_where(part => part.starts_with(title))
    else panic("the report has no such section")

  section.lines()[2..].filter(line => not line.ends_with(".")).map(line => {
    line.split_text("  ").map(cell => Text(cell.trim())).filter(cell => cell != "")
  })
}

// Generated runs last under a second.
fn ms(length: Str) -> Int {
  length.trim_prefix("00:00:00.").to_int() else panic("not a length")
}

data ChainRow { stage: Text, task: Text, from: Text, length: Int, spent: Text }

fn expect_printed_chain(run: Run, waits_for: [List<Int>]) {
  steps = expected_steps(run.jobs, waits_for)
  last = steps.last() else return
  report = render(Scan { run, skipped: [] }, Moment.from_ms(1000), 1, 1, :millisecond)
  rows = table_in(report, "Chain of waits").map(cells => ChainRow {
    stage: cells[0],
    task: cells[1],
    from: cells[2],
    length: ms(cells[3]),
    spent: cells.get(4) else "",
  })

  // The rows name the chain's jobs in order, so neighbors are linked by a declared dependency.
  jobs = steps.map(step => run.jobs[step.job])
  var named = rows.map(row => (row.stage, row.task))
  named.dedup()
  expect named == jobs.map(job => (run.plan.stages[job.stage].name, job.task_name()))
  expect report.contains("true finish is unknown")
    == (run.jobs[last.job].attempts[last.last].end() is none)

  // They lead from the chain's earliest marker to the run's latest, with no gap or overlap.
  tried = steps.flat_map(step => copy run.jobs[step.job].attempts[step.first..step.last + 1])
  start = tried.map(attempt => Int(attempt.extent().from)).min() else panic("a step has an attempt")
  var now = start
  for row in rows {
    expect row.from == if row.length == 0 { "-" } else { format_time(now, :millisecond) }
    now += row.length
  }

  expect now == run.jobs.flat_map(job => job.attempts.map(each => Int(each.extent().to))).max()
  expect_printed_totals(report, rows, now - start)
}

fn expect_printed_totals(report: Str, rows: [ChainRow], span: Int) {
  totals = table_in(report, "Time along the chain")
  expect totals.map(cells => cells[0]) == ["working", "waiting", "unknown", "span"]
  expect ms(totals[3][1]) == span and totals[..3].sum(cells => ms(cells[1])) == span
  for cells in totals[..3] {
    expect ms(cells[1])
      == rows.filter(row => row.spent.starts_with(cells[0])).sum(row => row.length)
  }

  stages = table_in(report, "Stages that held up")
  expect stages.map(cells => cells[0]).sorted()
    == Set.of(rows.map(row => row.stage)).keys().sorted()
  expect stages.map(cells => -ms(cells[1])).is_sorted()
  for cells in stages {
    expect ms(cells[1]) == rows.filter(row => row.stage == cells[0]).sum(row => row.length)
  }

  for cells in totals + stages { expect is_share(cells[2], ms(cells[1]), span) }
}

// Whether this is the nearest tenth of a percent.
fn is_share(printed: Str, part: Int, whole: Int) -> Bool {
  if whole == 0 { return printed == "-" }
  tenths = printed.trim_suffix("%").replace(".", "").to_int() else return false
  2 * (tenths * whole - 1000 * part).abs() <= whole
}

test "the printed chain agrees with its markers and the printed totals" (
  leftovers: [Leftovers; 5],
) {
  expect_printed_chain(generated_run(leftovers), pipeline_waits)
}

test "the printed chain agrees with them under any plan" (seed: u64) {
  for sketch in all_sketches(seed) { expect_printed_chain(sketch.run(), sketch.waits_for) }
}
