import ../fixtures { Leftovers, generated_run, pipeline_waits }
import ../sketches { Sketch, all_sketches }
import ../slow_chain { expected_steps }
import ../timing { Time }

test "any markers can be reported" (leftovers: [Leftovers; 5], rows: u8) {
  scanned = Scan { run: generated_run(leftovers), skipped: [] }
  expect render(scanned, Moment.from_ms(10), 3, Int(rows) + 1, :millisecond)
    .ends_with("Not read: none\n")
}

// The cells of a section's table, without its headings or the sentences below it.
fn table_in(report: Str, title: Str) -> List<List<Text>> {
  section = report.split_text("\n\n").first_where(part => part.starts_with(title))
    else panic("the report has no such section")

  section.lines()[2..].filter(line => not line.ends_with(".")).map(line => {
    line.split_text("  ").map(cell => Text(cell.trim())).filter(cell => cell != "")
  })
}

// Generated runs last under a second.
fn ms(length: Str) -> Int {
  length.trim_prefix("00:00:00.").to_int() else panic("not a length")
}

data ChainRow { stage: Text, task: Text, from: Text, length: Int, spent: Text }

fn expect_printed_chain(run: Run, waits_for: [List<Int>]) {
  steps = expected_steps(run.jobs, waits_for)
  last = steps.last() else return
  report = render(Scan { run, skipped: [] }, Moment.from_ms(1000), 1, 1, :millisecond)
  rows = table_in(report, "Chain of waits").map(cells => ChainRow {
    stage: cells[0],
    task: cells[1],
    from: cells[2],
    length: ms(cells[3]),
    spent: cells.get(4) else "",
  })

  // The rows name the chain's jobs in order, so neighbors are linked by a declared dependency.
  jobs = steps.map(step => run.jobs[step.job])
  var named = rows.map(row => (row.stage, row.task))
  named.dedup()
  expect named == jobs.map(job => (run.plan.stages[job.stage].name, job.task_name()))
  expect report.contains("true finish is unknown")
    == (run.jobs[last.job].attempts.last()?.end() is none)

  // They lead from the chain's earliest marker to the run's latest, with no gap or overlap.
  tried = steps.flat_map(step => copy run.jobs[step.job].attempts[step.first..step.last + 1])
  start = tried.map(attempt => Int(attempt.extent().from)).min() else panic("a step has an attempt")
  var now = start
  for row in rows {
    expect row.from == if row.length == 0 { "-" } else { format_time(now, :millisecond) }
    now += row.length
  }

  expect now == run.jobs.flat_map(job => job.attempts.map(each => Int(each.extent().to))).max()
  expect_printed_totals(report, rows, now - start)
}

fn expect_printed_totals(report: Str, rows: [ChainRow], span: Int) {
  totals = table_in(report, "Time along the chain")
  expect totals.map(cells => cells[0]) == ["working", "waiting", "unknown", "span"]
  expect ms(totals[3][1]) == span and totals[..3].sum(cells => ms(cells[1])) == span
  for cells in totals[..3] {
    expect ms(cells[1])
      == rows.filter(row => row.spent.starts_with(cells[0])).sum(row => row.length)
  }

  stages = table_in(report, "Stages that held up")
  expect stages.map(cells => cells[0]).sorted()
    == Set.of(rows.map(row => row.stage)).keys().sorted()
  expect stages.map(cells => -ms(cells[1])).is_sorted()
  for cells in stages {
    expect ms(cells[1]) == rows.filter(row => row.stage == cells[0]).sum(row => row.length)
  }

  for cells in totals + stages { expect is_share(cells[2], ms(cells[1]), span) }
}

// Whether this is the nearest tenth of a percent.
fn is_share(printed: Str, part: Int, whole: Int) -> Bool {
  if whole == 0 { return printed == "-" }
  tenths = printed.trim_suffix("%").replace(".", "").to_int() else return false
  2 * (tenths * whole - 1000 * part).abs() <= whole
}

test "the printed chain agrees with its markers and the printed totals" (
  leftovers: [Leftovers; 5],
) {
  expect_printed_chain(generated_run(leftovers), pipeline_waits)
}

test "the printed chain agrees with them under any plan" (seed: u64) {
  for sketch in all_sketches(seed) { expect_printed_chain(sketch.run(), sketch.waits_for) }
}

// The same run, with `pace` milliseconds for each one. It still lasts under a day.
fn slowed(sketch: Sketch, pace: Int) -> Scan {
  jobs = sketch.jobs.map(job => job.redated((_, times) => times.map(at => Time(at * pace))))
  Scan { run: Sketch { ..sketch, jobs }.run(), skipped: [] }
}

// Reads "03:04", "03:04:05" or "03:04:05.678".
fn clock_ms(clock: Str) -> Int {
  var total = 0
  for index, part in clock.replace(".", ":").split(':').list() {
    total += (part.to_int() else panic("not a clock")) * [3_600_000, 60_000, 1000, 1][index]
  }

  total
}

fn nearest(exact: Int, step: Int) -> Int {
  exact - exact % step + if 2 * (exact % step) >= step { step } else { 0 }
}

// The words of each line, with each time or length as `figure` has it. That's told whether it's a
// time.
fn reworded(report: Str, figure: fn(Str, Bool) -> Text) -> List<Text> {
  compared = report.split_text("\n\n").filter(part => {
    not part.starts_with("Tasks active") and not part.starts_with("Time along")
  })

  compared.flat_map(part => part.lines()).map(line => {
    words = line.words().map(word => Text(word.trim_suffix(".")))
    List
      .filled_by(words.size, at => {
        if words[at].get(2) != ':' { return words[at] }
        figure(words[at], words.get(at - 1)?.count("-") == 2)
      })
      .join(" ")
  })
}

fn expect_rounded_rows(exact: Str, rounded: Str, unit: Unit, step: Int) {
  expected = reworded(exact.replace("UTC.", "UTC, to the {unit.name}."), (clock, is_time) => {
    value = clock_ms(clock)
    whole = if is_time { value - value % step } else { nearest(value, step) }
    format_length(whole, :millisecond).trim_suffix(if step == 1000 { ".000" } else { ":00.000" })
  })

  expect reworded(rounded, (clock, _) => clock) == expected
}

fn expect_rounded_totals(exact: Str, rounded: Str, step: Int) {
  (before, after) = (table_in(exact, "Time along"), table_in(rounded, "Time along"))
  expect after.map(cells => (cells[0], cells[2])) == before.map(cells => (cells[0], cells[2]))
  printed = after.map(cells => clock_ms(cells[1]))
  for index, cells in before { expect (printed[index] - clock_ms(cells[1])).abs() < step }

  one_by_one = before.map(cells => nearest(clock_ms(cells[1]), step))
  expect printed[..3].sum() == printed[3] == one_by_one[3]
  if one_by_one[..3].sum() == one_by_one[3] { expect printed == one_by_one }
}

test "rounding changes only the figures, and the chain's totals still add up" (seed: u64) {
  for index, sketch in all_sketches(seed) {
    scanned = slowed(sketch, [1, 250, 1333, 15_000, 41_777][index % 5])
    if scanned.run.extent() is none { continue }
    exact = render(scanned, Moment.from_ms(500_000), 5, 1, :millisecond)
    for (unit, step) in [(Unit.second, 1000), (Unit.minute, 60_000)] {
      rounded = render(scanned, Moment.from_ms(500_000), 5, 1, unit)
      expect_rounded_rows(exact, rounded, unit, step)
      expect_rounded_totals(exact, rounded, step)
    }
  }
}
