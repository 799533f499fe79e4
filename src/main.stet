// timeline PLAN RUN
import cli
import io
import system
import ./plan
import ./report/report
import ./scan
import ./search
import ./timing { Unit }

// The survey changes no file.
claim never uses files except [files.read]

type Count = Int where it >= 1
type Rounding = minute | second

// Rebuilds how a batch run spent its time, from the times of the files that it left.
data Options {
  plan: cli.File,    // the stages, their markers, and what waits for what
  run: cli.File,     // the folder that the run left
  top: Count = 10,   // show the first N lines of each list
  rows: Count = 30,  // draw the chart in at most N rows
  round: Rounding?,  // print times and lengths to this unit
}

Options is cli.Cli { plan as "PLAN", run as "RUN", round as "--round UNIT" }

fn main() -> u8 {
  options = cli.read<Options>("timeline") catch e { return cli.report(e) }
  scanned = read_run(options) catch e {
    return refuse(match e {
      io.Error(failure) => "{failure}"
      plan.Mistake(mistake) => "line {mistake.line_number} of the plan: {mistake.message}"
      search.AmbiguousMarker(marker) =>
        "'{marker.path}' both starts and ends stage '{marker.stage}'"
    })
  }

  Stdout.write(
    report.render(scanned, Clock.now(), options.top, options.rows, unit_of(options.round))
  )
  is_partial = scanned.skipped.any(each => each.reason is :unreadable(_))
  if is_partial {
    return io.report(1, "timeline: part of the run couldn't be read")
  }

  if scanned.run.extent() is none { 1 } else { 0 }
}

table unit_of(rounding: Rounding?) -> Unit {
  none          => :millisecond
  some(:second) => :second
  some(:minute) => :minute
}

fn read_run(options: Options) -> scan.Scan {
  scan.scan(options.run.path(), plan.parse(io.read_text(options.plan.path())))
}

fn refuse(message: Str) -> u8 { io.report(2, "timeline: {system.unquoted_line(message)}") }
