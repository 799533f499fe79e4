import file_details
import random { Rng }
import system { FakeDisk }
import ./disk { report_on, scan_with, split_report, touch, work_and_merge, write_jobs }
import ./labelled_sketches { Layout, make_labelled_run }
import ./scan { Scan }
import ./sketches { plain_runs }
import ./timing { format_length, format_time }

with Fs, Disk, FileInfo, FileControl = FakeDisk.new()

const year = 365 * 86_400_000

// Stage a ends with the file that stage b starts with.
fn scan_two_stages(first: Int, middle: Int, last: Int) -> Scan {
  for (name, ms) in [("t/in", first), ("t/middle", middle), ("t/out", last)] { touch(name, ms) }
  scan_with(["stage a|start in|end middle", "stage b|start middle|end out"])
}

test "a marker is kept at exactly 365 days from the median, and no further" {
  expect scan_two_stages(-year, 0, year).left_out.is_empty()
  expect scan_two_stages(-year - 1, 0, year + 1).left_out == [
    WildMarker { stage: 0, task: :folder(["t"]), side: :start, at: -year - 1, distance: year + 1 },
    WildMarker { stage: 1, task: :folder(["t"]), side: :end, at: year + 1, distance: year + 1 },
  ]
}

test "a file counts once for each stage that it marks, toward the median and in the listing" {
  expect scan_two_stages(0, 2 * year, 1).left_out.map(marker => (Int(marker.stage), marker.side))
    == [(0, :end), (1, :start)]

  // Counted once, the middle file would be the wild one here too.
  expect scan_two_stages(2 * year, 0, 2 * year + 1).left_out
      .map(marker => (Int(marker.stage), marker.side))
    == [(0, :start), (1, :end)]
}

test "a link that's left out as a marker still stands in a folder's place" {
  for name in ["merge.start", "merge.done"] { touch(name, 0) }
  file_details.make_symlink("store", "run/tasks")
  found = scan_with(work_and_merge + ["stage fetch|in .|start fetch.start|end tasks"])
  expect found.left_out.size == 1 and found.run.obstacles == [["tasks"]]
}

test "a task that only wild markers name is only in their listing" {
  stage = `stage a|in logs|start {s}.s|end {s}.e`
  for (name, ms) in [("x.s", 1), ("x.e", 2), ("z.s", 3), ("z.e", 4)] { touch("logs/{name}", ms) }
  (_, without) = split_report(scan_with([stage]))
  touch("logs/y.e", 2 * year + 3)
  row = "a s=y 730d 00:00:00.000 end dated 1972-01-01 00:00:00.003"
    + " is far from the median, and was left out"
  expect split_report(scan_with([stage])) == ([row], without)
}

// Sketches last a few milliseconds, so a move by one year lands just inside, on or past the limit.
fn misdated(edit rng: Rng, times: [Time], chance: F64) -> List<Time> {
  times.map(
    at => Time(at + year * if rng.chance(chance) { [-54, -1, 1, 13][rng.below(4)] } else { 0 })
  )
}

test "under any plan, each wild marker is listed, and the rest of the report is as without it" (
  seed: u64,
) {
  var rng = random.new(seed)
  for index, chance in [0.02, 0.2, 0.7] {
    var sketch = plain_runs(seed)[index].seen()
    for edit job in sketch.jobs {
      job = job.redated((_, times) => misdated(edit rng, times, chance))
    }

    write_jobs("{index}", sketch.jobs)
    all = sketch.jobs.flat_map(job => job.times())
    median = all.filter(at => 2 * all.count(other => other <= at) >= all.size).min() else continue
    var wild_rows = List<Text>()
    for edit job in sketch.jobs {
      job = job.redated((side, times) => {
        for at in times.filter(each => (each - median).abs() > year) {
          distance = format_length((at - median).abs(), :millisecond)
          wild_rows.push(
            "s{job.stage} {job.path} {distance} {side.name} dated"
              + " {format_time(at, :millisecond)} is far from the median, and was left out"
          )
        }

        times.filter(at => median - year <= at <= median + year)
      })
    }

    (rows, others) = split_report(Scan { run: sketch.run(), skipped: [] })
    expect split_report(scan_with([sketch.plan_text], "{index}"))
      == ((rows + wild_rows).sorted(), others)
  }
}

test "in any layout, the rest of the report is as it would be without the wild markers" (
  seed: u64,
) {
  var rng = random.new(seed)
  sketch = make_labelled_run(edit rng, Layout.all).seen()
  var wild = copy sketch.jobs, tame = copy sketch.jobs, moved = 0
  most = sketch.jobs.sum(job => job.times().size) / 3
  for index, job in sketch.jobs {
    count = job.times().size
    if moved + count > most or not rng.chance(0.3) { continue }
    moved += count
    wild[index] = job.redated((side, times) => {
      times.map(at => Time(if side is :start { at - 2 * year } else { at + 2 * year }))
    })

    tame[index].tries = []
  }

  (rows, others) = report_on("wild", sketch.plan_text, wild)
  expect rows.count(row => row.ends_with("left out")) == moved
  expect (rows.filter(row => not row.ends_with("left out")), others)
    == report_on("tame", sketch.plan_text, tame)
}
