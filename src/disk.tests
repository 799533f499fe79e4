// Helpers for the tests that scan a run on a fake disk. Their paths are relative to that run.
import file_details
import system { FakeDisk, FileTime }
import ./attempts { Attempt }
import ./fixtures { plan_text }
import ./plan
import ./report/report
import ./scan { Scan }
import ./sketches { SketchedJob }

with Fs, Disk, FileInfo, FileControl = FakeDisk.new()

pub const work_and_merge: List<Str> = [
  "stage work|in tasks/*|start try-*/start|end done",
  "stage merge|in .|start merge.start|end merge.done",
]

// Scans the run, or one in a folder below its top. The plan is as `plan_text` takes it.
pub fn scan_with(parts: [Str], below: Str? = none) -> Scan {
  top: Path = if below is some(name) { path_of(name) } else { "run" }
  scan.scan(top, plan.parse(plan_text(parts)))
}

fn path_of(name: Str) -> Path {
  top: Path = "run"
  top.inside(name) else panic("the name is relative")
}

pub fn stamp(name: Str, time: FileTime) {
  Fs.write_file("run/{name}", [])
  file_details.set_times(path_of(name), time, time)
}

pub fn touch(name: Str, ms: Int) { stamp(name, FileTime.of(Moment.from_ms(ms))) }

// Leaves the jobs' files in the folder `below` the top.
pub fn write_jobs(below: Str, jobs: [SketchedJob]) {
  for job in jobs {
    folder = if job.path == "." { "{below}" } else { "{below}/{job.path}" }
    touch("{folder}/input", 99)
    for try_number, each in job.tries {
      stem = "{folder}/{job.prefix.replace("*", "{try_number}")}s{job.stage}"

      // The names run against the times, which alone decide the order.
      for number, at in each.starts.reversed() { touch("{stem}.start.{number}", at) }
      for number, at in each.ends.reversed() { touch("{stem}.end.{number}", at) }
    }
  }
}

pub type Obstacle = link | unreadable_folder

pub fn obstruct(name: Str, obstacle: Obstacle) {
  touch("{name.cut_last('/').0}/input", 0)
  match obstacle {
    :link => file_details.make_symlink("elsewhere", path_of(name))
    :unreadable_folder => {
      touch("{name}/input", 0)
      file_details.chmod(path_of(name), 0)
    }
  }
}

// The rows under "Impossible orderings" in sorted order, and the report's other sections.
pub fn split_report(found: Scan) -> (List<Text>, List<Text>) {
  sections =
    report.render(found, Moment.from_ms(1000), 1000, 5, :millisecond).split_text("\n\n").list()
  lines = sections.first_where(part => part.starts_with("Impossible"))?.lines() else []
  rows = lines[min(2, lines.size)..].map(line => line.words().list().join(" "))
  (
    rows.sorted(),
    sections.filter(part => not part.starts_with("Impossible")).map(part => Text(part)),
  )
}

// Leaves the jobs' files in the folder `below` the top, and reports on them.
pub fn report_on(below: Str, plan_lines: Str, jobs: [SketchedJob]) -> (List<Text>, List<Text>) {
  write_jobs(below, jobs)
  touch("{below}/input", 0)
  split_report(scan_with([plan_lines], below))
}

// Each job's task and its attempts.
pub fn tasks_in(found: Scan) -> List<(Text, List<Attempt>)> {
  found.run.jobs.map(job => (job.task_name(), job.attempts))
}
