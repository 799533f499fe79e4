// What the scenes in this folder share: leaving a run's files, and reading the report on them.
// Paths are relative to the run.
import file_details
import time
import server/scenarios { CommandResult, main_host, run_command, write_file }

// Reads a time such as "08:00", "08:00:20" or "1970-01-01 00:00". The date is 2024-03-04 by
// default.
fn moment(written: Str) -> Moment {
  dated = if written.has(' ') { written.replace(" ", "T") } else { "2024-03-04T{written}" }
  seconds = if written.count(":") == 1 { ":00" } else { "" }
  time.parse("{dated}{seconds}Z") else panic("the time is valid")
}

pub fn touch(name: Str, time: Str) {
  main_host().edit_disk(disk => {
    disk.time = moment(time).ms() * 1_000_000
    disk.write_file("run/{name}", [])
  })
}

// Leaves the markers PREFIXstarted and PREFIXdone.
pub fn attempt(prefix: Str, start: Str, end: Str) {
  touch("{prefix}started", start)
  touch("{prefix}done", end)
}

// Leaves files whose times don't matter. Their names have spaces between them.
pub fn leave_files(names: Str) {
  for name in names.words() { write_file("run/{name}", "x\n") }
}

fn path_of(name: Str) -> Path {
  top: Path = "run"
  top.inside(name) else panic("the name is relative")
}

pub fn make_link(name: Str) {
  main_host().edit_disk(disk => {
    with Fs, Disk, FileInfo, FileControl = edit disk {
      file_details.make_symlink("/elsewhere", path_of(name))
    }
  })
}

pub fn chmod(name: Str, mode: Int) {
  main_host().edit_disk(disk => {
    with Fs, Disk, FileInfo, FileControl = edit disk { file_details.chmod(path_of(name), mode) }
  })
}

pub fn nothing_found() -> CommandResult {
  CommandResult {
    exit_code: 1,
    stdout: "No file matches any marker in the plan.\n\nNot read: none\n",
  }
}

pub fn refusal(message: Str) -> CommandResult {
  CommandResult { exit_code: 2, stderr: "timeline: {message}\n" }
}

// The paragraph of the report that begins with this title.
pub fn section(title: Str, options: Str = "") -> Text {
  ran = run_command("plan run {options}")
  expect ran.exit_code == 0 and ran.stderr == ""
  found = ran.stdout.split_text("\n\n").first_where(part => part.starts_with(title))
  (found else panic("the report has no such section")).trim_end()
}

// The first row of a section, with one space between its words.
pub fn first_row(title: Str) -> Text { section(title).lines()[2].words().list().join(" ") }

// Each row of the chain, without its time of day.
pub fn chain_rows() -> List<Text> {
  section("Chain").lines()[2..].map(line => {
    words = line.words().list()
    (words[..2].list() + words[4..].list()).join(" ")
  })
}

// The most tasks that the chart has active at once.
pub fn peak() -> Int? {
  section("Tasks active").lines()[2..].filter_map(row => row.words().get(3)?.to_int()).max()
}

pub fn expect_totals(working: Str, waiting: Str, unknown: Str, span: Str) {
  expect section("Time along").lines()[2..].map(line => Text(line.words().list()[1]))
    == [working, waiting, unknown, span].map(length => "{length}:00.000")
}

// The run has no impossible ordering, missing marker or unknown time, and has these totals.
pub fn expect_clean_run(working: Str, waiting: Str, span: Str) {
  expect section("Impossible") == "Impossible orderings: none"
  expect section("Missing") == "Missing markers: none"
  expect_totals(working, waiting, "00:00", span)
}
