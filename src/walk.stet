// Walks a run's folder once, and reads the times of its markers. It opens no file, follows no
// link, and only enters the folders that the plan could match.
import file_trees { WalkAction, WalkEntry }
import io
import system
import ./plan { Stage }
import ./search { Search, Unread }
import ./timing { Time }

pub data Findings {
  searches: List<Search>,  // One for each stage.
  skipped: List<Skipped> = [],
  obstacles: List<List<Text>> = [],
}

// Something that may hold or be a marker, but that the survey couldn't use.
pub data Skipped { path: Text, reason: SkipReason }

pub type SkipReason = link | unreadable(Text)

data NoTime { why: Unread, words: Text }

pub fn walk(top: Path, stages: [Stage]) -> Findings {
  var findings = Findings { searches: stages.map(stage => Search.new(stage)) }
  file_trees.walk_in(io.Folder.open_to_read(top), entry => findings.visit(entry))
  for edit search in findings.searches { search.sort_tasks() }
  findings
}

fn Findings.visit(edit self, entry: WalkEntry) -> WalkAction {
  path = system.decode_file_name(entry.relative_path).split('/').map(name => Text(name))
  match entry.event {
    :found(:folder) => {
      @note_folder(path)
      if @looks_inside(path) { return :enter }
    }
    :found(:link) => @visit_link(entry, path)
    :found(_) => if @read_marker(entry, path) is some(reason) { @skip(entry, reason) }
    :failed(reason) => @visit_failure(entry, path, "{reason}")
    :leaving(..) => {}
  }

  :skip
}

// A link may be one stage's marker, and still hide the markers of another. It's only listed once.
fn Findings.visit_link(edit self, entry: WalkEntry, path: [Text]) {
  is_obstacle = @note_dead_end(path)
  if @read_marker(entry, path) is some(reason) {
    @skip(entry, reason)
  } else if is_obstacle {
    @skip(entry, :link)
  }
}

fn Findings.visit_failure(edit self, entry: WalkEntry, path: [Text], words: Str) {
  is_obstacle = @note_dead_end(path)

  // Unless the walk could tell that it's a folder, it may be a marker.
  _ = file_trees.metadata_of(entry) catch _ { @note_unread_file(path, :withheld) }
  if is_obstacle or @is_marker(path) { @skip(entry, :unreadable(words)) }
}

// What the walk can't enter may stand for a task's folder, or for one on the way to a marker.
// Returns whether it's on the way to one, which makes it an obstacle.
fn Findings.note_dead_end(edit self, path: [Text]) -> Bool {
  @note_folder(path)
  is_obstacle = @looks_inside(path)
  if is_obstacle { @obstacles.push(path) }
  is_obstacle
}

// If the entry is a marker, gives its time to the searches, or returns why it has none.
fn Findings.read_marker(edit self, entry: WalkEntry, path: [Text]) -> SkipReason? {
  if not @is_marker(path) { return none }
  time = modified_time(entry) catch failure {
    @note_unread_file(path, failure.why)
    return :unreadable(failure.words)
  }

  for edit search in @searches { search.note_file(path, time) }
  none
}

fn modified_time(entry: WalkEntry) -> Time {
  found = file_trees.metadata_of(entry) catch failure {
    fail NoTime { why: :withheld, words: "{failure.reason}" }
  }

  metadata = found else fail NoTime { why: :unusable, words: "it vanished during the survey" }
  Time.of(metadata.modified.moment().ms())
    else fail NoTime { why: :unusable, words: "its time is outside the years 0 to 9999" }
}

fn Findings.skip(edit self, entry: WalkEntry, take reason: SkipReason) {
  @skipped.push(Skipped { path: system.decode_file_name(entry.relative_path), reason })
}

fn Findings.is_marker(self, path: [Text]) -> Bool {
  @searches.any(search => search.is_marker(path))
}

fn Findings.looks_inside(self, path: [Text]) -> Bool {
  @searches.any(search => search.looks_inside(path))
}

fn Findings.note_folder(edit self, path: [Text]) {
  for edit search in @searches { search.note_folder(path) }
}

fn Findings.note_unread_file(edit self, path: [Text], why: Unread) {
  for edit search in @searches { search.note_unread_file(path, why) }
}
