// The search for one stage's tasks and markers, among the paths that a walk gives it.
import system
import ./attempts { Marker, Side }
import ./labels { Label, text_of }
import ./pattern { Pattern }
import ./plan { Stage }
import ./runs { Task }
import ./timing { Time }

// A file matches both the start and the end of one stage, so its start would pass for an end.
pub data AmbiguousMarker { path: Text, stage: Text }

// Why a marker has no time. Either its folder withheld that, or the file had vanished or has a date
// that no calendar has. Only the first, which is worse, counts as hidden.
pub type Unread = withheld | unusable

pub data FoundTask {
  folder: List<Text>,
  labels: List<Label>,
  markers: List<Marker> = [],
  unread: Unread? = none,  // The worst case among its markers that have no time.
}

pub fn FoundTask.task(self) -> Task { Task.new(@folder, @labels) }

// Its patterns all begin at the top of the run.
pub type Search {
  stage: Text,
  folders: Pattern,
  starts: List<Pattern>,
  ends: List<Pattern>,
  try_depth: Size,
  labels: List<Text>,
  pub readonly markers_name_tasks: Bool,
  pub readonly found: List<FoundTask> = [],
  positions: Map<List<Label>, Size> = Map(),  // Where in `found` each task that a marker named is.
}

pub fn Search.new(stage: Stage) -> Search {
  var search = Search {
    stage: stage.name,
    folders: stage.folders,
    starts: stage.starts.map(marker => stage.folders.join(marker)),
    ends: stage.ends.map(marker => stage.folders.join(marker)),
    try_depth: stage.try_depth(),
    labels: stage.labels,
    markers_name_tasks: not stage.marker_labels().is_empty(),
  }

  search.note_folder([])  // The walk doesn't visit the top folder itself.
  search
}

fn Search.is_start(self, path: [Text]) -> Bool { @starts.any(marker => marker.matches(path)) }

fn Search.is_end(self, path: [Text]) -> Bool { @ends.any(marker => marker.matches(path)) }

pub fn Search.is_marker(self, path: [Text]) -> Bool { @is_start(path) or @is_end(path) }

pub fn Search.looks_inside(self, path: [Text]) -> Bool {
  @starts.any(marker => marker.may_match_inside(path))
    or @ends.any(marker => marker.may_match_inside(path))
}

pub fn Search.note_folder(edit self, path: [Text]) {
  if @markers_name_tasks or @found.last() is some(latest) and latest.folder == path { return }
  if @folders.matches(path) {
    @found.push(FoundTask { folder: path, labels: @labels_of(@folders, path) })
  }
}

pub fn Search.note_file(edit self, path: [Text], time: Time) {
  side: Side = match (@is_start(path), @is_end(path)) {
    (true, true) => fail AmbiguousMarker { path: path.join("/"), stage: @stage }
    (true, false) => :start
    (false, true) => :end
    (false, false) => return
  }

  try_folder = copy path[@folders.names.size..][..@try_depth]
  task = @task_of(path, side)
  @found[task].markers.push(Marker { side, at: time, try_folder })
}

// A marker whose time can't be read still shows that its task is there.
pub fn Search.note_unread_file(edit self, path: [Text], why: Unread) {
  if not @is_marker(path) { return }
  task = @task_of(path, if @is_start(path) { :start } else { :end })
  if @found[task].unread is not some(:withheld) { @found[task].unread = why }
}

// Where in `found` a marker's task is. It's added if this is the first marker to name it.
fn Search.task_of(edit self, path: [Text], side: Side) -> Size {
  if not @markers_name_tasks {
    return Size.of(@found.size - 1) else panic("the walk visits a folder just before its contents")
  }

  lines = if side is :start { @starts[..] } else { @ends[..] }
  first = lines.first_where(marker => marker.matches(path)) else panic("the path is a marker")
  labels = @labels_of(first, path)
  position = copy @positions.get_or_insert(labels, @found.size)
  if position == @found.size {
    @found.push(FoundTask { folder: path[..@folders.names.size], labels })
  }

  position
}

// In the plan's order, which needn't be the pattern's.
fn Search.labels_of(self, pattern: Pattern, path: [Text]) -> List<Label> {
  if @labels.is_empty() { return [] }
  given = pattern.read(path) else panic("the path matches")
  @labels.map(name => Label {
    name,
    text: text_of(given, name) else panic("what names a task has each of its stage's labels"),
  })
}

// Ties go to the first task, so their texts are put in the order that the walk gives folders'
// names.
pub fn Search.sort_tasks(edit self) {
  if @labels.is_empty() { return }
  @found.sort_by(task => task.labels.map(label => system.raw_name_bytes(label.text)))
}
