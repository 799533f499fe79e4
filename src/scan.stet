// Walks a run's folder once, and reads the times of its markers. It opens no file, follows no
// link, and only enters the folders that the plan could match.
import file_trees { WalkAction, WalkEntry }
import io
import system
import ./attempts { Marker, Side }
import ./labels { Label, text_of }
import ./pattern { Pattern }
import ./plan { Plan, Stage }
import ./runs { Job, Run }
import ./timing { Time }
import ./wild { WildMarker }

pub data Scan { run: Run, skipped: List<Skipped>, left_out: List<WildMarker> = [] }

// Something that may hold or be a marker, but that the survey couldn't use.
pub data Skipped { path: Text, reason: SkipReason }

pub type SkipReason = link | unreadable(Text)

// A file matches both the start and the end of one stage, so its start would pass for an end.
pub data AmbiguousMarker { path: Text, stage: Text }

pub fn scan(top: Path, take plan: Plan) -> Scan {
  var searches = plan.stages.map(stage => Search.new(stage)), skipped = List<Skipped>()
  var obstacles = List<List<Text>>()
  file_trees.walk_in(io.Folder.open_to_read(top), entry => {
    path = system.decode_file_name(entry.relative_path)
    names = path.split('/').map(name => Text(name))
    if entry.event is :found(:link) | :failed(_) {
      // It may stand for a task's folder, or for one above some, that others waited for.
      for edit search in searches { search.note_folder(names) }
      if searches.any(search => search.looks_inside(names)) { obstacles.push(names) }
    }

    visit(entry, names, edit searches) catch SkipReason(reason) {
      skipped.push(Skipped { path, reason })
      :skip
    }
  })

  for edit search in searches { search.sort_tasks() }
  times = searches.flat_map(
    search => search.found.flat_map(task => task.markers.map(marker => marker.at))
  )
  median = wild.median(times) else 0  // If there's none, there's no marker to measure from it.
  var jobs = List<Job>(), left_out = List<WildMarker>()
  for stage, search in searches {
    for task in search.found {
      job = Job { stage, folder: task.folder, labels: task.labels, attempts: [] }
      (paired, wild_markers) = wild.sift(job, task.markers, median)
      left_out.append(wild_markers)

      // Without its wild markers, such a task wouldn't have been seen.
      if search.markers_name_tasks and paired.is_empty() and not task.has_unread_marker { continue }
      jobs.push(Job { ..job, attempts: paired, has_hidden_marker: task.has_hidden_marker })
    }
  }

  Scan { run: Run { plan, jobs, obstacles }, skipped, left_out }
}

fn visit(entry: WalkEntry, path: [Text], edit searches: List<Search>) -> WalkAction {
  match entry.event {
    :found(:folder) => {
      for edit search in searches { search.note_folder(path) }
      if searches.any(search => search.looks_inside(path)) { return :enter }
    }
    :found(kind) => {
      if searches.any(search => search.is_marker(path)) {
        time = modified_time(entry) catch e {
          (reason, is_hidden) = match e {
            io.Error(failure) => (SkipReason.unreadable("{failure.reason}"), true)
            SkipReason(other) => (other, false)
          }

          for edit search in searches { search.note_unread_file(path, is_hidden) }
          fail reason
        }

        for edit search in searches { search.note_file(path, time) }
      }

      // A link may be one stage's marker, and still hide the markers of another.
      if kind is :link and searches.any(search => search.looks_inside(path)) {
        fail SkipReason.link
      }
    }
    :failed(reason) => {
      // Unless the walk could tell that it's a folder, it may be a marker.
      _ = file_trees.metadata_of(entry) catch _ {
        for edit search in searches { search.note_unread_file(path, is_hidden: true) }
      }

      if searches.any(search => search.is_marker(path) or search.looks_inside(path)) {
        fail SkipReason.unreadable("{reason}")
      }
    }
    :leaving(..) => {}
  }

  :skip
}

fn modified_time(entry: WalkEntry) -> Time {
  metadata =
    file_trees.metadata_of(entry) else fail SkipReason.unreadable("it vanished during the survey")
  Time.of(metadata.modified.moment().ms())
    else fail SkipReason.unreadable("its time is outside the years 0 to 9999")
}

data FoundTask {
  folder: List<Text>,
  labels: List<Label>,
  markers: List<Marker> = [],
  has_unread_marker: Bool = false,
  has_hidden_marker: Bool = false,
}

// The search for one stage's markers. Its patterns all begin at the top of the run.
data Search {
  stage: Text,
  folders: Pattern,
  starts: List<Pattern>,
  ends: List<Pattern>,
  try_depth: Size,
  labels: List<Text>,
  markers_name_tasks: Bool,
  found: List<FoundTask> = [],
  positions: Map<List<Label>, Size> = Map(),  // Where in `found` each task that a marker named is.
}

fn Search.new(stage: Stage) -> Search {
  var search = Search {
    stage: stage.name,
    folders: stage.folders,
    starts: stage.starts.map(marker => stage.folders.join(marker)),
    ends: stage.ends.map(marker => stage.folders.join(marker)),
    try_depth: stage.try_depth(),
    labels: stage.labels,
    markers_name_tasks: not stage.marker_labels().is_empty(),
  }

  search.note_folder([])  // The walk doesn't visit the top folder itself.
  search
}

fn Search.is_start(self, path: [Text]) -> Bool { @starts.any(marker => marker.matches(path)) }

fn Search.is_end(self, path: [Text]) -> Bool { @ends.any(marker => marker.matches(path)) }

fn Search.is_marker(self, path: [Text]) -> Bool { @is_start(path) or @is_end(path) }

fn Search.looks_inside(self, path: [Text]) -> Bool {
  @starts.any(marker => marker.may_match_inside(path))
    or @ends.any(marker => marker.may_match_inside(path))
}

fn Search.note_folder(edit self, path: [Text]) {
  if @markers_name_tasks or @found.last() is some(latest) and latest.folder == path { return }
  if @folders.matches(path) {
    @found.push(FoundTask { folder: path, labels: @labels_of(@folders, path) })
  }
}

fn Search.note_file(edit self, path: [Text], time: Time) {
  side: Side = match (@is_start(path), @is_end(path)) {
    (true, true) => fail AmbiguousMarker { path: path.join("/"), stage: @stage }
    (true, false) => :start
    (false, true) => :end
    (false, false) => return
  }

  try_folder = copy path[@folders.names.size..][..@try_depth]
  task = @task_of(path, side)
  @found[task].markers.push(Marker { side, at: time, try_folder })
}

// A marker whose time can't be read still shows that its task is there.
fn Search.note_unread_file(edit self, path: [Text], is_hidden: Bool) {
  if not @is_marker(path) { return }
  task = @task_of(path, if @is_start(path) { :start } else { :end })
  @found[task].has_unread_marker = true
  if is_hidden { @found[task].has_hidden_marker = true }
}

// Where in `found` a marker's task is. It's added if this is the first marker to name it.
fn Search.task_of(edit self, path: [Text], side: Side) -> Size {
  if not @markers_name_tasks {
    return Size.of(@found.size - 1) else panic("the walk visits a folder just before its contents")
  }

  lines = if side is :start { @starts[..] } else { @ends[..] }
  first = lines.first_where(marker => marker.matches(path)) else panic("the path is a marker")
  labels = @labels_of(first, path)
  position = copy @positions.get_or_insert(labels, @found.size)
  if position == @found.size {
    @found.push(FoundTask { folder: path[..@folders.names.size], labels })
  }

  position
}

// In the plan's order, which needn't be the pattern's.
fn Search.labels_of(self, pattern: Pattern, path: [Text]) -> List<Label> {
  if @labels.is_empty() { return [] }
  given = pattern.read(path) else panic("the path matches")
  @labels.map(name => Label {
    name,
    text: text_of(given, name) else panic("what names a task has each of its stage's labels"),
  })
}

// Ties go to the first task, so their texts are put in the order that the walk gives folders'
// names.
fn Search.sort_tasks(edit self) {
  if @labels.is_empty() { return }
  @found.sort_by(task => task.labels.map(label => system.raw_name_bytes(label.text)))
}
