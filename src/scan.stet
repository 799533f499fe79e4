// Walks a run's folder once, and reads the times of its markers. It opens no file, follows no
// link, and only enters the folders that the plan could match.
import file_trees { WalkAction, WalkEntry }
import io
import system
import ./plan { Plan }
import ./runs { Job, Run }
import ./search { Search, Unread }
import ./timing { Time }
import ./wild { WildMarker }

pub data Scan { run: Run, skipped: List<Skipped>, left_out: List<WildMarker> = [] }

// Something that may hold or be a marker, but that the survey couldn't use.
pub data Skipped { path: Text, reason: SkipReason }

pub type SkipReason = link | unreadable(Text)

pub fn scan(top: Path, take plan: Plan) -> Scan {
  var searches = plan.stages.map(stage => Search.new(stage)), skipped = List<Skipped>()
  var obstacles = List<List<Text>>()
  file_trees.walk_in(io.Folder.open_to_read(top), entry => {
    path = system.decode_file_name(entry.relative_path)
    names = path.split('/').map(name => Text(name))
    if entry.event is :found(:link) | :failed(_) {
      // It may stand for a task's folder, or for one above some, that others waited for.
      for edit search in searches { search.note_folder(names) }
      if searches.any(search => search.looks_inside(names)) { obstacles.push(names) }
    }

    visit(entry, names, edit searches) catch SkipReason(reason) {
      skipped.push(Skipped { path, reason })
      :skip
    }
  })

  for edit search in searches { search.sort_tasks() }
  times = searches.flat_map(
    search => search.found.flat_map(task => task.markers.map(marker => marker.at))
  )
  median = wild.median(times) else 0  // If there's none, there's no marker to measure from it.
  var jobs = List<Job>(), left_out = List<WildMarker>()
  for stage, search in searches {
    for task in search.found {
      job = Job { stage, folder: task.folder, labels: task.labels, attempts: [] }
      (paired, wild_markers) = wild.sift(job, task.markers, median)
      left_out.append(wild_markers)

      // Without its wild markers, such a task wouldn't have been seen.
      if search.markers_name_tasks and paired.is_empty() and task.unread is none { continue }
      jobs.push(Job { ..job, attempts: paired, has_hidden_marker: task.unread is some(:withheld) })
    }
  }

  Scan { run: Run { plan, jobs, obstacles }, skipped, left_out }
}

fn visit(entry: WalkEntry, path: [Text], edit searches: List<Search>) -> WalkAction {
  match entry.event {
    :found(:folder) => {
      for edit search in searches { search.note_folder(path) }
      if searches.any(search => search.looks_inside(path)) { return :enter }
    }
    :found(kind) => {
      if searches.any(search => search.is_marker(path)) {
        time = modified_time(entry) catch e {
          (reason, why) = match e {
            io.Error(failure) => (SkipReason.unreadable("{failure.reason}"), Unread.withheld)
            SkipReason(other) => (other, Unread.unusable)
          }

          for edit search in searches { search.note_unread_file(path, why) }
          fail reason
        }

        for edit search in searches { search.note_file(path, time) }
      }

      // A link may be one stage's marker, and still hide the markers of another.
      if kind is :link and searches.any(search => search.looks_inside(path)) {
        fail SkipReason.link
      }
    }
    :failed(reason) => {
      // Unless the walk could tell that it's a folder, it may be a marker.
      _ = file_trees.metadata_of(entry) catch _ {
        for edit search in searches { search.note_unread_file(path, :withheld) }
      }

      if searches.any(search => search.is_marker(path) or search.looks_inside(path)) {
        fail SkipReason.unreadable("{reason}")
      }
    }
    :leaving(..) => {}
  }

  :skip
}

fn modified_time(entry: WalkEntry) -> Time {
  metadata =
    file_trees.metadata_of(entry) else fail SkipReason.unreadable("it vanished during the survey")
  Time.of(metadata.modified.moment().ms())
    else fail SkipReason.unreadable("its time is outside the years 0 to 9999")
}
