// Makes a run's schedule from what a walk of its folder finds.
import ./plan { Plan }
import ./runs { Job, Run }
import ./search { Search }
import ./timing { Time }
import ./walk { Findings, Skipped }
import ./wild { WildMarker }

pub data Scan { run: Run, skipped: List<Skipped>, left_out: List<WildMarker> = [] }

pub fn scan(top: Path, take plan: Plan) -> Scan {
  Findings { searches, skipped, obstacles } = walk.walk(top, plan.stages)
  median = wild.median(marker_times(searches)) else 0  // With none, there's no marker to measure.
  (jobs, left_out) = make_jobs(searches, median)
  Scan { run: Run { plan, jobs, obstacles }, skipped, left_out }
}

// A file counts once for each stage that it marks.
fn marker_times(searches: [Search]) -> List<Time> {
  searches.flat_map(search => search.found.flat_map(task => task.markers.map(marker => marker.at)))
}

// Returns the jobs, and the markers that were left out of them.
fn make_jobs(searches: [Search], median: Time) -> (List<Job>, List<WildMarker>) {
  var jobs = List<Job>(), left_out = List<WildMarker>()
  for stage, search in searches {
    for found in search.found {
      (attempts, wild_markers) = wild.sift(stage, found, median)
      left_out.append(wild_markers)

      // Without its wild markers, such a task wouldn't have been seen.
      if search.markers_name_tasks and attempts.is_empty() and found.unread is none { continue }
      jobs.push(Job {
        stage,
        folder: found.folder,
        labels: found.labels,
        attempts,
        has_hidden_marker: found.unread is some(:withheld),
      })
    }
  }

  (jobs, left_out)
}
