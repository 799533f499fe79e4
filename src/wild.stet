// Leaves out the markers that are dated too far from the rest of the run to be believed.
import ./attempts { Attempt, Marker, Side, are_in_order, count_found, count_used }
import ./runs { Task }
import ./search { FoundTask }
import ./timing { Time }
import ./tries

const max_distance = 365 * 24h.ms()

// The run may have no job for it, since a task that only wild markers name is left out too.
pub data WildMarker { stage: Size, task: Task, side: Side, at: Time, distance: Size }

// Of two middle times this takes the lower.
pub fn median(times: [Time]) -> Time? {
  claim if result is some(middle) {
    2 * times.count(at => at < middle) < times.size <= 2 * times.count(at => at <= middle)
  } else {
    times.is_empty()
  }

  times.sorted().get((times.size - 1) / 2)
}

// Makes one job's attempts from its markers, and returns the wild ones beside them.
pub fn sift(stage: Size, found: FoundTask, middle: Time) -> (List<Attempt>, List<WildMarker>) {
  // Every marker is used once or left out.
  claim every side: Side {
    every at: Time {
      count_used(result.0, side, at) + result.1.count(wild => wild.side == side and wild.at == at)
        == count_found(found.markers, side, at)
    }
  }

  // Just those that are over 365 days from the median are left out.
  claim every side: Side {
    every at: Time {
      if count_used(result.0, side, at) > 0 { (at - middle).abs() <= 365 * 86_400_000 }
    }
  }

  claim every wild in result.1 {
    wild.stage == stage
      and wild.task == found.task()
      and wild.distance == (wild.at - middle).abs()
      and wild.distance > 365 * 86_400_000
  }

  claim are_in_order(result.0)
    and every attempt in result.0 { tries.is_from_one_try(found.markers, attempt) }

  // Wild dates aside, a try's attempts don't depend on other tries.
  claim tries.are_own_attempts(
    found.markers.filter(marker => not is_wild(marker, middle)),
    result.0,
  )

  kept = found.markers.filter(marker => not is_wild(marker, middle))
  left_out = found.markers.filter(marker => is_wild(marker, middle)).map(marker => {
    WildMarker {
      stage,
      task: found.task(),
      side: marker.side,
      at: marker.at,
      distance: (marker.at - middle).abs(),
    }
  })

  (tries.pair(kept), left_out)
}

fn is_wild(marker: Marker, middle: Time) -> Bool { (marker.at - middle).abs() > max_distance }
