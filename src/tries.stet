// Pairs a job's markers within each of its tries. A stage with no folder for each try has one try.
part proofs/tries

import ./attempts { Attempt, Marker, Side, are_in_order, count_found, count_used, pair_by_time }
import ./timing { Span, Time }

// If the attempt has a start and an end, one try has both.
pub spec fn is_from_one_try(markers: [Marker], attempt: Attempt) -> Bool {
  attempt.start() is none or attempt.end() is none or any start in markers {
    any end in markers {
      start.side is :start
        and attempt.start() == start.at
        and end.side is :end
        and attempt.end() == end.at
        and start.try_folder == end.try_folder
    }
  }
}

// Returns the attempts, oldest first. Pass each try's markers next to each other, as a walk finds
// them.
pub fn pair(markers: [Marker]) -> List<Attempt> {
  // No start or end is invented, dropped or used twice.
  claim every side: Side {
    every at: Time {
      count_used(result, side, at) == count_found(markers, side, at)
    }
  }

  claim every attempt in result { is_from_one_try(markers, attempt) }
  claim are_in_order(result)

  // Each try keeps the attempts that its own markers give, whatever other tries hold.
  claim is_permutation(
    result,
    markers.chunks_by(marker => marker.try_folder).flat_map(one_try => pair_by_time(one_try)),
  )

  all_tries = markers.chunks_by(marker => marker.try_folder)
  var own = List<Attempt>()
  for done, one_try in all_tries {
    invariant every side: Side {
      every at: Time {
        count_used(own, side, at) == count_found(all_tries[..done].flat_map(each => each), side, at)
      }
    }

    paired = pair_by_time(one_try)
    prove every attempt in paired { is_from_one_try(markers, attempt) } by {
      try_has_both(markers, one_try, paired, attempt)
    }

    own.append(paired)
  }

  untangle(own)
}

// A job's attempts can't overlap. So one that another begins or ends inside, or that takes up the
// same time as another, is split into its start and its end.
fn untangle(tangled: [Attempt]) -> List<Attempt> {
  claim every side: Side {
    every at: Time {
      count_used(result, side, at) == count_used(tangled, side, at)
    }
  }

  claim every attempt in result {
    attempt.start() is none or attempt.end() is none or tangled.has(attempt)
  }

  claim are_in_order(result)

  edges = tangled.flat_map(attempt => [attempt.extent().from, attempt.extent().to]).sorted()
  var apart = List<Attempt>(), taken = Set<Time>()
  for attempt in tangled {
    invariant every each in apart {
      edges.has(each.extent().from)
        and edges.has(each.extent().to)
        and (every edge in edges { edge <= each.extent().from or each.extent().to <= edge })
        and (each.extent().from == each.extent().to or taken.has(each.extent().from))
    }

    invariant every later in 0..apart.size {
      every earlier in 0..later { are_apart(apart[earlier], apart[later]) }
    }

    Span { from, to } = attempt.extent()
    next_edge = edges.get(edges.partition_point(edge => edge <= from))
    if from == to or next_edge == to and taken.add(from) {
      apart.push(attempt)
    } else {
      apart.extend([:unended(attempt.opening()), :unstarted(attempt.closing())])
    }
  }

  // At one instant a timed attempt comes first, as it does within a try.
  apart.sorted_by(attempt => (attempt.extent().from, attempt.extent().to, attempt is not :timed(_)))
}
