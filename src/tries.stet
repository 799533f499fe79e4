// Pairs a job's markers within each of its tries. A stage with no folder for each try has one try.
part proofs/tries

import ./attempts { Attempt, Marker, Side, are_in_order, count_found, count_used, pair_by_time }
import ./timing { Time }

// If the attempt has a start and an end, one try has both.
pub spec fn is_from_one_try(markers: [Marker], attempt: Attempt) -> Bool {
  attempt.start() is none or attempt.end() is none or any start in markers {
    any end in markers {
      start.side is :start
        and attempt.start() == start.at
        and end.side is :end
        and attempt.end() == end.at
        and start.try_folder == end.try_folder
    }
  }
}

// In some order, these are the attempts that each try gives when it's paired alone.
pub spec fn are_own_attempts(markers: [Marker], attempts: [Attempt]) -> Bool {
  all_tries = markers.chunks_by(marker => marker.try_folder)
  is_permutation(attempts, all_tries.flat_map(one_try => pair_by_time(one_try)))
}

// Returns the attempts in order. Those of different tries may overlap. Pass each try's markers next
// to each other, as a walk finds them.
pub fn pair(markers: [Marker]) -> List<Attempt> {
  // No start or end is invented, dropped or used twice.
  claim every side: Side {
    every at: Time {
      count_used(result, side, at) == count_found(markers, side, at)
    }
  }

  claim every attempt in result { is_from_one_try(markers, attempt) }
  claim are_in_order(result)

  // Each try keeps the attempts that its own markers give, whatever other tries hold.
  claim are_own_attempts(markers, result)

  all_tries = markers.chunks_by(marker => marker.try_folder)
  var own = List<Attempt>()
  for done, one_try in all_tries {
    invariant every side: Side {
      every at: Time {
        count_used(own, side, at) == count_found(all_tries[..done].flat_map(each => each), side, at)
      }
    }

    invariant own == all_tries[..done].flat_map(each => pair_by_time(each))

    paired = pair_by_time(one_try)
    prove every attempt in paired { is_from_one_try(markers, attempt) } by {
      try_has_both(markers, one_try, paired, attempt)
    }

    own.append(paired)
  }

  // At one instant a timed attempt comes first, as it does within a try.
  own.sorted_by(attempt => (attempt.opening(), attempt.closing(), attempt is not :timed(_)))
}
