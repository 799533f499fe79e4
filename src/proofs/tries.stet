// What the proofs about tries need besides their claims.
part of tries

proof fn try_has_both(markers: [Marker], one_try: [Marker], paired: [Attempt], attempt: Attempt) {
  require every marker in one_try {
    markers.has(marker) and marker.try_folder == one_try[0].try_folder
  }

  require every side: Side {
    every at: Time {
      count_used(paired, side, at) == count_found(one_try, side, at)
    }
  }

  require paired.has(attempt)
  claim is_from_one_try(markers, attempt)

  start = attempt.start() else return
  end = attempt.end() else return
  prove count_used(paired, :start, start) > 0 and count_used(paired, :end, end) > 0

  // Both markers are in `one_try`, so they share its folder.
  prove any marker in one_try { marker.side is :start and marker.at == start }
  prove any marker in one_try { marker.side is :end and marker.at == end }
}
