// Pairs the start and end markers of one try. src/tries.stet puts a job's tries together.
part proofs/attempts

import ./timing { Span, Time }

pub type Side = start | end

// `try_folder` is the path from the task's folder to the marker's try.
pub data Marker { side: Side, at: Time, try_folder: List<Text> }

// One go at a stage. Only a timed one has a duration.
pub type Attempt = timed(Span) | unended(start: Time) | unstarted(end: Time) | reversed(Reversal)

pub data Reversal { start: Time, end: Time } where end < start

pub fn Attempt.start(self) -> Time? {
  match self {
    :timed(span) => span.from
    :unended(start) => start
    :reversed(markers) => markers.start
    :unstarted(_) => none
  }
}

pub fn Attempt.has_start(self) -> Bool { @start() is not none }

pub fn Attempt.end(self) -> Time? {
  match self {
    :timed(span) => span.to
    :unstarted(end) => end
    :reversed(markers) => markers.end
    :unended(_) => none
  }
}

// The start, or the end if that's the only marker.
pub fn Attempt.opening(self) -> Time {
  claim result == (@start() else @end())

  @start() else @closing()
}

// The end, or the start if that's the only marker.
pub fn Attempt.closing(self) -> Time {
  claim result == (@end() else @start())

  match self {
    :timed(span) => span.to
    :unended(only) | :unstarted(only) => only
    :reversed(markers) => markers.end
  }
}

// From the earlier of its markers to the later.
pub fn Attempt.extent(self) -> Span {
  claim every at: Time {
    if @start() == at or @end() == at { result.from <= at <= result.to }
  }

  claim [result.from, result.to].all(at => @start() == at or @end() == at)

  Span { from: min(@opening(), @closing()), to: max(@opening(), @closing()) }
}

pub fn Attempt.duration(self) -> Int? {
  // A duration is never negative, and there's one just when both markers are there and in order.
  claim if result is some(length) { length >= 0 }
  claim if @start() is some(start) and @end() is some(end) and start <= end {
    result is some(length) and length == end - start
  } else {
    result is none
  }

  if self is :timed(span) { span.length() } else { none }
}

// The last is the last to begin, or of those the last to end. One with no start begins at its end.
pub fn are_in_order(attempts: [Attempt]) -> Bool {
  every i in 1..attempts.size {
    (attempts[i - 1].opening(), attempts[i - 1].closing())
      <= (attempts[i].opening(), attempts[i].closing())
  }
}

// No attempt has a marker that's earlier than one of the attempt before it.
spec fn are_apart(attempts: [Attempt]) -> Bool {
  every i in 1..attempts.size { attempts[i - 1].extent().to <= attempts[i].extent().from }
}

pub spec fn count_found(markers: [Marker], side: Side, at: Time) -> Int {
  markers.count(marker => marker.side == side and marker.at == at)
}

pub spec fn count_used(attempts: [Attempt], side: Side, at: Time) -> Int {
  attempts.count(attempt => (if side is :start { attempt.start() } else { attempt.end() }) == at)
}

// Pairs markers that come in any order.
pub fn pair_by_time(markers: [Marker]) -> List<Attempt> {
  claim every side: Side {
    every at: Time {
      count_used(result, side, at) == count_found(markers, side, at)
    }
  } by {
    used_are_listed(result, at)
  }

  claim are_apart(result)

  pair(times_of(markers, :start), times_of(markers, :end))
}

fn times_of(markers: [Marker], side: Side) -> List<Time> {
  claim result.is_sorted()
  claim every at: Time {
    result.count(each => each == at) == count_found(markers, side, at)
  }

  markers.filter(marker => marker.side == side).map(marker => marker.at).sorted()
}

// Pairs markers into attempts, oldest first. Pass each list in order of time.
pub fn pair(starts: [Time], ends: [Time]) -> List<Attempt> {
  // No start or end is invented, dropped or used twice.
  claim result.filter_map(attempt => attempt.start()) == starts
  claim result.filter_map(attempt => attempt.end()) == ends

  // Attempts never overlap, so no start or end falls between a pair.
  claim if starts.is_sorted() and ends.is_sorted() { are_apart(result) }

  var attempts = List<Attempt>(), starts_used = 0, ends_used = 0
  while first_attempt(starts[starts_used..], ends[ends_used..]) is some(attempt) {
    invariant 0 <= starts_used <= starts.size and 0 <= ends_used <= ends.size
    invariant attempts.filter_map(each => each.start()) == starts[..starts_used]
    invariant attempts.filter_map(each => each.end()) == ends[..ends_used]
    invariant if starts.is_sorted() and ends.is_sorted() {
      are_apart(attempts)
        and if attempts.last() is some(last) {
          (every at in starts[starts_used..] { last.extent().to <= at })
            and every at in ends[ends_used..] { last.extent().to <= at }
        }
    }

    if attempt.start() is not none { starts_used += 1 }
    if attempt.end() is not none { ends_used += 1 }
    attempts.push(attempt)
  }

  attempts
}

// An end belongs to the latest start before it. If a retry starts at the very time of an end, that
// end closes the attempt before.
fn first_attempt(starts: [Time], ends: [Time]) -> Attempt? {
  start = starts.first() else return :unstarted(try ends.first())
  end = ends.first() else return :unended(start)
  if start <= end {
    if is_retried_before(starts, end) {
      :unended(start)
    } else {
      :timed(Span { from: start, to: end })
    }
  } else if ends.get(1) is some(next_end) and not is_retried_before(starts, next_end) {
    :unstarted(end)
  } else {
    :reversed(Reversal { start, end })
  }
}

fn is_retried_before(starts: [Time], end: Time) -> Bool {
  starts.get(1) is some(retry) and retry < end
}
