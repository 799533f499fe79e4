// Searches many spans at once, since thousands of waits may each face thousands of reruns.
import ./timing { Span, Time, earliest_from_each }

// Beside each span's end, in order, is the earliest start of the spans from that one on.
pub type Coverage { ends: List<Time>, starts: List<Time> }

pub fn Coverage.new(spans: [Span]) -> Coverage {
  claim every span in spans {
    every from: Time {
      every to: Time {
        if from < span.to and span.from < to { result.reaches_into(from, to) }
      }
    }
  }

  in_order = spans.sorted_by(span => span.to)
  Coverage {
    ends: in_order.map(span => span.to),
    starts: earliest_from_each(in_order.map(span => span.from)),
  }
}

// Whether any of the spans ends after `from` and begins before `to`.
pub fn Coverage.reaches_into(self, from: Time, to: Time) -> Bool {
  @starts.get(@ends.partition_point(end => end <= from)) is some(start) and start < to
}
