// Helpers that several modules' tests share.
import ./attempts { Attempt, Marker, Reversal, Side }
import ./plan
import ./runs { Job, Run }
import ./timing { Span, Time }
import ./tries

pub fn timed(from: Time, to: Time) -> Attempt { :timed(Span { from, to }) }

pub fn reversed(start: Time, end: Time) -> Attempt { :reversed(Reversal { start, end }) }

// Tests write a plan as a list of parts, usually one for each stage, with | between their lines.
pub fn plan_text(parts: [Str]) -> Text { parts.join("|").replace("|", "\n") }

// Each task does a and then b. At the top, merge waits for every b.
const pipeline = plan_text([
  "stage a|start s|end e",
  "stage b|start s|end e|after a",
  "stage merge|in .|start s|end e|after b",
])

pub fn job_of(stage: Size, task: Str, attempts: [Attempt]) -> Job {
  Job { stage, folder: if task == "." { [] } else { [task] }, attempts }
}

pub fn pipeline_run(jobs: [Job]) -> Run { Run { plan: plan.parse(pipeline), jobs } }

// Generated runs use few times, so that ties, retries and impossible orderings are all common.
pub type Instant = Int where 0 <= it <= 20
type FewInstants = List<Instant> where it.size <= 3

// `is_retry` says which of the starts, and then which of the ends, are in a second try's folder.
pub data Leftovers { starts: FewInstants, ends: FewInstants, is_retry: [Bool; 6] }

fn Leftovers.markers(self) -> List<Marker> {
  var markers = List<Marker>()
  for (side, times) in [(Side.start, @starts), (Side.end, @ends)] {
    for at in times {
      markers.push(Marker { side, at, try_folder: ["{@is_retry[markers.size]}"] })
    }
  }

  markers.sorted_by(marker => marker.try_folder)
}

// The markers of a and b in two tasks, and then those of merge.
pub fn generated_run(leftovers: [Leftovers; 5]) -> Run {
  pipeline_run(List.filled_by(5, index => {
    (stage, task) = [(0, "x"), (0, "y"), (1, "x"), (1, "y"), (2, ".")][index]
    job_of(stage, task, tries.pair(leftovers[index].markers()))
  }))
}

// The positions of the jobs that each job in a generated run waits for.
pub const pipeline_waits: List<List<Int>> = [[], [], [0], [1], [2, 3]]

// Every name of up to `most` of these characters, apart from . and ..
pub fn spellings(characters: Str, most: Int) -> List<Text> {
  var found = List<Text>(), longest: List<Text> = [""]
  for _ in 0..most {
    longest = longest.flat_map(text => characters.char_list().map(next => "{text}{next}"))
    found += longest
  }

  found.filter(name => name != "." and name != "..")
}
