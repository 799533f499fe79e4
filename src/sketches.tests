// Makes up runs whose plans vary too. A sketch knows what waits for what without asking the code
// that it tests, so slow models can start from it.
import random { Rng }
import ./attempts { Attempt, Side }
import ./labels { Label }
import ./plan
import ./runs { Job, Run }
import ./timing { Time }

// An `in` line, and the folders that it matches in one small tree, in order of name. Any two that
// could name related folders do so here. t12 has no subfolder, and its name begins like t1's.
pub table Place | pattern: Str | folders: Str {
  top           | "."          | "."
  tasks         | "*"          | "n1 t1 t12"
  narrow        | "t*"         | "t1 t12"
  overlapping   | "?1"         | "n1 t1"
  single        | "n1"         | "n1"
  parts         | "*/*"        | "n1/p t1/p t1/q"
  narrow_parts  | "t*/p"       | "t1/p"
  deep          | "*/p/*"      | "n1/p/x t1/p/x t1/p/y"
}

// The times of one try's markers, in order.
pub data Try { starts: List<Time>, ends: List<Time> }

pub fn Try.attempts(self) -> List<Attempt> { attempts.pair(@starts, @ends) }

// One stage of one task, in the folder `path`. The paths of its markers there begin with `prefix`,
// in which * stands for the number of a try.
pub data SketchedJob {
  stage: Size,
  path: Text,
  prefix: Text = "",
  labels: List<Label> = [],
  tries: List<Try> = [],
} where tries.size <= 1 or prefix.has('*')

pub fn SketchedJob.times(self) -> List<Time> { @tries.flat_map(each => each.starts + each.ends) }

// The same job, with each try's markers as `change` has them.
pub fn SketchedJob.redated(self, change: fn(Side, [Time]) -> List<Time>) -> SketchedJob {
  tries = @tries.map(each => Try {
    starts: change(:start, each.starts).sorted(),
    ends: change(:end, each.ends).sorted(),
  })

  SketchedJob { ..self, tries }
}

fn SketchedJob.attempts(self) -> List<Attempt> {
  all = @tries.flat_map(each => each.attempts())
  all.sorted_by(attempt => (attempt.opening(), attempt.closing()))
}

pub data Sketch {
  plan_text: Text = "",
  jobs: List<SketchedJob> = [],
  waits_for: List<List<Int>> = [],  // The positions of the jobs that each job waits for.
  stranded: List<Int> = [],         // The positions of those that wait for one that isn't there.
}

pub fn Sketch.run(self) -> Run {
  jobs = @jobs.map(job => Job {
    stage: job.stage,
    folder: job.path.split('/').filter(name => name != ".").map(name => Text(name)),
    labels: job.labels,
    attempts: job.attempts(),
  })

  Run { plan: plan.parse(@plan_text), jobs }
}

// What's left to see of the run once nothing inside the folder `path` can be read.
pub fn Sketch.hiding(self, path: Str) -> Sketch {
  is_behind = @jobs.map(job => job.path.starts_with("{path}/"))
  var seen = Sketch { plan_text: @plan_text }
  for index, job in @jobs {
    if is_behind[index] { continue }
    if @stranded.has(index) or @waits_for[index].any(other => is_behind[other]) {
      seen.stranded.push(seen.jobs.size)
    }

    awaited = @waits_for[index].filter(other => not is_behind[other])
    seen.waits_for.push(awaited.map(other => is_behind[..other].count(is_gone => not is_gone)))
    seen.jobs.push(if job.path == path { SketchedJob { ..job, tries: [] } } else { job })
  }

  seen
}

// Stet's own lists are mostly too short or too noisy to make a long chain, so these come from a
// seed.
pub fn sketches(seed: u64) -> List<Sketch> {
  var rng = random.new(seed)
  List.filled_by(20, _ => make_sketch(edit rng))
}

// A sketch in which many tasks made further tries at about the same time. The tries' folders begin
// with a dot, so that no `in` takes them for tasks.
pub fn make_overlapping_sketch(edit rng: Rng) -> Sketch {
  var sketch = make_sketch(edit rng, prefix: ".try-*/")
  for edit job in sketch.jobs {
    begun = job.tries[0].starts.first() else continue
    for _ in 0..rng.below(3) {
      start = begun + rng.between(-2, 8)
      starts: List<Time> = if rng.chance(0.15) { [] } else { [start] }
      ends: List<Time> = if rng.chance(0.1) { [] } else { [start + rng.between(-1, 10)] }
      job.tries.push(Try { starts, ends })
    }
  }

  sketch
}

fn make_sketch(edit rng: Rng, prefix: Str = "") -> Sketch {
  places = List.filled_by(rng.between(2, 5), _ => Place.all[rng.below(Place.all.size)])
  pace = Pace { delay: [0, 3, 8][rng.below(3)], loss: [0.0, 0.05, 0.3][rng.below(3)] }
  var sketch = Sketch {}
  for stage, place in places {
    sketch.plan_text += "stage s{stage}\nin {place.pattern}\n"
    sketch.plan_text += "start {prefix}s{stage}.start.*\nend {prefix}s{stage}.end.*\n"
    var nested = List<Int>(), everywhere = List<Int>()
    for earlier in 0..stage {
      if rng.chance(0.6) and may_wait(place, places[earlier]) {
        sketch.plan_text += "after s{earlier}\n"
        nested.push(earlier)
      }

      if rng.chance(0.25) {
        sketch.plan_text += "after all s{earlier}\n"
        everywhere.push(earlier)
      }
    }

    for path in place.folders.words() {
      var awaited = List<Int>()
      for index, other in sketch.jobs {
        if everywhere.has(other.stage)
            or nested.has(other.stage) and are_related(path, other.path) {
          awaited.push(index)
        }
      }

      // Only t12 lacks the subfolders that a deeper `in` could match.
      waits_below =
        nested.any(other => places[other].pattern.has('/') and not everywhere.has(other))
      if path == "t12" and waits_below { sketch.stranded.push(sketch.jobs.size) }
      sketch.waits_for.push(awaited)
      sketch.jobs.push(SketchedJob {
        stage,
        path,
        prefix,
        tries: [make_try(edit rng, stage, pace)],
      })
    }
  }

  sketch
}

fn may_wait(waiter: Place, awaited: Place) -> Bool {
  waiter.folders.words().any(own => awaited.folders.words().any(other => are_related(own, other)))
}

pub fn are_related(a: Str, b: Str) -> Bool {
  a == "." or b == "." or "{a}/".starts_with("{b}/") or "{b}/".starts_with("{a}/")
}

// Each stage begins about `delay` after the one before, and `loss` is the chance that a marker is
// missing or misdated. Times are close together, so ties, reruns and early starts are all common.
pub data Pace { delay: Int, loss: F64 }

// Up to three attempts, one after another.
pub fn make_try(edit rng: Rng, stage: Size, pace: Pace) -> Try {
  var starts = List<Time>(), ends = List<Time>(), now = stage * pace.delay
  count = if rng.chance(pace.loss) { 0 } else { [1, 1, 2, 3][rng.below(4)] }
  for _ in 0..count {
    now += rng.below(6)
    if not rng.chance(pace.loss) { starts.push(now) }
    now += rng.below(4)
    if not rng.chance(pace.loss) {
      ends.push(if rng.chance(pace.loss) { now - 4 } else { now })
    }
  }

  Try { starts: starts.sorted(), ends: ends.sorted() }
}
