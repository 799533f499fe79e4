// Makes up runs whose plans vary too. A sketch knows what waits for what without asking the code
// that it tests, so slow models can start from it.
import random { Rng }
import ./attempts { Attempt }
import ./labels { Label }
import ./plan
import ./runs { Job, Run }
import ./timing { Time }

// An `in` line, and the folders that it matches in one small tree, in order of name. Any two that
// could name related folders do so here. t12 has no subfolder, and its name begins like t1's.
pub table Place | pattern: Str | folders: Str {
  top           | "."          | "."
  tasks         | "*"          | "n1 t1 t12"
  narrow        | "t*"         | "t1 t12"
  overlapping   | "?1"         | "n1 t1"
  single        | "n1"         | "n1"
  parts         | "*/*"        | "n1/p t1/p t1/q"
  narrow_parts  | "t*/p"       | "t1/p"
  deep          | "*/p/*"      | "n1/p/x t1/p/x t1/p/y"
}

// One stage of one task, and the times of its markers in order. Their paths in the folder begin
// with `prefix`. `other_tries` has the starts and ends of any further tries, which may overlap.
pub data Folder {
  stage: Size,
  path: Text,
  starts: List<Time>,
  ends: List<Time>,
  labels: List<Label> = [],
  prefix: Text = "",
  other_tries: List<(List<Time>, List<Time>)> = [],
}

fn Folder.attempts(self) -> List<Attempt> {
  others = @other_tries.flat_map(((starts, ends)) => attempts.pair(starts, ends))
  all = attempts.pair(@starts, @ends) + others
  all.sorted_by(attempt => (attempt.opening(), attempt.closing()))
}

pub data Sketch {
  plan_text: Text = "",
  folders: List<Folder> = [],
  waits_for: List<List<Int>> = [],  // The positions of the folders that each folder waits for.
  stranded: List<Int> = [],         // The positions of those that wait for one that isn't there.
}

pub fn Sketch.run(self) -> Run {
  jobs = @folders.map(folder => Job {
    stage: folder.stage,
    folder: folder.path.split('/').filter(name => name != ".").map(name => Text(name)),
    labels: folder.labels,
    attempts: folder.attempts(),
  })

  Run { plan: plan.parse(@plan_text), jobs }
}

// What's left to see of the run once nothing inside the folder `path` can be read.
pub fn Sketch.hiding(self, path: Str) -> Sketch {
  is_behind = @folders.map(folder => folder.path.starts_with("{path}/"))
  var seen = Sketch { plan_text: @plan_text }
  for index, folder in @folders {
    if is_behind[index] { continue }
    if @stranded.has(index) or @waits_for[index].any(other => is_behind[other]) {
      seen.stranded.push(seen.folders.size)
    }

    awaited = @waits_for[index].filter(other => not is_behind[other])
    seen.waits_for.push(awaited.map(other => is_behind[..other].count(is_gone => not is_gone)))
    seen.folders.push(
      if folder.path == path { Folder { ..folder, starts: [], ends: [] } } else { folder }
    )
  }

  seen
}

// Stet's own lists are mostly too short or too noisy to make a long chain, so these come from a
// seed.
pub fn sketches(seed: u64) -> List<Sketch> {
  var rng = random.new(seed)
  List.filled_by(20, _ => make_sketch(edit rng))
}

// A sketch in which many tasks made further tries at about the same time.
pub fn make_overlapping_sketch(edit rng: Rng) -> Sketch {
  var sketch = make_sketch(edit rng)
  for edit folder in sketch.folders {
    begun = folder.starts.first() else continue
    for _ in 0..rng.below(3) {
      start = begun + rng.between(-2, 8)
      starts: List<Time> = if rng.chance(0.15) { [] } else { [start] }
      ends: List<Time> = if rng.chance(0.1) { [] } else { [start + rng.between(-1, 10)] }
      folder.other_tries.push((starts, ends))
    }
  }

  sketch
}

fn make_sketch(edit rng: Rng) -> Sketch {
  places = List.filled_by(rng.between(2, 5), _ => Place.all[rng.below(Place.all.size)])
  pace = Pace { delay: [0, 3, 8][rng.below(3)], loss: [0.0, 0.05, 0.3][rng.below(3)] }
  var sketch = Sketch {}
  for stage, place in places {
    sketch.plan_text += "stage s{stage}\nin {place.pattern}\n"
    sketch.plan_text += "start s{stage}.start.*\nend s{stage}.end.*\n"
    var nested = List<Int>(), everywhere = List<Int>()
    for earlier in 0..stage {
      if rng.chance(0.6) and may_wait(place, places[earlier]) {
        sketch.plan_text += "after s{earlier}\n"
        nested.push(earlier)
      }

      if rng.chance(0.25) {
        sketch.plan_text += "after all s{earlier}\n"
        everywhere.push(earlier)
      }
    }

    for path in place.folders.words() {
      var awaited = List<Int>()
      for index, other in sketch.folders {
        if everywhere.has(other.stage)
            or nested.has(other.stage) and are_related(path, other.path) {
          awaited.push(index)
        }
      }

      // Only t12 lacks the subfolders that a deeper `in` could match.
      waits_below =
        nested.any(other => places[other].pattern.has('/') and not everywhere.has(other))
      if path == "t12" and waits_below { sketch.stranded.push(sketch.folders.size) }
      sketch.waits_for.push(awaited)
      sketch.folders.push(make_folder(edit rng, stage, path, pace))
    }
  }

  sketch
}

fn may_wait(waiter: Place, awaited: Place) -> Bool {
  waiter.folders.words().any(own => awaited.folders.words().any(other => are_related(own, other)))
}

pub fn are_related(a: Str, b: Str) -> Bool {
  a == "." or b == "." or "{a}/".starts_with("{b}/") or "{b}/".starts_with("{a}/")
}

// Each stage begins about `delay` after the one before, and `loss` is the chance that a marker is
// missing or misdated. Times are close together, so ties, reruns and early starts are all common.
pub data Pace { delay: Int, loss: F64 }

pub fn make_folder(edit rng: Rng, stage: Size, path: Str, pace: Pace) -> Folder {
  var starts = List<Time>(), ends = List<Time>(), now = stage * pace.delay
  tries = if rng.chance(pace.loss) { 0 } else { [1, 1, 2, 3][rng.below(4)] }
  for _ in 0..tries {
    now += rng.below(6)
    if not rng.chance(pace.loss) { starts.push(now) }
    now += rng.below(4)
    if not rng.chance(pace.loss) {
      ends.push(if rng.chance(pace.loss) { now - 4 } else { now })
    }
  }

  Folder { stage, path, starts: starts.sorted(), ends: ends.sorted() }
}
