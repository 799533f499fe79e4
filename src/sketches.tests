// Made-up runs whose plans vary too. A sketch knows its tasks and what each waits for without
// asking the code that it tests, so slow models can start from it.
import random { Rng }
import ./attempts { Attempt, Side }
import ./labelled_sketches { Layout, make_labelled_run }
import ./labels { Label }
import ./plain_sketches { make_overlapping_run, make_plain_run }
import ./plan
import ./runs { Job, Run }
import ./timing { Time }

// The times of one try's markers, in order.
pub data Try { starts: List<Time>, ends: List<Time> }

pub fn Try.attempts(self) -> List<Attempt> { attempts.pair(@starts, @ends) }

// One stage of one task, in the folder `path`. The paths of its markers there begin with `prefix`,
// in which * stands for the number of a try.
pub data SketchedJob {
  stage: Size,
  path: Text,
  prefix: Text = "",
  labels: List<Label> = [],
  tries: List<Try> = [],
} where tries.size <= 1 or prefix.has('*')

pub fn SketchedJob.times(self) -> List<Time> { @tries.flat_map(each => each.starts + each.ends) }

// The same job, with each try's markers as `change` has them.
pub fn SketchedJob.redated(self, change: fn(Side, [Time]) -> List<Time>) -> SketchedJob {
  tries = @tries.map(each => Try {
    starts: change(:start, each.starts).sorted(),
    ends: change(:end, each.ends).sorted(),
  })

  SketchedJob { ..self, tries }
}

fn SketchedJob.attempts(self) -> List<Attempt> {
  all = @tries.flat_map(each => each.attempts())
  all.sorted_by(attempt => (attempt.opening(), attempt.closing()))
}

// What a survey can see of a run.
pub data Sketch {
  plan_text: Text = "",
  jobs: List<SketchedJob> = [],
  waits_for: List<List<Int>> = [],  // The positions of the jobs that each job waits for.
  stranded: List<Int> = [],         // The positions of those that wait for one that isn't there.
  awaits_hidden: List<Int> = [],    // And of those that wait for one that's behind the obstacle.
}

pub fn Sketch.run(self) -> Run {
  jobs = @jobs.map(job => Job {
    stage: job.stage,
    folder: job.path.split('/').filter(name => name != ".").map(name => Text(name)),
    labels: job.labels,
    attempts: job.attempts(),
  })

  Run { plan: plan.parse(@plan_text), jobs }
}

// A job that a run could have.
pub data Candidate {
  job: SketchedJob,
  awaited: List<List<Int>>,    // For each stage that it waits for, the positions of the candidates.
  is_gone: Bool = false,       // Its folder was deleted.
  needs_marker: Bool = false,  // Only a marker would name its task.
}

// A run with all that a survey may miss.
pub data WholeRun { plan_text: Text = "", candidates: List<Candidate> = [] }

// If there's an obstacle, nothing inside that folder can be read.
pub fn WholeRun.seen(self, obstacle: Str? = none) -> Sketch {
  is_hidden = @candidates.map(each => {
    obstacle is some(folder) and "{each.job.path}/{each.job.prefix}".starts_with("{folder}/")
  })

  is_seen = List.filled_by(@candidates.size, index => {
    Candidate { job, is_gone, needs_marker, .. } = @candidates[index]
    if needs_marker {
      not is_hidden[index] and not job.times().is_empty()
    } else {
      obstacle == job.path or not is_hidden[index] and not is_gone
    }
  })

  var sketch = Sketch { plan_text: @plan_text }
  for index, each in @candidates {
    if not is_seen[index] { continue }
    if each.awaited.any(others => not others.any(other => is_seen[other])) {
      sketch.stranded.push(sketch.jobs.size)
    }

    if each.awaited.any(others => others.any(other => is_hidden[other])) {
      sketch.awaits_hidden.push(sketch.jobs.size)
    }

    awaited = each.awaited.flat_map(others => others.filter(other => is_seen[other]))
    sketch.waits_for.push(awaited.map(other => is_seen[..other].count(seen => seen)))
    sketch.jobs.push(
      if is_hidden[index] { SketchedJob { ..each.job, tries: [] } } else { each.job }
    )
  }

  sketch
}

// Every folder on the way to a marker that the run could have.
pub fn WholeRun.hiding_places(self) -> List<Text> {
  var places = Set<Text>()
  for each in @candidates {
    names = "{each.job.path}/{each.job.prefix}".split('/').list()
    for depth in 1..names.size { places.add(names[..depth].join("/")) }
  }

  places.keys().filter(place => place != ".")
}

// The positions of those of the stage's candidates that pass the test.
pub fn WholeRun.positions_in(self, stage: Int, is_wanted: fn(SketchedJob) -> Bool) -> List<Int> {
  var found = List<Int>()
  for index, each in @candidates {
    if each.job.stage == stage and is_wanted(each.job) { found.push(index) }
  }

  found
}

// Stet's own lists are mostly too short or too noisy to make a long chain, so these come from a
// seed.
pub fn plain_runs(seed: u64) -> List<WholeRun> {
  var rng = random.new(seed)
  List.filled_by(20, _ => make_plain_run(edit rng))
}

// Sketches without labels, then some whose tries overlap, and then some with labels.
pub fn all_sketches(seed: u64) -> List<Sketch> {
  var rng = random.new(seed)
  labelled = List.filled_by(10, _ => make_labelled_run(edit rng, Layout.all))
  overlapping = List.filled_by(10, _ => make_overlapping_run(edit rng))
  (plain_runs(seed) + overlapping + labelled).map(run => run.seen())
}

pub fn are_related(a: Str, b: Str) -> Bool {
  a == "." or b == "." or "{a}/".starts_with("{b}/") or "{b}/".starts_with("{a}/")
}

// Each stage begins about `delay` after the one before, and `loss` is the chance that a marker is
// missing or misdated. Times are close together, so ties, reruns and early starts are all common.
pub data Pace { delay: Int, loss: F64 }

pub fn make_pace(edit rng: Rng) -> Pace {
  Pace { delay: [0, 3, 8][rng.below(3)], loss: [0.0, 0.05, 0.3][rng.below(3)] }
}

// Up to three attempts, one after another.
pub fn make_try(edit rng: Rng, stage: Size, pace: Pace) -> Try {
  var starts = List<Time>(), ends = List<Time>(), now = stage * pace.delay
  count = if rng.chance(pace.loss) { 0 } else { [1, 1, 2, 3][rng.below(4)] }
  for _ in 0..count {
    now += rng.below(6)
    if not rng.chance(pace.loss) { starts.push(now) }
    now += rng.below(4)
    if not rng.chance(pace.loss) {
      ends.push(if rng.chance(pace.loss) { now - 4 } else { now })
    }
  }

  Try { starts: starts.sorted(), ends: ends.sorted() }
}
