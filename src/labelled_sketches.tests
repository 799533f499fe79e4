// Makes up runs whose stages have labels, in several layouts. Like other sketches, these know their
// tasks and what each waits for without asking the code that they test.
import random { Rng }
import ./labels { Label }
import ./sketches {
  Pace, Sketch, SketchedJob, are_related, make_overlapping_sketch, make_try, sketches,
}

// An `in` line, and how the paths of its markers begin. # stands for the stage's name.
pub table Layout | folders: Str  | prefix: Str {
  top            | "."           | ""
  plain_logs     | "logs"        | ""
  plain_samples  | "samples/*"   | ""
  shared         | `samples/{s}` | ""
  by_stage       | `#/{s}`       | ""
  suffixed       | `#/{s}_x`     | `{s}.`
  pairs          | `#/{s}_{c}`   | ""
  inverted       | `#/{c}/{s}`   | ""
  other_label    | `#/{c}`       | ""
  flat           | "logs"        | `{s}.`
  flat_pairs     | "logs"        | `{c}/{s}.`
  mixed          | `samples/{s}` | `{c}/`
}

// In order. With more after them, as in their folders' names, the samples sort another way.
const samples: List<Text> = ["t", "t.2", "t_1"]
const chromosomes: List<Text> = ["1", "10"]

// As the layout first uses them.
fn Layout.labels(self) -> List<Text> {
  Set.of((@folders + @prefix).split('{').list()[1..].map(part => Text(part[..1]))).keys()
}

// One stage of a task that the run could have. `awaited` has, for each stage that it waits for, the
// positions of the tasks that it would wait for.
data Candidate { job: SketchedJob, is_gone: Bool, needs_marker: Bool, awaited: List<List<Int>> }

pub data LabelledRun { plan_text: Text = "", candidates: List<Candidate> = [] }

// What a survey can see of the run, if nothing inside the folder `obstacle` can be read.
pub fn LabelledRun.seen(self, obstacle: Str = "nothing") -> Sketch {
  is_hidden =
    @candidates.map(each => "{each.job.path}/{each.job.prefix}".starts_with("{obstacle}/"))
  is_seen = List.filled_by(@candidates.size, index => {
    Candidate { job, is_gone, needs_marker, .. } = @candidates[index]
    if needs_marker {
      not is_hidden[index] and not job.times().is_empty()
    } else {
      job.path == obstacle or not is_hidden[index] and not is_gone
    }
  })

  var sketch = Sketch { plan_text: @plan_text }
  for index, each in @candidates {
    if not is_seen[index] { continue }
    is_stranded = each.awaited.any(others => {
      others.any(other => is_hidden[other]) or not others.any(other => is_seen[other])
    })

    if is_stranded { sketch.stranded.push(sketch.jobs.size) }
    awaited = each.awaited.flat_map(others => others.filter(other => is_seen[other]))
    sketch.waits_for.push(awaited.map(other => is_seen[..other].count(seen => seen)))
    sketch.jobs.push(
      if is_hidden[index] { SketchedJob { ..each.job, tries: [] } } else { each.job }
    )
  }

  sketch
}

// Every folder on the way to a marker that the run could have.
pub fn LabelledRun.hiding_places(self) -> List<Text> {
  var places = Set<Text>()
  for each in @candidates {
    names = "{each.job.path}/{each.job.prefix}".split('/').list()
    for depth in 1..names.size { places.add(names[..depth].join("/")) }
  }

  places.keys().filter(place => place != ".")
}

// Sketches without labels, then some whose tries overlap, and then some with labels.
pub fn all_sketches(seed: u64) -> List<Sketch> {
  var rng = random.new(seed)
  labelled = List.filled_by(10, _ => make_labelled_run(edit rng, Layout.all).seen())
  sketches(seed) + List.filled_by(10, _ => make_overlapping_sketch(edit rng)) + labelled
}

pub fn make_labelled_run(edit rng: Rng, choices: [Layout]) -> LabelledRun {
  layouts = List.filled_by(rng.between(2, 5), _ => choices[rng.below(choices.size)])
  order = Set.of(layouts.flat_map(layout => layout.labels())).keys()
  pace = Pace { delay: [0, 3, 8][rng.below(3)], loss: [0.0, 0.05, 0.3][rng.below(3)] }
  var run = LabelledRun {}
  for stage, layout in layouts {
    run.plan_text += "stage s{stage}\nin {layout.folders.replace("#", "s{stage}")}\n"
    run.plan_text += "start {layout.prefix}s{stage}.start.*\nend {layout.prefix}s{stage}.end.*\n"
    var after = List<(Int, Bool)>()
    for earlier in 0..stage {
      is_all = rng.chance(0.15)
      if is_all or rng.chance(0.7) and may_wait(layout, layouts[earlier]) {
        run.plan_text += if is_all { "after all s{earlier}\n" } else { "after s{earlier}\n" }
        after.push((earlier, is_all))
      }
    }

    for job in jobs_of(stage, layout, order) {
      awaited = after.map(((earlier, is_all)) => positions_awaited(run, job, earlier, is_all))
      run.candidates.push(Candidate {
        job: SketchedJob { ..job, tries: [make_try(edit rng, stage, pace)] },
        is_gone: layout.folders.has('#') and rng.chance(pace.loss),
        needs_marker: layout is :flat | :flat_pairs | :mixed,
        awaited,
      })
    }
  }

  run
}

fn may_wait(waiter: Layout, awaited: Layout) -> Bool {
  if waiter.labels().is_empty() or awaited.labels().is_empty() {
    return are_related(waiter.folders.cut('/').0, awaited.folders.cut('/').0)
  }

  waiter.labels().any(label => awaited.labels().has(label))
}

// Each task that a stage could have, with no markers yet, in the order that decides ties.
fn jobs_of(stage: Size, layout: Layout, order: [Text]) -> List<SketchedJob> {
  var jobs = List<SketchedJob>()
  for sample in samples {
    for chromosome in chromosomes {
      [path, prefix] = [layout.folders, layout.prefix].map(written => {
        written
          .replace("#", "s{stage}")
          .replace("*", sample)
          .replace(`{s}`, sample)
          .replace(`{c}`, chromosome)
      }) else panic("there are two")

      labels = order.filter(name => layout.labels().has(name)).map(name => {
        Label { name, text: if name == "s" { sample } else { chromosome } }
      })

      jobs.push_unique(SketchedJob { stage, path, prefix, labels })
    }
  }

  jobs.sorted_by(job => job.labels.map(label => label.text))
}

fn positions_awaited(run: LabelledRun, waiter: SketchedJob, stage: Int, is_all: Bool) -> List<Int> {
  var found = List<Int>()
  for index, other in run.candidates {
    if other.job.stage == stage and (is_all or is_own(waiter, other.job)) { found.push(index) }
  }

  found
}

// No sample is named like a chromosome, so two tasks agree if each label has one text between them.
fn is_own(a: SketchedJob, b: SketchedJob) -> Bool {
  if a.labels.is_empty() or b.labels.is_empty() { return are_related(a.path, b.path) }
  both = a.labels + b.labels
  Set.of(both.map(label => label.name)).size == Set.of(both.map(label => label.text)).size
}
