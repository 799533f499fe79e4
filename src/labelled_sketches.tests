// Makes up runs whose stages have labels, in several layouts.
import random { Rng }
import ./labels { Label }
import ./sketches { Candidate, SketchedJob, WholeRun, are_related, make_pace, make_try }

// An `in` line, and how the paths of its markers begin. # stands for the stage's name.
pub table Layout | folders: Str  | prefix: Str {
  top            | "."           | ""
  plain_logs     | "logs"        | ""
  plain_samples  | "samples/*"   | ""
  shared         | `samples/{s}` | ""
  by_stage       | `#/{s}`       | ""
  suffixed       | `#/{s}_x`     | `{s}.`
  pairs          | `#/{s}_{c}`   | ""
  inverted       | `#/{c}/{s}`   | ""
  other_label    | `#/{c}`       | ""
  flat           | "logs"        | `{s}.`
  flat_pairs     | "logs"        | `{c}/{s}.`
  mixed          | `samples/{s}` | `{c}/`
}

// In order. With more after them, as in their folders' names, the samples sort another way.
const samples: List<Text> = ["t", "t.2", "t_1"]
const chromosomes: List<Text> = ["1", "10"]

// As the layout first uses them.
fn Layout.labels(self) -> List<Text> {
  Set.of((@folders + @prefix).split('{').list()[1..].map(part => Text(part[..1]))).keys()
}

pub fn make_labelled_run(edit rng: Rng, choices: [Layout]) -> WholeRun {
  layouts = List.filled_by(rng.between(2, 5), _ => choices[rng.below(choices.size)])
  order = Set.of(layouts.flat_map(layout => layout.labels())).keys()
  pace = make_pace(edit rng)
  var run = WholeRun {}
  for stage, layout in layouts {
    run.plan_text += "stage s{stage}\nin {layout.folders.replace("#", "s{stage}")}\n"
    run.plan_text += "start {layout.prefix}s{stage}.start.*\nend {layout.prefix}s{stage}.end.*\n"
    var after = List<(Int, Bool)>()
    for earlier in 0..stage {
      is_all = rng.chance(0.15)
      if is_all or rng.chance(0.7) and may_wait(layout, layouts[earlier]) {
        run.plan_text += if is_all { "after all s{earlier}\n" } else { "after s{earlier}\n" }
        after.push((earlier, is_all))
      }
    }

    for job in jobs_of(stage, layout, order) {
      awaited = after.map(((earlier, is_all)) => {
        run.positions_in(earlier, other => is_all or is_own(job, other))
      })

      run.candidates.push(Candidate {
        job: SketchedJob { ..job, tries: [make_try(edit rng, stage, pace)] },
        is_gone: layout.folders.has('#') and rng.chance(pace.loss),
        needs_marker: layout is :flat | :flat_pairs | :mixed,
        awaited,
      })
    }
  }

  run
}

fn may_wait(waiter: Layout, awaited: Layout) -> Bool {
  if waiter.labels().is_empty() or awaited.labels().is_empty() {
    return are_related(waiter.folders.cut('/').0, awaited.folders.cut('/').0)
  }

  waiter.labels().any(label => awaited.labels().has(label))
}

// Each task that a stage could have, with no markers yet, in the order that decides ties.
fn jobs_of(stage: Size, layout: Layout, order: [Text]) -> List<SketchedJob> {
  var jobs = List<SketchedJob>()
  for sample in samples {
    for chromosome in chromosomes {
      [path, prefix] = [layout.folders, layout.prefix].map(written => {
        written
          .replace("#", "s{stage}")
          .replace("*", sample)
          .replace(`{s}`, sample)
          .replace(`{c}`, chromosome)
      }) else panic("there are two")

      labels = order.filter(name => layout.labels().has(name)).map(name => {
        Label { name, text: if name == "s" { sample } else { chromosome } }
      })

      jobs.push_unique(SketchedJob { stage, path, prefix, labels })
    }
  }

  jobs.sorted_by(job => job.labels.map(label => label.text))
}

// No sample is named like a chromosome, so two tasks agree if each label has one text between them.
fn is_own(a: SketchedJob, b: SketchedJob) -> Bool {
  if a.labels.is_empty() or b.labels.is_empty() { return are_related(a.path, b.path) }
  both = a.labels + b.labels
  Set.of(both.map(label => label.name)).size == Set.of(both.map(label => label.text)).size
}
