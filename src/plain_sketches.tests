// Makes up runs whose stages have no labels, so that folders decide what waits for what.
import random { Rng }
import ./sketches { Candidate, SketchedJob, Try, WholeRun, are_related, make_pace, make_try }
import ./timing { Time }

// An `in` line, and the folders that it matches in one small tree, in order of name. Any two that
// could name related folders do so here. t12 has no subfolder, and its name begins like t1's.
table Place    | pattern: Str | folders: Str {
  top          | "."          | "."
  tasks        | "*"          | "n1 t1 t12"
  narrow       | "t*"         | "t1 t12"
  overlapping  | "?1"         | "n1 t1"
  single       | "n1"         | "n1"
  parts        | "*/*"        | "n1/p t1/p t1/q"
  narrow_parts | "t*/p"       | "t1/p"
  deep         | "*/p/*"      | "n1/p/x t1/p/x t1/p/y"
}

// The paths of all the markers begin with `prefix`.
pub fn make_plain_run(edit rng: Rng, prefix: Str = "") -> WholeRun {
  places = List.filled_by(rng.between(2, 5), _ => Place.all[rng.below(Place.all.size)])
  pace = make_pace(edit rng)
  var run = WholeRun {}
  for stage, place in places {
    run.plan_text += "stage s{stage}\nin {place.pattern}\n"
    run.plan_text += "start {prefix}s{stage}.start.*\nend {prefix}s{stage}.end.*\n"
    var after = List<(Int, Bool)>()
    for earlier in 0..stage {
      is_nested = rng.chance(0.6) and may_wait(place, places[earlier])
      is_all = rng.chance(0.25)
      if is_nested { run.plan_text += "after s{earlier}\n" }
      if is_all { run.plan_text += "after all s{earlier}\n" }
      if is_nested or is_all { after.push((earlier, is_all)) }
    }

    for path in place.folders.words() {
      var awaited = List<List<Int>>()
      for (earlier, is_all) in after {
        others = run.positions_in(earlier, other => is_all or are_related(path, other.path))

        // Only t12 lacks the subfolders that a deeper `in` could match.
        waits_in_vain = path == "t12" and places[earlier].pattern.has('/')
        if waits_in_vain or not others.is_empty() { awaited.push(others) }
      }

      job = SketchedJob { stage, path, prefix, tries: [make_try(edit rng, stage, pace)] }
      run.candidates.push(Candidate { job, awaited })
    }
  }

  run
}

fn may_wait(waiter: Place, awaited: Place) -> Bool {
  waiter.folders.words().any(own => awaited.folders.words().any(other => are_related(own, other)))
}

// A run in which many tasks made further tries at about the same time. The tries' folders begin
// with a dot, so that no `in` takes them for tasks.
pub fn make_overlapping_run(edit rng: Rng) -> WholeRun {
  var run = make_plain_run(edit rng, prefix: ".try-*/")
  for edit each in run.candidates {
    begun = each.job.tries[0].starts.first() else continue
    for _ in 0..rng.below(3) {
      start = begun + rng.between(-2, 8)
      starts: List<Time> = if rng.chance(0.15) { [] } else { [start] }
      ends: List<Time> = if rng.chance(0.1) { [] } else { [start + rng.between(-1, 10)] }
      each.job.tries.push(Try { starts, ends })
    }
  }

  run
}
