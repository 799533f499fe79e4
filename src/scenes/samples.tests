// The plans and runs that scenes on several subjects use.
import ./survey { attempt, touch }

pub const work_then_merge: List<Str> = [
  "stage work|start start*|end done*",
  "stage merge|in .|start merge.started|end merge.done|after work",
]

// Three tasks of work_then_merge, with a retry in b and a straggler in c.
pub fn leave_busy_run() {
  attempt("a/", "00:00", "00:10")
  touch("b/start.1", "00:00")
  attempt("b/", "00:20", "00:30")
  attempt("c/", "00:05", "01:00")
  attempt("merge.", "01:30", "02:00")
}

pub const align_then_merge: List<Str> = [
  "stage align|in samples/*|start align.started|end align.done",
  "stage merge|in .|start merge.started|end merge.done|after align",
]

// A run of align_then_merge.
pub fn leave_two_samples() {
  attempt("samples/s1/align.", "08:00", "09:00")
  attempt("samples/s2/align.", "08:00", "14:00")
  attempt("merge.", "14:05", "14:30")
}

pub const fit_in_tries = "stage fit|in s*|start try-*/started|end try-*/done"
pub const merge_after_fit = "stage merge|in .|start m.start*|end m.done*|after fit"

// The second stage's path has the labels in another order than the plan's.
pub const two_orders: List<Str> = [
  `stage align|in align/{sample}|start started|end done`,
  `stage call|in call/{chr}/{sample}|start try-*/started|end try-*/done|after align`,
]
