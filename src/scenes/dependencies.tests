// Which tasks a stage waits for, where folders decide it.
import server/scenarios { run_command }
import ../main { with_plan }
import ./survey { attempt, expect_clean_run, leave_files, nothing_found, refusal, section, touch }

with scenarios

fn align_then_call(aligned: Str, called: Str) -> List<Text> {
  [
    "stage align|in samples/{aligned}|start align.started|end align.done",
    "stage call|in samples/{called}|start call.started|end call.done|after align",
  ]
}

test "'after' is accepted if either pattern is narrower, or they overlap" {
  (aligned, called) = each(("*", "tumor*"), ("tumor1/part-*", "*"), ("tumor*", "*-rerun"))
  with_plan(align_then_call(aligned, called), () => {
    leave_files("samples/tumor1/notes.txt")
    expect run_command("plan run") == nothing_found()
  })
}

test "'after' is refused if no two folders could be related" {
  (aligned, called) = each(("tumor*", "normal*"), ("s?", "s??"), ("*", ".old"))
  with_plan(align_then_call(aligned, called), () => {
    leave_files("samples/tumor1/notes.txt")
    expect run_command("plan run") == refusal(
      "line 9 of the plan: 'align' runs in unrelated folders, so write 'after all align'"
    )
  })
}

test "a stage that ran in only some tasks waits for its own task" {
  with_plan(align_then_call("*", "tumor*"), () => {
    attempt("samples/normal1/align.", "01:00", "02:30")
    attempt("samples/tumor1/align.", "01:00", "02:00")
    attempt("samples/tumor1/call.", "02:10", "03:00")
    expect section("Chain") == """
      Chain of waits that determined the finish
        stage  task            from                           length  spent
        align  samples/tumor1  2024-03-04 01:00:00.000  01:00:00.000  working
        call   samples/tumor1  2024-03-04 02:00:00.000  00:10:00.000  waiting (to start)
        call   samples/tumor1  2024-03-04 02:10:00.000  00:50:00.000  working
      """
    expect_clean_run(working: "01:50", waiting: "00:10", span: "02:00")
  })
}

const trim_tumors = "stage trim|in samples/tumor*|start trim.started|end trim.done"
const align_after_trim = "stage align|in samples/*|start align.started|end align.done|after trim"

test "a task that the awaited stage leaves out has nothing to wait for" {
  with_plan([trim_tumors, align_after_trim], () => {
    attempt("samples/tumor1/trim.", "01:00", "02:00")
    attempt("samples/tumor1/align.", "02:10", "03:00")
    attempt("samples/normal1/align.", "01:30", "04:00")
    expect section("Chain") == """
      Chain of waits that determined the finish
        stage  task             from                           length  spent
        align  samples/normal1  2024-03-04 01:30:00.000  02:30:00.000  working
      """
    expect_clean_run(working: "02:30", waiting: "00:00", span: "02:30")
  })
}

test "the chain is cut short if any one line gives its first stage something to wait for" {
  (line, is_cut_short) = each(("", false), ("after all trim", true), ("after fetch", true))
  fetch = "stage fetch|in samples/*1/part-*|start fetch.started|end fetch.done"
  with_plan([trim_tumors, fetch, align_after_trim, line], () => {
    attempt("samples/normal1/align.", "00:01", "00:02")
    expect section("Chain").contains("cut short") == is_cut_short
  })
}

test "stages fan out to subfolders and back, each within its own task" {
  split = "stage split|start split.started|end split.done"
  parts = "stage part|in */*|start started|end done|after split"
  join = "stage join|start join.started|end join.done|after part"
  with_plan([split, parts, join], () => {
    touch("a/split.done", "00:01")
    attempt("a/1/", "00:02", "00:05")
    attempt("a/2/", "00:00", "00:07")
    attempt("a/join.", "00:08", "00:30")
    touch("ab/split.done", "00:03")
    attempt("ab/1/", "00:04", "00:20")
    tasks = section("Chain").lines()[2..].map(line => line.words().list()[1])
    expect tasks.join(" ") == "a a/2 a a"
    expect section("Impossible") == """
      Impossible orderings: 1
        stage  task            by  what
        part   a/2   00:01:00.000  is ahead of split (a), which it waits for
      """
  })
}

test "stages with different patterns fan out to subfolders and back" {
  align = "stage align|in samples/s*|start align.started|end align.done"
  chunk = "stage chunk|in samples/*/part-?|start chunk.started|end chunk.done|after align"
  join = "stage join|in samples/s1|start join.started|end join.done|after chunk"
  with_plan([align, chunk, join], () => {
    attempt("samples/s1/align.", "01:00", "02:00")
    attempt("samples/s2/align.", "01:00", "02:20")
    attempt("samples/s1/part-1/chunk.", "02:00", "03:00")
    attempt("samples/s1/part-2/chunk.", "02:05", "03:30")
    attempt("samples/s2/part-1/chunk.", "02:20", "03:50")
    attempt("samples/s1/join.", "03:40", "04:00")
    expect section("Chain") == """
      Chain of waits that determined the finish
        stage  task               from                           length  spent
        align  samples/s1         2024-03-04 01:00:00.000  01:00:00.000  working
        chunk  samples/s1/part-2  2024-03-04 02:00:00.000  00:05:00.000  waiting (to start)
        chunk  samples/s1/part-2  2024-03-04 02:05:00.000  01:25:00.000  working
        join   samples/s1         2024-03-04 03:30:00.000  00:10:00.000  waiting (to start)
        join   samples/s1         2024-03-04 03:40:00.000  00:20:00.000  working
      """
    expect_clean_run(working: "02:45", waiting: "00:15", span: "03:00")
  })
}

test "a wait is unknown if the folders of something it waited for are gone" {
  split = "stage split|in samples/*|start split.started|end split.done"
  chunk = "stage chunk|in samples/*/part-*|start chunk.started|end chunk.done|after split"
  join = "stage join|in samples/*|start join.started|end join.done|after split"
  with_plan([split, chunk, join, each("after chunk", "after all chunk")], () => {
    attempt("samples/s1/split.", "00:00", "00:05")
    attempt("samples/s1/join.", "01:40", "01:50")
    expect section("Chain") == """
      Chain of waits that determined the finish
        stage  task        from                           length  spent
        split  samples/s1  2024-03-04 00:00:00.000  00:05:00.000  working
        join   samples/s1  2024-03-04 00:05:00.000  01:35:00.000  unknown (a dependency has no end)
        join   samples/s1  2024-03-04 01:40:00.000  00:10:00.000  working
      """
  })
}
