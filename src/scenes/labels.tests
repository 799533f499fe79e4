// Stages whose labels decide their tasks, and what those wait for.
import server/scenarios { run_command }
import ../main { with_plan }
import ./survey {
  attempt, chain_rows, expect_clean_run, expect_totals, leave_files, make_link, peak, refusal,
  section, touch,
}

with scenarios

test "a plan that misuses labels exits with 2" {
  (first, second, message) = each(
    (
      `stage align|in work/{sample}|start started|end done`,
      `stage call|in work/{chrom}|start call.start|end call.done|after align`,
      "line 9 of the plan: 'align' shares no label with this stage, so write 'after all align'",
    ),
    (
      `stage index|in ref|start started|end done`,
      `stage align|in align/{sample}|start started|end done|after index`,
      "line 9 of the plan: 'index' runs in unrelated folders, so write 'after all index'",
    ),
    (
      `stage align|in logs|start {sample}.{lane}.start|end {sample}.done`,
      "",
      "line 4 of the plan: label 'lane' isn't in 'in', so every 'start' and 'end' needs it",
    ),
    (
      `stage align|in batch*/{sample}|start started|end done`,
      "",
      "line 2 of the plan: stage 'align' has labels, so it needs an 'in' with no '*' or '?'",
    ),
    (
      `stage pair|in pairs/{donor}-{donor}|start started|end done`,
      "",
      "line 2 of the plan: one name has label 'donor' twice",
    ),
    (
      `stage align|in logs|start {sample}.log|end {sample}.done.log`,
      "",
      "'logs/s1.done.log' both starts and ends stage 'align'",
    ),
  )
  with_plan([first, second], () => {
    leave_files("logs/s1.done.log")
    expect run_command("plan run") == refusal(message)
  })
}

test "the same labels with the same texts are one task, in the total and the chart" {
  a = `stage a|in a/{p}_{q}|start started|end done`
  b = `stage b|in b/{q}|start {p}.started|end {p}.done`

  // A folder that's named like that task is still another.
  (c, count) = each(("", 1), ("stage c|in p*|start started|end done", 2))
  with_plan([a, b, c], () => {
    for prefix in ["a/x_1/", "b/1/x.", "p=x,q=1/"] { attempt(prefix, "00:00", "00:10") }
    expect section("Run").starts_with("Run of {count} task")
    expect section("Tasks active", "--rows 1").lines()[2].words().get(3) == "{count}"
  })
}

const align = `stage align|in align/{sample}|start started|end done`
const call = `stage call|in call/{sample}|start started|end done|after align`
const merge = "stage merge|in .|start started|end done|after call"

// Two samples that are laid out by stage, without any folder whose path begins with `gone`.
fn leave_stage_folders(gone: Str? = none) {
  for (folder, start, end) in [
    ("align/s1/", "08:00", "09:00"),
    ("call/s1/", "09:10", "14:00"),
    ("align/s2/", "08:00", "12:00"),
    ("call/s2/", "12:05", "13:00"),
    ("", "14:05", "14:30"),
  ] {
    if gone is some(prefix) and folder.starts_with(prefix) { continue }
    attempt(folder, start, end)
  }
}

const chain_through_s1: List<Text> = [
  "align sample=s1 01:00:00.000 working",
  "call sample=s1 00:10:00.000 waiting (to start)",
  "call sample=s1 04:50:00.000 working",
  "merge . 00:05:00.000 waiting (to start)",
  "merge . 00:25:00.000 working",
]

test "with a folder for each stage, a stage waits for its own sample" {
  with_plan([align, call, merge], () => {
    leave_stage_folders()
    expect section("Run").starts_with("Run of 3 tasks")
    expect chain_rows() == chain_through_s1
    expect_clean_run(working: "06:15", waiting: "00:15", span: "06:30")
  })
}

test "with all the markers in one folder, it does too" {
  flat_align = `stage align|in logs|start {sample}.align.start.*|end {sample}.align.done`
  flat_call = `stage call|in logs|start {sample}.call.start.*|end {sample}.call.done|after align`
  with_plan([flat_align, flat_call, merge], () => {
    touch("logs/s1.v2.align.start.1", "08:00")
    touch("logs/s1.v2.align.start.2", "08:20")
    touch("logs/s1.v2.align.done", "09:00")
    touch("logs/s1.v2.call.start.1", "09:10")
    touch("logs/s1.v2.call.done", "14:00")
    touch("logs/s2.align.start.1", "08:00")
    touch("logs/s2.align.done", "12:00")
    touch("logs/s2.call.start.1", "12:05")
    touch("logs/s2.call.done", "13:00")
    attempt("", "14:05", "14:30")
    expect section("Run").starts_with("Run of 3 tasks")
    expect section("Retries").lines()[2..] == ["  align  sample=s1.v2         2   00:20:00.000"]
    expect_totals(working: "05:55", waiting: "00:15", unknown: "00:20", span: "06:30")
  })
}

test "a further label fans a sample out, and back" {
  call_each = `stage call|in call/{sample}_{chr}|start started|end done|after align`
  gather = `stage gather|in gather/{sample}|start started|end done|after call`
  with_plan([align, call_each, gather], () => {
    attempt("align/t_1/", "08:00", "09:00")
    attempt("call/t_1_1/", "09:10", "10:00")
    attempt("call/t_1_2/", "09:10", "11:00")
    attempt("gather/t_1/", "11:30", "14:00")
    attempt("align/n/", "08:00", "12:00")
    attempt("call/n_1/", "12:05", "13:00")
    attempt("gather/n/", "13:00", "13:30")
    expect section("Run").starts_with("Run of 5 tasks")
    expect chain_rows() == [
      "align sample=t_1 01:00:00.000 working",
      "call sample=t_1,chr=2 00:10:00.000 waiting (to start)",
      "call sample=t_1,chr=2 01:50:00.000 working",
      "gather sample=t_1 00:30:00.000 waiting (to start)",
      "gather sample=t_1 02:30:00.000 working",
    ]
    expect_clean_run(working: "05:20", waiting: "00:40", span: "06:00")
  })
}

test "a start is only early for its own sample, which counts once" {
  with_plan([align, call, merge], () => {
    leave_stage_folders()
    touch("call/s2/started", "11:58")
    expect section("Impossible").lines()[2..]
      == ["  call   sample=s2  00:02:00.000  is ahead of align (sample=s2), which it waits for"]
    expect peak() == 2
  })
}

test "a wait is unknown if no task has the awaited labels" {
  index = "stage index|in .|start index.started|end index.done"
  with_plan([index, align, call, "after index", merge], () => {
    attempt("index.", "07:00", "08:00")
    leave_stage_folders(gone: "align/s1")
    expect chain_rows()[..2] == [
      "index . 01:00:00.000 working",
      "call sample=s1 01:10:00.000 unknown (a dependency has no end)",
    ]
    expect chain_rows()[2..] == chain_through_s1[2..]
    expect_totals(working: "06:15", waiting: "00:05", unknown: "01:10", span: "07:30")
  })
}

test "a link in another sample's place can't hide this one's markers" {
  with_plan([align, call, merge], () => {
    leave_stage_folders(gone: "align/s2")
    make_link("align/s2")
    expect chain_rows() == chain_through_s1
    expect_totals(working: "06:15", waiting: "00:15", unknown: "00:00", span: "06:30")
    expect section("Missing").lines()[2..] == ["  align  sample=s2  no start and no end"]
  })
}

test "a link in a stage's place cuts the chain short" {
  with_plan([align, call, merge], () => {
    leave_stage_folders(gone: "align")
    make_link("align")
    expect section("Run").starts_with("Run of 3 tasks")
    expect chain_rows()[..3] == chain_through_s1[2..] and section("Chain").contains("cut short")
    expect_clean_run(working: "05:15", waiting: "00:05", span: "05:20")
  })
}
