# timeline

Rebuilds how a batch run spent its time, from the modification times of the files that it left. It
prints the tasks active over time, the idle stretches, the stragglers, and the chain of waits that
determined the finish. It also lists retries, impossible orderings and missing markers.

    stet build                                # writes tmp/main
    python3 demo/make_run.py tmp/demo-run     # makes up a six-day run of 3,000 tasks
    tmp/main demo/plan.txt tmp/demo-run

Part of that report:

    Chain of waits that determined the finish
      stage  task           from                              length  spent
      index  .              2024-03-04 08:00:00.000     03:00:00.000  working
      align  samples/s2850  2024-03-04 11:00:00.000  4d 00:37:05.323  waiting (to start)
      align  samples/s2850  2024-03-08 11:37:05.323     08:25:00.491  unknown (no end marker)
      align  samples/s2850  2024-03-08 20:02:05.814  1d 03:04:46.551  working
      call   samples/s2850  2024-03-09 23:06:52.365     00:01:00.377  waiting (to start)
      call   samples/s2850  2024-03-09 23:07:52.742     00:48:57.194  working
      merge  .              2024-03-09 23:56:49.936     02:00:00.000  waiting (to start)
      merge  .              2024-03-10 01:56:49.936     07:00:00.000  working

`--top N` sets the length of each list (10), and `--rows N` the most rows in the chart (30). The exit
code is 1 if no marker was found or part of the run couldn't be read, and 2 for a bad plan or
argument. If you copy a run first, keep its times, as `cp -a` does.

`--round minute` or `--round second` shortens the figures, which are otherwise to the millisecond:

    tmp/main demo/plan.txt tmp/demo-run --round minute

    Chain of waits that determined the finish
      stage  task           from                length  spent
      index  .              2024-03-04 08:00     03:00  working
      align  samples/s2850  2024-03-04 11:00  4d 00:37  waiting (to start)
      align  samples/s2850  2024-03-08 11:37     08:25  unknown (no end marker)

A length goes to the nearest unit, with halves going up, and a time drops its smaller parts. The
chart's rows are at least one unit long. The exact times still decide everything else, so a row of
`00:00` stays, and rounded rows needn't add up to their total. But working, waiting and unknown always
add up to the span. Where the nearest units wouldn't, one of the three is rounded the other way.

## The plan

    stage align
      in samples/*           # each of these folders is a task
      start align.start.*    # each further file that matches is a retry
      end align.done

    stage merge
      in .                   # once, at the top of the run
      start merge.start
      end merge.done
      after align

| Line | Meaning |
|-|-|
| `stage NAME` | Begins a stage. |
| `in PATTERN` | The folders that it ran in. The default is `*`, each folder at the top of the run. |
| `start PATTERN`, `end PATTERN` | Its markers, relative to each folder, as in `try-*/started`. Both are required, and can be repeated. Match just one start and one end for each attempt. |
| `after STAGE` | It waits for that stage in its own folder, and in those above and below it. If both stages have [labels](#labels), those decide instead. |
| `after all STAGE` | It waits for that stage in every folder. |

A stage can have several `after` lines, which name stages above it in the plan. In a pattern, `*` and
`?` match within one name but not its leading dot, and `\` makes the next character literal.

Two stages needn't run in the same tasks. `after STAGE` is accepted if a folder that matches one `in`
could be the same as, above or below one that matches the other, as with `samples/*` and
`samples/tumor*`. The patterns alone decide this, whatever the run holds. Where the awaited stage's
`in` can't match a task's folder, or any above or below it, the line gives that task nothing to wait
for.

If all of a stage's `start` and `end` patterns begin with the same folders, written alike, as
`try-*/started` and `try-*/done` do, each folder that matches that part is a **try**. Markers are
paired by time within each try, whatever other tries hold. Any other stage is paired by time alone.
Tries may overlap, which isn't an impossible ordering. The last attempt is then the last to begin, or
of those the last to end, and one with no start begins at its end.

## Labels

A label such as `{sample}` lets a stage wait for its own sample, wherever the files are. Here each
stage has a folder of its own, and then all the markers are in one:

    stage align                        stage align
      in align/{sample}                  in logs
      start started                      start {sample}.align.start.*
      end done                           end {sample}.align.done

    stage call                         stage call
      in call/{sample}_{chr}             in logs
      start started                      start {sample}_{chr}.call.start.*
      end done                           end {sample}_{chr}.call.done
      after align                        after align

demo/by_stage.txt and demo/flat.txt are the demo in those layouts. Make their runs with
`python3 demo/make_run.py FOLDER 3000 by_stage`, or `flat`.

**Matching.** A label can be in `in`, `start` and `end`. Its name is ASCII letters, digits or
underscores, and begins with a letter. Other braces are ordinary, and so is `\{`.
- It matches as `*` does, but at least one character. Later in the path, it matches only the same
  text.
- Where a name can be split several ways, each label or `*`, from the left, takes as much as it can.
  So `{sample}_{chr}` reads `t_1_2` as sample `t_1` and chr `2`. It misreads a chr with an
  underscore, such as `Un_1`, and no other split is tried to suit the rest of the path or another
  stage.
- If a file matches two starts or two ends, the first line decides.
- The plan is refused if one name has a label twice, if a label that's not in `in` is in only some of
  a stage's starts and ends, or if a stage with labels has a `*` or `?` in its `in`.

**Tasks.** A task is a text for each of its stage's labels. The same labels with the same texts are
one task across stages. It's printed as `sample=s1,chr=2`, in the order that the plan first uses the
labels. If all of them are in `in`, each matching folder is a task. Otherwise the tasks are those
that the markers name, so **one with no marker can't be seen**: it isn't counted or listed as
missing, and a stage that waits for many tasks may call the time that it ran waiting.

**Waits.** If both stages have labels, `after STAGE` waits for the tasks that agree on every label
that the two share, whatever their folders. If there's no such task, the wait is unknown or the chain
is cut short. The line is refused if they share no label. If either stage has none, the folders that
match `in` decide, as above.

## Reading the report

- A task is **active** between a start and its end. It's **unsure** where a missing or reversed
  marker leaves open whether it was running. A stage that left no marker at all is unsure until one
  that waits for it begins, and is taken not to have run if none did. The run is **idle** when no
  task is active.
- A stage is **timed** in a task if its last attempt has a start and an end, in order. It's a
  **straggler** if its timed attempts add up to over 1.5 times the stage's median, even where
  they overlap.
- The **chain** goes back from the run's last marker, each time to the dependency that ended last.
  Its time is **working** from a start to its end, **waiting** from an end to the next start, and
  **unknown** where a marker is missing or may be hidden, or the markers are out of order.
  Overlapping work counts once.
- A stage waits for a dependency's first end, and for any **rerun** that's over or under way when it
  starts. A timed attempt that began before the first end, and ended after it, is no rerun. A stage
  that starts while it's running neither waits for it nor is ahead of it. Its work then counts up to
  the end that the stage did wait for, and it's off the chain after that.
- An attempt with **no start** never waits for a rerun whose end is later than its own, though it's
  ahead of a dependency if it ends before that one's first end. It's taken to have waited for a rerun
  that was over by its own end. This is a guess, since it may have begun before that rerun.
- A dependency's rerun with no start may have run at any time since its attempt before. If that
  covers any of a wait, to start or for a retry, the whole wait is unknown, as **a dependency has no
  start**. Other reasons for unknown time come first.
- An **early start** is checked only against a stage's own `after` lines. If `c` waits for `b`, and
  `b` for `a`, then `c` isn't listed for starting before `a` ends, even if `b` left no markers.
- **Links** aren't followed, and are listed under "Not read". A link or an unreadable folder that
  matches a stage's `in` is a task with no markers, unless that stage's markers name its tasks. One
  that's elsewhere adds no task, not even an unsure one. Wherever it is, a wait to start or for a
  retry is unknown if it could hide a marker of a task that's waited for. Under `in align/{sample}`,
  one at `align/s2` can't hide s1's markers, and one at `align` can. So a harmless link such as
  `samples/latest` can make waits unknown too. A narrower `in`, such as `samples/s*`, avoids that.
  A folder that lists a marker but won't give its time also makes the waits for that task unknown.
- A task's own waits in a stage, to start or for a retry, are unknown if one of its markers for that
  stage **may be hidden**. A link or an unreadable folder at `s1/try-2` does that to s1 under
  `start try-*/started`, and so does a folder that lists a marker but won't give its time.
- A marker is **left out** if it's more than 365 days before or after the median time of all markers.
  It's listed under "Impossible orderings" with that distance, and the rest of the report treats it
  as missing. This is a guess, which fails if half of the markers or more are wild. The median is
  taken once, so a survey after you delete those markers may leave out more. Where markers
  name the tasks, one that only wild markers name is in that list and nowhere else. So a stage that
  waits for many tasks doesn't wait for it, and may call the time that it ran waiting.

## What's proved

For every input, where the code returns and doesn't panic:
- No attempt has a negative duration.
- Each of a task's markers is used in just one attempt, or else left out. No start or end is
  invented. Finding the markers, and which task each is for, is only tested.
- Each try has just the attempts that its own markers give, once wild ones are left out, and no two of
  those overlap. So no attempt has its start from one try and its end from another. Telling which try
  a file is in, and that the walk finds each try's markers together, are only tested.
- Just the markers that are over 365 days from the median are left out. Gathering the times for that
  median, and printing the list, are only tested.
- Every link in the chain is a dependency in the parsed plan, and a task is only said to be ahead of
  such a dependency. Without `after all`, that task never has a different text for a label that the
  two share. If either stage has no labels, it's in the same folder, or in one above or below.
- An attempt with no start is never said to be ahead of a rerun.
- The chain ends at the run's last marker. It goes back each time to the awaited attempt that ended
  last, and stops only where no dependency left a marker. A stage awaits its dependency's first end,
  any attempt that was over when it began, and any rerun that was under way then. An attempt with no
  end counts by its start. One with no start counts by its end, and awaits no rerun that was under way.
- The chain's span goes from the earliest marker of the attempts on it to the latest. Its entries
  cover that span with no gap or overlap, and its working, waiting and unknown totals add up to it.
- Time on the chain is only called working if that stage's own start and end enclose it.
- It's only called waiting between one attempt's end and the next one's start, when all of the chain's
  earlier attempts were over and none of its later ones had begun. An attempt that's off the chain may
  have been running, as may one that outlasted the end that was waited for. Which of a stage's retries
  are on the chain is only tested.
- A wait to start is only called waiting if each stage that it waits for has a task to wait for, and
  all of those tasks left an end. An end counts even if it's older than its start.
- No wait, to start or for a retry, is called waiting if a link or an unreadable folder could hide a
  task that it waits for, or a marker of one. Nor is it if a folder withheld such a marker's time.
- A task's time in a stage is never called waiting if one of its own markers for that stage could be
  hidden, in any of those ways.
- No time is called waiting if a dependency has a rerun with no start, and that time is between the
  last marker of the attempt before and the rerun's end. That the rest of the wait is unknown too, and
  what happens if those two attempts overlap, are only tested.
- Rounding a length gives the nearest unit, with halves going up. The chain's rounded totals add up
  to its rounded span. Each is off by less than a unit, and is the nearest unless those wouldn't add
  up. Writing out the figures, and that each section rounds its own, are only tested.
- `after STAGE` is read as a dependency on the very stage that it names. If both stages have labels,
  it's refused just if they share none. If either has none, it's accepted whenever a folder of one
  could be the same as, above or below a folder of the other. Finding a stage's labels is only tested.
- An ASCII name matches an ASCII pattern with no labels just as this page says, once the pattern has
  been read.

The proofs begin with the parsed plan and the tasks that the walk found, and end before anything is
printed. So they say nothing of a task whose folder is gone or that no marker names, and the chain
can call the time that such work took waiting.

These are only tested, for all the rules on the chain: that known time isn't called unknown, which
task a wait is listed under, which texts a path gives its labels, and that the walk notes each link,
unreadable folder and marker whose time it couldn't get.

The compiler also checks that the program can only read files, and the runtime keeps it to the two
paths that you name.

Some things that the proofs rely on are checked on every run. Each task's attempts are in order, its
folder is as deep as its stage's `in`, and it has one text for each of its stage's labels. No wait
between two stages with labels goes by their folders.

## What's only tested

Generated runs have up to five stages, with `after all`, several dependencies, deeper folders,
narrower patterns, retries, and missing or misdated markers. Some have tries that overlap, and others
mix stages with and without labels, in twelve layouts.

- Against slow models, on those runs: the whole chain with its ties and retries, the kind of each
  millisecond on it (so that known time isn't called unknown), the counts of active and unsure tasks,
  idle time, and which starts are ahead of a dependency and by how much.
- On those runs too: that the walk finds each marker once and lists each link that's in its way, that
  awaited work isn't shown as surely idle if its markers are lost, and that the printed chain agrees
  with the markers, the printed totals and the stages' shares.
- On those runs with a link or an unreadable folder at any depth: which tasks are left, and that
  just the waits for something behind it, or of a task behind it, become unknown. The same for a
  marker whose time is withheld.
- On those runs at several paces: that `--round` changes only the figures and the chart, and how it
  changes each figure.
- On those runs with wild dates: that each is listed, and that the rest of the report is the same as
  without it.
- On the runs with labels: that each marker goes to its own task, so that no attempt spans two, and
  that the report is the same whether stages share the samples' folders or each has its own.
- Against a model that tries every split, for all short patterns and names: the texts that labels
  get.
- Against the folders that the patterns match: that `after` is refused if no folders could be related
  (for every pair of short wildcards), which tasks it gives something to wait for, and when the chain
  is called cut short.
- On generated tries, in several layouts: which stages have tries, and how their markers are paired.
- On generated names: that any path can be written with backslashes, and matching beyond ASCII.
- By examples and simpler properties: the rest of reading the plan, markers' times, which of several
  possible pairings is chosen, reversed and future markers, stragglers and the rest of the printing.
- On real files: a run of 20,000 tasks, the demo in all three layouts, 100,000 samples in one folder,
  20,000 overlapping tries, links, pipes and hostile names. By hand, with the folders in the cache,
  200,000 tasks took about 4 s and 290 MB, and 100,000 samples in one folder 2 s and 170 MB.
