# timeline

Rebuilds how a batch run spent its time, from the modification times of the files that it left. It
prints the tasks active over time, the idle stretches, the stragglers, and the chain of waits that
determined the finish. It also lists retries, impossible orderings and missing markers.

    stet build                                # writes tmp/main
    python3 demo/make_run.py tmp/demo-run     # makes up a six-day run of 3,000 tasks
    tmp/main demo/plan.txt tmp/demo-run

Part of that report:

    Chain of waits that determined the finish
      stage  task           from                              length  spent
      index  .              2024-03-04 08:00:00.000     03:00:00.000  working
      align  samples/s2850  2024-03-04 11:00:00.000  4d 00:37:05.323  waiting (to start)
      align  samples/s2850  2024-03-08 11:37:05.323     08:25:00.491  unknown (no end marker)
      align  samples/s2850  2024-03-08 20:02:05.814  1d 03:04:46.551  working
      call   samples/s2850  2024-03-09 23:06:52.365     00:01:00.377  waiting (to start)
      call   samples/s2850  2024-03-09 23:07:52.742     00:48:57.194  working
      merge  .              2024-03-09 23:56:49.936     02:00:00.000  waiting (to start)
      merge  .              2024-03-10 01:56:49.936     07:00:00.000  working

`--top N` sets the length of each list (10), and `--rows N` the most rows in the chart (30). The exit
code is 1 if no marker was found or part of the run couldn't be read, and 2 for a bad plan or
argument. If you copy a run first, keep its times, as `cp -a` does.

## The plan

    stage align
      in samples/*           # each of these folders is a task
      start align.start.*    # each further file that matches is a retry
      end align.done

    stage merge
      in .                   # once, at the top of the run
      start merge.start
      end merge.done
      after align

| Line | Meaning |
|-|-|
| `stage NAME` | Begins a stage. |
| `in PATTERN` | The folders that it ran in. The default is `*`, each folder at the top of the run. |
| `start PATTERN`, `end PATTERN` | Its markers, relative to each folder, as in `try-*/started`. Both are required, and can be repeated. Match just one start and one end for each attempt. |
| `after STAGE` | It waits for that stage in its own folder, and in those above and below it. |
| `after all STAGE` | It waits for that stage in every folder. |

A stage can have several `after` lines, which name stages above it in the plan. In a pattern, `*` and
`?` match within one name but not its leading dot, and `\` makes the next character literal.

Two stages needn't run in the same tasks. `after STAGE` is accepted if a folder that matches one `in`
could be the same as, above or below one that matches the other, as with `samples/*` and
`samples/tumor*`. The patterns alone decide this, whatever the run holds. Where the awaited stage's
`in` can't match a task's folder, or any above or below it, the line gives that task nothing to wait
for.

If all of a stage's `start` and `end` patterns begin with the same folders, written alike, as
`try-*/started` and `try-*/done` do, each folder that matches that part is a **try**. Markers are
paired by time within each try, and never across two. Any other stage is paired by time alone. Tries
that overlap in time may show as attempts with missing markers. Among those, an end that's older than
its start isn't listed, and a gap between an end and a start can be called waiting.

## Reading the report

- A task is **active** between a start and its end. It's **unsure** where a missing or reversed
  marker leaves open whether it was running. A stage that left no marker at all is unsure until one
  that waits for it begins, and is taken not to have run if none did. The run is **idle** when no
  task is active.
- A stage is **timed** in a task if its last attempt has a start and an end, in order. It's a
  **straggler** if its timed attempts add up to over 1.5 times the stage's median.
- The **chain** goes back from the run's last marker, each time to the dependency that ended last.
  Its time is **working** from a start to its end, **waiting** from an end to the next start, and
  **unknown** where a marker is missing or the markers are out of order.
- An **early start** is checked only against a stage's own `after` lines. If `c` waits for `b`, and
  `b` for `a`, then `c` isn't listed for starting before `a` ends, even if `b` left no markers.
- **Links** aren't followed, and are listed under "Not read". A link or an unreadable folder that
  matches a stage's `in` is a task with no markers. One that's higher up adds no task, not even an
  unsure one, but a wait to start is unknown if it could be for a task behind it. So a harmless link
  such as `samples/latest` makes waits unknown too. A narrower `in`, such as `samples/s*`, avoids
  that.
- A marker is **left out** if it's more than 365 days before or after the median time of all markers.
  It's listed under "Impossible orderings" with that distance, and the rest of the report treats it
  as missing. This is a guess, which fails if half of the markers or more are wild.

## What's proved

For every input, where the code returns and doesn't panic:
- No attempt has a negative duration.
- Each of a task's markers is used in just one attempt, or else left out. No start or end is
  invented, and no two of a stage's attempts in a task overlap. Finding the markers is only tested.
- No attempt has its start from one try and its end from another. Telling which try a file is in, and
  that a try which overlaps no other keeps its own pairs, are only tested.
- Just the markers that are over 365 days from the median are left out. Gathering the times for that
  median, and printing the list, are only tested.
- Every link in the chain is a dependency in the parsed plan, and a task is only said to be ahead of
  such a dependency. Without `after all`, that's in the task's own folder, or in one above or below.
- The chain ends at the run's last marker. It goes back each time to the awaited attempt that ended
  last, and stops only where no dependency left a marker. A stage awaits its dependency's first end,
  and any rerun that was under way or over when it began. An attempt with no end counts by its start.
- The chain's span goes from the earliest marker of the attempts on it to the latest. Its entries
  cover that span with no gap or overlap, and its working, waiting and unknown totals add up to it.
- Time on the chain is only called working if that stage's own start and end enclose it.
- It's only called waiting if it lies between one attempt's end and the next one's start, after every
  marker of the chain's earlier attempts and before every marker of its later ones. Waiting for a
  stage's first attempt on the chain also takes at least one folder of each stage that it waits for,
  and an end in all of them. This says nothing of attempts that are off the chain, and which of a
  stage's retries are on it is only tested.
- That first wait is never called waiting if a link or an unreadable folder that the walk met is at
  or above any folder that it could be for. That the walk notes each of those is only tested.
- `after STAGE` is never refused if some folders of the two stages could be related, and it's read as
  a dependency on the very stage that it names.
- An ASCII name matches an ASCII pattern just as this page says, once the pattern has been read.

The proofs begin with the parsed plan and the tasks that the walk found, and end before anything is
printed. So they say nothing of a task whose folder is gone, or of markers behind a link or an
unreadable folder inside a task. The chain can call the time that such work took waiting.

The compiler also checks that the program can only read files, and the runtime keeps it to the two
paths that you name.

Two things that the proofs rely on are checked on every run, after the walk: each task's attempts are
in order, and its folder is as deep as its stage's `in`.

## What's only tested

Generated runs have up to five stages, with `after all`, several dependencies, deeper folders,
narrower patterns, retries, and missing or misdated markers.

- Against slow models, on those runs: the whole chain with its ties and retries, the kind of each
  millisecond on it (so that known time isn't called unknown), the counts of active and unsure tasks,
  idle time, and which starts are ahead of a dependency and by how much.
- On those runs too: that the walk finds each marker once and lists each link that's in its way, that
  awaited work isn't shown as surely idle if its markers are lost, and that the printed chain agrees
  with the markers, the printed totals and the stages' shares.
- On those runs with a link or an unreadable folder at any depth: which tasks are left, and that
  just the waits for something behind it become unknown.
- On those runs with wild dates: that each is listed, and that the rest of the report is the same as
  without it.
- Against the folders that the patterns match: that `after` is refused if no folders could be related
  (for every pair of short wildcards), which tasks it gives something to wait for, and when the chain
  is called cut short.
- On generated tries, in several layouts: which stages have tries, and how their markers are paired.
- On generated names: that any path can be written with backslashes, and matching beyond ASCII.
- By examples and simpler properties: the rest of reading the plan, markers' times, which of several
  possible pairings is chosen, reversed and future markers, stragglers and the rest of the printing.
- On real files: a run of 20,000 tasks, links, pipes and hostile names. By hand, 200,000 tasks took
  3.2 s and 250 MB, with their folders in the cache, and 100,000 tries in one task took 1.1 s.
