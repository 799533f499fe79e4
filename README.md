# timeline

A long batch run has finished without a timing log, and all that it left is folders of files. This
program works out where the time went from those files' modification times. It shows when the run was
idle, which tasks straggled, and the chain of waits that determined the finish. It only reads.

## Surveying a run

You write a **plan** that lists the run's **stages**. For each stage, it names the files that mark its
start and its end, which are its **markers**, and the stages that it waits for. Then you give the
program that plan and the run's folder.

These commands, run from the top of this project, build the program, make up a small run and survey
it. Three tasks each run the stage `fit`, and `merge` waits for them all.

```sh
stet build
mkdir -p tmp/run/s1 tmp/run/s2 tmp/run/s3
touch -d '2024-03-04 08:00 UTC' tmp/run/s1/started tmp/run/s2/started tmp/run/s3/started
touch -d '2024-03-04 09:00 UTC' tmp/run/s1/done tmp/run/s2/done
touch -d '2024-03-04 12:00 UTC' tmp/run/s3/done
touch -d '2024-03-04 14:00 UTC' tmp/run/merge.started
touch -d '2024-03-04 16:00 UTC' tmp/run/merge.done

cat > tmp/plan.txt <<END
stage fit
  in s*                # each of these folders is a task
  start started
  end done

stage merge
  in .                 # once, at the top of the run
  start merge.started
  end merge.done
  after fit
END

tmp/main tmp/plan.txt tmp/run --round minute --rows 4
```

The report shows that s3 held the run up, and that merge then waited two hours to start:

```text
Run of 4 tasks over 08:00
  from 2024-03-04 08:00 to 2024-03-04 16:00. All times are UTC, to the minute.

Tasks active, in rows of 02:00
  from              mean  peak  unsure  # mean, - peak
  2024-03-04 08:00   2.0     3       0  ###########################-------------
  2024-03-04 10:00   1.0     1       0  ##############
  2024-03-04 12:00   0.0     0       0
  2024-03-04 14:00   1.0     1       0  ##############

Idle stretches: 1
  from              length  unsure tasks
  2024-03-04 12:00   02:00             0

Stages
  stage  tasks  timed  median  longest
  fit        3      3   01:00    04:00
  merge      1      1   02:00    02:00

Stragglers: 1
  stage  task  worked  over median
  fit    s3     04:00        03:00

Chain of waits that determined the finish
  stage  task  from              length  spent
  fit    s3    2024-03-04 08:00   04:00  working
  merge  .     2024-03-04 12:00   02:00  waiting (to start)
  merge  .     2024-03-04 14:00   02:00  working

Time along the chain
  spent    length   share
  working   06:00   75.0%
  waiting   02:00   25.0%
  unknown   00:00    0.0%
  span      08:00  100.0%

Stages that held up the finish
  stage  on the chain  share
  fit           04:00  50.0%
  merge         04:00  50.0%

Retries: none

Impossible orderings: none

Missing markers: none

Not read: none
```

| Option | What it does |
|-|-|
| `--top N` | It shows the first N lines of each list. The default is 10. |
| `--rows N` | It draws the chart in at most N rows. The default is 30. |
| `--round minute`, `--round second` | It shortens the figures, which are otherwise to the millisecond. |

The exit code is 1 if no marker was found or part of the run couldn't be read, and 2 for a bad plan or
argument. If you copy a run before you survey it, keep its times, as `cp -a` does.

For something larger, this makes up a six-day run of 3,000 tasks and surveys it:

```sh
python3 demo/make_run.py tmp/demo-run
tmp/main demo/plan.txt tmp/demo-run
```

## Writing a plan

| Line | Meaning |
|-|-|
| `stage NAME` | This begins a stage. |
| `in PATTERN` | The stage ran in these folders, and each is a **task**. The default is `*`, which is each folder at the top of the run. |
| `start PATTERN`, `end PATTERN` | These are its markers, relative to each folder. Both are required, and can be repeated. |
| `after STAGE` | It waits for that stage in its own folder, and in those above and below it. If both stages have [labels](#labels), those decide instead. |
| `after all STAGE` | It waits for that stage in every folder. |

A stage can have several `after` lines, which name stages above it in the plan. In a pattern, `*`
and `?` match within one name but not its leading dot, and `\` makes the next character literal.

### Retries

A start and its end make one **attempt**, so your patterns should match just one of each for every
attempt. Each further file that matches is a retry, as with `start align.start.*`.

If all of a stage's `start` and `end` patterns begin with the same folders, written alike, as
`try-*/started` and `try-*/done` do, then each folder that matches that part is a **try**. Markers
are paired by time within each try, and tries may overlap. Any other stage is paired by time alone.

### Labels

A label such as `{sample}` lets a stage wait for its own sample, wherever the files are. On the left
each stage has a folder of its own, and on the right all the markers are in one folder.

    stage align                        stage align
      in align/{sample}                  in logs
      start started                      start {sample}.align.start.*
      end done                           end {sample}.align.done

    stage call                         stage call
      in call/{sample}_{chr}             in logs
      start started                      start {sample}_{chr}.call.start.*
      end done                           end {sample}_{chr}.call.done
      after align                        after align

A label can be in `in`, `start` and `end`. It matches as `*` does, but takes at least one character,
and later in the same path it matches only the same text.

A task is then a text for each of its stage's labels, and is printed as `sample=s1,chr=2`. If all of
the labels are in `in`, each matching folder is a task. Otherwise the tasks are those that the
markers name. If two stages both have labels, `after STAGE` waits for the tasks that agree on every
label that the two share, whatever their folders.

demo/by_stage.txt and demo/flat.txt are the demo's plan in those two layouts. To make their runs,
add `3000 by_stage` or `3000 flat` after the folder that you give demo/make_run.py.

## Reading the report

- A task is **active** between a start and its end. It's **unsure** where a missing or reversed
  marker leaves open whether it was running. The run is **idle** when no task is active.
- A stage is **timed** in a task if its last attempt has a start and an end, in order. It's a
  **straggler** if its timed attempts add up to over 1.5 times the stage's median, even where they
  overlap.
- The **chain** goes back from the run's last marker, each time to the dependency that ended last. A
  stage waits for a dependency's first end, and for any **rerun** of it that's over or under way
  when the stage starts.
- Time on the chain is **working** from a start to its end, and **waiting** from an end to the next
  start. It's **unknown** where a marker is missing or may be hidden, or the markers are out of
  order. The three always add up to the chain's span, and overlapping work counts once.
- **Impossible orderings** are those that one true clock couldn't have produced, such as an end
  before its start, or a stage that starts ahead of one that it waits for.
- A marker is **wild** if it's more than 365 days before or after the median time of all markers.
  It's listed as impossible with that distance, and is **left out** of the rest of the report.
- Links aren't followed. They're listed under **Not read** with the folders that couldn't be read,
  and a wait is unknown if one of those could **hide** a marker that it depends on.

[NOTES.md](NOTES.md) has the finer rules, such as how ties are broken and which reason is given for
unknown time.

## Limits

File times are all that the survey has to go on, so it can be misled in these ways.

**Work can be called waiting.**
- A task that left no trace can't be seen. That's one whose folder is gone, or one with no marker
  where markers name the tasks. It isn't counted or listed as missing, and a stage that waits for
  many tasks may call the time that it ran waiting.
- Work whose markers are all wild can be called waiting. If only wild markers name a task, it's in
  their listing and nowhere else, so a stage that waits for many tasks doesn't wait for it.
- A label that's split wrongly drops a dependency, whose time is then called waiting. For example,
  `{sample}_{chr}` reads `s1_Un_1` as sample `s1_Un`, so a stage for sample `s1` doesn't wait for
  it.
- A link that's a marker counts by its own time and not by its target's, so work can be called
  waiting.
- A wait for a retry can stay waiting though a dependency's rerun has no end, if that rerun began
  before the waiter's earlier attempt ended.

**Attempts can be misread.**
- A rerun that overwrote both markers leaves no trace of the earlier attempts. They look like
  waiting, and the rerun can look like a clock fault. One that overwrote only its start can leave
  the wait for it as waiting.
- Pairing by time can turn instant attempts into hours of work. With starts at 08:00 and 14:00 and
  one end at 14:00, the first attempt is taken to have worked for six hours.
- Two attempts that ran at once, and aren't in separate tries, show as attempts with missing
  markers.
- An attempt with no start is taken to have waited for any rerun that was over by its own end. This
  is a guess, since it may have begun before that rerun.
- One stage's patterns can match another's markers, and so add tasks. For example, `{s}.start` reads
  `s1.call.start` as the start of a task `s1.call`.

**Clocks aren't corrected.**
- An early start is checked only against a stage's own `after` lines. If `c` waits for `b`, and `b`
  for `a`, then `c` isn't listed for starting before `a` ends, even if `b` left no markers.
- Which markers are wild is a guess, which fails if half of them or more are. The median is taken
  once, so a survey after you delete those markers may leave out more.

**Links and unreadable folders leave gaps.**
- "Idle stretches" doesn't count a linked or unreadable try as unsure.
- A harmless link such as `samples/latest` can make waits unknown. A narrower `in`, such as
  `samples/s*`, avoids that.

## What's proved

These hold for every input, where the code returns and doesn't panic. The proofs begin with the
parsed plan and the tasks that the walk of the run's folder found, and end before anything is
printed. So they say nothing of a task that left no trace.

**Attempts**
- No attempt has a negative duration.
- Each of a task's markers is used in just one attempt, or else left out. No start or end is
  invented. Finding the markers, and which task each is for, is only tested.
- Each try has just the attempts that its own markers give, once wild ones are left out, and no two
  of those overlap. So no attempt has its start from one try and its end from another. Telling which
  try a file is in, and that the walk finds each try's markers together, are only tested.
- Just the markers that are over 365 days from the median are left out. Gathering the times for that
  median, and printing the list, are only tested.

**The chain**
- Every link in the chain is a dependency in the parsed plan, and a task is only said to be ahead of
  such a dependency. Without `after all`, that task never has a different text for a label that the
  two share. If either stage has no labels, it's in the same folder, or in one above or below.
- An attempt with no start is never said to be ahead of a rerun.
- The chain ends at the run's last marker. It goes back each time to the awaited attempt that ended
  last, and stops only where no dependency left a marker. A stage awaits its dependency's first end,
  any attempt that was over when it began, and any rerun that was under way then. An attempt with no
  end counts by its start. One with no start counts by its end, and awaits no rerun that was under
  way.
- The chain's span goes from the earliest marker of the attempts on it to the latest. Its entries
  cover that span with no gap or overlap, and its working, waiting and unknown totals add up to it.

**Working and waiting**
- Time on the chain is only called working if that stage's own start and end enclose it.
- It's only called waiting between one attempt's end and the next one's start, when all of the
  chain's earlier attempts were over and none of its later ones had begun. An attempt that's off the
  chain may have been running, as may one that outlasted the end that was waited for. Which of a
  stage's retries are on the chain is only tested.
- A wait to start is only called waiting if each stage that it waits for has a task to wait for, and
  all of those tasks left an end. An end counts even if it's older than its start.
- No wait, to start or for a retry, is called waiting if a link or an unreadable folder could hide
  one of the task's own markers for that stage, a task that it waits for, or a marker of one. Nor is
  it if a folder withheld such a marker's time. That the walk notes each of those is only tested.
- No time is called waiting if a dependency has a rerun with no start, and that time is between the
  last marker of the attempt before and the rerun's end. That the rest of the wait is unknown too,
  and what happens if those two attempts overlap, are only tested.

**Plans and figures**
- `after STAGE` is read as a dependency on the very stage that it names. If both stages have labels,
  it's refused just if they share none. If either has none, it's accepted whenever a folder of one
  could be the same as, above or below a folder of the other. Finding a stage's labels is only
  tested.
- An ASCII name matches an ASCII pattern with no labels just as this page says, once the pattern has
  been read.
- Rounding a length gives the nearest unit, with halves going up. The chain's rounded totals add up
  to its rounded span. Each is off by less than a unit, and is the nearest unless those wouldn't add
  up. Writing out the figures, and that each section rounds its own, are only tested.

The compiler also checks that the program can only read files, and the runtime keeps it to the two
paths that you name.

Some things that the proofs rely on are checked on every run. Each task's attempts are in order, its
folder is as deep as its stage's `in`, and it has one text for each of its stage's labels. No wait
between two stages with labels goes by their folders.

## What's only tested

Everything else is only tested. In particular, no proof says that known time isn't called unknown,
which reason is given for unknown time, which task a wait is listed under, or which texts a path
gives its labels.

Many tests use generated runs. These have up to five stages, with `after all`, several dependencies,
deeper folders, narrower patterns, retries, and missing or misdated markers. Some have tries that
overlap, and others mix stages with and without labels, in twelve layouts.
- Slow models check the whole chain with its ties and retries, and the kind of each millisecond on
  it. They also check the counts of active and unsure tasks, the idle time, and which starts are
  ahead of a dependency and by how much.
- The walk has to find each marker once, in its own task, and list each link that's in its way.
- The printed chain has to agree with the markers, the printed totals and the stages' shares.
- Awaited work mustn't be shown as surely idle once its markers are lost.
- With a link or an unreadable folder at any depth, the right tasks have to be left. Just the waits
  for something behind it, or of a task behind it, may become unknown. The same goes for a marker
  whose time is withheld.
- Each wild date has to be listed, and the rest of the report has to be the same as without it.
- The report has to be the same whether stages share the samples' folders or each has its own.
- At several paces, `--round` may change only the figures and the chart, and has to round each
  figure rightly.

Other tests cover these:
- A model that tries every split checks the texts that labels get, for all short patterns and names.
- The folders that patterns match are compared with when `after` is refused (for every pair of short
  wildcards), which tasks it gives something to wait for, and when the chain is called cut short.
- Generated tries, in several layouts, show which stages have tries and how their markers are
  paired.
- Generated names show that any path can be written with backslashes, and check matching beyond
  ASCII.
- Examples and simpler properties cover the rest of reading the plan, markers' times, which of
  several possible pairings is chosen, reversed and future markers, stragglers and the rest of the
  printing.
- Scripts survey real files: the first example above, a run of 20,000 tasks, the demo in all three
  layouts, 100,000 samples in one folder, 20,000 overlapping tries, links, pipes and hostile names.

Measured by hand, with the folders in the cache, 200,000 tasks took about 4 s and 290 MB, and
100,000 samples in one folder took 2 s and 170 MB.

## Finding your way in the code

Each file in src/ begins by saying what it's for, and any tests of its own are in the .tests file of
the same name. Tests of the whole program are in src/scenes/, with a file for each subject, and the
scripts are in test/. To check everything, run `stet prove --thorough` and then
`stet test --thorough --scripts`.
