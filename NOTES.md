# Notes

## Rules that must always hold
1. The survey never changes the run's files.
2. No stage is given a negative duration or an invented end. Each start and end is the time of a
   file, and every marker is used once or listed as left out.
3. An attempt's start and end come from one task and one try. Wild dates aside, a try's attempts
   don't depend on other tries.
4. Every link in the reported chain is a dependency that the plan declares. Without `after all`, no
   task waits for one that has a different text for a label that they share. Nor does it wait for a
   folder that isn't its own, above it or below it, unless both stages have labels.
5. The chain's span goes from the earliest marker of its attempts to the run's last marker. Working,
   waiting and unknown time add up exactly to it. So do the printed totals, with `--round` or
   without.
6. Time is only called working if a stage's own start and end enclose it.
7. Time is only called waiting between an end and the next start, when none of the chain's attempts
   was running. An attempt is off the chain after the end that the next stage waited for.
8. No wait, to start or for a retry, is called waiting if one of the task's own markers for that
   stage could be hidden, or a task that it waits for, or a marker of one.
9. An attempt with no start is never said to be ahead of a rerun.
10. Apart from their listing, the report is what it would be without the left-out markers, so long
    as deleting them would leave out no more. The median is taken once, of all markers.
11. A plan is refused for unrelated folders only if no folders of the two stages could be related:
    the same, or one inside the other.
12. A run that can be read in full gives the same report whether its stages are all
    `in samples/{sample}`, or each has those same folders under its own name, as in
    `align/{sample}`.
13. No printed time or length is off by a whole unit or more. Apart from the chart, `--round` never
    adds, drops or reorders a row.

## Other rules

### Plans
- In a pattern, brackets are ordinary characters, and `**` is the same as `*`.
- Patterns count as written alike in spite of `./`, a doubled slash, or an escaped dot or slash.
- Two stages needn't run in the same tasks. `after STAGE` is accepted if a folder that matches one
  `in` could be the same as, above or below one that matches the other, as with `samples/*` and
  `samples/tumor*`. The patterns alone decide this, and each use of a label counts as any text.
- Where the awaited stage's `in` can't match a task's folder, or any above or below it, the line
  gives that task nothing to wait for.
- Beside `after all STAGE`, a line `after STAGE` adds nothing.
- One file may end a stage and start another. If it starts and ends the same stage, the plan is
  refused, even if that's for two different tasks.

### Labels and tasks
- A label's name is ASCII letters, digits or underscores, begins with a letter, and is
  case-sensitive. Other braces are ordinary, and so is `\{`.
- At the start of a name a label never matches a dot, even if its text from earlier in the path
  begins with one.
- Where a name can be split several ways, each label or `*`, from the left, takes as much as it can.
  No other split is tried to suit the rest of the path or another stage.
- If a file matches two starts or two ends, the first line decides.
- A plan is refused if one name has a label twice. So is one with a label that's not in `in` and is
  in only some of a stage's starts and ends, at the first line that lacks it.
- A stage with labels can't have a `*` or `?` in its `in`. So it needs that line, as the default is
  `*`.
- `after STAGE` is refused if both stages have labels and share none. If they share some and no task
  agrees on them, the wait is unknown or the chain is cut short.
- The same labels with the same texts are one task across stages, printed in the order that the plan
  first uses the labels. A task with labels is never the same as one without, even in the same
  folder.
- Unless a stage's markers name its tasks, every folder that matches its `in` is a task, even one
  with no markers, and so is the top for `in .`.

### Markers and their dates
- Anything but a folder can be a marker.
- Times are rounded down to the millisecond. Equal times are never an impossible ordering.
- A marker dated after the survey is listed as impossible, but is used unless it's wild.
- A marker dated outside the years 0 to 9999 counts as unreadable. A marker whose time can't be read
  names its task all the same, and the task then lacks that marker.
- A file counts toward the median once for each stage that it marks, and if it's wild, it's listed
  once for each.
- The median of an even number of times is the lower of the middle two.

### Attempts
- Within a try, or in a stage with no tries, markers are paired by time and not by name: an end
  closes the latest start before it.
- An end that's older than its start is an impossible ordering, and gets no duration.
- Tries that overlap aren't an impossible ordering. The last attempt is the last to begin, or of
  those the last to end. One with no start begins at its end, one with no end ends at its start, and
  one whose markers are reversed begins at its start. None takes anything from another try's working
  time.
- An attempt with no end is unsure until the next one begins. One with no start is unsure from when
  the attempt before it was over, or from when that began if it was still running at this one's end.
- A stage that left no marker at all is unsure until one that waits for it begins, and is taken not
  to have run if none did.
- "Missing markers" only looks at a stage's last attempt. Earlier ones show as retries.

### The chain
- A timed attempt that began before its task's first end, and ended after it, is no rerun. A stage
  that starts while it's running neither waits for it nor is ahead of it. Its work then counts up to
  the end that the stage did wait for.
- An attempt with no start never waits for a rerun whose end is later than its own, though it's
  ahead of a dependency if it ends before that one's first end.
- A dependency with no end competes for the chain by its start.
- A tie on the chain goes to the later stage, and then to the first folder by name, or the first
  task by its labels' texts. Both are compared byte by byte.
- A stage's earlier attempts are on the chain, unless they were all over before a dependency's rerun
  was. Then the chain leaves them out and follows that rerun. Once it's over, an attempt that
  outlasted the dependency's first end counts here as a rerun does.
- The chain stops where no dependency left a marker, so its span may be shorter than the run's.
  It's called cut short if the plan gives its first task something to wait for, even in a subfolder
  that the run doesn't have.

### Why time is unknown
Where several of these apply, the report gives the first.
1. Time that the chain's markers disagree about is "markers out of order".
2. Time after an attempt with no end is "no end marker", and otherwise time before one with no start
   is "no start marker".
3. A wait to start is "a dependency has no end" if it follows a dependency's last attempt and that
   has no end, even if it began before the first end. So it is if a stage that it waits for has no
   folder where the plan says that it could have one, or if a task that it waits for could be
   hidden, or a marker of one.
4. A wait is "a marker may be hidden" if one of the task's own markers for that stage could be.
5. A wait for a retry is "a dependency has no end" if a task that it waits for could be hidden, or a
   marker of one.
6. A whole wait is "a dependency has no start" if a dependency's rerun with no start is unsure
   during any of it. One that only touches the wait, at either edge, leaves it as waiting.

### Links and unreadable folders
- A link or an unreadable folder that matches a stage's `in` is a task with no markers, unless that
  stage's markers name its tasks. One that's elsewhere adds no task, not even an unsure one.
- It could hide whatever the plan's patterns could match behind it. Under `in align/{sample}`, one
  at `align/s2` can't hide s1's markers, and one at `align` can. Under `start try-*/started`, so can
  one at `align/s1/try-2`.
- A link in a folder's place is listed, and may hide a task, even if it's also a marker or is left
  out as one. Its target isn't looked at, so a link to a file counts too.
- In a folder that won't give its entries' times, anything with a marker's name counts as a hidden
  marker. One that's left out, or dated outside the years 0 to 9999, doesn't count as hidden.

### Rounding and exit codes
- With `--round`, a length goes to the nearest unit, with halves going up, and a time drops its
  smaller parts. The exact times decide everything else, so a row of `00:00` stays, and rounded rows
  needn't add up to their total.
- Where the chain's rounded totals wouldn't add up, those with the largest remainders go up and the
  rest go down. In a tie, working goes up before waiting, and waiting before unknown.
- The chart's rows are at least one unit long. They begin at the run's first marker, which needn't
  be on a whole unit.
- A run with links or wild markers exits with 0 if it has a marker and nothing is unreadable.
