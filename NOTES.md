# Notes

## Rules that must always hold
1. The survey never changes the run's files.
2. No stage is given a negative duration or an invented end. Each start and end is the time of a
   file, and every marker is used once or listed as left out.
3. An attempt's start and end come from one task and one try. Wild dates aside, a try's attempts
   don't depend on other tries.
4. Every link in the reported chain is a dependency that the plan declares. Without `after all`, no
   task waits for one that has a different text for a label that they share. Nor does it wait for a
   folder that isn't its own, above it or below it, unless both stages have labels.
5. The chain's span goes from the earliest marker of its attempts to the run's last marker. Working,
   waiting and unknown time add up exactly to it. So do the printed totals, with `--round` or without.
6. Time is only called working if a stage's own start and end enclose it.
7. Time is only called waiting between an end and the next start, when none of the chain's attempts
   was running. An attempt is off the chain after the end that the next stage waited for.
8. No wait, to start or for a retry, is called waiting if one of the task's own markers for that
   stage could be hidden, or a task that it waits for, or a marker of one.
9. An attempt with no start is never said to be ahead of a rerun.
10. Apart from their listing, the report is what it would be without the left-out markers, so long as
    deleting them would leave out no more. The median is taken once, of all markers.
11. A plan is refused for unrelated folders only if no folders of the two stages could be related:
    the same, or one inside the other.
12. A run that can be read in full gives the same report whether its stages are all
    `in samples/{sample}`, or each has those same folders under its own name, as in `align/{sample}`.
13. No printed time or length is off by a whole unit or more. Apart from the chart, `--round` never
    adds, drops or reorders a row.

## Other rules

### Plans
- In a pattern, brackets are ordinary characters, and `**` is the same as `*`.
- Patterns count as written alike in spite of `./`, a doubled slash, or an escaped dot or slash.
- Beside `after all STAGE`, a line `after STAGE` adds nothing.
- One file may end a stage and start another. If it starts and ends the same stage, the plan is
  refused, even if that's for two different tasks.

### Labels and tasks
- A label's name is case-sensitive. At the start of a name it never matches a dot, even if its text
  from earlier in the path begins with one.
- A stage with labels needs an `in` line, since the default is `*`.
- A label that only some starts and ends have is refused at the first line that lacks it.
- When a plan is checked for unrelated folders, each use of a label counts as any text.
- A task with labels is never the same as one without, even in the same folder.
- Unless a stage's markers name its tasks, every folder that matches its `in` is a task, even one
  with no markers, and so is the top for `in .`.

### Markers and their dates
- Anything but a folder can be a marker. A link counts by its own time, and not by its target's.
- Times are rounded down to the millisecond. Equal times are never an impossible ordering.
- A marker dated after the survey is listed as impossible, but is used unless it's wild.
- A marker dated outside the years 0 to 9999 counts as unreadable. A marker whose time can't be read
  names its task all the same, and the task then lacks that marker.
- A file counts toward the median once for each stage that it marks, and if it's wild, it's listed
  once for each.
- The median of an even number of times is the lower of the middle two.

### Attempts
- A retry shows only by a further file that matches a stage's start or end. One that overwrote both
  markers leaves no trace, and its earlier attempts look like waiting.
- Within a try, or in a stage with no tries, markers are paired by time and not by name: an end
  closes the latest start before it. So two attempts that ran at once show as attempts with missing
  markers.
- An end that's older than its start is an impossible ordering, and gets no duration.
- Where tries overlap, an attempt whose markers are reversed begins at its start, and one with no end
  ends there. Neither takes anything from the working time of another try.
- An attempt with no end is unsure until the next one begins. One with no start is unsure from when
  the attempt before it was over, or from when that began if it was still running at this one's end.
- "Missing markers" only looks at a stage's last attempt. Earlier ones show as retries.

### The chain
- A dependency with no end competes for the chain by its start.
- A tie on the chain goes to the later stage, and then to the first folder by name, or the first
  task by its labels' texts. Both are compared byte by byte.
- A stage's earlier attempts are on the chain, unless they were all over before a dependency's rerun
  was. Then the chain leaves them out and follows that rerun. Once it's over, an attempt that
  outlasted the dependency's first end counts here as a rerun does.
- The chain stops where no dependency left a marker, so its span may be shorter than the run's.
  It's called cut short if the plan gives its first task something to wait for, even in a subfolder
  that the run doesn't have.

### Why time is unknown
- Clocks aren't corrected. Along the chain, time that the markers disagree about counts as unknown.
- If a dependency's last attempt has no end, the wait to start after it is unknown, even if that
  attempt began before the first end. So is the wait for a stage that has no folder where the plan
  says that it could have one. Both show as "a dependency has no end".
- A wait for something that could be hidden shows as "a dependency has no end" too.
- If both a task's own markers and a dependency's could be hidden, its wait to start is "a dependency
  has no end", and its wait for a retry "a marker may be hidden". A marker of the chain's that's
  missing or out of order comes before either, and "a dependency has no start" comes last.
- "A dependency has no start" goes by when that rerun is unsure. One that only touches a wait, at
  either edge, leaves it as waiting.

### Links and unreadable folders
- A link in a folder's place is listed under "Not read", and may hide a task, even if it's also a
  marker or is left out as one. Its target isn't looked at, so a link to a file counts too.
- In a folder that won't give its entries' times, anything with a marker's name counts as a hidden
  marker. One that's left out, or dated outside the years 0 to 9999, doesn't count as hidden.

### Rounding and exit codes
- Where the chain's rounded totals wouldn't add up, those with the largest remainders go up and the
  rest go down. In a tie, working goes up before waiting, and waiting before unknown.
- The chart's rows begin at the run's first marker, which needn't be on a whole unit of `--round`.
- A run with links or wild markers exits with 0 if it has a marker and nothing is unreadable.
