# Reviews

## 2027-01-09, second look: runs with a known schedule

**One bug found.** It needs an attempt with no start, and a rerun of something that it waits for.

Tried, with the built program on real files:
- 3,000 runs built from a known schedule with reruns, in three layouts. The chart's peaks and the
  stragglers were right, and nothing was called impossible or unknown. Then each again with one start
  deleted, which found the bug.
- 2,500 patterns with labels, against regular expressions, on names with multi-byte characters and
  bad UTF-8. All agreed. 12,000 damaged plans, none of which panicked.
- The run named through a link, by `..` and by odd names. The report piped back in as a plan, and an
  output that can't be written. Times up to the 64-bit limits, and a task 300 folders deep.
- 3,000 retries interleaved with reruns among 20,000 tasks, 40,000 early starts, and `--top` and
  `--rows` of a million, each under 1 s. 40 stages that each wait for all those before, with 240,000
  markers in one folder, took 3 s.

Unless it says otherwise, fit is `in s*` with `start try-*/started` and `end try-*/done`, and merge is
`in .` with `start m.start`, `end m.done*` and `after fit`. Every run below exits with 0.

### Bug: an attempt with no start is accused of starting during a rerun

**Input.** s1/try-1 runs 08:00–09:00, and s1/try-2 runs 15:30–17:00. m.done is at 16:00, and there's no
m.start.

**Right answer.** "Impossible orderings: none". By NOTES.md, a stage waits for its dependency's first
end, "and for any rerun that's under way when it starts". merge could have started at any time from
09:00 to 15:30, and the report itself has it as unsure for all that time. With m.start at 09:05, the
program lists nothing. Neither README.md nor NOTES.md says that an end stands in for a missing start.

**What it did.** It reports a clock fault in a run that one true clock produced:

    Impossible orderings: 1
      stage  task     by  what
      merge  .     01:00  is ahead of fit (s1), which it waits for

Deleting one start gave such a row in 195 of the 3,000 runs, which had many reruns. Also:
- **No file need be lost.** Keep fit as above. merge runs 09:05–16:00 and leaves m.done1, and then
  17:05–18:00, which overwrites m.start and leaves m.done2. The same row appears, and the chain calls
  16:00–17:00 "markers out of order". merge isn't under "Missing markers", so nothing hints at the cause.
- **Nor overwritten.** Give merge tries of its own, of 09:05–16:00 and 10:00–10:30. The same row appears,
  though both began hours before the rerun.
- **The chain makes the same guess, and doesn't say so.** s1's tries run 08:00–09:00 and 15:30–15:50,
  s2 runs 08:00–12:00, and merge runs 12:00–16:00. The chain is s2 and merge, all working. Delete
  m.start, and it blames s1, with 06:30 of "waiting (for a retry)" and only 00:10 unknown. No marker
  shows that merge waited for that rerun.

### More gaps that could mislead, for the owner to decide

Worst first. These follow from what README.md or NOTES.md says, and the review below doesn't list them.

1. **A label that's split wrongly drops a dependency, with no warning.** call is
   `in call/{sample}_{chr}`, and join is `in join/{sample}`, `after call`. call/s1_chr1 runs
   08:00–09:00, call/s1_chrUn_1 runs 08:00–15:00, and join/s1 runs 15:00–16:00. join gets 06:00 of
   "waiting (to start)", and the task that held it up is off the chain, as `sample=s1_chrUn,chr=1`.
   README.md names the misreading, but not this result.
2. **A rerun with no start leaves the wait as waiting.** s1/try-1 runs 08:00–09:00, s1/try-2 has only its
   end, at 15:01, and merge runs 15:00–16:00. merge gets 06:00 of "waiting (to start)". With try-2's
   start at 09:05, 05:55 of that is fit working. The missing start is listed. I'd call the wait unknown.
3. **A link as an end counts by its own time.** s1/try-1 starts at 08:00, and its `done` is a link made
   then, to a file written at 15:00. merge runs 15:00–16:00. fit's 7 hours become merge's "waiting (to
   start)", and the link isn't listed anywhere.
4. **A rerun that overwrote both markers looks like a clock fault.** merge runs 15:00–16:00, and s1's
   only markers are then rewritten at 17:00 and 18:00. merge is listed as ahead by 03:00, and the
   chain is that rerun alone. NOTES.md says only that the earlier attempts look like waiting.
5. **Pairing by time can turn instant attempts into hours of work.** fit has `start start*` and
   `end done*`. start1 is at 08:00, and start2 and done are both at 14:00. That's 06:00 of working, and
   a last attempt with no end. With done 1 ms later, the 06:00 are unknown and the task finished. Files
   made one after the other often tie. Likewise, two attempts at 08:00 and 12:00 that each end 1 s
   before they start become 03:59:59 of working, and neither is listed as impossible.
6. **One stage's markers can name tasks of another.** Both are `in logs`, align with `{s}.start` and
   `{s}.done`, and call with `{s}.call.start` and `{s}.call.done`. With one sample, whose align takes
   1 hour and call 7, the run has 2 tasks and align's longest is 07:00.
7. **Half of the markers wild.** s1 and s2 have their four markers dated 1970, s3 runs 08:00–09:00, and
   merge runs 15:00–16:00. The report is of a run in 1970, and lists the four true markers as left out.

## 2027-01-09, after `--round` and hidden markers

**No bug found,** apart from gaps that README.md or NOTES.md already name. Those are listed below.

Tried, with the built program on real files:
- 3,000 random runs with labels, tries, links, and missing, reversed and wild markers, each to the
  millisecond, second and minute. `--round` changed only the figures and the chart, the totals added
  up, and no task with a link among its tries was called waiting.
- Folders with modes 000, 111 and 444, at the top, in a task's place and in a try's.
- Names with wildcards, braces, backslashes, control characters and bad UTF-8. Times before 1970.
- Bad and huge arguments. Plans with CRLF, a BOM or tabs, and from a pipe or a link.
- 1,500 surveys while folders and markers were being swapped for links and files. None panicked.
- 60,000 attempts in one task, and 60,000 links, took under 1 s each. 1,000 stages with 100,000 markers
  took 15 s.

### Known gaps that could mislead, for the owner to decide

Worst first. Unless it says otherwise, fit is `in s*` with `start try-*/started` and `end try-*/done`,
and merge is `in .`, `after fit`, and runs 15:00–16:00.

1. **A folder that can be listed but not entered.** s1/try-1 runs 08:00–09:00, and s1/try-2 runs
   09:05–15:00 and has mode 444. merge gets 06:00 of "waiting (to start)", 75% of the chain. With mode
   000 or 111, the same 06:00 are unknown. All three exit with 1. This is NOTES.md's second open
   question, but its rule 11 and README.md's "Links" both read as ruling it out. I'd call it unknown.
2. **Tries that overlap.** With no merge, s1's tries run 08:00–16:00, 09:00–10:00 and 14:00–15:00.
   The report calls 10:00–14:00 "waiting (for a retry)", and idle with no unsure task, though try-1
   was running. It counts 4 attempts, and says that the last has no start. Even one second of overlap,
   as two clocks can give, is costly: tries of 08:00–09:00:01 and 09:00–15:00 become 07:00 of idle and
   unknown time, and nothing is listed under "Impossible orderings".
3. **A rerun that overwrote its start and left no new end.** fit has `start start` and `end done`. s2
   runs 08:00–09:30, and s1 has its old end at 09:00 and its new start at 12:00. merge gets 05:30 of
   "waiting (to start)" from 09:30, though s1 began in that time. s1 is listed as ending before it
   starts. A dependency that has no end at all makes such a wait unknown.
4. **A hidden rerun during a wait for a retry.** s1/try-1 runs 08:00–09:00, and s1/try-2 is a link.
   merge runs 09:00–10:00 and again 15:00–16:00. The 05:00 between are "waiting (for a retry)", though
   the link could hide a rerun of fit that merge waited for. Only a wait to start is put in doubt.
5. **Hidden time looks surely idle.** In the ticket's run E, but with try-2 unreadable, the chain
   calls 09:00–15:00 unknown, while "Idle stretches" lists the same 06:00 with 0 unsure tasks.
6. **Work that left no usable marker is called waiting.** Take the run in 1, with try-2 readable but
   both of its markers dated 1970. merge gets 06:00 of waiting, and the two markers are listed. Where
   markers name the tasks and s2 left none, the same happens with no warning at all.
7. **Rounded totals that aren't the nearest** (NOTES.md's first open question). fit runs
   08:00:00–08:05:20 and merge 08:10:40–08:15:45. To the minute, 10:25 of working prints as 00:11,
   over two rows of 00:05. It isn't rare: 12% of the rounded random reports had such a total.
