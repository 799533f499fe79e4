# Reviews

## 2027-01-09, after `--round` and hidden markers

**No bug found,** apart from gaps that README.md or NOTES.md already name. Those are listed below.

Tried, with the built program on real files:
- 3,000 random runs with labels, tries, links, and missing, reversed and wild markers, each to the
  millisecond, second and minute. `--round` changed only the figures and the chart, the totals added
  up, and no task with a link among its tries was called waiting.
- Folders with modes 000, 111 and 444, at the top, in a task's place and in a try's.
- Names with wildcards, braces, backslashes, control characters and bad UTF-8. Times before 1970.
- Bad and huge arguments. Plans with CRLF, a BOM or tabs, and from a pipe or a link.
- 1,500 surveys while folders and markers were being swapped for links and files. None panicked.
- 60,000 attempts in one task, and 60,000 links, took under 1 s each. 1,000 stages with 100,000 markers
  took 15 s.

### Known gaps that could mislead, for the owner to decide

Worst first. Unless it says otherwise, fit is `in s*` with `start try-*/started` and `end try-*/done`,
and merge is `in .`, `after fit`, and runs 15:00–16:00.

1. **A folder that can be listed but not entered.** s1/try-1 runs 08:00–09:00, and s1/try-2 runs
   09:05–15:00 and has mode 444. merge gets 06:00 of "waiting (to start)", 75% of the chain. With mode
   000 or 111, the same 06:00 are unknown. All three exit with 1. This is NOTES.md's second open
   question, but its rule 11 and README.md's "Links" both read as ruling it out. I'd call it unknown.
2. **Tries that overlap.** With no merge, s1's tries run 08:00–16:00, 09:00–10:00 and 14:00–15:00.
   The report calls 10:00–14:00 "waiting (for a retry)", and idle with no unsure task, though try-1
   was running. It counts 4 attempts, and says that the last has no start. Even one second of overlap,
   as two clocks can give, is costly: tries of 08:00–09:00:01 and 09:00–15:00 become 07:00 of idle and
   unknown time, and nothing is listed under "Impossible orderings".
3. **A rerun that overwrote its start and left no new end.** fit has `start start` and `end done`. s2
   runs 08:00–09:30, and s1 has its old end at 09:00 and its new start at 12:00. merge gets 05:30 of
   "waiting (to start)" from 09:30, though s1 began in that time. s1 is listed as ending before it
   starts. A dependency that has no end at all makes such a wait unknown.
4. **A hidden rerun during a wait for a retry.** s1/try-1 runs 08:00–09:00, and s1/try-2 is a link.
   merge runs 09:00–10:00 and again 15:00–16:00. The 05:00 between are "waiting (for a retry)", though
   the link could hide a rerun of fit that merge waited for. Only a wait to start is put in doubt.
5. **Hidden time looks surely idle.** In the ticket's run E, but with try-2 unreadable, the chain
   calls 09:00–15:00 unknown, while "Idle stretches" lists the same 06:00 with 0 unsure tasks.
6. **Work that left no usable marker is called waiting.** Take the run in 1, with try-2 readable but
   both of its markers dated 1970. merge gets 06:00 of waiting, and the two markers are listed. Where
   markers name the tasks and s2 left none, the same happens with no warning at all.
7. **Rounded totals that aren't the nearest** (NOTES.md's first open question). fit runs
   08:00:00–08:05:20 and merge 08:10:40–08:15:45. To the minute, 10:25 of working prints as 00:11,
   over two rows of 00:05. It isn't rare: 12% of the rounded random reports had such a total.
