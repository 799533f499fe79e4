# Notes

## Open questions
SPEC.md is a short brief, so these were decided without the owner.

- **Is an end that's older than its start a wrong clock, or a rerun that died?** File times can't
  tell. It's reported as an impossible ordering, and gets no duration.
- **Should differing clocks be corrected?** They aren't, since a file doesn't say which machine
  wrote it. Along the chain, time that the markers disagree about counts as unknown.
- **How does a retry show?** As a further file that matches a stage's start or end. A retry that
  overwrote both markers leaves no trace, and its earlier attempts look like waiting.

## Rules that must always hold
1. No stage is given a negative duration.
2. No stage is given an invented end: each start and end is the time of a file, and no marker is
   dropped or used twice.
3. Every link in the reported chain is a dependency that I declared.
4. Working, waiting and unknown time along the chain add up exactly to its span.
5. Time is only called working if a stage's own start and end enclose it.
6. The survey never changes the run's files.
