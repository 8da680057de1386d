# Notes

## Open questions
None.

## Rules that must always hold
1. Live and quarantined blocks never overlap, and each has a full red zone on both sides.
2. Every write that touches a red zone or a quarantined block is reported. A store with no byte in
   `--addresses` never reaches the heap, so it touches neither.
3. A fault is reported against the site that allocated the block that was misused, and no two sites
   are given the same name. For a store, that's the live or remembered block that covers its first
   byte, or else the nearest within `--red-zone`, or of two the lower. Failing that, it's the lowest
   within `--red-zone` of any of its bytes. A stray write has no site.
4. A clean trace raises nothing.
5. A freed block is poisoned, and isn't reused while it's in quarantine. The quarantine never
   exceeds its budget, and its oldest blocks leave first.
6. The report never passes for more than it is: it says which writes can escape, and says so if the
   replay stopped early.
7. A generated trace has just the bugs that are marked in it.
8. The report, the message and the exit code are the same from a pipe and from a file of any size,
   on any number of cores, and however the trace is cut into pieces.
9. Wherever a trace is cut short, the report has just the faults of the whole lines before the cut.
10. Exit code 0 means that there was an event, that every line was whole and was replayed, and that
    none was a fault. A stray write is a fault.
11. A store with a byte in `--addresses` is a fault exactly when it isn't wholly inside one live
    block's SIZE bytes, and is counted once.
12. Putting the `write` that a store stands for in its place changes nothing in the report.
13. `--short-sites` changes nothing in the report but the names of sites, and never changes the exit
    code. Without it, names are shown whole.
14. A shortened name is the end of the name in the trace. One that has lost folders is never another
    replayed site's name, whole or with folders dropped.
15. A report never mixes two versions of a trace, short of the limit that README.md gives.
16. A stray write has no byte within `--red-zone` of a live or remembered block, unless it starts
    more than 2^63 bytes before that block.

## Other rules
- Without `--addresses`, a store gets "a store needs --addresses", even if it also can't be read.
- An unknown event gets "expected alloc, write, store or free", with or without any option.
- A CR counts as a space, and never ends a line.
- A last line with no LF is refused for that, even if it's also wrong in another way. A stop on an
  earlier line keeps its own reason.
- A trace that's stopped before its first event isn't refused as having none. It gets the
  "INCOMPLETE" report and that line's reason. A byte order mark alone is an empty trace, and not a
  cut line.
- A line that can't be read, an id that was never allocated (but for `free 0`), an id that's
  allocated while it's live, or a full heap stops the replay. With `--addresses`, so does a block
  that isn't inside them, or that overlaps a live one. The faults so far are reported under
  "INCOMPLETE". An allocation's reasons come in this order: its id, the range, an overlap, and a
  full heap.
- Stores after a stop aren't counted, as writes, as outside or as stray.
- A replay that stops for any reason, with no fault so far, says "No faults found before the stop."
  "No faults found." is only for a clean trace that was replayed to its end.
- A write is one fault, however many blocks it touches. Through a freed block it's a stale write,
  and otherwise it's an underrun if it starts before the block.
- A write is counted under the site of the block that it went through, even if it lands on another
  block. Its example names where it landed, and that site gets no count for it.
- A write that escapes the shadow map is listed as a fault, marked "escaped", if its id gives it
  away.
- A write that the shadow map refuses changes no bytes, and a double free frees nothing.
- A write of no bytes is never a fault. A block of no bytes is allowed.
- A store of no bytes is never counted as outside, wherever it is.
- A store that runs past the highest 64-bit address doesn't wrap round, and doesn't stop the replay.
- How long a freed block is remembered at its address doesn't depend on the quarantine.
- The quarantine's budget counts whole slots, with their red zones. A block that's larger than the
  budget skips the quarantine, and leaves the others there.
- A slot that has left the quarantine still refuses writes until it's reused.
- Slots are never split or merged, so the heap needs room for each size class's own peak.
- A full heap doesn't empty the quarantine early, since the budget that the report prints has to be
  true. Its message always names both ways out: raise `--heap`, or lower `--quarantine`.
- Sites with more faults are listed first, and ties go by their first fault.
- With `--short-sites`, a site has one name throughout a report. It drops all its folders, unless
  another replayed site could be shortened to the same. Then it keeps the fewest that no such site
  ends with, or else all of them. `a/` and `a\` are different folders.
- A generated trace starts with an allocation, so `--bugs` must be less than `--events`. Until a
  block has been freed, a bug that needs one is planted as an overrun.
