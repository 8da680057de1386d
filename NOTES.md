# Notes

## Rules that must always hold
1. Live and quarantined blocks never overlap, and each has a full red zone on both sides.
2. A freed block is poisoned, and isn't reused while it's in quarantine. The quarantine never
   exceeds its budget, and its oldest blocks leave first.
3. Every write that touches a red zone or a quarantined block is reported, and a clean trace raises
   nothing. A store with a byte in `--addresses` is a fault exactly when it isn't wholly inside one
   live block's SIZE bytes, and any other store never reaches the heap. A faulty write or store is
   one fault, however many blocks it touches.
4. A fault is counted under the site that allocated the block that was misused. If it lands on
   another block, its example says so, and that block's site gets no count for it.
5. A store belongs to the live or remembered block that covers its first byte, or else to the
   nearest within `--red-zone` of that byte, or of two the lower. Failing that, it belongs to the
   lowest within `--red-zone` of any of its bytes. Putting the `write` that it stands for in its
   place changes nothing in the report. It's a stray write, which has no site, only if it has no
   such block or starts more than 2^63 bytes before it.
6. A site has one name throughout a report, and no two sites have the same. `--short-sites` changes
   nothing but those names, not even the exit code. It leaves the end of the name in the trace, with
   the fewest folders that no other replayed site's name could be cut down to, or else with all of
   them. So a name that has lost folders is never another replayed site's, whole or with folders
   dropped. `a/` and `a\` are different folders.
7. A report never passes for more than it is, and always says which writes can escape.
   - Exit code 0 and "No faults found." mean that there was an event, that every line was whole and
     was replayed, and that none was a fault. A stray write is a fault.
   - Wherever a trace is cut short, and whatever else stops the replay, the report is headed
     "INCOMPLETE". It has just the faults and counts of the whole lines before the stop, stores
     included. With no fault so far, it says "No faults found before the stop."
   - The earliest line that can't be replayed gives the reason, even if no event came before it.
     The line's reasons come in this order: it has no LF; it can't be read; its id was never
     allocated (but for `free 0`), or is allocated while it's live; its block isn't inside
     `--addresses`; its block overlaps a live one there; the heap is full.
8. The report, the message and the exit code are the same from a pipe and from a file of any size,
   on any number of cores, and however the trace is cut into pieces.
9. A report never mixes two versions of a trace, short of the limits that README.md gives.
10. A generated trace has just the bugs that are marked in it.

## Other rules
Reading a trace:
- A CR counts as a space, and never ends a line.
- A byte order mark alone is an empty trace, and not a cut line.
- An unknown event gets "expected alloc, write, store or free".
- Without `--addresses`, a store gets "a store needs --addresses", even if it also can't be read.

Faults:
- A block of no bytes is allowed.
- A write that the shadow map refuses changes no bytes, and a double free frees nothing.
- Sites with more faults are listed first, and ties go by their first fault.

Stores:
- A store of no bytes is never counted as outside, wherever it is.
- A store that runs past the highest 64-bit address doesn't stop the replay.
- How long a freed block is remembered at its address doesn't depend on the quarantine.

The heap:
- The quarantine's budget counts whole slots, with their red zones. A block that's larger than the
  budget skips the quarantine, and leaves the others there.
- A slot that has left the quarantine still refuses writes until it's reused.
- Slots are never split or merged, so the heap needs room for each size class's own peak.
- A full heap doesn't empty the quarantine early, since the budget that the report prints has to be
  true. Its message always names both ways out: raise `--heap`, or lower `--quarantine`.

The generator:
- A generated trace starts with an allocation, so `--bugs` must be less than `--events`. Until a
  block has been freed, a bug that needs one is planted as an overrun.
