# Notes

## Open questions
- **Whose site is "the right site" when a write through one block lands on another?** A write
  through block A may leap into B's red zone, or into B while B is quarantined. We blame A's site,
  since A is the block that was overrun, and name B's site as where the write landed.
- **Should a write that escapes the shadow map be kept quiet?** The trace names the block that each
  write went through, so most escapes can still be recognised. We list those as faults, marked
  "escaped". What can't be seen at all is a write that the trace logs under the other block's id.

## Rules that must always hold
1. Live and quarantined blocks never overlap, and each has a full red zone on both sides.
2. Every write that touches a red zone or a quarantined block is reported.
3. A fault is reported against the site that allocated the block that was misused.
4. A clean trace raises nothing.
5. A freed block is poisoned, and isn't reused while it's in quarantine. The quarantine never
   exceeds its budget.
6. The report never passes for more than it is: it says which writes can escape, and says so if the
   replay stopped early.
7. A generated trace has just the bugs that are marked in it.
