# liftheap

Something in a lift controller is scribbling on memory, and all you have is a trace of its
allocations, writes and frees. liftheap replays that trace, finds the writes that went astray, and
tells you where in the source each misused block was allocated.

It does so in a checking heap of its own. Every block there has a **red zone** on both sides, which
is a margin that nothing may write to. A freed block is filled with a **poison** byte, and waits in
a **quarantine** before its memory is used again. Every write is looked up in a **shadow map**,
which says which bytes may be written.

## Check a trace
Build the program, and give it a trace on standard input or as a file, as in `check lift.trace`.

    stet release -o out/liftheap
    printf 'alloc 1 24 door.c:41\nwrite 1 20 8\nfree 1\nwrite 1 0 4\n' | out/liftheap check

That trace allocates 24 bytes at door.c:41, writes past their end, frees them, and writes to them
again. The report groups the faults by that **site**, which is where the block was allocated:

    Replayed 4 events: 1 allocation, 2 writes and 1 free.
    Heap 96 bytes, shadow map 6 bytes, red zones 32 bytes, quarantine 8,388,608 bytes.

    2 faults at 1 allocation site.

    door.c:41: 2 faults
      1 overrun
        line 2: wrote 8 bytes at offset 20, into the red zone of a block from door.c:41
          the block of 24 bytes was allocated on line 1
      1 stale write
        line 4: wrote 4 bytes at offset 0, into a quarantined block from door.c:41
          the block of 24 bytes was allocated on line 1 and freed on line 3

    What can escape: a write that leaps into another live block, or that arrives after its block's
    memory was reused, need not touch a red zone or a quarantined block. It's listed as "escaped" if
    the trace gives the id of the block that it was meant for. If the trace gives the other block's
    id, or the id itself was reused, it can't be seen. So a clean report doesn't rule these out.

Read [Limits](#limits) before you rely on a clean report.

### The kinds of fault
| Fault | What happened |
|-|-|
| overrun | A write to a live block didn't start before it, but went beyond its end. |
| underrun | A write to a live block started before it. |
| stale write | A write went through the pointer of a block that had been freed. |
| double free | A block was freed again. |
| stray write | A write that's logged by its address was near no block, so it has no site. |

Any of the first three is marked "escaped" if the shadow map allowed the write, because it landed
in another live block, and only its id gave it away. A write of no bytes is never a fault.

### Options
| Option | Default | What it does |
|-|-|-|
| `--red-zone BYTES` | 32 | Sets the least width of each red zone. It must be a multiple of 16. |
| `--quarantine SIZE` | 8M | Sets how much freed memory is held back. The oldest leaves first. |
| `--heap SIZE` | 4G | Sets how large the checking heap may grow. |
| `--examples N` | 3 | Sets how many faults of each kind are shown for each site. |
| `--addresses FIRST-LAST` | | Allows [writes that are logged by address](#writes-that-are-logged-by-address). |
| `--short-sites` | | Drops the folders from [the names of sites](#the-names-of-sites). |

### Exit codes
| Code | What it means |
|-|-|
| 0 | The whole trace was replayed, and it has no faults. |
| 1 | The whole trace was replayed, and it has faults. |
| 2 | An option was wrong, or the trace couldn't be checked to its end. |
| 3 | The output was lost. |
| 141 | The output's reader went away. |

If a line can't be replayed, the replay **stops** there. The faults before it are reported under the
heading "INCOMPLETE", the reason goes to standard error, and the exit code is 2.

Two kinds of trace get 2 and no report. One is empty, or has only blank lines and comments. The
other is in a file that's overwritten, cut or added to while it's being read. Then `check` says "the
trace changed while it was being checked; check a copy", whatever else stopped the replay. That goes
for a file of any size, named or on standard input. A file that's only renamed, renamed over or
removed is checked as it was opened.

### Try it on a made-up trace
`generate` prints a trace with planted bugs. Each bug's line ends with `# planted KIND SITE`.

    out/liftheap generate --events 10000000 --bugs 600 --seed 1 > /tmp/lift.trace
    out/liftheap check /tmp/lift.trace --red-zone 64 --quarantine 1M --examples 1

## Write a trace
There's one event on each line. Numbers are decimal, or hexadecimal after `0x`, and a word that
starts with `#` begins a comment.

| Event | Meaning |
|-|-|
| `alloc ID SIZE SITE` | Allocates a block. ID is any 64-bit number that isn't in use, and SITE is one word. |
| `write ID OFFSET LENGTH` | Writes through that block's pointer. OFFSET may be negative. |
| `store ADDRESS LENGTH` | Writes at an address. It needs `--addresses`. |
| `free ID` | Frees the block. |

An id always means the latest block that had it. Serial numbers make better ids than addresses,
since they're never used again.

Until a block has had id 0, `free 0` is C's `free(NULL)`: it counts as an event and a free, and does
nothing else. From then on, 0 is an ordinary id. **Leave failed allocations out of the trace,**
since every `alloc` is taken to have made a block, even with id 0.

The replay stops at a line that can't be read, a write through an unknown id, a free of any unknown
id but 0, an allocation whose id is live, or one that the heap has no room for. It also stops at a
last line that has no newline (LF), since a crash can cut `free 12` to `free 1`. That holds for any
bytes after the last LF, even just spaces, a CR or a comment.

### Writes that are logged by address
If the tracer sees a write's address and not its block, log it as a `store`, and give the first and
last address of the controller's heap. Each ID is then its block's address. **Leave the allocator's
own stores out of the trace,** or its work on headers and free lists will be reported as faults.

    printf 'alloc 0x1008 24 door.c:41\nstore 0x1020 4\nstore 0x1800 4\nstore 0x7ff0 8\n' |
      out/liftheap check --addresses 0x1000-0x1fff

The middle of that report is:

    Addresses 0x1000 to 0x1fff, with 1 store outside them.

    1 fault at 1 allocation site, and 1 stray write.

    door.c:41: 1 fault
      1 overrun
        line 2: wrote 4 bytes at offset 24, into the red zone of a block from door.c:41
          the block of 24 bytes was allocated on line 1

    Near no block: 1 fault
      1 stray write
        line 3: wrote 4 bytes at 0x1800

A block covers SIZE addresses from its ID, or one if its size is 0. One that isn't inside the range,
or that overlaps a live block, stops the replay. A freed block is remembered until a new one
overlaps any of it, and then stores forget all of it. `write` and `free` still go by id. Addresses
never wrap round.

Every store counts as a write. One that has bytes, but none in the range, is counted as outside.
One with a byte in the range belongs to the live or remembered block that covers its first byte, or
else to the nearest within `--red-zone` of that byte, or of two the lower. Failing that, it belongs
to the lowest that's within `--red-zone` of any of its bytes. It's replayed as a `write` through its
block. If it has none, or starts more than 2^63 bytes before it, it's a stray write, and changes no
bytes.

### The names of sites
A report shows each site's whole name. If a byte in it isn't printable UTF-8, it's spelled out, as
in `t<byte fc>r.c:9`.

`check --short-sites` drops the folders from each name, in its heading and in the examples, so
`firmware/lift3/src/doors/door.c:41` is shown as `door.c:41`. A folder ends with `/` or `\`, even if
it's empty, `.` or `..`. A name that ends with `/` or `\` is shown whole. What's shown is always the
end of the name in the trace, and nothing else in the report changes, nor does the exit code.

A short name never points at another site. If the trace allocates at both `lift/motor/ramp.c:7` and
`lift/cabin/ramp.c:7`, each keeps the folders that tell it apart, as `motor/ramp.c:7` or
`cabin/ramp.c:7`, even if the report names only one. An allocation that stops the replay, or comes
after a stop, doesn't count.

## Limits
### Faults that can be missed, or blamed on the wrong site
- **A write can escape.** One that leaps into another live block, or arrives after its block's
  memory was reused, may get past the shadow map. It's still listed if the trace gives the id that
  it was meant for. If the trace gives the other block's id, or the id was reused, it can't be seen.
  Every report says so.
- **A reused id can blame the wrong site.** After `alloc 0x1000 64 a.c:1`, `free 0x1000` and
  `alloc 0x1000 8 b.c:2`, a stale `write 0x1000 32 4` that was meant for the first block is reported
  as an overrun at b.c:2. The trace can't settle which was meant, and the report doesn't warn of it.
- **A stop hides every later fault.** A free of an address inside a block stops the replay, since
  that's an unknown id. So does an allocation that no heap could hold, though its message says to
  raise `--heap`.
- **A trace that's cut just after an LF passes for a whole one,** since nothing marks a trace's end.

### What stores can hide
- A store that lies wholly inside a live block passes, whichever block it was meant for. So a leap
  into another block, or a late store after the address has been reused, can't be seen.
- A loop that runs off a block into an adjoining live one isn't seen. One that runs into an
  adjoining freed block blames only that block, with stale writes. In both cases, the overrun itself
  is reported only if a single store has bytes in both blocks.
- The block that's blamed for a faulty store is a guess from its address. An overrun that starts
  nearer to the next block is reported as that block's underrun.
- Reusing a little of a freed block loses its site for later stores. After `alloc 0x1000 256 a.c:1`,
  `free 0x1000` and `alloc 0x1000 8 b.c:2`, `store 0x1010 4` is an overrun at b.c:2, and
  `store 0x1080 4` is a stray write. The report never names a.c:1.
- A store with no byte in the range isn't checked, even if it's next to a block.
- Where a fault landed, such as "into the red zone", is its place in the checking heap, whose blocks
  don't lie as the controller's do.

### Changes to a trace's file that can't be noticed
A change during a check is noticed by the file's size and modification time, so `touch` counts as
one, and these are missed:
- A change may leave both as they were. That can happen if the time is put back, as by `cp -p` from
  a file of the same size and time; if it comes within a tick of the disk's clock after the last
  change (a few milliseconds, or 2 s on FAT); if it's written through a memory mapping, or by one
  write that began before the check; or if a network disk is slow to show it.
- A file that comes through a pipe, as in `cat trace | liftheap check`, isn't watched.
- On a system with no /dev/stdin, nor is a file on standard input that was partly read already, or
  that's open for writing too.

### Time and memory
On four cores, the thirty million events of `generate --events 30000000 --bugs 1800` take:

| Input | Time | Memory |
|-|-|-|
| A file, with serial ids | 0.37 s | 68 MB |
| A file, with addresses that are used again | 0.34 s | 27 MB |
| A pipe, with serial ids | 1.5 s | 62 MB |

The heap is 12.5 MB of that. The shadow map is always a sixteenth of the heap, here 0.8 MB.

- A pipe, or a file under a megabyte, is checked on one core. `STET_CORES` limits the cores.
- To trace a late write, each freed block is remembered. That takes about 7 bytes if its id is
  serial, and otherwise about 65 until the id is used again.
- One skipped serial id costs as much memory as ids that aren't serial. With one skipped near its
  start, the first file above takes about 390 MB.
- With `--addresses`, ten million events that are mostly stores, among 100,000 live blocks, take 3
  to 4 s and about 40 MB, in any order of addresses and for any range. Remembered blocks add to
  both. With 2.5 million of them, all over the 64 bits, it takes 10 s and 360 MB.
- Time also grows with the bytes that are written, poisoned and reused, so large blocks are slower.
  Allocating and freeing 64K five million times takes about half a minute.
- Ids are hashed differently on each run, so no choice of ids is always slow. But if two very busy
  ids happen to collide, which is rare, that run can take many times longer.

## What is proved
The compiler proves the rules below. The steps that join them are only tested, as the next section
lists, so **it isn't proved that exit code 0 means a clean trace, or that the printed report is
right.**

**The heap** keeps these rules on any number of cores (src/heap.stet and src/replay.stet). A slot is
the room for one block and its red zones.
- Live and quarantined blocks never overlap, and each has its own red zone on both sides.
- A new block never takes the slot of a block that's live or in quarantine at that line.
- Live blocks are writable, and red zones and freed blocks aren't. A write is made only if the
  shadow map allows all its bytes. One that stays inside its live block is allowed, and touches no
  red zone and no other block.
- The slots that are in quarantine add up to no more than its budget. They leave oldest first, and
  only when they no longer fit. A freed block goes in unless it's larger than the whole budget.

**Faults** are found by these rules, for a pipe or a file under a megabyte (`Checker.add` in
src/checker.stet, against the plain, line-by-line rules in src/meaning.stet).
- A write is a fault exactly when it has some bytes and isn't inside the live block that its id
  means. A free is a fault exactly when that block has been freed. So a clean trace has no faults.
- Each fault is counted once, under its kind and under the site that allocated that block, with the
  block's size and lines.
- A store with a byte in `--addresses` is a fault exactly when it isn't wholly inside one live
  block's SIZE bytes. Any other store is no fault.
- A faulty store is counted once, either as a stray write or as a `write` of the same address and
  length.
- The replay stops, with the right reason, at an id that was never allocated or is allocated while
  it's live, but `free(NULL)` is never a stop or a fault. It also stops at a last line that has no
  LF. No fault after a stop is counted.
- The heap has a live slot of the right size for every live block, and freed blocks and red zones
  are all poison.

**The map of addresses,** taken by itself, keeps these rules (src/addresses.stet).
- Its blocks never overlap. It keeps every live one, and forgets a freed one just when a new one
  overlaps it.
- It gives a store to the nearest block within a red zone of its first byte, or of two the lower, or
  else to the lowest within a red zone of any of its bytes. It calls the store stray just when
  there's no such block, or the store starts more than 2^63 bytes before it.
- It refuses a block just for a live id, the range, an overlap or a size over 64G, in that order,
  and names the lowest live block that's overlapped.

**The exit code** is 0 exactly when the replay's result has at least one event, no fault, no stray
write and no stop, and no output was lost. That holds with any options and on any number of cores
(`check` in src/main.stet).

**A short name** is the end of its site's name (`Sites.shorten` in src/sites.stet). Shortening can
edit only the list of names, so it changes no fault and no count.

The proofs don't rule out running out of memory, or a panic, except for two checks on a pipe or a
small file: that the shadow map allows a clean write, and that only a live slot is freed. One rule
is also checked on every run: a slot must still be all poison, with its red zones, when it's reused.

## What is only tested
Tests, and no proof, show that:
- Every line is read, with the right event, numbers and site, and the right lines are refused for
  the right reasons. That includes leaving out a last line that has no LF, and refusing a file that
  changes.
- The options, such as `--red-zone`, `--quarantine` and `--addresses`, reach the replay.
- A file of a megabyte or more gets the same answer as a pipe, even with `STET_CORES=1`. It goes
  through the same proved stages, but it isn't proved that each gets every piece once, in order.
- A trace that fits is replayed to its end. The proofs allow a full heap at any allocation.
- The right slot is reused among those that have left the quarantine, and the heap is only full when
  there's none.
- A fault says where its write landed, and so whether it's marked "escaped".
- The replay follows the map of addresses, and so blames the right block and site for a store, or
  calls it stray. The report is the same when a store is replaced by its `write`.
- The faults, the sites' names, and any stop or failed read reach the report and the exit code.
- The report's counts of events, and of stores outside the range, are right.
- The report is put in the right order and words, and the exit codes other than 0 are right.
- `--short-sites` drops just the right folders, and no short name is another replayed site's.
- A generated trace has just the bugs that are marked in it.

The speed is only measured.

The tests compare the heap, slot by slot, with one that takes a line at a time. They compare whole
reports, on generated and odd traces with and without stores, with those of a plain checker that has
its own parser and wording (src/plain.tests). Short traces are cut at every byte, and must have just
the faults of their whole lines. A small file is changed before each step of its check on a
simulated disk.

The scripts in test/ run the built program. It must find exactly the 6,000 bugs in ten million
events, at the right lines and sites, from a pipe and on one, two or six cores, and none in a clean
trace. It must also find the lines and kinds of the 3,960 bugs in ten million events that are mostly
stores, and give one report for a million of those from a pipe and on any of those cores. Small and
large files are changed while it reads them.

## Find your way in the code
Run `stet prove --thorough` for the proofs, and `stet test --thorough --scripts` for the tests.
NOTES.md has the rules that a change must keep.

The checking heap is one byte array, which grows up to `--heap` and is cut into slots by size class.
A trace goes through four stages, a piece at a time. Any core can do the first, and the others keep
to a core each (src/pipeline.stet).

| Stage | Its job |
|-|-|
| src/scanner.stet | Parses lines, mostly by shapes that it has learned, and sorts the events by kind. |
| src/ledger.stet | Finds the block that each id means, and singles out the events that may be faults. With `--addresses`, src/locator.stet first turns stores into writes. |
| src/replay.stet | Places and quarantines blocks, and looks up every write in the shadow map. |
| src/arena.stet | Writes, poisons and checks the heap's bytes. |

What was replayed is gathered in src/counts.stet (the events), src/tally.stet (the faults) and
src/sites.stet (the names), and src/report.stet puts it into words. The lemmas are in src/proofs/.
The tests of the whole command are in src/main.tests, and by subject in src/command/.
