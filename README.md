# liftheap

Replays a lift controller's memory trace in a checking heap, and traces overruns and stale writes
back to where the block was allocated. It also generates traces with planted bugs.

Build it with `stet release -o out/liftheap`, and then:

    printf 'alloc 1 24 door.c:41\nwrite 1 20 8\nfree 1\nwrite 1 0 4\n' | out/liftheap check

The heart of the report is:

    door.c:41: 2 faults
      1 overrun
        line 2: wrote 8 bytes at offset 20, into the red zone of a block from door.c:41
          the block of 24 bytes was allocated on line 1
      1 stale write
        line 4: wrote 4 bytes at offset 0, into a quarantined block from door.c:41
          the block of 24 bytes was allocated on line 1 and freed on line 3

For a larger trace, in which each bug's line ends with `# planted KIND SITE`:

    out/liftheap generate --events 10000000 --bugs 600 --seed 1 > /tmp/lift.trace
    out/liftheap check /tmp/lift.trace --red-zone 64 --quarantine 1M --examples 1

`check` exits with 0 for a clean trace, 1 for faults, 2 for a bad option or a trace that it couldn't
finish, 3 if its output was lost, and 141 if its reader went away. A trace that's empty, or has only
blank lines and comments, is refused with 2 and no report. `check --help` lists the options.

## The trace
There's one event on each line. Numbers are decimal, or hexadecimal after `0x`, and a word that
starts with `#` begins a comment.

| Event | Meaning |
|-|-|
| `alloc ID SIZE SITE` | ID is any 64-bit number that isn't in use. SITE is one word, such as `door.c:41`. |
| `write ID OFFSET LENGTH` | A write through that block's pointer. OFFSET may be negative. |
| `store ADDRESS LENGTH` | A write by its address. It needs `--addresses` (see below). |
| `free ID` | Frees the block. A second free is reported as a fault. |

Until a block has had id 0, `free 0` is C's `free(NULL)`: it counts as an event and a free, and does
nothing else. From then on, 0 is an ordinary id. A write through any unknown id, or a free of any
other, stops the replay. **Leave failed allocations out of the trace,** since every `alloc` is taken
to have made a block, even with id 0.

A line counts only once its LF has come, since a crash can cut `free 12` to `free 1`. If any bytes
follow the last LF, even just spaces, a CR or a comment, that line isn't replayed. The faults before
it are reported under "INCOMPLETE", and the exit code is 2. **A cut that falls just after an LF
can't be seen,** so such a trace passes for a whole one.

If the trace's file is overwritten, cut or added to while it's being read, there's no report.
`check` says "the trace changed while it was being checked; check a copy", and exits with 2,
whatever else stopped the replay. That goes for a file of any size, named or on standard input. One
that's only renamed, renamed over or removed is checked as it was opened. A change is noticed by the
file's size and modification time, so `touch` counts as one, and **these can't be noticed:**
- A change that leaves both as they were. That can happen if the time is put back, as by `cp -p`
  from a file of the same size and time; if it comes within a tick of the disk's clock after the
  last change (a few milliseconds, or 2 s on FAT); if it's written through a memory mapping, or by
  one write that began before the check; or if a network disk is slow to show it.
- A change to a file that comes through a pipe, as in `cat trace | liftheap check`.
- On a system with no /dev/stdin, a change to a file on standard input that was partly read already,
  or is open for writing too.

If a site's name has a byte that isn't printable UTF-8, the report spells it out, as in
`t<byte fc>r.c:9`.

## Short names for sites
`check --short-sites` drops the folders from each site's name, in its heading and in the examples,
so `firmware/lift3/src/doors/door.c:41` is shown as `door.c:41`. A folder ends with `/` or `\`, even
if it's empty, `.` or `..`. A name that ends with `/` or `\` is shown whole. What's shown is always
the end of the name in the trace, and nothing else in the report changes, nor does the exit code.

**A short name never points at another site.** If the trace allocates at both `lift/motor/ramp.c:7`
and `lift/cabin/ramp.c:7`, each keeps the folders that tell it apart, as `motor/ramp.c:7` or
`cabin/ramp.c:7`, even if the report names only one. An allocation that stops the replay, or comes
after a stop, doesn't count.

## The heap
The heap is one byte array that grows up to `--heap` (4G), and is cut into slots by size class. Each
block has a red zone of at least `--red-zone` bytes (32) on both sides. A freed block is poisoned,
and waits in a first-in, first-out quarantine of `--quarantine` bytes (8M). Every write is looked up
in a shadow map, which is a sixteenth of the heap's size.

**What can escape.** A write that leaps into another live block, or arrives after reuse, may get
past the shadow map. If the trace gives the id that it was meant for, it's still listed, as
"escaped". If the trace gives the other block's id, or the id was reused, it can't be seen. Every
report says what can escape.

**A reused id can also blame the wrong site.** An id always means its latest block. After
`alloc 0x1000 64 a.c:1`, `free 0x1000` and `alloc 0x1000 8 b.c:2`, a stale `write 0x1000 32 4` that
was meant for the first block is reported as an overrun at b.c:2. The trace can't settle which was
meant, and the report doesn't warn of it. So serial numbers make better ids than addresses.

## Writes that are logged by address
If the tracer sees a write's address and not its block, log it as a `store`, and give the first and
last address of the controller's heap. Each ID is then its block's address. **Leave the allocator's
own stores out of the trace,** or its work on headers and free lists will be reported as faults.

    printf 'alloc 0x1008 24 door.c:41\nstore 0x1020 4\nstore 0x1800 4\nstore 0x7ff0 8\n' |
      out/liftheap check --addresses 0x1000-0x1fff

The heart of that report is:

    Addresses 0x1000 to 0x1fff, with 1 store outside them.

    1 fault at 1 allocation site, and 1 stray write.

    door.c:41: 1 fault
      1 overrun
        line 2: wrote 4 bytes at offset 24, into the red zone of a block from door.c:41
          the block of 24 bytes was allocated on line 1

    Near no block: 1 fault
      1 stray write
        line 3: wrote 4 bytes at 0x1800

A block covers SIZE addresses from its ID, or one if its size is 0. One that isn't inside the range,
or that overlaps a live block, stops the replay. A freed block is remembered until a new one
overlaps any of it, and then stores forget all of it. `write` and `free` still go by id. Addresses
never wrap round.

Every store counts as a write. One that has bytes, but none in the range, is counted as outside.
One with a byte in the range belongs to the live or remembered block that covers its first byte, or
else to the nearest within `--red-zone` of that byte, or of two the lower. Failing that, it belongs
to the lowest that's within `--red-zone` of any of its bytes. It's replayed as a `write` through its
block. If it has none, or starts more than 2^63 bytes before it, it's a stray write: a fault that
has no site and changes no bytes.

**What stores can hide.**
- A store that lies wholly inside a live block passes, whichever block it was meant for. So a leap
  into another block, or a late store after the address has been reused, can't be seen.
- The block that's blamed for any other store is a guess from its address. An overrun that starts
  nearer to the next block is reported as that block's underrun.
- A store with no byte in the range isn't checked, even if it's next to a block.
- Where a fault landed, such as "into the red zone", is its place in the checking heap, whose blocks
  don't lie as the controller's do.

## Speed
On four cores, the thirty million events of `generate --events 30000000 --bugs 1800` take:

| Input | Time | Memory |
|-|-|-|
| A file, with serial ids | 0.37 s | 68 MB |
| A file, with addresses that are used again | 0.34 s | 27 MB |
| A pipe, with serial ids | 1.5 s | 62 MB |

The heap is 12.5 MB of that and the shadow map 0.8 MB. To trace a late write, each freed block is
remembered: in about 7 bytes if its id is serial, and otherwise in about 65 until the id is used
again. A pipe, or a file under a megabyte, is checked on one core. `STET_CORES` limits the cores.

With `--addresses`, ten million events that are mostly stores, among 100,000 live blocks, take 3 to
4 s and about 40 MB, in any order of addresses and for any range. Remembered blocks add to both:
with 2.5 million of them, all over the 64 bits, it's 10 s and 360 MB.

Time also grows with the bytes that are written, poisoned and reused, so large blocks are slower.
Ids are hashed differently on each run, so no choice of ids is always slow. But if two very busy ids
happen to collide, which is rare, that run can take many times longer.

A trace goes through four stages, a piece at a time. Any core can do the first, and the others keep
to a core each (src/pipeline.stet).

| Stage | Its job |
|-|-|
| src/scanner.stet | Parses lines, mostly by shapes that it has learned, and sorts the events by kind. |
| src/ledger.stet | Finds the block that each id means, and singles out the events that may be faults. With `--addresses`, src/locator.stet first turns stores into writes. |
| src/replay.stet | Places and quarantines blocks, and looks up every write in the shadow map. |
| src/arena.stet | Writes, poisons and checks the heap's bytes. |

## How sure it is
**Proved of the heap,** for any input and on any number of cores (src/heap.stet, src/replay.stet):
- Live and quarantined blocks never overlap, and each has its own red zone on both sides.
- A new block never takes the slot of a block that's live or in quarantine at that line.
- Live blocks are writable, and red zones and freed blocks aren't. A write is made only if the shadow
  map allows all its bytes. One that stays inside its live block is allowed, and touches no red zone
  and no other block.
- The slots that are in quarantine add up to no more than its budget. They leave oldest first, and
  only when they no longer fit. A freed block goes in unless it's larger than the whole budget.

**Proved of faults, for a pipe or a file under a megabyte** (`Checker.add` in src/checker.stet,
against the plain, line-by-line rules in src/meaning.stet):
- A write is a fault exactly when it has some bytes and isn't inside the live block that its id
  means. A free is a fault exactly when that block has been freed. So a clean trace has no faults.
- Each fault is counted once, under its kind and under the site that allocated that block, with the
  block's size and lines. Where a write landed, and so whether it's marked "escaped", is only tested.
- A store with a byte in `--addresses` is a fault exactly when it isn't wholly inside one live
  block's SIZE bytes. Any other store is no fault.
- A faulty store is counted once, either as a stray write or as a `write` of the same address and
  length. Which of those it is, and which block and site are blamed, is only tested.
- The replay stops, with the right reason, at an id that was never allocated or is allocated while
  it's live, but `free(NULL)` is never a stop or a fault. It also stops at a last line that has no
  LF. No fault after a stop is counted.
- The heap has a live slot of the right size for every live block, and freed blocks and red zones
  are all poison.

**Proved of the map of addresses, by itself** (src/addresses.stet). That the replay follows its
answers is only tested.
- Its blocks never overlap. It keeps every live one, and forgets a freed one just when a new one
  overlaps it.
- It gives a store to the nearest block within a red zone of its first byte, or of two the lower, or
  else to the lowest within a red zone of any of its bytes. It calls the store stray just when
  there's no such block, or the store starts more than 2^63 bytes before it.
- It refuses a block just for a live id, the range, an overlap or a size over 64G, in that order,
  and names the lowest live block that's overlapped.

**Proved of the exit code** (`check` in src/main.stet): it's 0 exactly when the replay's result has
at least one event, no fault, no stray write and no stop, and no output was lost. That holds with
any options and on any number of cores. The other exit codes are only tested.

**Proved of short names** (`Report.shorten_names` in src/report.stet): each is the end of its site's
name. That just the right folders are dropped, that none is another replayed site's name, and that
the rest of the report is unchanged are only tested.

**Where the proofs stop.** These steps around them are only tested, so it isn't proved that exit
code 0 means a clean trace, or that the printed report is right.
- Reading the text: that every line is read, which lines are refused and why, and each line's
  event, numbers and site. That includes leaving out a last line that has no LF, and refusing a file
  that changes.
- Passing the options, such as `--red-zone`, `--quarantine` and `--addresses`, to the replay.
- Checking a file of a megabyte or more, even with `STET_CORES=1`. It goes through the same proved
  stages, but it isn't proved that each gets every piece once, in order.
- Passing the faults, the counts, and any stop or failed read to the report and the exit code.
- Putting the report in order and into words.
- Replaying a trace to its end if it fits. The proofs allow a full heap at any allocation.

The proofs don't rule out running out of memory, or a panic, except for two checks on a pipe or a
small file: that the shadow map allows a clean write, and that only a live slot is freed. The lemmas
are in src/proofs/.

**Checked at run time:** a slot must still be all poison, with its red zones, when it's reused.

**Also only tested:** which of the slots that have left the quarantine is reused, that the heap is
only full when there's none, the report's counts of events and of stores outside the range, speed,
the generator, and that the report is the same when a store is replaced by its `write`.

**How it's tested:** the heap is compared slot by slot with one that takes a line at a time. Whole
reports are compared, on generated and odd traces with and without stores, with those of a plain
checker that has its own parser and wording (src/plain.tests). Short traces are cut at every byte,
and must have just the faults of their whole lines. The built program must find exactly the 6,000
bugs in ten million events, at the right lines and sites, from a pipe and on one, two or six cores,
and none in a clean trace. It must also find the lines and kinds of the 3,960 bugs in ten million
events that are mostly stores, and give one report for a million of those from a pipe and on any of
those cores. A small file is changed before each step of its check on a simulated disk, and small
and large ones while the built program reads them.
