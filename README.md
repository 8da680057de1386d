# liftheap

Replays a lift controller's memory trace in a checking heap, and traces overruns and stale writes
back to where the block was allocated. It also generates traces with planted bugs.

Build it with `stet release -o out/liftheap`, and then:

    printf 'alloc 1 24 door.c:41\nwrite 1 20 8\nfree 1\nwrite 1 0 4\n' | out/liftheap check

The heart of the report is:

    door.c:41: 2 faults
      1 overrun
        line 2: wrote 8 bytes at offset 20, into the red zone of a block from door.c:41
          the block of 24 bytes was allocated on line 1
      1 stale write
        line 4: wrote 4 bytes at offset 0, into a quarantined block from door.c:41
          the block of 24 bytes was allocated on line 1 and freed on line 3

For a larger trace, in which each bug's line ends with `# planted KIND SITE`:

    out/liftheap generate --events 10000000 --bugs 600 --seed 1 > /tmp/lift.trace
    out/liftheap check /tmp/lift.trace --red-zone 64 --quarantine 1M --examples 1

`check` exits with 0 for a clean trace, 1 for faults, 2 for a bad option or a trace that it couldn't
finish, and 3 if its output was lost. `check --help` lists the options.

## The trace
There's one event on each line. Numbers are decimal, or hexadecimal after `0x`, and a word that
starts with `#` begins a comment.

| Event | Meaning |
|-|-|
| `alloc ID SIZE SITE` | ID is any 64-bit number that isn't in use. SITE is one word, such as `door.c:41`. |
| `write ID OFFSET LENGTH` | A write through that block's pointer. OFFSET may be negative. |
| `free ID` | Frees the block. A second free is reported as a fault. |

## The heap
The heap is one byte array that grows up to `--heap` (4G), and is cut into slots by size class. Each
block has a red zone of at least `--red-zone` bytes (32) on both sides. A freed block is poisoned,
and waits in a first-in, first-out quarantine of `--quarantine` bytes (8M). Every write is looked up
in a shadow map, which is a sixteenth of the heap's size.

**What can escape.** A write that leaps into another live block, or arrives after reuse, may get
past the shadow map. If the trace gives the id that it was meant for, it's still listed, as
"escaped". If the trace gives the other block's id, or the id was reused, it can't be seen. So
serial numbers make better ids than addresses. Every report says what can escape.

## Speed
On four cores, the thirty million events of `generate --events 30000000 --bugs 1800` take:

| Input | Time | Memory |
|-|-|-|
| A file, with serial ids | 0.37 s | 68 MB |
| A file, with addresses that are used again | 0.34 s | 27 MB |
| A pipe, with serial ids | 1.5 s | 62 MB |

The heap is 12.5 MB of that and the shadow map 0.8 MB. To trace a late write, each freed block is
remembered: in about 7 bytes if its id is serial, and otherwise in about 65 until the id is used
again. A pipe, or a file under a megabyte, is checked on one core. `STET_CORES` limits the cores.

A trace goes through four stages, a piece at a time. Any core can do the first, and the others keep
to a core each (src/pipeline.stet).

| Stage | Its job |
|-|-|
| src/scanner.stet | Parses lines, mostly by shapes that it has learned, and sorts the events by kind. |
| src/ledger.stet | Finds the block that each id means, and singles out the events that may be faults. |
| src/replay.stet | Places and quarantines blocks, and looks up every write in the shadow map. |
| src/arena.stet | Writes, poisons and checks the heap's bytes. |

## How sure it is
**Proved,** for calls that return:
- Allowing or forbidding a block changes just that block's part of the shadow map, and a block's size
  class is large enough for it.
- A write that's singled out is refused exactly when the shadow map forbids one of its bytes. The
  quicker test that's used for the others never allows a forbidden byte.
- A write that's singled out is a fault exactly when it has some bytes and strays outside the block
  on record for its id, or that record says freed. The fault names that block. Keeping and finding
  the records and their sites, and singling out the right writes, is only tested.

**Checked at run time:** a slot must still be all poison, with its red zones, when it's reused. The
shadow map must never refuse a write that the records call clean, and only a live slot is freed.

**Only tested,** though src/heap.stet states them as claims:
- Live and quarantined blocks never overlap, each has its own red zone on both sides, and a new
  block never takes the slot of either.
- The shadow map allows just the bytes of live blocks, so red zones and freed blocks refuse writes.
- A freed block goes into quarantine unless it's larger than the whole budget.

**Also only tested:** the trace format, poisoning, the quarantine's order and budget, double frees, a
fault's kind and where it landed, the sharing of work among cores, the report and the generator. Whole
reports are compared with a plain checker's (src/plain.tests), on generated and odd traces. The built
program must find exactly the 6,000 bugs in ten million events, at the right lines and sites, from a
pipe and on one, two or six cores, and none in a clean trace.
