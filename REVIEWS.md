# Reviews

## 2027-01-06, at dbf3fff
**No bug was found.**

What was tried, on the built program:
- 4,346 drawn traces against a separate model, with the same report, message and exit code from a
  pipe and from a file, on one to seven cores. 911 were over a megabyte. They had stores, short
  names, wrapped and reused ids, numbers at the 32-bit and 64-bit edges, odd spacing and bytes,
  damage, cuts, and small heaps and quarantines.
- 300 generated traces, whose reported lines and sites were just the marked ones.
- A large file that was cut or overwritten while it was read, which gave "INCOMPLETE". One that was
  renamed over, removed or added to gave the report of the file as it was opened.
- A link, a named pipe, a partly read standard input, a writer and a reader that paused for two
  minutes, a full or closed output, a trace given twice, a report piped back in, and odd options.
- Ten million events that were nearly all faults, or had one id, five million live blocks or three
  million sites, each in under 2 s. A block of 5 GB. 1,800 runs on crowded cores, with one report.

### For the owner to decide
These are gaps that README.md or NOTES.md names, and that could hurt a user. The worst is first. The
first three use `--addresses 0x1000-0x1fff`, and `;` stands for a line's end.

1. **An overrun by `store` can pass as clean.** `alloc 0x1000 16 a.c:1; alloc 0x1010 16 b.c:2;
   store 0x100c 4; store 0x1010 4` exits with 0. So in a pool with no gaps, a loop that runs off one
   block into a live neighbor is never seen. Nor is `store 0xffc 4`, an underrun of the block at the
   start of the range, which is only counted as outside.
2. **An overrun by `store` can blame an innocent site.** With that second block at 0x1018,
   `store 0x1010 4; store 0x1014 4` gives a.c:1 an overrun and b.c:2 an underrun. The report's last
   paragraph does say that the blame is a guess.
3. **Reusing a little of a freed block loses its site.** After `alloc 0x1000 256 a.c:1; free 0x1000;
   alloc 0x1000 8 b.c:2`, `store 0x1010 4` is an overrun at b.c:2 and `store 0x1080 4` is stray.
   Both are in bytes that only a.c:1 ever had, and the report never names it.
4. **A short name can be another site's whole name.** `alloc 1 8 ramp.c:7;
   alloc 2 8 lift/cabin/ramp.c:7; write 2 8 1` with `--short-sites` is headed `ramp.c:7`, the exact
   name of the site that has no fault. With `--examples 0`, no line number leads to the right one.
   This is open question 2 in NOTES.md.
5. **A trace that's cut just after an LF passes for whole.** `alloc 1 8 a.c:1; write 1 0 8;
   write 1 8 1` exits with 0 if its last line is lost. A tracer that writes whole lines is always
   cut there when it dies, and the format has no mark for a trace's end.
6. **Large blocks miss "ten million events in seconds".** `alloc 1 65536 a.c:1; free 1`, five
   million times, takes 36 s. With blocks of a megabyte, just 100,000 events take 6 s.

The other named gaps did as they're described. A stale write through a reused id isn't seen, as
every report warns. With two very busy ids, at least 9 of 60,000 runs were slow, by up to six times.

## 2027-01-06, at 75da9f7
**One bug was found.** This review looked where the last one didn't.

### Bug: a trace that's overwritten while it's checked can get a wrong verdict, with no warning
Run this with `sh`, after `stet build`. The long writes just keep the check busy for a second or two.

    clean() { yes 'write 1 0 1000000' | head -n 100000; }
    { echo 'alloc 1 1000000 a.c:1'; clean; echo 'write 1 1 1000000'; } > late
    { echo 'alloc 1 1000000 a.c:1'; echo 'write 1 1 1000000'; clean; } > early
    cp late trace; tmp/main check trace & sleep 0.5; cp early trace; wait $!

- **The right answer** is an overrun at a.c:1 and exit code 1, which each of `late` and `early` gets
  by itself, or else "INCOMPLETE" and 2. No version of the file was clean, so rules 6 and 10 in
  NOTES.md rule out a pass.
- **The program** printed "Replayed 100,002 events" and "No faults found.", had nothing on standard
  error, and exited with 0, in 20 runs of 20. So it did with 50,000 for 100,000, which makes the
  file under a megabyte. The release build does it too.
- **It also blames innocent code.** Take the clean trace `alloc 1 8 a.c:1`, `alloc 2 1000000 b.c:2`,
  100,000 lines of `write 2 0 1000000` and `write 1 0 8`. Overwrite it in the same way with one that
  has 9 for both 8s, and is also clean. In 5 runs of 5, that gave an overrun at a.c:1 on line
  100003, exit code 1 and no "INCOMPLETE", against rule 4.
- **How likely it is.** Those pairs have the same size and ids, as two runs of one simulation may.
  Unlike traces gave "INCOMPLETE", as the last review saw, but its faults can be false. The trace of
  `generate --events 1000000 --seed 1` was checked with `--red-zone 65536`, and overwritten after a
  second with that of `--events 1100000 --seed 2`. Both are clean, yet 3 runs of 20 listed faults
  and blamed a line of the trace for the stop. The other 17 rightly said that the file was busy.

### What else was tried, with nothing found
- 600 drawn traces of up to three million lines against a new, separate model, from pipes and files,
  on the release build and on one with `--no-avx512`. They changed their ids, spacing and load as
  they went, and had up to 5,000 long, similar sites. 60 also ran on valgrind's processor.
- 50,424 lines with one byte changed, added or dropped, each just after the unchanged line.
- 860 runs on files that were out of the page cache, or partly in it. Reads that failed or took
  70 s, signals, a 70 s suspension, a terminal that hung up, a reset socket and nonblocking pipes.
- 4.4 billion lines, a line of 300 MB, a tail of 5 GB of zeros, a report of 2.6 GB, odd file names
  and sizes in options, and 345 generated traces, with up to every event but the first a bug.
- Thirteen other loads of millions of events, such as late writes, ragged spacing and stores in a
  ring. Each took under 5 s.

### More for the owner to decide
These follow README.md and NOTES.md, but could hurt a user. The worst is first. `;` stands for a
line's end, and 8 and 9 use `--addresses 0x1000-0x1fff`.

7. **`free(NULL)`, a bad free or a failed `malloc` hides every later fault.** `alloc 1 8 a.c:1;
   free 0; write 1 8 1` stops on line 2, with exit code 2, though that free is correct C. So does a
   free of a pointer into a block's middle, which names no site. `alloc 2 0xffffffffffffffff b.c:2`
   stops with the advice to raise `--heap`, which no value would satisfy.
8. **An overrun into a freed neighbor blames only the neighbor.** `alloc 0x1000 16 a.c:1;
   alloc 0x1010 16 b.c:2; free 0x1010; store 0x100c 4; store 0x1010 4` is a stale write at b.c:2.
9. **A long store that covers a block can be "Near no block".** `alloc 0x1000 16 a.c:1;
   alloc 0x1100 16 b.c:2; free 0x1100; store 0x10c0 0x60` writes over all of b.c:2's freed block,
   but only its first byte counts, so it's stray and the report names no site.
10. **A stale write through a reused id can blame the new block.** `alloc 0x1000 64 a.c:1;
    free 0x1000; alloc 0x1000 8 b.c:2; write 0x1000 32 4` is an overrun at b.c:2. The report warns
    that such a write can't be seen, but not that it may be blamed on another site.
11. **One skipped serial number takes six times the memory.** With 1 added to every id above 5, the
    README's thirty million events take 389 MB, and not 66.
12. **Refused writes to a large block are slow too,** as in 6. After `alloc 1 1048576 a.c:1`, a
    million of `write 1 0 1048577` take 18 s, though they change no bytes.
