# Reviews

## 2027-01-06, at dbf3fff
**No bug was found.**

What was tried, on the built program:
- 4,346 drawn traces against a separate model, with the same report, message and exit code from a
  pipe and from a file, on one to seven cores. 911 were over a megabyte. They had stores, short
  names, wrapped and reused ids, numbers at the 32-bit and 64-bit edges, odd spacing and bytes,
  damage, cuts, and small heaps and quarantines.
- 300 generated traces, whose reported lines and sites were just the marked ones.
- A large file that was cut or overwritten while it was read, which gave "INCOMPLETE". One that was
  renamed over, removed or added to gave the report of the file as it was opened.
- A link, a named pipe, a partly read standard input, a writer and a reader that paused for two
  minutes, a full or closed output, a trace given twice, a report piped back in, and odd options.
- Ten million events that were nearly all faults, or had one id, five million live blocks or three
  million sites, each in under 2 s. A block of 5 GB. 1,800 runs on crowded cores, with one report.

### For the owner to decide
These are gaps that README.md or NOTES.md names, and that could hurt a user. The worst is first. The
first three use `--addresses 0x1000-0x1fff`, and `;` stands for a line's end.

1. **An overrun by `store` can pass as clean.** `alloc 0x1000 16 a.c:1; alloc 0x1010 16 b.c:2;
   store 0x100c 4; store 0x1010 4` exits with 0. So in a pool with no gaps, a loop that runs off one
   block into a live neighbor is never seen. Nor is `store 0xffc 4`, an underrun of the block at the
   start of the range, which is only counted as outside.
2. **An overrun by `store` can blame an innocent site.** With that second block at 0x1018,
   `store 0x1010 4; store 0x1014 4` gives a.c:1 an overrun and b.c:2 an underrun. The report's last
   paragraph does say that the blame is a guess.
3. **Reusing a little of a freed block loses its site.** After `alloc 0x1000 256 a.c:1; free 0x1000;
   alloc 0x1000 8 b.c:2`, `store 0x1010 4` is an overrun at b.c:2 and `store 0x1080 4` is stray.
   Both are in bytes that only a.c:1 ever had, and the report never names it.
4. **A short name can be another site's whole name.** `alloc 1 8 ramp.c:7;
   alloc 2 8 lift/cabin/ramp.c:7; write 2 8 1` with `--short-sites` is headed `ramp.c:7`, the exact
   name of the site that has no fault. With `--examples 0`, no line number leads to the right one.
   This is open question 2 in NOTES.md.
5. **A trace that's cut just after an LF passes for whole.** `alloc 1 8 a.c:1; write 1 0 8;
   write 1 8 1` exits with 0 if its last line is lost. A tracer that writes whole lines is always
   cut there when it dies, and the format has no mark for a trace's end.
6. **Large blocks miss "ten million events in seconds".** `alloc 1 65536 a.c:1; free 1`, five
   million times, takes 36 s. With blocks of a megabyte, just 100,000 events take 6 s.

The other named gaps did as they're described. A stale write through a reused id isn't seen, as
every report warns. With two very busy ids, at least 9 of 60,000 runs were slow, by up to six times.
