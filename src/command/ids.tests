// Tests what an id means: free(NULL), and ids that are used again.
import server/scenarios
import ../main { check_file, check_pipe, run_check, with_tool }
import ./frame { Frame, pool }

test "free(NULL) counts as a free, and does nothing else" with scenarios {
  text = "free 0\nalloc 1 8 a.c:1\nwrite 1 0 8\nfree 0x0\nfree 1\nfree 0\n"
  frame = Frame { allocations: 1, writes: 1, frees: 4, heap: 80 }
  with_tool(() => {
    expect check_file(text) == frame.clean()

    result = check_pipe("alloc 1 8 a.c:1\nfree 0\nwrite 1 8 1\n")
    expect result.exit_code == 1
      and result.stdout.contains("\na.c:1: 1 fault\n  1 overrun\n    line 3: ")
  })
}

test "a write through NULL still stops the replay" with scenarios {
  text = "alloc 0x1000 8 a.c:1\nfree 0\nstore 0x1008 1\nfree 0\nwrite 0 0 4\nstore 0x1008 1\n"
  frame = Frame { allocations: 1, writes: 1, frees: 2, heap: 80, addresses: pool }
  faults = """
    1 fault at 1 allocation site.

    a.c:1: 1 fault
      1 overrun
        line 3: wrote 1 byte at offset 8, into the red zone of a block from a.c:1
          the block of 8 bytes was allocated on line 1
    """

  reason = "line 5: no block with this id has been allocated"
  with_tool(() => {
    expect check_pipe(text, "--addresses {pool}") == frame.stopped(reason, faults)
  })
}

test "0 is an ordinary id once a block has had it" with scenarios {
  text = "free 0\nalloc 0 8 a.c:1\nfree 0\nfree 0\nwrite 0 0 4\n"
  frame = Frame { allocations: 1, writes: 1, frees: 3, heap: 80 }
  faults = """
    2 faults at 1 allocation site.

    a.c:1: 2 faults
      1 double free
        line 4: freed again
          the block of 8 bytes was allocated on line 2 and freed on line 3
      1 stale write
        line 5: wrote 4 bytes at offset 0, into a quarantined block from a.c:1
          the block of 8 bytes was allocated on line 2 and freed on line 3
    """

  with_tool(() => { expect check_pipe(text) == frame.faulty(faults) })
}

test "an id is the same however it's spelled, and means its latest block" with scenarios {
  text = """
    \u{feff}alloc 0x1000 64 a.c:1
    free 4096
    write 0x1000 99 0
    alloc\t0x1000  8 b.c:2 # the same address
    write 0x1000 0 8
    write 0x1000 32 4
    write 0x1000 4000 1

    """

  frame = Frame { allocations: 2, writes: 4, frees: 1, heap: 208 }
  faults = """
    2 faults at 1 allocation site.

    b.c:2: 2 faults
      2 overruns
        line 6: wrote 4 bytes at offset 32, into the red zone of a block from b.c:2
          the block of 8 bytes was allocated on line 4
        line 7: wrote 1 byte at offset 4000, outside the heap
          the block of 8 bytes was allocated on line 4
    """

  with_tool(() => { expect run_check("-", text) == frame.faulty(faults) })
}

test "a stale write through a reused id is blamed on the new block, as README.md warns"
    with scenarios {
  text = "alloc 0x1000 64 a.c:1\nfree 0x1000\nalloc 0x1000 8 b.c:2\nwrite 0x1000 32 4\n"
  with_tool(() => {
    result = check_pipe(text)
    expect result.exit_code == 1 and result.stdout.contains("\nb.c:2: 1 fault\n  1 overrun\n")
  })
}
