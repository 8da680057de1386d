// Tests the lines that stop a replay. Those that need --addresses are in stores.tests, and a last
// line with no LF is in cut_traces.tests.
import server/scenarios { run_command }
import ../main { check_pipe, stale, with_tool }
import ../plain { no_newline }
import ./frame { Frame, pool }

test "a bad line stops the replay, and the faults before it are still reported" with scenarios {
  (line, reason) = each(
    ("write 2 0", "expected write ID OFFSET LENGTH"),
    ("free 3", "no block with this id has been allocated"),
    ("alloc 2 1 a", "this id is still in use by the block from line 5"),
  )

  with_tool(() => {
    result = check_pipe("{stale}{line}\nfree 1\n")
    expect result.exit_code == 2 and result.stderr == "liftheap: line 7: {reason}\n"
    expect result.stdout.starts_with("INCOMPLETE") and result.stdout.contains("door.c:41: 1 fault")
  })
}

test "an unknown event's reason names stores, even without --addresses" with scenarios {
  text = "alloc 1 24 src/doors/door.c:41\nwrit 1 0 4\n"
  frame = Frame { allocations: 1, heap: 96 }
  reason = "line 2: expected alloc, write, store or free"
  with_tool(() => { expect check_pipe(text) == frame.stopped(reason) })
}

test "a byte-order mark is dropped from the first line alone" with scenarios {
  with_tool(() => {
    result = check_pipe("\u{feff}alloc 1 8 a\n\u{feff}free 1\n")
    expect result.stderr == "liftheap: line 2: expected alloc, write, store or free\n"
  })
}

test "a stop before the first event gets a report and its own reason" with scenarios {
  (text, reason) = each(
    ("# started\nboot\n", "line 2: expected alloc, write, store or free"),
    ("free 1\n", "line 1: no block with this id has been allocated"),
    ("\u{feff} ", "line 1: {no_newline}"),
  )

  with_tool(() => { expect check_pipe(text) == Frame {}.stopped(reason) })
}

test "a full heap leaves the quarantine alone, and the report doesn't pass for clean"
    with scenarios {
  text = "alloc 1 8 door.c:41\nfree 1\nalloc 2 8 door.c:41\n"
  frame = Frame { allocations: 1, frees: 1, heap: 80 }
  reason = "line 3: the heap has no room for this block; raise --heap, or lower --quarantine"
  with_tool(() => {
    expect run_command("check --heap 96", input: text) == frame.stopped(reason)
  })
}

test "no free, store or site counts from a full heap on" with scenarios {
  text = """
    alloc 0x1000 8 lift/front/door.c:41
    alloc 0x1100 8 lift/can.c:95
    free 0
    free 0x1000
    free 0x1000
    store 0x1800 4
    store 0x3000 4
    store 0x1800 0
    alloc 0x1200 8 lift/rear/door.c:41
    free 0
    free 0x1000
    store 0x1800 4
    store 0x3000 4

    """

  frame = Frame { allocations: 2, writes: 3, frees: 3, heap: 160, addresses: pool, outside: 1 }
  faults = """
    1 fault at 1 allocation site, and 1 stray write.

    door.c:41: 1 fault
      1 double free
        line 5: freed again
          the block of 8 bytes was allocated on line 1 and freed on line 4

    Near no block: 1 fault
      1 stray write
        line 6: wrote 4 bytes at 0x1800
    """

  reason = "line 9: the heap has no room for this block; raise --heap, or lower --quarantine"
  with_tool(() => {
    expect run_command("check --heap 200 --addresses {pool} --short-sites", input: text)
      == frame.stopped(reason, faults)
  })
}

test "a block that no heap could hold stops the replay, and hides later faults" with scenarios {
  text = """
    alloc 1 8 a.c:1
    alloc 2 0xffffffffffffffff b.c:2
    write 1 8 1

    """

  frame = Frame { allocations: 1, heap: 80 }
  reason = "line 2: the heap has no room for this block; raise --heap, or lower --quarantine"
  with_tool(() => { expect check_pipe(text) == frame.stopped(reason) })
}
