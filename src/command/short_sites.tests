// Tests --short-sites.
import server/scenarios { run_command }
import ../main { check_file, check_pipe, with_tool }
import ./frame { Frame, pool }

test "a site's folders are dropped with --short-sites, and only then" with scenarios {
  path = "firmware/lift3/src/doors/door.c:41"
  (option, site) = each(("--short-sites", "door.c:41"), ("", path))
  text = "alloc 1 24 {path}\nwrite 1 20 8\nfree 1\nwrite 1 0 4\n"
  frame = Frame { allocations: 1, writes: 2, frees: 1, heap: 96 }
  faults = """
    2 faults at 1 allocation site.

    {site}: 2 faults
      1 overrun
        line 2: wrote 8 bytes at offset 20, into the red zone of a block from {site}
          the block of 24 bytes was allocated on line 1
      1 stale write
        line 4: wrote 4 bytes at offset 0, into a quarantined block from {site}
          the block of 24 bytes was allocated on line 1 and freed on line 3
    """

  with_tool(() => { expect check_pipe(text, option) == frame.faulty(faults) })
}

test "short names are used wherever a write landed" with scenarios {
  text = """
    alloc 1 16 C:\\lift3\\src\\drive.c:7
    alloc 2 16 ../build/..\\src//./can.c:95
    alloc 3 16 /weigh.c:64
    write 1 80 4
    write 3 -40 1
    free 2
    write 1 84 4
    free 2

    """

  frame = Frame { allocations: 3, writes: 3, frees: 2, heap: 240 }
  faults = """
    4 faults at 3 allocation sites. 1 escaped the shadow map.

    drive.c:7: 2 faults
      1 overrun, escaped
        line 4: wrote 4 bytes at offset 80, into a live block from can.c:95
          the block of 16 bytes was allocated on line 1
      1 overrun
        line 7: wrote 4 bytes at offset 84, into a quarantined block from can.c:95
          the block of 16 bytes was allocated on line 1

    weigh.c:64: 1 fault
      1 underrun
        line 5: wrote 1 byte at offset -40, into the red zone of a block from can.c:95
          the block of 16 bytes was allocated on line 3

    can.c:95: 1 fault
      1 double free
        line 8: freed again
          the block of 16 bytes was allocated on line 2 and freed on line 6
    """

  with_tool(() => {
    expect check_file(text, "--short-sites") == frame.faulty(faults)
  })
}

test "a short name is never empty, and its odd bytes are spelled out" with scenarios {
  text = """
    alloc 1 8 door.c:41
    alloc 2 8 lift3/boot/
    alloc 3 8 lift3\\rom\\
    alloc 4 8 tür/\u{1b}/a\u{7}b.c:9
    write 1 8 1
    write 2 8 1
    write 3 8 1
    write 4 8 1
    write 4 9 1

    """

  frame = Frame { allocations: 4, writes: 5, heap: 320 }
  faults = """
    5 faults at 4 allocation sites.

    a<byte 07>b.c:9: 2 faults
      2 overruns
        line 8: wrote 1 byte at offset 8, into the red zone of a block from a<byte 07>b.c:9
          the block of 8 bytes was allocated on line 4
        and 1 more

    door.c:41: 1 fault
      1 overrun
        line 5: wrote 1 byte at offset 8, into the red zone of a block from door.c:41
          the block of 8 bytes was allocated on line 1

    lift3/boot/: 1 fault
      1 overrun
        line 6: wrote 1 byte at offset 8, into the red zone of a block from lift3/boot/
          the block of 8 bytes was allocated on line 2

    lift3\\rom\\: 1 fault
      1 overrun
        line 7: wrote 1 byte at offset 8, into the red zone of a block from lift3\\rom\\
          the block of 8 bytes was allocated on line 3
    """

  with_tool(() => {
    expect check_pipe(text, "--short-sites --examples 1") == frame.faulty(faults)
  })
}

test "stores get short names too" with scenarios {
  text = """
    alloc 0x1008 24 src/doors/door.c:41
    alloc 0x1100 200 src/doors/door.c:58
    store 0x1020 4
    free 0x1100
    store 0x1104 4
    store 0x1800 4
    store 0x7ff0 8

    """

  frame = Frame {
    allocations: 2,
    writes: 4,
    frees: 1,
    heap: 384,
    quarantine: 0,
    addresses: pool,
    outside: 1,
  }

  faults = """
    2 faults at 2 allocation sites, and 1 stray write.

    door.c:41: 1 fault
      1 overrun
        line 3: wrote 4 bytes at offset 24, into the red zone of a block from door.c:41
          the block of 24 bytes was allocated on line 1

    door.c:58: 1 fault
      1 stale write
        line 5: wrote 4 bytes at offset 4, into a freed block from door.c:58, out of quarantine
          the block of 200 bytes was allocated on line 2 and freed on line 4

    Near no block: 1 fault
      1 stray write
        line 6: wrote 4 bytes at 0x1800
    """

  with_tool(() => {
    expect check_pipe(text, "--addresses {pool} --quarantine 0 --short-sites")
      == frame.faulty(faults)
  })
}

test "a report that's incomplete gets short names too" with scenarios {
  text = """
    alloc 0x1008 24 src/doors/door.c:41
    store 0x1007 1
    stor 0x1008 4

    """

  frame = Frame { allocations: 1, writes: 1, heap: 96, addresses: pool }
  faults = """
    1 fault at 1 allocation site.

    door.c:41: 1 fault
      1 underrun
        line 2: wrote 1 byte at offset -1, into the red zone of a block from door.c:41
          the block of 24 bytes was allocated on line 1
    """

  reason = "line 3: expected alloc, write, store or free"
  with_tool(() => {
    expect check_pipe(text, "--short-sites --addresses {pool}") == frame.stopped(reason, faults)
  })
}

test "a short name isn't that of a site with no fault" with scenarios {
  text = "alloc 1 8 ramp.c:7\nalloc 2 8 lift/cabin/ramp.c:7\nwrite 2 8 1\n"
  frame = Frame { allocations: 2, writes: 1, heap: 160 }
  faults = """
    1 fault at 1 allocation site.

    cabin/ramp.c:7: 1 fault
      1 overrun
        line 3: wrote 1 byte at offset 8, into the red zone of a block from cabin/ramp.c:7
          the block of 8 bytes was allocated on line 2
    """

  with_tool(() => {
    expect check_pipe(text, "--short-sites") == frame.faulty(faults)
  })
}

test "a freed block's site keeps a name long, but none at or after a stop does" with scenarios {
  text = """
    alloc 1 8 lift/cabin/ramp.c:7
    alloc 2 8 lift/front/door.c:41
    write 1 8 1
    write 2 8 1
    alloc 3 8 lift/motor/ramp.c:7
    free 3
    alloc 2 8 lift/rear/door.c:41
    alloc 4 8 lift/side/door.c:41

    """

  frame = Frame { allocations: 3, writes: 2, frees: 1, heap: 240 }
  faults = """
    2 faults at 2 allocation sites.

    cabin/ramp.c:7: 1 fault
      1 overrun

    door.c:41: 1 fault
      1 overrun
    """

  reason = "line 7: this id is still in use by the block from line 2"
  with_tool(() => {
    expect check_pipe(text, "--short-sites --examples 0") == frame.stopped(reason, faults)
  })
}

test "the help lists --short-sites, which takes no value and is only for check" with scenarios {
  with_tool(() => {
    expect run_command("check --help").stdout.contains("\n  --short-sites  ")
    result = run_command(each("check stale --short-sites=2", "generate --short-sites"))
    expect result.exit_code == 2 and result.stdout == ""
  })
}
