// Tests --addresses: which block a store belongs to, and what stops the replay.
import server/scenarios
import ../main { check_file, check_pipe, with_tool }
import ./frame { Frame, pool }

test "stores are traced to their blocks, or are stray or outside" with scenarios {
  text = """
    alloc 0x1008 24 door.c:41
    alloc 0x1028 16 can.c:95
    store 0x1008 24
    store 0x1020 4
    store 0x1800 4
    store 0x1026 4
    store 0x7ff0 8
    free 0x1008
    store 0x100c 4

    """

  frame = Frame { allocations: 2, writes: 6, frees: 1, heap: 176, addresses: pool, outside: 1 }
  faults = """
    3 faults at 2 allocation sites, and 1 stray write.

    door.c:41: 2 faults
      1 overrun
        line 4: wrote 4 bytes at offset 24, into the red zone of a block from door.c:41
          the block of 24 bytes was allocated on line 1
      1 stale write
        line 9: wrote 4 bytes at offset 4, into a quarantined block from door.c:41
          the block of 24 bytes was allocated on line 1 and freed on line 8

    can.c:95: 1 fault
      1 underrun
        line 6: wrote 4 bytes at offset -2, into the red zone of a block from can.c:95
          the block of 16 bytes was allocated on line 2

    Near no block: 1 fault
      1 stray write
        line 5: wrote 4 bytes at 0x1800
    """

  with_tool(() => {
    expect check_pipe(text, "--addresses {pool}") == frame.faulty(faults)
  })
}

test "stores inside live blocks or outside the range are no faults" with scenarios {
  text = """
    alloc 0x1000 16 door.c:41
    alloc 0x1010 16 can.c:95
    alloc 0x1ff8 8 drive.c:7
    store 0xffc 4 # a global, just below the heap
    store 0x2000 4
    store 0x1010 16
    store 0x1FFF 1
    store 0x1800 0
    store 0x3000 0
    free 0x1000
    alloc 0x1000 8 log.c:12
    store 0x1004 4

    """

  frame = Frame { allocations: 4, writes: 7, frees: 1, heap: 320, addresses: pool, outside: 2 }
  with_tool(() => {
    expect check_file(text, "--addresses 4096-8191") == frame.clean()
  })
}

test "a store goes to the nearest block within the red zone, and a tie to the lower"
    with scenarios {
  text = """
    alloc 0x1120 9 can.c:95
    alloc 0x1100 25 door.c:41
    store 0x10ef 32
    store 0x111c 8
    store 0x111d 1
    store 0x1138 1
    store 0x1139 1
    store 0x10f0 1
    store 0x1118 17
    store 0x1400 2

    """

  frame = Frame { allocations: 2, writes: 8, heap: 112, red_zone: 16, addresses: pool }
  faults = """
    6 faults at 2 allocation sites, and 2 stray writes.

    door.c:41: 4 faults
      2 underruns
        line 3: wrote 32 bytes at offset -17, into the red zone of a block from can.c:95
          the block of 25 bytes was allocated on line 2
        line 8: wrote 1 byte at offset -16, into the red zone of a block from door.c:41
          the block of 25 bytes was allocated on line 2
      2 overruns
        line 4: wrote 8 bytes at offset 28, into the red zone of a block from door.c:41
          the block of 25 bytes was allocated on line 2
        line 9: wrote 17 bytes at offset 24, into the red zone of a block from door.c:41
          the block of 25 bytes was allocated on line 2

    can.c:95: 2 faults
      1 underrun
        line 5: wrote 1 byte at offset -3, into the red zone of a block from can.c:95
          the block of 9 bytes was allocated on line 1
      1 overrun
        line 6: wrote 1 byte at offset 24, into the red zone of a block from can.c:95
          the block of 9 bytes was allocated on line 1

    Near no block: 2 faults
      2 stray writes
        line 7: wrote 1 byte at 0x1139
        line 10: wrote 2 bytes at 0x1400
    """

  with_tool(() => {
    expect check_pipe(text, "--addresses {pool} --red-zone 16 --examples 2") == frame.faulty(faults)
  })
}

test "a store that wipes out a freed block from afar is a stale write at its site" with scenarios {
  text = """
    alloc 0x1000 16 a.c:1
    alloc 0x1100 16 b.c:2
    free 0x1100
    store 0x10c0 0x60

    """

  frame = Frame { allocations: 2, writes: 1, frees: 1, heap: 160, addresses: pool }
  faults = """
    1 fault at 1 allocation site.

    b.c:2: 1 fault
      1 stale write
        line 4: wrote 96 bytes at offset -64, into the red zone of a block from a.c:1
          the block of 16 bytes was allocated on line 2 and freed on line 3
    """

  with_tool(() => {
    expect check_pipe(text, "--addresses {pool}") == frame.faulty(faults)
  })
}

test "a store that starts near no block goes to the lowest that's near any of its bytes"
    with scenarios {
  text = """
    alloc 0x1000 16 a.c:1
    alloc 0x1100 16 b.c:2
    alloc 0x1200 16 c.c:3
    store 0x10c0 0x20
    store 0x10c0 0x21
    store 0x1030 0x400
    store 0x102f 0x400
    store 0x1230 0x4000

    """

  frame = Frame { allocations: 3, writes: 5, heap: 240, addresses: pool }
  faults = """
    3 faults at 2 allocation sites, and 2 stray writes.

    b.c:2: 2 faults
      2 underruns

    a.c:1: 1 fault
      1 overrun

    Near no block: 2 faults
      2 stray writes
    """

  with_tool(() => {
    expect check_pipe(text, "--addresses {pool} --examples 0") == frame.faulty(faults)
  })
}

test "a store stays stray if no write could start so far before its block" with scenarios {
  text = """
    alloc 0x8000000000000010 16 a.c:1
    store 0x10 0x8000000000000001
    store 0xf 0x8000000000000002

    """

  addresses = "0x1000-0xffffffffffffffff"
  frame = Frame { allocations: 1, writes: 2, heap: 80, addresses }
  faults = """
    1 fault at 1 allocation site, and 1 stray write.

    a.c:1: 1 fault
      1 underrun
        line 2: wrote 9223372036854775809 bytes at offset -9223372036854775808, outside the heap
          the block of 16 bytes was allocated on line 1

    Near no block: 1 fault
      1 stray write
        line 3: wrote 9223372036854775810 bytes at 0xf
    """

  with_tool(() => {
    expect check_pipe(text, "--addresses {addresses}") == frame.faulty(faults)
  })
}

test "stores forget a freed block that's overlapped, but its id still means it" with scenarios {
  text = """
    alloc 0x1100 200 log.c:12
    free 0x1100
    alloc 0x1400 200 can.c:95
    store 0x1180 4
    alloc 0x1108 8 door.c:41
    store 0x1180 4
    store 0x1110 1
    write 0x1100 0 4
    free 0x1100
    alloc 0x1600 0 drive.c:7
    store 0x1600 1

    """

  frame = Frame { allocations: 4, writes: 5, frees: 2, heap: 432, quarantine: 0, addresses: pool }
  faults = """
    5 faults at 3 allocation sites, and 1 stray write. 2 escaped the shadow map.

    log.c:12: 3 faults
      2 stale writes, escaped
        line 4: wrote 4 bytes at offset 128, into a live block from can.c:95
          the block of 200 bytes was allocated on line 1 and freed on line 2
        line 8: wrote 4 bytes at offset 0, into a live block from can.c:95
          the block of 200 bytes was allocated on line 1 and freed on line 2
      1 double free
        line 9: freed again
          the block of 200 bytes was allocated on line 1 and freed on line 2

    door.c:41: 1 fault
      1 overrun
        line 7: wrote 1 byte at offset 8, into the red zone of a block from door.c:41
          the block of 8 bytes was allocated on line 5

    drive.c:7: 1 fault
      1 overrun
        line 11: wrote 1 byte at offset 0, into the red zone of a block from drive.c:7
          the block of 0 bytes was allocated on line 10

    Near no block: 1 fault
      1 stray write
        line 6: wrote 4 bytes at 0x1180
    """

  with_tool(() => {
    expect check_pipe(text, "--addresses {pool} --quarantine 0") == frame.faulty(faults)
  })
}

test "addresses go up to 64 bits, and don't wrap round" with scenarios {
  text = """
    store 0xffd 4
    alloc 0xfffffffffffffff0 16 door.c:41
    store 0xfffffffffffffff8 8
    store 0 18446744073709551615

    """

  addresses = "0x1000-0xffffffffffffffff"
  frame = Frame { allocations: 1, writes: 3, heap: 80, addresses }
  faults = """
    2 stray writes.

    Near no block: 2 faults
      2 stray writes
        line 1: wrote 4 bytes at 0xffd
        line 4: wrote 18446744073709551615 bytes at 0x0
    """

  with_tool(() => {
    expect check_pipe(text, "--addresses {addresses}") == frame.faulty(faults)
  })
}

test "a store without --addresses stops the replay, whether or not it can be read" with scenarios {
  store = each("store 0x1008 4", "store 0x1008")
  text = "alloc 0x1008 24 door.c:41\n{store}\n"
  frame = Frame { allocations: 1, heap: 96 }
  with_tool(() => {
    expect check_pipe(text) == frame.stopped("line 2: a store needs --addresses")
  })
}

test "a block that overlaps live ones stops the replay, and names the lowest" with scenarios {
  text = """
    alloc 0x1040 16 can.c:95
    alloc 0x1020 16 door.c:41
    store 0x1030 1
    alloc 0x102f 18 drive.c:7
    store 0x1800 4

    """

  frame = Frame { allocations: 2, writes: 1, heap: 160, addresses: pool }
  faults = """
    1 fault at 1 allocation site.

    door.c:41: 1 fault
      1 overrun
        line 3: wrote 1 byte at offset 16, into the red zone of a block from door.c:41
          the block of 16 bytes was allocated on line 2
    """

  reason = "line 4: this block overlaps the live block from line 2"
  with_tool(() => {
    expect check_pipe(text, "--addresses {pool}") == frame.stopped(reason, faults)
  })
}

test "a block that isn't inside the range stops the replay, even if it overlaps" with scenarios {
  text = """
    alloc 0x1ff0 8 door.c:41
    store 0x1000 4
    alloc 0x1ff4 13 can.c:95

    """

  frame = Frame { allocations: 1, writes: 1, heap: 80, addresses: pool }
  faults = """
    1 stray write.

    Near no block: 1 fault
      1 stray write
        line 2: wrote 4 bytes at 0x1000
    """

  reason = "line 3: this block isn't inside --addresses"
  with_tool(() => {
    expect check_pipe(text, "--addresses {pool}") == frame.stopped(reason, faults)
  })
}

test "a free inside a block stops the replay, and a store into a live neighbor passes"
    with scenarios {
  text = """
    alloc 0x1000 16 a.c:1
    alloc 0x1010 16 b.c:2
    store 0x100c 4
    store 0x1010 4
    store 0x100e 4
    free 0x1010
    store 0x1010 4
    free 0x1008
    store 0x1010 4

    """

  frame = Frame { allocations: 2, writes: 4, frees: 1, heap: 160, addresses: pool }
  faults = """
    2 faults at 2 allocation sites.

    a.c:1: 1 fault
      1 overrun
        line 5: wrote 4 bytes at offset 14, into the red zone of a block from a.c:1
          the block of 16 bytes was allocated on line 1

    b.c:2: 1 fault
      1 stale write
        line 7: wrote 4 bytes at offset 0, into a quarantined block from b.c:2
          the block of 16 bytes was allocated on line 2 and freed on line 6
    """

  reason = "line 8: no block with this id has been allocated"
  with_tool(() => {
    expect check_file(text, "--addresses {pool}") == frame.stopped(reason, faults)
  })
}
