// These tests run the real main on a simulated machine. Here are its exit codes, its options and
// `generate`. The tests of each other subject are in command/, and use the helpers below.
import server/scenarios { CommandResult, run_command, start_command, write_file }
import ./command/frame { Frame }

pub const stale =
  "# A late write.\n\nalloc 1 8 door.c:41\r\nfree 1\nalloc 2 8 call.c:7\nwrite 1 0 4\n"

pub fn with_tool(scene: fn()) {
  scenarios.run(main, autostart: false, files: [("stale", stale)], scene)
}

// A thorough run damages a test's input, and one damaged size could take gigabytes without a limit.
pub fn run_check(arguments: Str, stdin: [u8] = []) -> CommandResult {
  run_command("check {arguments} --heap 1M", input: stdin)
}

pub fn check_pipe(text: [u8], options: Str = "") -> CommandResult { run_check(options, text) }

pub fn check_file(text: [u8], options: Str = "") -> CommandResult {
  write_file("trace", text)
  run_check("{options} trace")
}

test "a clean trace exits with 0" with scenarios {
  with_tool(() => {
    result = check_pipe("alloc 1 8 a\nwrite 1 0 8\nfree 1\n")
    expect result.exit_code == 0 and result.stderr == ""
    expect result.stdout.contains("\nNo faults found.\n")
  })
}

test "a fault exits with 1, and its line counts comments and blank lines" with scenarios {
  with_tool(() => {
    result = run_command("check stale")
    expect result.exit_code == 1 and result.stderr == ""
    expect result.stdout.contains("door.c:41: 1 fault\n  1 stale write\n    line 6: ")
    expect run_check("-", stale) == result
  })
}

test "a reader that goes away ends the tool with 141" with scenarios {
  with_tool(() => {
    process = start_command("check stale")
    process.close_output()
    expect process.wait_for_exit(1m) == 141
  })
}

test "the options reach the heap and the report" with scenarios {
  with_tool(() => {
    expect run_command("check stale --red-zone 64 --quarantine 1K").stdout
      .contains("red zones 64 bytes, quarantine 1,024 bytes.")
    expect run_command("check stale --quarantine 0 --examples 0").stdout
      .contains("  1 stale write, escaped\n\n")
    expect run_command("check stale --heap 159").stderr
      == "liftheap: line 5: the heap has no room for this block; raise --heap, or lower --quarantine\n"
  })
}

test "the quarantine lets its oldest block go first, and one that's too large skips it"
    with scenarios {
  text = """
    alloc 1 16 a.c:1
    alloc 2 16 b.c:2
    alloc 3 16 c.c:3
    alloc 4 65 d.c:4
    free 1
    free 2
    free 4
    write 1 0 1
    write 4 0 1
    free 3
    write 1 0 1
    write 2 0 1
    alloc 5 16 e.c:5
    write 1 0 1

    """

  frame = Frame { allocations: 5, writes: 5, frees: 4, heap: 256, red_zone: 16, quarantine: 96 }
  faults = """
    5 faults at 3 allocation sites. 1 escaped the shadow map.

    a.c:1: 3 faults
      2 stale writes
        line 8: wrote 1 byte at offset 0, into a quarantined block from a.c:1
          the block of 16 bytes was allocated on line 1 and freed on line 5
        line 11: wrote 1 byte at offset 0, into a freed block from a.c:1, out of quarantine
          the block of 16 bytes was allocated on line 1 and freed on line 5
      1 stale write, escaped
        line 14: wrote 1 byte at offset 0, into a live block from e.c:5
          the block of 16 bytes was allocated on line 1 and freed on line 5

    d.c:4: 1 fault
      1 stale write
        line 9: wrote 1 byte at offset 0, into a freed block from d.c:4, out of quarantine
          the block of 65 bytes was allocated on line 4 and freed on line 7

    b.c:2: 1 fault
      1 stale write
        line 12: wrote 1 byte at offset 0, into a quarantined block from b.c:2
          the block of 16 bytes was allocated on line 2 and freed on line 6
    """

  with_tool(() => {
    expect check_pipe(text, "--red-zone 16 --quarantine 96") == frame.faulty(faults)
  })
}

test "a bad option or a missing file exits with 2, and prints no report" with scenarios {
  with_tool(() => {
    expect run_command("check x")
      == CommandResult { exit_code: 2, stderr: "liftheap: \"x\": no such file or folder\n" }

    option = each(
      "--red-zone 0",
      "--red-zone 24",
      "--heap 65G",
      "--quarantine x",
      "--examples -1",
      "--addresses 0x2000-0x1fff",
      "--addresses 0x1000",
      "--addresses",
    )
    result = run_command("check stale {option}")
    expect result.exit_code == 2 and result.stdout == ""
  })
}

test "a red zone that isn't a multiple of 16 is refused for that" with scenarios {
  with_tool(() => {
    result = check_pipe("alloc 1 8 a.c:1\n", "--red-zone 24")
    expect result.exit_code == 2 and result.stdout == "" and result.stderr.contains("multiple")
  })
}

test "check finds nothing in what generate prints" with scenarios {
  with_tool(() => {
    generated = run_command("generate --events 300 --seed 5")
    expect generated.exit_code == 0 and generated.stderr == ""
    result = check_pipe(generated.stdout)
    expect result.exit_code == 0 and result.stdout.starts_with("Replayed 300 events")
  })
}

test "check finds as many faults as generate planted" with scenarios {
  with_tool(() => {
    result = check_pipe(run_command("generate --events 300 --bugs 7").stdout)
    expect result.exit_code == 1 and result.stdout.contains("\n7 faults at ")
    expect run_command("generate --events 7 --bugs 7") == CommandResult {
      exit_code: 2,
      stderr: "liftheap: --bugs must be less than --events (see --help)\n",
    }
  })
}
