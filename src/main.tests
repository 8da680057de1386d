// These tests run the real main on a simulated machine.
import sim
import tasks
import server/scenarios { CommandResult, main_host, run_command, start_command, write_file }
import ./plain_text { what_can_escape }

pub const stale =
  "# A late write.\n\nalloc 1 8 door.c:41\r\nfree 1\nalloc 2 8 call.c:7\nwrite 1 0 4\n"

const default_sizes = "red zones 32 bytes, quarantine 8,388,608 bytes"

pub fn with_tool(scene: fn()) {
  scenarios.run(main, autostart: false, files: [("stale", stale)], scene)
}

// A thorough run damages a test's input, and one damaged size could take gigabytes without a limit.
pub fn run_check(arguments: Str, stdin: [u8] = []) -> CommandResult {
  run_command("check {arguments} --heap 1M", input: stdin)
}

pub fn check_pipe(text: [u8], options: Str = "") -> CommandResult { run_check(options, text) }

pub fn check_file(text: [u8], options: Str = "") -> CommandResult {
  write_file("trace", text)
  run_check("{options} trace")
}

test "a clean trace exits with 0" with scenarios {
  with_tool(() => {
    result = check_pipe("alloc 1 8 a\nwrite 1 0 8\nfree 1\n")
    expect result.exit_code == 0 and result.stderr == ""
    expect result.stdout.contains("\nNo faults found.\n")
  })
}

test "a fault exits with 1, and its line counts comments and blank lines" with scenarios {
  with_tool(() => {
    result = run_command("check stale")
    expect result.exit_code == 1 and result.stderr == ""
    expect result.stdout.contains("door.c:41: 1 fault\n  1 stale write\n    line 6: ")
    expect run_check("-", stale) == result
  })
}

test "the options reach the heap and the report" with scenarios {
  with_tool(() => {
    expect run_command("check stale --red-zone 64 --quarantine 1K").stdout
      .contains("red zones 64 bytes, quarantine 1,024 bytes.")
    expect run_command("check stale --quarantine 0 --examples 0").stdout
      .contains("  1 stale write, escaped\n\n")
    expect run_command("check stale --heap 159").stderr
      == "liftheap: line 5: the heap has no room for this block; raise --heap, or lower --quarantine\n"
  })
}

const trace_changed = CommandResult {
  exit_code: 2,
  stderr: "liftheap: the trace changed while it was being checked; check a copy\n",
}

table Meddling | changes_bytes: Bool {
  overwrite    | true
  cut          | true
  add_to       | true
  rename       | false
  rename_over  | false
  remove       | false
}

fn meddle(meddling: Meddling, other: [u8]) {
  match meddling {
    :overwrite => io.open_to_write("trace").write_at(0, other)
    :cut => io.open_to_write("trace").resize(other.size / 2)
    :add_to => io.open_to_write("trace").add("free 1\n")
    :rename => io.rename("trace", "elsewhere")
    :rename_over => io.save("trace", other)
    :remove => io.remove("trace")
  }
}

test "whenever a file is changed, it gets one version's report or is refused" with scenarios {
  set_time_limit(120s)

  // Each version takes several reads, and has a fault where the other has none.
  (filler, ending) = ("# {"-".repeat(9000)}\n", each("", "stop\n"))
  first = "alloc 1 8 a\nwrite 1 0 8\n{filler}write 1 1 8\n{ending}"
  second = "alloc 1 8 a\nwrite 1 1 8\n{filler}write 1 0 8\n{ending}"
  meddling = each(Meddling.all)
  with_tool(() => {
    write_file("trace", first)
    as_it_was = run_check("trace")
    var results = List<CommandResult>(), as_it_became = as_it_was
    loop {
      write_file("trace", first)
      _ = tasks.sleep(1s)
      (result, meddled) = sim.pause_at_file_operation(
        results.size + 1,
        1m,
        () => run_check("trace"),
        _ => main_host().run_function(() => meddle(meddling, second)),
      )
      if meddled is none { break }

      results.push(result)
      as_it_became = run_check("trace")
    }

    // The earliest changes come before the check has looked at the file.
    results.dedup()
    expect results == [as_it_became, if meddling.changes_bytes { trace_changed } else { as_it_was }]
  })
}

test "a bad option or a missing file exits with 2, and prints no report" with scenarios {
  with_tool(() => {
    expect run_command("check x")
      == CommandResult { exit_code: 2, stderr: "liftheap: \"x\": no such file or folder\n" }

    option = each(
      "--red-zone 0",
      "--red-zone 24",
      "--heap 65G",
      "--quarantine x",
      "--examples -1",
      "--addresses 0x2000-0x1fff",
      "--addresses 0x1000",
      "--addresses",
    )
    result = run_command("check stale {option}")
    expect result.exit_code == 2 and result.stdout == ""
  })
}

test "a reader that goes away ends the tool with 141" with scenarios {
  with_tool(() => {
    process = start_command("check stale")
    process.close_output()
    expect process.wait_for_exit(1m) == 141
  })
}

test "check finds nothing in what generate prints" with scenarios {
  with_tool(() => {
    generated = run_command("generate --events 300 --seed 5")
    expect generated.exit_code == 0 and generated.stderr == ""
    result = check_pipe(generated.stdout)
    expect result.exit_code == 0 and result.stdout.starts_with("Replayed 300 events")
  })
}

test "check finds as many faults as generate planted" with scenarios {
  with_tool(() => {
    result = check_pipe(run_command("generate --events 300 --bugs 7").stdout)
    expect result.exit_code == 1 and result.stdout.contains("\n7 faults at ")
    expect run_command("generate --events 7 --bugs 7") == CommandResult {
      exit_code: 2,
      stderr: "liftheap: --bugs must be less than --events (see --help)\n",
    }
  })
}

test "the quarantine lets its oldest block go first, and one that's too large skips it"
    with scenarios {
  text = """
    alloc 1 16 a.c:1
    alloc 2 16 b.c:2
    alloc 3 16 c.c:3
    alloc 4 65 d.c:4
    free 1
    free 2
    free 4
    write 1 0 1
    write 4 0 1
    free 3
    write 1 0 1
    write 2 0 1
    alloc 5 16 e.c:5
    write 1 0 1

    """

  with_tool(() => {
    expect check_pipe(text, "--red-zone 16 --quarantine 96") == CommandResult {
      exit_code: 1,
      stdout: """
        Replayed 14 events: 5 allocations, 5 writes and 4 frees.
        Heap 256 bytes, shadow map 16 bytes, red zones 16 bytes, quarantine 96 bytes.

        5 faults at 3 allocation sites. 1 escaped the shadow map.

        a.c:1: 3 faults
          2 stale writes
            line 8: wrote 1 byte at offset 0, into a quarantined block from a.c:1
              the block of 16 bytes was allocated on line 1 and freed on line 5
            line 11: wrote 1 byte at offset 0, into a freed block from a.c:1, out of quarantine
              the block of 16 bytes was allocated on line 1 and freed on line 5
          1 stale write, escaped
            line 14: wrote 1 byte at offset 0, into a live block from e.c:5
              the block of 16 bytes was allocated on line 1 and freed on line 5

        d.c:4: 1 fault
          1 stale write
            line 9: wrote 1 byte at offset 0, into a freed block from d.c:4, out of quarantine
              the block of 65 bytes was allocated on line 4 and freed on line 7

        b.c:2: 1 fault
          1 stale write
            line 12: wrote 1 byte at offset 0, into a quarantined block from b.c:2
              the block of 16 bytes was allocated on line 2 and freed on line 6

        {what_can_escape}
        """,
    }
  })
}

test "a red zone that isn't a multiple of 16 is refused for that" with scenarios {
  with_tool(() => {
    result = check_pipe("alloc 1 8 a.c:1\n", "--red-zone 24")
    expect result.exit_code == 2 and result.stdout == "" and result.stderr.contains("multiple")
  })
}
