// These tests run the real main on a simulated machine.
import sim
import tasks
import server/scenarios { CommandResult, main_host, run_command, start_command, write_file }
import ./plain { no_newline }
import ./plain_text { what_can_escape, what_stores_hide }
import ./samples
import ./store_samples { Layout }

const stale = "# A late write.\n\nalloc 1 8 door.c:41\r\nfree 1\nalloc 2 8 call.c:7\nwrite 1 0 4\n"
const default_sizes = "red zones 32 bytes, quarantine 8,388,608 bytes"

pub fn with_tool(scene: fn()) {
  scenarios.run(main, autostart: false, files: [("stale", stale)], scene)
}

// A thorough run damages a test's input, and one damaged size could take gigabytes without a limit.
pub fn run_check(arguments: Str, stdin: [u8] = []) -> CommandResult {
  run_command("check {arguments} --heap 1M", input: stdin)
}

pub fn check_pipe(text: [u8], options: Str = "") -> CommandResult { run_check(options, text) }

pub fn check_file(text: [u8], options: Str = "") -> CommandResult {
  write_file("trace", text)
  run_check("{options} trace")
}

const limits_of_stores = "{what_can_escape}\n{what_stores_hide}"

test "a clean trace exits with 0" with scenarios {
  with_tool(() => {
    result = check_pipe("alloc 1 8 a\nwrite 1 0 8\nfree 1\n")
    expect result.exit_code == 0 and result.stderr == ""
    expect result.stdout.contains("\nNo faults found.\n")
  })
}

const no_events = CommandResult { exit_code: 2, stderr: "liftheap: the trace has no events\n" }

test "a trace with no events is refused" with scenarios {
  text = "{each("", "\u{feff}")}{each("", "# tracer started\n\n  \r\n")}"
  with_tool(() => {
    expect check_pipe(text) == no_events
    expect check_file(text) == no_events
  })
}

test "a fault exits with 1, and its line counts comments and blank lines" with scenarios {
  with_tool(() => {
    result = run_command("check stale")
    expect result.exit_code == 1 and result.stderr == ""
    expect result.stdout.contains("door.c:41: 1 fault\n  1 stale write\n    line 6: ")
    expect run_check("-", stale) == result
  })
}

test "a byte-order mark is dropped from the first line alone" with scenarios {
  with_tool(() => {
    result = check_pipe("\u{feff}alloc 1 8 a\n\u{feff}free 1\n")
    expect result.stderr == "liftheap: line 2: expected alloc, write, store or free\n"
  })
}

test "the options reach the heap and the report" with scenarios {
  with_tool(() => {
    expect run_command("check stale --red-zone 64 --quarantine 1K").stdout
      .contains("red zones 64 bytes, quarantine 1,024 bytes.")
    expect run_command("check stale --quarantine 0 --examples 0").stdout
      .contains("  1 stale write, escaped\n\n")
    expect run_command("check stale --heap 159").stderr
      == "liftheap: line 5: the heap has no room for this block; raise --heap, or lower --quarantine\n"
  })
}

test "a bad line stops the replay, and the faults before it are still reported" with scenarios {
  (line, reason) = each(
    ("write 2 0", "expected write ID OFFSET LENGTH"),
    ("free 3", "no block with this id has been allocated"),
    ("alloc 2 1 a", "this id is still in use by the block from line 5"),
  )

  with_tool(() => {
    result = check_pipe("{stale}{line}\nfree 1\n")
    expect result.exit_code == 2 and result.stderr == "liftheap: line 7: {reason}\n"
    expect result.stdout.starts_with("INCOMPLETE") and result.stdout.contains("door.c:41: 1 fault")
  })
}

// The result of a replay that stops with no fault so far.
fn stopped_clean(events: Str, heap_size: Int, reason: Str) -> CommandResult {
  CommandResult {
    exit_code: 2,
    stdout: """
      INCOMPLETE: the replay stopped before the end.
      Replayed {events}.
      Heap {heap_size} bytes, shadow map {heap_size / 16} bytes, {default_sizes}.

      No faults found before the stop.

      {what_can_escape}
      """,
    stderr: "liftheap: {reason}\n",
  }
}

test "a full heap leaves the quarantine alone, and the report doesn't pass for clean"
    with scenarios {
  with_tool(() => {
    expect run_command(
      "check --heap 96",
      input: "alloc 1 8 door.c:41\nfree 1\nalloc 2 8 door.c:41\n",
    )
      == stopped_clean(
        "2 events: 1 allocation, 0 writes and 1 free",
        80,
        "line 3: the heap has no room for this block; raise --heap, or lower --quarantine",
      )
  })
}

test "an unknown event's reason names stores, even without --addresses" with scenarios {
  with_tool(() => {
    expect check_pipe("alloc 1 24 src/doors/door.c:41\nwrit 1 0 4\n") == stopped_clean(
      "1 event: 1 allocation, 0 writes and 0 frees",
      96,
      "line 2: expected alloc, write, store or free",
    )
  })
}

test "a last line that a crash cut short isn't replayed" with scenarios {
  with_tool(() => {
    cut = "alloc 1 24 door.c:41\nfree 1\nalloc 12 8 can.c:95\nfree 1"  // This was `free 12`.
    expect check_pipe(cut)
      == stopped_clean("3 events: 2 allocations, 0 writes and 1 free", 176, "line 4: {no_newline}")
  })
}

test "a last line with no newline is refused for that, whatever it holds" with scenarios {
  last = each("alloc 2 1", "free 2", "alloc 2 99999999 a", " ", "\r", "# done")
  with_tool(() => {
    expect check_pipe("alloc 1 24 door.c:41\nfree 1\n{last}")
      == stopped_clean("2 events: 1 allocation, 0 writes and 1 free", 96, "line 3: {no_newline}")
  })
}

test "a stop before a cut line keeps its own reason" with scenarios {
  (line, reason) =
    each(("free 2", "no block with this id has been allocated"), ("free", "expected free ID"))

  with_tool(() => {
    expect check_pipe("alloc 1 24 door.c:41\n{line}\nfree 1")
      == stopped_clean("1 event: 1 allocation, 0 writes and 0 frees", 96, "line 2: {reason}")
  })
}

test "the faults before a cut line are reported" with scenarios {
  with_tool(() => {
    expect check_file("alloc 1 24 door.c:41\r\nwrite 1 20 8\r\n\r\nwrite 1 24 1\r")
      == CommandResult {
        exit_code: 2,
        stdout: """
          INCOMPLETE: the replay stopped before the end.
          Replayed 2 events: 1 allocation, 1 write and 0 frees.
          Heap 96 bytes, shadow map 6 bytes, {default_sizes}.

          1 fault at 1 allocation site.

          door.c:41: 1 fault
            1 overrun
              line 2: wrote 8 bytes at offset 20, into the red zone of a block from door.c:41
                the block of 24 bytes was allocated on line 1

          {what_can_escape}
          """,
        stderr: "liftheap: line 4: {no_newline}\n",
      }
  })
}

test "a trace whose lines end with CR alone is one cut line" with scenarios {
  with_tool(() => {
    expect check_pipe("# lift 3\ralloc 1 8 door.c:41\rwrite 1 8 1\r")
      == stopped_clean("0 events: 0 allocations, 0 writes and 0 frees", 0, "line 1: {no_newline}")
  })
}

test "a stop before the first event gets a report and its own reason" with scenarios {
  (text, reason) = each(
    ("# started\nboot\n", "line 2: expected alloc, write, store or free"),
    ("free 1\n", "line 1: no block with this id has been allocated"),
    ("\u{feff} ", "line 1: {no_newline}"),
  )

  with_tool(() => {
    expect check_pipe(text)
      == stopped_clean("0 events: 0 allocations, 0 writes and 0 frees", 0, reason)
  })
}

// Compares a whole run with the plain checker, from a pipe and from a small file, and with
// short names.
fn expect_plain_result(text: [u8], addresses: AddressRange? = none) {
  defaults = heap.Settings { limit: 1 << 20, red_zone: 32, quarantine_budget: 8 << 20 }
  replayed = plain.check(text, defaults, 3, addresses)
  expected = if replayed.stop is some(reason) {
    CommandResult { exit_code: 2, stdout: replayed.text, stderr: "liftheap: {reason}\n" }
  } else if replayed.events == 0 {
    no_events
  } else {
    CommandResult { exit_code: if replayed.faults == 0 { 0 } else { 1 }, stdout: replayed.text }
  }

  option = addresses.map(range => "--addresses {range.first}-{range.last}") else ""
  expect check_pipe(text, option) == expected
  expect check_file(text, option) == expected
  expect check_file(text, "{option} --short-sites") == CommandResult {
    ..expected,
    stdout: plain_text.with_short_sites(expected.stdout, replayed.sites),
  }
}

test "wherever a pipe or a small file is cut, it gets the plain result" (
  seed: Int,
  ids: samples.Ids,
  has_mark: Bool,
  cut: u16,
) with scenarios {
  whole = concat([if has_mark { "\u{feff}" } else { "" }, samples.any_trace(seed, ids, 30)])
  with_tool(() => expect_plain_result(whole[..whole.size - Int(cut) % whole.size]))
}

test "wherever a trace with stores is cut, it gets the plain result" (
  seed: Int,
  layout: Layout,
  cut: u16,
) with scenarios {
  whole = store_samples.any_trace(seed, layout, 30)
  with_tool(() => expect_plain_result(whole[..whole.size - Int(cut) % whole.size], layout.range()))
}

test "a trace with just one store has an event" with scenarios {
  text = "store {each(0, 100)} {each(0, 1)}\n"
  with_tool(() => expect_plain_result(text, AddressRange { first: 100, last: 100 }))
}

// With so few parts, a drawn trace often has no event, or just one.
table Part | text: Str {
  newline  | "\n"
  spaces   | " \t\r"
  comment  | "# free 1"
  mark     | "\u{feff}"
  alloc    | "alloc 1 8 a\n"
  overrun  | "write 1 8 1\n"
}

type Parts = List<Part> where it.size <= 6

test "a trace with few events or none gets the plain result" (parts: Parts) with scenarios {
  text = parts.map(part => part.text).join("")
  with_tool(() => expect_plain_result("{text}{each("", "\n")}"))
}

const trace_changed = CommandResult {
  exit_code: 2,
  stderr: "liftheap: the trace changed while it was being checked; check a copy\n",
}

table Meddling | changes_bytes: Bool {
  overwrite    | true
  cut          | true
  add_to       | true
  rename       | false
  rename_over  | false
  remove       | false
}

fn meddle(meddling: Meddling, other: [u8]) {
  match meddling {
    :overwrite => io.open_to_write("trace").write_at(0, other)
    :cut => io.open_to_write("trace").resize(other.size / 2)
    :add_to => io.open_to_write("trace").add("free 1\n")
    :rename => io.rename("trace", "elsewhere")
    :rename_over => io.save("trace", other)
    :remove => io.remove("trace")
  }
}

test "whenever a file is changed, it gets one version's report or is refused" with scenarios {
  set_time_limit(120s)

  // Each version takes several reads, and has a fault where the other has none.
  (filler, ending) = ("# {"-".repeat(9000)}\n", each("", "stop\n"))
  first = "alloc 1 8 a\nwrite 1 0 8\n{filler}write 1 1 8\n{ending}"
  second = "alloc 1 8 a\nwrite 1 1 8\n{filler}write 1 0 8\n{ending}"
  meddling = each(Meddling.all)
  with_tool(() => {
    write_file("trace", first)
    as_it_was = run_check("trace")
    var results = List<CommandResult>(), as_it_became = as_it_was
    loop {
      write_file("trace", first)
      _ = tasks.sleep(1s)
      (result, meddled) = sim.pause_at_file_operation(
        results.size + 1,
        1m,
        () => run_check("trace"),
        _ => main_host().run_function(() => meddle(meddling, second)),
      )
      if meddled is none { break }

      results.push(result)
      as_it_became = run_check("trace")
    }

    // The earliest changes come before the check has looked at the file.
    results.dedup()
    expect results == [as_it_became, if meddling.changes_bytes { trace_changed } else { as_it_was }]
  })
}

test "a bad option or a missing file exits with 2, and prints no report" with scenarios {
  with_tool(() => {
    expect run_command("check x")
      == CommandResult { exit_code: 2, stderr: "liftheap: \"x\": no such file or folder\n" }

    option = each(
      "--red-zone 0",
      "--red-zone 24",
      "--heap 65G",
      "--quarantine x",
      "--examples -1",
      "--addresses 0x2000-0x1fff",
      "--addresses 0x1000",
      "--addresses",
    )
    result = run_command("check stale {option}")
    expect result.exit_code == 2 and result.stdout == ""
  })
}

test "a reader that goes away ends the tool with 141" with scenarios {
  with_tool(() => {
    process = start_command("check stale")
    process.close_output()
    expect process.wait_for_exit(1m) == 141
  })
}

test "check finds nothing in what generate prints" with scenarios {
  with_tool(() => {
    generated = run_command("generate --events 300 --seed 5")
    expect generated.exit_code == 0 and generated.stderr == ""
    result = check_pipe(generated.stdout)
    expect result.exit_code == 0 and result.stdout.starts_with("Replayed 300 events")
  })
}

test "check finds as many faults as generate planted" with scenarios {
  with_tool(() => {
    result = check_pipe(run_command("generate --events 300 --bugs 7").stdout)
    expect result.exit_code == 1 and result.stdout.contains("\n7 faults at ")
    expect run_command("generate --events 7 --bugs 7") == CommandResult {
      exit_code: 2,
      stderr: "liftheap: --bugs must be less than --events (see --help)\n",
    }
  })
}

test "free(NULL) counts as a free, and does nothing else" with scenarios {
  with_tool(() => {
    expect check_file("free 0\nalloc 1 8 a.c:1\nwrite 1 0 8\nfree 0x0\nfree 1\nfree 0\n")
      == CommandResult {
        stdout: """
          Replayed 6 events: 1 allocation, 1 write and 4 frees.
          Heap 80 bytes, shadow map 5 bytes, {default_sizes}.

          No faults found.

          {what_can_escape}
          """,
      }

    result = check_pipe("alloc 1 8 a.c:1\nfree 0\nwrite 1 8 1\n")
    expect result.exit_code == 1
      and result.stdout.contains("\na.c:1: 1 fault\n  1 overrun\n    line 3: ")
  })
}

test "a write through NULL still stops the replay" with scenarios {
  text = "alloc 0x1000 8 a.c:1\nfree 0\nstore 0x1008 1\nfree 0\nwrite 0 0 4\nstore 0x1008 1\n"
  with_tool(() => {
    expect check_pipe(text, "--addresses 0x1000-0x1fff") == CommandResult {
      exit_code: 2,
      stdout: """
        INCOMPLETE: the replay stopped before the end.
        Replayed 4 events: 1 allocation, 1 write and 2 frees.
        Heap 80 bytes, shadow map 5 bytes, {default_sizes}.
        Addresses 0x1000 to 0x1fff, with 0 stores outside them.

        1 fault at 1 allocation site.

        a.c:1: 1 fault
          1 overrun
            line 3: wrote 1 byte at offset 8, into the red zone of a block from a.c:1
              the block of 8 bytes was allocated on line 1

        {limits_of_stores}
        """,
      stderr: "liftheap: line 5: no block with this id has been allocated\n",
    }
  })
}

test "0 is an ordinary id once a block has had it" with scenarios {
  text = "free 0\nalloc 0 8 a.c:1\nfree 0\nfree 0\nwrite 0 0 4\n"
  with_tool(() => {
    expect check_pipe(text) == CommandResult {
      exit_code: 1,
      stdout: """
        Replayed 5 events: 1 allocation, 1 write and 3 frees.
        Heap 80 bytes, shadow map 5 bytes, {default_sizes}.

        2 faults at 1 allocation site.

        a.c:1: 2 faults
          1 double free
            line 4: freed again
              the block of 8 bytes was allocated on line 2 and freed on line 3
          1 stale write
            line 5: wrote 4 bytes at offset 0, into a quarantined block from a.c:1
              the block of 8 bytes was allocated on line 2 and freed on line 3

        {what_can_escape}
        """,
    }
  })
}

test "a stale write through a reused id is blamed on the new block, as README.md warns"
    with scenarios {
  text = "alloc 0x1000 64 a.c:1\nfree 0x1000\nalloc 0x1000 8 b.c:2\nwrite 0x1000 32 4\n"
  with_tool(() => {
    result = check_pipe(text)
    expect result.exit_code == 1 and result.stdout.contains("\nb.c:2: 1 fault\n  1 overrun\n")
  })
}

test "the quarantine lets its oldest block go first, and one that's too large skips it"
    with scenarios {
  text = """
    alloc 1 16 a.c:1
    alloc 2 16 b.c:2
    alloc 3 16 c.c:3
    alloc 4 65 d.c:4
    free 1
    free 2
    free 4
    write 1 0 1
    write 4 0 1
    free 3
    write 1 0 1
    write 2 0 1
    alloc 5 16 e.c:5
    write 1 0 1

    """

  with_tool(() => {
    expect check_pipe(text, "--red-zone 16 --quarantine 96") == CommandResult {
      exit_code: 1,
      stdout: """
        Replayed 14 events: 5 allocations, 5 writes and 4 frees.
        Heap 256 bytes, shadow map 16 bytes, red zones 16 bytes, quarantine 96 bytes.

        5 faults at 3 allocation sites. 1 escaped the shadow map.

        a.c:1: 3 faults
          2 stale writes
            line 8: wrote 1 byte at offset 0, into a quarantined block from a.c:1
              the block of 16 bytes was allocated on line 1 and freed on line 5
            line 11: wrote 1 byte at offset 0, into a freed block from a.c:1, out of quarantine
              the block of 16 bytes was allocated on line 1 and freed on line 5
          1 stale write, escaped
            line 14: wrote 1 byte at offset 0, into a live block from e.c:5
              the block of 16 bytes was allocated on line 1 and freed on line 5

        d.c:4: 1 fault
          1 stale write
            line 9: wrote 1 byte at offset 0, into a freed block from d.c:4, out of quarantine
              the block of 65 bytes was allocated on line 4 and freed on line 7

        b.c:2: 1 fault
          1 stale write
            line 12: wrote 1 byte at offset 0, into a quarantined block from b.c:2
              the block of 16 bytes was allocated on line 2 and freed on line 6

        {what_can_escape}
        """,
    }
  })
}

test "no free, store or site counts from a full heap on" with scenarios {
  text = """
    alloc 0x1000 8 lift/front/door.c:41
    alloc 0x1100 8 lift/can.c:95
    free 0
    free 0x1000
    free 0x1000
    store 0x1800 4
    store 0x3000 4
    store 0x1800 0
    alloc 0x1200 8 lift/rear/door.c:41
    free 0
    free 0x1000
    store 0x1800 4
    store 0x3000 4

    """

  with_tool(() => {
    expect run_command("check --heap 200 --addresses 0x1000-0x1fff --short-sites", input: text)
      == CommandResult {
        exit_code: 2,
        stdout: """
          INCOMPLETE: the replay stopped before the end.
          Replayed 8 events: 2 allocations, 3 writes and 3 frees.
          Heap 160 bytes, shadow map 10 bytes, {default_sizes}.
          Addresses 0x1000 to 0x1fff, with 1 store outside them.

          1 fault at 1 allocation site, and 1 stray write.

          door.c:41: 1 fault
            1 double free
              line 5: freed again
                the block of 8 bytes was allocated on line 1 and freed on line 4

          Near no block: 1 fault
            1 stray write
              line 6: wrote 4 bytes at 0x1800

          {limits_of_stores}
          """,
        stderr: "liftheap: line 9: the heap has no room for this block; raise --heap, or lower --quarantine\n",
      }
  })
}

test "an id is the same however it's spelled, and means its latest block" with scenarios {
  text = """
    \u{feff}alloc 0x1000 64 a.c:1
    free 4096
    write 0x1000 99 0
    alloc\t0x1000  8 b.c:2 # the same address
    write 0x1000 0 8
    write 0x1000 32 4
    write 0x1000 4000 1

    """

  with_tool(() => {
    expect run_check("-", text) == CommandResult {
      exit_code: 1,
      stdout: """
        Replayed 7 events: 2 allocations, 4 writes and 1 free.
        Heap 208 bytes, shadow map 13 bytes, {default_sizes}.

        2 faults at 1 allocation site.

        b.c:2: 2 faults
          2 overruns
            line 6: wrote 4 bytes at offset 32, into the red zone of a block from b.c:2
              the block of 8 bytes was allocated on line 4
            line 7: wrote 1 byte at offset 4000, outside the heap
              the block of 8 bytes was allocated on line 4

        {what_can_escape}
        """,
    }
  })
}

test "a block that no heap could hold stops the replay, and hides later faults" with scenarios {
  text = """
    alloc 1 8 a.c:1
    alloc 2 0xffffffffffffffff b.c:2
    write 1 8 1

    """

  with_tool(() => {
    expect check_pipe(text) == CommandResult {
      exit_code: 2,
      stdout: """
        INCOMPLETE: the replay stopped before the end.
        Replayed 1 event: 1 allocation, 0 writes and 0 frees.
        Heap 80 bytes, shadow map 5 bytes, {default_sizes}.

        No faults found before the stop.

        {what_can_escape}
        """,
      stderr: "liftheap: line 2: the heap has no room for this block; raise --heap, or lower --quarantine\n",
    }
  })
}

test "a red zone that isn't a multiple of 16 is refused for that" with scenarios {
  with_tool(() => {
    result = check_pipe("alloc 1 8 a.c:1\n", "--red-zone 24")
    expect result.exit_code == 2 and result.stdout == "" and result.stderr.contains("multiple")
  })
}
