// Tests traces that are cut short, down to those that have no events left.
import server/scenarios { CommandResult }
import ../addresses { AddressRange }
import ../heap
import ../main { check_file, check_pipe, with_tool }
import ../plain { no_newline }
import ../plain_text
import ../samples
import ../store_samples { Layout }
import ./frame { Frame }

test "a last line that a crash cut short isn't replayed" with scenarios {
  frame = Frame { allocations: 2, frees: 1, heap: 176 }
  with_tool(() => {
    cut = "alloc 1 24 door.c:41\nfree 1\nalloc 12 8 can.c:95\nfree 1"  // This was `free 12`.
    expect check_pipe(cut) == frame.stopped("line 4: {no_newline}")
  })
}

test "a last line with no newline is refused for that, whatever it holds" with scenarios {
  last = each("alloc 2 1", "free 2", "alloc 2 99999999 a", " ", "\r", "# done")
  text = "alloc 1 24 door.c:41\nfree 1\n{last}"
  frame = Frame { allocations: 1, frees: 1, heap: 96 }
  with_tool(() => {
    expect check_pipe(text) == frame.stopped("line 3: {no_newline}")
  })
}

test "a stop before a cut line keeps its own reason" with scenarios {
  (line, reason) =
    each(("free 2", "no block with this id has been allocated"), ("free", "expected free ID"))

  text = "alloc 1 24 door.c:41\n{line}\nfree 1"
  frame = Frame { allocations: 1, heap: 96 }
  with_tool(() => { expect check_pipe(text) == frame.stopped("line 2: {reason}") })
}

test "the faults before a cut line are reported" with scenarios {
  text = "alloc 1 24 door.c:41\r\nwrite 1 20 8\r\n\r\nwrite 1 24 1\r"
  frame = Frame { allocations: 1, writes: 1, heap: 96 }
  faults = """
    1 fault at 1 allocation site.

    door.c:41: 1 fault
      1 overrun
        line 2: wrote 8 bytes at offset 20, into the red zone of a block from door.c:41
          the block of 24 bytes was allocated on line 1
    """

  reason = "line 4: {no_newline}"
  with_tool(() => { expect check_file(text) == frame.stopped(reason, faults) })
}

test "a trace whose lines end with CR alone is one cut line" with scenarios {
  with_tool(() => {
    expect check_pipe("# lift 3\ralloc 1 8 door.c:41\rwrite 1 8 1\r")
      == Frame {}.stopped("line 1: {no_newline}")
  })
}

const no_events = CommandResult { exit_code: 2, stderr: "liftheap: the trace has no events\n" }

test "a trace with no events is refused" with scenarios {
  text = "{each("", "\u{feff}")}{each("", "# tracer started\n\n  \r\n")}"
  with_tool(() => {
    expect check_pipe(text) == no_events
    expect check_file(text) == no_events
  })
}

// Compares a whole run with the plain checker, from a pipe and from a small file, and with
// short names.
fn expect_plain_result(text: [u8], addresses: AddressRange? = none) {
  defaults = heap.Settings { limit: 1 << 20, red_zone: 32, quarantine_budget: 8 << 20 }
  replayed = plain.check(text, defaults, 3, addresses)
  expected = if replayed.stop is some(reason) {
    CommandResult { exit_code: 2, stdout: replayed.text, stderr: "liftheap: {reason}\n" }
  } else if replayed.events == 0 {
    no_events
  } else {
    CommandResult { exit_code: if replayed.faults == 0 { 0 } else { 1 }, stdout: replayed.text }
  }

  option = addresses.map(range => "--addresses {range.first}-{range.last}") else ""
  expect check_pipe(text, option) == expected
  expect check_file(text, option) == expected
  expect check_file(text, "{option} --short-sites") == CommandResult {
    ..expected,
    stdout: plain_text.with_short_sites(expected.stdout, replayed.sites),
  }
}

test "wherever a pipe or a small file is cut, it gets the plain result" (
  seed: Int,
  ids: samples.Ids,
  has_mark: Bool,
  cut: u16,
) with scenarios {
  whole = concat([if has_mark { "\u{feff}" } else { "" }, samples.any_trace(seed, ids, 30)])
  with_tool(() => expect_plain_result(whole[..whole.size - Int(cut) % whole.size]))
}

test "wherever a trace with stores is cut, it gets the plain result" (
  seed: Int,
  layout: Layout,
  cut: u16,
) with scenarios {
  whole = store_samples.any_trace(seed, layout, 30)
  with_tool(() => expect_plain_result(whole[..whole.size - Int(cut) % whole.size], layout.range()))
}

test "a trace with just one store has an event" with scenarios {
  text = "store {each(0, 100)} {each(0, 1)}\n"
  with_tool(() => expect_plain_result(text, AddressRange { first: 100, last: 100 }))
}

// With so few parts, a drawn trace often has no event, or just one.
table Part | text: Str {
  newline  | "\n"
  spaces   | " \t\r"
  comment  | "# free 1"
  mark     | "\u{feff}"
  alloc    | "alloc 1 8 a\n"
  overrun  | "write 1 8 1\n"
}

type Parts = List<Part> where it.size <= 6

test "a trace with few events or none gets the plain result" (parts: Parts) with scenarios {
  text = parts.map(part => part.text).join("")
  with_tool(() => expect_plain_result("{text}{each("", "\n")}"))
}
