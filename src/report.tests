import ./checker { Checker, Parcel, Setup }
import ./samples { trace_of }

// Reports on lines that are separated by semicolons. The quarantine holds one small block.
fn report_on(script: [u8], max_examples: Size = 1, short_sites: Bool = false) -> Text {
  settings = heap.Settings { limit: 4096, red_zone: 16, quarantine_budget: 48 }
  var checker = Checker.new(Setup { settings, max_examples }), scratch = Parcel.new()
  expect checker.add(trace_of(script), edit scratch)
  var outcome = checker.finish()
  if short_sites { outcome.sites.shorten(outcome.faults.named_sites()) }
  text(outcome)
}

test "even a clean report says what can escape" {
  expect report_on("alloc 1 16 a; write 1 0 16; free 1") == """
    Replayed 3 events: 1 allocation, 1 write and 1 free.
    Heap 48 bytes, shadow map 3 bytes, red zones 16 bytes, quarantine 48 bytes.

    No faults found.

    {what_can_escape}
    """
}

test "faults are grouped by site and kind, with the worst site first" {
  script = "alloc 1 16 a; alloc 2 9 b; write 1 48 2; write 2 9 1; write 2 0 10; free 2; "
    + "write 2 0 4; free 2"
  expect report_on(script) == """
    Replayed 8 events: 2 allocations, 4 writes and 2 frees.
    Heap 96 bytes, shadow map 6 bytes, red zones 16 bytes, quarantine 48 bytes.

    5 faults at 2 allocation sites. 1 escaped the shadow map.

    b: 4 faults
      2 overruns
        line 4: wrote 1 byte at offset 9, into the red zone of a block from b
          the block of 9 bytes was allocated on line 2
        and 1 more
      1 stale write
        line 7: wrote 4 bytes at offset 0, into a quarantined block from b
          the block of 9 bytes was allocated on line 2 and freed on line 6
      1 double free
        line 8: freed again
          the block of 9 bytes was allocated on line 2 and freed on line 6

    a: 1 fault
      1 overrun, escaped
        line 3: wrote 2 bytes at offset 48, into a live block from b
          the block of 16 bytes was allocated on line 1

    {what_can_escape}
    """
}

test "with no examples, there are only counts" {
  expect report_on("alloc 1 1 a; write 1 1 1; write 1 -99 1", 0)
    .contains("\na: 2 faults\n  1 overrun\n  1 underrun\n\n")
}

test "a site's name can't control the terminal" {
  expect report_on("alloc 1 1 a\u{1b}[2J; write 1 1 1").contains("\na<byte 1b>[2J: 1 fault\n")
}

test "sites whose names aren't UTF-8 can still be told apart" {
  // These are tür.c:9 and tör.c:9 in Latin-1.
  script = concat(["alloc 1 1 t", [0xfc], "r.c:9; alloc 2 1 t", [0xf6], "r.c:9; write 1 48 1"])
  text = report_on(script)
  expect text.contains("\nt<byte fc>r.c:9: 1 fault\n")
  expect text.contains("into a live block from t<byte f6>r.c:9\n")
}

const two_ramps = "alloc 1 16 lift/motor/ramp.c:7; alloc 2 16 lift/cabin/ramp.c:7"

test "two headings are never shortened to the same name" {
  text = report_on("{two_ramps}; write 1 16 1; write 2 16 1", 0, short_sites: true)
  expect text.contains("\nmotor/ramp.c:7: 1 fault\n  1 overrun\n\ncabin/ramp.c:7: 1 fault\n")
}

test "a write that lands on another site's block doesn't seem to land on its own" {
  text = report_on("{two_ramps}; write 1 48 1", short_sites: true)
  expect text.contains("\nmotor/ramp.c:7: 1 fault\n")
  expect text.contains("into a live block from cabin/ramp.c:7\n")
}

test "a site that the report doesn't name still makes another keep a folder" {
  expect report_on("{two_ramps}; write 1 16 1", short_sites: true)
    .contains("\nmotor/ramp.c:7: 1 fault\n")
  expect report_on("{two_ramps}; write 1 48 1", 0, short_sites: true)
    .contains("\nmotor/ramp.c:7: 1 fault\n")
}

// The site's name in the heading of a report on one block.
fn heading_for(site: [u8]) -> Text {
  settings = heap.Settings { limit: 4096, red_zone: 16, quarantine_budget: 0 }
  var checker = Checker.new(Setup { settings, max_examples: 0 }), scratch = Parcel.new()
  expect checker.add(concat(["alloc 1 1 ", site, "\nwrite 1 1 1\n"]), edit scratch)
  text(checker.finish()).lines()[5].trim_suffix(": 1 fault")
}

fn read_back(shown: Str) -> List<u8> {
  (plain, rest) = shown.cut_text("<byte ")
  escaped = rest else return concat([plain])
  concat([
    plain,
    [u8(escaped[..2].parse_digits(16) else panic("not hex"))],
    read_back(escaped[3..]),
  ])
}

test "a report gives any site's exact name, and is safe to print" (bytes: List<u8>, text: Text) {
  name = concat(["a", text, each("", "<byte", "\u{fffd}"), bytes])
    .filter(byte => byte is not ' ' | '\t' | '\r' | '\n')
  shown = heading_for(name)
  expect read_back(shown) == name and not shown.char_list().any(char => char.is_unsafe_to_print())
  if name.utf8() is some(valid) and not valid.char_list().any(char => char.is_unsafe_to_print()) {
    expect shown == valid
  }
}
