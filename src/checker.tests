import ./generator
import ./plain
import ./report
import ./samples
import ./store_samples { Layout }

const every_example = 1 << 40

fn check_in_pieces(text: [u8], setup: Setup, piece_size: Size) -> Outcome {
  var checker = Checker.new(setup), scratch = Parcel.new(), at = 0
  while at < text.size {
    from = min(at + piece_size, text.size)
    end = min(from + text[from..].find_or_end('\n') + 1, text.size)
    if not checker.add(text[at..end], edit scratch) { break }
    at = end
  }

  checker.finish()
}

fn expect_plain_answers(
  text: [u8],
  settings: heap.Settings,
  piece_size: Size,
  max_examples: Size = every_example,
  addresses: AddressRange? = none,
) {
  expected = plain.check(text, settings, max_examples, addresses)
  outcome = check_in_pieces(text, Setup { settings, max_examples, addresses }, piece_size)
  expect outcome.stop == expected.stop
  expect report.text(outcome) == expected.text
}

test "odd traces get the plain checker's report" (seed: Int, ids: samples.Ids, lines: u8, cut: u8) {
  text = samples.any_trace(seed, ids, 2 * Int(lines))
  expect_plain_answers(text, samples.any_settings(seed), Int(cut) * cut)
}

test "long odd traces get the plain checker's report" {
  set_time_limit(120s)
  seed = each(0..4)
  text = samples.any_trace(seed, each(samples.Ids.all), 5000)
  expect_plain_answers(text, samples.any_settings(seed), 3000)
}

test "a lift controller's trace gets the plain checker's report" {
  set_time_limit(120s)
  var text = List<u8>()
  generator.generate(
    generator.Plan { events: 20_000, bugs: 60, seed: 1 },
    piece => text.extend(piece),
  )
  settings = heap.Settings { limit: 1 << 30, red_zone: 32, quarantine_budget: each(0, 100_000) }
  expect_plain_answers(text, settings, 1 << 16)
}

test "a report with few examples is the plain checker's too" (
  seed: Int,
  ids: samples.Ids,
  examples: u8,
) {
  expect_plain_answers(
    samples.any_trace(seed, ids, 300),
    samples.any_settings(seed),
    2000,
    examples % 4,
  )
}

test "a line that's one byte away from a good one gets the plain checker's report" {
  set_time_limit(120s)
  line = each("alloc 0x2F 19 b#", "write 0x1 -10 0x1a", "write 1 15 02 #", "free 1")
  settings = heap.Settings { limit: 1 << 20, red_zone: 16, quarantine_budget: 1000 }
  for at in 0..line.size {
    for byte in concat(["\t\r #+-/09:@FGX`fgx", [0, 0x0c, 0xe1]]) {
      var changed = concat([line])
      changed[at] = byte
      expect_plain_answers(
        concat(["alloc 1 16 a\n", changed, "\nwrite 47 19 1\nfree 1\n"]),
        settings,
        99,
      )
    }
  }
}

test "traces with stores get the plain checker's report" (
  seed: Int,
  layout: Layout,
  lines: u8,
  cut: u8,
) {
  text = store_samples.any_trace(seed, layout, 2 * Int(lines))
  examples = each(0, 2, every_example)
  expect_plain_answers(text, samples.any_settings(seed), Int(cut) * cut, examples, layout.range())
}

test "long traces with stores get the plain checker's report" {
  set_time_limit(120s)
  (seed, layout) = (each(0..4), each(Layout.all))
  text = store_samples.any_trace(seed, layout, 5000)
  expect_plain_answers(text, samples.any_settings(seed), 3000, addresses: layout.range())
}

test "putting its write in place of any store changes nothing in the report" (
  seed: Int,
  layout: Layout,
  chosen: u64,
) {
  (text, settings) = (store_samples.any_trace(seed, layout, 200), samples.any_settings(seed))
  var lines: List<Text> = text.split('\n').map(line => copy line)
  for line, write in plain.check(text, settings, 0, layout.range()).writes {
    if (chosen >> (line % 64)) & 1 == 0 { lines[line - 1] = write }
  }

  setup = Setup { settings, max_examples: every_example, addresses: layout.range() }
  with_stores = check_in_pieces(text, setup, 1000)
  with_writes = check_in_pieces(lines.join("\n"), setup, 1000)
  expect report.text(with_writes) == report.text(with_stores)
    and with_writes.stop == with_stores.stop
}

// This compares the program with itself, and not with the plain checker.
test "free(NULL) is counted, and is otherwise like a blank line" (seed: Int, gap: u8, cut: u8) {
  // Neither trace gives a block the id 0.
  has_stores = each(false, true)
  addresses: AddressRange? = if has_stores { Layout.middle.range() } else { none }
  text = if has_stores {
    store_samples.any_trace(seed, :middle, 100)
  } else {
    samples.any_trace(seed, :serial, 100)
  }

  var with_blanks = "", with_frees = "", free_lines = List<Int>()
  for k, line in text.split('\n') {
    if k % (1 + gap % 8) == 0 {
      with_blanks.add("\n")
      with_frees.add("free 0\n")
      free_lines.push(k + free_lines.size + 1)
    }

    with_blanks.add("{line}\n")
    with_frees.add("{line}\n")
  }

  setup = Setup { settings: samples.any_settings(seed), max_examples: every_example, addresses }
  piece_size = Int(cut) * cut
  var expected = check_in_pieces(with_blanks, setup, piece_size)
  stop_line = expected.stop.map(
    stop => stop.trim_prefix("line ").cut(':').0.to_int() else panic("a stop has a line")
  )
  expected.counts.frees += free_lines.count(line => line < (stop_line else Int.max_value()))
  outcome = check_in_pieces(with_frees, setup, piece_size)
  expect outcome.stop == expected.stop and report.text(outcome) == report.text(expected)
}

// This goes by the rule in NOTES.md, a byte at a time, and not by the plain checker.
test "a store in the range is one fault unless it's wholly inside one live block" {
  blocks = "alloc 20 8 a\nalloc 28 4 a\nalloc 33 0 a\nalloc 36 6 a\nfree 36\nalloc 90 10 a\n"
  settings = heap.Settings { limit: 4096, red_zone: 16, quarantine_budget: each(0, 1000) }
  setup = Setup { settings, max_examples: 0, addresses: AddressRange { first: 10, last: 99 } }
  for address in 0..110 {
    for length in 0..14 {
      bytes = List.filled_by(length, k => address + k)
      is_fault = bytes.any(byte => 10 <= byte <= 99)
        and not [(20, 28), (28, 32), (90, 100)].any(
          ((from, to)) => bytes.all(byte => from <= byte < to)
        )
      text = "{blocks}store {address} {length}\n"
      outcome = check_in_pieces(text, setup, 99)
      expect outcome.stop is none and outcome.counts.writes == 1
      expect outcome.faults.total() == Int(is_fault)
    }
  }
}

test "stores after a stop aren't counted, whichever stage finds it" {
  stopper = each("free 1", "alloc 200 9999 a", "alloc 101 1 a", "alloc 1 1 a", "store 1")
  stores = "store 0 0\nstore 0 1\nstore 900 1\nstore 108 1\n"
  setup = Setup {
    settings: heap.Settings { limit: 4096, red_zone: 16, quarantine_budget: 0 },
    max_examples: 0,
    addresses: AddressRange { first: 100, last: 1 << 20 },
  }

  outcome = check_in_pieces("alloc 100 8 a\n{stores}{stopper}\n{stores}", setup, each(0, 999))
  expect outcome.stop is some(reason) and reason.starts_with("line 6: ")
  expect outcome.counts.writes == 4 and report.text(outcome).contains("with 1 store outside")
  expect outcome.faults.at_sites == 1 and outcome.faults.strays == 1
}
