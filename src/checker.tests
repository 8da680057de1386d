import ./generator
import ./plain
import ./samples

const every_example = 1 << 40

fn check_in_pieces(
  text: [u8],
  settings: heap.Settings,
  piece_size: Size,
  max_examples: Size,
) -> Outcome {
  var checker = Checker.new(settings, max_examples), scratch = Parcel.new(), at = 0
  while at < text.size {
    from = min(at + piece_size, text.size)
    end = min(from + text[from..].find_or_end('\n') + 1, text.size)
    if not checker.add(text[at..end], edit scratch) { break }
    at = end
  }

  checker.finish()
}

fn expect_plain_answers(
  text: [u8],
  settings: heap.Settings,
  piece_size: Size,
  max_examples: Size = every_example,
) {
  expected = plain.check(text, settings, max_examples)
  outcome = check_in_pieces(text, settings, piece_size, max_examples)
  expect outcome.stop == expected.stop
  expect outcome.text() == expected.text
}

test "odd traces get the plain checker's report" (seed: Int, ids: samples.Ids, lines: u8, cut: u8) {
  text = samples.any_trace(seed, ids, 2 * Int(lines))
  expect_plain_answers(text, samples.any_settings(seed), Int(cut) * cut)
}

test "long odd traces get the plain checker's report" {
  set_time_limit(120s)
  seed = each(0..4)
  text = samples.any_trace(seed, each(samples.Ids.all), 5000)
  expect_plain_answers(text, samples.any_settings(seed), 3000)
}

test "a lift controller's trace gets the plain checker's report" {
  set_time_limit(120s)
  var text = List<u8>()
  generator.generate(
    generator.Plan { events: 20_000, bugs: 60, seed: 1 },
    piece => text.extend(piece),
  )
  settings = heap.Settings { limit: 1 << 30, red_zone: 32, quarantine_budget: each(0, 100_000) }
  expect_plain_answers(text, settings, 1 << 16)
}

test "a report with few examples is the plain checker's too" (
  seed: Int,
  ids: samples.Ids,
  examples: u8,
) {
  expect_plain_answers(
    samples.any_trace(seed, ids, 300),
    samples.any_settings(seed),
    2000,
    examples % 4,
  )
}

test "a line that's one byte away from a good one gets the plain checker's report" {
  set_time_limit(120s)
  line = each("alloc 0x2F 19 b#", "write 0x1 -10 0x1a", "write 1 15 02 #", "free 1")
  settings = heap.Settings { limit: 1 << 20, red_zone: 16, quarantine_budget: 1000 }
  for at in 0..line.size {
    for byte in concat(["\t\r #+-/09:@FGX`fgx", [0, 0x0c, 0xe1]]) {
      var changed = concat([line])
      changed[at] = byte
      expect_plain_answers(
        concat(["alloc 1 16 a\n", changed, "\nwrite 47 19 1\nfree 1\n"]),
        settings,
        99,
      )
    }
  }
}
