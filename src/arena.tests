fn one_span(start: Size, size: Size) -> List<Span> {
  var spans = List<Span>()
  add_span(edit spans, start, size)
  spans
}

test "a write changes just its own bytes, and a free poisons them again" {
  for size in 0..450 {
    var arena = Arena.new(), changes = Changes { arena_size: 460, written: one_span(3, size) }
    changes.mark()
    arena.apply(changes)
    expect arena.bytes[3..3 + size].all(byte => byte == written)
    expect arena.is_poisoned(0, 3) and arena.is_poisoned(3 + size, 457 - size)

    changes.freed = one_span(3, size)
    changes.mark()
    arena.apply(changes)
    expect arena.is_poisoned(0, 460)
  }
}

test "one damaged byte is noticed just if it's inside the slot" {
  size = each(32, 48, 128, 144, 384, 400, 600)
  var longer = one_span(0, 0)
  for at in 0..700 {
    var bytes = List.filled(700, poison)
    bytes[at] = written
    expect are_poison(bytes, one_span(16, size), edit longer) == not (16 <= at < 16 + size)
  }
}

test "spans cover a range of any length" {
  size = each(0, max_span, max_span + 1, (1 << 36) - 16)
  var end = 16
  for span in one_span(16, size) {
    expect span.start() == end and span.size() >= min(size, 32)
    end += span.size()
  }

  expect end == 16 + size
}
