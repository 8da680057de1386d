// The heap's bytes. Every byte outside a live block is poison.
//
// The heap's bookkeeping never reads them, so it lists what to do here, and another core can do it.
import cpu/simd512

pub const poison: u8 = 0xdd

// A trace doesn't record what was written, so every write stores this.
const written: u8 = 0x57

// This many bytes are filled at once.
const row_size = 64

// A range of the arena, with its start in the high 36 bits.
pub type Span = distinct u64

const size_bits = 28
const max_span = (1 << size_bits) - 1

pub inline fn span_of(start: u64, size: u64) -> Span {
  require start < 1 << (64 - size_bits), size <= max_span
  claim result.start() == start and result.size() == size

  Span((start << size_bits) | size)
}

pub spec fn Span.has(self, address: Int) -> Bool { @start() <= address < @start() + @size() }

// Whether a span from `first` on has this address.
pub spec fn covers(spans: [Span], first: Int, address: Int) -> Bool {
  any i in max(first, 0)..spans.size { spans[i].has(address) }
}

inline fn Span.start(self) -> Size { Int(u64(self) >> size_bits) }
inline fn Span.size(self) -> Size { Int(u64(self) & max_span) }

// Returns 1 or 0. A carry takes fewer instructions than a comparison.
inline fn Span.exceeds(self, size: u16) -> Size {
  claim result == Int(@size() > size)

  (@size() + (max_span - Int(size))) >> size_bits
}

// A very long range becomes several spans.
pub inline fn add_span(edit spans: List<Span>, start: Size, size: Size) {
  claim (old spans).is_prefix_of(spans)
  claim every address: Int {
    covers(spans, old spans.size, address) == (start <= address < start + size)
  }

  if size > max_span { return spans.append(cut_up(start, size)) }
  spans.push(span_of(u64(start), u64(size)))
}

fn cut_up(start: Size, size: Size) -> List<Span> {
  claim every address: Int {
    covers(result, 0, address) == (start <= address < start + size)
  }

  if size <= max_span { return [span_of(u64(start), u64(size))] }
  cut_up(start, size / 2) + cut_up(start + size / 2, size - size / 2)
}

// How far each list of a Changes has got.
pub data Mark { reused: Size = 0, written: Size = 0, freed: Size = 0 }

// Between two marks, the slots are reused first, and then come the writes and then the frees.
pub type Changes {
  pub arena_size: Size = 0,
  pub reused: List<Span> = [],  // These are whole slots, with their red zones.
  pub written: List<Span> = [],
  pub freed: List<Span> = [],
  pub readonly marks: List<Mark> = [],
}

pub fn Changes.new() -> Changes { Changes {} }

// What a byte that held `was` holds after the changes up to the last of these marks.
pub spec fn byte_after(changes: Changes, marks: [Mark], address: Int, was: u8) -> u8 {
  to = marks.last() else return was
  earlier = marks[..marks.size - 1]
  from = earlier.last() else Mark {}
  if covers_between(changes.freed, from.freed, to.freed, address) { return poison }
  if covers_between(changes.written, from.written, to.written, address) { return written }
  byte_after(changes, earlier, address, was)
}

// Whether no mark is past the end of a list.
pub spec fn are_within(marks: [Mark], changes: Changes) -> Bool {
  every mark in marks {
    mark.written <= changes.written.size and mark.freed <= changes.freed.size
  }
}

// What's listed after these marks makes no difference before them.
pub proof fn marks_hold_back(
  before: Changes,
  changes: Changes,
  marks: [Mark],
  address: Int,
  was: u8,
) {
  require before.written.is_prefix_of(changes.written)
    and before.freed.is_prefix_of(changes.freed)
    and are_within(marks, before)
  claim byte_after(changes, marks, address, was) == byte_after(before, marks, address, was)
  decreases marks.size

  if marks.size > 0 {
    marks_hold_back(before, changes, marks[..marks.size - 1], address, was)
  }
}

pub spec fn covers_between(spans: [Span], first: Int, end: Int, address: Int) -> Bool {
  any i in max(first, 0)..min(end, spans.size) { spans[i].has(address) }
}

// What's listed after this happens after all that's listed so far.
pub fn Changes.mark(edit self) {
  @marks.push(Mark { reused: @reused.size, written: @written.size, freed: @freed.size })
}

pub fn Changes.clear(edit self) {
  @reused.clear()
  @written.clear()
  @freed.clear()
  @marks.clear()
}

pub type Arena {
  bytes: List<u8> = [],     // There's a row to spare at the end.
  longer: List<Span> = [],  // This is scratch space.
}

pub fn Arena.new() -> Arena {
  claim every address: Int { result.byte(address) == poison }

  Arena {}
}

// The arena grows as it's needed, so the bytes that it hasn't got yet count as poison.
pub spec fn Arena.byte(self, address: Int) -> u8 { @bytes.get(address) else poison }

pub fn Arena.is_poisoned(self, start: Size, size: Size) -> Bool {
  @bytes[start..start + size].all(byte => byte == poison)
}

// Makes the changes up to the last mark.
pub fn Arena.apply(edit self, changes: Changes) {
  claim every address: Int {
    @byte(address) == byte_after(changes, changes.marks, address, (old self).byte(address))
  }

  @bytes.grow_to(changes.arena_size + row_size, poison)
  most = max(changes.reused.size, max(changes.written.size, changes.freed.size))
  if @longer.size < most { @longer.grow_to(most, Span(0)) }

  var from = Mark {}
  for k, to in changes.marks {
    invariant from == (changes.marks[..k].last() else Mark {})

    if not are_poison(@bytes, changes.reused[from.reused..to.reused], edit @longer) {
      panic("the shadow map let a write through to a red zone or a freed block")
    }

    fill_all(edit @bytes, changes.written[from.written..to.written], written, edit @longer)
    fill_all(edit @bytes, changes.freed[from.freed..to.freed], poison, edit @longer)
    from = to
  }
}

// Spans come in all sizes, so a loop over each one's bytes would often be mispredicted. These two
// functions do a fixed amount for every span, set aside the longer ones, and do more for those.

simd fn fill_all(edit bytes: [u8], spans: [Span], value: u8, edit longer: [Span]) {
  require longer.size >= spans.size
  claim every address: Int {
    bytes.get(address) == if covers(spans, 0, address) { value } else { (old bytes).get(address) }
  }

  simd512.enable()
  var medium: Size = 0, long: Size = 0
  for k, span in spans {
    invariant every i in 0..medium { spans.has(longer[i]) and longer[i].size() > row_size }
    invariant every i in 0..k {
      is_filled(bytes, spans[i], row_size, value)
        and (spans[i].size() <= row_size or longer[..medium].has(spans[i]))
    }

    spans.prefetch(k + 128)  // They were listed by another core.
    if k + 48 < spans.size { bytes.prefetch(spans[k + 48].start()) }
    fill_short(edit bytes, span.start(), span.size(), value)
    longer[medium] = span
    medium += span.exceeds(row_size)
  }

  spec set_aside = longer[..medium]
  for k in 0..medium {
    invariant every span in spans { is_filled(bytes, span, row_size, value) }
    invariant every i in k..medium { longer[i] == set_aside[i] }
    invariant every i in 0..long { spans.has(longer[i]) }
    invariant every i in 0..k {
      is_filled(bytes, set_aside[i], 5 * row_size, value)
        and (set_aside[i].size() <= 5 * row_size or longer[..long].has(set_aside[i]))
    }

    span = longer[k]
    fill_medium(edit bytes, span, value)
    longer[long] = span
    long += span.exceeds(5 * row_size)
  }

  for k, span in longer[..long] {
    invariant only_fills(bytes, old bytes, spans, value)
    invariant every other in spans { is_filled(bytes, other, 5 * row_size, value) }
    invariant every i in 0..k { is_filled(bytes, longer[i], max_span, value) }

    bytes[span.start() + 5 * row_size..span.start() + span.size()].fill(value)
  }
}

// Whether the span's first `count` bytes hold `value`.
spec fn is_filled(bytes: [u8], span: Span, count: Int, value: u8) -> Bool {
  every address in span.start()..span.start() + min(span.size(), count) {
    bytes.get(address) == value
  }
}

spec fn only_fills(bytes: [u8], before: [u8], spans: [Span], value: u8) -> Bool {
  bytes.size == before.size and every address, byte in bytes {
    byte == before[address] or (byte == value and covers(spans, 0, address))
  }
}

// Fills `size` bytes from `start`, but no more than a row. The whole row has to be inside `bytes`.
inline fn fill_short(edit bytes: [u8], start: Size, size: Size, value: u8) {
  require start + row_size <= bytes.size
  claim every address, byte in bytes {
    byte
      == if start <= address < start + min(size, row_size) { value } else { (old bytes)[address] }
  }

  count = u8(min(size, row_size))
  edit row = bytes[start..start + row_size]
  var mixed = [u8(0); row_size]
  for k in 0..row_size { mixed[k] = row[k] }
  for k in 0..row_size {
    mixed[k] = if u8(k) < count { value } else { mixed[k] }
  }

  row.copy_from(mixed)
}

// Fills the four rows after a span's first, as far as it has them.
inline fn fill_medium(edit bytes: [u8], span: Span, value: u8) {
  claim every address, byte in bytes {
    byte == (old bytes)[address] or (byte == value and span.has(address))
  }

  claim every address in span.start() + row_size..span.start() + min(span.size(), 5 * row_size) {
    bytes.get(address) == value
  }

  edit part = bytes[span.start()..span.start() + span.size()]
  for step in 1..5 {
    at = min(step * row_size, part.size - row_size)
    part[at..at + row_size].copy_from([value; row_size])
  }
}

// A slot has at least 32 bytes.
simd fn are_poison(bytes: [u8], slots: [Span], edit longer: [Span]) -> Bool {
  require longer.size >= slots.size

  simd512.enable()
  var medium: Size = 0, long: Size = 0, narrow = [u8(0); 32], wide = [u8(0); 64]
  for k, slot in slots {
    slots.prefetch(k + 64)
    if k + 16 < slots.size { bytes.prefetch(slots[k + 16].start()) }
    part = bytes[slot.start()..slot.start() + slot.size()]
    for step in 0..4 { add_differences(edit narrow, part, 32 * step) }
    longer[medium] = slot
    medium += slot.exceeds(128)
  }

  for k in 0..medium {
    slot = longer[k]
    part = bytes[slot.start()..slot.start() + slot.size()]
    for step in 2..6 { add_differences(edit wide, part, 64 * step) }
    longer[long] = slot
    long += slot.exceeds(384)
  }

  for slot in longer[..long] {
    part = bytes[slot.start()..slot.start() + slot.size()]
    for at in 384..part.size by 64 { add_differences(edit wide, part, at) }
  }

  narrow == [0; 32] and wide == [0; 64]
}

// Compares a row at `from` with poison, or the last row if that would run past the end.
inline fn add_differences<n>(edit differences: [u8; n], bytes: [u8], from: Size) {
  require bytes.size >= n

  at = min(from, bytes.size - n)
  for k in 0..n { differences[k] |= bytes[at + k] ^ poison }
}
