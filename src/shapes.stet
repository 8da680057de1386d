// Reads a line's numbers with a few vector instructions, once a line like it has been seen.
//
// Two lines have the same *shape* if they differ only in their digits, and in what follows the
// start of a site or a comment. A trace has few shapes. Each is learned from a line that
// `trace.parse` has accepted, so that function alone decides what the format is.
import masks
import ./trace { BlockId, Event, is_blank }

// A shape covers no more than this much of a line.
pub const width = 32

pub type Window = [u8; width]

// A line's id or address, and then an allocation's size, a store's length or a write's extent.
pub type Row { words: [u64; 2] }

pub inline fn Row.new(id: BlockId, numbers: u64 = 0) -> Row { Row { words: [id, numbers] } }
pub inline fn Row.id(self) -> BlockId { @words[0] }
pub inline fn Row.size(self) -> u64 { @words[1] }
pub inline fn Row.extent(self) -> Extent { Extent(@words[1]) }

// A write's offset and length.
pub type Extent = distinct u64

pub const no_extent = Extent(0)

pub fn extent_of(offset: u32, length: u32) -> Extent { Extent(u64(offset) | (u64(length) << 32)) }
pub inline fn Extent.offset(self) -> u64 { u64(self) & 0xffff_ffff }
pub inline fn Extent.length(self) -> u64 { u64(self) >> 32 }

// A tag says what a line holds. An allocation that has a shape is tagged with the place where its
// site starts, so every tag from `alloc_tag` to `last_alloc_tag` is an allocation's.
pub const other_tag: u8 = 0
pub const write_tag: u8 = 1
pub const free_tag: u8 = 2
pub const store_tag: u8 = 3
pub const alloc_tag: u8 = 4
pub const last_alloc_tag = u8.max_value()

// Digits are moved to four groups of eight lanes. This gives the groups for each number of a line,
// starting with that of its last eight digits.
const groups: List<List<Size>> = [[2, 0], [3], [1]]

pub type Shape {
  low: Window = [0; width],  // A byte matches if it's from `low` to `low + span`.
  span: Window = [255; width],
  letters: Window = [0; width],  // It also matches if this mask turns it into one of A to F.
  sources: Window = [0; width],  // This has the byte for each lane. Byte 0 reads as a zero.

  // These weights join digits into pairs, and so on. The last are divided by 256, to fit 32 bits.
  by_pairs: [i8; 32] = [1; 32],
  by_fours: [i16; 16] = [1; 16],
  by_eights: [u64; 4] = [1; 4],
  by_sixteens: [u64; 2] = [1 << 24; 2],
  pub readonly tag: u8 = other_tag,
  padding: u64 = 0,  // At 256 bytes, a list of shapes has fewer vectors that cross cache lines.
}

// Matches an empty line.
pub fn Shape.blank() -> Shape {
  var shape = Shape {}
  shape.fix(0, '\n')
  shape
}

// `window` starts with the line that `event` was parsed from. Returns none if a number has too many
// digits or a sign, or the numbers don't fit in the window.
pub fn Shape.learn(window: Window, event: Event) -> Shape? {
  (numbers, tag) = match event {
    :alloc(_, _, _) => (2, alloc_tag)
    :write(_, _, _) => (3, write_tag)
    :store(_, _) => (2, store_tag)
    :free(_) => (1, free_tag)
  }

  var shape = Shape { tag }
  for k, byte in window { shape.fix(k, byte) }

  var at = try word_end(window, try word_start(window, 0))
  for field in 0..numbers {
    start = try word_start(window, at)
    at = try word_end(window, start)
    is_hex = window[start..at].starts_with("0x")
    digits = if is_hex { start + 2 } else { start }
    if at - digits > 8 * groups[field].size or window[start] == '-' { return none }
    shape.add_number(field, digits, at, is_hex)
  }

  // This is where the site starts, or the comment, or the line ends.
  rest = try word_start(window, at)
  if tag == alloc_tag { shape.tag = u8(rest) }
  shape.span[rest + Int(tag != alloc_tag)..].fill(255)
  shape
}

fn word_start(window: Window, from: Size) -> Size? {
  from + try window[from..].find_where(byte => not is_blank(byte))
}

fn word_end(window: Window, from: Size) -> Size? {
  from + try window[from..].find_where(byte => is_blank(byte) or byte == '\n')
}

fn Shape.fix(edit self, at: Size, byte: u8) {
  @low[at] = byte
  @span[at] = 0
}

fn Shape.add_number(edit self, field: Size, start: Size, end: Size, is_hex: Bool) {
  for at in start..end {
    @low[at] = '0'
    @span[at] = 9
    @letters[at] = if is_hex { 0xdf } else { 0 }
    place = end - 1 - at
    @sources[8 * groups[field][place / 8] + 7 - place % 8] = u8(at)
  }

  radix = if is_hex { 16 } else { 10 }
  for group in groups[field] {
    for pair in 0..4 { @by_pairs[8 * group + 2 * pair] = i8(radix) }
    for four in 0..2 { @by_fours[4 * group + 2 * four] = i16(radix.pow(2)) }
    @by_eights[group] = u64(radix.pow(4))
  }

  if field == 0 { @by_sixteens[0] = u64(radix.pow(8) / 256) }
}

pub inline fn window_at(text: [u8], at: Size) -> Window {
  require at + width <= text.size

  var window: Window = [0; width]
  for k in 0..width { window[k] = text[at + k] }
  window
}

// Lines of different shapes seldom have the same key. It marks the blanks, the w of a write and the
// x of a hexadecimal number. It's only a hash, so a long line's length may wrap.
pub inline fn key_of(window: Window, length: Int) -> u32 {
  marks = masks.bitmask_x32(k => i8.wrap(window[k] +% (128 - 'w')) < i8(' ' + 1 + (128 - 'w')))
  u32.wrap(u64(marks) & ((u64(1) << (length & 63)) - 1))
}

// Returns false if the line has another shape.
pub inline fn Shape.read(self, window: Window, edit row: Row) -> Bool {
  var values: Window = [0; width], letters: Window = [0; width], excess: Window = [0; width]
  for k in 0..width { values[k] = window[k] -% @low[k] }
  for k in 0..width { letters[k] = (window[k] & @letters[k]) -% 'A' }
  for k in 0..width {
    excess[k] = min(values[k].saturating_sub(@span[k]), letters[k].saturating_sub(5))
  }

  if masks.bitmask_x32(k => excess[k] == 0) != u32.max_value() { return false }

  var digits: Window = [0; width]
  for k in 0..width { values[k] = min(values[k], letters[k] +% 10) }
  for k in 0..width { digits[k] = values[@sources[k] % width] }
  row = @join(digits)
  true
}

// No digits can reach these clamps and wraps. They spell out the processor's multiply-add
// instructions, so that the compiler uses those.
inline fn Shape.join(self, digits: Window) -> Row {
  var pairs = [i16(0); 16], fours = [i32(0); 8], eights = [u64(0); 4], words = [u64(0); 2]
  for k in 0..16 {
    high = i32(digits[2 * k]) * i32(@by_pairs[2 * k])
    pairs[k] = i16((high + i32(digits[2 * k + 1]) * i32(@by_pairs[2 * k + 1])).clamp(-32768, 32767))
  }

  for k in 0..8 {
    high = i32(pairs[2 * k]) * i32(@by_fours[2 * k])
    fours[k] = high +% i32(pairs[2 * k + 1]) * i32(@by_fours[2 * k + 1])
  }

  for k in 0..4 {
    high = u64(u32.wrap(fours[2 * k])) * u64(u32.wrap(@by_eights[k]))
    eights[k] = high +% u64(u32.wrap(fours[2 * k + 1]))
  }

  for k in 0..2 {
    high = u64(u32.wrap(eights[k])) * u64(u32.wrap(@by_sixteens[k]))
    words[k] = (high <<% 8) +% eights[k + 2]
  }

  Row { words }
}
