// A list of numbers that only grows, and keeps each in as few bits as its neighbors allow.
import masks
import cpu/simd512

// Numbers are packed a group at a time, in eight interleaved lanes, so that vectors can do it.
const lanes = 8
const group_size = 64 * lanes

// Choosing a split costs more than packing does, so one choice serves this many groups.
const groups_per_choice = 32

type Width = u8 where it <= 64

// The group's numbers are kept as their excess over `base`. First come the `low` bits of each. If
// some need more, there's then a flag for each number, and the `high` bits of those that are
// flagged.
type Group { base: u64, first_word: Size, low: Width, high: Width }

pub type PackedList {
  count: Size = 0,
  groups: List<Group> = [],
  words: List<u64> = [],
  pending: List<u64> = [],
  split: Width = 64,  // This is the most low bits that a group gets.
}

pub fn PackedList.new() -> PackedList { PackedList {} }

pub inline fn PackedList.size(self) -> Size { @count }

pub fn PackedList.at(self, index: Size) -> u64 {
  require index < @size()

  group = @groups.get(index / group_size) else return @pending[index % group_size]
  place = index % group_size
  low = @bits_at(group.first_word + place % lanes, lanes, place / lanes, group.low)
  flags = group.first_word + lanes * Int(group.low)
  if group.high == 0 or (@words[flags + place / 64] >> (place % 64)) & 1 == 0 {
    return group.base + low
  }

  rank = @words[flags..flags + place / 64 + 1].sum(word => word.count_ones())
    - (@words[flags + place / 64] >> (place % 64)).count_ones()
  group.base + low + (@bits_at(flags + group_size / 64, 1, rank, group.high) << group.low)
}

// Reads from numbers that lie end to end in every `stride`th word.
fn PackedList.bits_at(self, first_word: Size, stride: Size, index: Size, width: Width) -> u64 {
  if width == 0 { return 0 }

  (word, bit) = (first_word + index * width / 64 * stride, index * width % 64)
  var bits = @words[word] >> bit
  if bit + width > 64 { bits |= @words[word + stride] <<% (64 - bit) }
  bits & (u64.max_value() >> (64 - width))
}

pub fn PackedList.extend(edit self, numbers: [u64]) {
  @count += numbers.size
  var at: Size = 0
  while at < numbers.size {
    end = min(at + group_size - @pending.size, numbers.size)
    @pending.extend(numbers[at..end])
    at = end
    if @pending.size == group_size {
      if @groups.size % groups_per_choice == 0 { @split = best_split(@pending) }
      @groups.push(pack(@pending, @split, edit @words))
      @pending.clear()
    }
  }
}

fn best_split(numbers: [u64]) -> Width {
  base = numbers.min() else return 64
  var counts = [0; 65]
  for number in numbers { counts[(number - base).bit_width()] += 1 }

  widest = counts.find_last_where(count => count > 0) else return 64
  var best = 64, fewest_bits = numbers.size * widest, flagged = 0
  for low in reverse 0..widest {
    flagged += counts[low + 1]
    bits = numbers.size * (low + 1) + flagged * (widest - low)

    // A flagged number takes longer to pack, so there mustn't be many.
    if bits < fewest_bits and flagged <= numbers.size / 4 { (best, fewest_bits) = (low, bits) }
  }

  u8(best)
}

simd fn pack(numbers: [u64], split: Width, edit words: List<u64>) -> Group {
  require numbers.size == group_size

  simd512.enable()
  var base = u64.max_value(), largest: u64 = 0
  for number in numbers {
    base = min(base, number)
    largest = max(largest, number)
  }

  width = u8((largest - base).bit_width())
  low = min(width, split)
  group = Group { base, first_word: words.size, low, high: width - low }
  low_mask = if low == 0 { u64(0) } else { u64.max_value() >> (64 - low) }
  pack_low(numbers, group, low_mask, edit words)
  if group.high > 0 { pack_high(numbers, group, base + low_mask, edit words) }
  group
}

inline fn pack_low(numbers: [u64], group: Group, mask: u64, edit words: List<u64>) {
  require numbers.size == group_size

  var row = [u64(0); lanes], bits = [u64(0); lanes]
  for step in 0..64 {
    used = step * Int(group.low) % 64
    for k in 0..lanes { bits[k] = (numbers[step * lanes + k] - group.base) & mask }
    for k in 0..lanes { row[k] |= bits[k] <<% used }
    if used + group.low >= 64 {
      words.extend(row)
      for k in 0..lanes { row[k] = (bits[k] >> 1) >> (63 - used) }
    }
  }
}

// Flags the numbers above `limit`, and adds their high bits.
inline fn pack_high(numbers: [u64], group: Group, limit: u64, edit words: List<u64>) {
  require numbers.size == group_size

  var flags = [u64(0); group_size / 64]
  for part in 0..flags.size {
    flags[part] = masks.bitmask_x64(k => numbers[64 * part + k] > limit)
  }

  words.extend(flags)

  var packed = [u64(0); group_size + 1], word: u64 = 0, used: Size = 0
  for part in 0..flags.size {
    var left = flags[part]
    while left != 0 {
      bits = (numbers[64 * part + masks.first_set_bit(left)] - group.base) >> group.low
      left = masks.clear_first_set_bit(left)
      word |= bits <<% (used % 64)
      packed[used / 64] = word
      word = if used % 64 + group.high >= 64 { (bits >> 1) >> (63 - used % 64) } else { word }
      used += group.high
    }
  }

  packed[used / 64] = word
  words.extend(packed[..used.ceil_div(64)])
}
