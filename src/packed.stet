// A list of numbers that only grows, and keeps each in as few bits as its neighbors allow.
part proofs/packed

import masks
import cpu/simd512
import ./bits { ones_count_flags, ones_from }

// Numbers are packed a group at a time, in eight interleaved lanes, so that vectors can do it.
const lanes = 8
const group_size = 64 * lanes

// Choosing a split costs more than packing does, so one choice serves this many groups.
const groups_per_choice = 32

type Width = u8 where it <= 64

// The group's numbers are kept as their excess over `base`. First come the `low` bits of each. If
// some need more, there's then a flag for each number, and the `high` bits of those that are
// flagged.
type Group { base: u64, first_word: Size, low: Width, high: Width }

pub type PackedList {
  count: Size = 0,
  groups: List<Group> = [],
  words: List<u64> = [],
  pending: List<u64> = [],
  split: Width = 64,  // This is the most low bits that a group gets.
  pub readonly numbers: ProofOnly<List<u64>> = proof_only([]),
}
  claim @count == @numbers.size and @count == @groups.size * group_size + @pending.size
  claim @pending.size < group_size and @pending == @numbers[@groups.size * group_size..]
  claim has_groups(@words, @groups, @numbers)

pub fn PackedList.new() -> PackedList {
  claim result.numbers == []

  PackedList {}
}

pub inline fn PackedList.size(self) -> Size {
  claim result == @numbers.size

  @count
}

pub fn PackedList.at(self, index: Size) -> u64 {
  require index < @size()
  claim result == @numbers[index]

  group = @groups.get(index / group_size) else return @pending[index % group_size]
  spec numbers = group_of(@numbers, index / group_size)
  unpack(@words, group, index % group_size, proof_only(numbers))
}

fn unpack(words: [u64], group: Group, place: Size, numbers: ProofOnly<List<u64>>) -> u64 {
  proved require has_group(words, group, numbers) and place < group_size
  claim result == numbers[place]

  spec excess = excess_of(numbers[place], group)
  low = bits_at(
    words,
    group.first_word + place % lanes,
    lanes,
    place / lanes,
    group.low,
    proof_only(excess),
  )
  flags = group.first_word + lanes * Int(group.low)
  proof parts_add_up(excess, group.low, group.high)
  prove group.high == 0
    or has_bit(words[flags + place / 64], place % 64) == flags_of(numbers, group)[place]
  if group.high == 0 or (words[flags + place / 64] >> (place % 64)) & 1 == 0 {
    return group.base + low
  }

  rank = words[flags..flags + place / 64 + 1].sum(word => word.count_ones())
    - (words[flags + place / 64] >> (place % 64)).count_ones()
  proof rank_is(words[flags..flags + group_size / 64], flags_of(numbers, group), place)
  prove rank == flags_of(numbers, group)[..place].count_of(true)
  high = bits_at(
    words,
    flags + group_size / 64,
    1,
    rank,
    group.high,
    proof_only(high_part(excess, group.low)),
  )
  group.base + low + (high << group.low)
}

// Reads from numbers that lie end to end in every `stride`th word.
inline fn bits_at(
  words: [u64],
  first_word: Size,
  stride: Size,
  index: Size,
  width: Width,
  value: ProofOnly<u64>,
) -> u64 {
  proved require (stride == 1 or stride == lanes)
    and has_field(words, first_word, stride, index * width, width, value)
  claim result == low_part(value, width)

  if width == 0 { return 0 }

  (word, bit) = (first_word + index * width / 64 * stride, index * width % 64)
  var bits = words[word] >> bit
  if bit + width > 64 { bits |= words[word + stride] <<% (64 - bit) }
  proof field_is_read(words, first_word, stride, index * width, width, value, bits)
  bits & (u64.max_value() >> (64 - width))
}

pub fn PackedList.extend(edit self, numbers: [u64]) {
  claim @numbers == old @numbers + numbers

  @count += numbers.size
  proof groups_stay(@words, @words, @groups, @numbers, @numbers + numbers)
  @numbers = proof_only(@numbers + numbers)
  var at: Size = 0
  while at < numbers.size {
    invariant @pending == @numbers[@groups.size * group_size..old @count + at]

    end = min(at + group_size - @pending.size, numbers.size)
    @pending.extend(numbers[at..end])
    at = end
    if @pending.size == group_size {
      if @groups.size % groups_per_choice == 0 { @split = best_split(@pending) }
      group = pack(@pending, @split, edit @words)
      @groups.push(group)
      @pending.clear()
    }
  }
}

fn best_split(numbers: [u64]) -> Width {
  base = numbers.min() else return 64
  var counts = [0; 65]
  for number in numbers { counts[(number - base).bit_width()] += 1 }

  widest = counts.find_last_where(count => count > 0) else return 64
  var best = 64, fewest_bits = numbers.size * widest, flagged = 0
  for low in reverse 0..widest {
    flagged += counts[low + 1]
    bits = numbers.size * (low + 1) + flagged * (widest - low)

    // A flagged number takes longer to pack, so there mustn't be many.
    if bits < fewest_bits and flagged <= numbers.size / 4 { (best, fewest_bits) = (low, bits) }
  }

  u8(best)
}

simd fn pack(numbers: [u64], split: Width, edit words: List<u64>) -> Group {
  require numbers.size == group_size
  claim (old words).is_prefix_of(words) and has_group(words, result, numbers)

  simd512.enable()
  var base = u64.max_value(), largest: u64 = 0
  for at, number in numbers {
    invariant every done in numbers[..at] { base <= done <= largest }

    base = min(base, number)
    largest = max(largest, number)
  }

  width = u8((largest - base).bit_width())
  low = min(width, split)
  group = Group { base, first_word: words.size, low, high: width - low }
  low_mask = if low == 0 { u64(0) } else { u64.max_value() >> (64 - low) }

  pack_low(numbers, group, low_mask, edit words)
  spec lows = words
  if group.high > 0 { pack_high(numbers, group, base + low_mask, edit words) }
  proof lows_stay(lows, words, group, numbers)
  group
}

inline fn pack_low(numbers: [u64], group: Group, mask: u64, edit words: List<u64>) {
  require numbers.size == group_size
  proved require group.first_word == words.size and mask == low_part(u64.max_value(), group.low)
  claim (old words).is_prefix_of(words) and words.size == group.flags()
  claim has_lows(words, group, numbers, group_size)

  var row = [u64(0); lanes], bits = [u64(0); lanes]
  for step in 0..64 {
    invariant words.size == group.first_word + step * group.low / 64 * lanes
    invariant every k in 0..lanes { high_part(row[k], step * group.low % 64) == 0 }

    spec before = words + row[..]
    spec was = row
    used = step * Int(group.low) % 64
    for k in 0..lanes { bits[k] = (numbers[step * lanes + k] - group.base) & mask }
    for k in 0..lanes { row[k] |= bits[k] <<% used }
    if used + group.low >= 64 {
      words.extend(row)
      for k in 0..lanes { row[k] = (bits[k] >> 1) >> (63 - used) }
    }

    prove every k in 0..lanes {
      bits[k] == low_part(excess_of(numbers[step * lanes + k], group), group.low)
    }

    proof row_is_added(before, words + row[..], group, numbers, step)
    prove every k in 0..lanes { high_part(row[k], (step * group.low + group.low) % 64) == 0 } by {
      stays_clear(was[k], used, group.low, excess_of(numbers[step * lanes + k], group))
    }
  }
}

// Flags the numbers above `limit`, and adds their high bits.
inline fn pack_high(numbers: [u64], group: Group, limit: u64, edit words: List<u64>) {
  require numbers.size == group_size
  proved require words.size == group.flags() and are_in_range(numbers, group) and group.high > 0
  proved require limit == group.base + low_part(u64.max_value(), group.low)
  claim (old words).is_prefix_of(words) and has_highs(words, group, numbers)

  spec is_flagged = flags_of(numbers, group)
  prove every place, number in numbers { is_flagged[place] == (number > limit) }

  var flags = [u64(0); group_size / 64]
  for part in 0..flags.size {
    invariant every place in 0..64 * part {
      has_bit(flags[place / 64], place % 64) == is_flagged[place]
    }

    flags[part] = masks.bitmask_x64(k => numbers[64 * part + k] > limit)
  }

  words.extend(flags)

  var packed = [u64(0); group_size + 1], word: u64 = 0, used: Size = 0
  for part in 0..flags.size {
    var left = flags[part]
    spec var next = 64 * part
    while left != 0 {
      invariant 64 * part <= next <= 64 * part + 64
      invariant every k in 0..64 {
        has_bit(left, k) == (64 * part + k >= next and is_flagged[64 * part + k])
      }

      place = 64 * part + masks.first_set_bit(left)
      proof none_is_flagged(packed, word, used, group, numbers, next, place)
      spec before = packed
      spec was = word
      bits = (numbers[place] - group.base) >> group.low
      left = masks.clear_first_set_bit(left)
      word |= bits <<% (used % 64)
      packed[used / 64] = word
      word = if used % 64 + group.high >= 64 { (bits >> 1) >> (63 - used % 64) } else { word }
      proof high_is_added(before, was, packed, word, used, group, numbers, place)
      used += group.high
      spec next = place + 1
    }

    proof none_is_flagged(packed, word, used, group, numbers, next, 64 * part + 64)
  }

  spec before = packed
  packed[used / 64] = word
  words.extend(packed[..used.ceil_div(64)])
  proof highs_are_moved(before, word, used, words, group, numbers)
}
