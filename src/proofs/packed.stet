// Says where a packed list keeps each bit, and why reading it undoes packing it.
part of packed

spec fn has_groups(words: [u64], groups: [Group], numbers: [u64]) -> Bool {
  groups.size * group_size <= numbers.size
    and every at, group in groups { has_group(words, group, group_of(numbers, at)) }
}

spec fn group_of(numbers: [u64], at: Int) -> [u64] {
  require 0 <= at and (at + 1) * group_size <= numbers.size

  numbers[at * group_size..(at + 1) * group_size]
}

spec fn has_group(words: [u64], group: Group, numbers: [u64]) -> Bool {
  opaque
  numbers.size == group_size
    and are_in_range(numbers, group)
    and has_lows(words, group, numbers, group_size)
    and (group.high == 0 or has_highs(words, group, numbers))
}

spec fn are_in_range(numbers: [u64], group: Group) -> Bool {
  group.low + group.high <= 64 and every number in numbers {
    number >= group.base and high_part(excess_of(number, group), group.low + group.high) == 0
  }
}

// Whether the lanes have the low bits of the first `count` numbers.
spec fn has_lows(words: [u64], group: Group, numbers: [u64], count: Int) -> Bool {
  count <= numbers.size and every place in 0..count {
    has_field(
      words,
      group.first_word + place % lanes,
      lanes,
      place / lanes * group.low,
      group.low,
      excess_of(numbers[place], group),
    )
  }
}

spec fn has_highs(words: [u64], group: Group, numbers: [u64]) -> Bool {
  group.flags() + group_size / 64 <= words.size
    and numbers.size == group_size
    and are_flags(words[group.flags()..group.flags() + group_size / 64], flags_of(numbers, group))
    and has_high_fields(words, group.flags() + group_size / 64, group, numbers, group_size)
}

spec fn are_flags(words: [u64], flags: [Bool]) -> Bool {
  flags.size == 64 * words.size
    and every place, flag in flags { has_bit(words[place / 64], place % 64) == flag }
}

// Whether the words from `first` have the high bits of the first `count` numbers that need them.
spec fn has_high_fields(
  words: [u64],
  first: Int,
  group: Group,
  numbers: [u64],
  count: Int,
) -> Bool {
  flags = flags_of(numbers, group)
  count <= numbers.size and every place in 0..count {
    not flags[place]
      or has_field(
        words,
        first,
        1,
        start_of_high(flags, place, group.high),
        group.high,
        high_part(excess_of(numbers[place], group), group.low),
      )
  }
}

spec fn start_of_high(flags: [Bool], place: Int, width: Int) -> Int {
  require 0 <= place <= flags.size

  flags[..place].count_of(true) * width
}

// Whether `pack_high` has got to `place`. The word that it's filling isn't stored yet.
spec fn is_packing(
  packed: [u64],
  word: u64,
  used: Int,
  group: Group,
  numbers: [u64],
  place: Int,
) -> Bool {
  opaque
  0 <= place <= numbers.size
    and used == start_of_high(flags_of(numbers, group), place, group.high)
    and 0 <= used <= 64 * place
    and packed.size > numbers.size
    and high_part(word, used % 64) == 0
    and has_high_fields(packed[..used / 64] + [word], 0, group, numbers, place)
}

spec fn Group.flags(self) -> Int { @first_word + lanes * @low }
spec fn excess_of(number: u64, group: Group) -> u64 { number -% group.base }

spec fn flags_of(numbers: [u64], group: Group) -> [Bool] {
  opaque

  claim result.size == numbers.size
  claim every place, number in numbers {
    result[place] == (high_part(excess_of(number, group), group.low) != 0)
  }

  numbers.map(number => high_part(excess_of(number, group), group.low) != 0)
}

spec fn low_part(value: u64, width: Int) -> u64 {
  if 0 < width <= 64 { value & (u64.max_value() >> (64 - width)) } else { 0 }
}

spec fn high_part(value: u64, width: Int) -> u64 {
  if 0 <= width < 64 { value >> width } else { 0 }
}

// Whether the low bits of `value` are at bit `start` of every `stride`th word from `first`.
spec fn has_field(
  words: [u64],
  first: Int,
  stride: Int,
  start: Int,
  width: Int,
  value: u64,
) -> Bool {
  opaque
  every b in 0..width { bit_of(words, first, stride, start + b) == has_bit(value, b) }
}

spec fn bit_of(words: [u64], first: Int, stride: Int, position: Int) -> Bool? {
  has_bit(try words.get(word_of(first, stride, position)), position % 64)
}

spec fn word_of(first: Int, stride: Int, position: Int) -> Int {
  first + if stride == 1 { position / 64 } else { position / 64 * lanes }
}

// Whether `after` is `before` with `bits` put at bit `start`, where it had nothing yet.
spec fn is_appended(
  before: [u64],
  after: [u64],
  first: Int,
  stride: Int,
  start: Int,
  width: Int,
  bits: u64,
) -> Bool {
  (at, used) = (word_of(first, stride, start), start % 64)
  0 <= first
    and 0 <= start
    and at < before.size <= after.size
    and (every position in 0..start - used {
      after.get(word_of(first, stride, position)) == before.get(word_of(first, stride, position))
    })
    and high_part(before[at], used) == 0
    and after[at] == before[at] | (bits <<% used)
    and (used + width < 64 or after.get(at + stride) == (bits >> 1) >> (63 - used))
}

proof fn parts_add_up(value: u64, low: Int, high: Int) {
  require 0 <= low and 0 <= high and low + high <= 64 and high_part(value, low + high) == 0
  claim low_part(high_part(value, low), high) == high_part(value, low)
  claim low_part(value, low) + (high_part(value, low) << low) == value
  claim (high_part(value, low) != 0) == (value > low_part(u64.max_value(), low))
}

proof fn field_is_read(
  words: [u64],
  first: Int,
  stride: Int,
  start: Int,
  width: Int,
  value: u64,
  bits: u64,
) {
  require (stride == 1 or stride == lanes) and start >= 0 and 0 < width <= 64
  require has_field(words, first, stride, start, width, value)

  spec at = word_of(first, stride, start)
  spec next = words.get(at + stride) else 0

  require 0 <= at < words.size
  require bits
    == (words[at] >> (start % 64))
      | if start % 64 + width > 64 { next <<% (64 - start % 64) } else { 0 }

  claim low_part(bits, width) == low_part(value, width)

  prove every b in 0..64 {
    has_bit(low_part(bits, width), b) == has_bit(low_part(value, width), b)
  }
}

proof fn stays_clear(word: u64, used: Int, width: Int, value: u64) {
  require 0 <= used < 64 and 0 <= width <= 64 and high_part(word, used) == 0

  spec bits = low_part(value, width)
  claim if used + width < 64 {
    high_part(word | (bits <<% used), used + width) == 0
  } else {
    high_part((bits >> 1) >> (63 - used), used + width - 64) == 0
  }
}

proof fn field_is_added(
  before: [u64],
  after: [u64],
  first: Int,
  stride: Int,
  start: Int,
  width: Int,
  value: u64,
) {
  require (stride == 1 or stride == lanes) and 0 <= width <= 64
  require is_appended(before, after, first, stride, start, width, low_part(value, width))
  claim has_field(after, first, stride, start, width, value)
  claim every position in 0..start {
    bit_of(after, first, stride, position) == bit_of(before, first, stride, position)
  }
}

proof fn field_stays(
  before: [u64],
  after: [u64],
  first: Int,
  stride: Int,
  start: Int,
  width: Int,
  value: u64,
) {
  require before.is_prefix_of(after) and has_field(before, first, stride, start, width, value)
  claim has_field(after, first, stride, start, width, value)
}

proof fn row_is_added(before: [u64], after: [u64], group: Group, numbers: [u64], step: Int) {
  require 0 <= step < 64
    and numbers.size == group_size
    and has_lows(before, group, numbers, step * lanes)
  require every k in 0..lanes {
    is_appended(
      before,
      after,
      group.first_word + k,
      lanes,
      step * group.low,
      group.low,
      low_part(excess_of(numbers[step * lanes + k], group), group.low),
    )
  }

  claim has_lows(after, group, numbers, step * lanes + lanes)

  prove every place in 0..step * lanes + lanes {
    has_field(
      after,
      group.first_word + place % lanes,
      lanes,
      place / lanes * group.low,
      group.low,
      excess_of(numbers[place], group),
    )
  } by {
    field_is_added(
      before,
      after,
      group.first_word + place % lanes,
      lanes,
      step * group.low,
      group.low,
      excess_of(numbers[step * lanes + place % lanes], group),
    )
  }
}

proof fn field_is_kept(
  before: [u64],
  after: [u64],
  was_first: Int,
  first: Int,
  stride: Int,
  start: Int,
  width: Int,
  value: u64,
) {
  require has_field(before, was_first, stride, start, width, value)
  require every position in start..start + width {
    bit_of(after, first, stride, position) == bit_of(before, was_first, stride, position)
  }

  claim has_field(after, first, stride, start, width, value)
}

proof fn lows_stay(before: [u64], after: [u64], group: Group, numbers: [u64]) {
  require before.is_prefix_of(after) and has_lows(before, group, numbers, group_size)
  claim has_lows(after, group, numbers, group_size)

  prove every place in 0..group_size {
    has_field(
      after,
      group.first_word + place % lanes,
      lanes,
      place / lanes * group.low,
      group.low,
      excess_of(numbers[place], group),
    )
  } by {
    field_stays(
      before,
      after,
      group.first_word + place % lanes,
      lanes,
      place / lanes * group.low,
      group.low,
      excess_of(numbers[place], group),
    )
  }
}

proof fn group_stays(before: [u64], after: [u64], group: Group, numbers: [u64]) {
  require before.is_prefix_of(after) and has_group(before, group, numbers)
  claim has_group(after, group, numbers)

  lows_stay(before, after, group, numbers)
  if group.high > 0 {
    spec flags = flags_of(numbers, group)
    spec first = group.flags() + group_size / 64
    prove every place in 0..group_size {
      if flags[place] {
        has_field(
          after,
          first,
          1,
          start_of_high(flags, place, group.high),
          group.high,
          high_part(excess_of(numbers[place], group), group.low),
        )
      }
    } by {
      field_stays(
        before,
        after,
        first,
        1,
        start_of_high(flags, place, group.high),
        group.high,
        high_part(excess_of(numbers[place], group), group.low),
      )
    }
  }
}

proof fn groups_stay(before: [u64], after: [u64], groups: [Group], numbers: [u64], more: [u64]) {
  require before.is_prefix_of(after)
    and numbers.is_prefix_of(more)
    and has_groups(before, groups, numbers)
  claim has_groups(after, groups, more)

  prove every at, group in groups { has_group(after, group, group_of(more, at)) } by {
    group_stays(before, after, group, group_of(numbers, at))
  }
}

proof fn rank_is(words: [u64], flags: [Bool], place: Int) {
  require are_flags(words, flags) and 0 <= place < flags.size
  claim words[..place / 64 + 1].sum(word => word.count_ones())
      - (words[place / 64] >> (place % 64)).count_ones()
    == flags[..place].count_of(true)

  whole_words_count(words, flags, place / 64)
  ones_count_flags(words[place / 64], flags, place / 64 * 64, place % 64)
  ones_from(words[place / 64], place % 64)
}

proof fn whole_words_count(words: [u64], flags: [Bool], count: Int) {
  require are_flags(words, flags) and 0 <= count <= words.size
  claim words[..count].sum(word => word.count_ones()) == flags[..64 * count].count_of(true)
  decreases count

  if count > 0 {
    whole_words_count(words, flags, count - 1)
    ones_count_flags(words[count - 1], flags, 64 * (count - 1), 64)
    ones_from(words[count - 1], 64)
  }
}

proof fn none_is_flagged(
  packed: [u64],
  word: u64,
  used: Int,
  group: Group,
  numbers: [u64],
  from: Int,
  to: Int,
) {
  require is_packing(packed, word, used, group, numbers, from) and 0 <= from <= to <= numbers.size
  require every place in from..to { not flags_of(numbers, group)[place] }
  claim is_packing(packed, word, used, group, numbers, to)

  spec flags = flags_of(numbers, group)
  prove every place in from..to + 1 {
    flags[..place].count_of(true) == flags[..from].count_of(true)
  }
}

// A flagged number's high bits end before those of any later place start.
proof fn highs_are_in_order(flags: [Bool], place: Int, later: Int, width: Int) {
  require 0 <= place < later <= flags.size and flags[place] and width >= 0
  claim 0 <= start_of_high(flags, place, width)
  claim start_of_high(flags, place, width) + width <= start_of_high(flags, later, width)
}

proof fn high_is_added(
  before: [u64],
  was: u64,
  packed: [u64],
  word: u64,
  used: Int,
  group: Group,
  numbers: [u64],
  place: Int,
) {
  require is_packing(before, was, used, group, numbers, place) and are_in_range(numbers, group)
  require 0 <= place < numbers.size
    and flags_of(numbers, group)[place]
    and 0 <= used
    and used / 64 < before.size

  spec bits = high_part(excess_of(numbers[place], group), group.low)

  require packed == before.with_item_at(used / 64, was | (bits <<% (used % 64)))
  require word
    == if used % 64 + group.high >= 64 {
      (bits >> 1) >> (63 - used % 64)
    } else {
      packed[used / 64]
    }

  claim is_packing(packed, word, used + group.high, group, numbers, place + 1)

  spec flags = flags_of(numbers, group)
  spec from = before[..used / 64] + [was]
  spec to = packed[..(used + group.high) / 64] + [word]
  parts_add_up(excess_of(numbers[place], group), group.low, group.high)
  stays_clear(was, used % 64, group.high, bits)
  field_is_added(from, to, 0, 1, used, group.high, bits)
  count_of_last(flags[..place + 1], true)
  prove start_of_high(flags, place + 1, group.high) == used + group.high
  prove every earlier in 0..place {
    if flags[earlier] {
      has_field(
        to,
        0,
        1,
        start_of_high(flags, earlier, group.high),
        group.high,
        high_part(excess_of(numbers[earlier], group), group.low),
      )
    }
  } by {
    highs_are_in_order(flags, earlier, place, group.high)
    field_is_kept(
      from,
      to,
      0,
      0,
      1,
      start_of_high(flags, earlier, group.high),
      group.high,
      high_part(excess_of(numbers[earlier], group), group.low),
    )
  }
}

proof fn highs_are_moved(
  packed: [u64],
  word: u64,
  used: Int,
  words: [u64],
  group: Group,
  numbers: [u64],
) {
  spec first = group.flags() + group_size / 64

  require is_packing(packed, word, used, group, numbers, group_size)
    and 0 <= used
    and used / 64 < packed.size
  require every at in 0..(used + 63) / 64 {
    words.get(first + at) == if at == used / 64 { word } else { packed[at] }
  }

  claim has_high_fields(words, first, group, numbers, group_size)

  spec flags = flags_of(numbers, group)
  prove every place in 0..group_size {
    if flags[place] {
      has_field(
        words,
        first,
        1,
        start_of_high(flags, place, group.high),
        group.high,
        high_part(excess_of(numbers[place], group), group.low),
      )
    }
  } by {
    highs_are_in_order(flags, place, group_size, group.high)
    field_is_kept(
      packed[..used / 64] + [word],
      words,
      0,
      first,
      1,
      start_of_high(flags, place, group.high),
      group.high,
      high_part(excess_of(numbers[place], group), group.low),
    )
  }
}
