// A list of numbers that only grows, and keeps each in as few bits as its neighbors allow.

// Numbers are packed a group at a time, in eight interleaved lanes, so that vectors can do it.
const lanes = 8
const group_size = 64 * lanes

// The group's numbers are kept as their excess over `base`, in `width` words of each lane.
type Group { base: u64, width: Int where 0 <= it <= 64, first_word: Size }

pub type PackedList { groups: List<Group> = [], words: List<u64> = [], pending: List<u64> = [] }

pub fn PackedList.new() -> PackedList { PackedList {} }

pub fn PackedList.size(self) -> Size { @groups.size * group_size + @pending.size }

pub fn PackedList.at(self, index: Size) -> u64 {
  require index < @size()

  group = @groups.get(index / group_size) else return @pending[index % group_size]
  if group.width == 0 { return group.base }

  bit = index % group_size / lanes * group.width
  word = group.first_word + bit / 64 * lanes + index % lanes
  var bits = @words[word] >> (bit % 64)
  if bit % 64 + group.width > 64 { bits |= @words[word + lanes] <<% (64 - bit % 64) }
  group.base + (bits & (u64.max_value() >> (64 - group.width)))
}

pub fn PackedList.extend(edit self, numbers: [u64]) {
  var at: Size = 0
  while at < numbers.size {
    end = min(at + group_size - @pending.size, numbers.size)
    @pending.extend(numbers[at..end])
    at = end
    if @pending.size == group_size {
      @groups.push(pack(@pending, edit @words))
      @pending.clear()
    }
  }
}

simd fn pack(numbers: [u64], edit words: List<u64>) -> Group {
  require numbers.size == group_size

  var base = u64.max_value(), largest: u64 = 0
  for number in numbers {
    base = min(base, number)
    largest = max(largest, number)
  }

  group = Group { base, width: (largest - base).bit_width(), first_word: words.size }
  var row = [u64(0); lanes], excess = [u64(0); lanes]
  for step in 0..64 {
    used = step * group.width % 64
    for k in 0..lanes { excess[k] = numbers[step * lanes + k] - base }
    for k in 0..lanes { row[k] |= excess[k] <<% used }
    if used + group.width >= 64 {
      words.extend(row)
      for k in 0..lanes { row[k] = (excess[k] >> 1) >> (63 - used) }
    }
  }

  group
}

test "it gives back numbers of any width" (seed: u64, base: u64, shift: u8, cut: u8) {
  numbers = List.filled_by(1100, i => base +% (((seed +% u64(i)) *% seed) >> (shift % 64)))
  var list = PackedList.new()
  for piece in numbers.chunks(1 + 4 * Int(cut)) { list.extend(piece) }
  expect List.filled_by(list.size(), i => list.at(i)) == numbers
}

test "close numbers take few bits" {
  var list = PackedList.new()
  list.extend(List.filled_by(1024, i => u64(1_000_000 + i % 8)))
  expect list.words.size * 64 == 1024 * 3
}
