test "it gives back numbers of any width" (seed: u64, base: u64, shift: u8, cut: u8) {
  numbers = List.filled_by(1100, i => base +% (((seed +% u64(i)) *% seed) >> (shift % 64)))
  var list = PackedList.new()
  for piece in numbers.chunks(1 + 4 * Int(cut)) { list.extend(piece) }
  expect List.filled_by(list.size(), i => list.at(i)) == numbers
}

test "close numbers take few bits" {
  var list = PackedList.new()
  list.extend(List.filled_by(1024, i => u64(1_000_000 + i % 8)))
  expect list.words.size * 64 == 1024 * 3
}

test "a few large numbers don't widen the others" {
  (small, large) = (u64(each(1, 8)), each(u64(1) << 20, u64.max_value()))
  numbers = List.filled_by(1024, i => if i % 16 == 5 { large - u64(i) } else { u64(i) % small })
  var list = PackedList.new()
  list.extend(numbers)
  expect list.words.size * 64 <= 1024 * 8

  // The split that suited those has to do for these too.
  later = List.filled_by(512, i => large / u64(1 + i))
  list.extend(later)
  expect List.filled_by(list.size(), i => list.at(i)) == numbers + later
}
