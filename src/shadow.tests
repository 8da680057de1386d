test "a block is writable to its last byte, and no further" {
  var shadow = Shadow.new()
  shadow.grow_by(64)
  shadow.allow(16, 21)
  expect shadow.size() == 4
  expect shadow.writable_run(16, 21) == 21
  expect shadow.writable_run(16, u64.max_value()) == 21
  expect shadow.writable_run(36, 2) == 1
  expect shadow.writable_run(each(0, 15, 37, 38, 48, 64, 1 << 50), 1) == 0

  shadow.forbid(16, 21)
  expect shadow.writable_run(each(16, 36), 1) == 0
}

test "it agrees with a flag for each byte, for two blocks that may touch" {
  first_size = each(0, 1, 15, 16, 17, 32)
  second_size = each(0, 1, 16, 31, 32)
  var shadow = Shadow.new()
  shadow.grow_by(64)
  shadow.allow(0, first_size)
  shadow.allow(32, second_size)
  flags = List.filled_by(140, at => at < first_size or 32 <= at < 32 + second_size)

  for start in 0..70 {
    for limit in 0..70 {
      expected = flags[start..start + limit].find(false) else limit
      expect shadow.writable_run(start, u64(limit)) == expected
      if limit > 0 {
        expect word_allows(shadow.word_at(u64(start)), u64(start % 16 + limit))
          == (expected == limit)
      }
    }
  }
}
