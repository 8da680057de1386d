fn small_heap() -> Heap { Heap.new(Settings { limit: 4096, red_zone: 16 }) }

test "a write is refused from the first byte past either end of its block" {
  size = each(0, 1, 15, 16, 17, 129)
  var heap = small_heap()
  block = heap.allocate(size, 7)
  expect heap.write(block, 0, u64(size)) is none
  expect heap.write(block, 0, u64(size + 1)) == :red_zone(7)
  expect heap.write(block, each(-16, -1, size, size + 15), 1) == :red_zone(7)
}

test "a write of any length at any offset gets an answer" {
  var heap = small_heap()
  block = heap.allocate(16, 7)
  expect heap.write(block, 0, u64.max_value()) == :red_zone(7)
  expect heap.write(block, each(Int.min_value(), -17, 32, Int.max_value()), 1) == :outside
  expect heap.write(block, Int.max_value(), 0) is none
}

test "a write that leaps the red zones into a live block is allowed" {
  var heap = small_heap()
  first = heap.allocate(16, 1)
  _ = heap.allocate(16, 2)
  expect heap.write(first, 47, 1) == :red_zone(2)
  expect heap.write(first, 48, 16) is none and heap.place(first, 48) == :live(2)
}

test "a freed block is poisoned, and its slot goes to the next block of its class" {
  var heap = small_heap()
  block = heap.allocate(20, 1)
  expect heap.write(block, 0, 20) is none and heap.arena.count(byte => byte == written) == 20
  heap.free(block)
  expect heap.write(block, 0, 1) == :released(1) and heap.arena.all(byte => byte == poison)
  expect heap.allocate(33, 2) != block and heap.allocate(17, 3) == block
  expect heap.write(block, 17, 1) == :red_zone(3)
}

test "the arena can be filled to its limit, and no further" {
  var heap = Heap.new(Settings { limit: 96, red_zone: 16 })
  _ = heap.allocate(16, 1)
  expect heap.allocate(17, 2) fails Full {}
  _ = heap.allocate(16, 2)
  expect heap.allocate(0, 3) fails Full {}
  expect heap.arena_size() == 96 and heap.shadow_size() == 6
}
