const top = u64.max_value()

// Each block is given as its address and size. Their lines count from 1.
fn map_of(blocks: [(Address, u64)], first: Address = 0x1000, last: Address = 0x1fff) -> AddressMap {
  var map = AddressMap.new(AddressRange { first, last }, 16)
  for k, (start, size) in blocks { map.allocate(start, size, k + 1) }
  map
}

test "a range is two numbers as a trace has them, with the lower first" {
  expect AddressRange.read("0x1000-8191") == AddressRange { first: 0x1000, last: 0x1fff }
  expect AddressRange.read("7-7") == AddressRange { first: 7, last: 7 }
  expect AddressRange.read("0-0xFFFFffffffffffff") == AddressRange { first: 0, last: top }
  expect AddressRange.read(
    each("", "1", "1-", "-1", "2-1", "1-2-3", "1--2", "+1-2", "1 -2", "0X1-2", "1-4K", "0x-1")
  ) is none
  expect AddressRange.read("0-18446744073709551616") is none
}

test "a store goes to the block that covers its first byte, or else the nearest or lower" {
  map = map_of([(0x1120, 9), (0x1100, 26)])
  expect map.target(0x1119, 16) == :block(0x1100, 25)
  expect map.target(0x111c, 8) == :block(0x1100, 28)
  expect map.target(0x111d, 1) == :block(0x1120, -3)
  expect map_of([(0x1120, 9), (0x1100, 25)]).target(0x111c, 8) == :block(0x1100, 28)
}

test "a store is stray once all of it is more than the reach from every block" {
  map = map_of([(0x1100, each(u64(0), 1))])
  expect map.target(0x10f0, 1) == :block(0x1100, -16) and map.target(0x10ef, 1) == :missed(:stray)
  expect map.target(0x10ef, each(u64(2), 32, top)) == :block(0x1100, -17)
  expect map.target(0x1110, 1) == :block(0x1100, 16) and map.target(0x1111, 1) == :missed(:stray)
  expect map_of([]).target(0x1100, 1) == :missed(:stray)
}

test "a store is outside only if it has bytes, and none is in the range" {
  map = map_of([(0x1000, 0x1000)])
  expect map.target(each(u64(0), 0x1000, 0x2000), 0) == :missed(:empty)
  expect map.target(0xffc, 4) == :missed(:outside) and map.target(0xffc, 5) == :block(0x1000, -4)
  expect map.target(0x2000, top) == :missed(:outside)
  expect map.target(0x1fff, top) == :block(0x1000, 0xfff)
}

test "addresses don't wrap round" {
  expect map_of([(0, 8)], 0, top).target(top, 8) == :missed(:stray)
  expect map_of([(top - 7, 8)], 0, top).target(0, 8) == :missed(:stray)
  expect map_of([(top, 0)], 0, top).target(top, top) == :block(top, 0)
  expect map_of([(top, 2)], 0, top) fails :outside_addresses
}

test "a freed block is remembered until a new one overlaps any of it" {
  var map = map_of([(0x1100, 200), (0x1200, 0), (0x1201, 99), (0x1300, 99)])
  for id in [u64(0x1100), 0x1200, 0x1201, 0x1300] { map.free(id) }
  map.allocate(0x10f8, 8, 5)
  expect map.target(0x1180, 4) == :block(0x1100, 0x80)

  map.allocate(0x11c7, 0x1202 - 0x11c7, 6)
  expect map.target(0x1180, 4) == :missed(:stray) and map.target(0x1240, 4) == :missed(:stray)
  expect map.target(0x1200, 1) == :block(0x11c7, 0x39)
    and map.target(0x1300, 1) == :block(0x1300, 0)
}

test "an allocation is refused for its id, the range, the lowest overlap and its size, in order" {
  expect map_of([(0x1040, 16), (0x1040, top)]) fails :still_live(1)
  expect map_of([(0x1040, 16), (each(u64(0xfff), 0x1001), 0x1000)]) fails :outside_addresses
  expect map_of([(0x2000, 0)]) fails :outside_addresses
  expect map_of([(0x1040, 16), (0x1020, 0), (0x1010, 1 << 40)], 0, top) fails :overlaps(2)
  expect map_of([(0x1040, 16), (0x104f, 0)]) fails :overlaps(1)
  expect map_of([(0, top)], 0, top) fails :heap_full
}
