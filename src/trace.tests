test "each event is read, with any spacing and with or without a comment" {
  expect parse("alloc 1 24 door.c:41") == :alloc(1, 24, "door.c:41")
  expect parse("\t alloc  0x20001A4f\t0x10 car#2 # the second car")
    == :alloc(0x20001a4f, 16, "car#2")
  expect parse("write 1 -0x10 8") == :write(1, -16, 8)
  expect parse("free 010 #") == :free(10)
  expect parse(each("", " \t", "# free 1", "  #")) is none
}

test "numbers may be as large as their types" {
  expect parse("write 18446744073709551615 -9223372036854775808 0xffffffffffffffff")
    == :write(u64.max_value(), Int.min_value(), u64.max_value())
  expect parse("free 18446744073709551616") fails :bad_free
  expect parse(
    each("write 1 9223372036854775808 1", "write 1 -9223372036854775809 1")
  ) fails :bad_write
}

test "a line with a missing, extra or wrong word is refused" {
  expect parse(each("read 1 0 1", "ALLOC 1 2 a", "free1")) fails :unknown_event
  expect parse(each("alloc 1 2", "alloc 1 2 #a", "alloc 1 -2 a", "alloc 1 2 a b")) fails :bad_alloc
  expect parse(each("write 1 0", "write 1 - 1", "write 1 0 -1", "write 1 0 1 1")) fails :bad_write
  expect parse(each("free", "free 0x", "free +1", "free 1x", "free 1 2")) fails :bad_free
}

test "a store is read only where stores are allowed" {
  expect parse(" store 0x10A8\t24 # a", true) == :store(0x10a8, 24)
  expect parse(each("store 0x10A8 24", "store", "store x")) fails :needs_addresses
  expect parse(
    each(
      "store",
      "store 1",
      "store -1 1",
      "store 1 -1",
      "store 1 0 4",
      "store 1 18446744073709551616",
    ),
    true,
  ) fails :bad_store
}

test "an event reads back as it was written" (id: u64, offset: Int, size: u64) {
  events: List<Event> = [
    :alloc(id, size, "tür.c:9"),
    :write(id, offset, size),
    :store(id, size),
    :free(id),
  ]
  for event in events {
    var line = ""
    event.add_to(edit line)
    expect parse(line, true) == event
  }
}

test "no bytes make the parser panic" (bytes: List<u8>, start: u8) {
  line = concat([["", "alloc ", "write 1 ", "free ", "store "][start % 5], bytes])
  _ = parse(line, true) catch _ { none }
}
