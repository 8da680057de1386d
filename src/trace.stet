// The trace format, which has one event on each line:
//
//     alloc ID SIZE SITE
//     write ID OFFSET LENGTH
//     store ADDRESS LENGTH
//     free ID
//
// Numbers are decimal, or hexadecimal after 0x. A word that starts with # begins a comment.

// The trace's name for a block, such as a serial number or its address on the controller.
pub type BlockId = u64

// A byte's place in the controller's memory.
pub type Address = u64

pub type Event =
  | alloc(id: BlockId, size: u64, site: [u8])
  | write(id: BlockId, offset: Int, length: u64)
  | store(address: Address, length: u64)
  | free(id: BlockId)

pub table Malformed | message: Str {
  unknown_event     | "expected alloc, write, store or free"
  bad_alloc         | "expected alloc ID SIZE SITE"
  bad_write         | "expected write ID OFFSET LENGTH"
  bad_store         | "expected store ADDRESS LENGTH"
  needs_addresses   | "a store needs --addresses"
  bad_free          | "expected free ID"
  no_newline        | "this line has no newline, so it may have been cut short; add one if it's whole"
}

// Returns none for a line that's blank or only a comment.
pub fn parse(line: [u8], allows_stores: Bool = false) -> Event? {
  var words = Words { rest: line }
  match words.next() {
    "" => none
    "write" => parse_write(edit words) else fail Malformed.bad_write
    "alloc" => parse_alloc(edit words) else fail Malformed.bad_alloc
    "free" => parse_free(edit words) else fail Malformed.bad_free
    "store" if allows_stores => parse_store(edit words) else fail Malformed.bad_store
    "store" => fail Malformed.needs_addresses
    else => fail Malformed.unknown_event
  }
}

fn parse_alloc(edit words: Words) -> Event? {
  id = try unsigned(words.next())
  size = try unsigned(words.next())
  :alloc(id, size, try parse_site(words.rest))
}

// `rest` is what follows the size in an allocation's line.
pub fn parse_site(rest: [u8]) -> [u8]? {
  var words = Words { rest }
  site = words.next()
  if not site.is_empty() and words.next().is_empty() { site } else { none }
}

fn parse_write(edit words: Words) -> Event? {
  id = try unsigned(words.next())
  offset = try signed(words.next())
  length = try unsigned(words.next())
  if words.next().is_empty() { :write(id, offset, length) } else { none }
}

fn parse_store(edit words: Words) -> Event? {
  address = try unsigned(words.next())
  length = try unsigned(words.next())
  if words.next().is_empty() { :store(address, length) } else { none }
}

fn parse_free(edit words: Words) -> Event? {
  id = try unsigned(words.next())
  if words.next().is_empty() { :free(id) } else { none }
}

pub fn unsigned(word: [u8]) -> u64? {
  if word.strip_prefix("0x") is some(digits) { digits.parse_digits_u64(16) } else { word.to_u64() }
}

fn signed(word: [u8]) -> Int? {
  digits = word.strip_prefix("-") else return Int.of(try unsigned(word))
  Int.of(-i128(try unsigned(digits)))
}

type Words { rest: [u8] }

// Returns an empty word at a comment or the end of the line.
fn Words.next(edit self) -> [u8] {
  line = @rest
  var start = 0
  while start < line.size and is_blank(line[start]) { start += 1 }
  if start == line.size or line[start] == '#' { return line[..0] }

  var end = start + 1
  while end < line.size and not is_blank(line[end]) { end += 1 }
  @rest = line[end..]
  line[start..end]
}

pub fn is_blank(byte: u8) -> Bool { byte is ' ' | '\t' | '\r' }

// Appends the event's line, with no line ending.
pub fn Event.add_to(self, edit out: Text) {
  match self {
    :alloc(id, size, site) => out.add("alloc {id} {size} {site.utf8_lossy()}")
    :write(id, offset, length) => out.add("write {id} {offset} {length}")
    :store(address, length) => out.add("store {address} {length}")
    :free(id) => out.add("free {id}")
  }
}
