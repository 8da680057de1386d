// Knows which block lies at each of the controller's addresses, and so whose a store is.
import sorted { SortedMap }
import ./faults { Problem }
import ./size_classes { Bytes }
import ./trace { Address }

// The first and last address of the controller's heap.
pub data AddressRange { first: Address, last: Address } where first <= last

AddressRange is Shown {
  fn text(self) -> Text { "0x{@first.hex(1)}-0x{@last.hex(1)}" }
}

pub AddressRange is FromText {
  misfit = "must be FIRST-LAST, such as 0x1000-0x1fff, with FIRST no higher than LAST"

  fn read(text: Str) -> AddressRange? {
    (before, after) = text.cut('-')
    (first, last) = (try trace.unsigned(before), try trace.unsigned(try after))
    if first <= last { AddressRange { first, last } } else { none }
  }
}

// A block that's live, or that has been freed and is remembered. Its address is its id.
pub data Resident { start: Address, size: Bytes, allocated_on: Size, is_live: Bool }

fn Resident.last(self) -> i128 { last_covered(@start, @size) }

// A block of no bytes still has an address of its own.
fn last_covered(start: Address, size: i128) -> i128 { i128(start) + max(size, 1) - 1 }

// This is 0 for an address that the block covers.
fn Resident.distance(self, address: Address) -> i128 {
  max(max(i128(@start) - address, i128(address) - @last()), 0)
}

// Why a store has no block. Only a stray one is a fault.
pub type Miss = empty | outside | stray

pub type Target = block(id: Address, offset: Int) | missed(Miss)

pub type AddressMap {
  pub readonly range: AddressRange,
  pub readonly reach: Bytes,  // A store that's further than this from every block is stray.
  blocks: SortedMap<Address, Resident> = SortedMap.new(),
}

pub fn AddressMap.new(range: AddressRange, reach: Bytes) -> AddressMap {
  AddressMap { range, reach }
}

// Adds a live block, and forgets the freed ones that it overlaps. After a failure, the map is of no
// more use.
pub fn AddressMap.allocate(edit self, start: Address, size: u64, line: Size) {
  if @blocks.get(start) is some(block) and block.is_live {
    fail Problem.still_live(block.allocated_on)
  }

  last = last_covered(start, size)
  if start < @range.first or last > @range.last { fail Problem.outside_addresses }

  while @lowest_overlap(start, last) is some(block) {
    if block.is_live { fail Problem.overlaps(block.allocated_on) }
    _ = @blocks.remove(block.start)
  }

  bytes = Bytes.of(size) else fail Problem.heap_full
  _ = @blocks.put(start, Resident { start, size: bytes, allocated_on: line, is_live: true })
}

// Whether the free is a fault is for the ledger to say, since that goes by id.
pub fn AddressMap.free(edit self, id: Address) {
  if edit @blocks.get(id) is some(block) { block.is_live = false }
}

pub fn AddressMap.target(self, address: Address, length: u64) -> Target {
  if length == 0 { return :missed(:empty) }
  if address > @range.last or i128(address) + length <= @range.first { return :missed(:outside) }

  block = @nearest(address) else return :missed(:stray)
  if block.distance(address) > @reach { return :missed(:stray) }
  :block(block.start, Int(i128(address) - block.start))
}

// A tie goes to the lower block.
fn AddressMap.nearest(self, address: Address) -> Resident? {
  lower = @at_or_below(address) else return @above(address)
  if lower.last() >= address { return lower }

  upper = @above(address) else return lower
  if upper.distance(address) < lower.distance(address) { upper } else { lower }
}

fn AddressMap.lowest_overlap(self, start: Address, last: i128) -> Resident? {
  if @at_or_below(start) is some(lower) and lower.last() >= start { return lower }
  if @above(start) is some(upper) and upper.start <= last { upper } else { none }
}

// These two find the closest block that starts on one side of an address.

fn AddressMap.at_or_below(self, address: Address) -> Resident? {
  var entries = @blocks.iter().at_most(address).descending()
  entries.next()?.value
}

fn AddressMap.above(self, address: Address) -> Resident? {
  var entries = @blocks.iter().greater_than(address)
  entries.next()?.value
}
