// Knows which block lies at each of the controller's addresses, and so whose a store is.
import sorted { SortedMap }
import ./faults { Problem }
import ./size_classes { Bytes, max_bytes }
import ./trace { Address }

// The first and last address of the controller's heap.
pub data AddressRange { first: Address, last: Address } where first <= last

AddressRange is Shown {
  fn text(self) -> Text { "0x{@first.hex(1)}-0x{@last.hex(1)}" }
}

pub AddressRange is FromText {
  misfit = "must be FIRST-LAST, such as 0x1000-0x1fff, with FIRST no higher than LAST"

  fn read(text: Str) -> AddressRange? {
    (before, after) = text.cut('-')
    (first, last) = (try trace.unsigned(before), try trace.unsigned(try after))
    if first <= last { AddressRange { first, last } } else { none }
  }
}

// A block that's live, or that has been freed and is remembered. Its address is its id.
pub data Resident { start: Address, size: Bytes, allocated_on: Size, is_live: Bool }

fn Resident.last(self) -> i128 { last_covered(@start, @size) }

// A block of no bytes still has an address of its own.
fn last_covered(start: Address, size: i128) -> i128 { i128(start) + max(size, 1) - 1 }

// This is 0 for an address that the block covers.
fn Resident.distance(self, address: Address) -> i128 {
  max(max(i128(@start) - address, i128(address) - @last()), 0)
}

// Why a store has no block. Only a stray one is a fault.
pub type Miss = empty | outside | stray

pub type Target = block(id: Address, offset: Int) | missed(Miss)

pub type AddressMap {
  pub readonly range: AddressRange,
  pub readonly reach: Bytes,  // A store with no byte this close to a block is stray.
  blocks: SortedMap<Address, Resident> = SortedMap.new(),
}
  claim @blocks.is_valid() and are_apart(@blocks)

pub fn AddressMap.new(range: AddressRange, reach: Bytes) -> AddressMap {
  claim result.range == range and result.reach == reach
  claim every id: Address { result.at(id) is none }

  AddressMap { range, reach }
}

// Adds a live block, and forgets the freed ones that it overlaps. After a failure, the map is of no
// more use.
pub fn AddressMap.allocate(edit self, start: Address, size: u64, line: Size) {
  claim @range == old @range and @reach == old @reach

  // It's refused for the first of these reasons that holds, and for no other.
  claim if (old self).at(start) is some(block) and block.is_live {
    fails Problem.still_live(block.allocated_on)
  } else if start < @range.first or end_of(start, size) - 1 > @range.last {
    fails Problem.outside_addresses
  } else if any id: Address { (old self).is_in_the_way(id, start, size) } {
    any id: Address {
      (old self).is_in_the_way(id, start, size)
        and (old self).at(id) is some(block)
        and fails Problem.overlaps(block.allocated_on)
        and every lower: Address {
          lower >= id or not (old self).is_in_the_way(lower, start, size)
        }
    }
  } else if size > max_bytes {
    fails Problem.heap_full
  } else {
    succeeds
  }

  // The blocks that it overlaps are forgotten, and the others stay. No live one is ever lost.
  claim if succeeds {
    @at(start) is some(block)
      and block.size == size
      and block.allocated_on == line
      and block.is_live
  }

  claim every id: Address {
    (succeeds and id == start)
      or (@at(id) == (old self).at(id) and (fails or not @overlaps(id, start, size)))
      or (@at(id) is none
        and (old self).overlaps(id, start, size)
        and not (old self).is_in_the_way(id, start, size))
  }

  if @blocks.get(start) is some(block) and block.is_live {
    fail Problem.still_live(block.allocated_on)
  }

  last = last_covered(start, size)
  if start < @range.first or last > @range.last { fail Problem.outside_addresses }

  while @lowest_overlap(start, last) is some(block) {
    invariant every id: Address {
      @at(id) == (old self).at(id)
        or (@at(id) is none
          and (old self).overlaps(id, start, size)
          and not (old self).is_in_the_way(id, start, size))
    }

    if block.is_live { fail Problem.overlaps(block.allocated_on) }
    _ = @blocks.remove(block.start)
  }

  bytes = Bytes.of(size) else fail Problem.heap_full
  _ = @blocks.put(start, Resident { start, size: bytes, allocated_on: line, is_live: true })
}

// Whether the free is a fault is for the ledger to say, since that goes by id.
pub fn AddressMap.free(edit self, id: Address) {
  claim @range == old @range and @reach == old @reach
  claim @at(id) == (old self).at(id).map(block => Resident { ..block, is_live: false })
  claim every other: Address { other == id or @at(other) == (old self).at(other) }

  if edit @blocks.get(id) is some(block) { block.is_live = false }
}

pub fn AddressMap.target(self, address: Address, length: u64) -> Target {
  claim match result {
    :missed(:empty) => length == 0
    :missed(:outside) => length > 0 and not @range.has_byte_of(address, length)
    :missed(:stray) => @range.has_byte_of(address, length)
    :block(id, offset) => @range.has_byte_of(address, length)
      and id + offset == address
      and if any other: Address { @is_near(other, address, 1) } {
        @is_nearest(id, address) and @gap(id, address) <= @reach
      } else {
        @is_near(id, address, length)
          and every lower: Address { lower >= id or not @is_near(lower, address, length) }
      }
  }

  // No byte of a stray store is near a block, unless no write could start so far before that block.
  claim if result is :missed(:stray) {
    every id: Address { not @is_near(id, address, length) or id - address > 1 << 63 }
  }

  // A store inside a live block is never blamed on a neighbor, or called stray.
  claim every id: Address {
    if @range.has_byte_of(address, length)
        and @at(id) is some(block)
        and id <= address < id + block.size {
      result is :block(own, _) and own == id
    }
  }

  if length == 0 { return :missed(:empty) }
  if address > @range.last or i128(address) + length <= @range.first { return :missed(:outside) }

  block = @owner(address, length) else return :missed(:stray)
  prove @gap(block.start, max(address, min(block.start, address + length - 1))) <= @reach
  offset = Int.of(i128(address) - block.start) else return :missed(:stray)
  :block(block.start, offset)
}

// A store's owner is the block that it belongs to. Only those on either side of its first byte can
// be that, and a tie goes to the lower. Its other bytes can only bring it closer to the upper.
fn AddressMap.owner(self, address: Address, length: u64) -> Resident? {
  if @at_or_below(address) is some(lower) and lower.distance(address) <= @reach {
    if lower.last() >= address { return lower }

    upper = @above(address) else return lower
    return if upper.distance(address) < lower.distance(address) { upper } else { lower }
  }

  upper = try @above(address)
  if upper.start <= last_covered(address, length) + @reach { upper } else { none }
}

fn AddressMap.lowest_overlap(self, start: Address, last: i128) -> Resident? {
  proved require start <= last
  claim if result is some(block) {
    @at(block.start) == block and block.start <= last and start <= block.last()
  }

  claim every id: Address {
    if @at(id) is some(other) and id <= last and start <= other.last() {
      result is some(block) and block.start <= id
    }
  }

  if @at_or_below(start) is some(lower) and lower.last() >= start { return lower }
  if @above(start) is some(upper) and upper.start <= last { upper } else { none }
}

// These two find the closest block that starts on one side of an address.

fn AddressMap.at_or_below(self, address: Address) -> Resident? {
  claim if result is some(block) { @at(block.start) == block and block.start <= address }
  claim every id: Address {
    if @at(id) is not none and id <= address { result is some(block) and id <= block.start }
  }

  var entries = @blocks.iter().at_most(address).descending()
  entries.next()?.value
}

fn AddressMap.above(self, address: Address) -> Resident? {
  claim if result is some(block) { @at(block.start) == block and block.start > address }
  claim every id: Address {
    if @at(id) is not none and id > address { result is some(block) and id >= block.start }
  }

  var entries = @blocks.iter().greater_than(address)
  entries.next()?.value
}

// The claims above are written in terms of these definitions.

pub spec fn AddressRange.has_byte_of(self, address: Int, length: Int) -> Bool {
  max(address, @first) <= min(address + length - 1, @last)
}

// The address after the last that a block covers.
pub spec fn end_of(start: Int, size: Int) -> Int {
  start + if size == 0 { 1 } else { size }
}

// The live or remembered block with this id.
pub spec fn AddressMap.at(self, id: Address) -> Resident? { @blocks.value_of(id) }

// Each block is filed under its own address, and ends before the next starts.
spec fn are_apart(blocks: SortedMap<Address, Resident>) -> Bool {
  every id: Address {
    if blocks.value_of(id) is some(block) {
      block.start == id and every other: Address {
        other <= id or blocks.value_of(other) is none or end_of(id, block.size) <= other
      }
    }
  }
}

pub spec fn AddressMap.overlaps(self, id: Address, start: Int, size: Int) -> Bool {
  @at(id) is some(block) and id < end_of(start, size) and start < end_of(id, block.size)
}

pub spec fn AddressMap.is_in_the_way(self, id: Address, start: Int, size: Int) -> Bool {
  @overlaps(id, start, size) and @at(id)?.is_live == true
}

// The address next to a block is 1 away from it.
pub spec fn AddressMap.gap(self, id: Address, address: Int) -> Int {
  end = end_of(id, @at(id)?.size else 0)
  if address < id { id - address } else if address < end { 0 } else { address - end + 1 }
}

// Whether the block is within reach of any of these bytes.
pub spec fn AddressMap.is_near(self, id: Address, address: Int, length: Int) -> Bool {
  @at(id) is not none and any byte in address..address + length { @gap(id, byte) <= @reach }
}

pub spec fn AddressMap.is_nearest(self, id: Address, address: Int) -> Bool {
  @at(id) is not none and every other: Address {
    @at(other) is none
      or @gap(id, address) < @gap(other, address)
      or (@gap(id, address) == @gap(other, address) and id <= other)
  }
}
