// A hash table of the blocks' records, by id.
//
// Its chains have the newest record first, and a record stays in its chain until the end of its
// batch. So the head that a chain had at some line still leads to what the id meant at that line.
import ./faults { Block }
import ./size_classes { Sized, no_size }
import ./trace { BlockId }

// A record's position. Once the record has been removed, a later batch may use it again.
pub type Handle = u32

// This ends a chain. Its record is one that no event can use, as if it had always been freed.
pub const no_handle: Handle = 0

pub const not_freed = u64.max_value()

pub data Record {
  id: BlockId = 0,
  size: Sized = no_size,
  freed_on: u64 = 0,
  allocated_on: u64 = 0,
  next: Handle = no_handle,
  site: u32 = 0,
  is_serial: Bool = false,
}

// What was known just before `line`.
pub fn Record.block_before(self, line: Size) -> Block {
  freed_on: Size? = if @freed_on < line { Int(@freed_on) } else { none }
  Block { size: @size.bytes(), site: @site, allocated_on: Int(@allocated_on), freed_on }
}

pub data Table {
  heads: List<Handle> = List.filled(64, no_handle),
  records: List<Record> = [Record {}],
  spare: List<Handle> = [],
}

// Sixteen serial ids in a row get neighboring buckets, which saves cache misses.
pub inline fn bucket_of(id: BlockId, buckets: Size) -> u64 {
  mixed =
    (((id >> 4) ^ (id >> 32)) *% 0x9e37_79b9_7f4a_7c15) >> ((u64(buckets).leading_zeros() + 1) % 64)
  mixed ^ (id & 15)
}

pub inline fn find(records: [Record], head: Handle, id: BlockId) -> Handle {
  var handle = head
  while records[handle].id != id and handle != no_handle { handle = records[handle].next }
  handle
}

// Takes `handle` out of its chain, in which it comes after `newer`.
pub inline fn unlink(edit records: [Record], newer: Handle, handle: Handle) {
  var before = newer
  while records[before].next != handle {
    before = records[before].next
    if before == no_handle { panic("a record is missing from its chain") }
  }

  records[before].next = records[handle].next
}

// Makes sure of `count` spare handles, and of buckets for their records.
pub fn Table.reserve(edit self, count: Size) {
  while @spare.size < count {
    @spare.push(u32(@records.size))
    @records.push(Record {})
  }

  // A collision costs a mispredicted branch, so the table is sparse while it can stay in the cache.
  wanted = (4 * @records.size).clamp(0, max(1 << 17, @records.size))
  if @heads.size < wanted { @rehash(1 << (wanted - 1).bit_width()) }
}

// Between batches no id has two records, so a chain's order doesn't matter.
fn Table.rehash(edit self, buckets: Size) {
  for head in replace(edit @heads, List.filled(buckets, no_handle)) {
    var handle = head
    while handle != no_handle {
      edit record = @records[handle]
      next = record.next
      record.next = replace(edit @heads[bucket_of(record.id, buckets)], handle)
      handle = next
    }
  }
}
