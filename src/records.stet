// A hash table of the blocks' records, by id.
//
// Its chains have the newest record first, and a record stays in its chain until the end of its
// batch. So the head that a chain had at some line still leads to what the id meant at that line.
import cpu/simd
import cpu/simd512
import ./faults { Block }
import ./scanner { resize }
import ./script { Alloc }
import ./shapes { Row }
import ./size_classes { Sized, no_size }
import ./trace { BlockId }

// A record's position. Once the record has been removed, a later batch may use it again.
pub type Handle = u32

// This ends a chain. Its record is one that no event can use, as if it had always been freed.
pub const no_handle: Handle = 0

pub const not_freed = u64.max_value()

pub data Record {
  id: BlockId = 0,
  size: Sized = no_size,
  freed_on: u64 = 0,
  allocated_on: u64 = 0,
  next: Handle = no_handle,
  site: u32 = 0,
  is_serial: Bool = false,
}

// What was known just before `line`.
pub fn Record.block_before(self, line: Size) -> Block {
  freed_on: Size? = if @freed_on < line { Int(@freed_on) } else { none }
  Block { size: @size.bytes(), site: @site, allocated_on: Int(@allocated_on), freed_on }
}

pub data Table {
  heads: List<Handle> = List.filled(64, no_handle),
  records: List<Record> = [Record {}],
  spare: List<Handle> = [],
  buckets: List<u32> = [],  // This has one for each row of a batch, and a stride to spare.
}

// Sixteen serial ids in a row get neighboring buckets, which saves cache misses.
pub inline fn bucket_of(id: BlockId, buckets: Size) -> u64 {
  mixed =
    (((id >> 4) ^ (id >> 32)) *% 0x9e37_79b9_7f4a_7c15) >> ((u64(buckets).leading_zeros() + 1) % 64)
  mixed ^ (id & 15)
}

pub inline fn find(records: [Record], head: Handle, id: BlockId) -> Handle {
  var handle = head
  while records[handle].id != id and handle != no_handle { handle = records[handle].next }
  handle
}

// Takes `handle` out of its chain, in which it comes after `newer`.
pub inline fn unlink(edit records: [Record], newer: Handle, handle: Handle) {
  var before = newer
  while records[before].next != handle {
    before = records[before].next
    if before == no_handle { panic("a record is missing from its chain") }
  }

  records[before].next = records[handle].next
}

// Makes sure of `count` spare handles, and of buckets for their records.
pub fn Table.reserve(edit self, count: Size) {
  while @spare.size < count {
    @spare.push(u32(@records.size))
    @records.push(Record {})
  }

  // A collision costs a mispredicted branch, so the table is sparse while it can stay in the cache.
  wanted = (4 * @records.size).clamp(0, max(1 << 17, @records.size))
  if @heads.size < wanted { @rehash(1 << (wanted - 1).bit_width()) }
}

// Between batches no id has two records, so a chain's order doesn't matter.
fn Table.rehash(edit self, buckets: Size) {
  for head in replace(edit @heads, List.filled(buckets, no_handle)) {
    var handle = head
    while handle != no_handle {
      edit record = @records[handle]
      next = record.next
      record.next = replace(edit @heads[bucket_of(record.id, buckets)], handle)
      handle = next
    }
  }
}

// This comes after `reserve` and before `link`.
pub fn Table.hash(edit self, rows: [Row]) {
  resize(edit @buckets, rows.size + stride, 0)
  hash_rows(rows, @heads.size, edit @buckets)
}

simd fn hash_rows(rows: [Row], count: Size, edit buckets: [u32]) {
  require buckets.size >= rows.size, count <= 1 << 32

  simd512.enable()
  whole = rows.size / 8 * 8
  for at in 0..whole by 8 {
    // The rows were written by another core.
    rows.prefetch(at + 96)
    rows.prefetch(at + 100)
    part = rows[at..at + 8]
    var ids = [u64(0); 8], hashed = [u32(0); 8]
    for k in 0..8 { ids[k] = part[k].id() }
    for k in 0..8 { hashed[k] = u32.wrap(bucket_of(ids[k], count)) }
    buckets[at..at + 8].copy_from(hashed)
  }

  for at in whole..rows.size { buckets[at] = u32(bucket_of(rows[at].id(), count)) }
}

// This many rows are looked up at once, which nearly always reaches the next allocation.
const stride = 16

// Gives each row the head that its chain has at that line. An allocation becomes the new head.
pub fn Table.link(edit self, allocs: [Alloc], edit chains: List<Handle>) {
  resize(edit chains, @buckets.size, no_handle)
  link_rows(@buckets, allocs, edit @heads, edit chains)
  chains.truncate(@buckets.size - stride)
}

simd fn link_rows(buckets: [u32], allocs: [Alloc], edit heads: [Handle], edit chains: [Handle]) {
  require chains.size == buckets.size

  simd.enable_gathers()
  simd512.enable()
  var from: Size = 0
  for alloc in allocs {
    look_up(buckets, heads, from, alloc.row, edit chains)
    heads[buckets[alloc.row]] = alloc.handle
    from = Int(alloc.row) + 1
  }

  look_up(buckets, heads, from, buckets.size - stride, edit chains)
}

inline fn look_up(buckets: [u32], heads: [Handle], first: Size, last: Size, edit chains: [Handle]) {
  var from = first
  loop {
    part = buckets[from..from + stride]
    var at = [u32(0); stride], found = [no_handle; stride]
    for k in 0..stride { at[k] = part[k] }
    for k in 0..stride { found[k] = heads[Int(at[k])] }
    chains[from..from + stride].copy_from(found)
    from += stride
    if from > last { return }
  }
}
