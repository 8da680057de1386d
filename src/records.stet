// A hash table of the blocks' records, by id.
//
// Its chains have the newest record first, and a record stays in its chain until the end of its
// batch. So the head that a chain had at some line still leads to what the id meant at that line.
part proofs/records

import cpu/simd
import cpu/simd512
import ./faults { Block }
import ./meaning { Known, name_of }
import ./scanner { resize }
import ./script { Alloc, are_in_order }
import ./shapes { Row }
import ./size_classes { Sized, no_size }
import ./trace { BlockId }

// A record's position. Once the record has been removed, a later batch may use it again.
pub type Handle = u32

// This ends a chain. Its record is one that no event can use, as if it had always been freed.
pub const no_handle: Handle = 0

pub const not_freed = u64.max_value()

// Where a record is in the table. Only proofs keep these. A spare record has no `buckets`.
// Ranks fall along a chain, and a record's rank is its line until the table is next rehashed.
pub data Link { buckets: Int = 0, bucket: u64 = 0, rank: Int = 0 }

pub data Record {
  id: BlockId = 0,
  size: Sized = no_size,
  freed_on: u64 = 0,
  allocated_on: u64 = 0,
  next: Handle = no_handle,
  site: u32 = 0,
  is_serial: Bool = false,
  link: ProofOnly<Link> = proof_only(Link {}),
}

// What was known just before `line`.
pub fn Record.block_before(self, line: Size) -> Block {
  freed_on: Size? = if @freed_on < line { Int(@freed_on) } else { none }
  Block { size: @size.bytes(), site: @site, allocated_on: Int(@allocated_on), freed_on }
}

pub data Table {
  salt: u64,  // This is drawn for each run, so that no set of ids collides on every run.
  heads: List<Handle> = List.filled(64, no_handle),
  records: List<Record> = [Record {}],
  spare: List<Handle> = [],
  buckets: List<u32> = [],  // This has one for each row of a batch, and a stride to spare.
}

pub fn Table.new() -> Table { Table { salt: u64(Random.below(Int.max_value())) } }

const golden_ratio: u64 = 0x9e37_79b9_7f4a_7c15

// Sixteen serial ids in a row get neighboring buckets, which saves cache misses.
pub inline fn bucket_of(id: BlockId, salt: u64, buckets: Size) -> u64 {
  claim if 2 <= buckets <= 1 << 32 { result < 1 << 32 }

  salted = ((id >> 4) ^ (id >> 32) ^ salt) *% golden_ratio
  mixed = (salted ^ (salted >> 32)) *% golden_ratio
  (mixed >> ((u64(buckets).leading_zeros() + 1) % 64)) ^ (id & 15)
}

// Finds the record that the id meant at `line`, from the head that its chain had then.
pub inline fn find(records: [Record], head: Handle, id: BlockId, line: ProofOnly<Int>) -> Handle {
  proved require are_chained(records) and leads_to(records, head, id, line)
  claim is_newest(records, result, id, line)

  var handle = head
  while records[handle].id != id and handle != no_handle { handle = records[handle].next }

  handle
}

// Takes `handle` out of its chain, in which it comes after `newer`.
pub inline fn unlink(edit records: [Record], newer: Handle, handle: Handle) {
  proved require are_chained(records) and is_linked(records, newer) and handle != no_handle
  claim are_chained(records) and is_removed(records, old records, handle)
  claim is_linked(old records, handle) and (old records)[handle].is_behind((old records)[newer])

  var before = newer
  while records[before].next != handle {
    invariant is_linked(records, before)
      and (before == newer or records[before].is_behind(records[newer]))

    before = records[before].next
    if before == no_handle { panic("a record is missing from its chain") }
  }

  records[before].next = records[handle].next
  records[handle].link = proof_only(Link {})
}

// Takes a record out of the table, wherever it is in its chain.
pub inline fn remove(edit records: [Record], edit heads: [Handle], salt: u64, handle: Handle) {
  proved require are_chained(records)
    and are_heads(heads, salt, records)
    and is_linked(records, handle)
  claim are_chained(records)
    and are_heads(heads, salt, records)
    and is_removed(records, old records, handle)

  edit head = heads[bucket_of(records[handle].id, salt, heads.size)]
  if head == handle {
    head = records[handle].next
    records[handle].link = proof_only(Link {})
  } else {
    unlink(edit records, head, handle)
  }
}

// Makes sure of `count` spare handles, and of buckets for their records.
pub fn Table.reserve(edit self, count: Size) {
  proved require @is_sound()
  claim @is_sound() and @spare.size >= count and have_same_blocks(@records, old @records)

  while @spare.size < count {
    @spare.push(u32(@records.size))
    @records.push(Record {})
  }

  // A collision costs a mispredicted branch, so the table is sparse while it can stay in the cache.
  wanted = (4 * @records.size).clamp(0, max(1 << 17, @records.size))
  if @heads.size < wanted { @rehash(1 << (wanted - 1).bit_width()) }
}

// Between batches no id has two records, so a chain's order doesn't matter.
fn Table.rehash(edit self, buckets: Size) {
  proved require @is_sound() and buckets > @heads.size
  claim @is_sound() and @spare == old @spare and have_same_blocks(@records, old @records)

  heads = replace(edit @heads, List.filled(buckets, no_handle))
  for bucket, head in heads {
    invariant is_rehashing(@records, @heads, @salt, heads, bucket)

    var handle = head
    while handle != no_handle {
      invariant @heads.size == buckets and have_same_blocks(@records, old @records)
      invariant is_rehashing(@records, @heads, @salt, heads.with_item_at(bucket, handle), bucket)

      spec rank = -unmoved(@records, heads.size)
      spec before = @records
      edit record = @records[handle]
      next = record.next
      record.next = replace(edit @heads[bucket_of(record.id, @salt, buckets)], handle)
      record.link = proof_only(Link { buckets, bucket: bucket_of(record.id, @salt, buckets), rank })
      prove unmoved(@records, heads.size) == -rank - 1
      handle = next
    }
  }
}

// This comes after `reserve` and before `link`.
pub fn Table.hash(edit self, rows: [Row]) {
  proved require @heads.size >= 2
  claim self == Table { ..old self, buckets: @buckets } and @buckets.size == rows.size + stride
  claim every at, row in rows { @buckets[at] == bucket_of(row.id(), @salt, @heads.size) }

  resize(edit @buckets, rows.size + stride, 0)
  hash_rows(rows, @salt, @heads.size, edit @buckets)
}

simd fn hash_rows(rows: [Row], salt: u64, count: Size, edit buckets: [u32]) {
  require buckets.size >= rows.size, 2 <= count <= 1 << 32
  claim every at, row in rows { buckets[at] == bucket_of(row.id(), salt, count) }

  simd512.enable()
  whole = rows.size / 8 * 8
  for at in 0..whole by 8 {
    invariant every done in 0..min(at, whole) {
      buckets[done] == bucket_of(rows[done].id(), salt, count)
    }

    // The rows were written by another core.
    rows.prefetch(at + 96)
    rows.prefetch(at + 100)
    part = rows[at..at + 8]
    var ids = [u64(0); 8], hashed = [u32(0); 8]
    for k in 0..8 { ids[k] = part[k].id() }
    for k in 0..8 { hashed[k] = u32.wrap(bucket_of(ids[k], salt, count)) }
    buckets[at..at + 8].copy_from(hashed)
  }

  for at in whole..rows.size { buckets[at] = u32(bucket_of(rows[at].id(), salt, count)) }
}

// This many rows are looked up at once, which nearly always reaches the next allocation.
pub const stride = 16

// Gives each row the head that its chain has at that line. An allocation becomes the new head.
pub fn Table.link(edit self, allocs: [Alloc], edit chains: List<Handle>) {
  proved require are_in_order(allocs)
    and every alloc in allocs { alloc.row + stride < @buckets.size }
  claim self == Table { ..old self, heads: @heads } and chains.size == @buckets.size - stride
  claim are_linked(chains, @heads, old @heads, @buckets, allocs)

  resize(edit chains, @buckets.size, no_handle)
  link_rows(@buckets, allocs, edit @heads, edit chains)
  chains.truncate(@buckets.size - stride)
}

simd fn link_rows(buckets: [u32], allocs: [Alloc], edit heads: [Handle], edit chains: [Handle]) {
  require chains.size == buckets.size
  proved require are_in_order(allocs)
    and every alloc in allocs { alloc.row + stride < buckets.size }
  claim buckets.size >= stride
    and are_linked(chains[..buckets.size - stride], heads, old heads, buckets, allocs)

  simd.enable_gathers()
  simd512.enable()
  var from: Size = 0
  for k, alloc in allocs {
    invariant from == if k == 0 { 0 } else { allocs[k - 1].row + 1 }
    invariant every row in 0..from {
      was_head(chains[row], buckets[row], row, old heads, buckets, allocs)
    }

    invariant every bucket, head in heads {
      was_head(head, bucket, from, old heads, buckets, allocs)
    }

    look_up(buckets, heads, from, alloc.row, edit chains)
    heads[buckets[alloc.row]] = alloc.handle
    from = Int(alloc.row) + 1
  }

  look_up(buckets, heads, from, buckets.size - stride, edit chains)
}

inline fn look_up(buckets: [u32], heads: [Handle], first: Size, last: Size, edit chains: [Handle]) {
  claim every row in 0..min(first, chains.size) { chains[row] == (old chains)[row] }
  claim every row in first..last + 1 {
    row < buckets.size and row < chains.size and heads.get(buckets[row]) == chains[row]
  }

  var from = first
  loop {
    invariant from >= first
      and every row in 0..min(first, chains.size) { chains[row] == (old chains)[row] }

    part = buckets[from..from + stride]
    var at = [u32(0); stride], found = [no_handle; stride]
    for k in 0..stride { at[k] = part[k] }
    for k in 0..stride { found[k] = heads[Int(at[k])] }
    chains[from..from + stride].copy_from(found)
    from += stride
    if from > last { return }
  }
}

// The claims above are written in terms of these definitions.

// What a record says of its block just before `line`.
pub spec fn Record.known(self, sites: Map<List<u8>, ()>, line: Int) -> Known {
  freed_on: Int? = if @freed_on < line { Int(@freed_on) } else { none }
  Known { size: @size.bytes(), site: name_of(sites, @site), allocated_on: @allocated_on, freed_on }
}

// Whether the handle's block is live just before `line`.
pub spec fn is_live_at(records: [Record], handle: Int, line: Int) -> Bool {
  is_linked(records, handle) and records[handle].allocated_on < line <= records[handle].freed_on
}

// Whether the same handles are live in both, with the same sizes and sites.
pub spec fn have_same_live(
  records: [Record],
  line: Int,
  others: [Record],
  other_line: Int,
) -> Bool {
  every handle: Handle {
    is_live_at(records, handle, line) == is_live_at(others, handle, other_line)
      and (not is_live_at(records, handle, line)
        or (records[handle].size == others[handle].size
          and records[handle].site == others[handle].site))
  }
}

pub spec fn is_linked(records: [Record], handle: Int) -> Bool {
  0 <= handle < records.size and records[handle].link.buckets != 0
}

// Whether `handle` is the id's last record from before `line`, or is `no_handle` if it has none.
pub spec fn is_newest(records: [Record], handle: Handle, id: BlockId, line: Int) -> Bool {
  (handle == no_handle or is_record_of(records, handle, id, line))
    and every other in 0..records.size {
      if is_record_of(records, other, id, line) {
        handle != no_handle
          and (other == handle or records[other].link.rank < records[handle].link.rank)
      }
    }
}

pub spec fn is_record_of(records: [Record], handle: Int, id: BlockId, line: Int) -> Bool {
  is_linked(records, handle) and records[handle].id == id and records[handle].link.rank < line
}

// Whether the chain from `head` has all of the id's records from before `line`, and nothing later.
pub spec fn leads_to(records: [Record], head: Handle, id: BlockId, line: Int) -> Bool {
  (head == no_handle or (is_linked(records, head) and records[head].link.rank < line))
    and every other in 0..records.size {
      if is_record_of(records, other, id, line) {
        head != no_handle and (other == head or records[other].is_behind(records[head]))
      }
    }
}

pub spec fn Record.is_behind(self, other: Record) -> Bool {
  @is_in(other.link.buckets, other.link.bucket) and @link.rank < other.link.rank
}

pub spec fn Record.is_in(self, buckets: Int, bucket: Int) -> Bool {
  @link.buckets == buckets and @link.bucket == bucket
}

pub spec fn Table.is_sound(self) -> Bool {
  are_chained(@records) and are_heads(@heads, @salt, @records) and are_spare(@spare, @records)
}

// Whether each record in the table points to the next in its chain.
pub spec fn are_chained(records: [Record]) -> Bool {
  0 < records.size <= 1 << 32
    and not is_linked(records, no_handle)
    and records[no_handle].freed_on == 0
    and every handle, record in records {
      if is_linked(records, handle) {
        is_first(records, record.next, record.link.buckets, record.link.bucket, record.link.rank)
          and every other in 0..handle { records[other].link != record.link }
      }
    }
}

// Whether `first` has the highest rank below `limit` in this chain, or is `no_handle` if none has.
pub spec fn is_first(
  records: [Record],
  first: Handle,
  buckets: Int,
  bucket: Int,
  limit: Int,
) -> Bool {
  (first == no_handle
      or (first < records.size
        and records[first].is_in(buckets, bucket)
        and records[first].link.rank < limit))
    and every record in records {
      if record.is_in(buckets, bucket) and record.link.rank < limit {
        first != no_handle and record.link.rank <= records[first].link.rank
      }
    }
}

pub spec fn are_heads(heads: [Handle], salt: u64, records: [Record]) -> Bool {
  2 <= heads.size <= 1 << 56
    and (every bucket, head in heads { is_first(records, head, heads.size, bucket, 1 << 63) })
    and every record in records {
      record.link.buckets == 0 or record.is_hashed(salt, heads.size)
    }
}

pub spec fn Record.is_hashed(self, salt: u64, buckets: Size) -> Bool {
  @is_in(buckets, bucket_of(@id, salt, buckets)) and @link.bucket < buckets
}

pub spec fn are_spare(spare: [Handle], records: [Record]) -> Bool {
  every j, handle in spare {
    0 < handle < records.size
      and not is_linked(records, handle)
      and every i in 0..j { spare[i] != handle }
  }
}

// Whether the two differ only in where they are in the table.
pub spec fn Record.is_like(self, other: Record) -> Bool {
  self == Record { ..other, next: @next, link: proof_only(@link) }
}

// Whether the table has the same records, though it may have moved them and gained spare ones.
pub spec fn have_same_blocks(records: [Record], before: [Record]) -> Bool {
  before.size <= records.size and every handle, record in records {
    is_linked(records, handle) == is_linked(before, handle)
      and if is_linked(records, handle) {
        record.is_like(before[handle]) and record.link.rank <= max(before[handle].link.rank, 0)
      } else {
        true
      }
  }
}

pub spec fn is_removed(records: [Record], before: [Record], handle: Handle) -> Bool {
  records.size == before.size
    and not is_linked(records, handle)
    and every other, record in records {
      record.is_like(before[other]) and (other == handle or record.link == before[other].link)
    }
}

pub spec fn are_linked(
  chains: [Handle],
  heads: [Handle],
  before: [Handle],
  buckets: [u32],
  allocs: [Alloc],
) -> Bool {
  heads.size == before.size
    and chains.size <= buckets.size
    and (every row, head in chains { was_head(head, buckets[row], row, before, buckets, allocs) })
    and every bucket, head in heads { was_head(head, bucket, chains.size, before, buckets, allocs) }
}

// Whether `head` is the last allocation before `row` in this bucket, or else its first head.
pub spec fn was_head(
  head: Handle,
  bucket: Int,
  row: Int,
  heads: [Handle],
  buckets: [u32],
  allocs: [Alloc],
) -> Bool {
  0 <= bucket < heads.size
    and ((head == heads[bucket]
        and every alloc in allocs { not is_earlier(alloc, bucket, row, buckets) })
      or any last in allocs {
        last.handle == head and is_earlier(last, bucket, row, buckets) and every alloc in allocs {
          not is_earlier(alloc, bucket, row, buckets) or alloc.row <= last.row
        }
      })
}

pub spec fn is_earlier(alloc: Alloc, bucket: Int, row: Int, buckets: [u32]) -> Bool {
  alloc.row < row and buckets.get(alloc.row) is some(own) and own == bucket
}
