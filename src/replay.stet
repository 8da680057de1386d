// Replays a trace's events in a checking heap, and traces each fault to an allocation site.
import ./heap { Heap, Place, SlotId }
import ./id_table { IdTable }
import ./size_classes { Bytes }
import ./trace { BlockId, Event, Malformed }

// A site's position among the sites, in the order that they first appear.
pub type SiteId = Size

// What's known about a block. It's kept after the block's slot has been reused, so that a late
// write isn't blamed on the slot's new owner. Lines count from 1.
pub data Block { size: Bytes, site: SiteId, slot: SlotId, allocated_on: Size, freed_on: Size? }

pub table Mistake | title: Str {
  overrun         | "overrun"
  underrun        | "underrun"
  stale_write     | "stale write"
  double_free     | "double free"
}

// `landed` is what's at the first byte that the shadow map refused, or a live block if it refused
// none. Its owner is a SiteId.
pub data BadWrite { offset: Int, length: u64, landed: Place }

pub data Fault { line: Size, mistake: Mistake, block: Block, write: BadWrite? }

// Whether the shadow map allowed the write, so that only the block's record gave it away.
pub fn Fault.has_escaped(self) -> Bool { @write is some(write) and write.landed is :live(_) }

// Why an event can't be replayed.
pub type Problem = malformed(Malformed) | never_allocated | still_live(since: Size) | heap_full

pub data Counts { allocations: Size = 0, writes: Size = 0, frees: Size = 0 }

pub type Replay {
  pub readonly heap: Heap,
  pub readonly counts: Counts = Counts {},
  blocks: IdTable<Block> = IdTable.new(),
  pub readonly sites: Map<List<u8>, ()> = Map(),
}

pub fn Replay.new(settings: heap.Settings) -> Replay { Replay { heap: Heap.new(settings) } }

pub fn Replay.site_name(self, site: SiteId) -> [u8] { @sites.key_at(site) }

pub fn Replay.apply(edit self, event: Event, line: Size) -> Fault? {
  match event {
    :alloc(id, size, site) => {
      @allocate(id, size, site, line)
      none
    }
    :write(id, offset, length) => @write(id, offset, length, line)
    :free(id) => @free(id, line)
  }
}

fn Replay.allocate(edit self, id: BlockId, requested: u64, site_name: [u8], line: Size) {
  if @blocks.get(id) is some(earlier) and earlier.freed_on is none {
    fail Problem.still_live(earlier.allocated_on)
  }

  size = Bytes.of(requested) else fail Problem.heap_full
  site = @sites.position_or_insert(site_name, ())
  slot = @heap.allocate(size, site) catch _ { fail Problem.heap_full }
  @blocks.put(id, Block { size, site, slot, allocated_on: line, freed_on: none })
  @counts.allocations += 1
}

fn Replay.write(edit self, id: BlockId, offset: Int, length: u64, line: Size) -> Fault? {
  claim fails == ((old @blocks).get(id) is none)

  // A write is a fault unless all of it is inside the live block that it names, and the fault is
  // that block's, wherever the write landed.
  claim if succeeds and (old @blocks).get(id) is some(named) {
    (result is none)
      == (length == 0 or (named.freed_on is none and 0 <= offset and offset + length <= named.size))
  }

  claim if succeeds and result is some(fault) {
    fault.block == (old @blocks).get(id) and fault.line == line
  }

  block = @blocks.get(id) else fail Problem.never_allocated
  @counts.writes += 1
  refused_at = @heap.write(block.slot, offset, length)
  mistake = mistake_in_write(block, offset, length) else {
    if refused_at is not none { panic("the shadow map refused a write inside a live block") }
    return none
  }

  landed = refused_at else @heap.place(block.slot, offset)
  Fault { line, mistake, block, write: BadWrite { offset, length, landed } }
}

fn mistake_in_write(block: Block, offset: Int, length: u64) -> Mistake? {
  if length == 0 { return none }
  if block.freed_on is not none { return :stale_write }
  if offset < 0 { return :underrun }
  if i128(offset) + i128(length) > block.size { :overrun } else { none }
}

fn Replay.free(edit self, id: BlockId, line: Size) -> Fault? {
  edit block = @blocks.get(id) else fail Problem.never_allocated
  @counts.frees += 1
  if block.freed_on is not none {
    return Fault { line, mistake: :double_free, block, write: none }
  }

  block.freed_on = line
  @heap.free(block.slot)
  none
}
