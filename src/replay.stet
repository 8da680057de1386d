// Replays a trace's events in a checking heap, and traces each fault to an allocation site.
import ./faults { BadWrite, Block, Fault, Problem, SiteId, mistake_in_write }
import ./heap { Heap, SlotId }
import ./id_table { IdTable }
import ./size_classes { Bytes }
import ./trace { BlockId, Event, Malformed }

pub data Counts { allocations: Size = 0, writes: Size = 0, frees: Size = 0 }

pub type Replay {
  pub readonly heap: Heap,
  pub readonly counts: Counts = Counts {},
  slots: IdTable<SlotId> = IdTable.new(),
  blocks: IdTable<Block> = IdTable.new(),
  pub readonly sites: Map<List<u8>, ()> = Map(),
}

pub fn Replay.new(settings: heap.Settings) -> Replay { Replay { heap: Heap.new(settings) } }

pub fn Replay.site_name(self, site: SiteId) -> [u8] { @sites.key_at(site) }

pub fn Replay.apply(edit self, event: Event, line: Size) -> Fault? {
  match event {
    :alloc(id, size, site) => {
      @allocate(id, size, site, line)
      none
    }
    :write(id, offset, length) => @write(id, offset, length, line)
    :free(id) => @free(id, line)
  }
}

fn Replay.allocate(edit self, id: BlockId, requested: u64, site_name: [u8], line: Size) {
  if @blocks.get(id) is some(earlier) and earlier.freed_on is none {
    fail Problem.still_live(earlier.allocated_on)
  }

  size = Bytes.of(requested) else fail Problem.heap_full
  site = @sites.position_or_insert(site_name, ())
  slot = @heap.allocate(size, site) catch _ { fail Problem.heap_full }
  @blocks.put(id, Block { size, site, allocated_on: line, freed_on: none })
  @slots.put(id, slot)
  @counts.allocations += 1
}

fn Replay.write(edit self, id: BlockId, offset: Int, length: u64, line: Size) -> Fault? {
  claim fails == ((old @blocks).get(id) is none)

  // A write is a fault unless all of it is inside the live block that it names, and the fault is
  // that block's, wherever the write landed.
  claim if succeeds and (old @blocks).get(id) is some(named) {
    (result is none)
      == (length == 0 or (named.freed_on is none and 0 <= offset and offset + length <= named.size))
  }

  claim if succeeds and result is some(fault) {
    fault.block == (old @blocks).get(id) and fault.line == line
  }

  block = @blocks.get(id) else fail Problem.never_allocated
  @counts.writes += 1
  refused_at = @heap.write(@slot(id), offset, length)
  mistake = mistake_in_write(block, offset, length) else {
    if refused_at is not none { panic("the shadow map refused a write inside a live block") }
    return none
  }

  landed = refused_at else @heap.place(@slot(id), offset)
  Fault { line, mistake, block, write: BadWrite { offset, length, landed } }
}

fn Replay.slot(self, id: BlockId) -> SlotId { @slots.get(id) else panic("every block has a slot") }

fn Replay.free(edit self, id: BlockId, line: Size) -> Fault? {
  edit block = @blocks.get(id) else fail Problem.never_allocated
  @counts.frees += 1
  if block.freed_on is not none {
    return Fault { line, mistake: :double_free, block, write: none }
  }

  block.freed_on = line
  @heap.free(@slot(id))
  none
}
