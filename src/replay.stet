// Replays scripts in a checking heap, and finds where each faulty write landed.
import ./faults { BadWrite, Fault, Stop, mistake_in_write }
import ./heap { Heap, SlotId }
import ./packed { PackedList }
import ./script { Script, Suspect }

pub data Counts { allocations: Size = 0, writes: Size = 0, frees: Size = 0 }

pub type Replay {
  pub readonly heap: Heap,
  pub readonly counts: Counts = Counts {},
  slot_by_handle: List<SlotId> = [],
  slot_by_serial: PackedList = PackedList.new(),
}

pub fn Replay.new(settings: heap.Settings) -> Replay { Replay { heap: Heap.new(settings) } }

// Passes on the faults in the order of their lines.
pub fn Replay.play(edit self, events: Script, on_fault: fn(Fault)) -> Stop? {
  if @slot_by_handle.size < events.handles { @slot_by_handle.grow_to(events.handles, 0) }

  var done = Counts {}
  stop = @play_from(events, edit done, on_fault) catch _ {
    Stop { line: events.first_line + events.allocs[done.allocations].row, problem: :heap_full }
  }

  @counts.allocations += done.allocations
  @counts.writes += done.writes
  @counts.frees += done.frees
  @slot_by_serial.extend(events.serials.map(handle => u64(@slot_by_handle[handle])))
  stop
}

// `done` is how far it has got in each of the script's lists.
fn Replay.play_from(edit self, events: Script, edit done: Counts, on_fault: fn(Fault)) -> Stop? {
  for suspect in events.suspects {
    @play_until(suspect.row, events, edit done)
    if @examine(suspect, events.first_line + suspect.row) is some(fault) { on_fault(fault) }
  }

  @play_until(events.end, events, edit done)
  Stop { line: events.first_line + events.end, problem: try events.problem }
}

fn Replay.play_until(edit self, end: Size, events: Script, edit done: Counts) {
  loop {
    write_row = min(events.writes.get(done.writes).map(write => Int(write.row)) else end, end)
    free_row = min(events.frees.get(done.frees).map(free => Int(free.row)) else end, end)
    if events.allocs.get(done.allocations) is some(alloc) and alloc.row < min(write_row, free_row) {
      @slot_by_handle[alloc.handle] = @heap.allocate(Int(alloc.size), alloc.site)
      done.allocations += 1
    } else if write_row < free_row {
      write = events.writes[done.writes]
      if @heap.write(@slot_by_handle[write.handle], write.extent.offset(), write.extent.length())
          is not none {
        panic("the shadow map refused a write inside a live block")
      }

      done.writes += 1
    } else if free_row < end {
      @heap.free(@slot_by_handle[events.frees[done.frees].handle])
      done.frees += 1
    } else {
      return
    }
  }
}

fn Replay.examine(edit self, suspect: Suspect, line: Size) -> Fault? {
  // A write is a fault unless all of it is inside the live block that it names, and the fault is
  // that block's, wherever the write landed.
  claim if suspect.action is :write(offset, length) {
    (result is none)
      == (length == 0
        or (suspect.block.freed_on is none
          and 0 <= offset
          and offset + length <= suspect.block.size))
  }

  claim if result is some(fault) { fault.block == suspect.block and fault.line == line }

  block = suspect.block
  :write(offset, length) = suspect.action else {
    @counts.frees += 1
    return Fault { line, mistake: :double_free, block, write: none }
  }

  @counts.writes += 1
  slot = match suspect.target {
    :handle(handle) => @slot_by_handle[handle]
    :serial(serial) => u32(@slot_by_serial.at(serial))
  }

  refused_at = @heap.write(slot, offset, length)
  mistake = mistake_in_write(block, offset, length) else {
    if refused_at is not none { panic("the shadow map refused a write inside a live block") }
    return none
  }

  landed = refused_at else @heap.place(slot, offset)
  Fault { line, mistake, block, write: BadWrite { offset, length, landed } }
}
