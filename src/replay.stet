// Replays scripts in a checking heap, and finds where each faulty write landed.
import ./arena { Changes }
import ./faults { BadWrite, Fault, Stop, mistake_in_write }
import ./heap { Heap }
import ./packed { PackedList }
import ./quarantine { Seat }
import ./script { Free, Script, Suspect }

pub data Counts { allocations: Size = 0, writes: Size = 0, frees: Size = 0 }

type HeapFull {}

pub type Replay {
  pub readonly heap: Heap,
  pub readonly counts: Counts = Counts {},
  changes: Changes = Changes.new(),
  seats: List<Seat> = [],  // This has one for each handle.
  slot_by_serial: PackedList = PackedList.new(),
  freed_bytes: List<Size> = [],  // This is scratch space, with a running total for each free.
}

pub fn Replay.new(settings: heap.Settings) -> Replay { Replay { heap: Heap.new(settings) } }

// Passes on the faults in the order of their lines, and replaces what `changes` held.
pub fn Replay.play(edit self, events: Script, edit changes: Changes, on_fault: fn(Fault)) -> Stop? {
  @changes.clear()
  @changes.reused.reserve(events.allocs.size)
  @changes.written.reserve(events.write_rows.size + events.write_rows.size / 4)
  @changes.freed.reserve(events.frees.size)
  if @seats.size < events.handles { @seats.grow_to(events.handles, Seat {}) }
  if @freed_bytes.size <= events.frees.size { @freed_bytes.grow_to(events.frees.size + 1, 0) }

  var done = Counts {}
  stop = @play_from(events, edit done, on_fault) catch _ {
    Stop { line: events.first_line + events.allocs[done.allocations].row, problem: :heap_full }
  }

  @counts.allocations += done.allocations
  @counts.writes += done.writes
  @counts.frees += done.frees
  @slot_by_serial.extend(events.serials.map(handle => u64(@seats[handle].slot)))
  @changes.arena_size = @heap.arena_size()
  swap(edit @changes, edit changes)
  stop
}

// `done` is how far it has got in each of the script's lists.
fn Replay.play_from(edit self, events: Script, edit done: Counts, on_fault: fn(Fault)) -> Stop? {
  for suspect in events.suspects {
    @play_until(suspect.row, events, edit done)
    if @examine(suspect, events.first_line + suspect.row) is some(fault) { on_fault(fault) }
  }

  @play_until(events.end, events, edit done)
  Stop { line: events.first_line + events.end, problem: try events.problem }
}

// Plays clean events in *runs*: first a run's allocations, then its writes and then its frees. That
// leaves the heap just as the trace's order would, provided that no block is both freed and reused
// in one run. So a run ends with the free that takes its total over the quarantine's budget.
fn Replay.play_until(edit self, end: Size, events: Script, edit done: Counts) {
  loop {
    var run_end = @measure_run(events.frees, done.frees, end)
    allocs = up_to(events.allocs[done.allocations..], alloc => alloc.row < run_end)
    placed = @heap.allocate(allocs, @freed_bytes, edit @seats, edit @changes)
    has_room = placed == allocs.size
    if not has_room { run_end = allocs[placed].row }

    writes_end = done.writes + up_to(events.write_rows[done.writes..], row => row < run_end).size
    handles = events.write_handles[done.writes..writes_end]
    @heap.write_inside(
      handles,
      events.write_extents[done.writes..writes_end],
      @seats,
      edit @changes,
    )
    frees = up_to(events.frees[done.frees..], free => free.row < run_end)
    @heap.free(frees, @seats, edit @changes)

    done.allocations += placed
    done.writes = writes_end
    done.frees += frees.size
    @changes.mark()
    if not has_room { fail HeapFull {} }
    if run_end == end { return }
  }
}

// Returns the row where the run ends, and notes how much it has freed before each of its frees.
simd fn Replay.measure_run(edit self, frees: [Free], first: Size, end: Size) -> Size {
  var total: Size = 0
  @freed_bytes[first] = 0
  for k in first..frees.size {
    if frees[k].row >= end { break }
    @heap.prefetch(@seats[frees[k].handle])
    total += @heap.settings.slot_bytes(frees[k].size)
    if total > @heap.settings.quarantine_budget { return Int(frees[k].row) + 1 }
    @freed_bytes[k + 1] = total
  }

  end
}

// Returns the first items, as far as `is_in_run` holds. A run is mostly very long or very short.
inline fn up_to<T>(items: [T], is_in_run: fn(T) -> Bool) -> [T] {
  if items.last() is some(last) and is_in_run(last) { return items }

  var limit: Size = 4
  while limit < items.size and is_in_run(items[limit]) { limit *= 4 }
  items[..items.first_items(limit).partition_point(is_in_run)]
}

fn Replay.examine(edit self, suspect: Suspect, line: Size) -> Fault? {
  // A write is a fault unless all of it is inside the live block that it names, and the fault is
  // that block's, wherever the write landed.
  claim if suspect.action is :write(offset, length) {
    (result is none)
      == (length == 0
        or (suspect.block.freed_on is none
          and 0 <= offset
          and offset + length <= suspect.block.size))
  }

  claim if result is some(fault) { fault.block == suspect.block and fault.line == line }

  block = suspect.block
  :write(offset, length) = suspect.action else {
    @counts.frees += 1
    return Fault { line, mistake: :double_free, block, write: none }
  }

  slot = match suspect.target {
    :handle(handle) => @seats[handle].slot
    :serial(serial) => u32(@slot_by_serial.at(serial))
  }

  refused_at = @heap.write(slot, offset, length, edit @changes)
  mistake = mistake_in_write(block, offset, length) else {
    if refused_at is not none { panic("the shadow map refused a write inside a live block") }
    return none
  }

  landed = refused_at else @heap.place(slot, offset)
  Fault { line, mistake, block, write: BadWrite { offset, length, landed } }
}
