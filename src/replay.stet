// Replays scripts in a checking heap, and finds where each faulty write landed.
part proofs/replay

import ./arena { Changes, Mark, are_within, byte_after, covers, marks_hold_back, poison }
import ./faults { BadWrite, Fault, Stop, kind_of_write, mistake_in_write }
import ./heap { Heap, Settings, are_orderly, out_of_step, touches }
import ./packed { PackedList }
import ./quarantine { Seat, never_due }
import ./records { Record, have_same_live, is_linked }
import ./script { Alloc, Free, Script, Suspect }

// How far the replay has got in each of a script's lists.
data Progress { allocs: Size = 0, writes: Size = 0, frees: Size = 0 }

type HeapFull {}

pub type Replay {
  pub readonly heap: Heap,
  changes: Changes = Changes.new(),
  seats: List<Seat> = [],  // This has one for each handle.
  slot_by_serial: PackedList = PackedList.new(),
  freed_bytes: List<Size> = [],  // This is scratch space, with a running total for each free.
  pub readonly line: ProofOnly<Int> = proof_only(1),  // This is the first that hasn't been played.
  records: ProofOnly<List<Record>> = proof_only([]),  // These are the last script's.
  first_heap: ProofOnly<Heap?> = proof_only(none),  // This is the heap before the last script.
  // This is true while each script has started with the blocks that the last one left live.
  pub readonly is_in_step: ProofOnly<Bool> = proof_only(true),
}

pub fn Replay.new(settings: Settings) -> Replay {
  claim result.is_sound() and result.is_in_step and result.leaves_live([], 1)

  Replay { heap: Heap.new(settings) }
}

// Replaces what `changes` and `faults` held. The faults are in the order of their lines.
pub fn Replay.play(
  edit self,
  events: Script,
  edit changes: Changes,
  edit faults: List<Fault>,
) -> Stop? {
  proved require @is_sound() and events.is_sound()
  claim @is_sound()
  claim @is_in_step
    == (old @is_in_step and (old self).leaves_live(events.records, events.first_line))
  claim @leaves_live(events.records, @line)

  // If every byte that wasn't writable was poison, the changes keep it so.
  claim keeps_poison(changes, old @heap, @heap)

  // It plays the whole script unless the heap is full, and gives each faulty suspect's fault once.
  claim is_end(result, events, @line)
    and are_faults_for(faults, events.suspects, events.first_line, @line)

  @is_in_step = proof_only(@is_in_step and @leaves_live(events.records, events.first_line))
  @records = proof_only(events.records)
  @first_heap = proof_only(@heap)
  @line = proof_only(events.first_line)
  faults.clear()
  @changes.clear()
  @changes.reused.reserve(events.allocs.size)
  @changes.written.reserve(events.write_rows.size + events.write_rows.size / 4)
  @changes.freed.reserve(events.frees.size)
  if @seats.size < events.handles { @seats.grow_to(events.handles, Seat {}) }
  if @freed_bytes.size <= events.frees.size { @freed_bytes.grow_to(events.frees.size + 1, 0) }

  var done = Progress {}
  stop = @play_from(events, edit done, edit faults) catch _ {
    Stop { line: events.first_line + events.allocs[done.allocs].row, problem: :heap_full }
  }

  @slot_by_serial.extend(events.serials.map(handle => u64(@seats[handle].slot)))
  @changes.arena_size = @heap.arena_size()

  swap(edit @changes, edit changes)
  stop
}

fn Replay.play_from(
  edit self,
  events: Script,
  edit done: Progress,
  edit faults: List<Fault>,
) -> Stop? {
  proved require @is_at(events, done) and @line == events.first_line and faults.size == 0
  claim @is_at(events, done)
    and @is_in_step == old @is_in_step
    and identical(@first_heap, old @first_heap)
  claim are_faults_for(faults, events.suspects, events.first_line, @line)
  claim if succeeds {
    is_end(result, events, @line)
  } else {
    @is_at_alloc(events, done, events.end)
  }

  for k, suspect in events.suspects {
    invariant @line == events.first_line + if k == 0 { 0 } else { events.suspects[k - 1].row }

    // Each faulty suspect so far has given one fault.
    invariant are_faults_for(faults, events.suspects[..k], events.first_line, @line + 1)

    @play_until(suspect.row, events, edit done)
    if @examine(suspect, events.first_line + suspect.row) is some(fault) { faults.push(fault) }
  }

  @play_until(events.end, events, edit done)
  Stop { line: events.first_line + events.end, problem: try events.problem }
}

fn Replay.play_until(edit self, end: Size, events: Script, edit done: Progress) {
  proved require @is_at(events, done) and @line <= events.first_line + end
  claim @is_at(events, done) and old @line <= @line <= events.first_line + end
  claim if succeeds { @line == events.first_line + end } else { @is_at_alloc(events, done, end) }

  loop {
    if @play_run(end, events, edit done) == end { return }
  }
}

// Plays clean events in a *run*: first its allocations, then its writes and then its frees. That
// leaves the heap just as the trace's order would, provided that no block is both freed and reused
// in one run. So a run ends with the free that takes its total over the quarantine's budget.
// Returns the row after the run.
inline fn Replay.play_run(edit self, end: Size, events: Script, edit done: Progress) -> Size {
  proved require @is_at(events, done) and @line <= events.first_line + end
  claim @is_at(events, done) and old @line <= @line <= events.first_line + end
  claim if succeeds { @line == events.first_line + result } else { @is_at_alloc(events, done, end) }

  // The clock, and the time when each freed block is due, are what the trace's order would give.
  claim @heap.clock == (old self).clock_after(events, old done.frees, done.frees)
  claim every k in old done.frees..done.frees {
    @heap.due(@seats[events.frees[k].handle].slot)
      == @heap.settings.due(events.frees[k], (old self).clock_after(events, old done.frees, k))
  }

  // Each new block's slot had left the quarantine by its own line, and none that this run frees
  // had.
  claim every alloc in events.allocs[old done.allocs..done.allocs] {
    now = (old self).clock_after(events, old done.frees, alloc.frees_before)
    (old @heap).due(@seats[alloc.handle].slot) < now
      and every k in old done.frees..alloc.frees_before {
        @heap.due(@seats[events.frees[k].handle].slot) >= now
      }
  }

  // Each of its writes goes to the heap, which makes it only if the shadow map allows it.
  claim every address: Int {
    covers(@changes.written, old @changes.written.size, address)
      == any k in old done.writes..done.writes {
        touches(@seats, events.write_handles[k], events.write_extents[k], address)
      }
  }

  var run_end = @measure_run(events.frees, done.frees, end)
  allocs = up_to(events.allocs[done.allocs..], alloc => alloc.row < run_end)

  proof totals_are_right(
    @heap,
    events,
    done,
    allocs,
    @freed_bytes,
    @line - events.first_line,
    run_end,
  )
  placed = @heap.allocate(allocs, @freed_bytes, edit @seats, edit @changes)
  has_room = placed == allocs.size
  if not has_room { run_end = allocs[placed].row }

  writes_end = done.writes + up_to(events.write_rows[done.writes..], row => row < run_end).size
  prove every k, row in events.write_rows { (row < run_end) == (k < writes_end) }
  handles = events.write_handles[done.writes..writes_end]
  spec allocated = @heap
  proof allocs_are_seated(old self, self, events, done, allocs[..placed], run_end)
  @heap.write_inside(
    handles,
    events.write_extents[done.writes..writes_end],
    @seats,
    edit @changes,
    proof_only(@is_in_step),
  )
  frees = up_to(events.frees[done.frees..], free => free.row < run_end)
  prove every k, free in events.frees { (free.row < run_end) == (k < done.frees + frees.size) }
  prove every k, free in frees { free == events.frees[done.frees + k] }
  @heap.free(frees, @seats, edit @changes, proof_only(@is_in_step))
  prove not @is_in_step
    or are_seated(@heap, @seats, @records, events.first_line + run_end, events.first_line + run_end)
  proof totals_rise(@heap.settings, events.frees, done.frees)
  prove every k in 0..frees.size + 1 { frees[..k] == events.frees[done.frees..done.frees + k] }
  prove every k, alloc in allocs {
    k > placed or alloc.frees_before <= done.frees + frees.size
  } by {
    if k <= placed {
      counts_rise(events.frees, alloc.row, alloc.frees_before, run_end, done.frees + frees.size)
    }
  }

  done.allocs += placed
  done.writes = writes_end
  done.frees += frees.size
  @line = proof_only(events.first_line + run_end)
  @changes.mark()
  proof run_keeps_poison(old self, self, allocated)
  if not has_room { fail HeapFull {} }
  run_end
}

// Returns the row where the run ends, and notes how much it has freed before each of its frees.
simd fn Replay.measure_run(edit self, frees: [Free], first: Size, end: Size) -> Size {
  proved require first <= frees.size and every j, free in frees {
    every i in 0..j { frees[i].row < free.row }
  }

  claim result == end
    or (result < end and any k in first..frees.size { result == frees[k].row + 1 })
  claim has_totals(@freed_bytes, @heap.settings, frees, first, result)

  var total: Size = 0
  @freed_bytes[first] = 0
  for k in first..frees.size {
    invariant total == @heap.settings.held_bytes(frees[first..k])

    if frees[k].row >= end { break }
    @heap.prefetch(@seats[frees[k].handle])
    total += @heap.settings.slot_bytes(frees[k].size)
    if total > @heap.settings.quarantine_budget { return Int(frees[k].row) + 1 }
    @freed_bytes[k + 1] = total
  }

  end
}

// Returns the first items, as far as `is_wanted` holds. That's mostly all of them, or very few.
pub inline fn up_to<T>(items: [T], is_wanted: fn(T) -> Bool) -> [T] {
  if items.last() is some(last) and is_wanted(last) { return items }

  var limit: Size = 4
  while limit < items.size and is_wanted(items[limit]) { limit *= 4 }
  items[..items.first_items(limit).partition_point(is_wanted)]
}

fn Replay.examine(edit self, suspect: Suspect, line: Size) -> Fault? {
  proved require @is_sound()
    and @is_listing()
    and line == @line
    and suspect.has_live_target(@records, line - suspect.row)

  // A write is a fault unless all of it is inside the live block that it names, and the fault is
  // that block's, wherever the write landed.
  claim if suspect.action is :write(offset, length) {
    (result is none)
      == (length == 0
        or (suspect.block.freed_on is none
          and 0 <= offset
          and offset + length <= suspect.block.size))
  }

  claim (result is not none) == is_faulty(suspect) and @is_listing()
  claim if result is some(fault) { is_fault_for(fault, suspect) and fault.line == line }

  block = suspect.block
  :write(offset, length) = suspect.action
    else return Fault { line, mistake: :double_free, block, write: none }

  slot = match suspect.target {
    :handle(handle) => @seats[handle].slot
    :serial(serial) => u32(@slot_by_serial.at(serial))
  }

  refused_at = @heap.write(slot, offset, length, edit @changes)
  proof write_keeps_poison(old self, self)
  mistake = mistake_in_write(block, offset, length) else {
    if refused_at is not none {
      out_of_step(proof_only(@is_in_step), "the shadow map refused a write inside a live block")
    }

    return none
  }

  landed = refused_at else @heap.place(slot, offset)
  Fault { line, mistake, block, write: BadWrite { offset, length, landed } }
}

// The claims above are written in terms of these definitions.

// No slot is taken ahead of the clock, once a run's frees have caught up with its allocations. And
// while the replay is in step, the heap has each block that the records call live.
pub spec fn Replay.is_sound(self) -> Bool {
  @heap.quarantine.asked_at <= @heap.clock
    and (not @is_in_step or are_seated(@heap, @seats, @records, @line, @line))
}

// Whether each block that's allocated before line `to`, and isn't freed before line `from`, has a
// live slot of its own, with its size and site.
pub spec fn are_seated(heap: Heap, seats: [Seat], records: [Record], from: Int, to: Int) -> Bool {
  every handle, record in records {
    not lives_during(records, handle, from, to)
      or (seats.get(handle) is some(seat)
        and heap.has_live(seat, record.size, record.site)
        and every other in 0..records.size {
          other == handle
            or not lives_during(records, other, from, to)
            or seats.get(other)?.slot != seat.slot
        })
  }
}

pub spec fn lives_during(records: [Record], handle: Int, from: Int, to: Int) -> Bool {
  handle < 1 << 32
    and is_linked(records, handle)
    and records[handle].allocated_on < to
    and from <= records[handle].freed_on
}

// Whether the blocks that are live now are those that these records call live before `line`.
pub spec fn Replay.leaves_live(self, records: [Record], line: Int) -> Bool {
  have_same_live(records, line, @records, @line)
}

// What the clock will say after the frees from `first` up to `end`, if they go one at a time.
spec fn Replay.clock_after(self, events: Script, first: Int, end: Int) -> Int {
  @heap.clock
    + if 0 <= first <= end <= events.frees.size {
      @heap.settings.held_bytes(events.frees[first..end])
    } else {
      0
    }
}

pub spec fn keeps_poison(changes: Changes, before: Heap, heap: Heap) -> Bool {
  every address: Int {
    every was: u8 {
      heap.allows(address)
        or (was != poison and not before.allows(address))
        or byte_after(changes, changes.marks, address, was) == poison
    }
  }
}

// Whether the replay ended where the script does, or else at an allocation that had no room.
pub spec fn is_end(stop: Stop?, events: Script, line: Int) -> Bool {
  (stop is none or stop?.line == line)
    and ((line == events.first_line + events.end and stop?.problem == events.problem)
      or (stop?.problem is some(:heap_full) and any alloc in events.allocs {
        alloc.row < events.end and line == events.first_line + alloc.row
      }))
}

// Whether each fault is a suspect's, in order, and no faulty suspect before `end` is left out.
pub spec fn are_faults_for(
  faults: [Fault],
  suspects: [Suspect],
  first_line: Int,
  end: Int,
) -> Bool {
  (every j, fault in faults {
    fault.line <= end
      and (any suspect in suspects {
        fault.line == first_line + suspect.row and is_fault_for(fault, suspect)
      })
      and every i in 0..j { faults[i].line < fault.line }
  })
    and every suspect in suspects {
      first_line + suspect.row >= end
        or not is_faulty(suspect)
        or any fault in faults { fault.line == first_line + suspect.row }
    }
}

pub spec fn is_faulty(suspect: Suspect) -> Bool {
  if suspect.action is :write(offset, length) {
    length > 0
      and (suspect.block.freed_on is not none or offset < 0 or offset + length > suspect.block.size)
  } else {
    true
  }
}

pub spec fn is_fault_for(fault: Fault, suspect: Suspect) -> Bool {
  is_faulty(suspect)
    and fault.block == suspect.block
    and if suspect.action is :write(offset, length) {
      fault.mistake == kind_of_write(suspect.block.freed_on is not none, offset)
        and fault.write is some(write)
        and write.offset == offset
        and write.length == length
    } else {
      fault.mistake is :double_free and fault.write is none
    }
}
