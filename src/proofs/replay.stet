// Says how far a replay has got, and why a run is as good as the trace's own order.
part of replay

// Whether just the events before the replay's line have been played.
spec fn Replay.is_at(self, events: Script, done: Progress) -> Bool {
  @is_sound()
    and @is_listing()
    and events.is_sound()
    and @records == events.records
    and counts_to(done, events, @line - events.first_line)
}

spec fn counts_to(done: Progress, events: Script, row: Int) -> Bool {
  row >= 0
    and done.allocs <= events.allocs.size
    and done.writes <= events.write_rows.size
    and done.frees <= events.frees.size
    and (every k, alloc in events.allocs { (alloc.row < row) == (k < done.allocs) })
    and (every k, own in events.write_rows { (own < row) == (k < done.writes) })
    and every k, free in events.frees { (free.row < row) == (k < done.frees) }
}

spec fn Replay.is_at_alloc(self, events: Script, done: Progress, end: Int) -> Bool {
  events.allocs.get(done.allocs) is some(alloc)
    and alloc.row < end
    and @line == events.first_line + alloc.row
}

// Whether there's a total for each count of frees that an allocation before row `end` can have.
spec fn has_totals(
  totals: [Size],
  settings: Settings,
  frees: [Free],
  first: Int,
  end: Int,
) -> Bool {
  0 <= first and every k in first..frees.size + 1 {
    (k > first and frees[k - 1].row + 1 >= end) or is_total(totals, settings, frees, first, k)
  }
}

spec fn is_total(totals: [Size], settings: Settings, frees: [Free], first: Int, k: Int) -> Bool {
  0 <= first <= k <= frees.size
    and totals.get(k) is some(total)
    and total == settings.held_bytes(frees[first..k])
    and total <= settings.quarantine_budget
    and every j in first..k {
      settings.slot_bytes(frees[j].size) <= settings.quarantine_budget
    }
}

proof fn totals_rise(settings: Settings, frees: [Free], first: Int) {
  require 0 <= first <= frees.size
  claim every j in first..frees.size + 1 {
    every i in first..j + 1 {
      0 <= settings.held_bytes(frees[first..i]) <= settings.held_bytes(frees[first..j])
    }
  }
}

proof fn totals_are_right(
  heap: Heap,
  events: Script,
  done: Progress,
  allocs: [Alloc],
  totals: [Size],
  row: Int,
  end: Int,
) {
  require events.is_sound()
    and counts_to(done, events, row)
    and heap.quarantine.asked_at <= heap.clock
  require allocs.is_prefix_of(events.allocs[done.allocs..])
    and every alloc in allocs { alloc.row < end }
  require has_totals(totals, heap.settings, events.frees, done.frees, end)
  claim every alloc in allocs {
    is_total(totals, heap.settings, events.frees, done.frees, alloc.frees_before)
  }

  claim are_orderly(allocs, totals, heap.clock, heap.quarantine.asked_at)

  prove every alloc in allocs { done.frees <= alloc.frees_before } by {
    counts_rise(events.frees, row, done.frees, alloc.row, alloc.frees_before)
  }

  prove every j, alloc in allocs {
    every i in 0..j { allocs[i].frees_before <= alloc.frees_before }
  } by {
    counts_rise(events.frees, allocs[i].row, allocs[i].frees_before, alloc.row, alloc.frees_before)
  }
}

// A later row has at least as many frees before it.
proof fn counts_rise(frees: [Free], row: Int, count: Int, later_row: Int, later_count: Int) {
  require row <= later_row and count <= frees.size and 0 <= later_count
  require every k, free in frees {
    (free.row < row) == (k < count) and (free.row < later_row) == (k < later_count)
  }

  claim count <= later_count
}

// After a run's allocations, every block that's live at any time in the run has its slot.
proof fn allocs_are_seated(
  was: Replay,
  now: Replay,
  events: Script,
  done: Progress,
  allocs: [Alloc],
  end: Int,
) {
  spec (records, to) = (events.records, events.first_line + end)

  require was.is_at(events, done)
    and was.line <= to
    and allocs.is_prefix_of(events.allocs[done.allocs..])
  require every k, alloc in events.allocs { (alloc.row < end) == (k < done.allocs + allocs.size) }

  require now.seats.size == was.seats.size and every handle, seat in was.seats {
    now.seats[handle] == seat or any alloc in allocs { alloc.handle == handle }
  }

  require every handle, record in records {
    if was.seats.get(handle) is some(seat) and was.heap.has_live(seat, record.size, record.site) {
      now.heap.has_live(seat, record.size, record.site)
    }
  }

  require every j, alloc in allocs {
    now.seats.get(alloc.handle) is some(seat)
      and now.heap.has_live(seat, alloc.size, alloc.site)
      and was.heap.due(seat.slot) != never_due
      and every i in 0..j { now.seats.get(allocs[i].handle)?.slot != seat.slot }
  }

  claim not was.is_in_step or are_seated(now.heap, now.seats, records, was.line, to)

  prove every handle in 0..records.size {
    not lives_during(records, handle, was.line, to)
      or lives_during(records, handle, was.line, was.line)
        != any alloc in allocs { alloc.handle == handle }
  }
}

// Whether the changes so far keep the poison, and those that aren't marked yet are allowed writes.
spec fn Replay.is_listing(self) -> Bool {
  last = @changes.marks.last() else Mark {}
  @first_heap is some(first)
    and keeps_poison(@changes, first, @heap)
    and are_within(@changes.marks, @changes)
    and last.freed == @changes.freed.size
    and every address: Int {
      not covers(@changes.written, last.written, address) or @heap.allows(address)
    }
}

proof fn write_keeps_poison(was: Replay, now: Replay) {
  spec (before, changes) = (was.changes, now.changes)

  require was.is_listing()
    and identical(now.heap, was.heap)
    and identical(now.first_heap, was.first_heap)
  require before.written.is_prefix_of(changes.written)
    and changes.freed == before.freed
    and changes.marks == before.marks
  require every address: Int {
    not covers(changes.written, before.written.size, address) or now.heap.allows(address)
  }

  claim now.is_listing()

  prove every address: Int {
    every byte: u8 {
      byte_after(changes, before.marks, address, byte)
        == byte_after(before, before.marks, address, byte)
    }
  } by {
    marks_hold_back(before, changes, before.marks, address, byte)
  }
}

// `allocated` is the heap between a run's allocations and its frees.
proof fn run_keeps_poison(was: Replay, now: Replay, allocated: Heap) {
  spec (before, changes) = (was.changes, now.changes)

  require was.is_listing() and identical(now.first_heap, was.first_heap)
  require before.written.is_prefix_of(changes.written) and before.freed.is_prefix_of(changes.freed)
  require changes.marks.size == before.marks.size + 1 and before.marks.is_prefix_of(changes.marks)
  require changes.marks.last() is some(mark)
    and mark.written == changes.written.size
    and mark.freed == changes.freed.size
  require every address: Int {
    (allocated.allows(address)
        or not (was.heap.allows(address) or covers(changes.written, before.written.size, address)))
      and (not allocated.allows(address)
        or now.heap.allows(address)
        or covers(changes.freed, before.freed.size, address))
  }

  claim now.is_listing()

  prove changes.marks[..before.marks.size] == before.marks
  prove every address: Int {
    every byte: u8 {
      byte_after(changes, before.marks, address, byte)
        == byte_after(before, before.marks, address, byte)
    }
  } by {
    marks_hold_back(before, changes, before.marks, address, byte)
  }
}
