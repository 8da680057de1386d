// Counts the events that were replayed. It goes by their lines alone, so an event counts the same
// whether it was clean, was a fault or did nothing.
import ./faults { is_replayed }
import ./locator { MissedStore, count_before }
import ./replay { up_to }
import ./scanner { Batch }

pub data Counts {
  allocations: Size = 0,
  writes: Size = 0,  // Every store counts as one.
  frees: Size = 0,
  stores_outside: Size = 0,
}

pub fn Counts.events(self) -> Int { @allocations + @writes + @frees }

// Adds a batch's events, up to the line where the replay stopped. `missed` has its stores that had
// no block, which are in none of its own lists.
pub fn Counts.add(edit self, batch: Batch, missed: [MissedStore], first_line: Size, stop: Size?) {
  claim @stores_outside == old @stores_outside + count_before(missed, :outside, stop)

  @allocations += up_to(batch.allocs, alloc => is_replayed(first_line + alloc.row, stop)).size
  @writes += up_to(batch.writes, row => is_replayed(first_line + row, stop)).size
  @frees += up_to(batch.frees, row => is_replayed(first_line + row, stop)).size
  for store in missed {
    if not is_replayed(store.line, stop) { continue }

    @writes += 1
    if store.miss is :outside { @stores_outside += 1 }
  }
}
