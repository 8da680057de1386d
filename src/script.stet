// A batch of events whose ids have been looked up, for the heap to replay.
import ./faults { Block, Problem }
import ./records { Handle }
import ./scanner { RowId }
import ./shapes { Extent }
import ./size_classes { Sized, no_size }

pub data Alloc {
  size: Sized = no_size,
  row: RowId = 0,
  handle: Handle = 0,
  site: u32 = 0,
  frees_before: u32 = 0,
}

pub data Free { size: Sized = no_size, row: RowId = 0, handle: Handle = 0 }

// A block is known by its record, or once that's gone, by its place in the history.
pub type BlockRef = handle(Handle) | serial(Size)

pub type Action = write(offset: Int, length: u64) | free

// An event that may be a fault, so it has to see the heap just as it was at its line.
pub data Suspect { row: RowId, action: Action, target: BlockRef, block: Block }

// Each list is in the trace's order. Only the events before row `end` count.
pub data Script {
  first_line: Size = 1,
  handles: Size = 0,  // Every handle is below this.
  allocs: List<Alloc> = [],
  frees: List<Free> = [],  // These are of live blocks.

  // These three have an item for each write. One that may not be inside its live block has no bytes
  // here, and is among the suspects too.
  write_rows: List<RowId> = [],
  write_handles: List<Handle> = [],
  write_extents: List<Extent> = [],

  suspects: List<Suspect> = [],
  serials: List<Handle> = [],  // These are the new blocks that the history keeps.
  end: Size = 0,
  problem: Problem? = none,  // This is what's wrong with row `end`.
}

// The earliest problem wins.
pub fn Script.stop_at(edit self, row: RowId, problem: Problem) {
  if row < @end {
    @end = row
    @problem = problem
  }
}

pub spec fn are_in_order(allocs: [Alloc]) -> Bool {
  every j in 0..allocs.size {
    every i in 0..j { allocs[i].row < allocs[j].row }
  }
}
