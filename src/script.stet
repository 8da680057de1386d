// A batch of events whose ids have been looked up, for the heap to replay.
import ./faults { Block, Problem }
import ./meaning {
  Line, block_at, block_used, is_fault, is_impossible, is_live, is_reason, known_of, line_of,
  name_of,
}
import ./records { Handle, Record, is_linked, is_live_at, not_freed }
import ./scanner { RowId }
import ./shapes { Extent }
import ./size_classes { Sized, no_size }
import ./trace { Malformed }

pub data Alloc {
  size: Sized = no_size,
  row: RowId = 0,
  handle: Handle = 0,
  site: u32 = 0,
  frees_before: u32 = 0,
}

pub data Free { size: Sized = no_size, row: RowId = 0, handle: Handle = 0 }

// A block is known by its record, or once that's gone, by its place in the history.
pub type BlockRef = handle(Handle) | serial(Size)

pub type Action = write(offset: Int, length: u64) | free

// An event that may be a fault, so it has to see the heap just as it was at its line.
pub data Suspect { row: RowId, action: Action, target: BlockRef, block: Block }

// Each list is in the trace's order. Only the events before row `end` count.
pub data Script {
  first_line: Size = 1,
  handles: Size = 0,  // Every handle is below this.
  allocs: List<Alloc> = [],
  frees: List<Free> = [],  // These are of live blocks.

  // These three have an item for each write. One that may not be inside its live block has no bytes
  // here, and is among the suspects too.
  write_rows: List<RowId> = [],
  write_handles: List<Handle> = [],
  write_extents: List<Extent> = [],

  suspects: List<Suspect> = [],
  serials: List<Handle> = [],  // These are the new blocks that the history keeps.
  end: Size = 0,
  problem: Problem? = none,                           // This is what's wrong with row `end`.
  records: ProofOnly<List<Record>> = proof_only([]),  // This has the block for each handle.
}

// The earliest problem wins.
pub fn Script.stop_at(edit self, row: RowId, problem: Problem) {
  if row < @end {
    @end = row
    @problem = problem
  }
}

// These say that a script is right about its lines of the trace.

// It stops at the first impossible line, or else where the scanner did, and says why.
pub spec fn Script.stops_rightly(self, trace: [Line], malformed: Malformed?) -> Bool {
  end = @first_line + @end
  (every line in @first_line..end { not is_impossible(trace, line) })
    and if end <= trace.size {
      @problem is some(problem) and is_reason(problem, trace, end)
    } else {
      end == trace.size + 1
        and if malformed is some(why) {
          @problem is some(:malformed(own)) and own == why
        } else {
          @problem is none
        }
    }
}

// Every fault is singled out, and each suspect has its line's action and block.
pub spec fn Script.has_right_suspects(self, trace: [Line], sites: Map<List<u8>, ()>) -> Bool {
  (every row in 0..@end {
    not is_fault(trace, @first_line + row) or @suspects_line(trace, row)
  })
    and every suspect in @suspects {
      line = @first_line + suspect.row
      block_used(trace, line) == known_of(suspect.block, sites)
        and suspect.block.site < sites.size
        and suspect.action.is_doubt_about(line_of(trace, line))
        and (suspect.action is not :free or suspect.block.freed_on is not none)
    }
}

pub spec fn Script.suspects_line(self, trace: [Line], row: Int) -> Bool {
  any suspect in @suspects {
    suspect.row == row and suspect.action.is_of(line_of(trace, @first_line + row))
  }
}

pub spec fn Action.is_of(self, line: Line) -> Bool {
  match self {
    :write(offset, length) =>
      line is :write(_, own_offset, own_length) and own_offset == offset and own_length == length
    :free => line is :free(_)
  }
}

// A write whose numbers are too wide for its row may also be singled out as one of no bytes.
pub spec fn Action.is_doubt_about(self, line: Line) -> Bool {
  @is_of(line) or (line is :write(_, _, _) and self is :write(0, 0))
}

// The heap is given each allocation, each free of a live block and each write, and nothing else.
pub spec fn Script.has_right_events(self, trace: [Line], sites: Map<List<u8>, ()>) -> Bool {
  every row in 0..@end {
    line = @first_line + row
    allocates = any alloc in @allocs { alloc.row == row }
    frees = any free in @frees { free.row == row }
    writes = any own in @write_rows { own == row }
    match line_of(trace, line) {
      :blank | :store(_, _) => not allocates and not frees and not writes
      :alloc(_, size, site) => allocates and not frees and not writes and every alloc in @allocs {
        alloc.row != row or (alloc.size.bytes() == size and name_of(sites, alloc.site) == site)
      }
      :free(id) => not allocates
        and frees == is_live(block_at(trace, line, id))
        and not writes
        and every free in @frees {
          free.row != row or @is_block(free.handle, trace, sites, line)
        }
      :write(_, offset, length) => not allocates
        and not frees
        and writes
        and every k, own in @write_rows {
          own != row
            or (@write_extents.get(k) is some(extent)
              and @write_handles.get(k) is some(handle)
              and ((extent.offset() == offset
                  and extent.length() == length
                  and @is_block(handle, trace, sites, line))
                or (extent.length() == 0 and @suspects_line(trace, row))))
        }
    }
  }
}

pub spec fn Script.is_block(
  self,
  handle: Handle,
  trace: [Line],
  sites: Map<List<u8>, ()>,
  line: Int,
) -> Bool {
  @records.get(handle) is some(record) and block_used(trace, line) == record.known(sites, line)
}

// These say that a script agrees with itself, which is all that the replay needs to know.

pub spec fn Script.is_sound(self) -> Bool {
  @records.size == @handles
    and are_sound_allocs(@allocs, @records, @first_line)
    and are_sound_frees(@frees, @records, @first_line)
    and (every alloc in @allocs { counts_frees(alloc, @frees) })
    and @has_sound_writes()
    and @has_sound_suspects()
}

pub spec fn are_sound_allocs(allocs: [Alloc], records: [Record], first_line: Int) -> Bool {
  are_in_order(allocs)
    and (every alloc in allocs {
      is_linked(records, alloc.handle)
        and records[alloc.handle].allocated_on == first_line + alloc.row
        and records[alloc.handle].freed_on > first_line + alloc.row
        and records[alloc.handle].size == alloc.size
        and records[alloc.handle].site == alloc.site
    })
    and every handle, record in records {
      not is_linked(records, handle)
        or record.allocated_on < first_line
        or any alloc in allocs { alloc.handle == handle }
    }
}

pub spec fn are_in_order(allocs: [Alloc]) -> Bool {
  every j in 0..allocs.size {
    every i in 0..j { allocs[i].row < allocs[j].row }
  }
}

pub spec fn are_sound_frees(frees: [Free], records: [Record], first_line: Int) -> Bool {
  (every j, free in frees {
    is_live_at(records, free.handle, first_line + free.row)
      and records[free.handle].freed_on == first_line + free.row
      and records[free.handle].size == free.size
      and every i in 0..j { frees[i].row < free.row }
  })
    and every handle, record in records {
      not is_linked(records, handle)
        or not first_line <= record.freed_on < not_freed
        or any free in frees { free.handle == handle }
    }
}

// Whether `frees_before` is right.
pub spec fn counts_frees(alloc: Alloc, frees: [Free]) -> Bool {
  alloc.frees_before <= frees.size
    and every k, free in frees { (free.row < alloc.row) == (k < alloc.frees_before) }
}

pub spec fn Script.has_sound_writes(self) -> Bool {
  @write_handles.size == @write_rows.size
    and @write_extents.size == @write_rows.size
    and every j, row in @write_rows {
      (handle, extent) = (@write_handles[j], @write_extents[j])
      (every i in 0..j { @write_rows[i] < row })
        and (extent.length() == 0
          or (is_live_at(@records, handle, @first_line + row)
            and extent.offset() + extent.length() <= @records[handle].size.bytes()))
    }
}

pub spec fn Script.has_sound_suspects(self) -> Bool {
  every j, suspect in @suspects {
    suspect.row < @end and suspect.has_live_target(@records, @first_line) and every i in 0..j {
      @suspects[i].row < suspect.row
        or (@suspects[i].row == suspect.row
          and (@suspects[i].action is :write(0, 0) or suspect.action is :write(0, 0)))
    }
  }
}

// A block that's live is known by its record.
pub spec fn Suspect.has_live_target(self, records: [Record], first_line: Int) -> Bool {
  @block.freed_on is not none
    or (@target is :handle(handle)
      and is_live_at(records, handle, first_line + @row)
      and records[handle].size.bytes() == @block.size)
}
