// What a trace means, said as plainly as it can be. None of this is ever built. The claims of the
// ledger and the checker say that the tuned code agrees with it.
import ./faults { Block, Fault, Problem, kind_of_write }
import ./size_classes { max_bytes }
import ./trace { Address, BlockId }

// A line that has been read. A blank one may have a comment. A store that belongs to a block has
// been replaced by its write before the ledger sees it, and src/locator.stet speaks for the rest.
pub spec type Line =
  | blank
  | alloc(id: BlockId, size: u64, site: List<u8>)
  | write(id: BlockId, offset: Int, length: u64)
  | store(address: Address, length: u64)
  | free(id: BlockId)

// A line counts only once its LF has come.
pub spec fn is_cut_short(text: [u8]) -> Bool { text.size > 0 and text[text.size - 1] != '\n' }

// Lines count from 1.
pub spec fn line_of(trace: [Line], line: Int) -> Line { trace.get(line - 1) else :blank }

// What the trace has said about a block.
pub spec data Known { size: Int, site: List<u8>, allocated_on: Int, freed_on: Int? }

// The block that an id means at a line is the last that was allocated with that id before it.
pub spec fn block_at(trace: [Line], line: Int, id: BlockId) -> Known? {
  decreases line

  if line <= 1 { return none }
  earlier = block_at(trace, line - 1, id)
  match line_of(trace, line - 1) {
    :alloc(own, size, site) if own == id => Known {
      size,
      site,
      allocated_on: line - 1,
      freed_on: none,
    }
    :free(own) if own == id and earlier is some(block) and block.freed_on is none => Known {
      ..block,
      freed_on: line - 1,
    }
    else => earlier
  }
}

pub spec fn is_live(block: Known?) -> Bool { block is some(known) and known.freed_on is none }

pub spec fn is_inside(block: Known?, offset: Int, length: Int) -> Bool {
  block is some(known) and known.freed_on is none and 0 <= offset and offset + length <= known.size
}

// Whether these bytes are wholly inside one live block, where each id is its block's address.
pub spec fn is_in_live_block(trace: [Line], line: Int, address: Int, length: Int) -> Bool {
  any id: BlockId { is_inside(block_at(trace, line, id), address - id, length) }
}

// Until a block has had id 0, a free of 0 is C's `free(NULL)`, which does nothing.
pub spec fn is_null_free(trace: [Line], line: Int) -> Bool {
  line_of(trace, line) is :free(0) and block_at(trace, line, 0) is none
}

// A fault is a write with some bytes that isn't inside its live block, or a second free.
pub spec fn is_fault(trace: [Line], line: Int) -> Bool {
  match line_of(trace, line) {
    :write(id, offset, length) =>
      length > 0 and not is_inside(block_at(trace, line, id), offset, length)
    :free(id) => not is_live(block_at(trace, line, id)) and not is_null_free(trace, line)
    else => false
  }
}

// The block that a line writes through or frees, which is the one to blame if it's a fault.
pub spec fn block_used(trace: [Line], line: Int) -> Known? {
  match line_of(trace, line) {
    :write(id, _, _) | :free(id) => block_at(trace, line, id)
    else => none
  }
}

// Whether a line has to stop the replay, however much room the heap has.
pub spec fn is_impossible(trace: [Line], line: Int) -> Bool {
  match line_of(trace, line) {
    :alloc(id, size, _) => is_live(block_at(trace, line, id)) or size > max_bytes
    :write(id, _, _) | :free(id) =>
      block_at(trace, line, id) is none and not is_null_free(trace, line)
    :blank | :store(_, _) => false
  }
}

// Whether a line is impossible for this reason.
pub spec fn is_reason(problem: Problem, trace: [Line], line: Int) -> Bool {
  is_impossible(trace, line)
    and if line_of(trace, line) is :alloc(id, _, _) {
      if block_at(trace, line, id) is some(block) and block.freed_on is none {
        problem is :still_live(since) and since == block.allocated_on
      } else {
        problem is :heap_full
      }
    } else {
      problem is :never_allocated
    }
}

// Whether these are just the faults on the lines from `first` up to `end`, each once and in order.
pub spec fn are_the_faults(
  faults: [Fault],
  trace: [Line],
  sites: Map<List<u8>, ()>,
  first: Int,
  end: Int,
) -> Bool {
  (every j, fault in faults {
    first <= fault.line < end
      and is_true(fault, trace, sites)
      and every i in 0..j { faults[i].line < fault.line }
  })
    and every line in first..end {
      not is_fault(trace, line) or any fault in faults { fault.line == line }
    }
}

// Whether a fault has its line's block, site, kind and numbers. Where it landed is left out.
pub spec fn is_true(fault: Fault, trace: [Line], sites: Map<List<u8>, ()>) -> Bool {
  is_fault(trace, fault.line)
    and fault.block.site < sites.size
    and block_used(trace, fault.line) == known_of(fault.block, sites)
    and if line_of(trace, fault.line) is :write(_, offset, length) {
      fault.mistake == kind_of_write(fault.block.freed_on is not none, offset)
        and fault.write is some(write)
        and write.offset == offset
        and write.length == length
    } else {
      fault.mistake is :double_free and fault.write is none
    }
}

// What a report says of a block, with its site's name in place of its number.
pub spec fn known_of(block: Block, sites: Map<List<u8>, ()>) -> Known {
  freed_on: Int? = if block.freed_on is some(line) { Int(line) } else { none }
  Known {
    size: block.size,
    site: name_of(sites, block.site),
    allocated_on: block.allocated_on,
    freed_on,
  }
}

// Later lines don't change what an id meant.
pub proof fn past_is_fixed(trace: [Line], longer: [Line], line: Int, id: BlockId) {
  require trace.is_prefix_of(longer) and line <= trace.size + 1
  claim block_at(longer, line, id) == block_at(trace, line, id)
  decreases line

  if line > 1 { past_is_fixed(trace, longer, line - 1, id) }
}

pub spec fn keeps_names(sites: Map<List<u8>, ()>, before: Map<List<u8>, ()>) -> Bool {
  before.size <= sites.size
    and every site in 0..before.size { name_of(sites, site) == name_of(before, site) }
}

// A site is known by its position among the names.
pub spec fn name_of(sites: Map<List<u8>, ()>, site: Int) -> [u8] {
  if 0 <= site < sites.size { sites.entry_list()[site].key } else { [] }
}
