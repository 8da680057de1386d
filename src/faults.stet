// What can go wrong in a trace.
import ./heap { Place }
import ./size_classes { Bytes }
import ./trace { Malformed }

// A site's position among the trace's sites.
pub type SiteId = Size

// What's known about a block. It's kept after the block's slot has been reused, so that a late
// write isn't blamed on the slot's next block. Lines count from 1.
pub data Block { size: Bytes, site: SiteId, allocated_on: Size, freed_on: Size? }

pub table Mistake | title: Str {
  overrun         | "overrun"
  underrun        | "underrun"
  stale_write     | "stale write"
  double_free     | "double free"
}

pub fn mistake_in_write(block: Block, offset: Int, length: u64) -> Mistake? {
  // A write is a fault unless all of it is inside the live block that it names.
  claim (result is none)
    == (length == 0 or (block.freed_on is none and 0 <= offset and offset + length <= block.size))
  claim result is none or result == kind_of_write(block.freed_on is not none, offset)

  if length == 0 { return none }
  if block.freed_on is not none { return :stale_write }
  if offset < 0 { return :underrun }
  if i128(offset) + i128(length) > block.size { :overrun } else { none }
}

pub spec fn kind_of_write(is_freed: Bool, offset: Int) -> Mistake {
  if is_freed { :stale_write } else if offset < 0 { :underrun } else { :overrun }
}

// `landed` is what's at the first byte that the shadow map refused, or a live block if it refused
// none.
pub data BadWrite { offset: Int, length: u64, landed: Place }

pub data Fault { line: Size, mistake: Mistake, block: Block, write: BadWrite? }

// Whether the shadow map allowed the write, so that only the block's record gave it away.
pub fn Fault.has_escaped(self) -> Bool { @write is some(write) and write.landed is :live(_) }

// Why an event can't be replayed.
pub type Problem =
  | malformed(Malformed)
  | never_allocated
  | still_live(since: Size)
  | outside_addresses
  | overlaps(since: Size)
  | heap_full

// Why the replay ended early.
pub data Stop { line: Size, problem: Problem }

// Whether a line comes before the one where the replay stopped, if it did. The stages before the
// replay may have gone further.
pub inline fn is_replayed(line: Int, stop: Size?) -> Bool {
  if stop is some(end) { line < end } else { true }
}

pub fn Stop.message(self) -> Text { "line {@line}: {explain(@problem)}" }

fn explain(problem: Problem) -> Text {
  match problem {
    :malformed(malformed) => malformed.message
    :never_allocated => "no block with this id has been allocated"
    :still_live(since) => "this id is still in use by the block from line {since}"
    :outside_addresses => "this block isn't inside --addresses"
    :overlaps(since) => "this block overlaps the live block from line {since}"
    :heap_full => "the heap has no room for this block; raise --heap, or lower --quarantine"
  }
}
