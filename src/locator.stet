// With --addresses, this turns each store in a batch into the write that it stands for. The later
// stages can't tell it from any other write, and pass over a store that has no block.
part proofs/locator

import ./addresses { AddressMap, AddressRange, Miss, end_of }
import ./faults { Stop }
import ./meaning {
  Line, block_at, is_fault, is_impossible, is_in_live_block, is_inside, is_live, line_of,
}
import ./scanner { Batch, OwnedStore, are_replaced }
import ./shapes { alloc_tag, free_tag, store_tag }
import ./size_classes { Bytes, max_bytes }
import ./trace { Address }

pub data MissedStore { line: Size, address: Address, length: u64, miss: Miss }

// What the later stages won't find in a batch. `stop` is at the line after its last.
pub data Leftovers { stores: List<MissedStore> = [], stop: Stop? = none }

pub type Locator {
  pub readonly map: AddressMap,
  lines: Size = 0,
  owned: List<OwnedStore> = [],  // This is scratch space for one batch.
  pub readonly trace: ProofOnly<List<Line>> = proof_only([]),  // These are the lines passed on.
  // This is the last batch as it came.
  pub readonly scanned: ProofOnly<List<Line>> = proof_only([]),
}
  claim @trace.size == @lines and agrees(@map, @trace, @lines + 1)

pub fn Locator.new(range: AddressRange, red_zone: Bytes) -> Locator {
  claim result.trace == [] and result.map.range == range

  Locator { map: AddressMap.new(range, red_zone) }
}

// Cuts the batch at an allocation that the map refuses, after which the locator is of no more use.
// This replaces what `out` held.
pub fn Locator.locate(edit self, edit batch: Batch, edit out: Leftovers) {
  proved require batch.is_sound()
  claim batch.is_sound() and @trace == old @trace + batch.lines and @scanned == old batch.lines
  claim @map.range == old @map.range and @has_located(out, (old @trace).size + 1)
  claim batch.malformed == if out.stop is none { old batch.malformed } else { none }

  @scanned = proof_only(batch.lines)
  spec whole = @trace + batch.lines
  end = find_owners(batch, @lines + 1, edit @map, edit @owned, edit out, proof_only(whole))
  if out.stop is not none { batch.cut_at(end) }
  batch.replace_stores(@owned)
  proof stores_are_located(@map, @trace, @scanned, batch.lines, @owned, out)
  @trace = proof_only(@trace + batch.lines)
  @lines += end
}

// Takes the lines through the map, and returns how many came before a stop.
fn find_owners(
  batch: Batch,
  first_line: Size,
  edit map: AddressMap,
  edit owned: List<OwnedStore>,
  edit out: Leftovers,
  trace: ProofOnly<List<Line>>,
) -> Size {
  proved require first_line >= 1 and batch.is_sound() and agrees(map, trace, first_line)
  proved require every row, line in batch.lines { line_of(trace, first_line + row) == line }
  claim map.range == old map.range and agrees(map, trace, first_line + result)
  claim are_sorted_out(owned, out.stores, map.range, trace, first_line, first_line + result)
  claim if out.stop is some(stop) {
    result < batch.rows.size
      and stop.line == first_line + result
      and is_refused(batch.lines[result], stop, map.range, trace)
  } else {
    result == batch.rows.size
  }

  owned.clear()
  out.stores.clear()
  out.stop = none
  for row in 0..batch.rows.size {
    invariant map.range == old map.range
      and agrees(map, trace, first_line + row)
      and out.stop is none

    // Each store so far is in just one of the two lists.
    invariant are_sorted_out(owned, out.stores, map.range, trace, first_line, first_line + row)

    (tag, line) = (batch.tags[row], first_line + row)
    (address, size) = (batch.rows[row].id(), batch.rows[row].size())
    if tag == store_tag {
      match map.target(address, size) {
        :block(id, offset) => owned.push(OwnedStore { row: u32(row), id, offset, length: size })
        :missed(miss) => out.stores.push(MissedStore { line, address, length: size, miss })
      }
    } else if tag == free_tag {
      map.free(address)
    } else if tag >= alloc_tag {
      map.allocate(address, size, line) catch problem {
        out.stop = Stop { line, problem }
        return row
      }
    }
  }

  batch.rows.size
}

// The claims above are written in terms of these definitions.

// The map has every live block, and says of each block that it has just what the trace does.
spec fn agrees(map: AddressMap, trace: [Line], line: Int) -> Bool {
  every id: Address {
    if map.at(id) is some(resident) {
      block_at(trace, line, id) is some(block)
        and block.size == resident.size
        and block.allocated_on == resident.allocated_on
        and (block.freed_on is none) == resident.is_live
    } else {
      not is_live(block_at(trace, line, id))
    }
  }
}

// Whether the last batch, which started at `first_line`, was rightly passed on or left over.
pub spec fn Locator.has_located(self, out: Leftovers, first_line: Int) -> Bool {
  end = @trace.size + 1
  are_missed(out.stores, @map.range, @trace, first_line, end)
    and (every line in first_line..end {
      is_located(@scanned.get(line - first_line) else :blank, out.stores, @map.range, @trace, line)
    })
    and if out.stop is some(stop) {
      stop.line == end
        and is_refused(@scanned.get(end - first_line) else :blank, stop, @map.range, @trace)
    } else {
      end == first_line + @scanned.size
    }
}

// A store is either left over, or else becomes a write of the same bytes through a known block.
// It's a fault just when it has a byte in the range and isn't inside a live block. No other line
// changes.
spec fn is_located(
  scanned: Line,
  missed: [MissedStore],
  range: AddressRange,
  trace: [Line],
  line: Int,
) -> Bool {
  :store(address, length) = scanned else return line_of(trace, line) == scanned
  is_wrong =
    range.has_byte_of(address, length) and not is_in_live_block(trace, line, address, length)
  if line_of(trace, line) is :write(id, offset, own_length) {
    id + offset == address
      and own_length == length
      and range.has_byte_of(address, length)
      and not is_impossible(trace, line)
      and is_fault(trace, line) == is_wrong
  } else {
    line_of(trace, line) == scanned
      and any store in missed { store.line == line and (store.miss is :stray) == is_wrong }
  }
}

// Whether each is a store from these lines, once and in order, with the right reason.
spec fn are_missed(
  stores: [MissedStore],
  range: AddressRange,
  trace: [Line],
  first_line: Int,
  end: Int,
) -> Bool {
  every j, store in stores {
    first_line <= store.line < end
      and line_of(trace, store.line) == :store(store.address, store.length)
      and (store.miss is :empty) == (store.length == 0)
      and (store.miss is :stray) == range.has_byte_of(store.address, store.length)
      and every i in 0..j { stores[i].line < store.line }
  }
}

// How many stores missed in this way before the line where the replay stopped.
pub spec fn count_before(stores: [MissedStore], miss: Miss, stop: Size?) -> Int {
  stores.count(
    store => store.miss == miss and if stop is some(line) { store.line < line } else { true }
  )
}

// Whether the line is an allocation, and the stop says something true against it.
spec fn is_refused(scanned: Line, stop: Stop, range: AddressRange, trace: [Line]) -> Bool {
  :alloc(id, size, _) = scanned else return false
  if block_at(trace, stop.line, id) is some(block) and block.freed_on is none {
    return stop.problem is :still_live(since) and since == block.allocated_on
  }

  match stop.problem {
    :outside_addresses => id < range.first or end_of(id, size) - 1 > range.last
    :overlaps(since) => any other: Address {
      block_at(trace, stop.line, other) is some(block)
        and block.freed_on is none
        and block.allocated_on == since
        and other < end_of(id, size)
        and id < end_of(other, block.size)
    }
    :heap_full => size > max_bytes
    else => false
  }
}
