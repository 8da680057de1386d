// Shows that what the map says of each store still holds once the stores have been replaced.
part of locator

// Whether each store on these lines is in just one of the lists, and rightly.
spec fn are_sorted_out(
  owned: [OwnedStore],
  missed: [MissedStore],
  range: AddressRange,
  trace: [Line],
  first_line: Int,
  end: Int,
) -> Bool {
  are_missed(missed, range, trace, first_line, end)
    and (every store in missed {
      (store.miss is not :stray
          or not is_in_live_block(trace, store.line, store.address, store.length))
        and every other in owned { first_line + other.row != store.line }
    })
    and (every j, store in owned {
      first_line + store.row < end
        and is_owner(store, range, trace, first_line + store.row)
        and every i in 0..j { owned[i].row < store.row }
    })
    and every line in first_line..end {
      line_of(trace, line) is not :store(_, _)
        or (any store in owned { first_line + store.row == line })
        or any store in missed { store.line == line }
    }
}

spec fn is_owner(store: OwnedStore, range: AddressRange, trace: [Line], line: Int) -> Bool {
  block = block_at(trace, line, store.id)
  line_of(trace, line) is :store(address, length)
    and store.id + store.offset == address
    and store.length == length
    and range.has_byte_of(address, length)
    and block is not none
    and is_inside(block, store.offset, length) == is_in_live_block(trace, line, address, length)
}

// Whether the lines before `end` differ only where one has a store and the other has a write.
spec fn differ_in_stores(scanned: [Line], located: [Line], end: Int) -> Bool {
  every line in 1..end {
    line_of(scanned, line) == line_of(located, line)
      or (line_of(scanned, line) is :store(_, _) and line_of(located, line) is :write(_, _, _))
  }
}

proof fn stores_are_located(
  map: AddressMap,
  past: [Line],
  scanned: [Line],
  located: [Line],
  owned: [OwnedStore],
  out: Leftovers,
) {
  spec (whole, trace, missed) = (past + scanned, past + located, out.stores)
  spec next = scanned.get(located.size) else :blank
  spec (first_line, end) = (past.size + 1, past.size + 1 + located.size)

  require located.size <= scanned.size and are_replaced(located, scanned[..located.size], owned)
  require agrees(map, whole, end)
    and are_sorted_out(owned, missed, map.range, whole, first_line, end)
  require if out.stop is some(stop) {
    stop.line == end and is_refused(next, stop, map.range, whole)
  }

  claim if out.stop is some(stop) { is_refused(next, stop, map.range, trace) }
  claim agrees(map, trace, end) and are_missed(missed, map.range, trace, first_line, end)
  claim every line in first_line..end {
    is_located(scanned.get(line - first_line) else :blank, missed, map.range, trace, line)
  }

  // Neither a store nor a write changes what an id means.
  prove differ_in_stores(whole, trace, end)
  prove every id: Address { block_at(whole, end, id) == block_at(trace, end, id) }

  prove every line in first_line..end {
    is_located(scanned.get(line - first_line) else :blank, missed, map.range, trace, line)
  } by {
    prove every id: Address { block_at(whole, line, id) == block_at(trace, line, id) }
  }
}
