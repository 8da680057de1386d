// Shows that a batch's lists agree with each other.
part of scanner

spec fn lines_in(batch: Batch) -> [Line] {
  range_list(0, batch.rows.size).map(row => line_at(batch, row))
}

spec fn line_at(batch: Batch, at: Int) -> Line {
  row = batch.rows.get(at) else return :blank
  tag = batch.tags.get(at) else return :blank
  if tag == other_tag { return :blank }
  if tag == free_tag { return :free(row.id()) }
  if tag == store_tag { return :store(row.id(), row.size()) }
  if tag >= alloc_tag {
    k = batch.allocs.find_where(alloc => alloc.row == at) else return :blank
    return :alloc(row.id(), row.size(), name_of(batch.sites, batch.allocs[k].site))
  }

  if batch.wide_writes.find_where(wide => wide.row == at) is some(k) {
    return :write(row.id(), batch.wide_writes[k].offset, batch.wide_writes[k].length)
  }

  :write(row.id(), Int(row.extent().offset()), row.extent().length())
}

proof fn lines_are_sound(before: Batch, batch: Batch) {
  require before.has_sound_lists() and batch.lines == lines_in(before)
  require identical(batch, Batch { ..before, lines: proof_only(batch.lines) })
  claim batch.is_sound()
}

// Whether `rows` has `at + k` for each of the first `count` bits that's set, in order.
spec fn are_bits(rows: [RowId], mask: u32, at: Int, count: Int) -> Bool {
  (every j, row in rows {
    at <= row < at + count and has_bit32(mask, row - at) and every i in 0..j { rows[i] < row }
  })
    and every k in 0..count {
      not has_bit32(mask, k) or any row in rows { row == at + k }
    }
}

// Counts the bits that are set in the first bytes of a mask.
spec fn ones_in(mask: u32, bytes: Int) -> Int {
  if 0 <= bytes < 4 {
    (mask & ((u32(1) << (8 * bytes)) - 1)).count_ones()
  } else {
    mask.count_ones()
  }
}

proof fn byte_is_added(
  earlier: [RowId],
  listed: [u32; 8],
  bits: [u8; 8],
  mask: u32,
  at: Size,
  part: Int,
) {
  require 0 <= part < 4 and at % 32 == 0 and at + 8 * part < 1 << 32

  spec byte = u8.wrap(mask >> (8 * part))

  require are_bits(earlier, mask, at, 8 * part) and are_set_bits(bits, byte)
  require every k in 0..8 { listed[k] == u32(at + 8 * part) | u32(bits[k]) }

  claim ones_in(mask, part + 1) == ones_in(mask, part) + byte.count_ones()
  claim are_bits(earlier + listed[..byte.count_ones()], mask, at, 8 * part + 8)

  prove ones_in(mask, part + 1) == ones_in(mask, part) + byte.count_ones() by { cases part }
  prove every k in 0..8 { has_bit32(mask, 8 * part + k) == ((byte >> k) & 1 == 1) }
  prove every k in 0..byte.count_ones() { listed[k] == at + 8 * part + bits[k] } by {
    or_adds(u32(at + 8 * part), u32(bits[k]))
  }
}

proof fn rows_are_added(
  rows: [RowId],
  more: [RowId],
  tags: [u8],
  low: u8,
  high: u8,
  mask: u32,
  at: Int,
) {
  require 0 <= at and at + 32 <= tags.size and are_rows(rows, tags[..at], low, high)
  require are_bits(more, mask, at, 32)
    and every k in 0..32 { has_bit32(mask, k) == (low <= tags[at + k] <= high) }
  claim are_rows(rows + more, tags[..at + 32], low, high)
}

proof fn or_adds(high: u32, low: u32) {
  require high % 8 == 0 and low < 8
  claim high | low == high + low by bits
}

pub spec fn are_replaced(lines: [Line], before: [Line], stores: [OwnedStore]) -> Bool {
  lines.size == before.size
    and (every store in stores { lines.get(store.row) == write_for(store) })
    and every row, line in lines {
      line == before[row] or any store in stores { store.row == row }
    }
}

pub spec fn write_for(store: OwnedStore) -> Line { :write(store.id, store.offset, store.length) }

spec fn with_line(lines: [Line], store: OwnedStore) -> [Line] {
  range_list(0, lines.size).map(row => if row == store.row { write_for(store) } else { lines[row] })
}

// While stores are being replaced, the writes aren't all listed, and the wide ones aren't in order.
spec fn Batch.is_sound_but_for_order(self) -> Bool {
  @tags.size == @rows.size
    and are_rows(@frees, @tags, free_tag, free_tag)
    and are_rows(@allocs.map(alloc => alloc.row), @tags, alloc_tag, last_alloc_tag)
    and @has_right_lines()
    and every j, wide in @wide_writes {
      (wide.offset != 0 or wide.length != 0)
        and (wide.row >= @rows.size
          or (@tags[wide.row] == write_tag and @rows[wide.row].extent() == shapes.no_extent))
        and every i in 0..j { @wide_writes[i].row != wide.row }
    }
}
