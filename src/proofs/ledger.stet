// Says what holds after each stage of `Ledger.resolve`, and why.
part of ledger

// Between batches

spec fn Ledger.is_at_rest(self, line: Int) -> Bool {
  @is_settled(line)
    and @has_site_numbers()
    and are_ranked(@table.records, line)
    and (every handle, record in @table.records {
      not is_linked(@table.records, handle)
        or (record.allocated_on < line
          and (record.freed_on < line or record.freed_on == not_freed)
          and (record.is_serial or not @are_all_serial)
          and @history.entries.size > 0)
    })
}

// Whether the records from before `line` and the history agree with the trace up to that line.
spec fn Ledger.is_settled(self, line: Int) -> Bool {
  records = @table.records
  have_own_ids(records, line)
    and (every handle, record in records {
      not is_linked(records, handle)
        or record.allocated_on >= line
        or (block_at(@trace, line, record.id) == record.known(@sites, line)
          and (not record.is_serial
            or (record.freed_on >= line
              and is_entered(records, u32.wrap(handle), @history.entries, @first_serial))))
    })
    and every id: BlockId {
      @recalls(id, line)
        or any handle in 0..records.size { is_record_of(records, handle, id, line) }
    }
}

spec fn is_entered(
  records: [Record],
  handle: Handle,
  entries: [Entry],
  first_serial: BlockId,
) -> Bool {
  handle < records.size
    and entries.get(serial_of(records[handle].id, first_serial)) == entry_for(records, handle)
}

spec fn serial_of(id: BlockId, first_serial: BlockId) -> Int { id -% first_serial }

// Whether the history has what the id means at this line, which is a freed block or nothing.
spec fn Ledger.recalls(self, id: BlockId, line: Int) -> Bool {
  if @history.entries.get(serial_of(id, @first_serial)) is some(entry) {
    entry.lifetime > 0
      and block_at(@trace, line, id) == Known {
        size: entry.size,
        site: name_of(@sites, entry.site),
        allocated_on: entry.line,
        freed_on: entry.line + entry.lifetime,
      }
  } else {
    block_at(@trace, line, id) is none
  }
}

spec fn Ledger.has_site_numbers(self) -> Bool {
  (every entry in @history.entries { entry.site < @sites.size })
    and every handle, record in @table.records {
      not is_linked(@table.records, handle) or record.site < @sites.size
    }
}

// A record from this batch is ranked by its line, so it's ahead of all those from before.
spec fn are_ranked(records: [Record], first_line: Int) -> Bool {
  first_line >= 1 and every handle, record in records {
    not is_linked(records, handle)
      or (1 <= record.allocated_on < record.freed_on
        and record.link.rank <= record.allocated_on
        and (record.allocated_on < first_line or record.link.rank == record.allocated_on))
  }
}

// No id has two records from before `line`.
spec fn have_own_ids(records: [Record], line: Int) -> Bool {
  every handle, record in records {
    every other in 0..records.size {
      not is_record_of(records, handle, record.id, line)
        or not is_record_of(records, other, record.id, line)
        or other == handle
    }
  }
}

// After the allocations have their records

// `limit` is the first line that has no record because it's too large, or else the batch's end.
spec fn Ledger.is_open(
  self,
  batch: Batch,
  allocs: [Alloc],
  serials: [Handle],
  first_line: Int,
  limit: Int,
) -> Bool {
  records = @table.records
  is_last_batch(batch, @trace, first_line)
    and @trace.size == @lines
    and first_line <= limit <= @lines + 1
    and @table.is_sound()
    and are_searchable(records, @chains, batch.rows, first_line)
    and @is_settled(first_line)
    and @has_site_numbers()
    and are_ranked(records, first_line)
    and are_sound_allocs(allocs, records, first_line)
    and @has_allocs(allocs, first_line, limit)
    and are_numbered(serials, allocs, records, @first_serial, @history.entries.size)
    and every handle, record in records {
      not is_linked(records, handle)
        or ((record.is_serial or not @are_all_serial) and @history.entries.size + serials.size > 0)
    }
}

spec fn is_last_batch(batch: Batch, trace: [Line], first_line: Int) -> Bool {
  batch.is_sound()
    and first_line >= 1
    and trace.size == first_line - 1 + batch.lines.size
    and every row, line in batch.lines { line_of(trace, first_line + row) == line }
}

spec fn are_searchable(records: [Record], chains: [Handle], rows: [Row], first_line: Int) -> Bool {
  are_chained(records)
    and chains.size == rows.size
    and every at, row in rows { leads_to(records, chains[at], row.id(), first_line + at) }
}

spec fn Ledger.has_allocs(self, allocs: [Alloc], first_line: Int, limit: Int) -> Bool {
  (every alloc in allocs {
    first_line + alloc.row < limit
      and line_of(@trace, first_line + alloc.row) is :alloc(id, size, site)
      and @table.records.get(alloc.handle)?.id == id
      and alloc.size.bytes() == size
      and name_of(@sites, alloc.site) == site
  })
    and every line in first_line..limit {
      line_of(@trace, line) is not :alloc(_, _, _)
        or any alloc in allocs { first_line + alloc.row == line }
    }
}

// Whether `serials` has just the allocations whose ids come next in the history, in order.
spec fn are_numbered(
  serials: [Handle],
  allocs: [Alloc],
  records: [Record],
  first_serial: BlockId,
  count: Int,
) -> Bool {
  (every j, handle in serials {
    handle < records.size
      and records[handle].is_serial
      and serial_of(records[handle].id, first_serial) == count + j
      and any alloc in allocs { alloc.handle == handle }
  })
    and every alloc in allocs {
      records.get(alloc.handle) is some(record)
        and (not record.is_serial
          or serials.get(serial_of(record.id, first_serial) - count) == alloc.handle)
    }
}

spec fn is_stopped_by_size(out: Script, trace: [Line]) -> Bool {
  out.problem is some(:heap_full)
    and line_of(trace, out.first_line + out.end) is :alloc(_, size, _)
    and size > max_bytes
}

spec fn is_stopped_rightly(out: Script, trace: [Line]) -> Bool {
  out.problem is some(problem) and is_reason(problem, trace, out.first_line + out.end)
}

spec fn describes(
  alloc: Alloc,
  found: scanner.Alloc,
  rows: [Row],
  sites: [u32],
  handle: Handle,
) -> Bool {
  alloc.row == found.row
    and alloc.handle == handle
    and sites.get(found.site) == alloc.site
    and rows.get(found.row) is some(row)
    and row.size() == alloc.size.bytes()
}

// Whether these are the batch's allocations before row `end`.
spec fn are_chosen(allocs: [Alloc], batch: Batch, end: Int, sites: Map<List<u8>, ()>) -> Bool {
  0 <= end <= batch.lines.size
    and are_in_order(allocs)
    and (allocs.size == 0 or batch.allocs.first()?.row == allocs[0].row)
    and (every alloc in allocs {
      alloc.row < end
        and batch.lines[alloc.row] is :alloc(_, size, site)
        and alloc.size.bytes() == size
        and alloc.site < sites.size
        and name_of(sites, alloc.site) == site
    })
    and every row in 0..end {
      batch.lines[row] is not :alloc(_, _, _) or any alloc in allocs { alloc.row == row }
    }
}

spec fn have_spare_handles(allocs: [Alloc], table: Table) -> Bool {
  are_spare(table.spare, table.records) and every j, alloc in allocs {
    0 < alloc.handle < table.records.size
      and not is_linked(table.records, alloc.handle)
      and (every spare in table.spare { spare != alloc.handle })
      and every i in 0..j { allocs[i].handle != alloc.handle }
  }
}

spec fn are_added(
  records: [Record],
  before: [Record],
  allocs: [Alloc],
  rows: [Row],
  chains: [Handle],
  first_line: Int,
  salt: u64,
  buckets: Size,
) -> Bool {
  records.size == before.size
    and (every alloc in allocs {
      records.get(alloc.handle) is some(record)
        and rows.get(alloc.row) is some(row)
        and record.id == row.id()
        and record.size == alloc.size
        and record.site == alloc.site
        and record.allocated_on == first_line + alloc.row
        and record.freed_on == not_freed
        and chains.get(alloc.row) == record.next
        and record.is_in(buckets, bucket_of(record.id, salt, buckets))
        and record.link.rank == record.allocated_on
    })
    and every handle, record in records {
      record == before[handle] or any alloc in allocs { alloc.handle == handle }
    }
}

// Growing the table, the sites and the trace doesn't change what's known.
proof fn rest_is_kept(was: Ledger, now: Ledger) {
  require was.is_sound() and not was.has_stopped and was.trace.is_prefix_of(now.trace)
  require have_same_blocks(now.table.records, was.table.records)
    and keeps_names(now.sites, was.sites)
  require now.table.records.size <= 1 << 32
  require now.history.entries == was.history.entries
    and now.first_serial == was.first_serial
    and now.are_all_serial == was.are_all_serial
  claim now.is_at_rest(was.lines + 1)
  claim have_same_live(now.table.records, was.lines + 1, was.table.records, was.lines + 1)

  spec line = was.lines + 1

  prove every id: BlockId { not was.recalls(id, line) or now.recalls(id, line) }
  prove every handle, record in now.table.records {
    is_record_of(now.table.records, handle, record.id, line)
      == is_record_of(was.table.records, handle, record.id, line)
  }
}

proof fn records_are_chained(
  was: Table,
  now: Table,
  chains: [Handle],
  batch: Batch,
  allocs: [Alloc],
  first_line: Size,
) {
  require was.is_sound() and have_spare_handles(allocs, was) and now.spare == was.spare
  require now.salt == was.salt
  require every handle, record in was.records {
    not is_linked(was.records, handle) or record.link.rank < first_line
  }

  require chains.size == batch.rows.size and are_in_order(allocs)
  require are_linked(chains, now.heads, was.heads, was.buckets, allocs)
  require every at, row in batch.rows {
    was.buckets[at] == bucket_of(row.id(), was.salt, was.heads.size)
  }

  require are_added(
    now.records, was.records, allocs, batch.rows, chains, first_line, was.salt, was.heads.size,
  )
  claim now.is_sound() and are_searchable(now.records, chains, batch.rows, first_line)

  spec buckets = was.heads.size
  prove every row, head in chains {
    is_first(now.records, head, buckets, was.buckets[row], first_line + row)
  }
}

proof fn blocks_are_added(was: Ledger, now: Ledger, batch: Batch, out: Script) {
  spec (records, first_line) = (now.table.records, out.first_line)

  require was.is_at_rest(first_line)
    and is_last_batch(batch, now.trace, first_line)
    and now.trace.size == now.lines
  require now.trace == was.trace
    and identical(now.sites, was.sites)
    and now.history.entries == was.history.entries
  require now.table.is_sound() and are_searchable(records, now.chains, batch.rows, first_line)
  require are_chosen(out.allocs, batch, out.end, now.sites)
    and have_spare_handles(out.allocs, was.table)
  require 2 <= was.table.heads.size <= 1 << 56
  require are_added(
    records, was.table.records, out.allocs, batch.rows, now.chains, first_line, was.table.salt,
    was.table.heads.size,
  )
  require are_numbered(out.serials, out.allocs, records, now.first_serial, now.history.entries.size)
  require now.history.entries.size == 0 or now.first_serial == was.first_serial
  require now.history.entries.size + out.serials.size > 0 or out.allocs.size == 0
  require not now.are_all_serial
    or (was.are_all_serial and every alloc in out.allocs { records[alloc.handle].is_serial })

  claim now.is_open(batch, out.allocs, out.serials, first_line, first_line + out.end)
  claim are_sound_frees([], records, first_line)
  claim have_same_live(records, first_line, was.table.records, first_line)

  prove every handle, record in was.table.records {
    not is_linked(was.table.records, handle) or records[handle] == record
  }

  prove are_ranked(records, first_line)
  prove now.is_settled(first_line)
}

// After the frees and the writes have their handles

spec fn Ledger.is_resolved(self, batch: Batch, out: Script, limit: Int) -> Bool {
  @is_open(batch, out.allocs, out.serials, out.first_line, limit)
    and out.records == @table.records
    and out.handles == out.records.size
    and @has_frees(out.frees, out.first_line)
    and (every alloc in out.allocs { counts_frees(alloc, out.frees) })
    and out.write_rows == batch.writes
    and out.has_sound_writes()
    and every line in out.first_line..limit + 1 { @agrees_at(line) }
}

// Whether the record that each id has at this line, or else the history, says what the trace does.
spec fn Ledger.agrees_at(self, line: Int) -> Bool {
  every id: BlockId {
    every handle: Handle {
      not is_newest(@table.records, handle, id, line)
        or if handle == no_handle {
          @recalls(id, line)
        } else {
          @table.records[handle].allocated_on < line
            and block_at(@trace, line, id) == @table.records[handle].known(@sites, line)
        }
    }
  }
}

spec fn Ledger.has_frees(self, frees: [Free], first_line: Int) -> Bool {
  are_sound_frees(frees, @table.records, first_line)
    and (every free in frees {
      line_of(@trace, first_line + free.row) is :free(id)
        and is_newest(@table.records, free.handle, id, first_line + free.row)
    })
    and every line in first_line..@trace.size + 1 {
      if line_of(@trace, line) is :free(id) {
        every handle: Handle {
          not is_newest(@table.records, handle, id, line)
            or @table.records.get(handle) is some(record) and record.freed_on <= line
        }
      }
    }
}

// Whether every free and write before `limit` is either plainly clean or doubted.
spec fn Ledger.has_doubts(self, out: Script, limit: Int) -> Bool {
  has_no_repeats(@doubts)
    and (every doubt in @doubts {
      line = out.first_line + doubt.0
      line >= limit
        or (doubt.1.is_doubt_about(line_of(@trace, line))
          and (doubt.1 is not :free or not is_live(block_used(@trace, line))))
    })
    and (every line in out.first_line..limit {
      line_of(@trace, line) is not :free(_)
        or is_live(block_used(@trace, line))
        or @doubts_line(out.first_line, line)
    })
    and every k, row in out.write_rows {
      line = out.first_line + row
      line >= limit
        or (line_of(@trace, line) is :write(_, offset, length)
          and out.write_extents.get(k) is some(extent)
          and out.write_handles.get(k) is some(handle)
          and ((extent.length() == 0 and @doubts_line(out.first_line, line))
            or (extent.offset() == offset
              and extent.length() == length
              and out.is_block(handle, @trace, @sites, line)
              and is_inside(block_used(@trace, line), offset, length))))
    }
}

spec fn Ledger.doubts_line(self, first_line: Int, line: Int) -> Bool {
  any doubt in @doubts {
    first_line + doubt.0 == line and doubt.1.is_of(line_of(@trace, line))
  }
}

spec fn has_no_repeats(doubts: [Doubt]) -> Bool {
  every j in 0..doubts.size {
    every i in 0..j { doubts[i] != doubts[j] }
  }
}

spec fn are_rising(rows: [RowId]) -> Bool {
  every j in 0..rows.size {
    every i in 0..j { rows[i] < rows[j] }
  }
}

// Whether the only change is that some live blocks have been freed in this batch.
spec fn only_frees(records: [Record], before: [Record], first_line: Int) -> Bool {
  records.size == before.size and every handle, record in records {
    record == before[handle]
      or (record == Record { ..before[handle], freed_on: record.freed_on }
        and before[handle].freed_on == not_freed
        and record.freed_on >= first_line
        and record.freed_on > record.allocated_on)
  }
}

// Whether each of these rows frees its id's block, or else is doubted as that has been freed.
spec fn are_frees_of(
  free_rows: [RowId],
  frees: [Free],
  doubts: [Doubt],
  rows: [Row],
  records: [Record],
  before: [Record],
  first_line: Int,
) -> Bool {
  (every free in frees {
    free_rows.has(free.row)
      and rows.get(free.row) is some(row)
      and is_newest(before, free.handle, row.id(), first_line + free.row)
  })
    and (every j, doubt in doubts {
      doubt.1 is :free
        and free_rows.has(doubt.0)
        and rows.get(doubt.0) is some(row)
        and (every i in 0..j { doubts[i].0 < doubt.0 })
        and (every free in frees { free.row != doubt.0 })
        and every handle: Handle {
          not is_newest(before, handle, row.id(), first_line + doubt.0)
            or (records.get(handle) is some(record) and record.freed_on < first_line + doubt.0)
        }
    })
    and every row in free_rows {
      (any free in frees { free.row == row }) or any doubt in doubts { doubt.0 == row }
    }
}

proof fn freeing_moves_nothing(
  records: [Record],
  before: [Record],
  chains: [Handle],
  rows: [Row],
  first_line: Int,
) {
  require only_frees(records, before, first_line)
    and are_searchable(before, chains, rows, first_line)
  claim are_searchable(records, chains, rows, first_line)
}

proof fn stays_open(
  was: Ledger,
  now: Ledger,
  batch: Batch,
  old_allocs: [Alloc],
  allocs: [Alloc],
  serials: [Handle],
  first_line: Int,
  limit: Int,
) {
  require was.is_open(batch, old_allocs, serials, first_line, limit)
  require identical(now, Ledger {
    ..was,
    table: Table { ..was.table, records: now.table.records },
    doubts: now.doubts,
  })

  require only_frees(now.table.records, was.table.records, first_line)
  require allocs.size == old_allocs.size and every k, alloc in allocs {
    alloc == Alloc { ..old_allocs[k], frees_before: alloc.frees_before }
  }

  claim now.is_open(batch, allocs, serials, first_line, limit)
  claim have_same_live(now.table.records, first_line, was.table.records, first_line)
  claim every line in first_line..now.trace.size + 1 {
    every id: BlockId {
      every handle: Handle {
        is_newest(now.table.records, handle, id, line)
          == is_newest(was.table.records, handle, id, line)
      }
    }
  }

  spec (records, before) = (now.table.records, was.table.records)
  freeing_moves_nothing(records, before, now.chains, batch.rows, first_line)
  prove every handle, record in records {
    record.link == before[handle].link and record.id == before[handle].id
  }

  prove now.table.is_sound()
  prove now.is_settled(first_line)
  prove are_sound_allocs(allocs, records, first_line)
}

// This is why taking one kind of event at a time gives what going line by line would.
proof fn records_agree(ledger: Ledger, batch: Batch, out: Script, limit: Int, last: Int) {
  require ledger.is_open(batch, out.allocs, out.serials, out.first_line, limit)
  require ledger.has_frees(out.frees, out.first_line) and out.first_line <= last <= limit
  claim every line in out.first_line..last + 1 { ledger.agrees_at(line) }
  decreases last

  if last > out.first_line {
    records_agree(ledger, batch, out, limit, last - 1)
    prove every id: BlockId {
      every handle: Handle {
        if is_newest(ledger.table.records, handle, id, last) {
          if handle == no_handle {
            ledger.recalls(id, last)
          } else {
            ledger.table.records[handle].allocated_on < last
              and block_at(ledger.trace, last, id)
                == ledger.table.records[handle].known(ledger.sites, last)
          }
        }
      }
    } by {
      one_more_line(ledger, out.allocs, out.frees, out.first_line, limit, last - 1, id)
    }
  }
}

proof fn one_more_line(
  ledger: Ledger,
  allocs: [Alloc],
  frees: [Free],
  first_line: Int,
  limit: Int,
  line: Int,
  id: BlockId,
) {
  spec records = ledger.table.records

  require are_ranked(records, first_line)
    and are_sound_allocs(allocs, records, first_line)
    and 0 < records.size <= 1 << 32
  require ledger.has_allocs(allocs, first_line, limit)
    and ledger.has_frees(frees, first_line)
    and not is_linked(records, no_handle)
  require first_line <= line < limit <= ledger.trace.size + 1
    and line < not_freed
    and ledger.agrees_at(line)

  claim every handle: Handle {
    if is_newest(records, handle, id, line + 1) {
      if handle == no_handle {
        ledger.recalls(id, line + 1)
      } else {
        records[handle].allocated_on <= line
          and block_at(ledger.trace, line + 1, id) == records[handle].known(ledger.sites, line + 1)
      }
    }
  }
}

// Whether `frees` has just the rows that free a block and aren't doubted, in order.
spec fn are_other_frees(frees: [Free], tags: [u8], doubts: [Doubt]) -> Bool {
  (every j, free in frees {
    is_marked(tags, doubts, free.row) and every i in 0..j { frees[i].row < free.row }
  })
    and every row in 0..tags.size {
      not is_marked(tags, doubts, row) or any free in frees { free.row == row }
    }
}

spec fn is_marked(tags: [u8], doubts: [Doubt], row: Int) -> Bool {
  tags.get(row) == free_tag and every doubt in doubts { doubt.0 != row }
}

spec fn are_marks(marks: [u64], tags: [u8], doubts: [Doubt]) -> Bool {
  (every mark in marks { mark < 1 << 32 }) and every row in 0..32 * marks.size {
    has_bit(marks[row / 32], row % 32) == is_marked(tags, doubts, row)
  }
}

spec fn free_flags(frees: [Free], rows: Int) -> [Bool] {
  opaque

  claim result.size == max(rows, 0) and every row, flag in result {
    flag == any free in frees { free.row == row }
  }

  range_list(0, max(rows, 0)).map(row => frees.any(free => free.row == row))
}

spec fn are_flag_words(marks: [u64], flags: [Bool]) -> Bool {
  flags.size == 32 * marks.size
    and (every mark in marks { mark < 1 << 32 })
    and every row, flag in flags { has_bit(marks[row / 32], row % 32) == flag }
}

proof fn bit_is_set(mark: u64, k: Int, is_set: Bool) {
  require 0 <= k < 32

  spec after = mark | (u64(is_set) << k)
  claim (mark >= 1 << 32 or after < 1 << 32) and every j in 0..32 {
    has_bit(after, j) == (has_bit(mark, j) or (is_set and j == k))
  }
}

proof fn mark_counts(marks: [u64], flags: [Bool], at: Int, n: Int) {
  require are_flag_words(marks, flags) and 0 <= at < marks.size and 0 <= n <= 32

  spec low = marks[at] & ((u64(1) << n) - 1)
  claim low.count_ones() == flags[..32 * at + n].count_of(true) - flags[..32 * at].count_of(true)
  claim n < 32 or low == marks[at]

  low_bits_stay(marks[at], n, 0)
  ones_count_flags(low, flags, 32 * at, n)
  ones_from(low, n)
}

proof fn low_bits_stay(mark: u64, n: Int, k: Int) {
  require 0 <= n <= 32 and 0 <= k < 32

  spec low = mark & ((u64(1) << n) - 1)
  claim has_bit(low, k) == (k < n and has_bit(mark, k))
  claim low >> n == 0 and (n < 32 or mark >= 1 << 32 or low == mark)
}

proof fn halves_join(low: u64, high: u64) {
  require low < 1 << 32
  claim high >= 1 << 32 or low | (high <<% 32) == low + (high << 32) by bits
}

proof fn halves_part(mark: u64, low: u64, high: Int, n: Int) {
  require low < 1 << 32 and mark == low + (high << 32) and 0 <= n < 32
  claim mark >> 32 == high and mark & ((u64(1) << n) - 1) == low & ((u64(1) << n) - 1)
}

proof fn flags_count_frees(frees: [Free], rows: Int, row: Int) {
  require 0 <= row <= rows and every j, free in frees {
    every i in 0..j { frees[i].row < free.row }
  }

  spec count = free_flags(frees, rows)[..row].count_of(true)
  claim 0 <= count <= frees.size and every k, free in frees { (free.row < row) == (k < count) }

  decreases row

  if row > 0 {
    flags_count_frees(frees, rows, row - 1)
    spec before = free_flags(frees, rows)[..row - 1].count_of(true)
    prove free_flags(frees, rows)[row - 1] == (before < frees.size and frees[before].row == row - 1)
  }
}

spec fn wide_doubts(writes: [scanner.WideWrite]) -> [Doubt] {
  writes.map(wide => (wide.row, Action.write(wide.offset, wide.length)))
}

spec fn doubt_for(row: RowId, extent: Extent) -> Doubt {
  (row, :write(Int(extent.offset()), extent.length()))
}

// Whether a write has its id's record and its own extent, and is inside that live block.
spec fn is_sure(
  at: RowId,
  handle: Handle,
  extent: Extent,
  rows: [Row],
  records: [Record],
  first_line: Int,
) -> Bool {
  rows.get(at) is some(row)
    and records.get(handle) is some(record)
    and handle != no_handle
    and is_newest(records, handle, row.id(), first_line + at)
    and extent == row.extent()
    and first_line + at < record.freed_on
    and extent.offset() + extent.length() <= record.size.bytes()
}

// Whether each of these writes is either sure, or doubted and left with no bytes.
spec fn are_writes_of(
  writes: [RowId],
  handles: [Handle],
  extents: [Extent],
  doubts: [Doubt],
  rows: [Row],
  records: [Record],
  first_line: Int,
) -> Bool {
  writes.size <= handles.size
    and writes.size <= extents.size
    and (every k, at in writes {
      is_sure(at, handles[k], extents[k], rows, records, first_line)
        or (extents[k] == no_extent and any doubt in doubts { doubt.0 == at })
    })
    and every j, doubt in doubts {
      writes.has(doubt.0)
        and rows.get(doubt.0) is some(row)
        and doubt == doubt_for(doubt.0, row.extent())
        and every i in 0..j { doubts[i].0 < doubt.0 }
    }
}

proof fn head_is_newest(records: [Record], head: Handle, id: BlockId, line: Int) {
  require are_chained(records) and leads_to(records, head, id, line)
  claim head == no_handle or records[head].id != id or is_newest(records, head, id, line)
}

proof fn doubts_are_right(
  ledger: Ledger,
  batch: Batch,
  out: Script,
  limit: Int,
  freed: [Doubt],
  written: [Doubt],
) {
  spec (records, first_line, wide) =
    (ledger.table.records, out.first_line, wide_doubts(batch.wide_writes))

  require is_last_batch(batch, ledger.trace, first_line)
    and first_line <= limit <= ledger.trace.size + 1
  require ledger.table.is_sound() and are_ranked(records, first_line) and out.records == records
  require are_searchable(records, ledger.chains, batch.rows, first_line)
  require every line in first_line..limit + 1 { ledger.agrees_at(line) }
  require ledger.doubts == freed + wide + written
    and are_sound_frees(out.frees, records, first_line)
  require are_frees_of(batch.frees, out.frees, freed, batch.rows, records, records, first_line)
  require out.write_rows == batch.writes
    and out.write_handles.size == batch.writes.size
    and out.write_extents.size == batch.writes.size
  require are_writes_of(
    batch.writes, out.write_handles, out.write_extents, written, batch.rows, records, first_line,
  )

  claim ledger.has_doubts(out, limit) and out.has_sound_writes()

  prove every doubt in freed {
    first_line + doubt.0 >= limit or not is_live(block_used(ledger.trace, first_line + doubt.0))
  } by {
    spec id = batch.rows[doubt.0].id()
    prove is_newest(records, newest(records, id, first_line + doubt.0), id, first_line + doubt.0)
  }

  prove every free in out.frees {
    first_line + free.row >= limit or is_live(block_used(ledger.trace, first_line + free.row))
  }
}

// The id's record with the highest rank below `line`, among the first `count`.
spec fn highest(records: [Record], id: BlockId, line: Int, count: Int) -> Handle {
  require 0 <= count <= 1 << 32
  claim result == no_handle or is_record_of(records, result, id, line)
  claim every handle in 1..count {
    not is_record_of(records, handle, id, line)
      or (result != no_handle and records[handle].link.rank <= records[result].link.rank)
  }

  decreases count

  if count <= 1 { return no_handle }
  best = highest(records, id, line, count - 1)
  is_higher = is_record_of(records, count - 1, id, line)
    and (best == no_handle or records[count - 1].link.rank > records[best].link.rank)
  if is_higher { u32(count - 1) } else { best }
}

spec fn newest(records: [Record], id: BlockId, line: Int) -> Handle {
  highest(records, id, line, min(records.size, 1 << 32))
}

proof fn newest_exists(records: [Record], heads: [Handle], salt: u64, id: BlockId, line: Int) {
  require are_chained(records) and are_heads(heads, salt, records)
  claim is_newest(records, newest(records, id, line), id, line)
}

// After the search for an id that's allocated while it's live

// Whether each record that another has replaced before `line` had been freed, and is due to go.
spec fn have_no_clash(records: [Record], superseded: [(Handle, Handle)], line: Int) -> Bool {
  every newer, record in records {
    every handle in 0..records.size {
      if is_record_of(records, newer, record.id, line)
          and is_record_of(records, handle, record.id, record.link.rank) {
        records[handle].freed_on <= record.allocated_on
          and (records[handle].is_serial or any pair in superseded { pair.1 == handle })
      }
    }
  }
}

spec fn are_superseded(superseded: [(Handle, Handle)], records: [Record]) -> Bool {
  every j, pair in superseded {
    is_linked(records, pair.0)
      and is_record_of(records, pair.1, records[pair.0].id, records[pair.0].link.rank)
      and not records[pair.1].is_serial
      and every i in 0..j {
        records.get(superseded[i].0) is some(other) and other.link.rank < records[pair.0].link.rank
      }
  }
}

spec fn follow_their_ids(records: [Record]) -> Bool {
  every handle, record in records {
    not is_linked(records, handle) or leads_to(records, record.next, record.id, record.link.rank)
  }
}

spec fn next_line(out: Script, k: Int) -> Int {
  out.first_line + if out.allocs.get(k) is some(alloc) { Int(alloc.row) } else { out.end }
}

spec fn is_clash(problem: Problem?, records: [Record], id: BlockId, line: Int) -> Bool {
  problem is some(:still_live(since)) and any handle: Handle {
    handle != no_handle
      and is_newest(records, handle, id, line)
      and records[handle].freed_on > line
      and records[handle].allocated_on == since
  }
}

spec fn is_unused(records: [Record], id: BlockId, line: Int) -> Bool {
  any handle: Handle {
    is_newest(records, handle, id, line)
      and records.get(handle) is some(record)
      and record.freed_on <= line
  }
}

proof fn serials_are_unique(ledger: Ledger, batch: Batch, out: Script, limit: Int) {
  spec records = ledger.table.records

  require ledger.is_open(batch, out.allocs, out.serials, out.first_line, limit)

  claim every handle, record in records {
    every other in 0..records.size {
      if is_linked(records, handle)
          and is_linked(records, other)
          and record.is_serial
          and records[other].is_serial {
        records[other].id != record.id or other == handle
      }
    }
  }
}

proof fn clash_is_right(ledger: Ledger, batch: Batch, out: Script, limit: Int) {
  spec (records, end) = (ledger.table.records, out.first_line + out.end)

  require ledger.is_resolved(batch, out, limit)
    and end <= limit
    and have_no_clash(records, ledger.superseded, end)

  claim every line in out.first_line..end {
    line_of(ledger.trace, line) is not :alloc(_, _, _) or not is_impossible(ledger.trace, line)
  }

  claim if line_of(ledger.trace, end) is :alloc(id, size, _) {
    (not is_clash(out.problem, records, id, end) or is_stopped_rightly(out, ledger.trace))
      and (not (is_unused(records, id, end)
          and size > max_bytes
          and out.problem is some(:heap_full))
        or is_stopped_rightly(out, ledger.trace))
  }

  prove every handle, record in records {
    not is_linked(records, handle)
      or not out.first_line <= record.freed_on <= end
      or line_of(ledger.trace, record.freed_on) is :free(_)
  }

  prove every alloc in out.allocs {
    out.first_line + alloc.row >= end or not is_impossible(ledger.trace, out.first_line + alloc.row)
  } by {
    spec (id, line) = (records[alloc.handle].id, out.first_line + alloc.row)
    newest_exists(records, ledger.table.heads, ledger.table.salt, id, line)
    prove ledger.agrees_at(line)
  }
}

// After the doubts have become suspects

spec fn Ledger.has_suspects(self, out: Script) -> Bool {
  (every suspect in out.suspects { @doubts.has((suspect.row, suspect.action)) })
    and every doubt in @doubts { doubt.0 >= out.end or @has_handled(out, doubt) }
}

spec fn Ledger.has_handled(self, out: Script, doubt: Doubt) -> Bool {
  is_null_free(@trace, out.first_line + doubt.0)
    or any suspect in out.suspects { (suspect.row, suspect.action) == doubt }
}

spec fn Ledger.is_right_block(self, suspect: Suspect, first_line: Int) -> Bool {
  block_used(@trace, first_line + suspect.row) == known_of(suspect.block, @sites)
    and suspect.block.site < @sites.size
}

proof fn script_is_right(ledger: Ledger, batch: Batch, was: Script, out: Script, limit: Int) {
  require ledger.is_resolved(batch, was, limit)
    and ledger.has_doubts(was, limit)
    and out.first_line + out.end <= limit
  require out == Script { ..was, suspects: out.suspects, end: out.end, problem: out.problem }

  require out.has_sound_suspects() and ledger.has_suspects(out)
  require every suspect in out.suspects { ledger.is_right_block(suspect, out.first_line) }
  claim every line in out.first_line..out.first_line + out.end {
    line_of(ledger.trace, line) is :alloc(_, _, _) or not is_impossible(ledger.trace, line)
  }

  claim out.has_right_suspects(ledger.trace, ledger.sites)
  claim out.has_right_events(ledger.trace, ledger.sites)
  claim out.is_sound()

  spec (trace, first_line) = (ledger.trace, out.first_line)
  prove every row in 0..out.end {
    (line_of(trace, first_line + row) is :write(_, _, _))
      == any own in out.write_rows { own == row }
  }

  prove every free in out.frees {
    free.row >= out.end
      or (out.is_block(free.handle, trace, ledger.sites, first_line + free.row)
        and is_live(block_used(trace, first_line + free.row)))
  }

  prove every row in 0..out.end {
    if line_of(trace, first_line + row) is :free(id)
        and is_live(block_at(trace, first_line + row, id)) {
      any free in out.frees { free.row == row }
    }
  } by {
    newest_exists(
      ledger.table.records,
      ledger.table.heads,
      ledger.table.salt,
      batch.rows[row].id(),
      first_line + row,
    )
    prove ledger.agrees_at(first_line + row)
  }
}

// Back to rest

// Whether the whole batch has been resolved, with nothing to stop it.
spec fn Ledger.is_finished(self, batch: Batch, out: Script) -> Bool {
  @is_resolved(batch, out, @lines + 1)
    and have_no_clash(@table.records, @superseded, @lines + 1)
    and are_superseded(@superseded, @table.records)
}

// Whether each serial record has an entry of its own, which says that it's live.
spec fn are_entered(records: [Record], entries: [Entry], first_serial: BlockId) -> Bool {
  every handle, record in records {
    not is_linked(records, handle)
      or not record.is_serial
      or (is_entered(records, u32.wrap(handle), entries, first_serial)
        and every other in 0..records.size {
          not is_linked(records, other)
            or not records[other].is_serial
            or records[other].id != record.id
            or other == handle
        })
  }
}

// Whether the table has lost just these superseded records, and the serial ones among these frees.
spec fn are_left(
  records: [Record],
  before: [Record],
  superseded: [(Handle, Handle)],
  frees: [Free],
) -> Bool {
  records.size == before.size and every handle, record in records {
    is_gone = (any pair in superseded { pair.1 == handle })
      or (before[handle].is_serial and any free in frees { free.handle == handle })
    record.is_like(before[handle])
      and if is_gone { not is_linked(records, handle) } else { record.link == before[handle].link }
  }
}

// Whether just the serial blocks among these frees have had their lifetimes set.
spec fn have_lifetimes(
  entries: [Entry],
  before: [Entry],
  frees: [Free],
  records: [Record],
  first_serial: BlockId,
) -> Bool {
  entries.size == before.size
    and (every free in frees {
      records.get(free.handle) is some(record)
        and (not record.is_serial
          or (entries.get(serial_of(record.id, first_serial)) is some(entry)
            and entry.lifetime == record.freed_on - record.allocated_on))
    })
    and every serial, entry in entries {
      entry == Entry { ..before[serial], lifetime: entry.lifetime }
        and (entry.lifetime == before[serial].lifetime or any free in frees {
          records.get(free.handle) is some(record)
            and record.is_serial
            and serial_of(record.id, first_serial) == serial
        })
    }
}

proof fn serials_are_entered(ledger: Ledger, batch: Batch, out: Script, entries: [Entry]) {
  spec (records, before) = (ledger.table.records, ledger.history.entries)

  require ledger.is_finished(batch, out)
  require entries == before + out.serials.map(handle => entry_for(records, handle))

  claim are_entered(records, entries, ledger.first_serial)
  claim before.is_prefix_of(entries) and entries.size == before.size + out.serials.size
  claim every j, handle in out.serials { entries[before.size + j] == entry_for(records, handle) }
}

proof fn comes_to_rest(was: Ledger, now: Ledger, batch: Batch, out: Script, entered: [Entry]) {
  spec (records, before, line) = (now.table.records, was.table.records, was.lines + 1)

  require was.is_finished(batch, out) and are_entered(before, entered, was.first_serial)
  require was.history.entries.is_prefix_of(entered)
    and entered.size == was.history.entries.size + out.serials.size
  require every j, handle in out.serials {
    entered[was.history.entries.size + j] == entry_for(before, handle)
  }

  require are_left(records, before, was.superseded, out.frees)
  require have_lifetimes(now.history.entries, entered, out.frees, before, was.first_serial)
  require now.trace == was.trace
    and identical(now.sites, was.sites)
    and now.first_serial == was.first_serial
    and now.are_all_serial == was.are_all_serial

  claim now.is_at_rest(line) and have_same_live(records, line, before, line)

  prove was.agrees_at(line)
  prove every handle, record in before {
    not is_linked(before, handle)
      or (record.allocated_on < line and (record.freed_on < line or record.freed_on == not_freed))
  }

  prove every handle, record in before {
    not is_linked(before, handle)
      or not record.is_serial
      or (record.freed_on < line) == any free in out.frees { free.handle == handle }
  }

  prove every handle, record in records {
    not is_linked(records, handle)
      or (is_linked(before, handle) and record.link == before[handle].link)
  }

  prove every handle, record in records {
    not is_linked(records, handle) or is_newest(before, u32.wrap(handle), record.id, line)
  }

  prove every id: BlockId {
    now.recalls(id, line)
      or any handle in 0..records.size { is_record_of(records, handle, id, line) }
  } by {
    newest_exists(before, was.table.heads, was.table.salt, id, line)
    spec handle = newest(before, id, line)
    spec serial = serial_of(id, was.first_serial)
    if handle == no_handle {
      prove serial < was.history.entries.size or serial >= entered.size by {
        if out.serials.get(serial - was.history.entries.size) is some(own) {
          prove is_record_of(before, own, id, line)
        }
      }

      prove now.history.entries.get(serial) == was.history.entries.get(serial)
    }
  }

  prove now.is_settled(line)
  prove now.has_site_numbers()
}
