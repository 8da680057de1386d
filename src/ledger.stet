// Keeps a record of each block, and works out which block each event of a batch means.
//
// It takes a batch one kind of event at a time. That gives the same answers as going line by line,
// because a record has the line that freed it, and each row keeps the chain that its id had then.
import ./faults { Problem }
import ./history { History }
import ./records { Handle, Record, Table, bucket_of, find, no_handle, not_freed, unlink }
import ./scanner { Batch, RowId, resize }
import ./script { Action, Alloc, Free, Script, Suspect, Write }
import ./shapes { Row, alloc_tag }
import ./size_classes { max_bytes }
import ./trace { BlockId }

// Most tracers number their blocks in order. When a block with such a serial id is freed, it leaves
// the table, and only the history has it. Any other stays until its id is allocated again. The
// table is asked first, so it may hide a block in the history.
pub type Ledger {
  pub readonly sites: Map<List<u8>, ()> = Map(),
  table: Table = Table {},
  history: History = History.new(),
  first_serial: BlockId = 0,
  are_all_serial: Bool = true,
  lines: Size = 0,

  // The rest is scratch space for one batch.
  chains: List<Handle> = [],
  doubts: List<(RowId, Action)> = [],
  superseded: List<(Handle, Handle)> = [],  // Each is a new record, and the old one for its id.
}

pub fn Ledger.new() -> Ledger { Ledger {} }

// Replaces what the script held. After a script that has a problem, the ledger is of no more use.
pub fn Ledger.resolve(edit self, batch: Batch, edit out: Script) {
  out.first_line = @lines + 1
  out.end = batch.rows.size
  out.problem = batch.malformed.map(malformed => Problem.malformed(malformed))
  @lines += batch.rows.size

  // One handle more than is needed lets `link_rows` read the next one without a branch.
  @table.reserve(batch.allocs.size + 1)
  out.handles = @table.records.size
  resize(edit @chains, batch.rows.size, no_handle)
  link_rows(batch.rows, batch.tags, @table.spare, @table.records, edit @table.heads, edit @chains)
  @add_records(batch, edit out)

  @doubts = batch.wide_writes.map(wide => (wide.row, Action.write(wide.offset, wide.length)))
  resolve_frees(batch, @chains, edit @table.records, edit out, edit @doubts)
  count_frees_before(edit out, batch.rows.size)
  resolve_writes(batch, @chains, @table.records, edit out, edit @doubts)
  if not @are_all_serial { find_superseded(@table.records, edit out, edit @superseded) }
  @resolve_doubts(batch.rows, edit out)
  if out.problem is none { @retire(out) }
}

// Gives each row the head that its chain has at that line. Each allocation takes the last spare
// handle, and makes it the new head.
simd fn link_rows(
  rows: [Row],
  tags: [u8],
  spare: [Handle],
  records: [Record],
  edit heads: [Handle],
  edit chains: [Handle],
) {
  require chains.size == rows.size, tags.size == rows.size

  var next = spare.size - 1
  for at, row in rows {
    rows.prefetch(at + 64)  // They were written by another core.
    edit head = heads[bucket_of(row.id(), heads.size)]
    chains[at] = head
    records.prefetch(head)
    is_alloc = tags[at] >= alloc_tag
    head ^= (head ^ spare[next]) * u32(is_alloc)
    next -= Int(is_alloc)
  }
}

simd fn Ledger.add_records(edit self, batch: Batch, edit out: Script) {
  sites = batch.sites.map((name, _) => u32(@sites.position_or_insert(name, ())))
  count = batch.allocs.size
  resize(edit out.allocs, count, Alloc {})
  too_large = describe_allocs(
    batch.allocs,
    batch.rows,
    sites,
    @table.spare.last_items(count),
    edit out.allocs,
  )
  if too_large is some(row) { out.stop_at(row, :heap_full) }
  @table.spare.truncate(@table.spare.size - count)
  if @history.size() == 0 and count > 0 { @first_serial = batch.rows[batch.allocs[0].row].id() }

  first_line = out.first_line
  resize(edit out.serials, count, no_handle)
  edit records = @table.records[..]
  edit serials = out.serials[..count]
  chains = @chains[..batch.rows.size]
  var next_serial = @first_serial +% u64(@history.size()), serial_count: Size = 0
  for alloc in out.allocs {
    id = batch.rows[alloc.row].id()
    records[alloc.handle] = Record {
      id,
      size: alloc.size,
      site: alloc.site,
      allocated_on: u64(first_line + alloc.row),
      freed_on: not_freed,
      next: chains[alloc.row],
      is_serial: id == next_serial,
    }

    if id == next_serial {
      serials[serial_count] = alloc.handle
      serial_count += 1
      next_serial +%= 1
    }
  }

  out.serials.truncate(serial_count)
  if serial_count < count { @are_all_serial = false }
}

// Returns the row of the first that no heap could hold.
simd fn describe_allocs(
  found: [scanner.Alloc],
  rows: [Row],
  sites: [u32],
  spare: [Handle],
  edit out: [Alloc],
) -> RowId? {
  require spare.size == found.size, out.size == found.size

  var largest: u64 = 0
  for k, alloc in found {
    largest = max(largest, rows[alloc.row].size())
    handle = spare[spare.size - 1 - k]
    out[k] = Alloc { size: rows[alloc.row].size(), row: alloc.row, handle, site: sites[alloc.site] }
  }

  if largest <= max_bytes { none } else { out.first_where(alloc => alloc.size > max_bytes)?.row }
}

simd fn resolve_frees(
  batch: Batch,
  chains: [Handle],
  edit records: [Record],
  edit out: Script,
  edit doubts: List<(RowId, Action)>,
) {
  require chains.size == batch.rows.size

  resize(edit out.frees, batch.frees.size, Free {})
  first_line = out.first_line
  edit frees = out.frees[..batch.frees.size]
  var count: Size = 0
  for row in batch.frees {
    handle = find(records, chains[row], batch.rows[row].id())
    edit record = records[handle]
    if record.freed_on == not_freed {
      record.freed_on = u64(first_line + row)
      frees[count] = Free { size: record.size, row, handle }
      count += 1
    } else {
      doubts.push((row, :free))
    }
  }

  out.frees.truncate(count)
}

// This counts bits, since merging the two lists would branch at random.
simd fn count_frees_before(edit out: Script, rows: Size) {
  var marks = List.filled(rows / 32 + 1, u64(0)), total: u64 = 0
  for free in out.frees { marks[free.row / 32] |= u64(1) << (free.row % 32) }
  for edit mark in marks {
    count = u64(mark.count_ones())
    mark |= total << 32
    total += count
  }

  for edit alloc in out.allocs {
    mark = marks[alloc.row / 32]
    alloc.frees_before =
      u32(mark >> 32) + u32((mark & ((u64(1) << (alloc.row % 32)) - 1)).count_ones())
  }
}

fn resolve_writes(
  batch: Batch,
  chains: [Handle],
  records: [Record],
  edit out: Script,
  edit doubts: List<(RowId, Action)>,
) {
  resize(edit out.writes, batch.writes.size, Write {})
  var done: Size = 0, count: Size = 0
  while done < batch.writes.size {
    clean = resolve_clean_writes(
      batch.writes[done..],
      batch.rows,
      chains,
      records,
      out.first_line,
      edit out.writes[count..],
    )
    count += clean
    row = batch.writes.get(done + clean) else break
    extent = batch.rows[row].extent()
    doubts.push((row, :write(extent.offset(), extent.length())))
    done += clean + 1
  }

  out.writes.truncate(count)
}

// Returns how many writes in a row are inside their live blocks.
simd fn resolve_clean_writes(
  writes: [RowId],
  rows: [Row],
  chains: [Handle],
  records: [Record],
  first_line: Size,
  edit out: [Write],
) -> Size {
  require chains.size == rows.size, out.size >= writes.size

  for k, row in writes {
    handle = find(records, chains[row], rows[row].id())
    extent = rows[row].extent()
    if first_line + row >= records[handle].freed_on { return k }
    if u64(extent.offset()) + extent.length() > records[handle].size { return k }
    out[k] = Write { extent, row, handle }
  }

  writes.size
}

simd fn find_superseded(
  records: [Record],
  edit out: Script,
  edit superseded: List<(Handle, Handle)>,
) {
  superseded.clear()
  for k in 0..out.allocs.size {
    alloc = out.allocs[k]
    record = records[alloc.handle]
    earlier = find(records, record.next, record.id)
    if earlier != no_handle {
      if records[earlier].freed_on > record.allocated_on {
        return out.stop_at(alloc.row, :still_live(Int(records[earlier].allocated_on)))
      }

      if not records[earlier].is_serial { superseded.push((alloc.handle, earlier)) }
    }
  }
}

fn Ledger.resolve_doubts(edit self, rows: [Row], edit out: Script) {
  out.suspects.clear()
  @doubts.sort_by(doubt => doubt.0)
  for (row, action) in @doubts {
    if row >= out.end { return }
    suspect = @suspect(rows[row].id(), row, out.first_line + row, action)
      else return out.stop_at(row, :never_allocated)

    out.suspects.push(suspect)
  }
}

fn Ledger.suspect(self, id: BlockId, row: RowId, line: Size, action: Action) -> Suspect? {
  handle = find(@table.records, @chains[row], id)
  if handle != no_handle {
    return Suspect {
      row,
      action,
      target: :handle(handle),
      block: @table.records[handle].block_before(line),
    }
  }

  if id -% @first_serial >= u64(@history.size()) { return none }
  serial = Int(id -% @first_serial)
  Suspect { row, action, target: :serial(serial), block: @history.block(serial) }
}

// Brings the history up to date, and removes the records that no later line can need.
fn Ledger.retire(edit self, done: Script) {
  @history.extend(@table.records, done.serials)
  if not @superseded.is_empty() { @remove_superseded() }
  @remove_freed(done.frees)
}

simd fn Ledger.remove_superseded(edit self) {
  edit records = @table.records[..]
  for (newer, handle) in @superseded { unlink(edit records, newer, handle) }
  for (_, handle) in @superseded { @table.spare.push(handle) }
}

simd fn Ledger.remove_freed(edit self, frees: [Free]) {
  edit records = @table.records[..]
  edit heads = @table.heads[..]
  var spare = @table.spare.take()
  for free in frees {
    record = records[free.handle]
    if not record.is_serial { continue }
    @history.set_lifetime(record.id -% @first_serial, record.freed_on - record.allocated_on)
    edit head = heads[bucket_of(record.id, heads.size)]
    if head == free.handle { head = record.next } else { unlink(edit records, head, free.handle) }
    spare.push(free.handle)
  }

  @table.spare = spare
}
