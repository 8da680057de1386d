// Keeps a record of each block, and works out which block each event of a batch means.
//
// It takes a batch one kind of event at a time. That gives the same answers as going line by line,
// because a record has the line that freed it, and each row keeps the chain that its id had then.
import ./faults { Problem }
import ./history { History }
import ./records { Handle, Record, Table, bucket_of, find, no_handle, not_freed, unlink }
import ./scanner { Batch, RowId, resize }
import ./script { Action, Alloc, Free, Script, Suspect, Write }
import ./shapes { Row }
import ./size_classes { max_bytes }
import ./trace { BlockId }

// Most tracers number their blocks in order. When a block with such a serial id is freed, it leaves
// the table, and only the history has it. Any other stays until its id is allocated again. The
// table is asked first, so it may hide a block in the history.
pub type Ledger {
  pub readonly sites: Map<List<u8>, ()> = Map(),
  table: Table = Table {},
  history: History = History.new(),
  first_serial: BlockId = 0,
  lines: Size = 0,

  // The rest is scratch space for one batch.
  chains: List<Handle> = [],
  doubts: List<(RowId, Action)> = [],
  superseded: List<(Handle, Handle)> = [],  // Each is a new record, and the old one for its id.
}

pub fn Ledger.new() -> Ledger { Ledger {} }

// Replaces what the script held. After a script that has a problem, the ledger is of no more use.
pub fn Ledger.resolve(edit self, batch: Batch, edit out: Script) {
  out.first_line = @lines + 1
  out.end = batch.rows.size
  out.problem = batch.malformed.map(malformed => Problem.malformed(malformed))
  @lines += batch.rows.size

  @add_records(batch, edit out)
  out.handles = @table.records.size
  link_rows(batch.rows, edit @table.heads, edit @chains)
  for alloc in out.allocs { @table.records[alloc.handle].next = @chains[alloc.row] }

  @doubts = batch.wide_writes.map(wide => (wide.row, Action.write(wide.offset, wide.length)))
  resolve_frees(batch, @chains, edit @table.records, edit out, edit @doubts)
  count_frees_before(edit out, batch.rows.size)
  resolve_writes(batch, @chains, @table.records, edit out, edit @doubts)
  find_superseded(@table.records, edit out, edit @superseded)
  @resolve_doubts(batch.rows, edit out)
  if out.problem is none { @retire(out) }
}

// This leaves each new record's handle in `chains`, at its row.
fn Ledger.add_records(edit self, batch: Batch, edit out: Script) {
  sites = batch.sites.map((name, _) => u32(@sites.position_or_insert(name, ())))
  count = batch.allocs.size
  @table.reserve(count)
  handles = @table.spare.split_off(@table.spare.size - count)
  @chains.clear()
  @chains.grow_to(batch.rows.size, no_handle)
  resize(edit out.allocs, count, Alloc {})
  resize(edit out.serials, count, no_handle)
  if @history.size() == 0 and count > 0 { @first_serial = batch.rows[batch.allocs[0].row].id() }

  next_serial = @first_serial +% u64(@history.size())
  first_line = out.first_line
  edit records = @table.records[..]
  edit chains = @chains[..batch.rows.size]
  edit allocs = out.allocs[..count]
  edit serials = out.serials[..count]
  var serial_count: Size = 0
  for k, alloc in batch.allocs {
    (row, handle, site) = (batch.rows[alloc.row], handles[k], sites[alloc.site])
    is_serial = row.id() == next_serial +% u64(serial_count)
    records[handle] = Record {
      id: row.id(),
      size: row.size(),
      site,
      allocated_on: first_line + alloc.row,
      freed_on: not_freed,
      is_serial,
    }

    chains[alloc.row] = handle
    allocs[k] = Alloc { size: row.size(), row: alloc.row, handle, site }
    if is_serial {
      serials[serial_count] = handle
      serial_count += 1
    }
  }

  out.serials.truncate(serial_count)
}

// Puts each new record at the head of its chain, and gives each row the head from just before it.
simd fn link_rows(rows: [Row], edit heads: [Handle], edit chains: [Handle]) {
  require chains.size == rows.size

  for at, row in rows {
    edit head = heads[bucket_of(row.id(), heads.size)]
    new = replace(edit chains[at], head)
    head = new | (head * u32(new == no_handle))
  }
}

fn resolve_frees(
  batch: Batch,
  chains: [Handle],
  edit records: [Record],
  edit out: Script,
  edit doubts: List<(RowId, Action)>,
) {
  require chains.size == batch.rows.size

  resize(edit out.frees, batch.frees.size, Free {})
  first_line = out.first_line
  edit frees = out.frees[..batch.frees.size]
  var count: Size = 0
  for row in batch.frees {
    handle = find(records, chains[row], batch.rows[row].id())
    edit record = records[handle]
    if record.freed_on == not_freed {
      record.freed_on = first_line + row
      frees[count] = Free { size: record.size, row, handle }
      count += 1
    } else {
      doubts.push((row, :free))
    }
  }

  out.frees.truncate(count)
}

// This counts bits, since merging the two lists would branch at random.
simd fn count_frees_before(edit out: Script, rows: Size) {
  var marks = List.filled(rows / 32 + 1, u64(0)), total: u64 = 0
  for free in out.frees { marks[free.row / 32] |= u64(1) << (free.row % 32) }
  for edit mark in marks {
    count = u64(mark.count_ones())
    mark |= total << 32
    total += count
  }

  for edit alloc in out.allocs {
    mark = marks[alloc.row / 32]
    alloc.frees_before =
      u32(mark >> 32) + u32((mark & ((u64(1) << (alloc.row % 32)) - 1)).count_ones())
  }
}

fn resolve_writes(
  batch: Batch,
  chains: [Handle],
  records: [Record],
  edit out: Script,
  edit doubts: List<(RowId, Action)>,
) {
  resize(edit out.writes, batch.writes.size, Write {})
  var done: Size = 0, count: Size = 0
  while done < batch.writes.size {
    clean = resolve_clean_writes(
      batch.writes[done..],
      batch.rows,
      chains,
      records,
      out.first_line,
      edit out.writes[count..],
    )
    count += clean
    row = batch.writes.get(done + clean) else break
    extent = batch.rows[row].extent()
    doubts.push((row, :write(extent.offset(), extent.length())))
    done += clean + 1
  }

  out.writes.truncate(count)
}

// Returns how many writes in a row are inside their live blocks.
simd fn resolve_clean_writes(
  writes: [RowId],
  rows: [Row],
  chains: [Handle],
  records: [Record],
  first_line: Size,
  edit out: [Write],
) -> Size {
  require chains.size == rows.size, out.size >= writes.size

  for k, row in writes {
    handle = find(records, chains[row], rows[row].id())
    extent = rows[row].extent()
    if first_line + row >= records[handle].freed_on { return k }
    if u64(extent.offset()) + extent.length() > records[handle].size { return k }
    out[k] = Write { extent, row, handle }
  }

  writes.size
}

fn find_superseded(records: [Record], edit out: Script, edit superseded: List<(Handle, Handle)>) {
  superseded.clear()
  for k in 0..out.allocs.size {
    alloc = out.allocs[k]
    record = records[alloc.handle]
    earlier = find(records, record.next, record.id)
    if earlier != no_handle {
      if records[earlier].freed_on > record.allocated_on {
        return out.stop_at(alloc.row, :still_live(records[earlier].allocated_on))
      }

      if not records[earlier].is_serial { superseded.push((alloc.handle, earlier)) }
    }

    if alloc.size > max_bytes { return out.stop_at(alloc.row, :heap_full) }
  }
}

fn Ledger.resolve_doubts(edit self, rows: [Row], edit out: Script) {
  out.suspects.clear()
  @doubts.sort_by(doubt => doubt.0)
  for (row, action) in @doubts {
    if row >= out.end { return }
    suspect = @suspect(rows[row].id(), row, out.first_line + row, action)
      else return out.stop_at(row, :never_allocated)

    out.suspects.push(suspect)
  }
}

fn Ledger.suspect(self, id: BlockId, row: RowId, line: Size, action: Action) -> Suspect? {
  handle = find(@table.records, @chains[row], id)
  if handle != no_handle {
    return Suspect {
      row,
      action,
      target: :handle(handle),
      block: @table.records[handle].block_before(line),
    }
  }

  if id -% @first_serial >= u64(@history.size()) { return none }
  serial = Int(id -% @first_serial)
  Suspect { row, action, target: :serial(serial), block: @history.block(serial) }
}

// Brings the history up to date, and removes the records that no later line can need.
simd fn Ledger.retire(edit self, done: Script) {
  edit records = @table.records[..]
  @history.extend(
    done.serials.map(handle => records[handle].size),
    done.serials.map(handle => u64(records[handle].site)),
    done.serials.map(handle => u64(records[handle].allocated_on)),
  )

  for (newer, handle) in @superseded {
    unlink(edit records, newer, handle)
    @table.spare.push(handle)
  }

  edit heads = @table.heads[..]
  for free in done.frees {
    record = records[free.handle]
    if not record.is_serial { continue }
    @history.set_lifetime(Int(record.id -% @first_serial), record.freed_on - record.allocated_on)
    edit head = heads[bucket_of(record.id, heads.size)]
    if head == free.handle { head = record.next } else { unlink(edit records, head, free.handle) }
    @table.spare.push(free.handle)
  }
}
