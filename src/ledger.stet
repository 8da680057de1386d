// Keeps a record of each block, and works out which block each event of a batch means.
//
// It takes a batch one kind of event at a time. That gives the same answers as going line by line,
// because a record has the line that freed it, and each row keeps the chain that its id had then.
import masks
import cpu/simd
import cpu/simd512
import ./faults { Problem }
import ./history { History }
import ./records { Handle, Record, Table, find, no_handle, not_freed, remove, unlink }
import ./scanner { Batch, RowId, resize }
import ./script { Action, Alloc, Free, Script, Suspect }
import ./shapes { Extent, Row, free_tag, no_extent }
import ./size_classes { Bytes, Sized }
import ./trace { BlockId }

// Most tracers number their blocks in order. When a block with such a serial id is freed, it leaves
// the table, and only the history has it. Any other stays until its id is allocated again. The
// table is asked first, so it may hide a block in the history.
pub type Ledger {
  pub readonly sites: Map<List<u8>, ()> = Map(),
  table: Table = Table {},
  history: History = History.new(),
  first_serial: BlockId = 0,
  are_all_serial: Bool = true,
  lines: Size = 0,

  // The rest is scratch space for one batch.
  chains: List<Handle> = [],  // This has the head that each row's chain had at its line.
  doubts: List<(RowId, Action)> = [],  // These events are faults, or need a closer look.
  superseded: List<(Handle, Handle)> = [],  // Each is a new record, and the old one for its id.
}

pub fn Ledger.new() -> Ledger { Ledger {} }

// Replaces what the script held. After a script that has a problem, the ledger is of no more use.
pub fn Ledger.resolve(edit self, batch: Batch, edit out: Script) {
  out.first_line = @lines + 1
  out.end = batch.rows.size
  out.problem = batch.malformed.map(malformed => Problem.malformed(malformed))
  @lines += batch.rows.size

  @table.reserve(batch.allocs.size)
  @table.hash(batch.rows)
  @choose_handles(batch, edit out)
  @table.link(out.allocs, edit @chains)
  @add_records(batch, edit out)

  @doubts.clear()
  resolve_frees(batch, @chains, edit @table.records, edit out, edit @doubts)
  count_frees_before(batch.tags, @doubts, edit out.allocs)
  for wide in batch.wide_writes { @doubts.push((wide.row, :write(wide.offset, wide.length))) }
  resolve_writes(batch, @chains, @table.records, edit out, edit @doubts)
  if not @are_all_serial { find_superseded(@table.records, edit out, edit @superseded) }
  if out.problem is some(:heap_full) { @look_up_too_large(batch.rows, edit out) }
  @resolve_doubts(batch.rows, edit out)
  if out.problem is none { @retire(out) }
}

simd fn Ledger.choose_handles(edit self, batch: Batch, edit out: Script) {
  sites = batch.sites.map((name, _) => u32(@sites.position_or_insert(name, ())))
  count = batch.allocs.size
  out.handles = @table.records.size
  resize(edit out.allocs, count, Alloc {})
  fitting = describe_allocs(
    batch.allocs,
    batch.rows,
    sites,
    @table.spare.last_items(count),
    edit out.allocs,
  )
  @table.spare.truncate(@table.spare.size - count)
  if batch.allocs.get(fitting) is some(too_large) {
    out.allocs.truncate(fitting)
    out.stop_at(too_large.row, :heap_full)
  }
}

// Returns how many there are before the first that no heap could hold.
simd fn describe_allocs(
  found: [scanner.Alloc],
  rows: [Row],
  sites: [u32],
  handles: [Handle],
  edit out: [Alloc],
) -> Size {
  require handles.size == found.size, out.size == found.size

  for k, alloc in found {
    found.prefetch(k + 64)
    size = Bytes.of(rows[alloc.row].size()) else return k
    out[k] = Alloc {
      size: Sized.new(size),
      row: alloc.row,
      handle: handles[k],
      site: sites[alloc.site],
    }
  }

  found.size
}

simd fn Ledger.add_records(edit self, batch: Batch, edit out: Script) {
  count = out.allocs.size
  if @history.size() == 0 and count > 0 { @first_serial = batch.rows[batch.allocs[0].row].id() }

  first_line = out.first_line
  resize(edit out.serials, count, no_handle)
  edit records = @table.records[..]
  edit serials = out.serials[..count]
  chains = @chains[..batch.rows.size]
  var next_serial = @first_serial +% u64(@history.size()), serial_count: Size = 0
  for alloc in out.allocs {
    id = batch.rows[alloc.row].id()
    records[alloc.handle] = Record {
      id,
      size: alloc.size,
      site: alloc.site,
      allocated_on: u64(first_line + alloc.row),
      freed_on: not_freed,
      next: chains[alloc.row],
      is_serial: id == next_serial,
    }

    if id == next_serial {
      serials[serial_count] = alloc.handle
      serial_count += 1
      next_serial +%= 1
    }
  }

  out.serials.truncate(serial_count)
  if serial_count < count { @are_all_serial = false }
}

simd fn resolve_frees(
  batch: Batch,
  chains: [Handle],
  edit records: [Record],
  edit out: Script,
  edit doubts: List<(RowId, Action)>,
) {
  require chains.size == batch.rows.size

  resize(edit out.frees, batch.frees.size, Free {})
  first_line = out.first_line
  edit frees = out.frees[..batch.frees.size]
  var count: Size = 0
  for k, row in batch.frees {
    batch.frees.prefetch(k + 128)
    if k + 32 < batch.frees.size { records.prefetch(chains[batch.frees[k + 32]]) }
    handle = find(records, chains[row], batch.rows[row].id(), proof_only(first_line + row))
    edit record = records[handle]
    if record.freed_on == not_freed {
      record.freed_on = u64(first_line + row)
      frees[count] = Free { size: record.size, row, handle }
      count += 1
    } else {
      doubts.push((row, :free))
    }
  }

  out.frees.truncate(count)
}

// This counts bits, since merging the two lists would branch at random. A mark has a bit for each
// of 32 rows that frees a block, and in its high half the number of such rows before those.
simd fn count_frees_before(tags: [u8], doubts: [(RowId, Action)], edit allocs: [Alloc]) {
  whole = tags.size / 32
  var marks = List.filled(whole + 1, u64(0)), total: u64 = 0
  for at in 0..whole {
    part = tags[32 * at..32 * at + 32]
    marks[at] = masks.bitmask_x32(k => part[k] == free_tag)
  }

  for k, tag in tags[32 * whole..] { marks[whole] |= u64(tag == free_tag) << k }
  for (row, _) in doubts { marks[row / 32] &= ~(u64(1) << (row % 32)) }
  for edit mark in marks {
    count = u64(mark.count_ones())
    mark |= total << 32
    total += count
  }

  for edit alloc in allocs {
    mark = marks[alloc.row / 32]
    alloc.frees_before =
      u32(mark >> 32) + u32((mark & ((u64(1) << (alloc.row % 32)) - 1)).count_ones())
  }
}

simd fn resolve_writes(
  batch: Batch,
  chains: [Handle],
  records: [Record],
  edit out: Script,
  edit doubts: List<(RowId, Action)>,
) {
  count = batch.writes.size
  out.write_rows.clear()
  out.write_rows.extend(batch.writes)
  resize(edit out.write_handles, count, no_handle)
  resize(edit out.write_extents, count, no_extent)

  for from in 0..count by 64 {
    var unsure = u64.max_value() >> max(from + 64 - count, 0)
    if from + 64 <= count {
      unsure = guess_handles(
        out.write_rows[from..from + 64],
        batch.rows,
        chains,
        records,
        out.first_line,
        edit out.write_handles[from..from + 64],
        edit out.write_extents[from..from + 64],
      )
    }

    while unsure != 0 {
      k = from + masks.first_set_bit(unsure)
      unsure = masks.clear_first_set_bit(unsure)
      row = batch.writes[k]
      (handle, extent) = (
        find(records, chains[row], batch.rows[row].id(), proof_only(out.first_line + row)),
        batch.rows[row].extent(),
      )
      (out.write_handles[k], out.write_extents[k]) = (handle, extent)
      if not is_clean(
        extent,
        u64(out.first_line + row),
        records[handle].size.unsigned(),
        records[handle].freed_on,
      ) {
        out.write_extents[k] = no_extent
        doubts.push((row, :write(Int(extent.offset()), extent.length())))
      }
    }
  }
}

inline fn is_clean(extent: Extent, line: u64, size: u64, freed_on: u64) -> Bool {
  claim result == (line < freed_on and extent.offset() + extent.length() <= size)

  (line < freed_on) & (extent.offset() + extent.length() <= size)
}

// Takes each write's handle to be the head of its chain, as it nearly always is. Returns a bit for
// each write whose handle is wrong, or that isn't inside its live block.
simd fn guess_handles(
  writes: [RowId],
  rows: [Row],
  chains: [Handle],
  records: [Record],
  first_line: Size,
  edit handles: [Handle],
  edit extents: [Extent],
) -> u64 {
  require writes.size == 64, handles.size == 64, extents.size == 64, chains.size == rows.size

  simd.enable_gathers()
  simd512.enable()
  var unsure: u64 = 0
  for at in 0..64 by 8 {
    var row = [u32(0); 8], handle = [no_handle; 8], id = [u64(0); 8], extent = [no_extent; 8]
    for k in 0..8 { row[k] = writes[at + k] }
    for k in 0..8 { handle[k] = chains[Int(row[k])] }
    for k in 0..8 { id[k] = rows[Int(row[k])].id() }
    for k in 0..8 { extent[k] = rows[Int(row[k])].extent() }
    handles[at..at + 8].copy_from(handle)
    extents[at..at + 8].copy_from(extent)

    var found = [u64(0); 8], size = [u64(0); 8], freed_on = [u64(0); 8], bits: u32 = 0
    for k in 0..8 { found[k] = records[Int(handle[k])].id }
    for k in 0..8 { size[k] = records[Int(handle[k])].size.unsigned() }
    for k in 0..8 { freed_on[k] = records[Int(handle[k])].freed_on }
    for k in 0..8 {
      is_sure =
        (found[k] == id[k]) & is_clean(extent[k], u64(first_line) + row[k], size[k], freed_on[k])
      bits |= if is_sure { 0 } else { u32(1) << k }
    }

    unsure |= u64(bits) <<% at
  }

  unsure
}

simd fn find_superseded(
  records: [Record],
  edit out: Script,
  edit superseded: List<(Handle, Handle)>,
) {
  superseded.clear()
  for k in 0..out.allocs.size {
    alloc = out.allocs[k]
    record = records[alloc.handle]
    earlier = find(records, record.next, record.id, proof_only(out.first_line + alloc.row))
    if earlier != no_handle {
      if records[earlier].freed_on > record.allocated_on {
        return out.stop_at(alloc.row, :still_live(Int(records[earlier].allocated_on)))
      }

      if not records[earlier].is_serial { superseded.push((alloc.handle, earlier)) }
    }
  }
}

// An allocation that no heap could hold gets no record, so its id hasn't been looked up yet.
fn Ledger.look_up_too_large(self, rows: [Row], edit out: Script) {
  line = out.first_line + out.end
  earlier =
    @table.records[find(@table.records, @chains[out.end], rows[out.end].id(), proof_only(line))]
  if earlier.freed_on > line { out.problem = :still_live(Int(earlier.allocated_on)) }
}

fn Ledger.resolve_doubts(edit self, rows: [Row], edit out: Script) {
  out.suspects.clear()
  @doubts.sort_by(doubt => doubt.0)
  for (row, action) in @doubts {
    if row >= out.end { return }
    suspect = @suspect(rows[row].id(), row, out.first_line + row, action)
      else return out.stop_at(row, :never_allocated)

    out.suspects.push(suspect)
  }
}

fn Ledger.suspect(self, id: BlockId, row: RowId, line: Size, action: Action) -> Suspect? {
  handle = find(@table.records, @chains[row], id, proof_only(line))
  if handle != no_handle {
    return Suspect {
      row,
      action,
      target: :handle(handle),
      block: @table.records[handle].block_before(line),
    }
  }

  if id -% @first_serial >= u64(@history.size()) { return none }
  serial = Int(id -% @first_serial)
  Suspect { row, action, target: :serial(serial), block: @history.block(serial) }
}

// Brings the history up to date, and removes the records that no later line can need.
fn Ledger.retire(edit self, done: Script) {
  @history.extend(@table.records, done.serials)
  if not @superseded.is_empty() { @remove_superseded() }
  @remove_freed(done.frees)
}

simd fn Ledger.remove_superseded(edit self) {
  edit records = @table.records[..]
  for (newer, handle) in @superseded { unlink(edit records, newer, handle) }
  for (_, handle) in @superseded { @table.spare.push(handle) }
}

simd fn Ledger.remove_freed(edit self, frees: [Free]) {
  edit records = @table.records[..]
  edit heads = @table.heads[..]
  var spare = @table.spare.take()
  for k, free in frees {
    record = records[free.handle]
    if not record.is_serial { continue }
    if k + 32 < frees.size {
      @history.prefetch(records[frees[k + 32].handle].id -% @first_serial)
    }

    @history.set_lifetime(record.id -% @first_serial, record.freed_on - record.allocated_on)
    remove(edit records, edit heads, free.handle)
    spare.push(free.handle)
  }

  @table.spare = spare
}
