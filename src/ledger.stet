// Keeps a record of each block, and works out which block each event of a batch means.
//
// It takes a batch one kind of event at a time. That gives the same answers as going line by line,
// because a record has the line that freed it, and each row keeps the chain that its id had then.
part proofs/ledger

import masks
import cpu/simd
import cpu/simd512
import ./bits { first_bits, ones_count_flags, ones_from, with_byte }
import ./faults { Problem }
import ./history { Entry, History, entry_for }
import ./meaning {
  Known, Line, block_at, block_used, is_impossible, is_inside, is_live, is_null_free, is_reason,
  keeps_names, known_of, line_of, name_of,
}
import ./records {
  Handle, Link, Record, Table, are_chained, are_heads, are_linked, are_spare, bucket_of, find,
  have_same_blocks, have_same_live, is_first, is_linked, is_newest, is_record_of, leads_to,
  no_handle, not_freed, remove, unlink,
}
import ./scanner { Batch, RowId, resize }
import ./script {
  Action, Alloc, Free, Script, Suspect, are_in_order, are_sound_allocs, are_sound_frees,
  counts_frees,
}
import ./shapes { Extent, Row, free_tag, no_extent }
import ./size_classes { Bytes, Sized, max_bytes }
import ./trace { BlockId }

type Doubt = (RowId, Action)

// Most tracers number their blocks in order. When a block with such a serial id is freed, it leaves
// the table, and only the history has it. Any other stays until its id is allocated again. The
// table is asked first, so it may hide a block in the history.
pub type Ledger {
  pub readonly sites: Map<List<u8>, ()> = Map(),
  table: Table,
  history: History = History.new(),
  first_serial: BlockId = 0,
  are_all_serial: Bool = true,
  lines: Size = 0,
  pub readonly has_stopped: Bool = false,
  pub readonly trace: ProofOnly<List<Line>> = proof_only([]),  // This has all the lines so far.

  // The rest is scratch space for one batch.
  chains: List<Handle> = [],  // This has the head that each row's chain had at its line.
  doubts: List<Doubt> = [],  // These events are faults, or need a closer look.
  superseded: List<(Handle, Handle)> = [],  // Each is a new record, and the old one for its id.
}

pub fn Ledger.new() -> Ledger {
  claim result.is_sound()
    and result.trace == []
    and result.sites.size == 0
    and result.records().size == 1
    and not is_linked(result.records(), 0)
    and not result.has_stopped

  Ledger { table: Table.new() }
}

// Replaces what the script held. After a script that has a problem, the ledger is of no more use.
pub fn Ledger.resolve(edit self, batch: Batch, edit out: Script) {
  require not @has_stopped
  proved require @is_sound() and batch.is_sound()
  claim @trace == old @trace + batch.lines and out.first_line == (old @trace).size + 1
  claim keeps_names(@sites, old @sites) and @has_stopped == (out.problem is not none)

  // The script is what going through the trace line by line would give.
  claim out.stops_rightly(@trace, batch.malformed)
  claim out.has_right_suspects(@trace, @sites)
  claim out.has_right_events(@trace, @sites)
  claim out.is_sound() and @is_sound()

  // It starts with the blocks that were live before it, and leaves those that are live after it.
  claim have_same_live(out.records, out.first_line, (old self).records(), out.first_line)
  claim @has_stopped or have_same_live(@records(), @trace.size + 1, out.records, @trace.size + 1)

  out.first_line = @lines + 1
  out.end = batch.rows.size
  out.problem = batch.malformed.map(malformed => Problem.malformed(malformed))
  @add_blocks(batch, edit out)

  spec limit = out.first_line + out.end
  @find_doubts(batch, edit out, proof_only(limit))
  @find_clash(batch, edit out, proof_only(limit))
  spec checked = out
  @resolve_doubts(batch, edit out, proof_only(limit))
  proof script_is_right(self, batch, checked, out, limit)
  if out.problem is none { @retire(out, proof_only(batch)) } else { @has_stopped = true }
}

// Makes a record for each allocation, and gives each row its chain.
fn Ledger.add_blocks(edit self, batch: Batch, edit out: Script) {
  proved require @is_sound() and not @has_stopped and batch.is_sound()
  proved require out.first_line == @lines + 1 and out.end == batch.rows.size
  claim @trace == old @trace + batch.lines and keeps_names(@sites, old @sites) and not @has_stopped
  claim out.first_line == old out.first_line and out.handles == @table.records.size
  claim @is_open(batch, out.allocs, out.serials, out.first_line, out.first_line + out.end)
  claim are_sound_frees([], @table.records, out.first_line)
  claim have_same_live(@table.records, out.first_line, old @table.records, out.first_line)
  claim if out.end == batch.rows.size {
    out.problem == old out.problem
  } else {
    is_stopped_by_size(out, @trace)
  }

  @lines += batch.rows.size
  @trace = proof_only(@trace + batch.lines)
  @table.reserve(batch.allocs.size)
  @table.hash(batch.rows)
  @choose_handles(batch, edit out)
  spec before = self
  @table.link(out.allocs, edit @chains)
  @add_records(batch, edit out)
  proof rest_is_kept(old self, before)
  proof records_are_chained(before.table, @table, @chains, batch, out.allocs, out.first_line)
  proof blocks_are_added(before, self, batch, out)
}

simd fn Ledger.choose_handles(edit self, batch: Batch, edit out: Script) {
  proved require batch.is_sound() and out.end == batch.rows.size
  proved require are_spare(@table.spare, @table.records) and @table.spare.size >= batch.allocs.size
  claim keeps_names(@sites, old @sites) and @table == Table { ..old @table, spare: @table.spare }
  claim out.first_line == old out.first_line and out.handles == @table.records.size
  claim are_chosen(out.allocs, batch, out.end, @sites) and have_spare_handles(out.allocs, @table)
  claim if out.end == batch.rows.size {
    out.problem == old out.problem
  } else {
    out.problem is some(:heap_full)
      and batch.lines[out.end] is :alloc(_, size, _)
      and size > max_bytes
  }

  sites = number_sites(edit @sites, batch.sites)
  count = batch.allocs.size
  out.handles = @table.records.size
  resize(edit out.allocs, count, Alloc {})
  fitting = describe_allocs(
    batch.allocs,
    batch.rows,
    sites,
    @table.spare.last_items(count),
    edit out.allocs,
  )
  prove every k in 0..fitting {
    out.allocs[k].handle == @table.spare[@table.spare.size - count + k]
  }

  prove every k, alloc in batch.allocs { batch.allocs.map(each => each.row)[k] == alloc.row }
  @table.spare.truncate(@table.spare.size - count)
  if batch.allocs.get(fitting) is some(too_large) {
    out.allocs.truncate(fitting)
    out.stop_at(too_large.row, :heap_full)
  }
}

// Returns the number that the whole trace has for each of a batch's sites.
fn number_sites(edit sites: Map<List<u8>, ()>, names: Map<List<u8>, ()>) -> List<u32> {
  claim keeps_names(sites, old sites) and result.size == names.size
  claim every k, site in result {
    site < sites.size and name_of(sites, site) == name_of(names, k)
  }

  var numbers = List<u32>()
  for k in 0..names.size {
    numbers.push(u32(sites.position_or_insert(names.key_at(k), ())))
  }

  numbers
}

// Returns how many there are before the first that no heap could hold.
simd fn describe_allocs(
  found: [scanner.Alloc],
  rows: [Row],
  sites: [u32],
  handles: [Handle],
  edit out: [Alloc],
) -> Size {
  require handles.size == found.size, out.size == found.size
  claim result <= found.size
    and every k in 0..result { describes(out[k], found[k], rows, sites, handles[k]) }
  claim result == found.size or rows[found[result].row].size() > max_bytes

  for k, alloc in found {
    found.prefetch(k + 64)
    size = Bytes.of(rows[alloc.row].size()) else return k
    out[k] = Alloc {
      size: Sized.new(size),
      row: alloc.row,
      handle: handles[k],
      site: sites[alloc.site],
    }
  }

  found.size
}

simd fn Ledger.add_records(edit self, batch: Batch, edit out: Script) {
  proved require have_spare_handles(out.allocs, @table)
  proved require out.allocs.size == 0 or batch.allocs.first()?.row == out.allocs[0].row
  claim out == Script { ..old out, serials: out.serials }
  claim @table == Table { ..old @table, records: @table.records }
  claim are_added(
    @table.records,
    old @table.records,
    out.allocs,
    batch.rows,
    @chains,
    out.first_line,
    @table.salt,
    @table.heads.size,
  )
  claim are_numbered(out.serials, out.allocs, @table.records, @first_serial, @history.entries.size)
  claim @history.entries.size == 0 or @first_serial == old @first_serial
  claim @history.entries.size + out.serials.size > 0 or out.allocs.size == 0
  claim not @are_all_serial
    or (old @are_all_serial
      and every alloc in out.allocs { @table.records[alloc.handle].is_serial })

  count = out.allocs.size
  if @history.size() == 0 and count > 0 { @first_serial = batch.rows[batch.allocs[0].row].id() }

  first_line = out.first_line
  spec (salt, buckets) = (@table.salt, @table.heads.size)
  resize(edit out.serials, count, no_handle)
  edit records = @table.records[..]
  edit serials = out.serials[..count]
  chains = @chains[..batch.rows.size]
  var next_serial = @first_serial +% u64(@history.size()), serial_count: Size = 0
  for k, alloc in out.allocs {
    invariant serial_count <= k
      and next_serial -% @first_serial == @history.entries.size + serial_count
    invariant @history.entries.size + serial_count > 0 or k == 0
    invariant serial_count < k or every j in 0..k { records[out.allocs[j].handle].is_serial }

    id = batch.rows[alloc.row].id()
    records[alloc.handle] = Record {
      id,
      size: alloc.size,
      site: alloc.site,
      allocated_on: u64(first_line + alloc.row),
      freed_on: not_freed,
      next: chains[alloc.row],
      is_serial: id == next_serial,
      link: proof_only(
        Link { buckets, bucket: bucket_of(id, salt, buckets), rank: first_line + alloc.row }
      ),
    }

    if id == next_serial {
      serials[serial_count] = alloc.handle
      serial_count += 1
      next_serial +%= 1
    }
  }

  out.serials.truncate(serial_count)
  if serial_count < count { @are_all_serial = false }
}

// Lists the frees and the writes, and the events among them that need a closer look.
fn Ledger.find_doubts(edit self, batch: Batch, edit out: Script, limit: ProofOnly<Int>) {
  proved require @is_open(batch, out.allocs, out.serials, out.first_line, limit)
  proved require are_sound_frees([], @table.records, out.first_line)
    and out.handles == @table.records.size
  claim out.first_line == old out.first_line
    and out.end == old out.end
    and out.problem == old out.problem
  claim @is_resolved(batch, out, limit) and @has_doubts(out, limit)
  claim have_same_live(@table.records, out.first_line, old @table.records, out.first_line)

  @doubts.clear()
  resolve_frees(batch, @chains, edit @table.records, edit out, edit @doubts)
  spec freed = @doubts
  count_frees_before(batch.tags, @doubts, edit out.allocs, proof_only(out.frees))
  proof stays_open(
    old self,
    self,
    batch,
    old out.allocs,
    out.allocs,
    out.serials,
    out.first_line,
    limit,
  )
  for wide in batch.wide_writes { @doubts.push((wide.row, :write(wide.offset, wide.length))) }

  spec before = @doubts
  resolve_writes(batch, @chains, @table.records, edit out, edit @doubts)
  out.records = proof_only(@table.records)
  proof records_agree(self, batch, out, limit, limit)
  proof doubts_are_right(self, batch, out, limit, freed, @doubts[before.size..])
}

simd fn resolve_frees(
  batch: Batch,
  chains: [Handle],
  edit records: [Record],
  edit out: Script,
  edit doubts: List<Doubt>,
) {
  require chains.size == batch.rows.size
  proved require batch.is_sound() and are_searchable(records, chains, batch.rows, out.first_line)
  proved require are_sound_frees([], records, out.first_line) and doubts.size == 0
  proved require are_ranked(records, out.first_line)
  claim out == Script { ..old out, frees: out.frees }
  claim only_frees(records, old records, out.first_line)
    and are_sound_frees(out.frees, records, out.first_line)
  claim are_frees_of(
    batch.frees,
    out.frees,
    doubts,
    batch.rows,
    records,
    old records,
    out.first_line,
  )

  resize(edit out.frees, batch.frees.size, Free {})
  first_line = out.first_line
  edit frees = out.frees[..batch.frees.size]
  var count: Size = 0
  for k, row in batch.frees {
    invariant count <= k and only_frees(records, old records, first_line)
    invariant are_sound_frees(frees[..count], records, first_line)
    invariant are_frees_of(
      batch.frees[..k],
      frees[..count],
      doubts,
      batch.rows,
      records,
      old records,
      first_line,
    )

    batch.frees.prefetch(k + 128)
    if k + 32 < batch.frees.size { records.prefetch(chains[batch.frees[k + 32]]) }
    handle = find(records, chains[row], batch.rows[row].id(), proof_only(first_line + row))
    prove (every free in frees[..count] { free.row < row })
      and every doubt in doubts { doubt.0 < row }
    edit record = records[handle]
    if record.freed_on == not_freed {
      record.freed_on = u64(first_line + row)
      frees[count] = Free { size: record.size, row, handle }
      count += 1
    } else {
      doubts.push((row, :free))
    }
  }

  out.frees.truncate(count)
}

// This counts bits, since merging the two lists would branch at random. A mark has a bit for each
// of 32 rows that frees a block, and in its high half the number of such rows before those.
simd fn count_frees_before(
  tags: [u8],
  doubts: [Doubt],
  edit allocs: [Alloc],
  frees: ProofOnly<List<Free>>,
) {
  proved require are_other_frees(frees, tags, doubts)
  claim every k, alloc in allocs {
    counts_frees(alloc, frees)
      and alloc == Alloc { ..(old allocs)[k], frees_before: alloc.frees_before }
  }

  whole = tags.size / 32
  var marks = List.filled(whole + 1, u64(0)), total: u64 = 0
  for at in 0..whole {
    invariant marks.size == whole + 1 and are_marks(marks, tags[..32 * at], [])

    part = tags[32 * at..32 * at + 32]
    marks[at] = masks.bitmask_x32(k => part[k] == free_tag)
  }

  for k, tag in tags[32 * whole..] {
    invariant marks.size == whole + 1 and are_marks(marks, tags[..32 * whole + k], [])

    proof bit_is_set(marks[whole], k, tag == free_tag)
    marks[whole] |= u64(tag == free_tag) << k
  }

  for k, (row, _) in doubts {
    invariant marks.size == whole + 1 and are_marks(marks, tags, doubts[..k])

    marks[row / 32] &= ~(u64(1) << (row % 32))
  }

  spec plain = marks
  spec flags = free_flags(frees, 32 * marks.size)
  for at in 0..marks.size {
    invariant marks.size == plain.size and total == flags[..32 * at].count_of(true)
    invariant every k in 0..at {
      marks[k] == plain[k] + (flags[..32 * k].count_of(true) << 32)
    }

    proof mark_counts(plain, flags, at, 32)
    proof halves_join(marks[at], total)
    count = u64(marks[at].count_ones())
    marks[at] |= total << 32
    total += count
  }

  for k in 0..allocs.size {
    invariant every j in 0..k {
      counts_frees(allocs[j], frees)
        and allocs[j] == Alloc { ..(old allocs)[j], frees_before: allocs[j].frees_before }
    }

    row = allocs[k].row
    mark = marks[row / 32]
    proof mark_counts(plain, flags, row / 32, row % 32)
    proof halves_part(mark, plain[row / 32], flags[..32 * (row / 32)].count_of(true), row % 32)
    proof flags_count_frees(frees, flags.size, row)
    allocs[k].frees_before =
      u32(mark >> 32) + u32((mark & ((u64(1) << (row % 32)) - 1)).count_ones())
  }
}

simd fn resolve_writes(
  batch: Batch,
  chains: [Handle],
  records: [Record],
  edit out: Script,
  edit doubts: List<Doubt>,
) {
  proved require batch.is_sound() and are_searchable(records, chains, batch.rows, out.first_line)
  claim out == Script {
    ..old out,
    write_rows: batch.writes,
    write_handles: out.write_handles,
    write_extents: out.write_extents,
  }

  claim out.write_handles.size == batch.writes.size and out.write_extents.size == batch.writes.size
  claim (old doubts).is_prefix_of(doubts)
  claim are_writes_of(
    batch.writes,
    out.write_handles,
    out.write_extents,
    doubts[old doubts.size..],
    batch.rows,
    records,
    out.first_line,
  )

  count = batch.writes.size
  out.write_rows.clear()
  out.write_rows.extend(batch.writes)
  resize(edit out.write_handles, count, no_handle)
  resize(edit out.write_extents, count, no_extent)

  for from in 0..count by 64 {
    end = min(from + 64, count)
    resolve_some(
      out.write_rows[from..end],
      batch.rows,
      chains,
      records,
      out.first_line,
      edit out.write_handles[from..end],
      edit out.write_extents[from..end],
      edit doubts,
    )
  }
}

inline fn resolve_some(
  writes: [RowId],
  rows: [Row],
  chains: [Handle],
  records: [Record],
  first_line: Size,
  edit handles: [Handle],
  edit extents: [Extent],
  edit doubts: List<Doubt>,
) {
  require 0 < writes.size <= 64, handles.size == writes.size, extents.size == writes.size
  proved require are_searchable(records, chains, rows, first_line) and are_rising(writes)
  claim (old doubts).is_prefix_of(doubts)
  claim are_writes_of(
    writes,
    handles,
    extents,
    doubts[old doubts.size..],
    rows,
    records,
    first_line,
  )

  var unsure = first_bits(writes.size)
  if writes.size == 64 {
    unsure = guess_handles(writes, rows, chains, records, first_line, edit handles, edit extents)
  }

  spec var next = 0
  while unsure != 0 {
    invariant every k in 0..64 { not has_bit(unsure, k) or next <= k < writes.size }
    invariant every k in next..writes.size {
      has_bit(unsure, k) or is_sure(writes[k], handles[k], extents[k], rows, records, first_line)
    }

    invariant are_writes_of(
      writes[..next],
      handles,
      extents,
      doubts[old doubts.size..],
      rows,
      records,
      first_line,
    )

    k = masks.first_set_bit(unsure)
    prove are_writes_of(
      writes[..k],
      handles,
      extents,
      doubts[old doubts.size..],
      rows,
      records,
      first_line,
    )
    spec before = doubts
    unsure = masks.clear_first_set_bit(unsure)
    row = writes[k]
    (handle, extent) =
      (find(records, chains[row], rows[row].id(), proof_only(first_line + row)), rows[row].extent())
    (handles[k], extents[k]) = (handle, extent)
    if not is_clean(
      extent,
      u64(first_line + row),
      records[handle].size.unsigned(),
      records[handle].freed_on,
    ) {
      extents[k] = no_extent
      doubts.push((row, :write(Int(extent.offset()), extent.length())))
      prove doubts[old doubts.size..] == before[old doubts.size..] + [doubt_for(row, extent)]
    }

    spec next = k + 1
  }
}

inline fn is_clean(extent: Extent, line: u64, size: u64, freed_on: u64) -> Bool {
  claim result == (line < freed_on and extent.offset() + extent.length() <= size)

  (line < freed_on) & (extent.offset() + extent.length() <= size)
}

// Takes each write's handle to be the head of its chain, as it nearly always is. Returns a bit for
// each write whose handle is wrong, or that isn't inside its live block.
simd fn guess_handles(
  writes: [RowId],
  rows: [Row],
  chains: [Handle],
  records: [Record],
  first_line: Size,
  edit handles: [Handle],
  edit extents: [Extent],
) -> u64 {
  require writes.size == 64, handles.size == 64, extents.size == 64, chains.size == rows.size
  proved require are_searchable(records, chains, rows, first_line)
  claim every k in 0..64 {
    has_bit(result, k) or is_sure(writes[k], handles[k], extents[k], rows, records, first_line)
  }

  simd.enable_gathers()
  simd512.enable()
  var unsure: u64 = 0
  for at in 0..64 by 8 {
    invariant every k in 0..at {
      has_bit(unsure, k) or is_sure(writes[k], handles[k], extents[k], rows, records, first_line)
    }

    var row = [u32(0); 8], handle = [no_handle; 8], id = [u64(0); 8], extent = [no_extent; 8]
    for k in 0..8 { row[k] = writes[at + k] }
    for k in 0..8 { handle[k] = chains[Int(row[k])] }
    for k in 0..8 { id[k] = rows[Int(row[k])].id() }
    for k in 0..8 { extent[k] = rows[Int(row[k])].extent() }
    handles[at..at + 8].copy_from(handle)
    extents[at..at + 8].copy_from(extent)

    var found = [u64(0); 8], size = [u64(0); 8], freed_on = [u64(0); 8], bits: u32 = 0
    for k in 0..8 { found[k] = records[Int(handle[k])].id }
    for k in 0..8 { size[k] = records[Int(handle[k])].size.unsigned() }
    for k in 0..8 { freed_on[k] = records[Int(handle[k])].freed_on }
    for k in 0..8 {
      invariant every j in 0..k {
        has_bit(bits, j) or is_sure(row[j], handle[j], extent[j], rows, records, first_line)
      }

      is_right =
        (found[k] == id[k]) & is_clean(extent[k], u64(first_line) + row[k], size[k], freed_on[k])
      proof head_is_newest(records, handle[k], id[k], first_line + row[k])
      bits |= if is_right { 0 } else { u32(1) << k }
    }

    unsure = with_byte(unsure, at, bits)
  }

  unsure
}

// Stops the script at the first allocation whose id is still in use.
fn Ledger.find_clash(edit self, batch: Batch, edit out: Script, limit: ProofOnly<Int>) {
  proved require @is_resolved(batch, out, limit)
    and @has_doubts(out, limit)
    and limit == out.first_line + out.end
  proved require if out.end == batch.rows.size {
    out.problem is not some(:heap_full)
  } else {
    is_stopped_by_size(out, @trace)
  }

  claim out == Script { ..old out, end: out.end, problem: out.problem } and out.end <= old out.end
  claim @is_resolved(batch, out, limit) and @has_doubts(out, limit)
  claim have_no_clash(@table.records, @superseded, out.first_line + out.end)
  claim are_superseded(@superseded, @table.records)
  claim every line in out.first_line..out.first_line + out.end {
    line_of(@trace, line) is not :alloc(_, _, _) or not is_impossible(@trace, line)
  }

  claim if out.end == batch.rows.size {
    out.problem == old out.problem
  } else {
    is_stopped_rightly(out, @trace)
  }

  @superseded.clear()
  if not @are_all_serial { find_superseded(@table.records, edit out, edit @superseded) }
  proof serials_are_unique(self, batch, old out, limit)
  if out.problem is some(:heap_full) { @look_up_too_large(batch.rows, edit out) }
  proof clash_is_right(self, batch, out, limit)
}

simd fn find_superseded(
  records: [Record],
  edit out: Script,
  edit superseded: List<(Handle, Handle)>,
) {
  proved require are_chained(records)
    and are_ranked(records, out.first_line)
    and superseded.size == 0
  proved require have_own_ids(records, out.first_line) and follow_their_ids(records)
  proved require are_sound_allocs(out.allocs, records, out.first_line)
    and every alloc in out.allocs { alloc.row < out.end }
  claim out == Script { ..old out, end: out.end, problem: out.problem } and out.end <= old out.end
  claim have_no_clash(records, superseded, out.first_line + out.end)
    and are_superseded(superseded, records)
  claim if out.end == old out.end {
    out.problem == old out.problem
  } else {
    any alloc in out.allocs {
      alloc.row == out.end
        and is_clash(out.problem, records, records[alloc.handle].id, out.first_line + out.end)
    }
  }

  for k in 0..out.allocs.size {
    invariant have_no_clash(records, superseded, next_line(out, k))
    invariant every pair in superseded { records[pair.0].allocated_on < next_line(out, k) }

    alloc = out.allocs[k]
    record = records[alloc.handle]
    earlier = find(records, record.next, record.id, proof_only(out.first_line + alloc.row))
    if earlier != no_handle {
      if records[earlier].freed_on > record.allocated_on {
        return out.stop_at(alloc.row, :still_live(Int(records[earlier].allocated_on)))
      }

      if not records[earlier].is_serial { superseded.push((alloc.handle, earlier)) }
    }
  }
}

// An allocation that no heap could hold gets no record, so its id hasn't been looked up yet.
fn Ledger.look_up_too_large(self, rows: [Row], edit out: Script) {
  proved require are_searchable(@table.records, @chains, rows, out.first_line)
  claim out == Script { ..old out, problem: out.problem } and out.end < rows.size
  claim is_clash(out.problem, @table.records, rows[out.end].id(), out.first_line + out.end)
    or (out.problem == old out.problem
      and is_unused(@table.records, rows[out.end].id(), out.first_line + out.end))

  line = out.first_line + out.end
  earlier =
    @table.records[find(@table.records, @chains[out.end], rows[out.end].id(), proof_only(line))]
  if earlier.freed_on > line { out.problem = :still_live(Int(earlier.allocated_on)) }
}

// Makes a suspect of each doubt but a `free(NULL)`, up to the first whose id was never allocated.
fn Ledger.resolve_doubts(self, batch: Batch, edit out: Script, limit: ProofOnly<Int>) {
  proved require @is_resolved(batch, out, limit)
    and @has_doubts(out, limit)
    and out.first_line + out.end <= limit
  claim out == Script { ..old out, suspects: out.suspects, end: out.end, problem: out.problem }

  claim out.has_sound_suspects() and @has_suspects(out)
  claim every suspect in out.suspects { @is_right_block(suspect, out.first_line) }
  claim if out.end == old out.end {
    out.problem == old out.problem
  } else {
    out.end < old out.end and is_stopped_rightly(out, @trace)
  }

  out.suspects.clear()
  doubts = in_order(@doubts)
  for k, (row, action) in doubts {
    invariant every suspect in out.suspects {
      @is_right_block(suspect, out.first_line)
        and any i in 0..k { (suspect.row, suspect.action) == doubts[i] }
    }

    invariant out.has_sound_suspects()
    invariant every i in 0..k { @has_handled(out, doubts[i]) }

    if row >= out.end { return }
    (id, line) = (batch.rows[row].id(), out.first_line + row)
    prove @agrees_at(line) and @doubts.has((row, action))
    prove block_used(@trace, line) == block_at(@trace, line, id)
    if @suspect(id, row, line, action) is some(suspect) {
      out.suspects.push(suspect)
    } else if not (action is :free and id == 0) {
      return out.stop_at(row, :never_allocated)
    }
  }
}

fn in_order(doubts: [Doubt]) -> List<Doubt> {
  proved require has_no_repeats(doubts)
  claim has_no_repeats(result) and every j in 0..result.size {
    every i in 0..j { result[i].0 <= result[j].0 }
  }

  claim (every doubt in doubts { result.has(doubt) })
    and every doubt in result { doubts.has(doubt) }

  doubts.sorted_by(doubt => doubt.0)
}

fn Ledger.suspect(self, id: BlockId, row: RowId, line: Size, action: Action) -> Suspect? {
  proved require are_chained(@table.records)
    and row < @chains.size
    and leads_to(@table.records, @chains[row], id, line)
  proved require @agrees_at(line) and @has_site_numbers()
  claim if result is some(suspect) {
    suspect.row == row
      and suspect.action == action
      and block_at(@trace, line, id) == known_of(suspect.block, @sites)
      and suspect.block.site < @sites.size
      and suspect.has_live_target(@table.records, line - row)
  } else {
    block_at(@trace, line, id) is none
  }

  handle = find(@table.records, @chains[row], id, proof_only(line))
  if handle != no_handle {
    return Suspect {
      row,
      action,
      target: :handle(handle),
      block: @table.records[handle].block_before(line),
    }
  }

  if id -% @first_serial >= u64(@history.size()) { return none }
  serial = Int(id -% @first_serial)
  Suspect { row, action, target: :serial(serial), block: @history.block(serial) }
}

// Brings the history up to date, and removes the records that no later line can need.
fn Ledger.retire(edit self, done: Script, batch: ProofOnly<Batch>) {
  proved require @is_finished(batch, done)
  claim @table.is_sound() and @is_at_rest(@lines + 1)
  claim have_same_live(@table.records, @lines + 1, old @table.records, @lines + 1)

  @history.extend(@table.records, done.serials)
  proof serials_are_entered(old self, batch, done, @history.entries)
  spec entered = @history.entries
  if not @superseded.is_empty() { @remove_superseded() }
  @remove_freed(done.frees, proof_only(done.first_line), proof_only(old @table.records))
  proof comes_to_rest(old self, self, batch, done, entered)
}

simd fn Ledger.remove_superseded(edit self) {
  proved require @table.is_sound() and are_superseded(@superseded, @table.records)
  claim @table.is_sound() and are_left(@table.records, old @table.records, @superseded, [])

  edit records = @table.records[..]
  var spare = @table.spare.take()
  for k, (newer, handle) in @superseded {
    invariant are_left(records, old @table.records, @superseded[..k], [])

    unlink(edit records, newer, handle)
    spare.push(handle)
  }

  @table.spare = spare
}

// `before` has the records as they were before any was removed.
simd fn Ledger.remove_freed(
  edit self,
  frees: [Free],
  first_line: ProofOnly<Int>,
  before: ProofOnly<List<Record>>,
) {
  proved require @table.is_sound() and are_left(@table.records, before, @superseded, [])
  proved require are_superseded(@superseded, before) and are_sound_frees(frees, before, first_line)
  proved require are_entered(before, @history.entries, @first_serial)
  claim @table.is_sound() and are_left(@table.records, before, @superseded, frees)
  claim have_lifetimes(@history.entries, old @history.entries, frees, before, @first_serial)

  edit records = @table.records[..]
  edit heads = @table.heads[..]
  var spare = @table.spare.take()
  for k, free in frees {
    invariant are_left(records, before, @superseded, frees[..k])
    invariant have_lifetimes(
      @history.entries,
      old @history.entries,
      frees[..k],
      before,
      @first_serial,
    )

    record = records[free.handle]
    if not record.is_serial { continue }
    if k + 32 < frees.size {
      @history.prefetch(records[frees[k + 32].handle].id -% @first_serial)
    }

    @history.set_lifetime(record.id -% @first_serial, record.freed_on - record.allocated_on)
    remove(edit records, edit heads, @table.salt, free.handle)
    spare.push(free.handle)
  }

  @table.spare = spare
}

// Between batches, the table and the history say of every id just what the trace does.
pub spec fn Ledger.is_sound(self) -> Bool {
  @has_stopped or (@table.is_sound() and @trace.size == @lines and @is_at_rest(@lines + 1))
}

pub spec fn Ledger.records(self) -> [Record] { @table.records }
