// Remembers every block that had a serial id, in a few bytes each. A trace may name any of them
// again, however long ago it was freed.
import ./faults { Block }
import ./lifetimes { Lifetimes, part_size, usual_window }
import ./packed { PackedList }
import ./records { Handle, Record }

// A line is kept as its distance from the one before, and in full for every so many blocks.
const full_line_step = 32

// What the history knows of a block. Only proofs keep these.
pub data Entry { size: Int, site: u32, line: u64, lifetime: u64 }

pub type History {
  sizes: PackedList = PackedList.new(),
  sites: PackedList = PackedList.new(),
  gaps: PackedList = PackedList.new(),
  full_lines: PackedList = PackedList.new(),
  last_line: u64 = 0,
  lifetimes: Lifetimes,
  pub readonly entries: ProofOnly<List<Entry>> = proof_only([]),
}
  claim are_listed(@entries, @entries.size, @sizes, @sites, @gaps, @last_line)
  claim has_full_lines(@entries, @full_lines, @entries.size)
  claim has_lifetimes(@entries, @entries.size, @lifetimes)

pub fn History.new(window: Size = usual_window) -> History {
  claim result.entries == []

  History { lifetimes: Lifetimes.new(window) }
}

pub inline fn History.size(self) -> Size {
  claim result == @entries.size

  @sizes.size()
}

// Adds blocks in the order that they were allocated.
pub simd fn History.extend(edit self, records: [Record], handles: [Handle]) {
  claim @entries == old @entries + handles.map(handle => entry_for(records, handle))

  (count, first) = (handles.size, @size())
  @entries = proof_only(@entries + handles.map(handle => entry_for(records, handle)))
  prove every k, handle in handles { @entries[first + k] == entry_for(records, handle) }
  for at in first.round_up(full_line_step) - first..count by full_line_step {
    invariant has_full_lines(@entries, @full_lines, min(first + at, @entries.size))

    @full_lines.extend([records[handles[at]].allocated_on])
  }

  var sizes = [u64(0); part_size], sites = [u64(0); part_size], gaps = [u64(0); part_size]
  var line = @last_line, done: Size = 0
  while done < count {
    invariant done <= count and are_listed(@entries, first + done, @sizes, @sites, @gaps, line)
    invariant has_lifetimes(@entries, first + done, @lifetimes)

    part = handles[done..].first_items(part_size - (first + done) % part_size)
    for k, handle in part {
      invariant line == line_before(@entries, first + done + k)
      invariant every j in 0..k {
        is_listed(@entries, first + done + j, sizes[j], sites[j], gaps[j])
      }

      record = records[handle]
      (sizes[k], sites[k]) = (u64(record.size.bytes()), u64(record.site))
      gaps[k] = record.allocated_on - replace(edit line, record.allocated_on)
    }

    if (first + done) % part_size == 0 { @lifetimes.add_part() }
    @sizes.extend(sizes[..part.size])
    @sites.extend(sites[..part.size])
    @gaps.extend(gaps[..part.size])
    done += part.size
  }

  @last_line = line
}

pub inline fn History.prefetch(self, serial: u64) { @lifetimes.prefetch(serial) }

pub inline fn History.set_lifetime(edit self, serial: u64, lines: u64) {
  proved require serial < @entries.size and @entries[Int(serial)].lifetime == 0 and lines > 0
  claim @entries == (old @entries).with_item_at(Int(serial), Entry {
    ..(old @entries)[Int(serial)],
    lifetime: lines,
  })

  @lifetimes.set(serial, lines)
  @entries = proof_only(
    @entries.with_item_at(Int(serial), Entry { ..@entries[Int(serial)], lifetime: lines })
  )
}

pub fn History.block(self, serial: Size) -> Block {
  require serial < @size()
  spec entry = @entries[serial]
  claim result.size == entry.size
    and result.site == entry.site
    and result.allocated_on == entry.line
  claim if result.freed_on is some(line) {
    entry.lifetime > 0 and line == entry.line + entry.lifetime
  } else {
    entry.lifetime == 0
  }

  var line = Int(@full_lines.at(serial / full_line_step))
  for earlier in serial.round_down(full_line_step)..serial {
    invariant line == @entries[earlier].line

    line += Int(@gaps.at(earlier + 1))
  }

  lifetime = Int(@lifetimes.at(serial))
  Block {
    size: Int(@sizes.at(serial)),
    site: Int(@sites.at(serial)),
    allocated_on: line,
    freed_on: if lifetime == 0 { none } else { line + lifetime },
  }
}

// The claims above are written in terms of these definitions.

pub spec fn entry_for(records: [Record], handle: Handle) -> Entry {
  record = records.get(handle) else Record {}
  Entry { size: record.size.bytes(), site: record.site, line: record.allocated_on, lifetime: 0 }
}

// Whether the lists have just the first `count` entries.
spec fn are_listed(
  entries: [Entry],
  count: Int,
  sizes: PackedList,
  sites: PackedList,
  gaps: PackedList,
  last_line: u64,
) -> Bool {
  0 <= count <= entries.size
    and sizes.numbers.size == count
    and sites.numbers.size == count
    and gaps.numbers.size == count
    and last_line == line_before(entries, count)
    and every i in 0..count {
      is_listed(entries, i, sizes.numbers[i], sites.numbers[i], gaps.numbers[i])
    }
}

spec fn is_listed(entries: [Entry], i: Int, size: u64, site: u64, gap: u64) -> Bool {
  entries.get(i) is some(entry)
    and size == entry.size
    and site == entry.site
    and gap == entry.line - line_before(entries, i)
}

spec fn line_before(entries: [Entry], i: Int) -> u64 { entries.get(i - 1)?.line else 0 }

spec fn has_full_lines(entries: [Entry], lines: PackedList, count: Int) -> Bool {
  lines.numbers.size == count.ceil_div(full_line_step)
    and every i, line in lines.numbers { entries.get(i * full_line_step)?.line == line }
}

spec fn has_lifetimes(entries: [Entry], count: Int, lifetimes: Lifetimes) -> Bool {
  lifetimes.all.size == count.ceil_div(part_size) * part_size
    and every i, lifetime in lifetimes.all { lifetime == (entries.get(i)?.lifetime else 0) }
}
