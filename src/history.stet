// Remembers every block that had a serial id, in a few bytes each. A trace may name any of them
// again, however long ago it was freed.
import ./faults { Block }
import ./packed { PackedList }
import ./records { Handle, Record }

// A line is kept as its distance from the one before, and in full for every so many blocks.
const full_line_step = 32

// A lifetime is counted in lines, and is 0 for a live block. It can be set in place for this many
// of the latest blocks, and then it's packed. One that's set later, or is huge, goes in a Map.
const usual_window = 1 << 19

// Blocks are added this many at a time.
const part_size = 256

pub type History {
  sizes: PackedList = PackedList.new(),
  sites: PackedList = PackedList.new(),
  gaps: PackedList = PackedList.new(),
  full_lines: PackedList = PackedList.new(),
  last_line: u64 = 0,
  window: Size,
  recent_lifetimes: List<u32> = [],  // This is a ring, once it has grown to fill the window.
  packed_lifetimes: PackedList = PackedList.new(),
  other_lifetimes: Map<u64, u64> = Map(),
}

pub fn History.new(window: Size = usual_window) -> History {
  require window.is_power_of_two() and window >= part_size

  History { window }
}

pub inline fn History.size(self) -> Size { @sizes.size() }

// Adds blocks in the order that they were allocated.
pub simd fn History.extend(edit self, records: [Record], handles: [Handle]) {
  count = handles.size
  for at in @size().round_up(full_line_step) - @size()..count by full_line_step {
    @full_lines.extend([records[handles[at]].allocated_on])
  }

  var sizes = [u64(0); part_size], sites = [u64(0); part_size], gaps = [u64(0); part_size]
  var line = @last_line, done: Size = 0
  while done < count {
    part = handles[done..].first_items(part_size - @size() % part_size)
    for k, handle in part {
      record = records[handle]
      (sizes[k], sites[k]) = (u64(record.size.bytes()), u64(record.site))
      gaps[k] = record.allocated_on - replace(edit line, record.allocated_on)
    }

    if @size() % part_size == 0 { @open_lifetimes() }
    @sizes.extend(sizes[..part.size])
    @sites.extend(sites[..part.size])
    @gaps.extend(gaps[..part.size])
    done += part.size
  }

  @last_line = line
}

// Makes room in the window for the next part.
simd fn History.open_lifetimes(edit self) {
  if @size() < @window { return @recent_lifetimes.grow_by(part_size, 0) }

  first = @size() & (@window - 1)
  edit oldest = @recent_lifetimes[first..first + part_size]
  var lifetimes = [u64(0); part_size]
  for k in 0..part_size { lifetimes[k] = oldest[k] }
  oldest.fill(0)
  @packed_lifetimes.extend(lifetimes)
}

inline fn History.place_in_window(self, serial: u64) -> u64 { serial & u64(@window - 1) }

pub inline fn History.prefetch(self, serial: u64) {
  @recent_lifetimes.prefetch(Int(@place_in_window(serial)))
}

pub inline fn History.set_lifetime(edit self, serial: u64, lines: u64) {
  if serial >= u64(@packed_lifetimes.size()) and u32.of(lines) is some(short) {
    @recent_lifetimes[@place_in_window(serial)] = short
  } else {
    @other_lifetimes[serial] = lines
  }
}

fn History.lifetime(self, serial: Size) -> u64 {
  if @other_lifetimes.get(u64(serial)) is some(lines) { return lines }
  if serial < @packed_lifetimes.size() { return @packed_lifetimes.at(serial) }
  @recent_lifetimes[@place_in_window(u64(serial))]
}

pub fn History.block(self, serial: Size) -> Block {
  var line = Int(@full_lines.at(serial / full_line_step))
  for later in serial.round_down(full_line_step) + 1..=serial { line += Int(@gaps.at(later)) }

  lifetime = Int(@lifetime(serial))
  Block {
    size: Int(@sizes.at(serial)),
    site: Int(@sites.at(serial)),
    allocated_on: line,
    freed_on: if lifetime == 0 { none } else { line + lifetime },
  }
}
