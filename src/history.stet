// Remembers every block that had a serial id, in about six bytes each. A trace may name any of them
// again, however long ago it was freed.
import hint
import ./faults { Block }
import ./packed { PackedList }
import ./records { Handle, Record }
import ./size_classes

// A line is kept as its distance from the one before, and in full for every so many blocks.
const full_line_step = 32

// A lifetime is counted in lines. One that doesn't fit in three bytes is kept in a Map.
const long_lifetime = (1 << 24) - 1

pub type History {
  sizes: PackedList = PackedList.new(),
  sites: PackedList = PackedList.new(),
  gaps: PackedList = PackedList.new(),
  full_lines: PackedList = PackedList.new(),
  last_line: u64 = 0,
  lifetimes: List<[u8; 3]> = [],
  long_lifetimes: Map<Size, Size> = Map(),
}

pub fn History.new() -> History { History {} }

pub fn History.size(self) -> Size { @lifetimes.size }

// Adds blocks in the order that they were allocated.
pub simd fn History.extend(edit self, records: [Record], handles: [Handle]) {
  count = handles.size
  for at in @size().round_up(full_line_step) - @size()..count by full_line_step {
    @full_lines.extend([records[handles[at]].allocated_on])
  }

  var sizes = [u64(0); 256], sites = [u64(0); 256], gaps = [u64(0); 256], line = @last_line
  for from in 0..count by 256 {
    part = handles[from..min(from + 256, count)]
    for k, handle in part {
      record = records[handle]
      (sizes[k], sites[k], gaps[k]) =
        (u64(record.size.bytes()), u64(record.site), record.allocated_on - line)
      line = record.allocated_on
    }

    @sizes.extend(sizes[..part.size])
    @sites.extend(sites[..part.size])
    @gaps.extend(gaps[..part.size])
  }

  @last_line = line
  @lifetimes.grow_by(count, [0; 3])
}

pub inline fn History.prefetch(self, serial: u64) { @lifetimes.prefetch(Int.wrap(serial)) }

pub inline fn History.set_lifetime(edit self, serial: u64, lines: u64) {
  if lines >= long_lifetime { return @set_long_lifetime(Int(serial), Int(lines)) }
  @lifetimes[serial] = [u8.wrap(lines), u8.wrap(lines >> 8), u8(lines >> 16)]
}

fn History.set_long_lifetime(edit self, serial: Size, lines: Size) {
  hint.no_inline()
  @lifetimes[serial] = [0xff; 3]
  @long_lifetimes[serial] = lines
}

pub fn History.block(self, serial: Size) -> Block {
  var line = Int(@full_lines.at(serial / full_line_step))
  for later in serial.round_down(full_line_step) + 1..=serial { line += Int(@gaps.at(later)) }

  short = Int(@lifetimes[serial].load_le64_padded())
  lifetime = if short == long_lifetime { @long_lifetimes[serial] } else { short }
  Block {
    size: Int(@sizes.at(serial)),
    site: Int(@sites.at(serial)),
    allocated_on: line,
    freed_on: if lifetime == 0 { none } else { line + lifetime },
  }
}

test "it gives back each block, however long it lived" {
  lifetimes = [0, 1, 70_000, long_lifetime - 1, long_lifetime, 1 << 40]
  blocks = List.filled_by(1500, i => {
    (line, lifetime) = (1 + i * i, lifetimes[i % 6])
    freed_on: Size? = if lifetime == 0 { none } else { line + lifetime }
    Block { size: (1 << 36) >> (i % 38), site: i % 7, allocated_on: line, freed_on }
  })

  var history = History.new()
  for piece in blocks.chunks(each(1, 33, 1000)) {
    records = piece.map(block => Record {
      size: size_classes.Sized.new(block.size),
      site: u32(block.site),
      allocated_on: u64(block.allocated_on),
    })

    history.extend(records, List.filled_by(piece.size, k => u32(k)))
  }

  for serial, block in blocks {
    if block.freed_on is some(line) {
      history.set_lifetime(u64(serial), u64(line - block.allocated_on))
    }
  }

  expect List.filled_by(history.size(), serial => history.block(serial)) == blocks
}
