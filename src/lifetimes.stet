// How long each block with a serial id lived.
//
// A lifetime is counted in lines, and is 0 for a live block. It can be set in place for a window of
// the latest blocks, and then it's packed. One that's set later, or is huge, goes in a Map.
import ./packed { PackedList }

pub const usual_window = 1 << 19

// Blocks are added this many at a time.
pub const part_size = 256

type Window = Size where it >= part_size and u64(it) & u64(it - 1) == 0

pub type Lifetimes {
  window: Window,
  recent: List<u32> = [],  // This is a ring, once it has grown to fill the window.
  packed: PackedList = PackedList.new(),
  others: Map<u64, u64> = Map(),
  pub readonly all: ProofOnly<List<u64>> = proof_only([]),
}
  claim @all.size % part_size == 0 and @recent.size == min(@all.size, @window)
  claim @packed.numbers.size == @all.size - @recent.size and @all.size < 1 << 62
  claim every serial, lines in @others {
    serial < @all.size and @all[Int(serial)] == lines and lines > 0
  }
  claim every serial, lines in @all {
    @others.has(u64(serial))
      or if serial < @packed.numbers.size {
        @packed.numbers[serial] == lines
      } else {
        @recent.get(place_in(@window, u64(serial))) is some(short) and short == lines
      }
  }

pub fn Lifetimes.new(window: Size) -> Lifetimes {
  claim result.all == []

  Lifetimes { window }
}

inline fn place_in(window: Window, serial: u64) -> Size { Int(serial & u64(window - 1)) }

// Adds live blocks, for which the oldest in the window may have to make room.
pub simd fn Lifetimes.add_part(edit self) {
  claim @all.size == old @all.size + part_size
  claim every serial, lines in @all { lines == ((old @all).get(serial) else 0) }

  proof places_go_round(@window, u64(@packed.size()))
  @all = proof_only(@all + range_list(0, part_size).map(_ => u64(0)))
  if @recent.size < @window { return @recent.grow_by(part_size, 0) }

  first = place_in(@window, u64(@packed.size()))
  edit oldest = @recent[first..first + part_size]
  var lifetimes = [u64(0); part_size]
  for k in 0..part_size { lifetimes[k] = oldest[k] }
  oldest.fill(0)
  @packed.extend(lifetimes)
}

pub inline fn Lifetimes.prefetch(self, serial: u64) { @recent.prefetch(place_in(@window, serial)) }

pub inline fn Lifetimes.set(edit self, serial: u64, lines: u64) {
  proved require serial < @all.size and @all[Int(serial)] == 0 and lines > 0
  claim @all == (old @all).with_item_at(Int(serial), lines)

  proof places_go_round(@window, u64(@packed.size()))
  @all = proof_only(@all.with_item_at(Int(serial), lines))
  if serial >= u64(@packed.size()) and u32.of(lines) is some(short) {
    @recent[place_in(@window, serial)] = short
  } else {
    @others[serial] = lines
  }
}

pub fn Lifetimes.at(self, serial: Size) -> u64 {
  proved require serial < @all.size
  claim result == @all[serial]

  if @others.get(u64(serial)) is some(lines) { return lines }
  if serial < @packed.size() { return @packed.at(serial) }
  @recent[place_in(@window, u64(serial))]
}

// From the oldest block in the window, places run to its end and then start again.
proof fn places_go_round(window: Window, oldest: u64) {
  require oldest % part_size == 0 and oldest < 1 << 62

  spec first = place_in(window, oldest)
  claim window % part_size == 0 and first + part_size <= window and (oldest > 0 or first == 0)
  claim every serial: u64 {
    if oldest <= serial < oldest + window + part_size {
      place = first + (serial - oldest)
      place_in(window, serial) == if place < window { place } else { place - window }
    }
  }
}
