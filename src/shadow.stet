// The shadow map, which says which bytes of the heap may be written.
//
// It has one byte for each granule of 16 heap bytes. Blocks start on a granule, so that byte only
// has to count how many bytes at the start of the granule are writable.
import masks

pub const granule = 16

// This many granules are handled at once, so the map has this many to spare at its end.
const row_size = 32

pub type Shadow { granules: List<u8> = List.filled(row_size, 0) }
  claim @granules.size >= row_size
  claim every writable in @granules { writable <= granule }
  claim every index in @granules.size - row_size..@granules.size { @granules[index] == 0 }

// Whether a byte is writable. The claims below are written in terms of this.
pub spec fn Shadow.allows(self, address: Int) -> Bool {
  0 <= address < @granules.size * granule and address % granule < @granules[address / granule]
}

pub fn Shadow.new() -> Shadow { Shadow {} }

// How many bytes the map itself takes.
pub fn Shadow.size(self) -> Size { @granules.size - row_size }

pub inline fn Shadow.prefetch(self, index: Size) { @granules.prefetch(index) }

// Covers more of the heap. None of the new bytes is writable.
pub fn Shadow.grow_by(edit self, bytes: Size) {
  require bytes % granule == 0
  claim @size() == (old self).size() + bytes / granule
  claim every address: Int { @allows(address) == (old self).allows(address) }

  @granules.grow_by(bytes / granule, 0)
}

// Makes a block's bytes writable.
pub inline fn Shadow.allow(edit self, start: Size, size: Size) {
  require start % granule == 0,
    start / granule + (size + granule - 1) / granule + row_size <= @granules.size
  claim @size() == (old self).size()
  claim every address: Int {
    @allows(address)
      == if start <= address < start + size.round_up(granule) {
        address < start + size
      } else {
        (old self).allows(address)
      }
  }

  if size == 0 { return }
  whole = (size - 1) / granule
  fill(edit @granules, start / granule, whole, granule)
  @granules[start / granule + whole] = u8(size - whole * granule)
}

// Undoes `allow`.
pub inline fn Shadow.forbid(edit self, start: Size, size: Size) {
  require start % granule == 0,
    start / granule + (size + granule - 1) / granule + row_size <= @granules.size
  claim @size() == (old self).size()
  claim every address: Int {
    @allows(address)
      == if start <= address < start + size.round_up(granule) {
        false
      } else {
        (old self).allows(address)
      }
  }

  fill(edit @granules, start / granule, (size + granule - 1) / granule, 0)
}

// Most blocks take less than a row, which is filled with no branch on their size.
inline fn fill(edit granules: [u8], first: Size, count: Size, value: u8) {
  require first + count + row_size <= granules.size

  if count > row_size { return granules[first..first + count].fill(value) }
  edit row = granules[first..first + row_size]
  for k in 0..row_size {
    if u8(k) < u8(count) { row[k] = value }
  }
}

// The eight granules from the one that has this address.
pub inline fn Shadow.word_at(self, address: u64) -> u64 {
  claim @has_word(address, result)

  @granules.load_le64(Int(address / granule))
}

// Whether those granules start with `bytes` writable bytes, and that's less than all eight.
pub inline fn word_allows(word: u64, bytes: u64) -> Bool {
  claim result
    == (bytes < 8 * granule and every k in u64(0)..8 {
      writable = (word >> (8 * k)) & 0xff
      if k < bytes / granule {
        writable & 16 != 0
      } else {
        k > bytes / granule or writable >= bytes % granule
      }
    }) by bits

  shift = (bytes >> 1) & 56
  are_whole = (~word & 0x1010_1010_1010_1010 & ((u64(1) << shift) - 1)) == 0
  (bytes < 8 * granule) & are_whole & ((word >> shift) & 0xff >= bytes % granule)
}

// The quick test never allows a byte that isn't writable.
pub proof fn word_is_enough(shadow: Shadow, start: u64, word: u64, length: u64) {
  require shadow.has_word(start, word), length < 1 << 32
  claim if word_allows(word, start % granule + length) {
    every address in Int(start)..Int(start) + length { shadow.allows(address) }
  }
}

pub spec fn Shadow.has_word(self, address: u64, word: u64) -> Bool {
  address / granule + 8 <= @granules.size and word == @granules.load_le64(Int(address / granule))
}

// Returns how many bytes in a row are writable from `start`, looking no further than `limit` bytes.
pub inline fn Shadow.writable_run(self, start: Size, limit: u64) -> Size {
  claim result <= limit
  claim every address in start..start + result { @allows(address) }
  claim result == limit or not @allows(start + result)

  if start >= @size() * granule { return 0 }

  var index = start / granule
  loop {
    invariant start / granule <= index <= @size()
    invariant every passed in start / granule..index { @granules[passed] == granule }

    whole = count_whole(@granules, index)
    index += whole
    run = max(index * granule + @granules[index] - start, 0)
    if u64(run) >= limit { return Int(limit) }
    if whole < row_size { return run }
  }
}

// Counts the granules at the start of a row that are writable throughout.
inline fn count_whole(granules: [u8], first: Size) -> Size {
  require first + row_size <= granules.size
  claim result <= row_size
  claim every index in first..first + result { granules[index] == granule }
  claim result == row_size or granules[first + result] != granule

  min(masks.first_set_bit(masks.bitmask_x32(k => granules[first + k] != granule)), row_size)
}
