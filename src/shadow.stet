// The shadow map, which says which bytes of the heap may be written.
//
// It has one byte for each granule of 16 heap bytes. Blocks start on a granule, so that byte only
// has to count how many bytes at the start of the granule are writable.

pub const granule = 16

type WritableBytes = u8 where it <= granule

pub type Shadow { granules: List<WritableBytes> = [] }

pub fn Shadow.new() -> Shadow { Shadow {} }

// How many bytes the map itself takes.
pub fn Shadow.size(self) -> Size { @granules.size }

// Covers more of the heap. None of the new bytes is writable.
pub fn Shadow.grow_by(edit self, bytes: Size) {
  require bytes % granule == 0

  @granules.grow_by(bytes / granule, 0)
}

// Makes a block's bytes writable.
pub fn Shadow.allow(edit self, start: Size, size: Size) {
  require start % granule == 0, start + size <= @granules.size * granule

  last = (start + size) / granule
  @granules[start / granule..last].fill(granule)
  if size % granule != 0 { @granules[last] = u8(size % granule) }
}

// Undoes `allow`.
pub fn Shadow.forbid(edit self, start: Size, size: Size) {
  require start % granule == 0, start + size <= @granules.size * granule

  @granules[start / granule..(start + size).ceil_div(granule)].fill(0)
}

// Returns how many bytes in a row are writable from `start`, looking no further than `limit` bytes.
pub fn Shadow.writable_run(self, start: Size, limit: u64) -> Size {
  var index = start / granule, end = start
  while index < @granules.size {
    writable = @granules[index]
    end = max(index * granule + writable, start)
    if u64(end - start) >= limit { return Int(limit) }
    if writable < granule { break }
    index += 1
  }

  end - start
}
