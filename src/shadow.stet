// The shadow map, which says which bytes of the heap may be written.
//
// It has one byte for each granule of 16 heap bytes. Blocks start on a granule, so that byte only
// has to count how many bytes at the start of the granule are writable.

pub const granule = 16

type WritableBytes = u8 where it <= granule

pub type Shadow { granules: List<WritableBytes> = [] }

// Whether a byte is writable. The claims below are written in terms of this.
pub spec fn Shadow.allows(self, address: Int) -> Bool {
  0 <= address < @granules.size * granule and address % granule < @granules[address / granule]
}

pub fn Shadow.new() -> Shadow { Shadow {} }

// How many bytes the map itself takes.
pub fn Shadow.size(self) -> Size { @granules.size }

// Covers more of the heap. None of the new bytes is writable.
pub fn Shadow.grow_by(edit self, bytes: Size) {
  require bytes % granule == 0
  claim @size() == (old self).size() + bytes / granule
  claim every address: Int { @allows(address) == (old self).allows(address) }

  @granules.grow_by(bytes / granule, 0)
}

// Makes a block's bytes writable.
pub fn Shadow.allow(edit self, start: Size, size: Size) {
  require start % granule == 0, start + size <= @granules.size * granule
  claim @size() == (old self).size()
  claim every address: Int {
    @allows(address)
      == if start <= address < start + size.round_up(granule) {
        address < start + size
      } else {
        (old self).allows(address)
      }
  }

  last = (start + size) / granule
  @granules[start / granule..last].fill(granule)
  if size % granule != 0 { @granules[last] = u8(size % granule) }
}

// Undoes `allow`.
pub fn Shadow.forbid(edit self, start: Size, size: Size) {
  require start % granule == 0, start + size <= @granules.size * granule
  claim @size() == (old self).size()
  claim every address: Int {
    @allows(address)
      == if start <= address < start + size.round_up(granule) {
        false
      } else {
        (old self).allows(address)
      }
  }

  @granules[start / granule..(start + size).ceil_div(granule)].fill(0)
}

// Returns how many bytes in a row are writable from `start`, looking no further than `limit` bytes.
pub fn Shadow.writable_run(self, start: Size, limit: u64) -> Size {
  claim result <= limit
  claim every address in start..start + result { @allows(address) }
  claim result == limit or not @allows(start + result)

  var index = start / granule, end = start
  while index < @granules.size {
    writable = @granules[index]
    end = max(index * granule + writable, start)
    if u64(end - start) >= limit { return Int(limit) }
    if writable < granule { break }
    index += 1
  }

  end - start
}
