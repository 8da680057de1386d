// Masks with a bit for each of up to 64 items.

pub inline fn first_bits(count: Size) -> u64 {
  require 0 < count <= 64
  claim every k in 0..64 { has_bit(result, k) == (k < count) }

  u64.max_value() >> (64 - count)
}

// Adds the bits of the eight items from `at`.
pub inline fn with_byte(mask: u64, at: Size, bits: u32) -> u64 {
  require at <= 56
  claim every k in 0..64 {
    has_bit(result, k) == (has_bit(mask, k) or has_bit(bits, k - at))
  }

  mask | (u64(bits) <<% at)
}
