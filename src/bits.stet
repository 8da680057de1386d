// Masks with a bit for each of up to 64 items, and lemmas about counting those bits.

pub inline fn first_bits(count: Size) -> u64 {
  require 0 < count <= 64
  claim every k in 0..64 { has_bit(result, k) == (k < count) }

  u64.max_value() >> (64 - count)
}

// Adds the bits of the eight items from `at`.
pub inline fn with_byte(mask: u64, at: Size, bits: u32) -> u64 {
  require at <= 56
  claim every k in 0..64 {
    has_bit(result, k) == (has_bit(mask, k) or has_bit(bits, k - at))
  }

  mask | (u64(bits) <<% at)
}

// A word has as many ones below bit `n` as there are true flags before flag `first + n`.
pub proof fn ones_count_flags(word: u64, flags: [Bool], first: Int, n: Int) {
  require 0 <= n <= 64 and 0 <= first and first + n <= flags.size
  require every k in 0..n { has_bit(word, k) == flags[first + k] }
  claim ones_below(word, n) == flags[..first + n].count_of(true) - flags[..first].count_of(true)
  decreases n

  if n > 0 { ones_count_flags(word, flags, first, n - 1) }
}

pub spec fn ones_below(word: u64, n: Int) -> Int {
  claim 0 <= result <= max(n, 0)
  decreases n

  if n <= 0 { 0 } else { ones_below(word, n - 1) + Int(has_bit(word, n - 1)) }
}

pub proof fn ones_from(word: u64, n: Int) {
  require 0 <= n <= 64
  claim word.count_ones()
    == ones_below(word, n) + if n == 64 { 0 } else { (word >> n).count_ones() }
  decreases n

  if n > 0 {
    ones_from(word, n - 1)
    prove (word >> (n - 1)).count_ones()
        == Int(has_bit(word, n - 1)) + if n == 64 { 0 } else { (word >> n).count_ones() } by {
      cases n
    }
  }
}
