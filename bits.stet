// The low bits of a word.

part proofs/bits

// How many of a word's bits are meant, counting from the lowest.
pub type Bits = u8 where it <= 32

pub const all_bits: Bits = 32

pub inline fn low_mask(bits: Bits) -> u32 { u32((u64(1) << bits) - 1) }

// The most low bits that are the same in both.
pub inline fn common_bits(a: u32, b: u32) -> Bits {
  claim result == agreement(a, b)

  u8((a ^ b).trailing_zeros())
}

// The claims are written in terms of these definitions, which are never compiled.

pub spec fn same_low_bits(a: u32, b: u32, bits: Int) -> Bool { bits <= agreement(a, b) }

// Most proofs only have to compare this number, and are much slower if they look at the bits.
pub spec fn agreement(a: u32, b: u32) -> Bits {
  opaque

  claim (result == all_bits) == (a == b)

  u8((a ^ b).trailing_zeros())
}

// That's the usual meaning of having the same low bits.
pub proof fn low_bits_are_remainders(a: u32, b: u32, bits: Bits) {
  claim same_low_bits(a, b, bits) == (Int(a) % (1 << bits) == Int(b) % (1 << bits))

  low_bits_are_masked(a, b, bits)
}
