// The low bits of a word.

// How many of a word's bits are meant, counting from the lowest.
pub type Bits = u8 where it <= 32

pub const all_bits: Bits = 32

pub inline fn low_mask(bits: Bits) -> u32 { u32((u64(1) << bits) - 1) }

pub inline fn same_low_bits(a: u32, b: u32, bits: Bits) -> Bool { (a ^ b) & low_mask(bits) == 0 }

// The most low bits that are the same in both.
pub inline fn common_bits(a: u32, b: u32) -> Bits {
  claim every bits: Bits { same_low_bits(a, b, bits) == (bits <= result) }

  u8((a ^ b).trailing_zeros())
}

// The claims on verdicts use `same_low_bits` too, so this says what it means in other terms.
pub proof fn low_bits_are_remainders(a: u32, b: u32, bits: Bits) {
  claim same_low_bits(a, b, bits) == (Int(a) % (1 << bits) == Int(b) % (1 << bits))
}
