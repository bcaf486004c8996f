// What arithmetic does to low bits.

part of bits

pub proof fn low_bits_are_masked(a: u32, b: u32, bits: Bits) {
  claim same_low_bits(a, b, bits) == ((a ^ b) & low_mask(bits) == 0)
}

pub proof fn agreement_is_mutual(a: u32, b: u32) {
  about agreement(a, b)
  claim agreement(a, b) == agreement(b, a)
}

pub proof fn agreement_carries_over(a: u32, b: u32, c: u32) {
  about agreement(a, b), agreement(b, c), agreement(a, c)
  claim agreement(a, c) >= min(agreement(a, b), agreement(b, c))

  bits = min(agreement(a, b), agreement(b, c))
  low_bits_are_masked(a, b, bits)
  low_bits_are_masked(b, c, bits)
  low_bits_are_masked(a, c, bits)
}

pub proof fn products_alike(a: u32, b: u32, x: u32, y: u32, k: Bits) {
  require same_low_bits(a, b, k), same_low_bits(x, y, k)
  claim same_low_bits(a *% x, b *% y, k)

  low_bits_are_remainders(a, b, k)
  low_bits_are_remainders(x, y, k)
  low_bits_are_remainders(a *% x, b *% y, k)
  remainders_multiply(a, b, x, y, 1 << k)

  // Both products have wrapped.
  wrapping_keeps_remainder(Int(a) * Int(x), k)
  wrapping_keeps_remainder(Int(b) * Int(y), k)
}

proof fn remainders_multiply(a: Int, b: Int, x: Int, y: Int, m: Int) {
  require m > 0, a >= 0, b >= 0, x >= 0, y >= 0, a % m == b % m, x % m == y % m
  claim (a * x) % m == (b * y) % m
}

proof fn wrapping_keeps_remainder(n: Int, k: Bits) {
  require n >= 0
  claim (n % (1 << 32)) % (1 << k) == n % (1 << k)
}

pub proof fn division_is_shift(a: u32, x: u32) {
  require x.is_power_of_two()
  claim a / x == a >> x.trailing_zeros() and a % x == a & (x - 1)
}

pub proof fn carries_alike(a: u32, b: u32, x: u32, y: u32, k: Bits) {
  require (a ^ b) & low_mask(k) == 0, (x ^ y) & low_mask(k) == 0
  claim ((a +% x) ^ (b +% y)) & low_mask(k) == 0 and ((a -% x) ^ (b -% y)) & low_mask(k) == 0
  claim ((a | x) ^ (b | y)) & low_mask(k) == 0 and ((a ^ x) ^ (b ^ y)) & low_mask(k) == 0
}

pub proof fn masks_alike(a: u32, b: u32, x: u32, y: u32, k: Bits) {
  require (a ^ b) & low_mask(u8((x & low_mask(k)).bit_width())) == 0, (x ^ y) & low_mask(k) == 0
  claim x & low_mask(k) == y & low_mask(k) and ((a & x) ^ (b & y)) & low_mask(k) == 0
}

pub proof fn shifts_alike(a: u32, b: u32, n: Int, k: Bits) {
  require 0 <= n < 32
  claim if (a ^ b) & low_mask(u8(max(k - n, 0))) == 0 { ((a <<% n) ^ (b <<% n)) & low_mask(k) == 0 }
  claim if (a ^ b) & low_mask(u8(min(k + n, 32))) == 0 { ((a >> n) ^ (b >> n)) & low_mask(k) == 0 }
}

pub proof fn remainders_alike(a: u32, b: u32, x: u32, k: Bits) {
  require x.is_power_of_two(), (a ^ b) & low_mask(u8(min(k, x.trailing_zeros()))) == 0
  claim ((a & (x - 1)) ^ (b & (x - 1))) & low_mask(k) == 0
}
