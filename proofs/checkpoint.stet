// Why a fingerprint that each store updates is the fingerprint of the whole memory.

part of checkpoint

// The fingerprint of the first words, worked out afresh.
spec fn fingerprint_of(watched: [Bits], memory: [u32], count: Int) -> u64 {
  require count <= watched.size, count <= memory.size, count <= machine.max_memory_words

  if count <= 0 { return 0 }
  fingerprint_of(watched, memory, count - 1) ^ share_of(watched, memory, count - 1)
}

spec fn share_of(watched: [Bits], memory: [u32], address: Int) -> u64 {
  require 0 <= address < watched.size, address < memory.size, address < machine.max_memory_words

  share(u32(address), memory[address], watched[address])
}

proof fn none_watched(watched: [Bits], memory: [u32], count: Int) {
  require count <= watched.size, count <= memory.size, count <= machine.max_memory_words
  require every bits in watched { bits == 0 }
  claim fingerprint_of(watched, memory, count) == 0

  if count > 0 { none_watched(watched, memory, count - 1) }
}

proof fn same_words(watched: [Bits], a: [u32], b: [u32], count: Int) {
  require count <= watched.size, count <= a.size, count <= b.size, count <= machine.max_memory_words
  require every address in 0..count { same_low_bits(a[address], b[address], watched[address]) }
  claim fingerprint_of(watched, a, count) == fingerprint_of(watched, b, count)

  if count > 0 {
    same_words(watched, a, b, count - 1)
    bits.low_bits_are_masked(a[count - 1], b[count - 1], watched[count - 1])
  }
}

// Changing one word, or how much of it is watched, swaps its old share for its new one.
proof fn one_change(
  watched: [Bits],
  memory: [u32],
  address: Int,
  bits: Bits,
  value: u32,
  count: Int,
) {
  require 0 <= address < memory.size,
    count <= memory.size,
    watched.size == memory.size <= machine.max_memory_words

  spec new_watched = watched.with_item_at(address, bits)
  spec new_memory = memory.with_item_at(address, value)
  spec change = share_of(watched, memory, address) ^ share_of(new_watched, new_memory, address)
  claim fingerprint_of(new_watched, new_memory, count)
    == fingerprint_of(watched, memory, count) ^ if address < count { change } else { 0 }

  if count > 0 {
    one_change(watched, memory, address, bits, value, count - 1)
    rest = fingerprint_of(watched, memory, count - 1)
    last = share_of(watched, memory, count - 1)
    xor_laws(rest, last, change)
    xor_laws(rest, last, share_of(new_watched, new_memory, address))
    prove address == count - 1 or share_of(new_watched, new_memory, count - 1) == last
  }
}

proof fn xor_laws(a: u64, b: u64, c: u64) {
  claim (a ^ b) ^ c == (a ^ c) ^ b
  claim (a ^ b) ^ (b ^ c) == a ^ c
}
