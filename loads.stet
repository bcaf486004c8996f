// The addresses that a job has loaded from.
//
// Unlike an IndexSet, it has no list of its members, which could be as large as the memory. It's
// also cleared in one step, since a short call may not pass over the words that were only loaded.

import ./costs { too_many_steps }

const block_size = 64

// A bit for each of that many addresses. They only count if they're of the present generation.
type Block { generation: Int = 0, bits: u64 = 0 }

pub type Loads { blocks: List<Block>, generation: Int = 0 }
  claim every block in @blocks { block.generation <= @generation }

// An empty set, for a memory of that many words.
pub fn Loads.new(words: Size) -> Loads {
  claim result.capacity() >= words and result.is_empty()

  Loads { blocks: List.filled(words.ceil_div(block_size), Block {}) }
}

pub fn Loads.has(self, address: u32) -> Bool {
  @blocks.get(address / block_size) is some(block)
    and block.generation == @generation
    and block.bits & bit_of(address) != 0
}

pub inline fn Loads.add(edit self, address: u32) {
  claim @capacity() == (old self).capacity()
  claim every other: u32 { @has(other) == (other == address or (old self).has(other)) }

  // This is in the interpreter's loop, where it's quicker to test a bit than to set it again.
  edit block = @blocks[address / block_size]
  if block.generation != @generation {
    block = Block { generation: @generation, bits: bit_of(address) }
  } else if (block.bits >> (address % block_size)) & 1 == 0 {
    block.bits |= bit_of(address)
  }
}

pub fn Loads.clear(edit self) {
  claim @capacity() == (old self).capacity() and @is_empty()

  @generation = @generation.checked_add(1) else too_many_steps()
}

inline fn bit_of(address: u32) -> u64 { u64(1) << (address % block_size) }

pub spec fn Loads.capacity(self) -> Int { @blocks.size * block_size }

pub spec fn Loads.is_empty(self) -> Bool {
  every address: u32 { not @has(address) }
}
