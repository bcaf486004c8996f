// A saved state, and a cheap test of whether the machine has come back to it.
//
// The test covers only the cells that are being watched. For memory it compares two fingerprints,
// one of which is updated at each store. The registers are few and change at nearly every step, so
// it's quicker to compare them directly, and only at the saved instruction.

part proofs/checkpoint

import ./machine { Register, State, register_count }

// This isn't the number of any instruction.
const nowhere = -1

pub type Checkpoint {
  pub readonly saved: State,
  // Where to look for a match, which is the saved state's instruction or else nowhere.
  pub readonly pc: Int = nowhere,
  watched_registers: List<Register> = [],
  watched_words: List<Bool>,
  saved_fingerprint: u64 = 0,
  fingerprint: u64 = 0,
}
  claim @watched_words.size == @saved.memory().size

// It matches nothing until it's placed.
pub fn Checkpoint.new(state: State) -> Checkpoint {
  claim result.tracks(state.memory()) and not result.is_placed()

  Checkpoint { saved: state, watched_words: List.filled(state.cells.size - register_count, false) }
}

// Saves the state, and stops watching every cell. A cell that steered an earlier part of the job
// may be a mere counter in this one.
pub fn Checkpoint.place(edit self, state: State) {
  require state.cells.size == @saved.cells.size
  claim @tracks(state.memory())
  claim @saved == state and @pc == state.pc
  claim every cell in 0..state.cells.size { not @is_watching(cell) }

  @saved.cells.copy_from(state.cells)
  @saved.pc = state.pc
  @pc = state.pc
  @watched_registers.clear()
  @watched_words.fill(false)
  @saved_fingerprint = 0
  @fingerprint = 0
}

// Makes it match nothing until it's placed again.
pub fn Checkpoint.lift(edit self) { @pc = nowhere }

// From now on, a match needs this cell to be as it was saved. `state` is the machine's present one.
pub fn Checkpoint.watch(edit self, cell: Size, state: State) {
  claim if (old self).tracks(state.memory()) { @tracks(state.memory()) }
  claim @saved == old @saved and @pc == old @pc
  claim every other in 0..@saved.cells.size {
    @is_watching(other) == (other == cell or (old self).is_watching(other))
  }

  if Register.of(cell) is some(register) {
    @watched_registers.push_unique(register)
    return
  }

  address = u32(cell - register_count)
  proof if @tracks(state.memory()) and address < @watched_words.size {
    one_change(
      @watched_words,
      state.memory(),
      address,
      true,
      state.cells[cell],
      @watched_words.size,
    )
    one_change(
      @watched_words,
      @saved.memory(),
      address,
      true,
      @saved.cells[cell],
      @watched_words.size,
    )
  }

  if replace(edit @watched_words[address], true) { return }
  @saved_fingerprint ^= word_hash(address, @saved.cells[cell])
  @fingerprint ^= word_hash(address, state.cells[cell])
}

pub inline fn Checkpoint.note_store(edit self, address: u32, before: u32, after: u32) {
  claim @watches_like(old self)
  claim every memory: List<u32> {
    if (old self).tracks(memory) and memory.get(address) == before {
      @tracks(memory.with_item_at(address, after))
    }
  } by {
    one_change(@watched_words, memory, address, @watched_words[address], after, memory.size)
  }

  if @watched_words[address] {
    @fingerprint ^= word_hash(address, before) ^ word_hash(address, after)
  }
}

// A match is only a suspicion, since fingerprints can collide and most cells aren't watched.
pub inline fn Checkpoint.matches(self, pc: u32, registers: [u32]) -> Bool {
  require registers.size >= register_count

  pc == @pc
    and @fingerprint == @saved_fingerprint
    and @watched_registers.all(register => registers[register] == @saved.cells[register])
}

// A fingerprint is the XOR of this over the watched words. It's SplitMix64's mixing function, which
// is one-to-one, so two states that differ in a single watched word never collide.
inline fn word_hash(address: u32, value: u32) -> u64 {
  var bits = (u64(address) << 32) | u64(value)
  bits = (bits ^ (bits >> 30)) *% 0xbf58_476d_1ce4_e5b9
  bits = (bits ^ (bits >> 27)) *% 0x94d0_49bb_1331_11eb
  bits ^ (bits >> 31)
}

// The claims are written in terms of these definitions, which are never compiled.

pub spec fn Checkpoint.is_placed(self) -> Bool { @pc != nowhere }

pub spec fn Checkpoint.is_watching(self, cell: Int) -> Bool {
  (any register in @watched_registers { register == cell })
    or @watched_words.get(cell - register_count) == true
}

// Its two fingerprints are those of this memory and of the saved one.
pub spec fn Checkpoint.tracks(self, memory: [u32]) -> Bool {
  memory.size == @watched_words.size == @saved.memory().size
    and @fingerprint == fingerprint_of(@watched_words, memory, memory.size)
    and @saved_fingerprint == fingerprint_of(@watched_words, @saved.memory(), memory.size)
}

// The two differ at most in the fingerprint that stores update.
pub spec fn Checkpoint.watches_like(self, other: Checkpoint) -> Bool {
  self == Checkpoint { ..other, fingerprint: @fingerprint }
}

// The machine is at the saved instruction, and each watched cell is as it was saved.
pub spec fn Checkpoint.is_back_at(self, state: State) -> Bool {
  state.pc == @pc and state.cells.size == @saved.cells.size and every cell in 0..state.cells.size {
    if @is_watching(cell) { state.cells[cell] == @saved.cells[cell] }
  }
}

// A match may be false, but a true one is never missed.
pub proof fn Checkpoint.never_misses(self, state: State, registers: [u32]) {
  require @tracks(state.memory()), registers.size >= register_count
  require every index in 0..register_count { registers[index] == state.cells[index] }
  claim if @is_back_at(state) { @matches(state.pc, registers) }

  if @is_back_at(state) {
    same_words(@watched_words, state.memory(), @saved.memory(), @watched_words.size)
  }
}
