// A saved state, and a cheap test of whether the machine has come back to it.
//
// The test covers only the cells that are being watched. For memory it compares two fingerprints,
// one of which is updated at each store. The registers are few and change at nearly every step, so
// it's quicker to compare them directly, and only at the saved instruction.

import ./machine { Register, State, register_count }

// This isn't the number of any instruction.
const nowhere = -1

pub type Checkpoint {
  pub readonly saved: State,
  // Where to look for a match, which is the saved state's instruction or else nowhere.
  pub readonly pc: Int = nowhere,
  watched_registers: List<Register> = [],
  watched_words: List<Bool>,
  saved_fingerprint: u64 = 0,
  fingerprint: u64 = 0,
}

// It matches nothing until it's placed.
pub fn Checkpoint.new(state: State) -> Checkpoint {
  Checkpoint { saved: state, watched_words: List.filled(state.cells.size - register_count, false) }
}

// Saves the state, and stops watching every cell. A cell that steered an earlier part of the job
// may be a mere counter in this one.
pub fn Checkpoint.place(edit self, state: State) {
  require state.cells.size == @saved.cells.size

  @saved.cells.copy_from(state.cells)
  @saved.pc = state.pc
  @pc = state.pc
  @watched_registers.clear()
  @watched_words.fill(false)
  @saved_fingerprint = 0
  @fingerprint = 0
}

// Makes it match nothing until it's placed again.
pub fn Checkpoint.lift(edit self) { @pc = nowhere }

// From now on, a match needs this cell to be as it was saved. `state` is the machine's present one.
pub fn Checkpoint.watch(edit self, cell: Size, state: State) {
  if Register.of(cell) is some(register) {
    @watched_registers.push_unique(register)
    return
  }

  address = u32(cell - register_count)
  if replace(edit @watched_words[address], true) { return }
  @saved_fingerprint ^= word_hash(address, @saved.cells[cell])
  @fingerprint ^= word_hash(address, state.cells[cell])
}

pub inline fn Checkpoint.note_store(edit self, address: u32, before: u32, after: u32) {
  if @watched_words[address] {
    @fingerprint ^= word_hash(address, before) ^ word_hash(address, after)
  }
}

// A match is only a suspicion, since fingerprints can collide and most cells aren't watched.
pub inline fn Checkpoint.matches(self, pc: u32, registers: [u32]) -> Bool {
  pc == @pc
    and @fingerprint == @saved_fingerprint
    and @watched_registers.all(register => registers[register] == @saved.cells[register])
}

// A fingerprint is the XOR of this over the watched words. It's SplitMix64's mixing function, which
// is one-to-one, so two states that differ in a single watched word never collide.
inline fn word_hash(address: u32, value: u32) -> u64 {
  var bits = (u64(address) << 32) | u64(value)
  bits = (bits ^ (bits >> 30)) *% 0xbf58_476d_1ce4_e5b9
  bits = (bits ^ (bits >> 27)) *% 0x94d0_49bb_1331_11eb
  bits ^ (bits >> 31)
}
