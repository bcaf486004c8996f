// A saved state, and a cheap test of whether the machine has come back to it.
//
// The test covers only the low bits that are being watched in each cell. For memory it compares two
// fingerprints, one of which is updated at each store. The registers are few and change at nearly
// every step, so it's quicker to compare them directly, and only at the saved instruction.
//
// It also notes which words the job has stored to. Those and the registers are the dirty cells. The
// others are still as they were saved, so they never have to be copied or compared, however large
// the memory is. And it notes which words the job has loaded, so that it can tell whether a
// caller's write cuts across those steps.

part proofs/checkpoint

import ./bits { Bits, low_mask, same_low_bits }
import ./index_set { IndexSet }
import ./loads { Loads }
import ./machine { Register, State, register_count }

// This isn't the number of any instruction.
const nowhere = -1

// The mask is kept ready, since a short loop may be compared with the checkpoint every few steps.
type WatchedRegister { register: Register, bits: Bits, mask: u32 }
  claim @mask == low_mask(@bits)

pub type Checkpoint {
  pub readonly saved: State,
  // Where to look for a match, which is the saved state's instruction or else nowhere.
  pub readonly pc: Int = nowhere,
  // The registers, and then the words that have been stored to since it was saved.
  pub readonly dirty: IndexSet,
  loaded: Loads,
  watched_registers: List<WatchedRegister> = [],
  // How many bits are watched at each address, and the addresses at which any are.
  watched_bits: List<Bits>,
  watched_addresses: List<u32> = [],
  saved_fingerprint: u64 = 0,
  fingerprint: u64 = 0,
}
  claim @watched_bits.size == @saved.memory().size
  claim every address in @watched_addresses { address < @watched_bits.size }
  claim every address, bits in @watched_bits {
    bits == 0 or any listed in @watched_addresses { listed == address }
  }
  claim @dirty.flags.size == @saved.cells.size and begins_with_registers(@dirty)
  claim @loaded.capacity() >= @watched_bits.size

// It matches nothing until it's placed.
pub fn Checkpoint.new(state: State) -> Checkpoint {
  claim result.tracks(state.memory()) and not result.is_placed()
  claim result.words_stored() == 0

  var dirty = IndexSet.new(state.cells.size)
  forget_stores(edit dirty)
  Checkpoint {
    saved: state,
    dirty,
    loaded: Loads.new(state.cells.size - register_count),
    watched_bits: List<Bits>.filled(state.cells.size - register_count, 0),
  }
}

fn forget_stores(edit dirty: IndexSet) {
  require dirty.flags.size >= register_count
  claim dirty.flags.size == old dirty.flags.size and dirty.members.size == register_count
  claim begins_with_registers(dirty)

  dirty.clear()
  for register in 0..register_count { dirty.add(u32(register)) }
}

// Saves the state, and stops watching every cell. A cell that steered an earlier part of the job
// may be a mere counter in this one.
pub fn Checkpoint.place(edit self, state: State) {
  require state.cells.size == @saved.cells.size
  claim if (old self).tracks(state.memory()) { @tracks(state.memory()) and @saved == state }
  claim @pc == state.pc and @words_stored() == 0
  claim copying_work() == copying_cost(old @dirty)
  claim every cell in 0..state.cells.size, bits: Bits { not @is_watching(cell, bits) }
  claim every cell: Int { not @counts_as_used(cell) }

  copy_dirty(@dirty, state, edit @saved)
  @pc = state.pc
  forget_stores(edit @dirty)
  @loaded.clear()
  @watched_registers.clear()
  for address in @watched_addresses { @watched_bits[address] = 0 }
  @watched_addresses.clear()
  @saved_fingerprint = 0
  @fingerprint = 0
  proof none_watched(@watched_bits, @saved.memory(), @watched_bits.size)
}

// Makes the second state like the first, if they only differ in the dirty cells.
pub fn copy_dirty(dirty: IndexSet, from: State, edit to: State) {
  require from.cells.size == to.cells.size == dirty.flags.size
  require dirty.members.size >= register_count
  spec is_ready =
    begins_with_registers(dirty) and match_outside(dirty.flags, from.cells, old to.cells)
  claim to.cells.size == from.cells.size
  claim if is_ready { to == from }
  claim copy_registers.calls.size == 1
  claim copy_word.calls.size == dirty.members.size - register_count

  to.pc = from.pc
  copy_registers(from.cells, edit to.cells)
  for at in register_count..dirty.members.size {
    invariant copy_word.calls.size == at - register_count
    invariant if is_ready {
      match_outside(dirty.flags, from.cells, to.cells)
        and every cell in dirty.members[..at] { to.cells[cell] == from.cells[cell] }
    }

    copy_word(from.cells, edit to.cells, dirty.members[at])
  }
}

// These two are functions so that the claims on work can count their calls.
fn copy_registers(from: [u32], edit to: [u32]) {
  require from.size >= register_count, to.size >= register_count

  to[..register_count].copy_from(from[..register_count])
}

fn copy_word(from: [u32], edit to: [u32], cell: u32) {
  require cell < from.size, cell < to.size

  to[cell] = from[cell]
}

// What that costs, counted in steps of the machine: 1 for each word, and 1 for the registers.
pub fn copying_cost(dirty: IndexSet) -> Int { dirty.members.size - register_count + 1 }

// Makes it match nothing until it's placed again.
pub fn Checkpoint.lift(edit self) { @pc = nowhere }

// From now on, a match needs at least that many of the cell's low bits to be as they were saved.
// `state` is the machine's present one.
pub fn Checkpoint.watch(edit self, cell: Size, bits: Bits, state: State) {
  claim if (old self).tracks(state.memory()) { @tracks(state.memory()) }
  claim @saved == old @saved and @pc == old @pc and @dirty == old @dirty
  claim every other in 0..@saved.cells.size, other_bits: Bits {
    @is_watching(other, other_bits)
      == ((other == cell and 1 <= other_bits <= bits) or (old self).is_watching(other, other_bits))
  }

  if Register.of(cell) is some(register) {
    @watched_registers.retain(watched => watched.register != register or watched.bits > bits)
    @watched_registers.push(WatchedRegister { register, bits, mask: low_mask(bits) })
    return
  }

  address = u32(cell - register_count)
  spec watched = @watched_bits
  proof if @tracks(state.memory()) and address < watched.size {
    one_change(watched, state.memory(), address, bits, state.cells[cell], watched.size)
    one_change(watched, @saved.memory(), address, bits, @saved.cells[cell], watched.size)
  }

  before = @watched_bits[address]
  if bits <= before { return }
  if before == 0 { @watched_addresses.push(address) }
  @watched_bits[address] = bits
  (saved, present) = (@saved.cells[cell], state.cells[cell])
  @saved_fingerprint ^= share(address, saved, before) ^ share(address, saved, bits)
  @fingerprint ^= share(address, present, before) ^ share(address, present, bits)
}

// How many of the cell's low bits it's watching.
pub fn Checkpoint.bits_watched_in(self, cell: Size) -> Bits {
  if cell >= register_count { return @watched_bits[cell - register_count] }

  var most: Bits = 0
  for watched in @watched_registers {
    if watched.register == cell { most = max(most, watched.bits) }
  }

  most
}

pub inline fn Checkpoint.note_store(edit self, address: u32, before: u32, after: u32) {
  claim @watches_like(old self)
  claim @dirty.flags == (old @dirty.flags).with_item_at(register_count + address, true)
  claim (old self).words_stored() <= @words_stored() <= (old self).words_stored() + 1
  claim @adds_use(old self, register_count + address)
  claim every memory: List<u32> {
    if (old self).tracks(memory) and memory.get(address) == before {
      @tracks(memory.with_item_at(address, after))
    }
  } by {
    spec watched = @watched_bits
    one_change(watched, memory, address, watched[address], after, memory.size)
  }

  @dirty.add(register_count + address)
  bits = @watched_bits[address]
  if bits > 0 {
    @fingerprint ^= share(address, before, bits) ^ share(address, after, bits)
  }
}

pub inline fn Checkpoint.note_load(edit self, address: u32) {
  claim if address < @watched_bits.size { @adds_use(old self, register_count + address) }

  @loaded.add(address)
}

// The caller has changed a word. The saved state gets the same value, so the word isn't dirty.
pub fn Checkpoint.note_write(edit self, address: u32, before: u32, after: u32) {
  require address < @watched_bits.size
  claim @is_after_write(old self, register_count + address, after)
  claim every memory: List<u32> {
    if (old self).tracks(memory) and memory.get(address) == before {
      @tracks(memory.with_item_at(address, after))
    }
  } by {
    spec watched = @watched_bits
    one_change(watched, memory, address, watched[address], after, memory.size)
    one_change(watched, (old @saved).memory(), address, watched[address], after, memory.size)
  }

  saved = replace(edit @saved.cells[register_count + address], after)
  bits = @watched_bits[address]
  @saved_fingerprint ^= share(address, saved, bits) ^ share(address, after, bits)
  @fingerprint ^= share(address, before, bits) ^ share(address, after, bits)
}

// Whether the job has loaded or stored that word since the state was saved.
pub fn Checkpoint.has_used(self, address: u32) -> Bool {
  require address < @watched_bits.size
  claim result == @counts_as_used(register_count + address)

  @dirty.flags[register_count + address] or @loaded.has(address)
}

// A match is only a suspicion, since fingerprints can collide and most cells aren't watched.
pub inline fn Checkpoint.matches(self, pc: u32, registers: [u32]) -> Bool {
  require registers.size >= register_count

  pc == @pc and @fingerprint == @saved_fingerprint and @watched_registers.all(watched => {
    (registers[watched.register] ^ @saved.cells[watched.register]) & watched.mask == 0
  })
}

// A fingerprint is the XOR of this over all the words.
inline fn share(address: u32, value: u32, bits: Bits) -> u64 {
  if bits == 0 { 0 } else { word_hash(address, value & low_mask(bits)) }
}

// This is SplitMix64's mixing function, which is one-to-one, so two states that differ in a single
// watched word never collide.
inline fn word_hash(address: u32, value: u32) -> u64 {
  var bits = (u64(address) << 32) | u64(value)
  bits = (bits ^ (bits >> 30)) *% 0xbf58_476d_1ce4_e5b9
  bits = (bits ^ (bits >> 27)) *% 0x94d0_49bb_1331_11eb
  bits ^ (bits >> 31)
}

// The claims are written in terms of these definitions, which are never compiled.

pub spec fn Checkpoint.is_placed(self) -> Bool { @pc != nowhere }

// It's watching at least that many of the cell's low bits.
pub spec fn Checkpoint.is_watching(self, cell: Int, bits: Bits) -> Bool {
  (any watched in @watched_registers { watched.register == cell and 1 <= bits <= watched.bits })
    or (@watched_bits.get(cell - register_count) is some(watched) and 1 <= bits <= watched)
}

// The cell is a word that it has noted a load or a store of.
pub spec fn Checkpoint.counts_as_used(self, cell: Int) -> Bool {
  register_count <= cell < @saved.cells.size
    and (@dirty.flags[cell] or @loaded.has(u32(cell - register_count)))
}

pub spec fn Checkpoint.adds_use(self, earlier: Checkpoint, used: Int) -> Bool {
  every cell: Int {
    @counts_as_used(cell) == (cell == used or earlier.counts_as_used(cell))
  }
}

pub spec fn Checkpoint.words_stored(self) -> Int { @dirty.members.size - register_count }

// The copying that a call has done, counted as `copying_cost` counts it.
pub spec fn copying_work() -> Int { copy_registers.calls.size + copy_word.calls.size }

pub spec fn begins_with_registers(dirty: IndexSet) -> Bool {
  dirty.members.size >= register_count
    and every register in 0..register_count { dirty.members[register] == register }
}

// The two lists are the same, apart from the items that are flagged.
pub spec fn match_outside(flags: [Bool], a: [u32], b: [u32]) -> Bool {
  a.size == b.size == flags.size and every at, flag in flags { flag or a[at] == b[at] }
}

// Its two fingerprints are those of this memory and of the saved one, which only differ in words
// that it knows were stored to.
pub spec fn Checkpoint.tracks(self, memory: [u32]) -> Bool {
  memory.size == @watched_bits.size == @saved.memory().size
    and @fingerprint == fingerprint_of(@watched_bits, memory, memory.size)
    and @saved_fingerprint == fingerprint_of(@watched_bits, @saved.memory(), memory.size)
    and every address, word in memory {
      @dirty.flags[register_count + address] or word == @saved.cells[register_count + address]
    }
}

// The two differ at most in what loads and stores update.
pub spec fn Checkpoint.watches_like(self, other: Checkpoint) -> Bool {
  @saved == other.saved
    and @pc == other.pc
    and @watched_registers == other.watched_registers
    and @watched_bits == other.watched_bits
    and @saved_fingerprint == other.saved_fingerprint
}

// It's like the earlier one, but may watch more bits.
pub spec fn Checkpoint.only_watches_more(self, before: Checkpoint) -> Bool {
  @saved == before.saved
    and @pc == before.pc
    and @dirty == before.dirty
    and identical(@loaded, before.loaded)
    and every cell in 0..@saved.cells.size, bits: Bits {
      if before.is_watching(cell, bits) { @is_watching(cell, bits) }
    }
}

// It's like the earlier one, but for that cell of its saved state, and its fingerprints.
pub spec fn Checkpoint.is_after_write(self, before: Checkpoint, cell: Int, value: u32) -> Bool {
  0 <= cell < before.saved.cells.size and identical(self, Checkpoint {
    ..before,
    saved: before.saved.with_cell(cell, value),
    saved_fingerprint: @saved_fingerprint,
    fingerprint: @fingerprint,
  })
}

// The machine is at the saved instruction, and each watched bit is as it was saved.
pub spec fn Checkpoint.is_back_at(self, state: State) -> Bool {
  state.pc == @pc and state.cells.size == @saved.cells.size and every cell in 0..state.cells.size {
    every bits: Bits {
      if @is_watching(cell, bits) { same_low_bits(state.cells[cell], @saved.cells[cell], bits) }
    }
  }
}

// A match may be false, but a true one is never missed.
pub proof fn Checkpoint.never_misses(self, state: State, registers: [u32]) {
  require @tracks(state.memory()), registers.size >= register_count
  require every index in 0..register_count { registers[index] == state.cells[index] }
  claim if @is_back_at(state) { @matches(state.pc, registers) }

  if @is_back_at(state) {
    same_words(@watched_bits, state.memory(), @saved.memory(), @watched_bits.size)
    prove every watched in @watched_registers {
      (registers[watched.register] ^ @saved.cells[watched.register]) & watched.mask == 0
    } by {
      bits.low_bits_are_masked(
        registers[watched.register],
        @saved.cells[watched.register],
        watched.bits,
      )
    }
  }
}
