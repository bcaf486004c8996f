// With two registers, two words and four values, a state often comes back to the saved one.
type Cell = Int where 14 <= it < 18
type Value = u32 where it < 4
type Watched = Bits where 1 <= it <= 2
type Event = assign(Cell, Value) | watch(Cell, Watched) | place | lift

test "a checkpoint matches exactly when each watched bit is as it was saved" (events: List<Event>) {
  var state = State.new([0, 0]), checkpoint = Checkpoint.new(state)
  var saved: List<u32>? = none, watched = List<(Cell, Watched)>()
  for event in [Event.place] + events {
    match event {
      :assign(cell, value) => {
        if cell >= 16 {
          checkpoint.note_store(u32(cell - 16), state.cells[cell], value)
        }

        state.cells[cell] = value
      }
      :watch(cell, bits) => {
        checkpoint.watch(cell, bits, state)
        watched.push((cell, bits))
      }
      :place => {
        checkpoint.place(state)
        saved = state.cells
        watched.clear()
      }
      :lift => {
        checkpoint.lift()
        saved = none
      }
    }

    is_same = saved is some(cells)
      and watched.all(
        ((cell, bits)) => cells[cell] % (1 << bits) == state.cells[cell] % (1 << bits)
      )
    expect checkpoint.matches(0, state.cells[..16]) == is_same
    expect not checkpoint.matches(1, state.cells[..16])
    if saved is some(cells) { expect checkpoint.saved.cells == cells }
  }
}

test "a change matters only if it's to one of the low bits that are watched" {
  cell = each(3, 16)
  bits = u8(each(1..=32))
  var state = State.new([0]), checkpoint = Checkpoint.new(state)
  checkpoint.place(state)
  checkpoint.watch(cell, bits, state)
  for bit in 0..32 {
    value = u32(1) << bit
    if cell == 16 { checkpoint.note_store(0, state.cells[cell], value) }
    state.cells[cell] = value
    expect checkpoint.matches(0, state.cells[..16]) == (bit >= bits)
  }
}

test "swapping two watched words changes the fingerprint, however far apart they are" {
  far = each<u32>(1, 1 << 8, 1 << 16)
  state = State.new(List.filled_by(Int(far) + 1, address => if address == 0 { u32(1) } else { 2 }))
  var checkpoint = Checkpoint.new(state)
  checkpoint.place(state)
  for cell in [16, 16 + Int(far)] { checkpoint.watch(cell, 32, state) }
  checkpoint.note_store(0, 1, 2)
  checkpoint.note_store(far, 2, 1)
  expect not checkpoint.matches(0, state.cells[..16])
}

test "a checkpoint knows which words were stored to, until it's placed again" {
  state = State.new([0, 0, 0, 0])
  var checkpoint = Checkpoint.new(state)
  for address in [u32(3), 1, 3] { checkpoint.note_store(address, 0, 0) }
  expect checkpoint.dirty.members[16..] == [19, 17] and copying_cost(checkpoint.dirty) == 3
  checkpoint.place(state)
  expect checkpoint.dirty.members[16..] == [] and copying_cost(checkpoint.dirty) == 1
}

test "a checkpoint knows which words were loaded or stored, until it's placed again" {
  state = State.new([0, 0, 0, 0])
  addresses = [u32(0), 1, 2, 3]
  var checkpoint = Checkpoint.new(state)
  checkpoint.note_load(1)
  checkpoint.note_store(3, 0, 0)
  checkpoint.lift()
  expect addresses.filter(address => checkpoint.has_used(address)) == [1, 3]
  expect copying_cost(checkpoint.dirty) == 2
  checkpoint.place(state)
  expect not addresses.any(address => checkpoint.has_used(address))
}
