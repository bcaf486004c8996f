// With two registers, two words and three values, a state often comes back to the saved one.
type Cell = Int where 14 <= it < 18
type Value = u32 where it < 3
type Event = write(Cell, Value) | watch(Cell) | place | lift

test "it matches exactly when each watched cell is as it was saved" (events: List<Event>) {
  var state = State.new([0, 0]), checkpoint = Checkpoint.new(state)
  var saved: List<u32>? = none, watched = List<Cell>()
  for event in [Event.place] + events {
    match event {
      :write(cell, value) => {
        if cell >= 16 {
          checkpoint.note_store(u32(cell - 16), state.cells[cell], value)
        }

        state.cells[cell] = value
      }
      :watch(cell) => {
        checkpoint.watch(cell, state)
        watched.push(cell)
      }
      :place => {
        checkpoint.place(state)
        saved = state.cells
        watched.clear()
      }
      :lift => {
        checkpoint.lift()
        saved = none
      }
    }

    is_same = saved is some(cells) and watched.all(cell => cells[cell] == state.cells[cell])
    expect checkpoint.matches(0, state.cells[..16]) == is_same
    expect not checkpoint.matches(1, state.cells[..16])
    if saved is some(cells) { expect checkpoint.saved.cells == cells }
  }
}

test "swapping two watched words changes the fingerprint, however far apart they are" {
  far = each<u32>(1, 1 << 8, 1 << 16)
  state = State.new(List.filled_by(Int(far) + 1, address => if address == 0 { u32(1) } else { 2 }))
  var checkpoint = Checkpoint.new(state)
  checkpoint.place(state)
  for cell in [16, 16 + Int(far)] { checkpoint.watch(cell, state) }
  checkpoint.note_store(0, 1, 2)
  checkpoint.note_store(far, 2, 1)
  expect not checkpoint.matches(0, state.cells[..16])
}

test "it knows which words were stored to, until it's placed again" {
  state = State.new([0, 0, 0, 0])
  var checkpoint = Checkpoint.new(state)
  for address in [u32(3), 1, 3] { checkpoint.note_store(address, 0, 0) }
  expect checkpoint.written.members[16..] == [19, 17] and copying_cost(checkpoint.written) == 3
  checkpoint.place(state)
  expect checkpoint.written.members[16..] == [] and copying_cost(checkpoint.written) == 1
}
