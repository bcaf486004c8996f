import ./assembly { assemble }
import ./interpreter

fn Search.examine_match(edit self, program: [Instruction], state: State) -> Lap? {
  @note_match(state)
  loop {
    (_, lap) = @examine(program, state, 1)
    if not @is_examining() { return lap }
  }
}

test "fingerprints that collide don't make a loop" {
  // A search found these two pairs of words, which have the same fingerprint.
  var state = State.new([22_125, 914_685])
  program = assemble("""
    top:  load r1, [0]
          beq r1, 3899433, done
          set r1, 3899433
          store r1, [0]
          set r1, 2823352
          store r1, [1]
          set r1, 0
          jump top
    done: halt
    """)

  var search = Search.new(state)
  search.note_steps(search.prepare(state))
  _ = search.prepare(state)
  for cell in 16..18 { search.checkpoint.watch(cell, 32, state) }

  code = program.map(interpreter.decode)
  expect interpreter.run(code, edit state, edit search.checkpoint, 99, false, proof_only(program))
    == (8, :matched_checkpoint)

  search.note_steps(8)
  expect search.examine_match(program, state) is none and search.checkpoint.pc == 0
}

test "a window's search ends when its allowance has run out" {
  var state = State.new([])
  var search = Search.new(state)
  search.note_steps(search.prepare(state))
  _ = search.prepare(state)
  search.note_steps(1)
  search.allowance = 0
  expect search.examine_match(assemble("jump 0"), state) is none
  expect not search.checkpoint.matches(0, state.cells)
}

// Runs out that many windows, and returns each one's length and the allowance that it began with.
fn next_windows(edit search: Search, state: State, count: Size) -> List<(Int, Int)> {
  List.filled_by(count, _ => {
    steps = search.prepare(state)
    search.note_steps(steps)
    (steps, search.allowance)
  })
}

test "the first window is one step, and then they double" {
  state = State.new(List.filled(1584, u32(0)))
  var search = Search.new(state)
  expect next_windows(edit search, state, 4) == [(1, 0), (2, 8), (4, 16), (8, 32)]
}

test "a restarted search takes a step, as a new one does, before it places the checkpoint" {
  state = State.new(List.filled(1584, u32(0)))
  var search = Search.new(state)
  _ = next_windows(edit search, state, each(0..4))
  if each(true, false) { search.restart() } else { search.note_input(true) }

  expect search.prepare(state) == 1 and not search.checkpoint.matches(0, state.cells)
  search.note_steps(1)
  expect search.prepare(state) == 2 and search.checkpoint.matches(0, state.cells)
}

test "a byte that isn't the last lifts the checkpoint, and leaves the window as it is" {
  state = State.new([])
  var search = Search.new(state)
  _ = next_windows(edit search, state, 3)
  expect search.prepare(state) == 8
  search.note_input(false)
  expect search.prepare(state) == 8 and not search.checkpoint.matches(0, state.cells)
}

test "refuted matches use up a window's allowance" {
  program = assemble("add r1, r1, 1\nbne r1, 0, 0")
  var state = State.new([]), search = Search.new(state)
  _ = next_windows(edit search, state, 1)
  expect search.prepare(state) == 2
  for _ in 0..2 { state.step(program, machine.no_input) }
  search.note_steps(2)

  // The allowance is 8, and each replay costs one for copying and one for its step.
  for _ in 0..4 {
    expect search.examine_match(program, state) is none and search.checkpoint.pc == 0
  }

  expect search.examine_match(program, state) is none and search.checkpoint.pc != 0
}

test "a write to a word that was used moves the checkpoint up, and keeps the allowance" {
  var state = State.new([0]), search = Search.new(state)
  _ = next_windows(edit search, state, 3)
  expect search.prepare(state) == 8
  search.checkpoint.note_load(0)
  search.note_steps(3)
  search.note_write(0, 0, 1)
  (state.pc, state.cells[16]) = (3, 1)
  expect next_windows(edit search, state, 1) == [(8, 32)] and search.checkpoint.saved == state
  expect next_windows(edit search, state, 2) == [(22, 88), (44, 176)]
}
