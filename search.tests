import ./assembly { assemble }
import ./interpreter

test "fingerprints that collide don't make a loop" {
  // A search found these two pairs of words, which have the same fingerprint.
  var state = State.new([22_125, 914_685])
  program = assemble("""
    top:  load r1, [0]
          beq r1, 3899433, done
          set r1, 3899433
          store r1, [0]
          set r1, 2823352
          store r1, [1]
          set r1, 0
          jump top
    done: halt
    """)

  var search = Search.new(state)
  search.note_steps(search.prepare(state))
  _ = search.prepare(state)
  for cell in 16..18 { search.checkpoint.watch(cell, state) }

  code = program.map(interpreter.decode)
  expect interpreter.run(code, edit state, edit search.checkpoint, 99, false)
    == (8, :matched_checkpoint)

  search.note_steps(8)
  expect search.examine(program, state) is none and search.checkpoint.pc == 0
}

test "a window's search ends when its allowance has run out" {
  state = State.new([])
  var search = Search.new(state)
  search.note_steps(search.prepare(state))
  _ = search.prepare(state)
  search.note_steps(1)
  search.allowance = 0
  expect search.examine(assemble("jump 0"), state) is none
  expect not search.checkpoint.matches(0, state.cells)
}
