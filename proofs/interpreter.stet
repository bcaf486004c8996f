// How the interpreter's variables stand for the plain machine.

part of interpreter

// They hold that state, and the extra register is zero.
spec fn holds(state: State, pc: Int, registers: [u32], memory: [u32]) -> Bool {
  state.pc == pc
    and registers.size == register_count + 1
    and registers[zero] == 0
    and state.cells.size == register_count + memory.size
    and (every index in 0..register_count { registers[index] == state.cells[index] })
    and every address in 0..memory.size { memory[address] == state.cells[register_count + address] }
}

proof fn runs_add_up(
  program: [Instruction],
  state: State,
  first: Int,
  second: Int,
  has_input: Bool,
) {
  require first >= 0, second >= 0
  require takes_common_steps(program, state, first, has_input)
  require takes_common_steps(program, state.after(program, first), second, has_input)
  claim takes_common_steps(program, state, first + second, has_input)
  claim state.after(program, first).after(program, second) == state.after(program, first + second)

  machine.steps_add_up(program, state, first, second)
}

// A straight run can only be back at the checkpoint where it ends.
proof fn run_passes_by(
  checkpoint: Checkpoint,
  program: [Instruction],
  start: State,
  done: Int,
  steps: Int,
) {
  require done >= 0, steps >= 1, passes_by(checkpoint, program, start, done)
  require every step in 1..steps {
    start.after(program, done).after(program, step).pc != checkpoint.pc
  }

  claim passes_by(checkpoint, program, start, done + steps - 1)

  prove every step in done + 1..done + steps { start.after(program, step).pc != checkpoint.pc } by {
    machine.steps_add_up(program, start, done, step - done)
  }
}
