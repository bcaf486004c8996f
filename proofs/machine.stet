// How the plain machine's runs fit together.

part of machine

pub proof fn steps_add_up(program: [Instruction], state: State, first: Int, second: Int) {
  require first >= 0, second >= 0
  claim state.after(program, first).after(program, second) == state.after(program, first + second)

  if second > 0 { steps_add_up(program, state, first, second - 1) }
}

pub proof fn stores_add_up(
  program: [Instruction],
  state: State,
  first: Int,
  second: Int,
  some_flags: [Bool],
  flags: [Bool],
) {
  require first >= 0, second >= 0, state.stores_within(program, first, some_flags)
  require state.after(program, first).stores_within(program, second, flags)
  require some_flags.size == flags.size, every cell, flag in some_flags { not flag or flags[cell] }
  claim state.stores_within(program, first + second, flags)

  prove every step in first..first + second {
    if state.after(program, step).stored_cell(program) is some(cell) { flags.get(cell) == true }
  } by {
    steps_add_up(program, state, first, step - first)
  }
}

pub proof fn uses_add_up(program: [Instruction], state: State, first: Int, second: Int) {
  require first >= 0, second >= 0

  spec middle = state.after(program, first)
  claim every cell: Int {
    state.uses_within(program, first + second, cell)
      == (state.uses_within(program, first, cell) or middle.uses_within(program, second, cell))
  }

  prove every step in 0..second {
    state.after(program, first + step) == middle.after(program, step)
  }
}

proof fn machine_steps_add_up(start: Machine, first: Int, second: Int) {
  require first >= 0, second >= 0
  claim start.after(first).after(second) == start.after(first + second)

  if second > 0 { machine_steps_add_up(start, first, second - 1) }
}

pub proof fn runs_join(start: Machine, middle: Machine, end: Machine, first: Int, second: Int) {
  require start.runs_to(middle, first), middle.runs_to(end, second)
  claim start.runs_to(end, first + second)

  machine_steps_add_up(start, first, second)
  prove every step in first..first + second { start.after(step).stop() is none } by {
    machine_steps_add_up(start, first, step - first)
  }
}

// Until it uses up a byte, a machine goes the way that it would with no input.
pub proof fn inbox_is_ignored(start: Machine, steps: Int) {
  require start.inbox.size == 0 or every step in 0..steps {
    not start.state.after(start.program, step).is_reading(start.program)
  }

  claim start.after(steps) == Machine { ..start, state: start.state.after(start.program, steps) }

  if steps > 0 { inbox_is_ignored(start, steps - 1) }
}

pub proof fn stays_stopped(start: Machine, first: Int, last: Int) {
  require 0 <= first <= last, start.after(first).stop() is not none
  claim start.after(last) == start.after(first)
  decreases last - first

  if last > first { stays_stopped(start, first, last - 1) }
}

pub proof fn finishes_alike(start: Machine, end: Machine, steps: Int) {
  require start.runs_to(end, steps), not end.finishes()
  claim not start.finishes()

  prove every total: Steps { start.after(total.count).stop() is none } by {
    rest = Steps { count: max(total.count - steps, 0) }
    prove end.after(rest.count).stop() is none
    machine_steps_add_up(start, steps, rest.count)
  }
}
