// Twins are two machines that only differ in words which they don't use. These lemmas say why that
// makes no difference to them, so that a caller may write to such a word. They're only for claims.

import ./control { controls, counted_within, has_period, repeats_after, same_control }
import ./machine { Instruction, State, Steps, forever_in_step, register_count }

// The second machine only differs in words that the first doesn't use within that many steps. So
// it's what the first might be made into by writes that leave those steps as they were.
pub spec fn is_twin(program: [Instruction], a: State, b: State, steps: Int) -> Bool {
  a.pc == b.pc and a.cells.size == b.cells.size and every cell in 0..a.cells.size {
    a.cells[cell] == b.cells[cell]
      or (cell >= register_count and not a.uses_within(program, steps, cell))
  }
}

// The bits control the machine, whatever is written to the words that those steps don't use.
pub spec fn controls_twins(
  program: [Instruction],
  state: State,
  steps: Int,
  cell: Int,
  bits: Int,
) -> Bool {
  controls(program, state, cell, bits) and every twin: State {
    if is_twin(program, state, twin, steps) { controls(program, twin, cell, bits) }
  }
}

pub proof fn twins_run_alike(program: [Instruction], a: State, b: State, steps: Int, done: Int) {
  require is_twin(program, a, b, steps), done <= steps

  spec later_a = a.after(program, done)
  spec later_b = b.after(program, done)
  claim later_a.pc == later_b.pc and every cell in 0..a.cells.size {
    if a.cells[cell] == b.cells[cell] {
      later_a.cells[cell] == later_b.cells[cell]
    } else {
      later_a.cells[cell] == a.cells[cell] and later_b.cells[cell] == b.cells[cell]
    }
  }

  if done > 0 { twins_run_alike(program, a, b, steps, done - 1) }
}

proof fn write_commutes(program: [Instruction], state: State, cell: Int, value: u32, steps: Int) {
  require register_count <= cell < state.cells.size, not state.uses_within(program, steps, cell)
  claim state.with_cell(cell, value).after(program, steps)
    == state.after(program, steps).with_cell(cell, value)

  if steps > 0 { write_commutes(program, state, cell, value, steps - 1) }
}

// It makes no difference whether a word is written before some steps that don't use it, or after.
pub proof fn steps_survive(
  program: [Instruction],
  state: State,
  cell: Int,
  value: u32,
  steps: Int,
) {
  require register_count <= cell < state.cells.size, not state.uses_within(program, steps, cell)

  spec changed = state.with_cell(cell, value)
  claim every step in 0..=steps {
    changed.after(program, step) == state.after(program, step).with_cell(cell, value)
  }

  claim if state.keeps_running(program, steps) { changed.keeps_running(program, steps) }
  claim every flags: List<Bool> {
    if state.stores_within(program, steps, flags) { changed.stores_within(program, steps, flags) }
  }

  claim every other: Int {
    changed.uses_within(program, steps, other) == state.uses_within(program, steps, other)
  }

  claim is_twin(program, state, changed, steps)
  claim every twin: State {
    if is_twin(program, changed, twin, steps) { is_twin(program, state, twin, steps) }
  }

  prove every step in 0..=steps {
    changed.after(program, step) == state.after(program, step).with_cell(cell, value)
  } by {
    write_commutes(program, state, cell, value, step)
  }
}

proof fn never_counts(program: [Instruction], state: State, cell: Int, done: Int, steps: Int) {
  require cell >= register_count, done >= 0, not state.ever_uses(program, cell)
  claim counted_within(program, state.after(program, done), cell, steps) == 0
  decreases max(steps, 0)

  if steps > 0 { never_counts(program, state, cell, done + 1, steps - 1) }
}

// So too for all of a machine's future, if it never uses the word.
pub proof fn future_survives(program: [Instruction], state: State, cell: Int, value: u32) {
  require register_count <= cell < state.cells.size, not state.ever_uses(program, cell)

  spec changed = state.with_cell(cell, value)
  claim every steps: Steps {
    changed.after(program, steps.count) == state.after(program, steps.count).with_cell(cell, value)
  } by {
    write_commutes(program, state, cell, value, steps.count)
  }

  claim same_control(program, state, changed) by {
    prove every steps: Steps { counted_within(program, state, cell, steps.count) == 0 } by {
      never_counts(program, state, cell, 0, steps.count)
    }
  }
}

proof fn use_is_in_first_lap(program: [Instruction], start: State, period: Int, steps: Int) {
  require period >= 1, repeats_after(program, start, period)
  claim if start.after(program, steps).used_cell(program) is some(cell) {
    start.uses_within(program, period, cell)
  }

  decreases max(steps, 0)

  if steps >= period {
    use_is_in_first_lap(program, start, period, steps - period)
    machine.steps_add_up(program, start, period, steps - period)
    control.use_alike(program, start, start.after(program, period), steps - period)
  } else {
    prove start.after(program, steps) == start.after(program, max(steps, 0))
  }
}

// A machine that's in a loop goes on using just the words that it used in one lap.
pub proof fn laps_use_alike(program: [Instruction], start: State, period: Int, cell: Int) {
  require period >= 1, repeats_after(program, start, period)

  spec end = start.after(program, period)
  claim start.ever_uses(program, cell) == start.uses_within(program, period, cell)
  claim end.ever_uses(program, cell) == start.ever_uses(program, cell)

  prove every steps: Steps {
    used = start.after(program, steps.count).used_cell(program)
    end.after(program, steps.count).used_cell(program) == used
      and if used == cell { start.uses_within(program, period, cell) }
  } by {
    use_is_in_first_lap(program, start, period, steps.count)
    control.use_alike(program, start, end, steps.count)
  }
}
