// Why a lap is still true after a write to a word that it doesn't use.

part of lap

// Two machines that never part ways still don't, whatever each has in a word that they never use.
proof fn stay_in_step(program: [Instruction], a: State, b: State, cell: Int, in_a: u32, in_b: u32) {
  require register_count <= cell < a.cells.size, a.cells.size == b.cells.size
  require forever_in_step(program, a, b), not a.ever_uses(program, cell)
  claim forever_in_step(program, a.with_cell(cell, in_a), b.with_cell(cell, in_b))

  twins.future_survives(program, a, cell, in_a)
  twins.future_survives(program, b, cell, in_b)
}

pub proof fn Lap.survives(self, program: [Instruction], state: State, cell: Int, value: u32) {
  require register_count <= cell < state.cells.size, not state.ever_uses(program, cell)
  require @is_true_of(program, state)

  spec changed = state.with_cell(cell, value)
  claim @is_true_of(program, changed)

  twins.future_survives(program, state, cell, value)
  end = state.after(program, Steps { count: @period }.count)
  stay_in_step(program, state, end, cell, value, value)
  prove forever_in_step(program, changed, changed.after(program, @period))
  prove every other: State {
    if differs_only_in(@set_aside, changed, other) { forever_in_step(program, changed, other) }
  } by {
    undone = other.with_cell(cell, state.cells[cell])
    stay_in_step(program, state, undone, cell, value, other.cells[cell])
  }

  prove every laps: Steps {
    differs_only_in(@set_aside, changed, changed.after(program, laps.count * @period))
  } by {
    steps = Steps { count: laps.count * @period }
    prove changed.after(program, steps.count)
      == state.after(program, steps.count).with_cell(cell, value)
  }

  prove every first_marks in @set_aside, steps: Steps {
    counted_within(program, changed, first_marks.cell, steps.count) <= first_marks.kept
  } by {
    control.steer_alike(program, state, changed, first_marks.cell, steps.count)
  }

  prove every step in 0..@period {
    changed.after(program, Steps { count: step }.count).pc == state.after(program, step).pc
  }
}
