// Why all that's been learned of a lap still holds after a write to a word that it doesn't use.
//
// Whether a bit controls the job may depend on such a word, which a later lap might use. But a
// replay only blames bits for what it saw, and it would have seen the same in each twin.

part of confirm

// The origins are right for each machine that such writes could make of this one.
spec fn origins_suit_twins(
  program: [Instruction],
  start: State,
  period: Int,
  first_marks: [Mark],
) -> Bool {
  opaque

  every twin: State {
    if is_twin(program, start, twin, period) {
      origins_are_right(program, twin, twin.after(program, period), first_marks, 0)
    }
  }
}

proof fn step_marks_alike(program: [Instruction], a: State, b: State, marks: [Mark]) {
  require a.pc == b.pc, a.cells.size == b.cells.size
  require every register in 0..register_count { a.cells[register] == b.cells[register] }
  claim is_steady_step(program, a, marks) == is_steady_step(program, b, marks)
  claim next_marks(program, a, marks) == next_marks(program, b, marks)
}

proof fn twins_replay_alike(
  program: [Instruction],
  start: State,
  twin: State,
  period: Int,
  first_marks: [Mark],
  steps: Int,
) {
  require is_twin(program, start, twin, period), 0 <= steps <= period
  require is_unsteered(program, start, first_marks, steps)
  claim is_unsteered(program, twin, first_marks, steps)
  claim every step in 0..=steps {
    twin.after(program, step).pc == start.after(program, step).pc
      and marks_after(program, twin, first_marks, step)
        == marks_after(program, start, first_marks, step)
  }

  twins.twins_run_alike(program, start, twin, period, steps)
  if steps > 0 {
    twins_replay_alike(program, start, twin, period, first_marks, steps - 1)
    marks = marks_after(program, start, first_marks, steps - 1)
    step_marks_alike(
      program,
      start.after(program, steps - 1),
      twin.after(program, steps - 1),
      marks,
    )
  }
}

proof fn changes_suit_twins(
  program: [Instruction],
  start: State,
  period: Int,
  first_marks: [Mark],
) {
  spec end = start.after(program, period)

  require first_marks.size == start.cells.size
  require every cell, mark in first_marks {
    mark == steady or mark == Mark.of_change(u32(cell), start.cells[cell], end.cells[cell])
  }

  claim origins_suit_twins(program, start, period, first_marks)

  prove every twin: State {
    if is_twin(program, start, twin, period) {
      origins_are_right(program, twin, twin.after(program, period), first_marks, 0)
    }
  } by {
    twins.twins_run_alike(program, start, twin, period, period)
  }
}

proof fn widened_origins_suit_twins(
  program: [Instruction],
  start: State,
  first_marks: [Mark],
  wider: [Mark],
  period: Int,
) {
  require agree(start, start.after(program, period), first_marks)
  require origins_suit_twins(program, start, period, first_marks)
  require period >= 1, is_unsteered(program, start, first_marks, period)
  require is_widened(wider, first_marks, marks_after(program, start, first_marks, period))
  claim origins_suit_twins(program, start, period, wider)

  prove every twin: State {
    if is_twin(program, start, twin, period) {
      origins_are_right(program, twin, twin.after(program, period), wider, 0)
    }
  } by {
    twins.twins_run_alike(program, start, twin, period, period)
    twins_replay_alike(program, start, twin, period, first_marks, period)
    widened_origins_are_right(program, twin, first_marks, wider, period)
  }
}

proof fn steering_origin_controls_twins(
  program: [Instruction],
  start: State,
  period: Int,
  first_marks: [Mark],
  steps: Int,
  mark: Mark,
) {
  spec end = start.after(program, period)

  require agree(start, end, first_marks), origins_suit_twins(program, start, period, first_marks)
  require steps <= period, is_first_steered(program, start, first_marks, steps, mark)

  claim refutes(program, start, period, mark)

  steering_origin_controls(program, start, end, first_marks, steps, mark)
  bits = agreement(start.cells[mark.origin], end.cells[mark.origin]) + mark.span
  prove every twin: State {
    if is_twin(program, start, twin, period) { controls(program, twin, mark.origin, bits) }
  } by {
    twins.twins_run_alike(program, start, twin, period, period)
    twins_replay_alike(program, start, twin, period, first_marks, steps)
    steering_origin_controls(program, twin, twin.after(program, period), first_marks, steps, mark)
  }
}

// The mark's origin changed in the lap, and as many bits as its span control each twin.
spec fn refutes(program: [Instruction], start: State, period: Int, mark: Mark) -> Bool {
  end = start.after(program, period)
  if not has_changed(start, end, mark.origin) { return false }
  bits = agreement(start.cells[mark.origin], end.cells[mark.origin]) + mark.span
  controls_twins(program, start, period, mark.origin, bits)
}

// Two machines that never part ways still don't, whatever each has in a word that they never use.
proof fn stay_in_step(program: [Instruction], a: State, b: State, cell: Int, in_a: u32, in_b: u32) {
  require register_count <= cell < a.cells.size, a.cells.size == b.cells.size
  require forever_in_step(program, a, b), not a.ever_uses(program, cell)
  claim forever_in_step(program, a.with_cell(cell, in_a), b.with_cell(cell, in_b))

  twins.future_survives(program, a, cell, in_a)
  twins.future_survives(program, b, cell, in_b)
}

pub proof fn Lap.survives(self, program: [Instruction], state: State, cell: Int, value: u32) {
  require register_count <= cell < state.cells.size, not state.ever_uses(program, cell)
  require @is_true_of(program, state)

  spec changed = state.with_cell(cell, value)
  claim @is_true_of(program, changed)

  twins.future_survives(program, state, cell, value)
  end = state.after(program, Steps { count: @period }.count)
  stay_in_step(program, state, end, cell, value, value)
  prove forever_in_step(program, changed, changed.after(program, @period))
  prove every other: State {
    if differs_only_in(@set_aside, changed, other) { forever_in_step(program, changed, other) }
  } by {
    undone = other.with_cell(cell, state.cells[cell])
    stay_in_step(program, state, undone, cell, value, other.cells[cell])
  }

  prove every laps: Steps {
    differs_only_in(@set_aside, changed, changed.after(program, laps.count * @period))
  } by {
    steps = Steps { count: laps.count * @period }
    prove changed.after(program, steps.count)
      == state.after(program, steps.count).with_cell(cell, value)
  }

  prove every first_marks in @set_aside, steps: Steps {
    counted_within(program, changed, first_marks.cell, steps.count) <= first_marks.kept
  } by {
    control.steer_alike(program, state, changed, first_marks.cell, steps.count)
  }

  prove every step in 0..@period {
    changed.after(program, Steps { count: step }.count).pc == state.after(program, step).pc
  }
}

proof fn beginning_survives(
  program: [Instruction],
  start: State,
  period: Int,
  dirty: IndexSet,
  first_marks: [Mark],
  in_part: Lap?,
  cell: Int,
  value: u32,
) {
  require register_count <= cell < start.cells.size, not start.uses_within(program, period, cell)
  require period >= 1, can_begin_replay(program, start, period, dirty, first_marks, in_part)

  spec changed = start.with_cell(cell, value)
  claim can_begin_replay(program, changed, period, dirty, first_marks, in_part)

  twins.steps_survive(program, start, cell, value, period)
  prove changed.after(program, period) == start.after(program, period).with_cell(cell, value)
  if in_part is some(lap) {
    twins.laps_use_alike(program, start, period, cell)
    twins.future_survives(program, start, cell, value)
    control.repeat_alike(program, start, changed, period)
    lap.survives(program, start.after(program, period), cell, value)
  }
}

pub proof fn Confirmer.survives(
  self,
  before: Confirmer,
  program: [Instruction],
  start: State,
  period: Int,
  dirty: IndexSet,
  cell: Int,
  value: u32,
) {
  require register_count <= cell < start.cells.size, not start.uses_within(program, period, cell)
  require before.is_confirming(program, start, period, dirty)
  require @is_after_write(before, cell, value)

  spec changed = start.with_cell(cell, value)
  claim @is_confirming(program, changed, period, dirty)

  first = if @progress.steps == 0 { @marks } else { @progress.first_marks }
  beginning_survives(program, start, period, dirty, first, @in_part, cell, value)
  if @progress.steps > 0 {
    twins.steps_survive(program, start, cell, value, period)
    twins_replay_alike(program, start, changed, period, first, @progress.steps)
  }
}
