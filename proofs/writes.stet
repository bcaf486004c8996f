// Why all that's been learned of a lap still holds after a write to a word that it doesn't use.
//
// Whether a bit controls the job may depend on such a word, which a later lap might use. But a
// replay only blames bits for what it saw, and it would have seen the same in each twin.

part of replay

// The origins are right for each machine that such writes could make of this one.
pub spec fn origins_suit_twins(
  program: [Instruction],
  start: State,
  period: Int,
  first_marks: [Mark],
) -> Bool {
  opaque

  every twin: State {
    if is_twin(program, start, twin, period) {
      origins_are_right(program, twin, twin.after(program, period), first_marks, 0)
    }
  }
}

pub proof fn step_marks_alike(program: [Instruction], a: State, b: State, marks: [Mark]) {
  require a.pc == b.pc, a.cells.size == b.cells.size
  require every register in 0..register_count { a.cells[register] == b.cells[register] }
  claim is_steady_step(program, a, marks) == is_steady_step(program, b, marks)
  claim next_marks(program, a, marks) == next_marks(program, b, marks)
}

pub proof fn twins_replay_alike(
  program: [Instruction],
  start: State,
  twin: State,
  period: Int,
  first_marks: [Mark],
  steps: Int,
) {
  require is_twin(program, start, twin, period), 0 <= steps <= period
  require is_unsteered(program, start, first_marks, steps)
  claim is_unsteered(program, twin, first_marks, steps)
  claim every step in 0..=steps {
    twin.after(program, step).pc == start.after(program, step).pc
      and marks_after(program, twin, first_marks, step)
        == marks_after(program, start, first_marks, step)
  }

  twins.twins_run_alike(program, start, twin, period, steps)
  if steps > 0 {
    twins_replay_alike(program, start, twin, period, first_marks, steps - 1)
    marks = marks_after(program, start, first_marks, steps - 1)
    step_marks_alike(
      program,
      start.after(program, steps - 1),
      twin.after(program, steps - 1),
      marks,
    )
  }
}

pub proof fn changes_suit_twins(
  program: [Instruction],
  start: State,
  period: Int,
  first_marks: [Mark],
) {
  spec end = start.after(program, period)

  require first_marks.size == start.cells.size
  require every cell, mark in first_marks {
    mark == steady or mark == Mark.of_change(u32(cell), start.cells[cell], end.cells[cell])
  }

  claim origins_suit_twins(program, start, period, first_marks)

  prove every twin: State {
    if is_twin(program, start, twin, period) {
      origins_are_right(program, twin, twin.after(program, period), first_marks, 0)
    }
  } by {
    twins.twins_run_alike(program, start, twin, period, period)
  }
}

pub proof fn widened_origins_suit_twins(
  program: [Instruction],
  start: State,
  first_marks: [Mark],
  wider: [Mark],
  period: Int,
) {
  require agree(start, start.after(program, period), first_marks)
  require origins_suit_twins(program, start, period, first_marks)
  require period >= 1, is_unsteered(program, start, first_marks, period)
  require is_widened(wider, first_marks, marks_after(program, start, first_marks, period))
  claim origins_suit_twins(program, start, period, wider)

  prove every twin: State {
    if is_twin(program, start, twin, period) {
      origins_are_right(program, twin, twin.after(program, period), wider, 0)
    }
  } by {
    twins.twins_run_alike(program, start, twin, period, period)
    twins_replay_alike(program, start, twin, period, first_marks, period)
    widened_origins_are_right(program, twin, first_marks, wider, period)
  }
}

pub proof fn steering_origin_controls_twins(
  program: [Instruction],
  start: State,
  period: Int,
  first_marks: [Mark],
  steps: Int,
  mark: Mark,
) {
  spec end = start.after(program, period)

  require agree(start, end, first_marks), origins_suit_twins(program, start, period, first_marks)
  require steps <= period, is_first_steered(program, start, first_marks, steps, mark)

  claim refutes(program, start, period, mark)

  steering_origin_controls(program, start, end, first_marks, steps, mark)
  bits = agreement(start.cells[mark.origin], end.cells[mark.origin]) + mark.span
  prove every twin: State {
    if is_twin(program, start, twin, period) { controls(program, twin, mark.origin, bits) }
  } by {
    twins.twins_run_alike(program, start, twin, period, period)
    twins_replay_alike(program, start, twin, period, first_marks, steps)
    steering_origin_controls(program, twin, twin.after(program, period), first_marks, steps, mark)
  }
}

// The mark's origin changed in the lap, and as many bits as its span control each twin.
pub spec fn refutes(program: [Instruction], start: State, period: Int, mark: Mark) -> Bool {
  end = start.after(program, period)
  if not has_changed(start, end, mark.origin) { return false }
  bits = agreement(start.cells[mark.origin], end.cells[mark.origin]) + mark.span
  controls_twins(program, start, period, mark.origin, bits)
}
