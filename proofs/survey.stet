// Why the bits that a survey watches really do control the job.

part of survey

// The job has run from the checkpoint to `end`, and each watched bit controls it.
spec fn watches_rightly(
  checkpoint: Checkpoint,
  program: [Instruction],
  end: State,
  period: Int,
) -> Bool {
  start = checkpoint.saved
  end == start.after(program, period)
    and checkpoint.tracks(end.memory())
    and (every cell: Int {
      checkpoint.counts_as_used(cell) == start.uses_within(program, period, cell)
    })
    and every cell in 0..start.cells.size, bits: Bits {
      if checkpoint.is_watching(cell, bits) { controls_twins(program, start, period, cell, bits) }
    }
}

spec fn Survey.can_go_on(
  self,
  spare: Spare,
  program: [Instruction],
  checkpoint: Checkpoint,
  end: State,
  period: Int,
) -> Bool {
  watches_rightly(checkpoint, program, end, period)
    and spare.is_confined_to(checkpoint.saved, checkpoint.dirty)
    and is_surveying(spare, @threshold, @steps, program, checkpoint.saved, period)
}

spec fn uses_no_more(program: [Instruction], start: State, period: Int, steps: Int) -> Bool {
  every cell: Int {
    if start.uses_within(program, steps, cell) { start.uses_within(program, period, cell) }
  }
}

// If some bits of a mark's span control the machine after that many steps, so do as many of its
// origin's at the start. That holds for each twin too.
spec fn survey_is_right(
  program: [Instruction],
  start: State,
  period: Int,
  threshold: Bits,
  steps: Int,
  marks: [Mark],
) -> Bool {
  end = start.after(program, period)
  every cell, mark in marks {
    fits(mark, threshold, start, end)
      and if mark.varies() {
        is_traced(
          program,
          start,
          period,
          steps,
          cell,
          mark,
          lowest_marked_bit(threshold, start, end, mark.origin),
        )
      }
  }
}

// Its origin is a cell, and has that many more bits.
spec fn fits(mark: Mark, threshold: Bits, start: State, end: State) -> Bool {
  if mark.varies() {
    mark.origin < start.cells.size == end.cells.size
      and lowest_marked_bit(threshold, start, end, mark.origin) + mark.span <= all_bits
  }
}

spec fn is_traced(
  program: [Instruction],
  start: State,
  period: Int,
  steps: Int,
  cell: Int,
  mark: Mark,
  first_kept: Int,
) -> Bool {
  opaque

  every twin: State, bits: Bits {
    if is_twin(program, start, twin, period)
        and 1 <= bits <= mark.span
        and controls(program, twin.after(program, steps), cell, mark.kept() + bits) {
      controls(program, twin, mark.origin, first_kept + bits)
    }
  }
}

spec fn only_forgets(marks: [Mark], before: [Mark]) -> Bool {
  marks.size == before.size and every cell, mark in marks { mark == steady or mark == before[cell] }
}

spec fn is_steered_by(instruction: Instruction, register: Int) -> Bool {
  match instruction {
    :load(_, x) | :store(_, x) | :jump(x) => x.register is some(base) and base == register
    :branch(_, left, x, _) => left == register or (x.register is some(base) and base == register)
    else => false
  }
}

// If a value with that mark steers the survey, at least that many of the cell's bits are watched.
spec fn blames(
  mark: Mark,
  threshold: Bits,
  start: State,
  end: State,
  cell: Int,
  bits: Int,
) -> Bool {
  mark.varies()
    and mark.origin == cell
    and cell < start.cells.size == end.cells.size
    and bits <= lowest_marked_bit(threshold, start, end, mark.origin) + mark.span
}

proof fn steering_origins_control(
  program: [Instruction],
  start: State,
  period: Int,
  threshold: Bits,
  steps: Int,
  marks: [Mark],
) {
  spec now = start.after(program, steps)

  require survey_is_right(program, start, period, threshold, steps, marks)
  require uses_no_more(program, start, period, steps)
  require marks.size == start.cells.size, now.pc < program.size

  claim every register in 0..register_count, cell in 0..marks.size, bits: Bits {
    if is_steered_by(program[now.pc], register)
        and blames(marks[register], threshold, start, start.after(program, period), cell, bits) {
      controls_twins(program, start, period, cell, bits)
    }
  } by {
    prove every twin: State {
      if is_twin(program, start, twin, period) { controls(program, twin, cell, bits) }
    } by {
      twins.twins_run_alike(program, start, twin, steps, steps)
      control.steering_controls(program, twin.after(program, steps), register)
      mark = marks[register]
      prove controls(program, twin.after(program, steps), register, mark.kept() + mark.span)
    }
  }
}

proof fn forgetting_is_right(
  program: [Instruction],
  start: State,
  period: Int,
  threshold: Bits,
  steps: Int,
  before: [Mark],
  marks: [Mark],
) {
  require survey_is_right(program, start, period, threshold, steps, before),
    only_forgets(marks, before)
  claim survey_is_right(program, start, period, threshold, steps, marks)
}

proof fn survey_stays_right(
  program: [Instruction],
  start: State,
  period: Int,
  threshold: Bits,
  steps: Int,
  marks: [Mark],
) {
  spec now = start.after(program, steps)
  spec next = next_marks(program, now, marks)

  require survey_is_right(program, start, period, threshold, steps, marks), steps >= 0
  require uses_no_more(program, start, period, steps), is_steady_step(program, now, marks)

  claim survey_is_right(program, start, period, threshold, steps + 1, next)

  end = start.after(program, period)
  prove every cell, mark in next {
    if mark.varies() {
      fits(mark, threshold, start, end)
        and is_traced(
          program,
          start,
          period,
          steps + 1,
          cell,
          mark,
          lowest_marked_bit(threshold, start, end, mark.origin),
        )
    }
  } by {
    replay.origin_came_from(program, now, now, marks, cell, mark.span)
    step_is_traced(
      program,
      start,
      period,
      steps,
      marks,
      cell,
      lowest_marked_bit(threshold, start, end, mark.origin),
    )
  }
}

proof fn step_is_traced(
  program: [Instruction],
  start: State,
  period: Int,
  steps: Int,
  marks: [Mark],
  cell: Int,
  first_kept: Int,
) {
  spec now = start.after(program, steps)

  require steps >= 0, 0 <= cell < marks.size
  require uses_no_more(program, start, period, steps), is_steady_step(program, now, marks)

  spec mark = next_marks(program, now, marks)[cell]
  spec from = came_from(program, now, marks, cell)

  require mark.varies(), 0 <= from < marks.size
  require is_traced(program, start, period, steps, from, marks[from], first_kept)

  claim is_traced(program, start, period, steps + 1, cell, mark, first_kept)

  prove every twin: State, bits: Bits {
    if is_twin(program, start, twin, period)
        and 1 <= bits <= mark.span
        and controls(program, twin.after(program, steps + 1), cell, mark.kept() + bits) {
      controls(program, twin, mark.origin, first_kept + bits)
    }
  } by {
    other = twin.after(program, steps)
    twins.twins_run_alike(program, start, twin, steps, steps)
    replay.step_marks_alike(program, now, other, marks)
    replay.origin_came_from(program, other, other, marks, cell, bits)
  }
}

// A survey is still right after a write to a word that its lap doesn't use.
pub proof fn Survey.survives(
  self,
  before: Spare,
  spare: Spare,
  program: [Instruction],
  start: State,
  period: Int,
  cell: Int,
  value: u32,
) {
  require register_count <= cell < start.cells.size, not start.uses_within(program, period, cell)
  require is_surveying(before, @threshold, @steps, program, start, period)
  require spare.is_after_write(before, cell, value), period >= 0

  spec changed = start.with_cell(cell, value)
  claim is_surveying(spare, @threshold, @steps, program, changed, period)

  twins.steps_survive(program, start, cell, value, period)
  twins.steps_survive(program, start, cell, value, @steps)
  twins.twins_run_alike(program, start, changed, period, period)
  prove every origin: u32 {
    if origin < start.cells.size {
      lowest_marked_bit(@threshold, changed, changed.after(program, period), origin)
        == lowest_marked_bit(@threshold, start, start.after(program, period), origin)
    }
  }
}
