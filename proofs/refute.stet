// Why the bits that a refuted repeat names really do control the job.
//
// A replay follows values for one lap, but a mark may have come from an earlier replay. So these
// facts are about every lap that could begin, whatever the bits that are set aside then hold.

part of replay

// That many of the cell's bits control the machine, that many steps into any such lap.
spec fn always_controls(
  program: [Instruction],
  start: State,
  first_marks: [Mark],
  steps: Int,
  cell: Int,
  bits: Int,
) -> Bool {
  every other: State {
    if agree(start, other, first_marks) {
      controls(program, other.after(program, steps), cell, bits)
    }
  }
}

pub spec fn has_changed(start: State, end: State, cell: Int) -> Bool {
  0 <= cell < start.cells.size and start.cells.get(cell) != end.cells.get(cell)
}

// The cell changed, and that many of its bits control the job, from the lowest that changed.
spec fn is_to_blame(
  program: [Instruction],
  start: State,
  end: State,
  cell: Int,
  bits: Int,
) -> Bool {
  has_changed(start, end, cell)
    and cell < end.cells.size
    and controls(program, start, cell, agreement(start.cells[cell], end.cells[cell]) + bits)
}

// Each origin is to blame for as many bits as the value that came from it controls the job with.
spec fn origins_are_right(
  program: [Instruction],
  start: State,
  end: State,
  first_marks: [Mark],
  steps: Int,
) -> Bool {
  marks = marks_after(program, start, first_marks, steps)
  every cell, mark in marks {
    every bits in 1..=mark.span {
      if mark.varies()
          and always_controls(program, start, first_marks, steps, cell, mark.kept() + bits) {
        is_to_blame(program, start, end, mark.origin, bits)
      }
    }
  }
}

// The cell whose origin a step leaves in this one.
pub spec fn came_from(program: [Instruction], state: State, marks: [Mark], cell: Int) -> Int {
  require is_steady_step(program, state, marks)

  if control.target_cell(program, state) != cell { return cell }
  match program[state.pc] {
    :set(_, from) => from.register else cell
    :compute(operation, _, left, right) => if blames_right(
      operation,
      marks[left],
      mark_of(right, marks),
      state.value(right),
    ) {
      right.register else cell
    } else {
      left
    }
    :load(_, address) => state.cell_at(address)
    :store(from, _) => from
    else => cell
  }
}

pub proof fn origin_came_from(
  program: [Instruction],
  a: State,
  b: State,
  marks: [Mark],
  cell: Int,
  bits: Int,
) {
  require agree(a, b, marks), is_steady_step(program, a, marks), 0 <= cell < marks.size

  spec mark = next_marks(program, a, marks)[cell]
  spec from = came_from(program, a, marks, cell)

  require mark.varies(), 1 <= bits <= mark.span

  claim 0 <= from < marks.size and marks[from].varies()
  claim marks[from].origin == mark.origin and bits <= marks[from].span
  claim if controls(program, b.stepped(program, no_input), cell, mark.kept() + bits) {
    controls(program, b, from, marks[from].kept() + bits)
  }

  one_step(program, a, b, marks)
  unfold next_marks(program, a, marks)
  if program[a.pc] is :compute(operation, to, left, right) and to == cell {
    right_mark = mark_of(right, marks)
    control.values_alike(a, b, right, right_mark.kept())
    low_bits_are_masked(a.value(right), b.value(right), right_mark.kept())
    blame_is_fair(operation, marks[left], right_mark, a.value(right), b.value(right), bits)
  }

  prove marks[from].kept() + bits
    <= control.passed_bits(program, b, from, cell, u8(mark.kept() + bits))
  control.control_passes_back(program, b, from, cell, u8(mark.kept() + bits))
}

proof fn origins_stay_right(
  program: [Instruction],
  start: State,
  end: State,
  first_marks: [Mark],
  steps: Int,
) {
  require agree(start, end, first_marks), origins_are_right(program, start, end, first_marks, 0)
  require steps >= 0, is_unsteered(program, start, first_marks, steps)
  claim origins_are_right(program, start, end, first_marks, steps)

  if steps > 0 {
    origins_stay_right(program, start, end, first_marks, steps - 1)
    now = start.after(program, steps - 1)
    before = marks_after(program, start, first_marks, steps - 1)
    prove every cell, mark in marks_after(program, start, first_marks, steps) {
      every bits in 1..=mark.span {
        if mark.varies()
            and always_controls(program, start, first_marks, steps, cell, mark.kept() + bits) {
          is_to_blame(program, start, end, mark.origin, bits)
        }
      }
    } by {
      from = came_from(program, now, before, cell)
      origin_came_from(program, now, now, before, cell, bits)
      prove every other: State {
        if agree(start, other, first_marks) {
          controls(program, other.after(program, steps - 1), from, before[from].kept() + bits)
        }
      } by {
        many_steps(program, start, other, first_marks, steps - 1)
        origin_came_from(program, now, other.after(program, steps - 1), before, cell, bits)
      }
    }
  }
}

// Each lap ends in a state from which one of the wider laps begins.
proof fn widened_origins_are_right(
  program: [Instruction],
  start: State,
  first_marks: [Mark],
  wider: [Mark],
  period: Int,
) {
  spec end = start.after(program, period)

  require agree(start, end, first_marks), origins_are_right(program, start, end, first_marks, 0)
  require period >= 1, is_unsteered(program, start, first_marks, period)
  require is_widened(wider, first_marks, marks_after(program, start, first_marks, period))

  claim origins_are_right(program, start, end, wider, 0)

  origins_stay_right(program, start, end, first_marks, period)
  prove every cell in 0..wider.size, bits in 1..=32 {
    if always_controls(program, start, wider, 0, cell, bits) {
      always_controls(program, start, first_marks, 0, cell, bits)
        and always_controls(program, start, first_marks, period, cell, bits)
    }
  } by {
    prove every other: State {
      if agree(start, other, first_marks) {
        controls(program, other.after(program, 0), cell, bits)
          and controls(program, other.after(program, period), cell, bits)
      }
    } by {
      many_steps(program, start, other, first_marks, period)
      prove agree(start, other, wider) and agree(start, other.after(program, period), wider)
    }
  }
}

proof fn steering_origin_controls(
  program: [Instruction],
  start: State,
  end: State,
  first_marks: [Mark],
  steps: Int,
  mark: Mark,
) {
  require agree(start, end, first_marks), origins_are_right(program, start, end, first_marks, 0)
  require is_first_steered(program, start, first_marks, steps, mark)
  claim is_to_blame(program, start, end, mark.origin, mark.span)

  origins_stay_right(program, start, end, first_marks, steps)
  marks = marks_after(program, start, first_marks, steps)
  cell = match program[start.after(program, steps).pc] {
    :load(_, operand) | :store(_, operand) | :jump(operand) => operand.register else 0
    :branch(_, left, right, _) => if marks[left] == mark { left } else { right.register else 0 }
    else => 0
  }

  prove every other: State {
    if agree(start, other, first_marks) {
      controls(program, other.after(program, steps), cell, mark.kept() + mark.span)
    }
  } by {
    many_steps(program, start, other, first_marks, steps)
    control.steering_controls(program, other.after(program, steps), cell)
  }
}
