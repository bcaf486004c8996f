// Why the cell that a refuted repeat names really does control the job.
//
// A replay follows values for one lap, but an origin may have come from an earlier replay. So these
// facts are about every lap that could begin, whatever the cells that are set aside then hold.

part of confirm

// The cell controls the machine that many steps into any such lap.
spec fn always_controls(
  program: [Instruction],
  start: State,
  aside: [Mark],
  steps: Int,
  cell: Int,
) -> Bool {
  every other: State {
    if agree(start, other, aside) { controls(program, other.after(program, steps), cell) }
  }
}

// Each origin is a cell that changed, and it controls the job if the value that came from it does.
spec fn origins_are_right(
  program: [Instruction],
  start: State,
  end: State,
  aside: [Mark],
  steps: Int,
) -> Bool {
  marks = marks_after(program, start, aside, steps)
  every cell, mark in marks {
    mark == steady
      or (has_changed(start, end, mark.origin)
        and if always_controls(program, start, aside, steps, cell) {
          controls(program, start, mark.origin)
        })
  }
}

// The cell whose origin a step leaves in this one.
spec fn came_from(program: [Instruction], state: State, marks: [Mark], cell: Int) -> Int {
  require is_steady_step(program, state, marks)

  if control.written_cell(program, state) != cell { return cell }
  match program[state.pc] {
    :set(_, from) => from.register else cell
    :compute(_, _, left, right) => if marks[left].varies() {
      left
    } else {
      right.register else cell
    }
    :load(_, address) => state.cell_at(address)
    :store(from, _) => from
    else => cell
  }
}

proof fn origin_came_from(program: [Instruction], a: State, b: State, marks: [Mark], cell: Int) {
  require agree(a, b, marks), is_steady_step(program, a, marks)
  require 0 <= cell < marks.size, next_marks(program, a, marks)[cell].varies()

  spec from = came_from(program, a, marks, cell)
  claim marks.get(from) == next_marks(program, a, marks)[cell]
  claim if controls(program, b.stepped(program, no_input), cell) { controls(program, b, from) }

  control.control_passes_back(program, b, from, cell)
}

proof fn origins_stay_right(
  program: [Instruction],
  start: State,
  end: State,
  aside: [Mark],
  steps: Int,
) {
  require agree(start, end, aside), origins_are_right(program, start, end, aside, 0)
  require steps >= 0, is_unsteered(program, start, aside, steps)
  claim origins_are_right(program, start, end, aside, steps)

  if steps > 0 {
    origins_stay_right(program, start, end, aside, steps - 1)
    now = start.after(program, steps - 1)
    before = marks_after(program, start, aside, steps - 1)
    prove every cell, mark in marks_after(program, start, aside, steps) {
      if mark.varies() {
        before.get(came_from(program, now, before, cell)) == mark
          and if always_controls(program, start, aside, steps, cell) {
            always_controls(program, start, aside, steps - 1, came_from(program, now, before, cell))
          }
      }
    } by {
      prove every other: State {
        if agree(start, other, aside) and always_controls(program, start, aside, steps, cell) {
          controls(program, other.after(program, steps - 1), came_from(program, now, before, cell))
        }
      } by {
        many_steps(program, start, other, aside, steps - 1)
        origin_came_from(program, now, other.after(program, steps - 1), before, cell)
      }
    }
  }
}

// Each lap ends in a state from which one of the wider laps begins.
proof fn widened_origins_are_right(
  program: [Instruction],
  start: State,
  aside: [Mark],
  wider: [Mark],
  period: Int,
) {
  spec end = start.after(program, period)

  require agree(start, end, aside), origins_are_right(program, start, end, aside, 0)
  require period >= 1, is_unsteered(program, start, aside, period)
  require is_widened(wider, aside, marks_after(program, start, aside, period))

  claim origins_are_right(program, start, end, wider, 0)

  origins_stay_right(program, start, end, aside, period)
  prove every cell in 0..wider.size {
    if always_controls(program, start, wider, 0, cell) {
      always_controls(program, start, aside, 0, cell)
        and always_controls(program, start, aside, period, cell)
    }
  } by {
    prove every other: State {
      if agree(start, other, aside) {
        controls(program, other.after(program, 0), cell)
          and controls(program, other.after(program, period), cell)
      }
    } by {
      many_steps(program, start, other, aside, period)
      prove agree(start, other, wider) and agree(start, other.after(program, period), wider)
    }
  }
}

proof fn steering_origin_controls(
  program: [Instruction],
  start: State,
  end: State,
  aside: [Mark],
  steps: Int,
  mark: Mark,
) {
  require agree(start, end, aside), origins_are_right(program, start, end, aside, 0)
  require is_first_steered(program, start, aside, steps, mark)
  claim has_changed(start, end, mark.origin) and controls(program, start, mark.origin)

  origins_stay_right(program, start, end, aside, steps)
  marks = marks_after(program, start, aside, steps)
  cell = match program[start.after(program, steps).pc] {
    :load(_, operand) | :store(_, operand) | :jump(operand) => operand.register else 0
    :branch(_, left, right, _) => if marks[left].varies() { left } else { right.register else 0 }
    else => 0
  }

  prove marks[cell] == mark
  prove every other: State {
    if agree(start, other, aside) { controls(program, other.after(program, steps), cell) }
  } by {
    many_steps(program, start, other, aside, steps)
  }
}
