// What follows from the definition of the controlling cells.

part of control

// A cell controls the machine if it steers the next step, or passes its value to one that controls
// the machine afterward.
pub proof fn control_passes_back(program: [Instruction], state: State, from: Int, to: Int) {
  spec next = state.stepped(program, no_input)
  spec passes = if written_cell(program, state) == to {
    is_source(program, state, from)
  } else {
    from == to
  }

  claim if steers_now(program, state, from) or (passes and controls(program, next, to)) {
    controls(program, state, from)
  }

  prove if steers_now(program, state, from) {
    steers_within(program, state, from, Steps { count: 0 }.count)
  }

  prove every steps: Steps {
    if passes and steers_within(program, next, to, steps.count) { controls(program, state, from) }
  } by {
    more = Steps { count: max(steps.count, 0) + 1 }
    prove steers_within(program, state, from, more.count)
  }
}

// Two machines with the same controlling state take the same step, and then still have the same.
proof fn step_alike(program: [Instruction], a: State, b: State) {
  require same_control(program, a, b)
  claim written_cell(program, a) == written_cell(program, b)
  claim a.next_address(program) == b.next_address(program)
  claim same_control(program, a.stepped(program, no_input), b.stepped(program, no_input))

  prove every cell in 0..a.cells.size {
    if steers_now(program, a, cell) { a.cells[cell] == b.cells[cell] }
  }

  next = a.stepped(program, no_input)
  prove every cell in 0..a.cells.size {
    if controls(program, next, cell) {
      next.cells[cell] == b.stepped(program, no_input).cells[cell]
    }
  } by {
    control_passes_back(program, a, cell, cell)
    prove every from in 0..a.cells.size {
      if written_cell(program, a) == cell and is_source(program, a, from) {
        a.cells[from] == b.cells[from]
      }
    } by {
      control_passes_back(program, a, from, cell)
    }
  }
}

proof fn run_alike(program: [Instruction], a: State, b: State, steps: Int) {
  require same_control(program, a, b)
  claim same_control(program, a.after(program, steps), b.after(program, steps))

  if steps > 0 {
    run_alike(program, a, b, steps - 1)
    step_alike(program, a.after(program, steps - 1), b.after(program, steps - 1))
  }
}

proof fn steer_alike(program: [Instruction], a: State, b: State, cell: Int, steps: Int) {
  require same_control(program, a, b)
  claim steers_within(program, a, cell, steps) == steers_within(program, b, cell, steps)
  decreases max(steps, 0)

  if steps > 0 {
    step_alike(program, a, b)
    (next_a, next_b) = (a.stepped(program, no_input), b.stepped(program, no_input))
    steer_alike(program, next_a, next_b, cell, steps - 1)
    if written_cell(program, a) is some(target) {
      steer_alike(program, next_a, next_b, target, steps - 1)
    }
  }
}

proof fn same_cells_control(program: [Instruction], a: State, b: State) {
  require same_control(program, a, b)
  claim every cell in 0..a.cells.size { controls(program, a, cell) == controls(program, b, cell) }

  prove every cell in 0..a.cells.size {
    controls(program, a, cell) == controls(program, b, cell)
  } by {
    prove every steps: Steps {
      steers_within(program, a, cell, steps.count) == steers_within(program, b, cell, steps.count)
    } by {
      steer_alike(program, a, b, cell, steps.count)
    }
  }
}

// The period is the same at the end of a lap as it was at the start.
pub proof fn period_carries_over(program: [Instruction], start: State, period: Int) {
  require has_period(program, start, period)
  claim has_period(program, start.after(program, period), period)

  end = start.after(program, period)
  same_cells_control(program, start, end)
  prove every steps in 0..=max(period, 0) {
    repeats_after(program, start, steps) == repeats_after(program, end, steps)
  } by {
    run_alike(program, start, end, steps)

    if repeats_after(program, end, steps) {
      same_cells_control(program, end, end.after(program, steps))
    }

    same_cells_control(program, start.after(program, steps), end.after(program, steps))
  }
}
