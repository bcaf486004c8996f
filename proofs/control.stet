// What follows from the definition of the controlling cells.

part of control

// A cell controls the machine if it steers the next step, or passes its value to one that controls
// the machine afterward.
pub proof fn control_passes_back(program: [Instruction], state: State, from: Int, to: Int) {
  spec next = state.stepped(program, no_input)
  spec passes = if written_cell(program, state) == to {
    is_source(program, state, from)
  } else {
    from == to
  }

  claim if steers_now(program, state, from) or (passes and controls(program, next, to)) {
    controls(program, state, from)
  }

  prove if steers_now(program, state, from) {
    steers_within(program, state, from, Steps { count: 0 }.count)
  }

  prove every steps: Steps {
    if passes and steers_within(program, next, to, steps.count) { controls(program, state, from) }
  } by {
    more = Steps { count: max(steps.count, 0) + 1 }
    prove steers_within(program, state, from, more.count)
  }
}
