// What follows from the definition of the controlling bits.

part of control

// The table leaves out no bit that matters, either to a result or to the table's own answer.
proof fn table_is_enough(operation: Operation, a: u32, b: u32, x: u32, y: u32, k: Bits) {
  require k >= 1, same_low_bits(x, y, counted_in_right(operation, k))
  require same_low_bits(a, b, counted_in_left(operation, x, k))
  claim counted_in_left(operation, x, k) == counted_in_left(operation, y, k)
  claim same_low_bits(operation.apply(a, x), operation.apply(b, y), k)

  if operation == :mul {
    bits.products_alike(a, b, x, y, k)
  } else if operation is not :div | :rem or x.is_power_of_two() {
    bits.low_bits_are_masked(x, y, counted_in_right(operation, k))
    bits.low_bits_are_masked(a, b, counted_in_left(operation, x, k))
    masked_results_alike(operation, a, b, x, y, k)
  }
}

proof fn masked_results_alike(operation: Operation, a: u32, b: u32, x: u32, y: u32, k: Bits) {
  require k >= 1, (x ^ y) & low_mask(counted_in_right(operation, k)) == 0
  require (a ^ b) & low_mask(counted_in_left(operation, x, k)) == 0
  require operation != :mul, operation is not :div | :rem or x.is_power_of_two()
  claim counted_in_left(operation, x, k) == counted_in_left(operation, y, k)
  claim (operation.apply(a, x) ^ operation.apply(b, y)) & low_mask(k) == 0

  match operation {
    :bit_and => bits.masks_alike(a, b, x, y, k)
    :shl | :shr => bits.shifts_alike(a, b, Int(x & 31), k)
    :div => {
      bits.division_is_shift(a, x)
      bits.division_is_shift(b, x)
      bits.shifts_alike(a, b, x.trailing_zeros(), k)
    }
    :rem => bits.remainders_alike(a, b, x, k)
    else => bits.carries_alike(a, b, x, y, k)
  }

  prove operation is not :div | :rem or x == y
  prove operation is not :shl | :shr or x & 31 == y & 31
}

// An operand passes on the low bits of its register.
pub proof fn values_alike(a: State, b: State, operand: Operand, k: Bits) {
  require if operand.register is some(base) { same_low_bits(a.cells[base], b.cells[base], k) }
  claim same_low_bits(a.value(operand), b.value(operand), k)
}

pub proof fn more_bits_need_more(
  program: [Instruction],
  state: State,
  cell: Int,
  k: Bits,
  more: Bits,
) {
  require k <= more
  claim counted_in_source(program, state, cell, k) <= counted_in_source(program, state, cell, more)
}

// The machines are at the same instruction, and have the same values in the cells that steer it.
pub spec fn is_steered_alike(program: [Instruction], a: State, b: State) -> Bool {
  a.pc == b.pc and a.cells.size == b.cells.size and every cell in 0..register_count {
    if steers_now(program, a, cell) { a.cells[cell] == b.cells[cell] }
  }
}

// If two machines agree on what the low k bits of a result are made from, they agree on those too.
pub proof fn effects_alike(program: [Instruction], a: State, b: State, k: Bits) {
  require is_steered_alike(program, a, b)
  require every cell in 0..a.cells.size {
    same_low_bits(a.cells[cell], b.cells[cell], counted_in_source(program, a, cell, k))
  }

  claim every cell: Int {
    counted_in_source(program, a, cell, k) == counted_in_source(program, b, cell, k)
  }

  claim if target_cell(program, a) is some(cell) {
    same_low_bits(
      a.stepped(program, no_input).cells[cell],
      b.stepped(program, no_input).cells[cell],
      k,
    )
  }

  if k >= 1 and program.get(a.pc) is some(:set(_, from)) { values_alike(a, b, from, k) }
  if k >= 1 and program.get(a.pc) is some(:compute(operation, _, left, right)) {
    table_is_enough(operation, a.cells[left], b.cells[left], a.value(right), b.value(right), k)
  }
}

// How many bits of one cell a step passes to the low k bits of another, or leaves there.
pub spec fn passed_bits(program: [Instruction], state: State, from: Int, to: Int, k: Bits) -> Bits {
  if target_cell(program, state) == to { return counted_in_source(program, state, from, k) }
  if from == to { k } else { 0 }
}

pub proof fn steering_controls(program: [Instruction], state: State, cell: Int) {
  claim if steers_now(program, state, cell) { controls(program, state, cell, 32) }
}

// Bits control the machine if they're passed to bits that control it afterward.
pub proof fn control_passes_back(
  program: [Instruction],
  state: State,
  from: Int,
  to: Int,
  k: Bits,
) {
  spec next = state.stepped(program, no_input)
  claim if controls(program, next, to, k) {
    controls(program, state, from, passed_bits(program, state, from, to, k))
  }

  prove every steps: Steps {
    if k <= counted_within(program, next, to, steps.count) {
      controls(program, state, from, passed_bits(program, state, from, to, k))
    }
  } by {
    more = Steps { count: max(steps.count, 0) + 1 }
    more_bits_need_more(program, state, from, k, counted_within(program, next, to, steps.count))
    prove passed_bits(program, state, from, to, k)
      <= counted_within(program, state, from, more.count)
  }
}

proof fn control_steers_alike(program: [Instruction], a: State, b: State) {
  require same_control(program, a, b)
  claim is_steered_alike(program, a, b)

  prove every cell in 0..register_count {
    if steers_now(program, a, cell) { a.cells[cell] == b.cells[cell] }
  } by {
    steering_controls(program, a, cell)
  }
}

proof fn controlling_effects_alike(program: [Instruction], a: State, b: State, to: Int, k: Bits) {
  require same_control(program, a, b), target_cell(program, a) == to
  require controls(program, a.stepped(program, no_input), to, k)
  claim every cell: Int {
    counted_in_source(program, a, cell, k) == counted_in_source(program, b, cell, k)
  }

  claim same_low_bits(
    a.stepped(program, no_input).cells[to],
    b.stepped(program, no_input).cells[to],
    k,
  )

  control_steers_alike(program, a, b)
  prove every from in 0..a.cells.size {
    same_low_bits(a.cells[from], b.cells[from], counted_in_source(program, a, from, k))
  } by {
    control_passes_back(program, a, from, to, k)
  }

  effects_alike(program, a, b, k)
}

// Two machines with the same controlling state take the same step, and then still have the same.
proof fn step_alike(program: [Instruction], a: State, b: State) {
  require same_control(program, a, b)
  claim target_cell(program, a) == target_cell(program, b)
  claim a.next_address(program) == b.next_address(program)
  claim same_control(program, a.stepped(program, no_input), b.stepped(program, no_input))

  control_steers_alike(program, a, b)
  next = a.stepped(program, no_input)
  prove every cell in 0..a.cells.size, k: Bits {
    if controls(program, next, cell, k) {
      same_low_bits(next.cells[cell], b.stepped(program, no_input).cells[cell], k)
    }
  } by {
    if target_cell(program, a) == cell {
      controlling_effects_alike(program, a, b, cell, k)
    } else {
      control_passes_back(program, a, cell, cell, k)
    }
  }
}

proof fn run_alike(program: [Instruction], a: State, b: State, steps: Int) {
  require same_control(program, a, b)
  claim same_control(program, a.after(program, steps), b.after(program, steps))

  if steps > 0 {
    run_alike(program, a, b, steps - 1)
    step_alike(program, a.after(program, steps - 1), b.after(program, steps - 1))
  }
}

pub proof fn use_alike(program: [Instruction], a: State, b: State, steps: Int) {
  require same_control(program, a, b)
  claim a.after(program, steps).used_cell(program) == b.after(program, steps).used_cell(program)

  run_alike(program, a, b, steps)
  step_alike(program, a.after(program, steps), b.after(program, steps))
}

pub proof fn steer_alike(program: [Instruction], a: State, b: State, cell: Int, steps: Int) {
  require same_control(program, a, b)
  claim counted_within(program, a, cell, steps) == counted_within(program, b, cell, steps)
  decreases max(steps, 0)

  if steps > 0 {
    step_alike(program, a, b)
    (next_a, next_b) = (a.stepped(program, no_input), b.stepped(program, no_input))
    steer_alike(program, next_a, next_b, cell, steps - 1)
    if target_cell(program, a) is some(target) {
      steer_alike(program, next_a, next_b, target, steps - 1)
      k = counted_within(program, next_a, target, Steps { count: steps - 1 }.count)
      controlling_effects_alike(program, a, b, target, k)
    }
  }
}

proof fn same_cells_control(program: [Instruction], a: State, b: State) {
  require same_control(program, a, b)
  claim every cell in 0..a.cells.size, k: Bits {
    controls(program, a, cell, k) == controls(program, b, cell, k)
  }

  prove every cell in 0..a.cells.size, k: Bits {
    controls(program, a, cell, k) == controls(program, b, cell, k)
  } by {
    prove every steps: Steps {
      counted_within(program, a, cell, steps.count) == counted_within(program, b, cell, steps.count)
    } by {
      steer_alike(program, a, b, cell, steps.count)
    }
  }
}

proof fn same_control_is_mutual(program: [Instruction], a: State, b: State) {
  require same_control(program, a, b)
  claim same_control(program, b, a)

  same_cells_control(program, a, b)
}

proof fn same_control_carries_over(program: [Instruction], a: State, b: State, c: State) {
  require same_control(program, a, b), same_control(program, b, c)
  claim same_control(program, a, c)

  same_cells_control(program, a, b)
}

// Two machines with the same controlling state come back to it after the same steps.
pub proof fn repeat_alike(program: [Instruction], a: State, b: State, steps: Int) {
  require same_control(program, a, b)
  claim repeats_after(program, a, steps) == repeats_after(program, b, steps)

  (later_a, later_b) = (a.after(program, steps), b.after(program, steps))
  same_control_is_mutual(program, a, b)
  run_alike(program, a, b, steps)

  // The other three sides of the square give the fourth.
  if repeats_after(program, a, steps) {
    same_control_carries_over(program, b, a, later_a)
    same_control_carries_over(program, b, later_a, later_b)
  }

  // And so from the second machine back to the first.
  if repeats_after(program, b, steps) {
    same_control_is_mutual(program, later_a, later_b)
    same_control_carries_over(program, a, b, later_b)
    same_control_carries_over(program, a, later_b, later_a)
  }
}

pub proof fn period_carries_over(program: [Instruction], a: State, b: State, period: Int) {
  require has_period(program, a, period), same_control(program, a, b)
  claim has_period(program, b, period)

  repeat_alike(program, a, b, period)

  // Nor can it repeat any sooner.
  prove every steps in 1..period { not repeats_after(program, b, steps) } by {
    repeat_alike(program, a, b, steps)
  }
}
