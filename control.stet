// Says which cells control a machine, and so what its period is. These definitions are only for
// claims. They share nothing with confirm.stet, whose way of following values they judge.

part proofs/control

import ./machine { Instruction, Operand, State, Steps, no_input }

// With no input, the cell's present value reaches a branch or an address sooner or later.
pub spec fn controls(program: [Instruction], state: State, cell: Int) -> Bool {
  any steps: Steps { steers_within(program, state, cell, steps.count) }
}

// The second machine is at the same instruction, and has the same values in the controlling cells.
pub spec fn same_control(program: [Instruction], a: State, b: State) -> Bool {
  a.pc == b.pc and a.cells.size == b.cells.size and every cell in 0..a.cells.size {
    if controls(program, a, cell) { a.cells[cell] == b.cells[cell] }
  }
}

// The state that controls the machine is the same after that many steps.
pub spec fn repeats_after(program: [Instruction], state: State, steps: Int) -> Bool {
  same_control(program, state, state.after(program, steps))
}

// It repeats after that many steps, and after no fewer.
pub spec fn has_period(program: [Instruction], state: State, period: Int) -> Bool {
  repeats_after(program, state, period)
    and every steps in 1..period { not repeats_after(program, state, steps) }
}

// A value can last by staying where it is, or by going into the one that a step writes.
pub spec fn steers_within(program: [Instruction], state: State, cell: Int, steps: Int) -> Bool {
  decreases max(steps, 0)

  if steers_now(program, state, cell) { return true }
  if steps <= 0 { return false }

  next = state.stepped(program, no_input)
  written = written_cell(program, state)
  (written != cell and steers_within(program, next, cell, steps - 1))
    or (written is some(target)
      and is_source(program, state, cell)
      and steers_within(program, next, target, steps - 1))
}

// The next instruction compares the cell, or uses it for an address or the target of a jump.
pub spec fn steers_now(program: [Instruction], state: State, cell: Int) -> Bool {
  match program.get(state.pc) {
    some(:load(_, operand)) | some(:store(_, operand)) | some(:jump(operand)) =>
      is_base(operand, cell)
    some(:branch(_, left, right, _)) => cell == left or is_base(right, cell)
    else => false
  }
}

pub spec fn written_cell(program: [Instruction], state: State) -> Int? {
  if state.stop(program) is not none { return none }
  (cell, _) = try state.write_of(program[state.pc], no_input)
  cell
}

// The next instruction copies the cell, or calculates with it.
pub spec fn is_source(program: [Instruction], state: State, cell: Int) -> Bool {
  match program.get(state.pc) {
    some(:set(_, from)) => is_base(from, cell)
    some(:compute(_, _, left, right)) => cell == left or is_base(right, cell)
    some(:load(_, address)) => cell == state.cell_at(address)
    some(:store(from, _)) => cell == from
    else => false
  }
}

spec fn is_base(operand: Operand, cell: Int) -> Bool {
  operand.register is some(base) and base == cell
}
