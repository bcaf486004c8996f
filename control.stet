// Says which bits control a machine, and so what its period is. These definitions are only for
// claims. They judge the way that mark.stet and confirm.stet follow bits, and share nothing with
// those but bits.stet, whose meaning is proved there.

part proofs/control

import ./bits { Bits, low_mask, same_low_bits }
import ./machine { Instruction, Operand, Operation, State, Steps, no_input, register_count }

// With no input, that many low bits of the cell's present value reach a branch or an address sooner
// or later.
pub spec fn controls(program: [Instruction], state: State, cell: Int, bits: Int) -> Bool {
  any steps: Steps { bits <= counted_within(program, state, cell, steps.count) }
}

// The second machine is at the same instruction, and has the same values in the controlling bits.
pub spec fn same_control(program: [Instruction], a: State, b: State) -> Bool {
  a.pc == b.pc and a.cells.size == b.cells.size and every cell in 0..a.cells.size, bits: Bits {
    if controls(program, a, cell, bits) { same_low_bits(a.cells[cell], b.cells[cell], bits) }
  }
}

// The state that controls the machine is the same after that many steps.
pub spec fn repeats_after(program: [Instruction], state: State, steps: Int) -> Bool {
  same_control(program, state, state.after(program, steps))
}

// It repeats after that many steps, and after no fewer.
pub spec fn has_period(program: [Instruction], state: State, period: Int) -> Bool {
  repeats_after(program, state, period)
    and every steps in 1..period { not repeats_after(program, state, steps) }
}

// How many of the cell's low bits count within that many steps. A value can last by staying where
// it is, or by going into the one that a step sets.
pub spec fn counted_within(program: [Instruction], state: State, cell: Int, steps: Int) -> Bits {
  decreases max(steps, 0)

  if steers_now(program, state, cell) { return 32 }
  if steps <= 0 { return 0 }

  next = state.stepped(program, no_input)
  assigned = target_cell(program, state)
  staying = if assigned == cell { 0 } else { counted_within(program, next, cell, steps - 1) }
  target = assigned else return staying
  max(
    staying,
    counted_in_source(program, state, cell, counted_within(program, next, target, steps - 1)),
  )
}

// The next instruction compares the cell, or uses it for an address or the target of a jump.
pub spec fn steers_now(program: [Instruction], state: State, cell: Int) -> Bool {
  match program.get(state.pc) {
    some(:load(_, operand)) | some(:store(_, operand)) | some(:jump(operand)) =>
      is_base(operand, cell)
    some(:branch(_, left, right, _)) => cell == left or is_base(right, cell)
    else => false
  }
}

pub spec fn target_cell(program: [Instruction], state: State) -> Int? {
  if state.stop(program) is not none { return none }
  (cell, _) = try state.effect_of(program[state.pc], no_input)
  cell
}

// How many of the cell's low bits count, if the low k bits do of what the next instruction sets.
pub spec fn counted_in_source(program: [Instruction], state: State, cell: Int, k: Bits) -> Bits {
  if k == 0 { return 0 }
  match program.get(state.pc) {
    some(:set(_, from)) if is_base(from, cell) => k
    some(:compute(operation, _, left, right)) => max(
      if cell == left { counted_in_left(operation, state.value(right), k) } else { 0 },
      if is_base(right, cell) { counted_in_right(operation, k) } else { 0 },
    )
    some(:load(_, address)) if cell == state.cell_at(address) => k
    some(:store(from, _)) if cell == from => k
    else => 0
  }
}

// These two are the columns of README.md's table.
pub spec fn counted_in_left(operation: Operation, x: u32, k: Bits) -> Bits {
  opaque

  u8(match operation {
    :add | :sub | :mul | :bit_or | :bit_xor => Int(k)
    :bit_and => (x & low_mask(k)).bit_width()
    :shl => max(k - Int(x & 31), 0)
    :shr => min(k + Int(x & 31), 32)
    :rem if x.is_power_of_two() => min(k, x.trailing_zeros())
    :div if x.is_power_of_two() => min(k + x.trailing_zeros(), 32)
    :div | :rem => 32
  })
}

pub spec fn counted_in_right(operation: Operation, k: Bits) -> Bits {
  match operation {
    :add | :sub | :mul | :bit_or | :bit_xor | :bit_and => k
    :shl | :shr => 5
    :div | :rem => 32
  }
}

spec fn is_base(operand: Operand, cell: Int) -> Bool {
  operand.register is some(base) and base == cell
}
