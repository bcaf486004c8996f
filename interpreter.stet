// The loop in which a job spends nearly all of its time. It takes the same steps as `State.step`,
// but leaves the rare ones to its caller: a halt, a fault, or a read that would use up a byte.

part proofs/interpreter

import ./checkpoint { Checkpoint }
import ./machine { Comparison, Instruction, Operand, Operation, State, no_input, register_count }

// The loop keeps one register more than the machine has, which is always zero. An operand with no
// register uses that one, so that every operand is a sum and needs no test.
type Slot = u8 where it <= register_count
const zero: Slot = 16

// There's a case for each operation and comparison, so that a step takes one dispatch.
type Opcode =
  | set
  | add
  | sub
  | mul
  | div
  | rem
  | bit_and
  | bit_or
  | bit_xor
  | shl
  | shr
  | load
  | store
  | equal
  | not_equal
  | less
  | at_least
  | jump
  | read
  | halt

pub type Decoded {
  opcode: Opcode,
  to: Slot = zero,
  left: Slot = zero,
  base: Slot = zero,
  offset: u32 = 0,
  target: u32 = 0,
}

pub fn decode(instruction: Instruction) -> Decoded {
  match instruction {
    :set(to, from) => Decoded { ..with_operand(:set, from), to: u8(to) }
    :compute(operation, to, left, right) => Decoded {
      ..with_operand(operation_code(operation), right),
      to: u8(to),
      left: u8(left),
    }
    :load(to, address) => Decoded { ..with_operand(:load, address), to: u8(to) }
    :store(from, address) => Decoded { ..with_operand(:store, address), left: u8(from) }
    :branch(test, left, right, target) => Decoded {
      ..with_operand(comparison_code(test), right),
      left: u8(left),
      target,
    }
    :jump(target) => with_operand(:jump, target)
    :read(to) => Decoded { opcode: :read, to: u8(to) }
    :halt => Decoded { opcode: :halt }
  }
}

fn with_operand(opcode: Opcode, operand: Operand) -> Decoded {
  Decoded { opcode, base: u8(operand.register else zero), offset: operand.offset }
}

table operation_code(operation: Operation) -> Opcode {
  :add     => :add
  :sub     => :sub
  :mul     => :mul
  :div     => :div
  :rem     => :rem
  :bit_and => :bit_and
  :bit_or  => :bit_or
  :bit_xor => :bit_xor
  :shl     => :shl
  :shr     => :shr
}

table comparison_code(test: Comparison) -> Opcode {
  :equal     => :equal
  :not_equal => :not_equal
  :less      => :less
  :at_least  => :at_least
}

pub type Pause = out_of_steps | rare_step | matched_checkpoint

// The code is the program's, or the first part of it.
pub spec fn is_code_of(program: [Instruction], code: [Decoded]) -> Bool {
  code.size <= program.size <= u32.max_value()
    and every at in 0..code.size { code[at] == decode(program[at]) }
}

// The next step is one that's left to the caller.
pub spec fn is_rare(program: [Instruction], state: State, has_input: Bool) -> Bool {
  state.stop(program) is not none or (has_input and state.is_reading(program))
}

pub spec fn takes_common_steps(
  program: [Instruction],
  state: State,
  steps: Int,
  has_input: Bool,
) -> Bool {
  every step in 0..steps { not is_rare(program, state.after(program, step), has_input) }
}

// After none of those steps is the machine back at the checkpoint.
pub spec fn passes_by(
  checkpoint: Checkpoint,
  program: [Instruction],
  state: State,
  steps: Int,
) -> Bool {
  every step in 1..=steps { not checkpoint.is_back_at(state.after(program, step)) }
}

// The checkpoint has gone on from the earlier one, and noted the loads and stores of those steps.
pub spec fn has_noted(
  checkpoint: Checkpoint,
  earlier: Checkpoint,
  program: [Instruction],
  state: State,
  steps: Int,
) -> Bool {
  checkpoint.dirty.includes(earlier.dirty)
    and earlier.words_stored() <= checkpoint.words_stored() <= earlier.words_stored() + steps
    and state.stores_within(program, steps, checkpoint.dirty.flags)
    and every cell: Int {
      checkpoint.counts_as_used(cell)
        == (earlier.counts_as_used(cell) or state.uses_within(program, steps, cell))
    }
}

// Takes up to `limit` steps, and returns how many it took and why it took no more.
pub fn run(
  code: [Decoded],
  edit state: State,
  edit checkpoint: Checkpoint,
  limit: Int,
  has_input: Bool,
  program: ProofOnly<List<Instruction>>,
) -> (Int, Pause) {
  require limit >= 0, code.size <= u32.max_value(), state.cells.size == checkpoint.saved.cells.size
  claim never panics
  spec is_ready = is_code_of(program, code)
    and code.size == program.size
    and (old checkpoint).tracks((old state).memory())
  claim 0 <= result.0 <= limit

  // They're the plain machine's steps, and it takes at least one if it can.
  claim if is_ready {
    state == (old state).after(program, result.0)
      and takes_common_steps(program, old state, result.0, has_input)
      and if result.0 == 0 { limit == 0 or is_rare(program, state, has_input) }
  }

  claim if is_ready {
    has_noted(checkpoint, old checkpoint, program, old state, result.0)
  }

  // It pauses whenever the machine is back at the checkpoint.
  claim if is_ready {
    checkpoint.tracks(state.memory())
      and checkpoint.watches_like(old checkpoint)
      and if result.1 == :matched_checkpoint {
        result.0 >= 1
          and state.pc == checkpoint.pc
          and passes_by(old checkpoint, program, old state, result.0 - 1)
      } else {
        passes_by(old checkpoint, program, old state, result.0)
      }
  }

  spec start = state

  var registers = [u32(0); register_count + 1]
  registers[..register_count].copy_from(state.cells[..register_count])
  edit memory = state.cells[register_count..]

  var pc = state.pc, steps_left = limit, pause = Pause.out_of_steps
  while steps_left > 0 {
    invariant 0 <= steps_left <= limit and pause == :out_of_steps
    invariant if is_ready {
      holds(start.after(program, limit - steps_left), pc, registers, memory)
    }

    invariant if is_ready {
      takes_common_steps(program, start, limit - steps_left, has_input)
    }

    invariant if is_ready {
      checkpoint.tracks(memory) and checkpoint.watches_like(old checkpoint)
    }

    invariant if is_ready {
      passes_by(old checkpoint, program, start, limit - steps_left)
    }

    invariant if is_ready {
      has_noted(checkpoint, old checkpoint, program, start, limit - steps_left)
    }

    // The limit, the checkpoint and the end of the program become one bound, so that a step has one
    // test and not three.
    first = Size(pc)
    var end = first + min(steps_left, code.size - first)
    if first < checkpoint.pc < end { end = checkpoint.pc }
    spec now = if is_ready { start.after(program, limit - steps_left) } else { start }
    spec noted = checkpoint.dirty
    (steps, next) = run_straight(
      code[..end],
      first,
      edit registers,
      edit memory,
      edit checkpoint,
      has_input,
      program,
      proof_only(now),
    )
    proof if is_ready {
      runs_add_up(program, start, limit - steps_left, steps, has_input)
      machine.uses_add_up(program, start, limit - steps_left, steps)
      machine.stores_add_up(
        program,
        start,
        limit - steps_left,
        steps,
        noted.flags,
        checkpoint.dirty.flags,
      )
    }

    if steps == 0 {
      pause = :rare_step
      break
    }

    pc = next
    steps_left -= steps
    proof if is_ready {
      run_passes_by(old checkpoint, program, start, limit - steps_left - steps, steps)
      prove memory == now.after(program, steps).memory()
      checkpoint.never_misses(now.after(program, steps), registers)
    }

    if checkpoint.matches(pc, registers) {
      pause = :matched_checkpoint
      break
    }
  }

  state.cells[..register_count].copy_from(registers[..register_count])
  state.pc = pc
  (limit - steps_left, pause)
}

// Runs from `first` until a jump is taken, the code ends or a rare step is next. Returns how many
// steps it took, and the next instruction's number.
inline fn run_straight(
  code: [Decoded],
  first: Size,
  edit registers: [u32; register_count + 1],
  edit memory: [u32],
  edit checkpoint: Checkpoint,
  has_input: Bool,
  program: ProofOnly<List<Instruction>>,
  start: ProofOnly<State>,
) -> (Int, u32) {
  spec is_ready = is_code_of(program, code)
    and holds(start, first, old registers, old memory)
    and (old checkpoint).tracks(old memory)
  claim 0 <= result.0 <= max(code.size - first, 0)
  claim if is_ready {
    holds(start.after(program, result.0), result.1, registers, memory)
      and takes_common_steps(program, start, result.0, has_input)
      and (every step in 0..result.0 { start.after(program, step).pc == first + step })
      and if result.0 == 0 { first >= code.size or is_rare(program, start, has_input) }
  }

  claim if is_ready {
    checkpoint.tracks(memory) and checkpoint.watches_like(old checkpoint)
  }

  claim if is_ready {
    has_noted(checkpoint, old checkpoint, program, start, result.0)
  }

  var at = first
  while at < code.size {
    invariant first <= at <= max(code.size, first)
    invariant if is_ready {
      holds(start.after(program, at - first), at, registers, memory)
    }

    invariant if is_ready { takes_common_steps(program, start, at - first, has_input) }
    invariant if is_ready {
      every step in 0..at - first { start.after(program, step).pc == first + step }
    }

    invariant if is_ready {
      checkpoint.tracks(memory) and checkpoint.watches_like(old checkpoint)
    }

    invariant if is_ready {
      has_noted(checkpoint, old checkpoint, program, start, at - first)
    }

    op = code[at]
    left = registers[op.left]
    right = registers[op.base] +% op.offset
    match op.opcode {
      :set => registers[op.to] = right
      :add => registers[op.to] = Operation.add.apply(left, right)
      :sub => registers[op.to] = Operation.sub.apply(left, right)
      :mul => registers[op.to] = Operation.mul.apply(left, right)
      :div => registers[op.to] = Operation.div.apply(left, right)
      :rem => registers[op.to] = Operation.rem.apply(left, right)
      :bit_and => registers[op.to] = Operation.bit_and.apply(left, right)
      :bit_or => registers[op.to] = Operation.bit_or.apply(left, right)
      :bit_xor => registers[op.to] = Operation.bit_xor.apply(left, right)
      :shl => registers[op.to] = Operation.shl.apply(left, right)
      :shr => registers[op.to] = Operation.shr.apply(left, right)
      :load => {
        if right >= memory.size { break }
        registers[op.to] = memory[right]
        checkpoint.note_load(right)
      }
      :store => {
        if right >= memory.size { break }
        checkpoint.note_store(right, memory[right], left)
        memory[right] = left
      }
      :equal => if left == right { return (at + 1 - first, op.target) }
      :not_equal => if left != right { return (at + 1 - first, op.target) }
      :less => if left < right { return (at + 1 - first, op.target) }
      :at_least => if left >= right { return (at + 1 - first, op.target) }
      :jump => return (at + 1 - first, right)
      :read => {
        if has_input { break }
        registers[op.to] = no_input
      }
      :halt => break
    }

    at += 1
  }

  (at - first, u32(at))
}
