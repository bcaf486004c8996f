// Takes steps of the plain machine, and passes each value's mark (mark.stet) on to what's made from
// it. A value steers a step if it decides a branch, an address or the target of a jump.

part proofs/refute, proofs/replay, proofs/writes

import ./bits { agreement, low_bits_are_masked, same_low_bits }
import ./checkpoint { match_outside }
import ./control { controls, counted_within, repeats_after }
import ./index_set { IndexSet }
import ./lap { Lap, differs_only_in, is_increasing, is_lap, never_reads, reads_within }
import ./machine {
  Instruction, Operand, State, Steps, forever_in_step, in_step, no_input, register_count,
}
import ./mark {
  Grain, Mark, blame_is_fair, blames_right, keeps_no_more, lower, result_mark, steady,
}
import ./twins { controls_twins, is_twin }

// What a replay has met so far.
pub data Seen {
  reads_input: Bool = false,
  // A branch or an address was made from the kept bits of something that changes.
  uses_kept_bits: Bool = false,
}

pub type Replay = completed(Seen) | steered(mark: Mark, steps: Int)

// Takes that many steps with no input, unless it comes to one that's steered by bits that vary.
pub fn replay_steps(
  program: [Instruction],
  edit state: State,
  steps: Int,
  edit marks: List<Mark>,
) -> Replay {
  require steps >= 1, marks.size == state.cells.size

  spec start = old state

  claim if start.keeps_running(program, steps) { lap_differs never called }
  claim if result is :completed(seen) {
    is_unsteered(program, start, old marks, steps)
      and seen.is_true_of(program, start, old marks, steps)
  }

  claim if result is :steered(mark, done) {
    is_first_steered(program, start, old marks, done, mark)
  }

  spec taken = if result is :steered(_, done) { done } else { steps }
  claim State.step.calls.size == taken and 0 <= taken <= steps
  claim state == start.after(program, taken)
  claim marks == marks_after(program, start, old marks, taken)

  var seen = Seen {}
  for done in 0..steps {
    invariant state == start.after(program, done) and State.step.calls.size == done

    // The marks keep pace with the machine.
    invariant marks == marks_after(program, start, old marks, done)

    if state.stop(program) is not none { lap_differs() }
    instruction = program[state.pc]
    mark = steering_mark(instruction, marks)
    if mark.varies() { return :steered(mark, done) }

    if not mark.is_steady() { seen.uses_kept_bits = true }
    if state.is_reading(program) { seen.reads_input = true }
    if target_mark(state, instruction, marks) is some((cell, passed_on)) { marks[cell] = passed_on }

    state.step(program, no_input)
  }

  :completed(seen)
}

// A replay or a survey has gone astray, which is proved never to happen.
pub fn lap_differs() -> never {
  panic("the replay of a lap didn't go the way that the job did")
}

// The mark of what decides an instruction's address, or where the machine goes next.
pub fn steering_mark(instruction: Instruction, marks: [Mark]) -> Mark {
  require marks.size >= register_count
  claim never panics

  match instruction {
    :load(_, operand) | :store(_, operand) | :jump(operand) => mark_of(operand, marks)
    :branch(_, left, right, _) => lower(marks[left], mark_of(right, marks))
    :set(_, _) | :compute(_, _, _, _) | :read(_) | :halt => steady
  }
}

// The cell that an instruction sets, and the mark of the value that it puts there.
pub inline fn target_mark(state: State, instruction: Instruction, marks: [Mark]) -> (Size, Mark)? {
  require marks.size == state.cells.size
  require if instruction is :load(_, address) { state.cell_at(address) < marks.size }
  claim never panics

  match instruction {
    :set(to, from) => (to, mark_of(from, marks))
    :compute(operation, to, left, right) =>
      (to, result_mark(operation, marks[left], mark_of(right, marks), state.value(right)))
    :load(to, address) => (to, marks[state.cell_at(address)])
    :store(from, address) => (state.cell_at(address), marks[from])
    :read(to) => (to, steady)
    :branch(_, _, _, _) | :jump(_) | :halt => none
  }
}

fn mark_of(operand: Operand, marks: [Mark]) -> Mark {
  if operand.register is some(base) { marks[base] } else { steady }
}
