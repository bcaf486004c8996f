// Finds many of the cells that control the job in one run, where a refuted match only names one.
//
// A job that rotates a table may match at every tick, and each refutation may have to follow an
// entry all the way round. A survey marks every dirty cell, runs the spare machine on from the
// checkpoint, past the job if need be, and watches each cell whose mark gets to a branch or an
// address. It decides nothing, and only spares the search some matches that would be refuted.

part proofs/survey

import ./bits { Bits, all_bits, common_bits }
import ./checkpoint { Checkpoint, copying_cost }
import ./control { controls }
import ./index_set { IndexSet }
import ./lap { is_lap }
import ./machine { Instruction, Register, State, no_input, register_count }
import ./mark { Mark, steady }
import ./replay { came_from, is_steady_step, lap_differs, next_marks, steering_mark, target_mark }
import ./spare { Spare, work_done }
import ./twins { controls_twins, is_twin }

pub type Survey {
  // It asks which cells control the job with more than this many bits.
  pub readonly threshold: Bits,
  pub readonly steps: Int = 0,
  pub readonly length: Int,
}
  claim @threshold < all_bits and 0 <= @steps <= @length

pub fn Survey.is_over(self) -> Bool { @steps == @length }

// A survey marks each cell's bits from the threshold up. If lower ones have changed, it marks those
// too, and so that cell's mark wins where two of them meet.
fn lowest_marked_bit(threshold: Bits, start: State, end: State, cell: u32) -> Bits {
  require cell < start.cells.size == end.cells.size

  min(threshold, common_bits(start.cells[cell], end.cells[cell]))
}

// Turns from the lap between `start` and `end`, which that many bits of some cell have refuted, to
// a survey of up to `length` steps. A table's other entries are likely to be tested alike.
pub fn Survey.begin(
  edit spare: Spare,
  start: State,
  end: State,
  dirty: IndexSet,
  bits: Bits,
  length: Int,
) -> Survey {
  require bits >= 1, length >= 1, dirty.members.size >= register_count
  require start.cells.size == end.cells.size == dirty.flags.size == spare.state.cells.size
  claim result.steps == 0 and result.length == length
  claim work_done() == copying_cost(dirty)
  claim every program: List<Instruction>, period: Int {
    if (old spare).is_confined_to(start, dirty) and is_lap(program, start, end, period, dirty) {
      spare.is_confined_to(start, dirty)
        and is_surveying(spare, result.threshold, 0, program, start, period)
    }
  }

  survey = Survey { threshold: bits - 1, length }
  spare.go_to(start, dirty)
  mark_all(survey.threshold, dirty, start, end, edit spare.marks)
  survey
}

fn mark_all(threshold: Bits, dirty: IndexSet, start: State, end: State, edit marks: List<Mark>) {
  require start.cells.size == end.cells.size == dirty.flags.size == marks.size
  claim marks.size == old marks.size
  claim every cell, flag in dirty.flags { flag or marks[cell] == (old marks)[cell] }
  claim every cell in dirty.members {
    marks[cell] == Mark.keeping(lowest_marked_bit(threshold, start, end, cell), cell)
  }

  for cell in dirty.members {
    marks[cell] = Mark.keeping(lowest_marked_bit(threshold, start, end, cell), cell)
  }
}

// Takes up to `limit` more of the survey's steps, and returns how many. The job is at `end`.
pub fn Survey.resume(
  edit self,
  edit spare: Spare,
  program: [Instruction],
  edit checkpoint: Checkpoint,
  end: State,
  period: ProofOnly<Int>,
  limit: Int,
) -> Int {
  require limit >= 1, spare.state.cells.size == end.cells.size == checkpoint.saved.cells.size
  spec is_ready = (old self).can_go_on(old spare, program, old checkpoint, end, period)
  claim never panics except [lap_differs]
  claim if is_ready { lap_differs never called }
  claim if is_ready { @can_go_on(spare, program, checkpoint, end, period) }
  claim checkpoint.only_watches_more(old checkpoint)
  claim work_done() == result == @steps - old @steps and @length <= old @length
  claim 0 <= result <= limit and (result >= 1 or @is_over())

  var taken = 0
  while taken < limit and not @is_over() {
    invariant if is_ready { @can_go_on(spare, program, checkpoint, end, period) }
    decreases limit - taken

    if @take_step(edit spare, program, edit checkpoint, end, period) {
      @steps += 1
      taken += 1
    } else {
      @length = @steps
      break
    }
  }

  taken
}

// Returns false if the survey can't take another step.
inline fn Survey.take_step(
  self,
  edit spare: Spare,
  program: [Instruction],
  edit checkpoint: Checkpoint,
  end: State,
  period: ProofOnly<Int>,
) -> Bool {
  require spare.state.cells.size == end.cells.size == checkpoint.saved.cells.size
  spec start = (old checkpoint).saved
  spec is_ready = @can_go_on(old spare, program, old checkpoint, end, period)
  claim never panics except [lap_differs]
  claim if is_ready { lap_differs never called }
  claim if is_ready {
    watches_rightly(checkpoint, program, end, period)
      and spare.is_confined_to(start, checkpoint.dirty)
      and is_surveying(spare, @threshold, @steps + Int(result), program, start, period)
  }

  claim checkpoint.only_watches_more(old checkpoint)
  claim work_done() == Int(result) and spare.state.cells.size == end.cells.size

  if spare.state.stop(program) is not none { return false }
  instruction = program[spare.state.pc]
  spec before = spare.marks
  proof if is_ready {
    steering_origins_control(program, start, period, @threshold, @steps, spare.marks)
  }

  learn(@threshold, instruction, edit spare.marks, edit checkpoint, end)
  proof if is_ready {
    forgetting_is_right(program, start, period, @threshold, @steps, before, spare.marks)
  }

  if not stays_within(checkpoint, spare.state, instruction) { return false }

  spec next = next_marks(program, spare.state, spare.marks)
  proof if is_ready {
    survey_stays_right(program, start, period, @threshold, @steps, spare.marks)
  }

  if target_mark(spare.state, instruction, spare.marks) is some((cell, mark)) {
    spare.marks[cell] = mark
  }

  prove spare.marks == next
  spare.state.step(program, no_input)
  true
}

// Watches the origins of what steers an instruction, and drops marks that are no more use.
inline fn learn(
  threshold: Bits,
  instruction: Instruction,
  edit marks: List<Mark>,
  edit checkpoint: Checkpoint,
  end: State,
) {
  require marks.size == end.cells.size == checkpoint.saved.cells.size
  claim if every register in 0..register_count {
    fits((old marks)[register], threshold, (old checkpoint).saved, end)
  } {
    lap_differs never called
  }

  claim only_forgets(marks, old marks) and not steering_mark(instruction, marks).varies()
  claim checkpoint.only_watches_more(old checkpoint)
  claim if (old checkpoint).tracks(end.memory()) { checkpoint.tracks(end.memory()) }
  claim every cell in 0..marks.size, bits: Bits {
    if checkpoint.is_watching(cell, bits) and not (old checkpoint).is_watching(cell, bits) {
      any register in 0..register_count {
        is_steered_by(instruction, register)
          and blames((old marks)[register], threshold, checkpoint.saved, end, cell, bits)
      }
    }
  }

  match instruction {
    :load(_, x) | :store(_, x) | :jump(x) => if x.register is some(base) {
      blame(threshold, base, edit marks, edit checkpoint, end)
    }
    :branch(_, left, x, _) => {
      blame(threshold, left, edit marks, edit checkpoint, end)
      if x.register is some(right) { blame(threshold, right, edit marks, edit checkpoint, end) }
    }
    // A result has just one origin, which shouldn't be one that's been found already.
    :compute(_, _, left, x) => if x.register is some(right)
        and marks[left].varies()
        and marks[right].varies() {
      if is_found(threshold, marks[left], checkpoint, end) {
        marks[left] = steady
      } else if is_found(threshold, marks[right], checkpoint, end) {
        marks[right] = steady
      }
    }
    :set(_, _) | :read(_) | :halt => {}
  }
}

inline fn blame(
  threshold: Bits,
  register: Register,
  edit marks: List<Mark>,
  edit checkpoint: Checkpoint,
  end: State,
) {
  if not marks[register].varies() { return }
  mark = replace(edit marks[register], steady)
  bits = Bits.of(lowest_blamed_bit(threshold, mark, checkpoint.saved, end) + mark.span)
    else lap_differs()
  checkpoint.watch(mark.origin, bits, end)
}

fn is_found(threshold: Bits, mark: Mark, checkpoint: Checkpoint, end: State) -> Bool {
  lowest_blamed_bit(threshold, mark, checkpoint.saved, end)
    < checkpoint.bits_watched_in(mark.origin)
}

// The lowest bit that was marked in the cell which that mark came from.
fn lowest_blamed_bit(threshold: Bits, mark: Mark, start: State, end: State) -> Bits {
  if mark.origin >= start.cells.size { lap_differs() }
  lowest_marked_bit(threshold, start, end, mark.origin)
}

// Only the dirty words of the spare machine are ever put back. And the caller may change a word
// that the job hasn't used, so nothing that's learned may depend on one.
inline fn stays_within(checkpoint: Checkpoint, state: State, instruction: Instruction) -> Bool {
  match instruction {
    :load(_, address) => checkpoint.has_used(state.value(address))
    :store(_, address) => checkpoint.dirty.flags[state.cell_at(address)]
    else => true
  }
}

// The claims are written in terms of this definition, which is never compiled.

// The spare machine has taken that many steps, in the lap's own words, and its marks are right.
pub spec fn is_surveying(
  spare: Spare,
  threshold: Bits,
  steps: Int,
  program: [Instruction],
  start: State,
  period: Int,
) -> Bool {
  spare.state == start.after(program, steps)
    and uses_no_more(program, start, period, steps)
    and survey_is_right(program, start, period, threshold, steps, spare.marks)
}
