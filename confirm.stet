// Decides whether a suspected repeat is real, from the actual contents of two states.
//
// Every cell that differs between the start of the lap and its end is set aside, from its lowest
// changed bit up. The lap is then replayed, following those bits through each copy and calculation
// (mark.stet). If none reaches a branch or an address, they can't make the next lap go another way.
// If they also end up only in bits that are set aside, the same holds for the lap after that, and
// so on forever.
//
// If no branch or address is made from the kept bits of those cells either, they're set aside
// whole. Otherwise the lap is replayed without those bits, to see whether it really needs them.
//
// A lap may be very long, so it's replayed a few steps at a time, on a spare machine. All of this
// only handles the dirty cells, since it may take many replays, and most of a memory may be unused.

part survey, proofs/confirm, proofs/refute, proofs/survey, proofs/writes

import ./bits { Bits, agreement, all_bits, common_bits, low_bits_are_masked, same_low_bits }
import ./checkpoint {
  Checkpoint, begins_with_registers, copy_dirty, copying_cost, copying_work, match_outside,
}
import ./control { controls, counted_within, repeats_after }
import ./costs { max_period }
import ./index_set { IndexSet }
import ./machine {
  Instruction, Operand, Register, State, Steps, forever_in_step, in_step, no_input, register_count,
}
import ./mark { Mark, blame_is_fair, blames_right, keeps_no_more, lower, result_mark, steady }
import ./twins { controls_twins, is_twin }

// A cell that's set aside, apart from its low bits. If it keeps none, it's set aside whole.
pub data SetAsideCell { cell: u32, kept: Bits } where kept < all_bits

// Steps that the machine repeats for as long as it gets no input.
pub data Lap { period: Int, set_aside: List<SetAsideCell>, reads_input: Bool }

// All that a confirmed lap says of a machine that gets no input.
pub spec fn Lap.is_true_of(self, program: [Instruction], state: State) -> Bool {
  @period >= 1
    and forever_in_step(program, state, state.after(program, @period))
    and (every other: State {
      if differs_only_in(@set_aside, state, other) { forever_in_step(program, state, other) }
    })
    and (every laps: Steps {
      differs_only_in(@set_aside, state, state.after(program, laps.count * @period))
    })
    and is_increasing(@set_aside)
    and (every listed in @set_aside { not controls(program, state, listed.cell, listed.kept + 1) })
    and if @reads_input {
      reads_within(program, state, @period)
    } else {
      never_reads(program, state)
    }
}

pub spec fn differs_only_in(set_aside: [SetAsideCell], a: State, b: State) -> Bool {
  a.pc == b.pc and a.cells.size == b.cells.size and every cell in 0..a.cells.size {
    a.cells[cell] == b.cells[cell] or any listed in set_aside {
      listed.cell == cell and same_low_bits(a.cells[cell], b.cells[cell], listed.kept)
    }
  }
}

pub spec fn is_increasing(set_aside: [SetAsideCell]) -> Bool {
  every j in 0..set_aside.size {
    every i in 0..j { set_aside[i].cell < set_aside[j].cell }
  }
}

pub spec fn reads_within(program: [Instruction], state: State, limit: Int) -> Bool {
  any steps in 0..limit { state.after(program, steps).is_reading(program) }
}

pub spec fn never_reads(program: [Instruction], state: State) -> Bool {
  every steps: Steps { not state.after(program, steps.count).is_reading(program) }
}

// The first machine comes to the second in that many steps, and stores to none but the dirty cells.
pub spec fn is_lap(
  program: [Instruction],
  start: State,
  end: State,
  period: Int,
  dirty: IndexSet,
) -> Bool {
  end == start.after(program, period)
    and start.keeps_running(program, period)
    and start.stores_within(program, period, dirty.flags)
    and dirty.flags.size == start.cells.size
    and begins_with_registers(dirty)
}

pub spec fn has_changed(start: State, end: State, cell: Int) -> Bool {
  0 <= cell < start.cells.size and start.cells.get(cell) != end.cells.get(cell)
}

pub type Finding =
  | repeats(Lap)
  // That many of this cell's low bits control the job, and some of them changed during the lap.
  | steered_by(Size, Bits)
  | out_of_allowance

spec fn is_blank(marks: [Mark]) -> Bool {
  every mark in marks { mark == steady }
}

// The plain steps that a call has taken, and the copying that it has done.
pub spec fn work() -> Int { State.step.calls.size + copying_work() }

// The finding is true of a lap from `start` to `end`.
pub spec fn Finding.is_true_of(
  self,
  program: [Instruction],
  start: State,
  end: State,
  period: Int,
) -> Bool {
  match self {
    :repeats(lap) => lap.is_true_of(program, end)
      and lap.period == period
      and repeats_after(program, start, period)
    :steered_by(cell, bits) => has_changed(start, end, cell)
      and not same_low_bits(start.cells[cell], end.cells[cell], bits)
      and controls_twins(program, start, period, cell, bits)
    :out_of_allowance => true
  }
}

// Works on one lap at a time, and keeps its place between calls.
pub type Confirmer {
  pub readonly is_busy: Bool = false,
  // Only the dirty cells are copied for a replay, so the others are kept as the job's are.
  pub readonly spare: State,
  marks: List<Mark>,
  progress: Progress = Progress {},
  // The lap, once it's known to repeat, while it's tried with its cells set aside whole.
  in_part: Lap? = none,
}
  claim @marks.size == @spare.cells.size

// How far a replay has got. It has no steps if the next replay is still to begin.
type Progress {
  steps: Int = 0,
  seen: Seen = Seen {},
  // The marks that the dirty cells began it with, and for the proofs, those of all the cells.
  first_dirty_marks: List<Mark> = [],
  first_marks: ProofOnly<List<Mark>> = proof_only([]),
}

// What a replay has met so far.
data Seen {
  reads_input: Bool = false,
  // A branch or an address was made from the kept bits of something that changes.
  uses_kept_bits: Bool = false,
}

pub fn Confirmer.new(state: State) -> Confirmer {
  Confirmer { spare: state, marks: List.filled(state.cells.size, steady) }
}

// Makes the spare machine like the job's. That has to be done before the dirty cells are
// forgotten.
pub fn Confirmer.catch_up(edit self, state: State, dirty: IndexSet) {
  copy_dirty(dirty, state, edit @spare)
}

// The caller has changed a cell. If a lap is being worked on, it mustn't use that one.
pub fn Confirmer.note_write(edit self, cell: Size, value: u32) {
  require cell < @spare.cells.size
  claim @is_after_write(old self, cell, value)

  @spare.cells[cell] = value
}

// Takes on the lap from `start` to `end`, in which the machine got no input.
pub fn Confirmer.begin(edit self, start: State, end: State, dirty: IndexSet) {
  claim @is_busy and @spare == old @spare and @progress.steps == old @progress.steps
  claim every program: List<Instruction>, period: Int {
    if (old self).is_clear()
        and (old self).is_confined_to(start, dirty)
        and period >= 1
        and start.pc == end.pc
        and is_lap(program, start, end, period, dirty) {
      @is_confirming(program, start, period, dirty)
    }
  } by {
    others_stay(program, start, period, dirty, old @marks, period)
    changes_suit_twins(program, start, period, @marks)
  }

  mark_changes(dirty, start, end, edit @marks)
  @is_busy = true
}

// Drops the lap, whether or not there's been a finding.
pub fn Confirmer.clear(edit self, dirty: IndexSet) {
  require dirty.flags.size == @spare.cells.size
  claim @spare == old @spare and not @is_busy and @progress.steps == 0 and @in_part is none
  claim if is_steady_outside(dirty, old @marks) { is_blank(@marks) }

  for cell in dirty.members { @marks[cell] = steady }

  @progress = Progress {}
  @in_part = none
  @is_busy = false
}

// Replays up to `limit` more steps, and returns none if there's no finding yet. The lap is replayed
// until a value that varies steers it, or the marks spread no further. The work that's done is
// taken off the allowance, and no replay is begun once that's used up.
pub fn Confirmer.resume(
  edit self,
  program: [Instruction],
  start: State,
  end: State,
  period: Int,
  dirty: IndexSet,
  limit: Int,
  edit allowance: Int,
) -> Finding? {
  require 1 <= period <= max_period, limit >= 1, dirty.members.size >= register_count
  require start.cells.size == @spare.cells.size == dirty.flags.size
  spec is_ready = (old self).is_confirming(program, start, period, dirty)
    and (old self).is_paid_from(old allowance, dirty)
    and end == start.after(program, period)
  claim if is_ready { lap_differs never called }
  claim if is_ready { @is_busy and @is_confined_to(start, dirty) }
  claim if is_ready and result is some(finding) { finding.is_true_of(program, start, end, period) }

  claim if is_ready and result is none {
    @is_confirming(program, start, period, dirty)
      and @is_paid_from(allowance, dirty)
      and allowance < old allowance
  }

  claim work() == old allowance - allowance
  claim 0 <= old allowance - allowance <= copying_cost(dirty) + limit
  claim if is_ready {
    allowance == old allowance or allowance > -(copying_cost(dirty) + period)
  }

  if @progress.steps == 0 {
    if allowance <= 0 { return :out_of_allowance }
    @progress = Progress {
      first_dirty_marks: dirty.items_of(@marks),
      first_marks: proof_only(@marks),
    }

    copy_dirty(dirty, start, edit @spare)
    allowance -= copying_cost(dirty)
  }

  prove if is_ready { @is_replaying(program, start, period, dirty) }
  done = @progress.steps
  steerer = @replay_more(program, start, period, dirty, min(limit, period - done))
  allowance -= @progress.steps - done
  if steerer is some(mark) {
    if @in_part.take() is some(lap) { return :repeats(lap) }
    unchanged = common_bits(start.cells[mark.origin], end.cells[mark.origin])
    return :steered_by(mark.origin, unchanged + mark.span)
  }

  if @progress.steps < period { return none }
  @end_replay(program, start, period, dirty)
}

// Replays that many steps, unless it comes to one that's steered. Then it returns that value's
// mark.
fn Confirmer.replay_more(
  edit self,
  program: [Instruction],
  start: State,
  period: Int,
  dirty: IndexSet,
  steps: Int,
) -> Mark? {
  require 1 <= steps <= period, 0 <= @progress.steps <= period - steps
  spec is_ready = (old self).is_replaying(program, start, period, dirty)
  spec done = (old @progress).steps
  claim never panics except [lap_differs]
  claim if is_ready { lap_differs never called }
  claim if is_ready and result is none { @is_replaying(program, start, period, dirty) }
  claim if is_ready { @is_confined_to(start, dirty) }
  claim if is_ready and @in_part is none and result is some(mark) {
    mark.varies() and refutes(program, start, period, mark)
  }

  claim @is_busy == old @is_busy
    and @progress.first_dirty_marks == (old @progress).first_dirty_marks
  claim @in_part == old @in_part
  claim work() == @progress.steps - done
  claim done <= @progress.steps <= done + steps
  claim if result is none { @progress.steps == done + steps }

  spec first = @progress.first_marks
  proof if is_ready { replays_add_up(program, start, first, done, steps) }
  outcome = replay(program, edit @spare, steps, edit @marks)
  taken = if outcome is :steered(_, before) { before } else { steps }
  @progress.steps += taken
  proof if is_ready {
    marks_add_up(program, start, first, done, taken)
    replays_add_up(program, start, first, done, taken)
    others_stay(program, start, period, dirty, first, done + taken)
  }

  match outcome {
    :steered(mark, _) => {
      proof if is_ready and @in_part is none {
        steering_origin_controls_twins(program, start, period, first, done + taken, mark)
      }

      mark
    }
    :completed(seen) => {
      if seen.reads_input { @progress.seen.reads_input = true }
      if seen.uses_kept_bits { @progress.seen.uses_kept_bits = true }
      none
    }
  }
}

// Returns none if the lap has to be replayed again.
fn Confirmer.end_replay(
  edit self,
  program: [Instruction],
  start: State,
  period: Int,
  dirty: IndexSet,
) -> Finding? {
  require @progress.steps == period >= 1
  require @progress.first_dirty_marks.size == dirty.members.size, @marks.size == dirty.flags.size
  spec is_ready = (old self).is_replaying(program, start, period, dirty)
    and (old self).is_confined_to(start, dirty)
  claim @is_busy == old @is_busy and @progress.steps == 0
  claim if is_ready { @is_confined_to(start, dirty) }
  claim if is_ready and result is some(finding) {
    finding.is_true_of(program, start, start.after(program, period), period)
  }

  claim if is_ready and result is none {
    can_begin_replay(program, start, period, dirty, @marks, @in_part)
  }

  spec before = @progress.first_marks
  done = replace(edit @progress, Progress {})
  is_whole = @in_part is none and not done.seen.uses_kept_bits
  if has_spread(dirty, done.first_dirty_marks, @marks, is_whole) {
    // A cell can depend on a counter and happen not to have changed yet, as its high bits do.
    widen(dirty, done.first_dirty_marks, edit @marks)
    proof if is_ready and @in_part is none {
      widened_origins_suit_twins(program, start, before, @marks, period)
    }

    return none
  }

  if @in_part.take() is some(lap) {
    whole = Lap {
      ..lap,
      set_aside: lap.set_aside.map(listed => SetAsideCell { ..listed, kept: 0 }),
    }

    proof if is_ready { whole_lap_is_true(program, start, before, lap, whole) }
    return :repeats(whole)
  }

  // This leaves out a cell that only held something stale when the lap began.
  set_aside = cells_in(dirty, @marks, is_whole)
    .map(cell => SetAsideCell { cell, kept: kept_by(@marks[cell], is_whole) })
  lap = Lap { period, set_aside, reads_input: done.seen.reads_input }
  proof if is_ready {
    if is_whole {
      untouched_lap_is_true(program, start, before, lap)
    } else {
      prove covers(before, @marks)
      closed_lap_is_true(program, start, before, lap)
    }
  }

  if lap.set_aside.all(listed => listed.kept == 0) { return :repeats(lap) }

  // The bits that were used may not be these cells' own, as when a shift has brought in zeros.
  widen(dirty, done.first_dirty_marks, edit @marks)
  keep_nothing(lap.set_aside, edit @marks)
  @in_part = lap
  none
}

// Makes each cell that changed its own origin.
fn mark_changes(dirty: IndexSet, start: State, end: State, edit marks: List<Mark>) {
  require start.cells.size == end.cells.size == dirty.flags.size == marks.size
  claim marks.size == old marks.size
  claim if is_blank(old marks) {
    every cell, flag in dirty.flags {
      marks[cell]
        == if flag {
          Mark.of_change(u32(cell), start.cells[cell], end.cells[cell])
        } else {
          steady
        }
    }
  }

  for at, cell in dirty.members {
    invariant every done in dirty.members[..at] {
      marks[done] == Mark.of_change(done, start.cells[done], end.cells[done])
    }

    invariant every other, flag in dirty.flags { flag or marks[other] == (old marks)[other] }

    marks[cell] = Mark.of_change(cell, start.cells[cell], end.cells[cell])
  }
}

// How many bits a cell with that mark keeps, if cells are or aren't set aside whole.
fn kept_by(mark: Mark, is_whole: Bool) -> Bits {
  if is_whole and not mark.is_steady() { 0 } else { mark.kept() }
}

// Whether a replay left a cell keeping fewer bits. `first_marks` are those of the dirty cells.
fn has_spread(dirty: IndexSet, first_marks: [Mark], marks: [Mark], is_whole: Bool) -> Bool {
  require first_marks.size == dirty.members.size, marks.size == dirty.flags.size
  claim result or every at, cell in dirty.members {
    kept_by(first_marks[at], is_whole) <= kept_by(marks[cell], is_whole)
  }

  for at, cell in dirty.members {
    if kept_by(marks[cell], is_whole) < kept_by(first_marks[at], is_whole) { return true }
  }

  false
}

// Sets aside what was set aside before the replay, as well as what's been added.
fn widen(dirty: IndexSet, first_marks: [Mark], edit marks: List<Mark>) {
  require first_marks.size == dirty.members.size, marks.size == dirty.flags.size
  claim marks.size == old marks.size
  claim every cell, flag in dirty.flags { flag or marks[cell] == (old marks)[cell] }
  claim every at, cell in dirty.members { marks[cell] == lower(first_marks[at], (old marks)[cell]) }

  for at, cell in dirty.members {
    invariant every other, member in dirty.members {
      marks[member]
        == if other < at {
          lower(first_marks[other], (old marks)[member])
        } else {
          (old marks)[member]
        }
    }

    marks[cell] = lower(first_marks[at], marks[cell])
  }
}

fn keep_nothing(set_aside: [SetAsideCell], edit marks: List<Mark>) {
  require every listed in set_aside { listed.cell < marks.size }
  claim marks.size == old marks.size
    and every listed in set_aside { marks[listed.cell].kept() == 0 }
  claim every cell, mark in marks {
    mark == (old marks)[cell]
      or (mark.kept() == 0 and any listed in set_aside { listed.cell == cell })
  }

  for listed in set_aside { marks[listed.cell] = Mark.keeping(0, listed.cell) }
}

fn cells_in(dirty: IndexSet, marks: [Mark], is_whole: Bool) -> List<u32> {
  require marks.size == dirty.flags.size
  claim every cell in result {
    cell < marks.size and kept_by(marks[cell], is_whole) < all_bits
  }

  claim every cell in dirty.members {
    kept_by(marks[cell], is_whole) == all_bits or result.has(cell)
  }

  claim every j in 0..result.size {
    every i in 0..j { result[i] < result[j] }
  }

  var cells = List<u32>()
  for at, cell in dirty.members {
    invariant every found in cells {
      found < marks.size
        and kept_by(marks[found], is_whole) < all_bits
        and every later in dirty.members[at..] { found != later }
    }

    invariant every j in 0..cells.size {
      every i in 0..j { cells[i] != cells[j] }
    }

    if kept_by(marks[cell], is_whole) < all_bits { cells.push(cell) }
  }

  cells.sort()
  cells
}

type Replay = completed(Seen) | steered(mark: Mark, steps: Int)

fn replay(
  program: [Instruction],
  edit state: State,
  period: Int,
  edit marks: List<Mark>,
) -> Replay {
  require period >= 1, marks.size == state.cells.size

  spec start = old state

  claim if start.keeps_running(program, period) { lap_differs never called }
  claim if result is :completed(seen) {
    is_unsteered(program, start, old marks, period)
      and seen.is_true_of(program, start, old marks, period)
  }

  claim if result is :steered(mark, steps) {
    is_first_steered(program, start, old marks, steps, mark)
  }

  spec taken = if result is :steered(_, steps) { steps } else { period }
  claim State.step.calls.size == taken and 0 <= taken <= period
  claim state == start.after(program, taken)
  claim marks == marks_after(program, start, old marks, taken)

  var seen = Seen {}
  for steps in 0..period {
    invariant state == start.after(program, steps) and State.step.calls.size == steps

    // The marks keep pace with the machine.
    invariant marks == marks_after(program, start, old marks, steps)

    if state.stop(program) is not none { lap_differs() }
    instruction = program[state.pc]
    mark = steering_mark(instruction, marks)
    if mark.varies() { return :steered(mark, steps) }

    if not mark.is_steady() { seen.uses_kept_bits = true }
    if state.is_reading(program) { seen.reads_input = true }
    if target_mark(state, instruction, marks) is some((cell, passed_on)) { marks[cell] = passed_on }

    state.step(program, no_input)
  }

  :completed(seen)
}

// A replay or a survey has gone astray, which is proved never to happen.
pub fn lap_differs() -> never {
  panic("the replay of a lap didn't go the way that the job did")
}

// The mark of what decides an instruction's address, or where the machine goes next.
fn steering_mark(instruction: Instruction, marks: [Mark]) -> Mark {
  require marks.size >= register_count
  claim never panics

  match instruction {
    :load(_, operand) | :store(_, operand) | :jump(operand) => mark_of(operand, marks)
    :branch(_, left, right, _) => lower(marks[left], mark_of(right, marks))
    :set(_, _) | :compute(_, _, _, _) | :read(_) | :halt => steady
  }
}

// The cell that an instruction sets, and the mark of the value that it puts there.
inline fn target_mark(state: State, instruction: Instruction, marks: [Mark]) -> (Size, Mark)? {
  require marks.size == state.cells.size
  require if instruction is :load(_, address) { state.cell_at(address) < marks.size }
  claim never panics

  match instruction {
    :set(to, from) => (to, mark_of(from, marks))
    :compute(operation, to, left, right) =>
      (to, result_mark(operation, marks[left], mark_of(right, marks), state.value(right)))
    :load(to, address) => (to, marks[state.cell_at(address)])
    :store(from, address) => (state.cell_at(address), marks[from])
    :read(to) => (to, steady)
    :branch(_, _, _, _) | :jump(_) | :halt => none
  }
}

fn mark_of(operand: Operand, marks: [Mark]) -> Mark {
  if operand.register is some(base) { marks[base] } else { steady }
}

// The claims are written in terms of these definitions, which are never compiled.

// Outside the dirty cells, the spare machine is like `start`, and every mark is steady.
pub spec fn Confirmer.is_confined_to(self, start: State, dirty: IndexSet) -> Bool {
  is_confined(dirty, start, @spare, @marks)
}

// It's like the earlier one, but for that cell of its spare machine.
pub spec fn Confirmer.is_after_write(self, before: Confirmer, cell: Int, value: u32) -> Bool {
  0 <= cell < before.spare.cells.size
    and identical(self, Confirmer { ..before, spare: before.spare.with_cell(cell, value) })
}

pub spec fn Confirmer.is_clear(self) -> Bool {
  is_blank(@marks) and @progress.steps == 0 and @in_part is none
}

// It's working on that lap, and is either between replays or partway through one.
pub spec fn Confirmer.is_confirming(
  self,
  program: [Instruction],
  start: State,
  period: Int,
  dirty: IndexSet,
) -> Bool {
  @is_busy
    and @is_confined_to(start, dirty)
    and 0 <= @progress.steps < period
    and if @progress.steps == 0 {
      can_begin_replay(program, start, period, dirty, @marks, @in_part)
    } else {
      @is_replaying(program, start, period, dirty)
    }
}

// A replay that's under way began while there was some allowance left.
pub spec fn Confirmer.is_paid_from(self, allowance: Int, dirty: IndexSet) -> Bool {
  @progress.steps == 0 or allowance + copying_cost(dirty) + @progress.steps > 0
}
