// Decides whether a suspected repeat is real, from the actual contents of two states.
//
// Every cell that differs between the start of the lap and its end is set aside, from its lowest
// changed bit up. The lap is then replayed, following those bits through each copy and calculation
// (mark.stet). If none reaches a branch or an address, they can't make the next lap go another way.
// If they also end up only in bits that are set aside, the same holds for the lap after that, and
// so on forever.
//
// If no branch or address is made from the kept bits of those cells either, they're set aside
// whole. Otherwise a trial replays the lap without those bits, to see if it really needs them.
//
// A lap may be very long, so it's replayed a few steps at a time, on the spare machine. All of
// this only handles the dirty cells, since it may take many replays, and most of a memory may be
// unused.

part proofs/confirm

import ./bits { Bits, all_bits, common_bits, same_low_bits }
import ./checkpoint { copying_cost }
import ./control { repeats_after }
import ./costs { max_period }
import ./index_set { IndexSet }
import ./lap { Lap, SetAsideCell, is_lap }
import ./machine { Instruction, State, register_count }
import ./mark { Grain, Mark, lower, steady }
import ./replay {
  Seen, agree, covers, has_changed, is_steady_outside, is_unsteered, lap_differs, marks_after,
  origins_suit_twins, refutes, replay_steps,
}
import ./spare { Spare, is_blank, work_done }
import ./twins { controls_twins }

pub type Finding =
  | repeats(Lap)
  // That many of this cell's low bits control the job, and some of them changed during the lap.
  | steered_by(Size, Bits)
  | out_of_allowance

// Works on one suspected lap, and keeps its place between calls.
pub type Confirmer { stage: Stage = :testing, progress: Progress = Progress {} }

// Each stage may take several replays.
type Stage =
  // It's finding out whether the lap repeats.
  | testing
  // This lap does, with some cells set aside in part. A trial will show if they could be whole.
  | trying_whole(Lap)

// How far a replay has got. It has no steps if the next replay is still to begin.
type Progress {
  steps: Int = 0,
  seen: Seen = Seen {},
  // The marks that the dirty cells began it with, and for the proofs, those of all the cells.
  first_dirty_marks: List<Mark> = [],
  first_marks: ProofOnly<List<Mark>> = proof_only([]),
}

// Takes on the lap from `start` to `end`, in which the machine got no input.
pub fn Confirmer.begin(edit spare: Spare, start: State, end: State, dirty: IndexSet) -> Confirmer {
  claim spare.state == old spare.state and result.progress.steps == 0
  claim every program: List<Instruction>, period: Int {
    if is_blank(old spare.marks)
        and (old spare).is_confined_to(start, dirty)
        and period >= 1
        and start.pc == end.pc
        and is_lap(program, start, end, period, dirty) {
      result.is_confirming(spare, program, start, period, dirty)
    }
  } by {
    replay.others_stay(program, start, period, dirty, old spare.marks, period)
    replay.changes_suit_twins(program, start, period, spare.marks)
  }

  mark_changes(dirty, start, end, edit spare.marks)
  Confirmer {}
}

// Replays up to `limit` more steps, and returns none if there's no finding yet. The lap is replayed
// until a value that varies steers it, or the marks spread no further. The work that's done is
// taken off the allowance, and no replay is begun once that's used up.
pub fn Confirmer.resume(
  edit self,
  edit spare: Spare,
  program: [Instruction],
  start: State,
  end: State,
  period: Int,
  dirty: IndexSet,
  limit: Int,
  edit allowance: Int,
) -> Finding? {
  require 1 <= period <= max_period, limit >= 1, dirty.members.size >= register_count
  require start.cells.size == spare.state.cells.size == dirty.flags.size
  spec is_ready = (old self).is_confirming(old spare, program, start, period, dirty)
    and (old self).is_paid_from(old allowance, dirty)
    and end == start.after(program, period)
  claim if is_ready { lap_differs never called }
  claim if is_ready { spare.is_confined_to(start, dirty) }
  claim if is_ready and result is some(finding) { finding.is_true_of(program, start, end, period) }

  claim if is_ready and result is none {
    @is_confirming(spare, program, start, period, dirty)
      and @is_paid_from(allowance, dirty)
      and allowance < old allowance
  }

  claim work_done() == old allowance - allowance
  claim 0 <= old allowance - allowance <= copying_cost(dirty) + limit
  claim if is_ready {
    allowance == old allowance or allowance > -(copying_cost(dirty) + period)
  }

  if @progress.steps == 0 {
    if allowance <= 0 { return :out_of_allowance }
    @progress = Progress {
      first_dirty_marks: dirty.items_of(spare.marks),
      first_marks: proof_only(spare.marks),
    }

    spare.go_to(start, dirty)
    allowance -= copying_cost(dirty)
  }

  prove if is_ready { @is_replaying(spare, program, start, period, dirty) }
  done = @progress.steps
  steerer = @replay_more(edit spare, program, start, period, dirty, min(limit, period - done))
  allowance -= @progress.steps - done
  if steerer is some(mark) {
    // A trial that fails only shows that the lap needs its kept bits.
    if @stage is :trying_whole(_) { return :repeats(@end_trial()) }
    unchanged = common_bits(start.cells[mark.origin], end.cells[mark.origin])
    return :steered_by(mark.origin, unchanged + mark.span)
  }

  if @progress.steps < period { return none }
  match @stage {
    :testing => @end_test_replay(edit spare, program, start, period, dirty)
    :trying_whole(_) => @end_trial_replay(edit spare, program, start, period, dirty)
  }
}

// Replays that many steps, unless it comes to one that's steered. Then it returns that value's
// mark.
fn Confirmer.replay_more(
  edit self,
  edit spare: Spare,
  program: [Instruction],
  start: State,
  period: Int,
  dirty: IndexSet,
  steps: Int,
) -> Mark? {
  require 1 <= steps <= period, 0 <= @progress.steps <= period - steps
  spec is_ready = (old self).is_replaying(old spare, program, start, period, dirty)
  spec done = (old @progress).steps
  claim never panics except [lap_differs]
  claim if is_ready { lap_differs never called }
  claim if is_ready and result is none { @is_replaying(spare, program, start, period, dirty) }
  claim if is_ready { spare.is_confined_to(start, dirty) }
  claim if is_ready and @stage is :testing and result is some(mark) {
    mark.varies() and refutes(program, start, period, mark)
  }

  claim @progress.first_dirty_marks == (old @progress).first_dirty_marks
  claim @stage == old @stage
  claim work_done() == @progress.steps - done
  claim done <= @progress.steps <= done + steps
  claim if result is none { @progress.steps == done + steps }

  spec first = @progress.first_marks
  proof if is_ready { replay.replays_add_up(program, start, first, done, steps) }
  outcome = replay_steps(program, edit spare.state, steps, edit spare.marks)
  taken = if outcome is :steered(_, before) { before } else { steps }
  @progress.steps += taken
  proof if is_ready {
    replay.marks_add_up(program, start, first, done, taken)
    replay.replays_add_up(program, start, first, done, taken)
    replay.others_stay(program, start, period, dirty, first, done + taken)
  }

  match outcome {
    :steered(mark, _) => {
      proof if is_ready and @stage is :testing {
        replay.steering_origin_controls_twins(program, start, period, first, done + taken, mark)
      }

      mark
    }
    :completed(seen) => {
      if seen.reads_input { @progress.seen.reads_input = true }
      if seen.uses_kept_bits { @progress.seen.uses_kept_bits = true }
      none
    }
  }
}

// Nothing steered a replay that was testing the lap. Returns none if it has to be replayed again.
fn Confirmer.end_test_replay(
  edit self,
  edit spare: Spare,
  program: [Instruction],
  start: State,
  period: Int,
  dirty: IndexSet,
) -> Finding? {
  require @stage is :testing, @progress.steps == period >= 1
  require @progress.first_dirty_marks.size == dirty.members.size,
    spare.marks.size == dirty.flags.size
  spec is_ready = (old self).is_replaying(old spare, program, start, period, dirty)
    and (old spare).is_confined_to(start, dirty)
  claim @progress.steps == 0
  claim if is_ready { @may_report(result, spare, program, start, period, dirty) }

  done = replace(edit @progress, Progress {})
  grain = if done.seen.uses_kept_bits { Grain.by_bit } else { :by_cell }
  if widen_if_spread(dirty, done.first_dirty_marks, edit spare.marks, grain) {
    proof if is_ready {
      replay.widened_origins_suit_twins(program, start, done.first_marks, spare.marks, period)
    }

    return none
  }

  set_aside = cells_to_set_aside(dirty, spare.marks, grain)
  lap = Lap { period, set_aside, reads_input: done.seen.reads_input }
  proof if is_ready {
    if grain == :by_cell {
      replay.untouched_lap_is_true(program, start, done.first_marks, lap)
    } else {
      prove covers(done.first_marks, spare.marks)
      replay.closed_lap_is_true(program, start, done.first_marks, lap)
    }
  }

  if not lap.sets_any_aside_in_part() { return :repeats(lap) }
  @begin_trial(lap, dirty, done.first_dirty_marks, edit spare.marks)
  none
}

// The kept bits that a lap uses may not be its cells' own, as when a shift has brought in zeros. So
// it's replayed without them.
inline fn Confirmer.begin_trial(
  edit self,
  take lap: Lap,
  dirty: IndexSet,
  first_dirty_marks: [Mark],
  edit marks: List<Mark>,
) {
  widen(dirty, first_dirty_marks, edit marks)
  keep_nothing(lap.set_aside, edit marks)
  @stage = :trying_whole(lap)
}

// Nothing steered a replay of the trial. Returns none if the lap has to be replayed again.
fn Confirmer.end_trial_replay(
  edit self,
  edit spare: Spare,
  program: [Instruction],
  start: State,
  period: Int,
  dirty: IndexSet,
) -> Finding? {
  require @stage is :trying_whole(_), @progress.steps == period >= 1
  require @progress.first_dirty_marks.size == dirty.members.size,
    spare.marks.size == dirty.flags.size
  spec is_ready = (old self).is_replaying(old spare, program, start, period, dirty)
    and (old spare).is_confined_to(start, dirty)
  claim @progress.steps == 0
  claim if is_ready { @may_report(result, spare, program, start, period, dirty) }

  done = replace(edit @progress, Progress {})
  if widen_if_spread(dirty, done.first_dirty_marks, edit spare.marks, :by_bit) { return none }

  lap = @end_trial()
  whole = lap.with_cells_whole()
  proof if is_ready {
    replay.whole_lap_is_true(program, start, done.first_marks, lap, whole)
  }

  :repeats(whole)
}

// Returns the lap as it was before the trial.
fn Confirmer.end_trial(edit self) -> Lap {
  require @stage is :trying_whole(_)

  :trying_whole(lap) = replace(edit @stage, :testing) else never
  lap
}

// Makes each cell that changed its own origin.
fn mark_changes(dirty: IndexSet, start: State, end: State, edit marks: List<Mark>) {
  require start.cells.size == end.cells.size == dirty.flags.size == marks.size
  claim marks.size == old marks.size
  claim if is_blank(old marks) {
    every cell, flag in dirty.flags {
      marks[cell]
        == if flag {
          Mark.of_change(u32(cell), start.cells[cell], end.cells[cell])
        } else {
          steady
        }
    }
  }

  for at, cell in dirty.members {
    invariant every done in dirty.members[..at] {
      marks[done] == Mark.of_change(done, start.cells[done], end.cells[done])
    }

    invariant every other, flag in dirty.flags { flag or marks[other] == (old marks)[other] }

    marks[cell] = Mark.of_change(cell, start.cells[cell], end.cells[cell])
  }
}

// A cell can depend on a counter and happen not to have changed yet, as its high bits do. If a
// replay has found one, this sets it aside for the next, and returns true.
fn widen_if_spread(
  dirty: IndexSet,
  first_dirty_marks: [Mark],
  edit marks: List<Mark>,
  grain: Grain,
) -> Bool {
  if not has_spread(dirty, first_dirty_marks, marks, grain) { return false }
  widen(dirty, first_dirty_marks, edit marks)
  true
}

// Whether a replay left a cell keeping fewer bits.
fn has_spread(dirty: IndexSet, first_dirty_marks: [Mark], marks: [Mark], grain: Grain) -> Bool {
  require first_dirty_marks.size == dirty.members.size, marks.size == dirty.flags.size
  claim result or every at, cell in dirty.members {
    grain.bits_to_keep(first_dirty_marks[at]) <= grain.bits_to_keep(marks[cell])
  }

  for at, cell in dirty.members {
    if grain.bits_to_keep(marks[cell]) < grain.bits_to_keep(first_dirty_marks[at]) { return true }
  }

  false
}

// Sets aside what was set aside before the replay, as well as what's been added.
fn widen(dirty: IndexSet, first_dirty_marks: [Mark], edit marks: List<Mark>) {
  require first_dirty_marks.size == dirty.members.size, marks.size == dirty.flags.size
  claim marks.size == old marks.size
  claim every cell, flag in dirty.flags { flag or marks[cell] == (old marks)[cell] }
  claim every at, cell in dirty.members {
    marks[cell] == lower(first_dirty_marks[at], (old marks)[cell])
  }

  for at, cell in dirty.members {
    invariant every other, member in dirty.members {
      marks[member]
        == if other < at {
          lower(first_dirty_marks[other], (old marks)[member])
        } else {
          (old marks)[member]
        }
    }

    marks[cell] = lower(first_dirty_marks[at], marks[cell])
  }
}

fn keep_nothing(set_aside: [SetAsideCell], edit marks: List<Mark>) {
  require every listed in set_aside { listed.cell < marks.size }
  claim marks.size == old marks.size
    and every listed in set_aside { marks[listed.cell].kept() == 0 }
  claim every cell, mark in marks {
    mark == (old marks)[cell]
      or (mark.kept() == 0 and any listed in set_aside { listed.cell == cell })
  }

  for listed in set_aside { marks[listed.cell] = Mark.keeping(0, listed.cell) }
}

// This goes by the marks at the end of the lap, and so leaves out a cell that only held something
// stale when it began.
fn cells_to_set_aside(dirty: IndexSet, marks: [Mark], grain: Grain) -> List<SetAsideCell> {
  varying_cells(dirty, marks, grain)
    .map(cell => SetAsideCell { cell, kept: grain.bits_to_keep(marks[cell]) })
}

fn varying_cells(dirty: IndexSet, marks: [Mark], grain: Grain) -> List<u32> {
  require marks.size == dirty.flags.size
  claim every cell in result {
    cell < marks.size and grain.bits_to_keep(marks[cell]) < all_bits
  }

  claim every cell in dirty.members {
    grain.bits_to_keep(marks[cell]) == all_bits or result.has(cell)
  }

  claim every j in 0..result.size {
    every i in 0..j { result[i] < result[j] }
  }

  var cells = List<u32>()
  for at, cell in dirty.members {
    invariant every found in cells {
      found < marks.size
        and grain.bits_to_keep(marks[found]) < all_bits
        and every later in dirty.members[at..] { found != later }
    }

    invariant every j in 0..cells.size {
      every i in 0..j { cells[i] != cells[j] }
    }

    if grain.bits_to_keep(marks[cell]) < all_bits { cells.push(cell) }
  }

  cells.sort()
  cells
}

// The claims are written in terms of these definitions, which are never compiled.

// The finding is true of a lap from `start` to `end`.
pub spec fn Finding.is_true_of(
  self,
  program: [Instruction],
  start: State,
  end: State,
  period: Int,
) -> Bool {
  match self {
    :repeats(lap) => lap.is_true_of(program, end)
      and lap.period == period
      and repeats_after(program, start, period)
    :steered_by(cell, bits) => has_changed(start, end, cell)
      and not same_low_bits(start.cells[cell], end.cells[cell], bits)
      and controls_twins(program, start, period, cell, bits)
    :out_of_allowance => true
  }
}

// It's working on that lap, and is either between replays or partway through one.
pub spec fn Confirmer.is_confirming(
  self,
  spare: Spare,
  program: [Instruction],
  start: State,
  period: Int,
  dirty: IndexSet,
) -> Bool {
  spare.is_confined_to(start, dirty)
    and 0 <= @progress.steps < period
    and if @progress.steps == 0 {
      can_begin_replay(program, start, period, dirty, spare.marks, @stage)
    } else {
      @is_replaying(spare, program, start, period, dirty)
    }
}

// A replay that's under way began while there was some allowance left.
pub spec fn Confirmer.is_paid_from(self, allowance: Int, dirty: IndexSet) -> Bool {
  @progress.steps == 0 or allowance + copying_cost(dirty) + @progress.steps > 0
}
