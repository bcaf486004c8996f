// What a Confirmer knows between calls, and why a write to a word that its lap doesn't use leaves
// that true.

part of confirm

// Every changed bit is set aside, and each origin is a changed cell that's to blame, however many
// replays have passed it on. Once the lap is known to repeat, nothing has to be blamed.
spec fn can_begin_replay(
  program: [Instruction],
  start: State,
  period: Int,
  dirty: IndexSet,
  first_marks: [Mark],
  stage: Stage,
) -> Bool {
  end = start.after(program, period)
  is_lap(program, start, end, period, dirty)
    and is_steady_outside(dirty, first_marks)
    and agree(start, end, first_marks)
    and if stage is :trying_whole(lap) {
      Finding.repeats(lap).is_true_of(program, start, end, period)
        and every listed in lap.set_aside {
          listed.cell < first_marks.size and first_marks[listed.cell].kept() == 0
        }
    } else {
      origins_suit_twins(program, start, period, first_marks)
    }
}

// The spare machine and its marks are as they'd be if the replay had never paused.
spec fn Confirmer.is_replaying(
  self,
  spare: Spare,
  program: [Instruction],
  start: State,
  period: Int,
  dirty: IndexSet,
) -> Bool {
  first = @progress.first_marks
  can_begin_replay(program, start, period, dirty, first, @stage)
    and @progress.first_dirty_marks.size == dirty.members.size
    and (every at, cell in dirty.members { first.get(cell) == @progress.first_dirty_marks[at] })
    and is_unsteered(program, start, first, @progress.steps)
    and spare.state == start.after(program, @progress.steps)
    and spare.marks == marks_after(program, start, first, @progress.steps)
    and @progress.seen.is_true_of(program, start, first, @progress.steps)
}

// A replay has ended with a finding that's true, or else another can begin.
spec fn Confirmer.may_report(
  self,
  outcome: Finding?,
  spare: Spare,
  program: [Instruction],
  start: State,
  period: Int,
  dirty: IndexSet,
) -> Bool {
  spare.is_confined_to(start, dirty)
    and if outcome is some(finding) {
      finding.is_true_of(program, start, start.after(program, period), period)
    } else {
      can_begin_replay(program, start, period, dirty, spare.marks, @stage)
    }
}

proof fn beginning_survives(
  program: [Instruction],
  start: State,
  period: Int,
  dirty: IndexSet,
  first_marks: [Mark],
  stage: Stage,
  cell: Int,
  value: u32,
) {
  require register_count <= cell < start.cells.size, not start.uses_within(program, period, cell)
  require period >= 1, can_begin_replay(program, start, period, dirty, first_marks, stage)

  spec changed = start.with_cell(cell, value)
  claim can_begin_replay(program, changed, period, dirty, first_marks, stage)

  twins.steps_survive(program, start, cell, value, period)
  prove changed.after(program, period) == start.after(program, period).with_cell(cell, value)
  if stage is :trying_whole(lap) {
    twins.laps_use_alike(program, start, period, cell)
    twins.future_survives(program, start, cell, value)
    control.repeat_alike(program, start, changed, period)
    lap.survives(program, start.after(program, period), cell, value)
  }
}

pub proof fn Confirmer.survives(
  self,
  before: Spare,
  spare: Spare,
  program: [Instruction],
  start: State,
  period: Int,
  dirty: IndexSet,
  cell: Int,
  value: u32,
) {
  require register_count <= cell < start.cells.size, not start.uses_within(program, period, cell)
  require @is_confirming(before, program, start, period, dirty)
  require spare.is_after_write(before, cell, value)

  spec changed = start.with_cell(cell, value)
  claim @is_confirming(spare, program, changed, period, dirty)

  first = if @progress.steps == 0 { spare.marks } else { @progress.first_marks }
  beginning_survives(program, start, period, dirty, first, @stage, cell, value)
  if @progress.steps > 0 {
    twins.steps_survive(program, start, cell, value, period)
    replay.twins_replay_alike(program, start, changed, period, first, @progress.steps)
  }
}
