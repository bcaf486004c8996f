// Why a lap whose replay met nothing but steady branches and addresses repeats forever.

part of replay

// The two states are the same, apart from the bits that the marks don't keep.
pub spec fn agree(a: State, b: State, marks: [Mark]) -> Bool {
  a.pc == b.pc
    and a.cells.size == marks.size
    and b.cells.size == marks.size
    and every cell in 0..marks.size {
      same_low_bits(a.cells[cell], b.cells[cell], marks[cell].kept())
    }
}

// No cell keeps more bits in the first list than in the second.
pub spec fn covers(wide: [Mark], narrow: [Mark]) -> Bool {
  wide.size == narrow.size
    and every cell in 0..wide.size { wide[cell].kept() <= narrow[cell].kept() }
}

// The machine can take a step, and nothing that varies decides how.
pub spec fn is_steady_step(program: [Instruction], state: State, marks: [Mark]) -> Bool {
  marks.size == state.cells.size
    and state.stop(program) is none
    and not steering_mark(program[state.pc], marks).varies()
}

pub spec fn next_marks(program: [Instruction], state: State, marks: [Mark]) -> [Mark] {
  opaque

  claim result.size == marks.size

  if not is_steady_step(program, state, marks) { return marks }
  (cell, mark) = target_mark(state, program[state.pc], marks) else return marks
  marks.with_item_at(cell, mark)
}

pub spec fn marks_after(
  program: [Instruction],
  start: State,
  first_marks: [Mark],
  steps: Int,
) -> [Mark] {
  claim result.size == first_marks.size

  if steps <= 0 { return first_marks }
  before = marks_after(program, start, first_marks, steps - 1)
  next_marks(program, start.after(program, steps - 1), before)
}

pub spec fn is_unsteered(
  program: [Instruction],
  start: State,
  first_marks: [Mark],
  steps: Int,
) -> Bool {
  every step in 0..steps {
    is_steady_step(
      program,
      start.after(program, step),
      marks_after(program, start, first_marks, step),
    )
  }
}

// Not even the kept bits of anything that changes have steered those steps.
spec fn is_untouched(
  program: [Instruction],
  start: State,
  first_marks: [Mark],
  steps: Int,
) -> Bool {
  every step in 0..steps {
    program.get(start.after(program, step).pc) is some(instruction)
      and first_marks.size >= register_count
      and steering_mark(instruction, marks_after(program, start, first_marks, step)).is_steady()
  }
}

pub spec fn Seen.is_true_of(
  self,
  program: [Instruction],
  start: State,
  first_marks: [Mark],
  steps: Int,
) -> Bool {
  @reads_input == reads_within(program, start, steps)
    and (@uses_kept_bits or is_untouched(program, start, first_marks, steps))
}

// That step is the first to be steered, and this is the mark of what steers it.
spec fn is_first_steered(
  program: [Instruction],
  start: State,
  first_marks: [Mark],
  steps: Int,
  mark: Mark,
) -> Bool {
  steps >= 0
    and mark.varies()
    and first_marks.size == start.cells.size
    and is_unsteered(program, start, first_marks, steps)
    and program.get(start.after(program, steps).pc) is some(instruction)
    and steering_mark(instruction, marks_after(program, start, first_marks, steps)) == mark
}

// Each cell has its first mark, or the one that the replay left there if that's lower.
spec fn is_widened(wider: [Mark], first_marks: [Mark], marks: [Mark]) -> Bool {
  wider.size == first_marks.size
    and marks.size == first_marks.size
    and every cell in 0..first_marks.size { wider[cell] == lower(first_marks[cell], marks[cell]) }
}

// What a Confirmer has found when it reports a repeat.
spec fn is_closed(program: [Instruction], start: State, first_marks: [Mark], period: Int) -> Bool {
  period >= 1
    and is_unsteered(program, start, first_marks, period)
    and agree(start, start.after(program, period), first_marks)
    and covers(first_marks, marks_after(program, start, first_marks, period))
}

pub spec fn is_steady_outside(dirty: IndexSet, marks: [Mark]) -> Bool {
  marks.size == dirty.flags.size
    and every cell, flag in dirty.flags { flag or marks[cell] == steady }
}

// A cell that isn't dirty is as it was at the start, and is steady.
pub spec fn is_confined(dirty: IndexSet, start: State, state: State, marks: [Mark]) -> Bool {
  match_outside(dirty.flags, start.cells, state.cells) and is_steady_outside(dirty, marks)
}

// How far into its lap a machine is after that many steps.
spec fn phase(steps: Int, period: Int) -> Int {
  claim if period >= 1 { 0 <= result < period }

  if steps < period or period < 1 { max(steps, 0) } else { phase(steps - period, period) }
}

pub proof fn marks_add_up(
  program: [Instruction],
  start: State,
  first_marks: [Mark],
  done: Int,
  steps: Int,
) {
  require done >= 0, steps >= 0

  spec paused = start.after(program, done)
  claim paused.after(program, steps) == start.after(program, done + steps)
  claim marks_after(program, paused, marks_after(program, start, first_marks, done), steps)
    == marks_after(program, start, first_marks, done + steps)

  if steps > 0 { marks_add_up(program, start, first_marks, done, steps - 1) }
}

// A replay that pauses after `done` steps meets the same things as one that doesn't.
pub proof fn replays_add_up(
  program: [Instruction],
  start: State,
  first_marks: [Mark],
  done: Int,
  steps: Int,
) {
  require done >= 0, steps >= 0, is_unsteered(program, start, first_marks, done)

  spec paused = start.after(program, done)
  claim if start.keeps_running(program, done + steps) { paused.keeps_running(program, steps) }
  claim if is_unsteered(program, paused, marks_after(program, start, first_marks, done), steps) {
    is_unsteered(program, start, first_marks, done + steps)
  }

  claim if is_untouched(program, start, first_marks, done)
      and is_untouched(program, paused, marks_after(program, start, first_marks, done), steps) {
    is_untouched(program, start, first_marks, done + steps)
  }

  claim reads_within(program, start, done + steps)
    == (reads_within(program, start, done) or reads_within(program, paused, steps))

  marks = marks_after(program, start, first_marks, done)

  prove every step in done..done + steps {
    start.after(program, step) == paused.after(program, step - done)
      and marks_after(program, start, first_marks, step)
        == marks_after(program, paused, marks, step - done)
  }
}

pub proof fn others_stay(
  program: [Instruction],
  start: State,
  period: Int,
  dirty: IndexSet,
  first_marks: [Mark],
  steps: Int,
) {
  require is_lap(program, start, start.after(program, period), period, dirty)
  require is_steady_outside(dirty, first_marks), 0 <= steps <= period
  claim is_confined(
    dirty,
    start,
    start.after(program, steps),
    marks_after(program, start, first_marks, steps),
  )

  if steps > 0 {
    others_stay(program, start, period, dirty, first_marks, steps - 1)
  }
}

// The bits that are kept after a step are made from bits that were kept before it.
proof fn kept_from_kept(program: [Instruction], state: State, marks: [Mark]) {
  require is_steady_step(program, state, marks)

  spec next = next_marks(program, state, marks)
  claim every cell in 0..marks.size {
    control.target_cell(program, state) == cell or next[cell] == marks[cell]
  }

  claim if control.target_cell(program, state) is some(target) {
    0 <= target < marks.size and every cell in 0..marks.size {
      control.counted_in_source(program, state, cell, next[target].kept()) <= marks[cell].kept()
    }
  }

  if program[state.pc] is :compute(operation, _, left, right) {
    keeps_no_more(operation, marks[left], mark_of(right, marks), state.value(right))
  }
}

proof fn one_step(program: [Instruction], a: State, b: State, marks: [Mark]) {
  require agree(a, b, marks), is_steady_step(program, a, marks)
  claim in_step(program, a, b)
  claim agree(
    a.stepped(program, no_input),
    b.stepped(program, no_input),
    next_marks(program, a, marks),
  )
  claim control.target_cell(program, a) == control.target_cell(program, b)
  claim if control.target_cell(program, a) is some(target) {
    0 <= target < marks.size and every cell in 0..marks.size {
      control.counted_in_source(program, b, cell, next_marks(program, a, marks)[target].kept())
        <= marks[cell].kept()
    }
  }

  kept_from_kept(program, a, marks)
  if control.target_cell(program, a) is some(target) {
    control.effects_alike(program, a, b, next_marks(program, a, marks)[target].kept())
  }
}

proof fn many_steps(
  program: [Instruction],
  start: State,
  other: State,
  first_marks: [Mark],
  steps: Int,
) {
  require agree(start, other, first_marks), is_unsteered(program, start, first_marks, steps)
  claim agree(
    start.after(program, steps),
    other.after(program, steps),
    marks_after(program, start, first_marks, steps),
  )

  if steps > 0 {
    many_steps(program, start, other, first_marks, steps - 1)
    marks = marks_after(program, start, first_marks, steps - 1)
    one_step(program, start.after(program, steps - 1), other.after(program, steps - 1), marks)
  }
}

// Any state that agrees with the start takes the same lap, and then agrees with the start again.
proof fn every_lap(
  program: [Instruction],
  start: State,
  other: State,
  first_marks: [Mark],
  period: Int,
  steps: Int,
) {
  require is_closed(program, start, first_marks, period), agree(start, other, first_marks)
  claim in_step(program, start.after(program, phase(steps, period)), other.after(program, steps))
  decreases max(steps, 0)

  if steps < period {
    done = max(steps, 0)
    many_steps(program, start, other, first_marks, done)
    marks = marks_after(program, start, first_marks, done)
    one_step(program, start.after(program, done), other.after(program, done), marks)
  } else {
    // One lap on, the other state agrees with the start again, so the argument repeats.
    many_steps(program, start, other, first_marks, period)
    every_lap(program, start, other.after(program, period), first_marks, period, steps - period)
    machine.steps_add_up(program, other, period, steps - period)
  }
}

proof fn never_part(
  program: [Instruction],
  start: State,
  first_marks: [Mark],
  period: Int,
  a: State,
  b: State,
) {
  require is_closed(program, start, first_marks, period),
    agree(start, a, first_marks),
    agree(start, b, first_marks)
  claim forever_in_step(program, a, b)

  prove every steps: Steps {
    in_step(program, a.after(program, steps.count), b.after(program, steps.count))
  } by {
    every_lap(program, start, a, first_marks, period, steps.count)
    every_lap(program, start, b, first_marks, period, steps.count)
  }
}

proof fn reads_alike(
  program: [Instruction],
  start: State,
  other: State,
  first_marks: [Mark],
  period: Int,
) {
  require is_closed(program, start, first_marks, period), agree(start, other, first_marks)
  claim if reads_within(program, start, period) {
    reads_within(program, other, period)
  } else {
    never_reads(program, other)
  }

  prove every steps: Steps {
    other.after(program, steps.count).pc == start.after(program, phase(steps.count, period)).pc
  } by {
    every_lap(program, start, other, first_marks, period, steps.count)
  }
}

// After any number of laps, it differs from the first lap's end only in bits that weren't kept
// there.
proof fn whole_laps(
  program: [Instruction],
  start: State,
  first_marks: [Mark],
  period: Int,
  laps: Int,
) {
  require is_closed(program, start, first_marks, period)

  spec end = start.after(program, period)
  claim agree(
    end,
    end.after(program, laps * period),
    marks_after(program, start, first_marks, period),
  )

  if laps > 0 {
    whole_laps(program, start, first_marks, period, laps - 1)
    many_steps(program, start, end.after(program, (laps - 1) * period), first_marks, period)
    machine.steps_add_up(program, end, (laps - 1) * period, period)
  }
}

// At any point of any lap, a bit that isn't kept never reaches a branch or an address.
proof fn never_steers(
  program: [Instruction],
  start: State,
  other: State,
  first_marks: [Mark],
  period: Int,
  done: Int,
  cell: Int,
  steps: Int,
) {
  require is_closed(program, start, first_marks, period), agree(start, other, first_marks)
  require 0 <= done <= period, 0 <= cell < first_marks.size
  claim counted_within(program, other.after(program, done), cell, steps)
    <= marks_after(program, start, first_marks, done)[cell].kept()
  decreases (max(steps, 0), done)

  many_steps(program, start, other, first_marks, done)
  now = other.after(program, done)
  if done == period {
    never_steers(program, start, now, first_marks, period, 0, cell, steps)
  } else {
    marks = marks_after(program, start, first_marks, done)
    kept_from_kept(program, start.after(program, done), marks)
    one_step(program, start.after(program, done), now, marks)
    prove not (marks[cell].varies() and control.steers_now(program, now, cell))
    if steps > 0 {
      assigned = control.target_cell(program, now)
      if assigned != cell {
        never_steers(program, start, other, first_marks, period, done + 1, cell, steps - 1)
      }

      if assigned is some(target) {
        never_steers(program, start, other, first_marks, period, done + 1, target, steps - 1)
        control.more_bits_need_more(
          program,
          now,
          cell,
          counted_within(program, other.after(program, done + 1), target, steps - 1),
          marks_after(program, start, first_marks, done + 1)[target].kept(),
        )
      }
    }
  }
}

proof fn never_controls(
  program: [Instruction],
  start: State,
  other: State,
  first_marks: [Mark],
  period: Int,
) {
  require is_closed(program, start, first_marks, period), agree(start, other, first_marks)
  claim every cell, mark in first_marks { not controls(program, other, cell, mark.kept() + 1) }

  prove every cell in 0..first_marks.size, steps: Steps {
    counted_within(program, other, cell, steps.count) <= first_marks[cell].kept()
  } by {
    never_steers(program, start, other, first_marks, period, 0, cell, steps.count)
  }
}

pub proof fn closed_lap_is_true(
  program: [Instruction],
  start: State,
  first_marks: [Mark],
  lap: Lap,
) {
  require is_closed(program, start, first_marks, lap.period)
  require every listed in lap.set_aside {
    listed.cell < first_marks.size and first_marks[listed.cell].kept() <= listed.kept
  }

  require every cell, mark in marks_after(program, start, first_marks, lap.period) {
    not mark.varies()
      or any listed in lap.set_aside { listed.cell == cell and listed.kept <= mark.kept() }
  }

  require is_increasing(lap.set_aside)
  require lap.reads_input == reads_within(program, start, lap.period)
  claim lap.is_true_of(program, start.after(program, lap.period))
  claim repeats_after(program, start, lap.period)

  end = start.after(program, lap.period)

  // The next lap ends in a state that agrees with the start too.
  many_steps(program, start, end, first_marks, lap.period)

  // So the job goes the same way from there as from here.
  never_part(program, start, first_marks, lap.period, end, end.after(program, lap.period))

  reads_alike(program, start, end, first_marks, lap.period)
  never_controls(program, start, start, first_marks, lap.period)
  never_controls(program, start, end, first_marks, lap.period)
  prove every laps: Steps {
    differs_only_in(lap.set_aside, end, end.after(program, laps.count * lap.period))
  } by {
    whole_laps(program, start, first_marks, lap.period, laps.count)
  }

  prove every other: State {
    if differs_only_in(lap.set_aside, end, other) { forever_in_step(program, end, other) }
  } by {
    never_part(program, start, first_marks, lap.period, end, other)
  }
}

// The same marks, with every cell that isn't steady set aside whole.
spec fn made_whole(marks: [Mark]) -> [Mark] {
  claim result.size == marks.size
  claim every cell, mark in marks {
    result[cell].kept() == Grain.by_cell.bits_to_keep(mark)
      and result[cell].is_steady() == mark.is_steady()
  }

  marks.map(mark => if mark.is_steady() { mark } else { Mark.keeping(0, mark.origin) })
}

spec fn is_steady_alike(a: [Mark], b: [Mark]) -> Bool {
  a.size == b.size and every cell in 0..a.size { a[cell].is_steady() == b[cell].is_steady() }
}

proof fn step_is_steady_alike(program: [Instruction], state: State, a: [Mark], b: [Mark]) {
  require is_steady_alike(a, b), is_steady_step(program, state, a)
  require steering_mark(program[state.pc], a).is_steady()
  claim is_steady_step(program, state, b)
  claim is_steady_alike(next_marks(program, state, a), next_marks(program, state, b))
}

// Which values are steady doesn't depend on how many bits the others keep.
proof fn stays_untouched(
  program: [Instruction],
  start: State,
  first_marks: [Mark],
  other: [Mark],
  steps: Int,
) {
  require is_steady_alike(first_marks, other), steps >= 0
  require is_unsteered(program, start, first_marks, steps),
    is_untouched(program, start, first_marks, steps)
  claim is_unsteered(program, start, other, steps)
  claim is_steady_alike(
    marks_after(program, start, first_marks, steps),
    marks_after(program, start, other, steps),
  )

  if steps > 0 {
    stays_untouched(program, start, first_marks, other, steps - 1)
    step_is_steady_alike(
      program,
      start.after(program, steps - 1),
      marks_after(program, start, first_marks, steps - 1),
      marks_after(program, start, other, steps - 1),
    )
  }
}

// A replay that used no kept bits would have gone the same way if there had been none.
pub proof fn untouched_lap_is_true(
  program: [Instruction],
  start: State,
  first_marks: [Mark],
  lap: Lap,
) {
  spec end = start.after(program, lap.period)
  spec marks = marks_after(program, start, first_marks, lap.period)

  require lap.period >= 1, agree(start, end, first_marks)
  require is_unsteered(program, start, first_marks, lap.period),
    is_untouched(program, start, first_marks, lap.period)
  require every cell, mark in marks { mark.is_steady() or not first_marks[cell].is_steady() }
  require every listed in lap.set_aside {
    listed.cell < first_marks.size and not first_marks[listed.cell].is_steady()
  }

  require every cell, mark in marks {
    mark.is_steady() or any listed in lap.set_aside { listed.cell == cell and listed.kept == 0 }
  }

  require is_increasing(lap.set_aside), lap.reads_input == reads_within(program, start, lap.period)

  claim lap.is_true_of(program, end) and repeats_after(program, start, lap.period)

  stays_untouched(program, start, first_marks, made_whole(first_marks), lap.period)
  closed_lap_is_true(program, start, made_whole(first_marks), lap)
}

// The first lap says which cells may change, and the marks show that none of their bits matter.
pub proof fn whole_lap_is_true(
  program: [Instruction],
  start: State,
  first_marks: [Mark],
  lap: Lap,
  whole: Lap,
) {
  spec end = start.after(program, lap.period)

  require is_closed(program, start, first_marks, lap.period), lap.is_true_of(program, end)
  require every listed in lap.set_aside {
    listed.cell < first_marks.size and first_marks[listed.cell].kept() == 0
  }

  require whole.period == lap.period, whole.reads_input == lap.reads_input
  require whole.set_aside.size == lap.set_aside.size
  require every at, listed in whole.set_aside {
    listed.cell == lap.set_aside[at].cell and listed.kept == 0
  }

  claim whole.is_true_of(program, end)

  never_controls(program, start, end, first_marks, lap.period)
  prove every other: State {
    if differs_only_in(whole.set_aside, end, other) { forever_in_step(program, end, other) }
  } by {
    never_part(program, start, first_marks, lap.period, end, other)
  }
}
