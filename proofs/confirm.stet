// Why a lap whose replay met nothing but steady branches and addresses repeats forever.

part of confirm

// The two states are the same, apart from cells that have an origin.
spec fn agree(a: State, b: State, origins: [u32]) -> Bool {
  a.pc == b.pc
    and a.cells.size == origins.size
    and b.cells.size == origins.size
    and every cell in 0..origins.size { origins[cell] != steady or a.cells[cell] == b.cells[cell] }
}

// Each cell that has an origin in the second list has one in the first.
spec fn covers(wide: [u32], narrow: [u32]) -> Bool {
  wide.size == narrow.size
    and every cell in 0..wide.size { narrow[cell] == steady or wide[cell] != steady }
}

// The machine can take a step, and nothing that has an origin decides how.
spec fn is_steady_step(program: [Instruction], state: State, origins: [u32]) -> Bool {
  origins.size == state.cells.size
    and state.stop(program) is none
    and steering_origin(program[state.pc], origins) == steady
}

spec fn next_origins(program: [Instruction], state: State, origins: [u32]) -> [u32] {
  claim result.size == origins.size

  if not is_steady_step(program, state, origins) { return origins }
  (cell, origin) = written_origin(state, program[state.pc], origins) else return origins
  origins.with_item_at(cell, origin)
}

spec fn origins_after(program: [Instruction], start: State, aside: [u32], steps: Int) -> [u32] {
  claim result.size == aside.size

  if steps <= 0 { return aside }
  before = origins_after(program, start, aside, steps - 1)
  next_origins(program, start.after(program, steps - 1), before)
}

spec fn is_unsteered(program: [Instruction], start: State, aside: [u32], steps: Int) -> Bool {
  every step in 0..steps {
    is_steady_step(program, start.after(program, step), origins_after(program, start, aside, step))
  }
}

// That step is the first to be steered, and this is the origin of what steers it.
spec fn is_first_steered(
  program: [Instruction],
  start: State,
  aside: [u32],
  steps: Int,
  origin: u32,
) -> Bool {
  steps >= 0
    and origin != steady
    and aside.size == start.cells.size
    and is_unsteered(program, start, aside, steps)
    and program.get(start.after(program, steps).pc) is some(instruction)
    and steering_origin(instruction, origins_after(program, start, aside, steps)) == origin
}

// A cell keeps its origin, and if it had none, it takes the one that the replay left there.
spec fn is_widened(wider: [u32], aside: [u32], origins: [u32]) -> Bool {
  wider.size == aside.size and origins.size == aside.size and every cell in 0..aside.size {
    wider[cell] == if aside[cell] != steady { aside[cell] } else { origins[cell] }
  }
}

// What a Confirmer has found when it reports a repeat.
spec fn is_closed(program: [Instruction], start: State, aside: [u32], period: Int) -> Bool {
  period >= 1
    and is_unsteered(program, start, aside, period)
    and agree(start, start.after(program, period), aside)
    and covers(aside, origins_after(program, start, aside, period))
}

spec fn is_steady_outside(written: IndexSet, origins: [u32]) -> Bool {
  origins.size == written.flags.size
    and every cell, flag in written.flags { flag or origins[cell] == steady }
}

// A cell that the lap doesn't write is as it was at the start, and has no origin.
spec fn is_confined(written: IndexSet, start: State, state: State, origins: [u32]) -> Bool {
  match_outside(written.flags, start.cells, state.cells) and is_steady_outside(written, origins)
}

// Every changed cell has an origin, and each origin is a changed cell that's to blame, however many
// replays have passed it on.
spec fn can_begin_replay(
  program: [Instruction],
  start: State,
  period: Int,
  written: IndexSet,
  aside: [u32],
) -> Bool {
  end = start.after(program, period)
  is_lap(program, start, end, period, written)
    and is_steady_outside(written, aside)
    and agree(start, end, aside)
    and origins_are_right(program, start, end, aside, 0)
}

// The spare machine and its origins are as they'd be if the replay had never paused.
spec fn Confirmer.is_replaying(
  self,
  program: [Instruction],
  start: State,
  period: Int,
  written: IndexSet,
) -> Bool {
  first = @progress.first_origins
  can_begin_replay(program, start, period, written, first)
    and @progress.aside.size == written.members.size
    and (every at, cell in written.members { first.get(cell) == @progress.aside[at] })
    and is_unsteered(program, start, first, @progress.steps)
    and @spare == start.after(program, @progress.steps)
    and @origins == origins_after(program, start, first, @progress.steps)
    and @progress.reads_input == reads_within(program, start, @progress.steps)
}

// How far into its lap a machine is after that many steps.
spec fn phase(steps: Int, period: Int) -> Int {
  claim if period >= 1 { 0 <= result < period }

  if steps < period or period < 1 { max(steps, 0) } else { phase(steps - period, period) }
}

proof fn origins_add_up(program: [Instruction], start: State, aside: [u32], done: Int, steps: Int) {
  require done >= 0, steps >= 0

  spec paused = start.after(program, done)
  claim paused.after(program, steps) == start.after(program, done + steps)
  claim origins_after(program, paused, origins_after(program, start, aside, done), steps)
    == origins_after(program, start, aside, done + steps)

  if steps > 0 { origins_add_up(program, start, aside, done, steps - 1) }
}

// A replay that pauses after `done` steps meets the same things as one that doesn't.
proof fn replays_add_up(program: [Instruction], start: State, aside: [u32], done: Int, steps: Int) {
  require done >= 0, steps >= 0, is_unsteered(program, start, aside, done)

  spec paused = start.after(program, done)
  claim if start.keeps_running(program, done + steps) { paused.keeps_running(program, steps) }
  claim if is_unsteered(program, paused, origins_after(program, start, aside, done), steps) {
    is_unsteered(program, start, aside, done + steps)
  }

  claim reads_within(program, start, done + steps)
    == (reads_within(program, start, done) or reads_within(program, paused, steps))

  origins = origins_after(program, start, aside, done)

  prove every step in done..done + steps {
    start.after(program, step) == paused.after(program, step - done)
      and origins_after(program, start, aside, step)
        == origins_after(program, paused, origins, step - done)
  }
}

proof fn others_stay(
  program: [Instruction],
  start: State,
  period: Int,
  written: IndexSet,
  aside: [u32],
  steps: Int,
) {
  require is_lap(program, start, start.after(program, period), period, written)
  require is_steady_outside(written, aside), 0 <= steps <= period
  claim is_confined(
    written,
    start,
    start.after(program, steps),
    origins_after(program, start, aside, steps),
  )

  if steps > 0 {
    others_stay(program, start, period, written, aside, steps - 1)
  }
}

proof fn one_step(program: [Instruction], a: State, b: State, origins: [u32]) {
  require agree(a, b, origins), is_steady_step(program, a, origins)
  claim in_step(program, a, b)
  claim agree(
    a.stepped(program, no_input),
    b.stepped(program, no_input),
    next_origins(program, a, origins),
  )
}

proof fn many_steps(program: [Instruction], start: State, other: State, aside: [u32], steps: Int) {
  require agree(start, other, aside), is_unsteered(program, start, aside, steps)
  claim agree(
    start.after(program, steps),
    other.after(program, steps),
    origins_after(program, start, aside, steps),
  )

  if steps > 0 {
    many_steps(program, start, other, aside, steps - 1)
    origins = origins_after(program, start, aside, steps - 1)
    one_step(program, start.after(program, steps - 1), other.after(program, steps - 1), origins)
  }
}

// Any state that agrees with the start takes the same lap, and then agrees with the start again.
proof fn every_lap(
  program: [Instruction],
  start: State,
  other: State,
  aside: [u32],
  period: Int,
  steps: Int,
) {
  require is_closed(program, start, aside, period), agree(start, other, aside)
  claim in_step(program, start.after(program, phase(steps, period)), other.after(program, steps))
  decreases max(steps, 0)

  if steps < period {
    done = max(steps, 0)
    many_steps(program, start, other, aside, done)
    origins = origins_after(program, start, aside, done)
    one_step(program, start.after(program, done), other.after(program, done), origins)
  } else {
    // One lap on, the other state agrees with the start again, so the argument repeats.
    many_steps(program, start, other, aside, period)
    every_lap(program, start, other.after(program, period), aside, period, steps - period)
    machine.steps_add_up(program, other, period, steps - period)
  }
}

proof fn never_part(
  program: [Instruction],
  start: State,
  aside: [u32],
  period: Int,
  a: State,
  b: State,
) {
  require is_closed(program, start, aside, period), agree(start, a, aside), agree(start, b, aside)
  claim forever_in_step(program, a, b)

  prove every steps: Steps {
    in_step(program, a.after(program, steps.count), b.after(program, steps.count))
  } by {
    every_lap(program, start, a, aside, period, steps.count)
    every_lap(program, start, b, aside, period, steps.count)
  }
}

proof fn reads_alike(
  program: [Instruction],
  start: State,
  other: State,
  aside: [u32],
  period: Int,
) {
  require is_closed(program, start, aside, period), agree(start, other, aside)
  claim if reads_within(program, start, period) {
    reads_within(program, other, period)
  } else {
    never_reads(program, other)
  }

  prove every steps: Steps {
    other.after(program, steps.count).pc == start.after(program, phase(steps.count, period)).pc
  } by {
    every_lap(program, start, other, aside, period, steps.count)
  }
}

// After any number of laps, it differs from the first lap's end only where that had origins.
proof fn whole_laps(program: [Instruction], start: State, aside: [u32], period: Int, laps: Int) {
  require is_closed(program, start, aside, period)

  spec end = start.after(program, period)
  claim agree(end, end.after(program, laps * period), origins_after(program, start, aside, period))

  if laps > 0 {
    whole_laps(program, start, aside, period, laps - 1)
    many_steps(program, start, end.after(program, (laps - 1) * period), aside, period)
    machine.steps_add_up(program, end, (laps - 1) * period, period)
  }
}

// At any point of any lap, a value that has an origin never reaches a branch or an address.
proof fn never_steers(
  program: [Instruction],
  start: State,
  other: State,
  aside: [u32],
  period: Int,
  done: Int,
  cell: Int,
  steps: Int,
) {
  require is_closed(program, start, aside, period), agree(start, other, aside)
  require 0 <= done <= period, 0 <= cell < aside.size
  require origins_after(program, start, aside, done)[cell] != steady
  claim not steers_within(program, other.after(program, done), cell, steps)
  decreases (max(steps, 0), done)

  many_steps(program, start, other, aside, done)
  now = other.after(program, done)
  if done == period {
    never_steers(program, start, now, aside, period, 0, cell, steps)
  } else {
    origins_follow_values(
      program,
      start.after(program, done),
      now,
      origins_after(program, start, aside, done),
      cell,
    )
    if steps > 0 {
      written = control.written_cell(program, now)
      if written != cell {
        never_steers(program, start, other, aside, period, done + 1, cell, steps - 1)
      }

      if written is some(target) and control.is_source(program, now, cell) {
        never_steers(program, start, other, aside, period, done + 1, target, steps - 1)
      }
    }
  }
}

// Wherever a step takes a value that has an origin, there's an origin afterward.
proof fn origins_follow_values(
  program: [Instruction],
  a: State,
  b: State,
  origins: [u32],
  cell: Int,
) {
  require agree(a, b, origins), is_steady_step(program, a, origins)
  require 0 <= cell < origins.size, origins[cell] != steady

  spec next = next_origins(program, a, origins)
  claim not control.steers_now(program, b, cell)
  claim control.written_cell(program, b) == cell or next[cell] != steady
  claim if control.written_cell(program, b) is some(target)
      and control.is_source(program, b, cell) {
    0 <= target < origins.size and next[target] != steady
  }
}

proof fn never_controls(program: [Instruction], start: State, aside: [u32], period: Int) {
  require is_closed(program, start, aside, period)
  claim every cell in 0..aside.size {
    aside[cell] == steady
      or (not controls(program, start, cell)
        and not controls(program, start.after(program, period), cell))
  }

  end = start.after(program, period)
  prove every cell in 0..aside.size {
    if aside[cell] != steady {
      every steps: Steps {
        not steers_within(program, start, cell, steps.count)
          and not steers_within(program, end, cell, steps.count)
      }
    }
  } by {
    prove every steps: Steps {
      not steers_within(program, start, cell, steps.count)
        and not steers_within(program, end, cell, steps.count)
    } by {
      never_steers(program, start, start, aside, period, 0, cell, steps.count)
      never_steers(program, start, end, aside, period, 0, cell, steps.count)
    }
  }
}

proof fn closed_lap_is_true(program: [Instruction], start: State, aside: [u32], lap: Lap) {
  require is_closed(program, start, aside, lap.period)
  require every listed in lap.set_aside {
    listed.cell < aside.size and aside[listed.cell] != steady
  }

  require every cell, origin in origins_after(program, start, aside, lap.period) {
    origin == steady or any listed in lap.set_aside { listed.cell == cell and listed.kept == 0 }
  }

  require is_increasing(lap.set_aside)
  require lap.reads_input == reads_within(program, start, lap.period)
  claim lap.is_true_of(program, start.after(program, lap.period))
  claim repeats_after(program, start, lap.period)

  end = start.after(program, lap.period)

  // The next lap ends in a state that agrees with the start too.
  many_steps(program, start, end, aside, lap.period)

  // So the job goes the same way from there as from here.
  never_part(program, start, aside, lap.period, end, end.after(program, lap.period))

  reads_alike(program, start, end, aside, lap.period)
  never_controls(program, start, aside, lap.period)
  prove every laps: Steps {
    differs_only_in(lap.set_aside, end, end.after(program, laps.count * lap.period))
  } by {
    whole_laps(program, start, aside, lap.period, laps.count)
  }

  prove every other: State {
    if differs_only_in(lap.set_aside, end, other) { forever_in_step(program, end, other) }
  } by {
    never_part(program, start, aside, lap.period, end, other)
  }
}
