// A lap is one trip round a loop. This is what's known of one that has been confirmed.

part proofs/lap

import ./bits { Bits, all_bits, same_low_bits }
import ./checkpoint { begins_with_registers }
import ./control { controls, counted_within }
import ./index_set { IndexSet }
import ./machine { Instruction, State, Steps, forever_in_step, register_count }
import ./twins

// A cell that's set aside, apart from its low bits. If it keeps none, it's set aside whole.
pub data SetAsideCell { cell: u32, kept: Bits } where kept < all_bits

// Steps that the machine repeats for as long as it gets no input.
pub data Lap { period: Int, set_aside: List<SetAsideCell>, reads_input: Bool }

pub fn Lap.sets_any_aside_in_part(self) -> Bool { @set_aside.any(listed => listed.kept > 0) }

pub fn Lap.with_cells_whole(self) -> Lap {
  Lap { ..self, set_aside: @set_aside.map(listed => SetAsideCell { ..listed, kept: 0 }) }
}

// The claims are written in terms of these definitions, which are never compiled.

// All that a confirmed lap says of a machine that gets no input.
pub spec fn Lap.is_true_of(self, program: [Instruction], state: State) -> Bool {
  @period >= 1
    and forever_in_step(program, state, state.after(program, @period))
    and (every other: State {
      if differs_only_in(@set_aside, state, other) { forever_in_step(program, state, other) }
    })
    and (every laps: Steps {
      differs_only_in(@set_aside, state, state.after(program, laps.count * @period))
    })
    and is_increasing(@set_aside)
    and (every listed in @set_aside { not controls(program, state, listed.cell, listed.kept + 1) })
    and if @reads_input {
      reads_within(program, state, @period)
    } else {
      never_reads(program, state)
    }
}

pub spec fn differs_only_in(set_aside: [SetAsideCell], a: State, b: State) -> Bool {
  a.pc == b.pc and a.cells.size == b.cells.size and every cell in 0..a.cells.size {
    a.cells[cell] == b.cells[cell] or any listed in set_aside {
      listed.cell == cell and same_low_bits(a.cells[cell], b.cells[cell], listed.kept)
    }
  }
}

pub spec fn is_increasing(set_aside: [SetAsideCell]) -> Bool {
  every j in 0..set_aside.size {
    every i in 0..j { set_aside[i].cell < set_aside[j].cell }
  }
}

pub spec fn reads_within(program: [Instruction], state: State, limit: Int) -> Bool {
  any steps in 0..limit { state.after(program, steps).is_reading(program) }
}

pub spec fn never_reads(program: [Instruction], state: State) -> Bool {
  every steps: Steps { not state.after(program, steps.count).is_reading(program) }
}

// The first machine comes to the second in that many steps, and stores to none but the dirty cells.
pub spec fn is_lap(
  program: [Instruction],
  start: State,
  end: State,
  period: Int,
  dirty: IndexSet,
) -> Bool {
  end == start.after(program, period)
    and start.keeps_running(program, period)
    and start.stores_within(program, period, dirty.flags)
    and dirty.flags.size == start.cells.size
    and begins_with_registers(dirty)
}
