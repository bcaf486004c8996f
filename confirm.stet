// Decides whether a suspected repeat is real, from the actual contents of two states.
//
// Every cell that differs between the start of the lap and its end is set aside. The lap is then
// replayed, following those values through each copy and calculation. If none reaches a branch or
// an address, they can't make the next lap go another way. If they also end up only in cells that
// are set aside, the same holds for the lap after that, and so on forever.

part proofs/confirm, proofs/refute

import ./control { controls, repeats_after, steers_within }
import ./machine {
  Instruction, Operand, State, Steps, forever_in_step, in_step, no_input, register_count,
}

// A few times this still fits in an Int, as an allowance has to.
pub const max_period = 1 << 60

// Steps that the machine repeats for as long as it gets no input.
pub data Lap { period: Int, set_aside: List<Size>, reads_input: Bool }

// All that a confirmed lap says of a machine that gets no input.
pub spec fn Lap.is_true_of(self, program: [Instruction], state: State) -> Bool {
  @period >= 1
    and forever_in_step(program, state, state.after(program, @period))
    and (every other: State {
      if differs_only_in(@set_aside, state, other) { forever_in_step(program, state, other) }
    })
    and (every laps: Steps {
      differs_only_in(@set_aside, state, state.after(program, laps.count * @period))
    })
    and is_increasing(@set_aside)
    and (every cell in @set_aside { not controls(program, state, cell) })
    and if @reads_input {
      reads_within(program, state, @period)
    } else {
      never_reads(program, state)
    }
}

pub spec fn differs_only_in(cells: [Size], a: State, b: State) -> Bool {
  a.pc == b.pc
    and a.cells.size == b.cells.size
    and every cell in 0..a.cells.size { a.cells[cell] == b.cells[cell] or cells.has(cell) }
}

pub spec fn is_increasing(cells: [Size]) -> Bool {
  every j in 0..cells.size {
    every i in 0..j { cells[i] < cells[j] }
  }
}

pub spec fn reads_within(program: [Instruction], state: State, limit: Int) -> Bool {
  any steps in 0..limit { state.after(program, steps).is_reading(program) }
}

pub spec fn never_reads(program: [Instruction], state: State) -> Bool {
  every steps: Steps { not state.after(program, steps.count).is_reading(program) }
}

spec fn is_lap(program: [Instruction], start: State, end: State, period: Int) -> Bool {
  end == start.after(program, period) and start.keeps_running(program, period)
}

pub spec fn has_changed(start: State, end: State, cell: Int) -> Bool {
  0 <= cell < start.cells.size and start.cells.get(cell) != end.cells.get(cell)
}

pub type Finding =
  | repeats(Lap)
  // This cell changed during the lap, and its value reaches a branch or an address.
  | steered_by(Size)
  | out_of_allowance

// For each cell, the index of a changed cell that its value depends on. It may depend on others
// too, but one is enough to refute a repeat.
type Origins = List<u32>

// The origin of a value that's the same on every lap.
const steady: u32 = 0xffff_ffff

// What it costs to copy and compare a state, counted in steps of the machine.
pub fn copying_cost(state: State) -> Size { state.cells.size.ceil_div(16) }

// The plain steps that a call has taken, and 1 for every 16 cells in each replay's copy of the
// state.
pub spec fn replay_work(cells: Size) -> Int {
  State.step.calls.size + replay.calls.size * cells.ceil_div(16)
}

// `end` has to be where `start` gets to in `period` steps with no input. The work that's done is
// taken off the allowance, and no replay is begun once that's used up.
pub fn confirm(
  program: [Instruction],
  start: State,
  end: State,
  period: Int,
  edit allowance: Int,
) -> Finding {
  require 1 <= period <= max_period, start.pc == end.pc, start.cells.size == end.cells.size
  claim never panics except [lap_differs]
  claim if is_lap(program, start, end, period) { lap_differs never called }
  claim if result is :repeats(lap) {
    lap.is_true_of(program, end) and lap.period == period and repeats_after(program, start, period)
  }

  claim if result is :steered_by(cell) {
    has_changed(start, end, cell) and controls(program, start, cell)
  }

  claim allowance == old allowance - replay_work(start.cells.size)
  claim if old allowance > 0 {
    allowance > -(copying_cost(start) + period)
  } else {
    allowance == old allowance
  }

  var aside = changed_cells(start, end)
  while allowance > 0 {
    // Each origin is still a changed cell that's to blame, however many replays have passed it on.
    invariant agree(start, end, aside) and origins_are_right(program, start, end, aside, 0)

    var origins = copy aside
    match replay(program, start, end, period, edit origins) {
      :steered(origin, steps) => {
        allowance -= copying_cost(start) + steps
        proof steering_origin_controls(program, start, end, aside, steps, origin)
        return :steered_by(origin)
      }
      :completed(reads_input) => {
        allowance -= copying_cost(start) + period

        spec narrower = aside

        // A cell can depend on a counter and happen not to have changed yet, as its high bits do.
        if not widen(edit aside, origins) {
          // This leaves out a cell that only held something stale when the lap began.
          lap = Lap { period, set_aside: cells_in(origins), reads_input }
          proof closed_lap_is_true(program, start, aside, lap)
          return :repeats(lap)
        }

        proof widened_origins_are_right(program, start, narrower, aside, period)
      }
    }
  }

  :out_of_allowance
}

fn changed_cells(start: State, end: State) -> Origins {
  require start.cells.size == end.cells.size
  claim if start.pc == end.pc { agree(start, end, result) }
  claim every cell, origin in result {
    origin == steady or (origin == cell and has_changed(start, end, cell))
  }

  List.filled_by(start.cells.size, cell => {
    if start.cells[cell] == end.cells[cell] { steady } else { u32(cell) }
  })
}

// Sets aside each cell that has an origin, and returns whether any was new.
fn widen(edit aside: Origins, origins: [u32]) -> Bool {
  require aside.size == origins.size
  claim is_widened(aside, old aside, origins)
  claim if not result { aside == old aside and covers(aside, origins) }

  var grew = false
  for cell, origin in origins {
    if origin != steady and aside[cell] == steady {
      aside[cell] = origin
      grew = true
    }
  }

  grew
}

fn cells_in(origins: [u32]) -> List<Size> {
  claim every cell in result { cell < origins.size and origins[cell] != steady }
  claim every cell, origin in origins { origin == steady or result.has(cell) }
  claim is_increasing(result)

  var cells = List<Size>()
  for cell, origin in origins {
    if origin != steady { cells.push(cell) }
  }

  cells
}

type Replay = completed(reads_input: Bool) | steered(origin: u32, steps: Int)

fn replay(
  program: [Instruction],
  start: State,
  end: State,
  period: Int,
  edit origins: Origins,
) -> Replay {
  require period >= 1, origins.size == start.cells.size
  claim if is_lap(program, start, end, period) { lap_differs never called }
  claim if result is :completed(reads_input) {
    end == start.after(program, period)
      and origins == origins_after(program, start, old origins, period)
      and is_unsteered(program, start, old origins, period)
      and reads_input == reads_within(program, start, period)
  }

  claim if result is :steered(origin, steps) {
    is_first_steered(program, start, old origins, steps, origin)
  }

  claim State.step.calls.size == if result is :steered(_, steps) { steps } else { period }
  claim State.step.calls.size <= period

  var state = copy start, reads_input = false
  for steps in 0..period {
    invariant state == start.after(program, steps) and State.step.calls.size == steps
    invariant origins == origins_after(program, start, old origins, steps)

    if state.stop(program) is not none { lap_differs() }
    instruction = program[state.pc]
    origin = steering_origin(instruction, origins)
    if origin != steady { return :steered(origin, steps) }

    if state.is_reading(program) { reads_input = true }
    if written_origin(state, instruction, origins) is some((cell, written)) {
      origins[cell] = written
    }

    state.step(program, no_input)
  }

  if state != end { lap_differs() }
  :completed(reads_input)
}

pub fn lap_differs() -> never {
  panic("the replay of a lap didn't go the way that the job did")
}

// The origin of what decides an instruction's address, or where the machine goes next.
fn steering_origin(instruction: Instruction, origins: [u32]) -> u32 {
  require origins.size >= register_count
  claim never panics

  match instruction {
    :load(_, operand) | :store(_, operand) | :jump(operand) => origin_of(operand, origins)
    :branch(_, left, right, _) => either(origins[left], origin_of(right, origins))
    :set(_, _) | :compute(_, _, _, _) | :read(_) | :halt => steady
  }
}

// The cell that an instruction writes, and the origin of the value that it puts there.
fn written_origin(state: State, instruction: Instruction, origins: [u32]) -> (Size, u32)? {
  require origins.size == state.cells.size
  require if instruction is :load(_, address) { state.cell_at(address) < origins.size }
  claim never panics

  match instruction {
    :set(to, from) => (to, origin_of(from, origins))
    :compute(_, to, left, right) => (to, either(origins[left], origin_of(right, origins)))
    :load(to, address) => (to, origins[state.cell_at(address)])
    :store(from, address) => (state.cell_at(address), origins[from])
    :read(to) => (to, steady)
    :branch(_, _, _, _) | :jump(_) | :halt => none
  }
}

fn origin_of(operand: Operand, origins: [u32]) -> u32 {
  if operand.register is some(base) { origins[base] } else { steady }
}

fn either(first: u32, second: u32) -> u32 {
  if first != steady { first } else { second }
}
