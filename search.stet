// Brent's cycle method. The machine is compared with one checkpoint, which moves up to it at the
// end of each window of steps. The windows double, so in the end one begins inside the loop and is
// longer than its period.
//
// The search doesn't have to know in advance which cells are counters. A new checkpoint watches no
// cell, so it matches as soon as its instruction comes round again. Each match that's refuted names
// a cell that does steer the job, and that one is watched from then on.

part proofs/search

import ./checkpoint { Checkpoint, copy_written, match_outside }
import ./confirm { Lap, Origins, max_period }
import ./control { controls, has_period, repeats_after }
import ./interpreter
import ./machine { Instruction, State }

// The work of confirming matches is held to about this many times the window's own steps, so that
// no program can keep the search busy for ever longer between one step and the next. If that isn't
// enough, a later and longer window will have more.
const allowance_per_step = 4

type Window = Int where 1 <= it <= max_period

pub type Search {
  pub checkpoint: Checkpoint,
  // The machine that laps are replayed on. It only differs from the checkpoint in written cells.
  spare: State,
  origins: Origins,
  window: Window = 1,
  // The steps since the window began.
  elapsed: Int = 0,
  allowance: Int = 0,
}

pub fn Search.new(state: State) -> Search {
  Search { checkpoint: Checkpoint.new(state), spare: state, origins: confirm.blank_origins(state) }
}

// Goes back to the shortest window. That one has no checkpoint, and its step pays for the first.
pub fn Search.restart(edit self) {
  @checkpoint.lift()
  @window = 1
  @elapsed = 0
}

// Returns how many steps the job may take before it has to call this again.
pub fn Search.prepare(edit self, state: State) -> Int {
  require @elapsed >= 0, state.cells.size == @checkpoint.saved.cells.size == @spare.cells.size
  claim never panics except [too_many_steps]
  claim result >= 1

  if @elapsed >= @window {
    copy_written(@checkpoint.written, state, edit @spare)
    @checkpoint.place(state)
    @window = Window.of(2 * @window) else too_many_steps()
    @elapsed = 0
    @allowance = allowance_per_step * @window
  }

  @window - @elapsed
}

// At a billion steps a second, a job would get here after decades.
pub fn too_many_steps() -> never { panic("the job has run for too many steps to count") }

pub fn Search.note_steps(edit self, steps: Int) { @elapsed += steps }

// A stretch in which a byte was used up can't repeat, so the checkpoint is no more use. Once the
// last byte has gone, the job is likely to start waiting, and short windows notice that soonest.
pub fn Search.note_input(edit self, was_last: Bool) {
  if was_last { @restart() } else { @checkpoint.lift() }
}

// Looks into a match with the checkpoint, and returns the lap if it really does repeat.
pub fn Search.examine(edit self, program: [Instruction], state: State) -> Lap? {
  require 1 <= @elapsed <= max_period,
    state.pc == @checkpoint.saved.pc,
    state.cells.size == @checkpoint.saved.cells.size == @origins.size
  spec is_ready = (old self).follows(program, state)
    and (old self).has_ruled_out(program, 1)
    and (old @checkpoint).is_placed()
  claim if is_ready and result is some(lap) {
    lap.is_true_of(program, state) and has_period(program, state, lap.period)
  }

  claim if is_ready { confirm.lap_differs never called }
  claim if is_ready { @follows(program, state) and @has_ruled_out(program, 0) }
  claim if is_ready { confirm.work() + @credit() <= (old self).credit() }

  finding = confirm.confirm(
    program,
    @checkpoint.saved,
    state,
    @elapsed,
    @checkpoint.written,
    edit @spare,
    edit @origins,
    edit @allowance,
  )

  match finding {
    :repeats(lap) => {
      proof if is_ready {
        control.period_carries_over(program, @checkpoint.saved, @elapsed)
      }

      // A waiting job runs on when it's fed, and a later match would be a multiple of the period.
      @checkpoint.lift()
      return lap
    }
    :steered_by(cell) => @checkpoint.watch(cell, state)
    // Skipping only this match could make a later one report a multiple of the period.
    :out_of_allowance => @checkpoint.lift()
  }

  none
}

// The claims are written in terms of these definitions, which are never compiled.

// The machine has run from the checkpoint to this state, and each watched cell controls it there.
pub spec fn Search.follows(self, program: [Instruction], state: State) -> Bool {
  saved = @checkpoint.saved
  0 <= @elapsed <= @window
    and @origins.size == saved.cells.size
    and confirm.is_blank(@origins)
    and match_outside(@checkpoint.written.flags, saved.cells, @spare.cells)
    and @checkpoint.tracks(state.memory())
    and if @checkpoint.is_placed() {
      @checkpoint.pc == saved.pc
        and state == saved.after(program, @elapsed)
        and saved.keeps_running(program, @elapsed)
        and saved.stores_within(program, @elapsed, @checkpoint.written.flags)
        and @checkpoint.words_written() <= @elapsed
        and every cell in 0..saved.cells.size {
          if @checkpoint.is_watching(cell) { controls(program, saved, cell) }
        }
    }
}

// The controlling state hasn't repeated since the checkpoint, unless in the last few steps.
pub spec fn Search.has_ruled_out(self, program: [Instruction], all_but: Int) -> Bool {
  if @checkpoint.is_placed() {
    every steps in 1..=@elapsed - all_but { not repeats_after(program, @checkpoint.saved, steps) }
  }
}

// The work that the job's steps have paid for, and that hasn't been done yet. A window's steps pay
// 1 each for the next one's checkpoint, 8 for its allowance, and 4 for the last replay's overdraft.
// A store pays 1 more, for copying its word to the checkpoint.
pub spec fn Search.credit(self) -> Int {
  13 * @elapsed
    + @checkpoint.words_written()
    + if @checkpoint.is_placed() and @allowance > 0 { @allowance + 2 * @window } else { 0 }
}
