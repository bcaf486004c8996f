// Why the first repeat that's confirmed has the shortest period.
//
// Only cells that control the job are ever watched, so the machine is back at the checkpoint
// whenever its controlling state repeats. Each such match is examined, or the checkpoint is lifted.

part of search

// The interpreter has run on from `start`, and wasn't back at the checkpoint before its last step.
pub proof fn Search.follows_run(
  self,
  before: Search,
  program: [Instruction],
  start: State,
  steps: Int,
  checked: Int,
) {
  require not before.is_examining(),
    before.follows(program, start),
    before.has_ruled_out(program, 0)
  require @checkpoint.watches_like(before.checkpoint), @elapsed == before.elapsed + steps
  require @checkpoint.tracks(start.after(program, steps).memory())
  require @elapsed <= @windows.stretch
  require identical(self, Search { ..before, checkpoint: @checkpoint, elapsed: @elapsed })
  require interpreter.has_noted(@checkpoint, before.checkpoint, program, start, steps)
  require steps >= 0, start.keeps_running(program, steps)
  require 0 <= checked <= steps, interpreter.passes_by(before.checkpoint, program, start, checked)
  claim @follows(program, start.after(program, steps))
  claim @has_ruled_out(program, steps - checked)

  if @checkpoint.is_placed() {
    saved = @checkpoint.saved
    machine.uses_add_up(program, saved, before.elapsed, steps)
    prove every twin: State {
      if twins.is_twin(program, saved, twin, @elapsed) {
        twins.is_twin(program, saved, twin, before.elapsed)
      }
    }

    machine.stores_add_up(
      program, saved, before.elapsed, steps, before.checkpoint.dirty.flags, @checkpoint.dirty.flags,
    )
    prove every step in before.elapsed..@elapsed {
      saved.after(program, step).stop(program) is none
    } by {
      machine.steps_add_up(program, saved, before.elapsed, step - before.elapsed)
    }

    prove every step in before.elapsed + 1..=before.elapsed + checked {
      not @checkpoint.is_back_at(saved.after(program, step))
    } by {
      machine.steps_add_up(program, saved, before.elapsed, step - before.elapsed)
    }
  }
}

// A word that hasn't been used since the checkpoint has been changed in each copy of the machine.
proof fn Search.follows_write(
  self,
  before: Search,
  program: [Instruction],
  state: State,
  cell: Int,
  value: u32,
) {
  spec saved = before.checkpoint.saved

  require before.follows(program, state), before.has_ruled_out(program, Int(before.is_examining()))
  require register_count <= cell < saved.cells.size, not before.checkpoint.counts_as_used(cell)
  require identical(self, Search { ..before, checkpoint: @checkpoint, spare: @spare })
  require @spare.is_after_write(before.spare, cell, value)
  require @checkpoint.is_after_write(before.checkpoint, cell, value), @checkpoint.is_placed()
  require @checkpoint.tracks(state.with_cell(cell, value).memory())

  claim @follows(program, state.with_cell(cell, value))
  claim @has_ruled_out(program, Int(@is_examining()))

  twins.steps_survive(program, saved, cell, value, @elapsed)
  match @phase {
    :running => {}
    :replaying(confirmer) => confirmer.survives(
      before.spare, @spare, program, saved, @elapsed, @checkpoint.dirty, cell, value,
    )
    :surveying(survey) =>
      survey.survives(before.spare, @spare, program, saved, @elapsed, cell, value)
  }
}

// The match that's being examined has been confirmed, and no earlier one was missed.
proof fn Search.first_repeat_is_period(self, program: [Instruction], state: State) {
  require @follows(program, state), @has_ruled_out(program, 1), @is_examining()
  require @elapsed >= 1, repeats_after(program, @checkpoint.saved, @elapsed)
  claim has_period(program, state, @elapsed) and @knows_uses(program, state)

  prove has_period(program, @checkpoint.saved, @elapsed)

  control.period_carries_over(program, @checkpoint.saved, state, @elapsed)
  prove every cell: Int {
    @checkpoint.counts_as_used(cell) == state.ever_uses(program, cell)
  } by {
    twins.laps_use_alike(program, @checkpoint.saved, @elapsed, cell)
  }
}
