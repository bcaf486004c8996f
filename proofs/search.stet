// Why the first repeat that's confirmed has the shortest period.
//
// Only cells that control the job are ever watched, so the machine is back at the checkpoint
// whenever its controlling state repeats. Each such match is examined, or the checkpoint is lifted.

part of search

// The interpreter has run on from `start`, and wasn't back at the checkpoint before its last step.
pub proof fn Search.follows_run(
  self,
  before: Search,
  program: [Instruction],
  start: State,
  steps: Int,
  checked: Int,
) {
  require not before.is_examining(),
    before.follows(program, start),
    before.has_ruled_out(program, 0)
  require @checkpoint.watches_like(before.checkpoint), @elapsed == before.elapsed + steps
  require @checkpoint.tracks(start.after(program, steps).memory())
  require @elapsed <= @window, @window == before.window, identical(@confirmer, before.confirmer)
  require interpreter.has_noted(@checkpoint, before.checkpoint, program, start, steps)
  require steps >= 0, start.keeps_running(program, steps)
  require 0 <= checked <= steps, interpreter.passes_by(before.checkpoint, program, start, checked)
  claim @follows(program, start.after(program, steps))
  claim @has_ruled_out(program, steps - checked)

  if @checkpoint.is_placed() {
    saved = @checkpoint.saved
    machine.stores_add_up(
      program, saved, before.elapsed, steps, before.checkpoint.written.flags,
      @checkpoint.written.flags,
    )
    prove every step in before.elapsed..@elapsed {
      saved.after(program, step).stop(program) is none
    } by {
      machine.steps_add_up(program, saved, before.elapsed, step - before.elapsed)
    }

    prove every step in before.elapsed + 1..=before.elapsed + checked {
      not repeats_after(program, saved, step)
    } by {
      machine.steps_add_up(program, saved, before.elapsed, step - before.elapsed)
    }
  }
}
