// Why a confirmed lap makes a verdict true.

part of witness

proof fn input_is_ignored(program: [Instruction], state: State, inputs: [u32]) {
  require never_reads(program, state)
  claim state.after_inputs(program, inputs) == state.after(program, inputs.size)

  if not inputs.is_empty() { input_is_ignored(program, state, inputs[..inputs.size - 1]) }
}

proof fn lap_gives_verdict(job: Job, lap: Lap) {
  require lap.is_true_of(job.program, job.state)
  claim if not lap.reads_input { job.never_stops() and job.never_reads() }

  if not lap.reads_input {
    prove every inputs: List<u32> {
      job.state.after_inputs(job.program, inputs) == job.state.after(job.program, inputs.size)
    } by {
      input_is_ignored(job.program, job.state, inputs)
    }
  }
}

proof fn lists_cover_alike(found: Loop, lap: Lap, a: State, b: State) {
  require found.lists(lap)
  claim found.covers_differences(a, b) == differs_only_in(lap.set_aside, a, b)
}

proof fn lap_gives_loop(job: Job, lap: Lap, found: Loop) {
  require lap.is_true_of(job.program, job.state), found.period == lap.period
  require found.lists(lap), found.is_in_order()
  claim job.is_in(found)

  prove every other: State {
    if found.covers_differences(job.state, other) { forever_in_step(job.program, job.state, other) }
  } by {
    lists_cover_alike(found, lap, job.state, other)
  }
}

proof fn never_finishes(start: Machine, now: Machine, steps: Int, lap: Lap) {
  require start.runs_to(now, steps), lap.is_true_of(now.program, now.state)
  claim if not lap.reads_input or now.inbox.size == 0 { not start.finishes() }

  if not lap.reads_input or now.inbox.size == 0 {
    prove every more: Steps { now.after(more.count).stop() is none } by {
      machine.inbox_is_ignored(now, more.count)
    }

    machine.finishes_alike(start, now, steps)
  }
}

proof fn common_steps_are_plain(start: Machine, steps: Int) {
  require steps >= 0,
    interpreter.takes_common_steps(start.program, start.state, steps, start.inbox.size > 0)
  claim start.runs_to(Machine { ..start, state: start.state.after(start.program, steps) }, steps)
}
