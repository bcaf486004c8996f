// Why a confirmed lap makes a verdict true.

part of witness

proof fn input_is_ignored(program: [Instruction], state: State, inputs: [u32]) {
  require never_reads(program, state)
  claim state.after_inputs(program, inputs) == state.after(program, inputs.size)

  if not inputs.is_empty() { input_is_ignored(program, state, inputs[..inputs.size - 1]) }
}

proof fn lap_gives_verdict(job: Job, lap: Lap) {
  require lap.is_true_of(job.program, job.state)
  claim if not lap.reads_input { job.never_stops() }

  if not lap.reads_input {
    prove every inputs: List<u32> {
      job.state.after_inputs(job.program, inputs).stop(job.program) is none
    } by {
      input_is_ignored(job.program, job.state, inputs)
    }
  }
}
