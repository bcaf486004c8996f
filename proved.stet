// Laws about several calls. Nothing calls these functions, but their claims are proved.

import ./machine { Machine }
import ./witness { BadAddress, Instruction, Job, Verdict }

// The claims on `watch` begin at the job's present machine. These begin at what the caller gave.
pub fn watch_from_the_start(
  program: [Instruction],
  memory: [u32],
  input: [u8],
  max_steps: Int,
) -> (Job, Verdict) {
  require program.size <= u32.max_value(), memory.size <= witness.max_memory_words, max_steps >= 0

  spec plain = Machine.new(program, memory).fed(input)
  spec job_after = result.0
  spec expected = plain.after(job_after.steps)

  // A program that would finish is never declared endless, or waiting.
  claim if plain.finishes() { result.1 is :undecided | :stopped(_) }

  // If it would finish within the steps that are allowed, that's reported.
  claim if plain.after(max_steps).stop() is some(stop) { result.1 == :stopped(stop) }

  // The caller sees what the plain machine holds after as many steps.
  claim job_after.pc() == expected.state.pc
    and job_after.registers() + job_after.memory() == expected.state.cells

  var job = Job.new(program, memory)
  job.feed(input)
  verdict = job.watch(max_steps)
  proof if job.machine().stop() is not none { machine.stays_stopped(plain, job.steps, max_steps) }
  (job, verdict)
}

// However short the calls are, in the end they come to the job's next step, or to a verdict.
pub fn watch_for_a_step(edit job: Job) -> Verdict {
  claim terminates
  claim result is not :undecided or job.steps == old job.steps + 1

  steps_before = job.steps
  loop {
    invariant job.steps == steps_before
    decreases job.credit()

    verdict = job.watch(1)
    if verdict is not :undecided or job.steps > steps_before { return verdict }
  }
}

// Whatever a job was declared before, a write that would let it finish is never overlooked.
pub fn write_and_watch(edit job: Job, address: u32, value: u32, max_steps: Int) -> Verdict
    fails BadAddress {
  require address < job.memory().size, max_steps >= 0

  claim succeeds
  claim if succeeds and (old job).machine().with_word(address, value).finishes() {
    result is :undecided | :stopped(_)
  }

  job.write(address, value)
  job.watch(max_steps)
}
