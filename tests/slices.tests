// Watches jobs in short calls, which have to share out the work and come to the same end.

import random { Rng }
import witness { Job, Loop, Verdict }
import ./programs { any_memory, any_program, any_scattered_program }

// README.md's limit on a call's work, for each of its `max_steps`.
const work_per_step = 15

fn job_of(source: Str, memory_words: Size = 16) -> Job {
  Job.new(witness.assemble(source), List.filled(memory_words, u32(0)))
}

const endless_passes = """
  pass: set r1, 0
  page: add r1, r1, 1
        blt r1, 1000, page
        add r2, r2, 1
        jump pass
  """

const one_pass = Loop { period: 2003, registers_set_aside: [2], addresses_set_aside: [] }

test "a short call doesn't replay the whole of a long lap" {
  var job = job_of(endless_passes)
  expect job.watch(4049) == :undecided

  // The next step ends a lap, and these calls together haven't enough work to replay it.
  for _ in 0..one_pass.period / work_per_step { expect job.watch(1) == :undecided }
  expect job.watch(1000) == :endless(one_pass) and job.steps == 4050
}

fn any_job(edit rng: Rng) -> Job {
  program = if rng.chance(0.5) {
    any_program(edit rng)
  } else {
    any_scattered_program(edit rng, 40)
  }

  var job = Job.new(program, any_memory(edit rng, 40))
  job.feed(rng.bytes(rng.below(3)))
  job
}

test "no loop is confirmed by calls that hadn't enough work to replay it" (seed: u64) {
  var rng = random.new(seed)
  for _ in 0..10 {
    // The work that's been allowed since the job's last step, counting the call that took it.
    var job = any_job(edit rng), allowed = 0
    for _ in 0..1000 {
      steps_before = job.steps
      max_steps = rng.below(4)
      verdict = job.watch(max_steps)
      if job.steps > steps_before { allowed = 0 }
      allowed += work_per_step * max_steps - (job.steps - steps_before)
      if verdict is :endless(found) | :waiting(found) { expect found.period <= allowed }
      if verdict is not :undecided { break }
    }
  }
}
