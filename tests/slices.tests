// Watches jobs in short calls, which have to share out the work and come to the same end.

import random
import witness { Loop }
import /samples/jobs { job_of, pages }
import ./helpers/judging { job_like }
import ./helpers/programs { Kind, any_job, any_model, with_any_input }
import ./helpers/watching { any_calls, ending_of }

// README.md's limit on a call's work, for each of its `max_steps`.
const work_per_step = 15

const endless_passes = "{pages(1000)}\njump pass"

const one_pass = Loop { period: 2003, registers_set_aside: [2], addresses_set_aside: [] }

test "a short call doesn't replay the whole of a long lap" {
  var job = job_of(endless_passes)
  expect job.watch(4049) == :undecided

  // The next step ends a lap, and these calls together haven't enough work to replay it.
  for _ in 0..one_pass.period / work_per_step { expect job.watch(1) == :undecided }
  expect job.watch(1000) == :endless(one_pass) and job.steps == 4050
}

test "a call that takes no steps does all the work that it may" {
  max_steps = each(1, 7, 50)
  var job = job_of(endless_passes), calls = 1
  expect job.watch(4049) == :undecided
  while job.watch(max_steps) is :undecided { calls += 1 }

  // That was the lap's last step, a copy of the registers and one replay.
  expect calls == (1 + 1 + one_pass.period).ceil_div(work_per_step * max_steps)
}

test "no loop is confirmed by calls that hadn't enough work to replay it" (seed: u64) {
  var rng = random.new(seed)
  for _ in 0..21 {
    // The work that's been allowed since the job's last step, counting the call that took it.
    var job = any_job(edit rng), allowed = 0
    for _ in 0..1000 {
      steps_before = job.steps
      max_steps = rng.below(4)
      verdict = job.watch(max_steps)
      if job.steps > steps_before { allowed = 0 }
      allowed += work_per_step * max_steps - (job.steps - steps_before)
      if verdict is :endless(found) | :waiting(found) { expect found.period <= allowed }
      if verdict is not :undecided { break }
    }
  }
}

test "a first call needs no more than the job's own steps to get its verdict" (seed: u64) {
  var rng = random.new(seed)
  for _ in 0..21 {
    var job = any_job(edit rng)
    ending = ending_of(job, 3000, any_calls(edit rng, 1))
    if ending.verdict is not :undecided { expect job.watch(ending.step) == ending.verdict }
  }
}

// Callers rely on these steps, so a change to the search's windows or allowance should be noticed.
test "made-up jobs get their verdicts at the recorded steps" {
  largest_call = each(1, 30, 3000)
  var jobs = random.new(1), calls = random.new(2), loops = 0, periods = 0, steps = 0
  for _ in 0..1000 {
    kind = if jobs.chance(0.5) { Kind.plain } else { :scattered }
    job = job_like(with_any_input(any_model(kind, edit jobs, 40), edit jobs))
    ending = ending_of(job, 3000, any_calls(edit calls, largest_call))
    if ending.verdict is :endless(found) | :waiting(found) {
      loops += 1
      periods += found.period
      steps += ending.step
    }
  }

  expect (loops, periods, steps) == (772, 42950, 103869)
}
