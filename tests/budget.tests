// A call does as much work as its budget allows, and no more. checks/short_calls.stet times that.

import random
import /samples/jobs { job_of, pages }
import ./helpers/loops { loop_of }
import ./helpers/programs { any_job }
import ./helpers/watching { any_calls, ending_of }

// README.md's limit on a call's work, for each of its `max_steps`.
const budget_per_step = 15

const endless_passes = "{pages(1000)}\njump pass"

const long_lap = loop_of(2003, [2])

test "a short call doesn't replay the whole of a long lap" {
  var job = job_of(endless_passes)
  expect job.watch(4049) == :undecided

  // The next step ends a lap, and these calls together haven't enough work to replay it.
  for _ in 0..long_lap.period / budget_per_step { expect job.watch(1) == :undecided }
  expect job.watch(1000) == :endless(long_lap) and job.steps == 4050
}

test "a call that takes no steps does all the work that it may" {
  max_steps = each(1, 7, 50)
  var job = job_of(endless_passes), calls = 1
  expect job.watch(4049) == :undecided
  while job.watch(max_steps) is :undecided { calls += 1 }

  // That was the lap's last step, a copy of the registers and one replay.
  expect calls == (1 + 1 + long_lap.period).ceil_div(budget_per_step * max_steps)
}

test "no loop is confirmed by calls that hadn't enough work to replay it" (seed: u64) {
  var rng = random.new(seed)
  for _ in 0..21 {
    // The work that's been allowed since the job's last step, counting the call that took it.
    var job = any_job(edit rng), allowed = 0
    for _ in 0..1000 {
      steps_before = job.steps
      max_steps = rng.below(4)
      verdict = job.watch(max_steps)
      if job.steps > steps_before { allowed = 0 }
      allowed += budget_per_step * max_steps - (job.steps - steps_before)
      if verdict is :endless(found) | :waiting(found) { expect found.period <= allowed }
      if verdict is not :undecided { break }
    }
  }
}

test "a first call needs no more than the job's own steps to get its verdict" (seed: u64) {
  var rng = random.new(seed)
  for _ in 0..21 {
    var job = any_job(edit rng)
    ending = ending_of(job, 3000, any_calls(edit rng, 1))
    if ending.verdict is not :undecided { expect job.watch(ending.step) == ending.verdict }
  }
}
