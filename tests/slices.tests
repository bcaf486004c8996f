// Watches jobs in short calls, which have to share out the work and come to the same end.

import random
import witness { Loop, Verdict }
import /samples/jobs { counters, job_of, pages, passes_until_input }
import ./helpers/judging { job_like, watch_both }
import ./helpers/loops { loop_of }
import ./helpers/model { Model }
import ./helpers/programs { Kind, any_job, any_model, with_any_input }
import ./helpers/watching { after_each_call, any_calls, ending_of, restarted }

// README.md's limit on a call's work, for each of its `max_steps`.
const work_per_step = 15

const endless_passes = "{pages(1000)}\njump pass"

const one_pass = Loop { period: 2003, registers_set_aside: [2], addresses_set_aside: [] }

test "a short call doesn't replay the whole of a long lap" {
  var job = job_of(endless_passes)
  expect job.watch(4049) == :undecided

  // The next step ends a lap, and these calls together haven't enough work to replay it.
  for _ in 0..one_pass.period / work_per_step { expect job.watch(1) == :undecided }
  expect job.watch(1000) == :endless(one_pass) and job.steps == 4050
}

test "a call that takes no steps does all the work that it may" {
  max_steps = each(1, 7, 50)
  var job = job_of(endless_passes), calls = 1
  expect job.watch(4049) == :undecided
  while job.watch(max_steps) is :undecided { calls += 1 }

  // That was the lap's last step, a copy of the registers and one replay.
  expect calls == (1 + 1 + one_pass.period).ceil_div(work_per_step * max_steps)
}

test "no loop is confirmed by calls that hadn't enough work to replay it" (seed: u64) {
  var rng = random.new(seed)
  for _ in 0..21 {
    // The work that's been allowed since the job's last step, counting the call that took it.
    var job = any_job(edit rng), allowed = 0
    for _ in 0..1000 {
      steps_before = job.steps
      max_steps = rng.below(4)
      verdict = job.watch(max_steps)
      if job.steps > steps_before { allowed = 0 }
      allowed += work_per_step * max_steps - (job.steps - steps_before)
      if verdict is :endless(found) | :waiting(found) { expect found.period <= allowed }
      if verdict is not :undecided { break }
    }
  }
}

test "a first call needs no more than the job's own steps to get its verdict" (seed: u64) {
  var rng = random.new(seed)
  for _ in 0..21 {
    var job = any_job(edit rng)
    ending = ending_of(job, 3000, any_calls(edit rng, 1))
    if ending.verdict is not :undecided { expect job.watch(ending.step) == ending.verdict }
  }
}

// Callers rely on these steps, so a change to the search's windows or allowance should be noticed.
test "made-up jobs get their verdicts at the recorded steps" {
  largest_call = each(1, 30, 3000)
  var jobs = random.new(1), calls = random.new(2), loops = 0, periods = 0, steps = 0
  for _ in 0..1000 {
    kind = if jobs.chance(0.5) { Kind.plain } else { :scattered }
    job = job_like(with_any_input(any_model(kind, edit jobs, 40), edit jobs))
    ending = ending_of(job, 3000, any_calls(edit calls, largest_call))
    if ending.verdict is :endless(found) | :waiting(found) {
      loops += 1
      periods += found.period
      steps += ending.step
    }
  }

  expect (loops, periods, steps) == (772, 42950, 103869)
}

test "the search can be restarted after any call" {
  _ = after_each_call(job_of("{pages(1000)}\njump pass"), paused => {
    var job = restarted(paused)
    expect job.watch(100_000) == :endless(loop_of(2003, [2]))
  })
}

test "a restart leaves nothing of an unfinished replay behind" (seed: u64) {
  var rng = random.new(seed)
  for _ in 0..11 {
    var paused = any_job(edit rng), whole = copy paused
    for _ in 0..300 {
      steps_before = paused.steps
      _ = paused.watch(1)
      if paused.steps == steps_before and rng.chance(0.3) { break }
    }

    // A first call finishes each replay, so this one is restarted with none under way.
    if whole.watch(paused.steps) is not :undecided { continue }
    expect ending_of(restarted(paused), 3000, any_calls(edit rng, 5))
      == ending_of(restarted(whole), 3000, any_calls(edit rng, 3000))
  }
}

test "a job can be fed after any call" {
  _ = after_each_call(job_of(passes_until_input(100)), paused => {
    var job = copy paused
    job.feed([121])
    expect job.watch(100_000) == :stopped(:halted) and job.registers()[3] == 121
  })
}

test "after every call, a job shows what the plain machine holds" {
  var model = Model { program: witness.assemble(counters(1000)), memory: List.filled(1000, u32(0)) }
  var job = job_like(model), verdict = Verdict.undecided
  while verdict is :undecided { verdict = watch_both(edit job, edit model, 1) }

  expect job.steps == 13_193
  expect verdict == :endless(Loop {
    period: 5002,
    registers_set_aside: [2],
    addresses_set_aside: List.filled_by(1000, address => u32(address)),
  })
}
