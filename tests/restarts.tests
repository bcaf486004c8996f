// The search can be restarted at any time, and then looks for short loops again.

import random
import /samples/jobs { job_of, pages, rotation }
import ./helpers/loops { kept_bits, loop_of }
import ./helpers/programs { any_job }
import ./helpers/watching {
  Ending, after_each_call, any_calls, ending_however_sliced, ending_of, restarted,
}

test "restarting the search finds a late loop sooner" {
  var job = job_of("top: add r1, r1, 1\nblt r1, 35000, top\njump 2")
  expect job.watch(70_100) == :undecided
  job.restart_search()
  expect job.watch(10) == :endless(loop_of(1))
}

test "the search can be restarted after any call" {
  _ = after_each_call(job_of("{pages(1000)}\njump pass"), paused => {
    var job = restarted(paused)
    expect job.watch(100_000) == :endless(loop_of(2003, [2]))
  })
}

test "a restart leaves nothing of an unfinished replay behind" (seed: u64) {
  var rng = random.new(seed)
  for _ in 0..11 {
    var paused = any_job(edit rng), whole = copy paused
    for _ in 0..300 {
      steps_before = paused.steps
      _ = paused.watch(1)
      if paused.steps == steps_before and rng.chance(0.3) { break }
    }

    // A first call finishes each replay, so this one is restarted with none under way.
    if whole.watch(paused.steps) is not :undecided { continue }
    expect ending_of(restarted(paused), 3000, any_calls(edit rng, 5))
      == ending_of(restarted(whole), 3000, any_calls(edit rng, 3000))
  }
}

test "a job that tests a counter's low bits can be restarted or fed after any call" {
  source = "top: add r1, r1, 1\nread r3\nbne r3, -1, 99\nand r2, r1, 31\nbne r2, 99, top"
  _ = after_each_call(job_of(source, 0), paused => {
    var job = restarted(paused), fed = copy paused
    expect job.watch(1000) is :waiting(found)
      and found.period == 32 * 5
      and kept_bits(found).get(:register(1)) == 5

    fed.feed([121])
    expect fed.watch(1000) == :stopped(:no_instruction(99))
  })
}

test "a job that needs a survey can be restarted or fed after any call" {
  polls = "beq r1, 2, done\nread r4\nbeq r4, -1, tick\ndone: halt"
  polling = job_of("set r1, 1\nstore r1, [0]\n{rotation(12)}\n{polls}", 12)
  expect ending_however_sliced(polling, 10_000)
    == Ending { verdict: :waiting(loop_of(600)), step: 1623 }
  _ = after_each_call(polling, paused => {
    var job = restarted(paused), fed = copy paused
    expect job.watch(100_000) == :waiting(loop_of(600))
    fed.feed([121])
    expect fed.watch(100_000) == :stopped(:halted) and fed.registers()[4] == 121
  })
}
