// Memory that a job never uses makes no difference, and nor does writing to it.
// checks/unused_memory.stet checks that it costs no time.

import random
import witness { Job }
import /samples/jobs { history, job_of, passes_until_input }
import ./helpers/judging { job_like }
import ./helpers/loops { one_pass, passes }
import ./helpers/programs { any_kind_of_model, any_value, with_any_input }
import ./helpers/watching { watch_writing }

test "memory that a job never uses changes neither its verdicts nor when they come" (seed: u64) {
  var rng = random.new(seed)
  for _ in 0..8 {
    model = any_kind_of_model(edit rng)
    var small = job_like(model)
    var large = Job.new(model.program, model.memory + List.filled(rng.below(10_000), u32(0)))
    for _ in 0..10 {
      bytes = rng.bytes(rng.below(2))
      small.feed(bytes)
      large.feed(bytes)
      if rng.chance(0.1) {
        small.restart_search()
        large.restart_search()
      }

      max_steps = rng.below(400)
      verdict = small.watch(max_steps)

      // This job does want more memory, so the large one goes another way.
      if verdict is :stopped(:bad_address(_)) { break }
      expect large.watch(max_steps) == verdict and large.steps == small.steps
    }
  }
}

test "writing to words that a job never uses changes nothing that any call does" (seed: u64) {
  var rng = random.new(seed)
  for _ in 0..8 {
    var model = with_any_input(any_kind_of_model(edit rng), edit rng)
    model.memory.grow_by(10, 0)
    var job = job_like(model)

    var unused = List.filled_by(model.memory.size, address => u32(address))
    for _ in 0..1000 {
      if model.stop() is not none { break }
      if model.address() is some(used) { unused.retain(address => address != used) }
      model.step()
    }

    var left_alone = copy job
    for _ in 0..500 {
      if rng.choice(unused) is some(address) { job.write(address, any_value(edit rng)) }
      max_steps = rng.below(3)
      expect job.watch(max_steps) == left_alone.watch(max_steps) and job.steps == left_alone.steps
    }
  }
}

test "a stamp in a spare word changes neither the verdict nor its step" {
  max_steps = each(1, 7, 1000)
  var job = job_of(passes)
  expect watch_writing(edit job, max_steps, 1000, call => call) == :endless(one_pass)
  expect job.steps == 52_771
  job.write(1000, job.memory()[1000] + 1)
  expect job.watch(max_steps) == :endless(one_pass) and job.steps == 52_771
}

test "a job that's stamped is still found waiting, and released by its input" {
  var job = job_of(passes_until_input(10_000))
  expect watch_writing(edit job, each(1, 7, 1000), 1000, call => call) == :waiting(one_pass)
  expect job.steps == 52_771
  job.feed([121])
  job.write(1000, 0)
  expect job.watch(100_000) == :stopped(:halted)
  expect job.steps == 60_012 and job.registers()[3] == 121
}

test "a word that the job only used before its loop is as good as a spare one" {
  source = "{each("load", "store")} r4, [1000]\n{passes}"
  var job = job_of(source), left_alone = copy job
  expect watch_writing(edit job, each(1, 1000), 1000, call => call) == :endless(one_pass)
  expect left_alone.watch(100_000) == :endless(one_pass) and job.steps == left_alone.steps
}

test "a word that's written before the job first uses it might as well have been so all along" {
  var job = job_of(passes.replace("beq r3, 0,", "beq r3, 1,"))
  expect job.watch(each(0, 1000, 20_002)) == :undecided
  job.write(0, 1)
  expect job.watch(100_000) == :endless(one_pass) and job.steps == 52_771
}

test "a short loop isn't put off because its machine has a large memory" {
  // It keeps a history of its last 100 attempts, counted in units of 1,024. A lap is 401 steps.
  var job = job_of("{history(99, 1024)}\njump try", each(100, 1 << 20))
  expect job.watch(100 * 401) is :endless(found) and found.period == 401
}
