// Writes to the memory of made-up jobs, at any point of the watching.

import random { Rng }
import ./helpers/judging { check_verdict, feed_both, job_like, watch_both }
import ./helpers/model { Model }
import ./helpers/programs { any_kind_of_model, any_value, with_any_input }
import ./helpers/tables { any_rotating_model }

fn check_any_writes(take model: Model, edit rng: Rng) {
  var job = job_like(model)
  for _ in 0..12 {
    feed_both(edit job, edit model, rng.bytes(Int(rng.chance(0.1))))
    (address, value) = (u32(rng.below(model.memory.size)), any_value(edit rng))
    job.write(address, value)
    model.memory[address] = value

    // The next write often comes in the middle of a replay.
    for _ in 0..rng.below(200) {
      steps_before = job.steps
      _ = watch_both(edit job, edit model, 1)
      if job.steps == steps_before and rng.chance(0.3) { break }
    }

    verdict = watch_both(edit job, edit model, 0)
    check_verdict(model, verdict, edit rng)
  }
}

test "with any writes, a job computes what the model does, and its verdicts are true" (seed: u64) {
  var rng = random.new(seed)
  for _ in 0..3 { check_any_writes(any_kind_of_model(edit rng), edit rng) }
}

test "so too for jobs that rotate a table, which need surveys" (seed: u64) {
  var rng = random.new(seed)
  for _ in 0..2 { check_any_writes(any_rotating_model(edit rng, 12), edit rng) }
}

test "writing to words that a job never uses changes nothing that any call does" (seed: u64) {
  var rng = random.new(seed)
  for _ in 0..8 {
    var model = with_any_input(any_kind_of_model(edit rng), edit rng)
    model.memory.grow_by(10, 0)
    var job = job_like(model)

    var unused = List.filled_by(model.memory.size, address => u32(address))
    for _ in 0..1000 {
      if model.stop() is not none { break }
      if model.address() is some(used) { unused.retain(address => address != used) }
      model.step()
    }

    var left_alone = copy job
    for _ in 0..500 {
      if rng.choice(unused) is some(address) { job.write(address, any_value(edit rng)) }
      max_steps = rng.below(3)
      expect job.watch(max_steps) == left_alone.watch(max_steps) and job.steps == left_alone.steps
    }
  }
}
