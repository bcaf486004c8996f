// Writes to the memory of made-up jobs, at any point of the watching.

import random { Rng }
import ./helpers/judging { check_verdict, feed_both, job_like, watch_both }
import ./helpers/model { Model }
import ./helpers/programs { any_kind_of_model, any_value, with_any_input }
import ./helpers/tables { any_rotating_model }
import ./helpers/watching { watch_until }

fn check_any_writes(take model: Model, edit rng: Rng) {
  var job = job_like(model)
  for _ in 0..12 {
    feed_both(edit job, edit model, rng.bytes(Int(rng.chance(0.1))))
    (address, value) = (u32(rng.below(model.memory.size)), any_value(edit rng))
    job.write(address, value)
    model.memory[address] = value

    // The next write often comes in the middle of a replay.
    for _ in 0..rng.below(200) {
      steps_before = job.steps
      _ = watch_both(edit job, edit model, 1)
      if job.steps == steps_before and rng.chance(0.3) { break }
    }

    verdict = watch_both(edit job, edit model, 0)
    check_verdict(model, verdict, edit rng)
  }
}

test "with any writes, a job computes what the model does, and its verdicts are true" (seed: u64) {
  var rng = random.new(seed)
  for _ in 0..3 { check_any_writes(any_kind_of_model(edit rng), edit rng) }
}

test "so too for jobs that rotate a table, which need surveys" (seed: u64) {
  var rng = random.new(seed)
  for _ in 0..2 { check_any_writes(any_rotating_model(edit rng, 12), edit rng) }
}

test "writing to words that a job never uses changes nothing that any call does" (seed: u64) {
  var rng = random.new(seed)
  for _ in 0..8 {
    var model = with_any_input(any_kind_of_model(edit rng), edit rng)
    model.memory.grow_by(10, 0)
    var job = job_like(model)

    var unused = List.filled_by(model.memory.size, address => u32(address))
    for _ in 0..1000 {
      if model.stop() is not none { break }
      if model.address() is some(used) { unused.retain(address => address != used) }
      model.step()
    }

    var left_alone = copy job
    for _ in 0..500 {
      if rng.choice(unused) is some(address) { job.write(address, any_value(edit rng)) }
      max_steps = rng.below(3)
      expect job.watch(max_steps) == left_alone.watch(max_steps) and job.steps == left_alone.steps
    }
  }
}

// A write may find one job partway through a replay that the other has finished.
fn check_slicing(model: Model, edit rng: Rng) {
  var sliced = job_like(model), whole = copy sliced
  for _ in 0..=rng.below(6) {
    for _ in 0..rng.below(300) {
      steps_before = sliced.steps
      _ = sliced.watch(1)
      if sliced.steps == steps_before { break }
    }

    _ = watch_until(edit whole, sliced.steps, 3000)
    expect whole.steps == sliced.steps
    (address, value) = (u32(rng.below(model.memory.size)), any_value(edit rng))
    sliced.write(address, value)
    whole.write(address, value)
  }

  (short, long) = (watch_until(edit sliced, 3000, 1), watch_until(edit whole, 3000, 3000))
  expect sliced.steps == whole.steps

  // At the last step, a replay may still be under way.
  if whole.steps < 3000 { expect short == long }
}

test "given the same writes at the same steps, the size of the calls changes nothing" (seed: u64) {
  var rng = random.new(seed)
  for _ in 0..12 { check_slicing(any_kind_of_model(edit rng), edit rng) }
}

test "nor does it for jobs that rotate a table" (seed: u64) {
  var rng = random.new(seed)
  for _ in 0..3 { check_slicing(any_rotating_model(edit rng, 12), edit rng) }
}
