// Writes to the memory of made-up jobs, at any point of the watching.

import random { Rng }
import witness { Job }
import ./watching { watch_until }
import ./model { Model }
import ./tables { any_rotating_model }
import ./verdicts { any_kind_of_model, check_loop }

// Small values are the ones that the programs compare with, and use as addresses.
fn any_value(edit rng: Rng) -> u32 {
  if rng.chance(0.8) { u32(rng.below(10)) } else { u32.wrap(rng.next()) }
}

fn check_any_writes(take model: Model, edit rng: Rng) {
  var job = Job.new(model.program, model.memory)
  for _ in 0..12 {
    bytes = rng.bytes(Int(rng.chance(0.1)))
    job.feed(bytes)
    model.inbox.extend(bytes)

    (address, value) = (u32(rng.below(model.memory.size)), any_value(edit rng))
    job.write(address, value)
    model.memory[address] = value

    // The next write often comes in the middle of a replay.
    for _ in 0..rng.below(200) {
      steps_before = job.steps
      _ = job.watch(1)
      expect model.run(job.steps - steps_before)
      if job.steps == steps_before and rng.chance(0.3) { break }
    }

    expect (job.pc(), job.registers(), job.memory())
      == (model.pc, model.registers[..], model.memory[..])
    match job.watch(0) {
      :endless(found) => expect not check_loop(model, found, edit rng)
      :waiting(found) => expect model.inbox.is_empty() and check_loop(model, found, edit rng)
      :stopped(stop) => expect model.stop() == stop
      :undecided => expect model.stop() is none
    }
  }
}

test "with any writes, a job computes what the model does, and its verdicts are true" (seed: u64) {
  var rng = random.new(seed)
  for _ in 0..3 { check_any_writes(any_kind_of_model(edit rng), edit rng) }
}

test "so too for jobs that rotate a table, which need surveys" (seed: u64) {
  var rng = random.new(seed)
  for _ in 0..2 { check_any_writes(any_rotating_model(edit rng, 12), edit rng) }
}

test "writing to words that a job never uses changes nothing that any call does" (seed: u64) {
  var rng = random.new(seed)
  for _ in 0..8 {
    var model = any_kind_of_model(edit rng)
    model.memory.grow_by(10, 0)
    model.inbox = rng.bytes(rng.below(3))
    var job = Job.new(model.program, model.memory)
    job.feed(model.inbox)

    var unused = List.filled_by(model.memory.size, address => u32(address))
    for _ in 0..1000 {
      if model.stop() is not none { break }
      if model.address() is some(used) { unused.retain(address => address != used) }
      model.step()
    }

    var left_alone = copy job
    for _ in 0..500 {
      if rng.choice(unused) is some(address) { job.write(address, any_value(edit rng)) }
      max_steps = rng.below(3)
      expect job.watch(max_steps) == left_alone.watch(max_steps) and job.steps == left_alone.steps
    }
  }
}

// A write may find one job partway through a replay that the other has finished.
fn check_slicing(model: Model, edit rng: Rng) {
  var sliced = Job.new(model.program, model.memory), whole = copy sliced
  for _ in 0..=rng.below(6) {
    for _ in 0..rng.below(300) {
      steps_before = sliced.steps
      _ = sliced.watch(1)
      if sliced.steps == steps_before { break }
    }

    _ = watch_until(edit whole, sliced.steps, 3000)
    expect whole.steps == sliced.steps
    (address, value) = (u32(rng.below(model.memory.size)), any_value(edit rng))
    sliced.write(address, value)
    whole.write(address, value)
  }

  (short, long) = (watch_until(edit sliced, 3000, 1), watch_until(edit whole, 3000, 3000))
  expect sliced.steps == whole.steps

  // At the last step, a replay may still be under way.
  if whole.steps < 3000 { expect short == long }
}

test "given the same writes at the same steps, the size of the calls changes nothing" (seed: u64) {
  var rng = random.new(seed)
  for _ in 0..12 { check_slicing(any_kind_of_model(edit rng), edit rng) }
}

test "nor does it for jobs that rotate a table" (seed: u64) {
  var rng = random.new(seed)
  for _ in 0..3 { check_slicing(any_rotating_model(edit rng, 12), edit rng) }
}
