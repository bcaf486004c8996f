// Judges a watched job by what the plain model does.

import random { Rng }
import witness { Job, Loop, Verdict }
import ./loops { cell_of, kept_bits }
import ./model { Model }

// A new job with the model's program, memory and input.
pub fn job_like(model: Model) -> Job {
  var job = Job.new(model.program, model.memory)
  job.feed(model.inbox)
  job
}

pub fn feed_both(edit job: Job, edit model: Model, bytes: [u8]) {
  job.feed(bytes)
  model.inbox.extend(bytes)
}

// Makes one call, and takes as many steps in the model, which then has to hold the same.
pub fn watch_both(edit job: Job, edit model: Model, max_steps: Int) -> Verdict {
  steps_before = job.steps
  verdict = job.watch(max_steps)
  expect job.steps - steps_before <= max_steps and model.run(job.steps - steps_before)
  expect (job.pc(), job.registers(), job.memory())
    == (model.pc, model.registers[..], model.memory[..])
  verdict
}

// Checks all that a verdict says, given the model at the same step.
pub fn check_verdict(model: Model, verdict: Verdict, edit rng: Rng) {
  match verdict {
    :endless(found) => expect not check_loop(model, found, edit rng)
    :waiting(found) => expect model.inbox.is_empty() and check_loop(model, found, edit rng)
    :stopped(stop) => expect model.stop() == stop
    :undecided => expect model.stop() is none
  }
}

// Returns whether the loop reads input.
fn check_loop(model: Model, found: Loop, edit rng: Rng) -> Bool {
  kept = Map.of_pairs(kept_bits(found).map((place, bits) => (cell_of(place), bits)))
  expect model.control(found.period) is some(control)
    and control.period == found.period
    and kept.all((cell, bits) => (control.bits.get(cell) else 0) <= bits)
    // Nothing is set aside in part unless it has to be.
    and (found.set_aside_in_part.is_empty() or kept.any((cell, _) => control.bits.has(cell)))

  // Whatever the bits that were set aside hold, the job takes the same way to the same addresses.
  var plain = copy model, scrambled = copy model, reads_input = false
  for cell, bits in kept {
    scrambled.set_cell(cell, spliced(model.cell(cell), u32.wrap(rng.next()), bits))
  }

  // Each lap ends by comparing all of memory, so a large machine gets fewer.
  for _ in 0..max(3, 3000 / max(found.period, model.memory.size / 100)) {
    for _ in 0..found.period {
      expect plain.stop() is none and scrambled.stop() is none
      expect scrambled.pc == plain.pc and scrambled.address() == plain.address()
      if plain.is_reading() { reads_input = true }
      plain.step()
      scrambled.step()
    }

    var expected = copy model
    for cell, bits in kept {
      expected.set_cell(cell, spliced(model.cell(cell), plain.cell(cell), bits))
    }

    expect plain.pc == model.pc and plain.registers == expected.registers
    expect plain.memory == expected.memory
  }

  reads_input
}

// Takes the low bits from the first value, and the rest from the second.
fn spliced(low: u32, high: u32, bits: Int) -> u32 {
  u32(Int(low) % 2.pow(bits) + Int(high) / 2.pow(bits) * 2.pow(bits))
}
