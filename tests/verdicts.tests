// Checks the verdicts on made-up programs against what the plain model does with them.

import random { Rng }
import witness { Job, Loop }
import ./model { Model }
import ./programs { any_masking_program, any_memory, any_program, any_scattered_program }

fn any_model(edit rng: Rng) -> Model {
  Model { program: any_program(edit rng), memory: any_memory(edit rng) }
}

fn any_masking_model(edit rng: Rng) -> Model {
  Model { program: any_masking_program(edit rng), memory: any_memory(edit rng) }
}

fn any_large_model(edit rng: Rng, words: Size) -> Model {
  Model { program: any_scattered_program(edit rng, words), memory: any_memory(edit rng, words) }
}

pub fn any_kind_of_model(edit rng: Rng) -> Model {
  match rng.below(3) {
    0 => any_model(edit rng)
    1 => any_masking_model(edit rng)
    else => any_large_model(edit rng, 40)
  }
}

// Each cell that's set aside, and the number of bits that it keeps.
fn kept_bits(found: Loop) -> Map<Int, Int> {
  in_part = found.set_aside_in_part.map(partly => match partly.place {
    :register(index) => (Int(index), Int(partly.kept_bits))
    :address(address) => (16 + Int(address), Int(partly.kept_bits))
  })

  all = found.registers_set_aside.map(index => (Int(index), 0))
    + found.addresses_set_aside.map(address => (16 + Int(address), 0))
    + in_part
  kept = Map.of_pairs(all)
  expect found.registers_set_aside.is_sorted() and found.addresses_set_aside.is_sorted()
  expect in_part.is_sorted() and kept.size == all.size
  kept
}

// Takes the low bits from the first value, and the rest from the second.
fn spliced(low: u32, high: u32, bits: Int) -> u32 {
  u32(Int(low) % 2.pow(bits) + Int(high) / 2.pow(bits) * 2.pow(bits))
}

// Checks all that a verdict says, given the model at the same step. Returns whether it reads input.
pub fn check_loop(model: Model, found: Loop, edit rng: Rng) -> Bool {
  kept = kept_bits(found)
  expect model.control(found.period) is some(control)
    and control.period == found.period
    and kept.all((cell, bits) => (control.bits.get(cell) else 0) <= bits)
    // Nothing is set aside in part unless it has to be.
    and (found.set_aside_in_part.is_empty() or kept.any((cell, _) => control.bits.has(cell)))

  // Whatever the bits that were set aside hold, the job takes the same way to the same addresses.
  var plain = copy model, scrambled = copy model, reads_input = false
  for cell, bits in kept {
    scrambled.set_cell(cell, spliced(model.cell(cell), u32.wrap(rng.next()), bits))
  }

  // Each lap ends by comparing all of memory, so a large machine gets fewer.
  for _ in 0..max(3, 3000 / max(found.period, model.memory.size / 100)) {
    for _ in 0..found.period {
      expect plain.stop() is none and scrambled.stop() is none
      expect scrambled.pc == plain.pc and scrambled.address() == plain.address()
      if plain.is_reading() { reads_input = true }
      plain.step()
      scrambled.step()
    }

    var expected = copy model
    for cell, bits in kept {
      expected.set_cell(cell, spliced(model.cell(cell), plain.cell(cell), bits))
    }

    expect plain.pc == model.pc and plain.registers == expected.registers
    expect plain.memory == expected.memory
  }

  reads_input
}

// Watches one program, checks its verdict and returns that verdict's name.
fn check_program(take model: Model, edit rng: Rng) -> Text {
  model.inbox = rng.bytes(rng.below(3))
  var job = Job.new(model.program, model.memory)
  job.feed(model.inbox)
  verdict = job.watch(4000)
  var early = copy model
  expect model.run(job.steps) and job.memory() == model.memory
  match verdict {
    :endless(found) => expect not check_loop(model, found, edit rng)
    :waiting(found) => expect check_loop(model, found, edit rng)
    :stopped(stop) => expect model.stop() == stop
    // No loop is missed that begins and comes round well within the steps that were allowed.
    :undecided => expect early.run(500) and early.control(100) is none
  }

  "{verdict}".cut('(').0
}

test "every verdict is true, and no short loop is missed" (seed: u64) {
  var rng = random.new(seed)
  for _ in 0..5 { _ = check_program(any_model(edit rng), edit rng) }
}

test "the made-up programs lead to each verdict often" {
  var rng = random.new(1), counts = Map<Text, Int>()
  for _ in 0..400 {
    counts.increment(check_program(any_model(edit rng), edit rng))
  }

  expect counts.size == 4 and counts.all((_, count) => count >= 20)
}

test "so too for programs that pick bits out of their counters" (seed: u64) {
  var rng = random.new(seed)
  for _ in 0..5 { _ = check_program(any_masking_model(edit rng), edit rng) }
}

test "those programs often have something set aside in part, and often don't" {
  var rng = random.new(1), in_part = 0, whole = 0
  for _ in 0..400 {
    model = any_masking_model(edit rng)
    _ = check_program(model, edit rng)
    var job = Job.new(model.program, model.memory)
    :endless(found) = job.watch(4000) else continue
    if found.set_aside_in_part.is_empty() { whole += 1 } else { in_part += 1 }
  }

  expect in_part >= 50 and whole >= 50
}

test "verdicts are true of larger memories too, and no short loop is missed" (seed: u64) {
  var rng = random.new(seed)
  for words in [40, 1000] {
    _ = check_program(any_large_model(edit rng, words), edit rng)
  }
}

test "the scattered programs lead to each verdict, at addresses of over 16 bits too" {
  set_time_limit(120s)
  var rng = random.new(1), counts = Map<Text, Int>()
  for _ in 0..300 {
    counts.increment(check_program(any_large_model(edit rng, 100_000), edit rng))
  }

  expect counts.size == 4 and counts.all((_, count) => count >= 5)
}

test "the verdict doesn't depend on how the steps are split between calls" (seed: u64) {
  var rng = random.new(seed)
  for _ in 0..10 {
    model = any_model(edit rng)
    var whole = Job.new(model.program, model.memory), split = copy whole
    for _ in 0..100 { _ = split.watch(rng.below(5)) }
    expect split.watch(500 - split.steps) == whole.watch(500) and split.steps == whole.steps
  }
}

test "memory that a job never uses changes neither its verdicts nor when they come" (seed: u64) {
  var rng = random.new(seed)
  for _ in 0..8 {
    model = any_kind_of_model(edit rng)
    var small = Job.new(model.program, model.memory)
    var large = Job.new(model.program, model.memory + List.filled(rng.below(10_000), u32(0)))
    for _ in 0..10 {
      bytes = rng.bytes(rng.below(2))
      small.feed(bytes)
      large.feed(bytes)
      if rng.chance(0.1) {
        small.restart_search()
        large.restart_search()
      }

      max_steps = rng.below(400)
      verdict = small.watch(max_steps)

      // This job does want more memory, so the large one goes another way.
      if verdict is :stopped(:bad_address(_)) { break }
      expect large.watch(max_steps) == verdict and large.steps == small.steps
    }
  }
}
