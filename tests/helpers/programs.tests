// Makes up jobs. Their programs use few registers and addresses, so that their values meet often.

import random { Rng }
import witness { Comparison, Instruction, Job, Operand, Operation, Register }
import ./judging { job_like }
import ./model { Model }

const memory_words = 4

// A scattered program needs room for its ring.
const scattered_words = 40

// A plain program does a bit of everything, a masking one picks bits out of its counters, and a
// scattered one uses words from all over its memory.
pub type Kind = plain | masking | scattered

pub fn any_model(kind: Kind, edit rng: Rng, words: Size = memory_words) -> Model {
  size = if kind == :scattered { max(words, scattered_words) } else { words }
  program = match kind {
    :plain => any_program(edit rng)
    :masking => any_masking_program(edit rng)
    :scattered => any_scattered_program(edit rng, size)
  }

  Model { program, memory: any_memory(edit rng, size) }
}

pub fn any_kind_of_model(edit rng: Rng, words: Size = memory_words) -> Model {
  any_model(Kind.all[rng.below(Kind.all.size)], edit rng, words)
}

// A new job of any kind, which may have been fed.
pub fn any_job(edit rng: Rng) -> Job {
  job_like(with_any_input(any_kind_of_model(edit rng, scattered_words), edit rng))
}

pub fn with_any_input(take model: Model, edit rng: Rng) -> Model {
  Model { ..model, inbox: rng.bytes(rng.below(3)) }
}

// Small values are the ones that the programs compare with, and use as addresses.
pub fn any_value(edit rng: Rng) -> u32 {
  if rng.chance(0.8) { u32(rng.below(10)) } else { u32.wrap(rng.next()) }
}

fn any_memory(edit rng: Rng, words: Size) -> List<u32> {
  List.filled_by(words, _ => u32(rng.below(memory_words)))
}

// The program ends by jumping back, so it runs until it's led to a halt or a fault.
fn any_program(edit rng: Rng) -> List<Instruction> {
  size = 2 + rng.below(12)
  var program = List<Instruction>()
  while program.size < size { program.append(any_instructions(edit rng, size)) }
  program.push(:jump(Operand { offset: u32(rng.below(3)) }))
  program
}

// A program that counts, and picks some bits out of its counters for branches and addresses.
fn any_masking_program(edit rng: Rng) -> List<Instruction> {
  size = 4 + rng.below(12)
  var program = List<Instruction>()
  while program.size < size {
    if rng.chance(0.15) {
      program.append(any_instructions(edit rng, size))
    } else {
      program.append(any_masking_instructions(edit rng, program.size))
    }
  }

  program.push(:jump(Operand {}))
  program
}

// These go at that place in the program. They count in r0 and r1, and work in r2, r3 and r15.
fn any_masking_instructions(edit rng: Rng, at: Int) -> List<Instruction> {
  counter: Register = rng.below(2)
  to: Register = [2, 3, 15][rng.below(3)]
  from: Register = [counter, counter, to, 2][rng.below(4)]
  word = Operand { offset: u32(rng.below(memory_words)) }
  step = Operand { offset: [u32(1), 1, 2, 3, 4, 8, 1 << 29, 0xffff_ffff][rng.below(8)] }
  (operation, x) = any_mask(edit rng)
  mask = Instruction.compute(operation, to, from, Operand { offset: x })
  match rng.below(20) {
    0..=3 => [:compute(:add, counter, counter, step)]
    4 => [:load(to, word), :compute(:add, to, to, step), :store(to, word)]
    5..=6 => [mask]
    7 => [:set(4, Operand { offset: x }), :compute(operation, to, from, Operand { register: 4 })]
    8 => [:compute(Operation.all[rng.below(10)], to, from, Operand { register: rng.below(4) })]
    9 => [:compute(operation, counter, counter, Operand { offset: x })]
    10 => [:store(from, word)]
    11 => [:load(to, word)]
    12..=13 => [
      :compute(:bit_and, to, from, Operand { offset: u32(rng.below(memory_words)) }),
      if rng.chance(0.5) {
        :store(counter, Operand { register: to })
      } else {
        :load(to, Operand { register: to })
      },
    ]
    14..=18 => [mask, :branch(:not_equal, to, word, u32(at + 3)), :store(counter, word)]
    else => [mask, :branch(:equal, to, Operand { offset: u32(rng.below(16)) }, 99)]
  }
}

fn any_mask(edit rng: Rng) -> (Operation, u32) {
  match rng.below(10) {
    0..=3 => (:bit_and, u32(rng.below(16)))
    4 => (:rem, u32(1) << rng.below(4))
    5 => (:shl, u32(28 + rng.below(4)))
    6 => (:shl, u32(rng.below(4)))
    7 => (:shr, u32(rng.below(3)))
    8 => (:div, u32(rng.below(5)))
    else => (:bit_and, ~u32(0) <<% rng.below(32))
  }
}

// A program like the others, whose words are scattered over a larger memory. Each lap also turns a
// ring of words by one place, which carries counters and steering values past each other.
fn any_scattered_program(edit rng: Rng, words: Size) -> List<Instruction> {
  ring_size = 2 + rng.below(7)
  ring = u32(if rng.chance(0.5) { words - ring_size } else { rng.below(words - ring_size) })
  homes = List.filled_by(memory_words, _ => {
    u32(if rng.chance(0.4) { ring + rng.below(ring_size) } else { rng.below(words) })
  })

  var program = any_program(edit rng).map(instruction => match instruction {
    :load(to, address) => Instruction.load(to, moved(address, homes, ring))
    :store(from, address) => :store(from, moved(address, homes, ring))
    else => instruction
  })

  jump_back = program.remove(program.size - 1)
  word = Operand { register: 3, offset: ring }
  program + [
    :set(3, Operand {}),
    :load(5, Operand { offset: ring + u32(ring_size - 1) }),
    :load(4, word),
    :store(5, word),
    :set(5, Operand { register: 4 }),
    :compute(:add, 3, 3, Operand { offset: 1 }),
    :branch(:less, 3, Operand { offset: u32(ring_size) }, u32(program.size + 2)),
    jump_back,
  ]
}

// A fixed address gets its new home, and one that's worked out is counted from the ring's start.
fn moved(address: Operand, homes: [u32], ring: u32) -> Operand {
  if address.register is none and homes.get(address.offset) is some(offset) {
    return Operand { offset }
  }

  Operand { ..address, offset: address.offset +% ring }
}

fn any_instructions(edit rng: Rng, size: Int) -> List<Instruction> {
  a = any_register(edit rng)
  b = any_register(edit rng)
  operand = any_operand(edit rng)
  address = if rng.chance(0.8) { Operand { offset: u32(rng.below(memory_words)) } } else { operand }
  count = Instruction.compute(:add, a, a, Operand { offset: 1 })
  wrap = Instruction.compute(:rem, a, a, Operand { offset: u32(2 + rng.below(4)) })
  match rng.below(46) {
    0..=4 => [count]
    5..=9 => [count, wrap]
    10..=12 => [:load(a, address), count, :store(a, address)]
    13..=16 => [:set(a, operand)]
    17..=22 => [:compute(Operation.all[rng.below(Operation.all.size)], a, b, operand)]
    23..=25 => [:load(a, address)]
    26..=28 => [:store(a, address)]
    29..=34 => [:branch(Comparison.all[rng.below(4)], a, operand, u32(rng.below(size + 1)))]
    // A way out that takes a counter many laps to reach.
    35..=36 => [:branch(:equal, a, Operand { offset: u32(rng.below(200)) }, 99)]
    37 => [:jump(operand)]
    38 => [:read(a)]
    // A word that steers, and leaves no trace in a register.
    39..=42 => [
      :load(a, address),
      :branch(:equal, a, Operand { offset: 9 }, 99),
      count,
      wrap,
      :store(a, address),
      :set(a, Operand {}),
    ]
    // A slow job, which may not finish in the steps that it's given.
    43..=44 => [count, :branch(:equal, a, Operand { offset: u32(rng.below(5000)) }, 99)]
    else => if rng.chance(0.5) { [:halt] } else { [:read(a)] }
  }
}

fn any_register(edit rng: Rng) -> Register { [0, 1, 2, 15][rng.below(4)] }

fn any_operand(edit rng: Rng) -> Operand {
  offset = if rng.chance(0.9) { u32(rng.below(memory_words)) } else { u32.wrap(rng.next()) }
  Operand { register: if rng.chance(0.5) { any_register(edit rng) } else { none }, offset }
}
