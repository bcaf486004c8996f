// A caller's write shows at once, and each verdict allows for it.

import random { Rng }
import witness { BadAddress, Loop, Stop }
import /samples/jobs { job_of, passes_until_flag }
import ./helpers/judging { check_verdict, feed_both, job_like, watch_both }
import ./helpers/loops { loop_of, one_pass, passes }
import ./helpers/model { Model }
import ./helpers/programs { any_kind_of_model, any_value }
import ./helpers/tables { any_rotating_model }
import ./helpers/watching { after_each_call, watch_writing }

const retries = """
  retry: add r1, r1, 1
         load r2, [0]
         beq r2, 0, retry
         halt
  """

test "a word can be written before the first call, and after the job has halted" {
  var job = job_of(retries)
  job.write(0, 1)
  expect job.watch(100) == :stopped(:halted) and job.steps == 3 and job.registers()[1..3] == [1, 1]
  job.write(0, 9)
  expect job.memory()[0] == 9
  expect job.watch(100) == :stopped(:halted) and job.steps == 3 and job.registers()[2] == 1
}

test "a write shows at once, isn't a step, and is what the job later loads" {
  var job = job_of("page: add r1, r1, 1\nblt r1, 100000, page\nload r2, [5]\nhalt")
  expect job.watch(1000) == :undecided
  job.write(5, 7)
  job.write(5, 0xffff_ffff)
  expect job.memory()[5] == 0xffff_ffff
  expect job.steps == 1000 and job.pc() == 0 and job.registers()[1] == 500
  expect job.watch(1_000_000) == :stopped(:halted)
  expect job.steps == 200_001 and job.registers()[2] == 0xffff_ffff
}

test "writing the value that a word already holds changes neither the verdict nor its step" {
  var job = job_of(passes)
  expect watch_writing(edit job, each(1, 7, 1000), 0, _ => 0) == :endless(one_pass)
  job.write(0, 0)
  expect job.watch(1) == :endless(one_pass) and job.steps == 52_771
}

test "an address outside the memory is refused, and nothing changes" {
  var job = job_of(passes)
  expect job.watch(1000) == :undecided
  expect job.write(1024, 1) fails BadAddress { address: 1024 }
  expect job.write(0xffff_ffff, 1) fails BadAddress { address: 0xffff_ffff }
  job.write(1023, 5)
  expect job.watch(100_000) == :endless(one_pass) and job.steps == 52_771
  expect job.memory() == List.filled(1023, u32(0)) + [5]
}

expect "{BadAddress { address: 1024 }}" == "address 1024 is outside the job's memory"

test "a write releases a job after any call, even during a replay or once it's endless" {
  verdict = after_each_call(job_of(passes_until_flag(50)), paused => {
    var job = copy paused
    job.write(0, 1)
    expect job.watch(1000) == :stopped(:halted)
  })

  expect verdict is :endless(_)
}

test "a write releases a waiting job, even if its search has been restarted" {
  var job = job_of(retries.replace("add r1, r1, 1", "read r1"))
  expect job.watch(100) is :waiting(_)
  if each(true, false) { job.restart_search() }
  job.write(0, 1)
  expect job.watch(0) == :undecided
  expect job.watch(100) == :stopped(:halted)
}

test "a setting that doesn't release a job takes its verdict back until a lap is confirmed again" {
  var job = job_of(passes.replace("beq r3, 0,", "blt r3, 9,"))
  expect job.watch(100_000) == :endless(one_pass)
  job.write(0, 1)
  expect job.watch(0) == :undecided
  expect job.watch(100_000) == :endless(one_pass) and job.steps == 52_771 + one_pass.period
  job.write(0, 2)
  expect job.watch(100_000) == :endless(one_pass) and job.steps == 52_771 + 2 * one_pass.period
}

test "a loop that fits between two writes is found, although it uses their word" {
  var job = job_of("warm: add r1, r1, 1\nblt r1, 5000, warm\ntop: store r0, [0]\njump top")
  expect watch_writing(edit job, each(7, 1024), 0, call => call)
    == :endless(Loop { period: 2, registers_set_aside: [], addresses_set_aside: [] })
}

test "a job that only goes round because of its caller's writes isn't endless" {
  var job = job_of("""
    top: load r1, [0]
         sub r1, r1, 1
         store r1, [0]
         bne r1, 0, top
         halt
    """)

  for _ in 0..1000 {
    job.write(0, 5)
    expect job.watch(4) == :undecided
  }

  expect job.watch(100) == :stopped(:halted)
}

fn check_any_writes(take model: Model, edit rng: Rng) {
  var job = job_like(model)
  for _ in 0..12 {
    feed_both(edit job, edit model, rng.bytes(Int(rng.chance(0.1))))
    (address, value) = (u32(rng.below(model.memory.size)), any_value(edit rng))
    job.write(address, value)
    model.memory[address] = value

    // The next write often comes in the middle of a replay.
    for _ in 0..rng.below(200) {
      steps_before = job.steps
      _ = watch_both(edit job, edit model, 1)
      if job.steps == steps_before and rng.chance(0.3) { break }
    }

    verdict = watch_both(edit job, edit model, 0)
    check_verdict(model, verdict, edit rng)
  }
}

test "with any writes, a job computes what the model does, and its verdicts are true" (seed: u64) {
  var rng = random.new(seed)
  for _ in 0..3 { check_any_writes(any_kind_of_model(edit rng), edit rng) }
}

test "with any writes, a job that rotates a table agrees with the model" (seed: u64) {
  var rng = random.new(seed)
  for _ in 0..2 { check_any_writes(any_rotating_model(edit rng, 12), edit rng) }
}

test "a job that has faulted stays at its fault, whatever is written, fed or restarted" {
  var job = job_of("load r1, [0]\nload r2, [r1]\nhalt", 4)
  job.write(0, 9)
  expect job.watch(100) == :stopped(:bad_address(9)) and job.steps == 1 and job.pc() == 1
  job.write(0, 2)
  job.feed([1])
  job.restart_search()
  expect job.watch(100) == :stopped(:bad_address(9)) and job.steps == 1 and job.pc() == 1
}

test "a write to the target of a jump leads an endless job to a halt or a fault" {
  (target, stop) = each<(u32, Stop)>((2, :halted), (7, :no_instruction(7)))
  var job = job_of("load r1, [0]\njump r1\nhalt", 4)
  expect job.watch(100) == :endless(loop_of(2)) and job.steps == 3
  job.write(0, target)
  expect job.watch(100) == :stopped(stop) and job.steps == 6
}

test "a waiting job is found waiting again after one write, and is released by another" {
  var job = job_of("ask: load r2, [0]\nbeq r2, 9, done\nread r1\nbeq r1, -1, ask\ndone: halt", 4)
  expect job.watch(100) == :waiting(loop_of(4)) and job.steps == 7
  job.write(0, 1)
  expect job.watch(0) == :undecided
  expect job.watch(100) == :waiting(loop_of(4)) and job.steps == 11
  job.write(0, 9)
  expect job.watch(100) == :stopped(:halted) and job.steps == 14
}
