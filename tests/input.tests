// Input is read in order, and a loop that reads it is waiting, and not endless.

import random
import witness { no_input }
import /samples/jobs { job_of, passes_until_input }
import ./helpers/loops { loop_of }
import ./helpers/watching { after_each_call, verdict_on, watch_until }

test "input is read in order, and then there's none" {
  var job = job_of("read r0\nread r1\nread r2\nread r3\nhalt")
  job.feed([255, 0])
  job.feed("a")
  expect job.watch(100) == :stopped(:halted)
  expect job.registers()[..4] == [255, 0, 'a', no_input]
}

test "a job reads just the bytes that it was fed, in order" {
  set_time_limit(120s)
  var rng = random.new(u64(each(0..10))), fed = List<u8>()
  var job =
    job_of("top: read r1\nbeq r1, -1, top\nstore r1, [r2]\nadd r2, r2, 1\njump top", 1 << 21)
  for _ in 0..10 {
    // A queue is likeliest to go wrong at a power of two.
    size = (1 << [0, 4, 15, 16, 17][rng.below(5)]) - 1 + rng.below(3)
    piece = rng.bytes(size)
    job.feed(piece)
    fed.extend(piece)
    _ = job.watch(rng.below(1 << rng.below(21)))
  }

  expect watch_until(edit job, 10_000_000, [100_000]) is :waiting(_)
  expect job.memory()[..job.registers()[2]] == fed.map(byte => u32(byte))
}

const until_quit = "top: read r1\nadd r2, r2, 1\nbne r1, 0x71, top\nhalt"

test "a loop that reads input is waiting, and the right input releases it" {
  var job = job_of(until_quit)
  expect job.watch(100) == :waiting(loop_of(3, [2]))
  job.feed("a".repeat(1000))
  expect job.watch(0) == :undecided
  expect job.watch(2000) == :undecided
  expect job.watch(1100) == :waiting(loop_of(3, [2]))
  job.feed("aq")
  expect job.watch(100) == :stopped(:halted)
}

test "a waiting job is left where it is until it's fed" {
  var job = job_of(until_quit)
  verdict = job.watch(100)
  before = copy job
  if each(true, false) { job.restart_search() } else { job.feed("") }
  expect verdict == :waiting(loop_of(3, [2]))
  expect job.watch(each(0, 100)) == verdict
  expect (job.steps, job.pc(), job.registers()) == (before.steps, before.pc(), before.registers())
}

test "input that arrives partway through a lap isn't overlooked" {
  var job = job_of(until_quit)
  _ = job.watch(each(0..20))
  job.feed("q")
  expect job.watch(100) == :stopped(:halted)
}

test "a loop that reads input is waiting even if it ignores what it reads" {
  expect verdict_on("read r1\nset r1, 0\njump 0") is :waiting(_)
}

test "input that the loop never reads doesn't hide it" {
  var job = job_of("read r1\nread r2\njump 2")
  for _ in 0..20 {
    job.feed("abc")
    _ = job.watch(1)
  }

  expect job.watch(0) == :endless(loop_of(1))
}

test "a job can be fed after any call" {
  _ = after_each_call(job_of(passes_until_input(100)), paused => {
    var job = copy paused
    job.feed([121])
    expect job.watch(100_000) == :stopped(:halted) and job.registers()[3] == 121
  })
}

test "a job that polls with a countdown is undecided, and never waiting, until it halts" {
  source = """
          set r2, 1000
    poll: read r1
          bne r1, -1, done
          sub r2, r2, 1
          bne r2, 0, poll
    done: halt
    """

  var job = job_of(source, 4)
  expect watch_until(edit job, 10_000, [1]) == :stopped(:halted) and job.steps == 4001
}
