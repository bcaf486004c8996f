// Checks that watching a job takes no longer for the memory that it never uses, and nor does
// writing to it.
//
// The claims on work only count steps and copied words, so they wouldn't notice some other pass
// over the whole machine. Each job here needs many replays or checkpoints, and few steps.

import witness { Loop }
import /samples/jobs { history, job_of, passes_until_flag }

const memory_words = 1 << 26

// A job needs a small part of this, unless its 256 MiB are copied again and again.
const time_limit = 700ms

// A token goes backward round a ring, so one match after another is refuted by a new word.
const token_ring = """
        set r1, 1
        store r1, [299]
  pass: set r1, 0
  find: load r2, [r1]
        bne r2, 0, move
        add r1, r1, 1
        jump find
  move: store r0, [r1]
        add r1, r1, 299
        rem r1, r1, 300
        store r2, [r1]
        jump pass
  """

// Each byte starts a search that takes many refutations, and ends with bits set aside.
const logger = """
  top:  add r1, r1, 1
        and r2, r1, 64
        bne r2, 0, look
        store r1, [0x3ffffff]
  look: read r3
        jump top
  """

// Each byte makes the search begin again. It uses both ends of memory.
const typist = """
  top: read r1
       beq r1, -1, top
       store r1, [0]
       store r1, [0x3ffffff]
       jump top
  """

data TooSlow { name: Text }
data NoLoop { name: Text }

fn check(name: Str, source: Str, bytes: Size) {
  var job = job_of(source, memory_words)
  start = Clock.monotonic()
  for _ in 0..bytes {
    job.feed("a")
    loop {
      verdict = job.watch(100_000)
      if Clock.monotonic() - start > time_limit { fail TooSlow { name } }
      if verdict is :stopped(_) { fail NoLoop { name } }
      if verdict is not :undecided { break }
    }
  }

  Console.print("{name}: {Clock.monotonic() - start}")
}

fn check_writes() {
  name = "a million writes"
  var job = job_of(passes_until_flag(10_000), memory_words)
  _ = job.watch(1000)
  start = Clock.monotonic()
  for address in 1000..1_001_000 { job.write(u32(address), u32(address)) }
  took = Clock.monotonic() - start
  if took >= time_limit / 2 { fail TooSlow { name } }

  one_pass = Loop { period: 20_004, registers_set_aside: [2], addresses_set_aside: [] }
  if job.watch(100_000) != :endless(one_pass) or job.steps != 52_771 { fail NoLoop { name } }
  Console.print("{name}: {took}")
}

fn main() {
  check("history", "{history(299, 1 << 20)}\njump try", 1)
  check("token ring", token_ring, 1)
  check("logger", logger, 300)
  check("typist", typist, 300)
  check_writes()
}
