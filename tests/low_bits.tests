// A counter whose low bits control the job is set aside in part.

import witness { Loop, PartlySetAside }
import /samples/jobs { job_of, parities }
import ./helpers/loops { kept_bits, loop_of }
import ./helpers/watching { Ending, ending_however_sliced, watch_until }

fn watched(source: Str, last_step: Int = 100_000, memory_words: Size = 1024) -> Ending {
  ending_however_sliced(job_of(source, memory_words), last_step)
}

const mask = "and r2, r1, 1023"

// It logs every 1,024th try.
const logger = """
  try:  add r1, r1, 1
        and r2, r1, 1023
        bne r2, 0, look
        store r1, [1]
  look: load r3, [0]
        beq r3, 0, try
  done: halt
  """

test "a job that logs every 1,024th try is endless, however it picks out the low bits" {
  (source, period) = each(
    (logger.replace(mask, mask), 5121),
    (logger.replace(mask, "rem r2, r1, 1024"), 5121),
    (logger.replace(mask, "shl r2, r1, 22"), 5121),
    ("set r4, 1023\n" + logger.replace(mask, "and r2, r1, r4"), 5121),
    (logger.replace(mask, "shr r2, r1, 4\nand r2, r2, 63"), 6160),
    (logger.replace(mask, "div r2, r1, 16\nand r2, r2, 63"), 6160),
  )

  expect watched(source).verdict is :endless(found)
    and found.period == period
    and kept_bits(found).get(:register(1)) == 10
    and kept_bits(found).get(:address(1)) is not none
}

test "a counter that's tested by `rem` 1000 controls with all its bits" {
  set_time_limit(120s)
  expect watched(logger.replace(mask, "rem r2, r1, 1000"), 10_000_000).verdict == :undecided
}

test "a counter controls with all its bits if its high ones are tested, or it's a mask" {
  use = each("shr r2, r1, 22", "set r4, 1023\nand r2, r4, r1")
  expect watched(logger.replace(mask, use)).verdict == :undecided
}

test "a job that logs its polls is waiting, and input releases it" {
  source = logger.replace("load r3, [0]", "read r3").replace("beq r3, 0", "beq r3, -1")
  expect watched(source).verdict is :waiting(found)
    and found.period == 5121
    and kept_bits(found).get(:register(1)) == 10

  var job = job_of(source)
  expect job.watch(100_000) is :waiting(_)
  job.feed([121])
  expect watch_until(edit job, 100_000, [each(1, 7, 1_000_000)]) == :stopped(:halted)
  expect job.registers()[3] == 121
}

test "a job that writes to a ring is endless" {
  source = """
    log: add r1, r1, 1
         and r2, r1, 255
         store r1, [r2 + 16]
         jump log
    """

  expect watched(source).verdict is :endless(found)
    and found.period == 1024
    and kept_bits(found).get(:register(1)) == 8
    and every address in 16..=271 { kept_bits(found).get(:address(u32(address))) is not none }
}

test "a job that swaps two buffers is endless" {
  source = """
    pass: load r3, [0]
          add r3, r3, 1
          store r3, [0]
          and r3, r3, 1
          mul r3, r3, 500
          set r1, 0
    page: add r2, r3, r1
          store r1, [r2 + 16]
          add r1, r1, 1
          blt r1, 500, page
          jump pass
    """

  expect watched(source).verdict is :endless(found)
    and found.period == 4014
    and kept_bits(found).get(:address(0)) == 1
    and every address in 1..1024 { kept_bits(found).get(:address(u32(address))) is none }
}

test "each of 100,000 counters keeps its one bit" {
  set_time_limit(120s)
  words = List.filled_by(100_000, at => PartlySetAside { place: :address(u32(at)), kept_bits: 1 })
  expect watched(parities(100_000), 20_000_000, 100_000).verdict is :endless(found)
    and found.period == 1_400_004
    and found.set_aside_in_part.filter(partly => partly.place is :address(_)) == words
}

test "a job that looks at the whole counter now and then is undecided until it gives up" {
  set_time_limit(120s)
  ending = watched(logger.replace("store r1, [1]", "bge r1, 1000000, done"), 10_000_000)
  expect ending.verdict == :stopped(:halted) and ending.step == 5_003_215
}

test "a job is undecided while a shift brings a bit to its branch" {
  ending = watched("""
          set r1, 0x80000000
    down: shr r1, r1, 1
          and r2, r1, 1
          beq r2, 0, down
          halt
    """)

  expect ending.verdict == :stopped(:halted) and ending.step == 94
}

test "a job is undecided until its counter's wrapping changes a remainder" {
  source = """
          set r1, -1000000
    next: add r1, r1, 3
          rem r2, r1, 3
          beq r2, 0, next
          halt
    """

  ending = watched(source, 2_000_000)
  expect ending.verdict == :stopped(:halted) and ending.step == 1_000_003
}

test "counters that control nothing are set aside whole, though their low bits never change" {
  expect watched("retry: add r1, r1, 2\nand r2, r1, 255\njump retry").verdict
    == :endless(Loop { period: 3, registers_set_aside: [1, 2], addresses_set_aside: [] })
}

test "the period is that of the low bits, even if the whole counter repeats later" {
  source = "top: add r1, r1, 1\nand r1, r1, 255\nand r2, r1, 3\nbne r2, 9, top"
  expect watched(source).verdict is :endless(found)
    and found.period == 4 * 4
    and kept_bits(found).get(:register(1)) == 2
}

test "a counter can keep all but its top bit" {
  source = "top: add r1, r1, 0x20000000\nshl r2, r1, 1\nbne r2, 9, top"
  expect watched(source).verdict is :endless(found)
    and found.period == 4 * 3
    and kept_bits(found).get(:register(1)) == 31
}

test "a flag that's set once is listed only if that happens in the lap that's confirmed" {
  source = "top: or r1, r1, 256\nand r2, r1, 1\nbeq r2, 0, top"
  expect watched(source, 100, 4) == Ending { verdict: :endless(loop_of(3)), step: 6 }

  flag = PartlySetAside { place: :register(1), kept_bits: 8 }
  expect watched("set r5, 1\nset r6, 1\nset r7, 1\n{source}", 100, 4)
    == Ending { verdict: :endless(Loop { ..loop_of(3), set_aside_in_part: [flag] }), step: 6 }
}
