// Counters that control nothing are set aside whole, and the period covers all the rest.

import /samples/jobs { job_of }
import ./helpers/loops { loop_of }
import ./helpers/watching { verdict_on }

test "counters don't hide a loop" {
  source = """
    top: add r1, r1, 1
         load r2, [r3 + 5]  ; The same register serves for a counter and for a flag.
         add r2, r2, r1
         store r2, [r3 + 5]
         load r2, [0]
         beq r2, 0, top
         halt
    """

  expect verdict_on(source) is :endless(found)
    and found.period == 6
    and found.addresses_set_aside == [5]
}

test "what's set aside is listed in order, whatever order it changed in" {
  source = """
    top: add r15, r15, 1
         store r15, [7]
         set r0, r15
         store r15, [0]
         set r9, r15
         store r15, [3]
         jump top
    """

  expect verdict_on(source) == :endless(loop_of(7, [0, 9, 15], [0, 3, 7]))
}

test "a counter that will end the loop isn't set aside" {
  source = "top: add r1, r1, 1\nbne r1, 40000, top\nhalt"
  expect verdict_on(source) == :stopped(:halted)
  expect verdict_on(source.replace("40000", "0")) == :undecided
}

test "a counter that will lead to a fault isn't set aside" {
  expect verdict_on("add r1, r1, 1\nshr r2, r1, 10\nload r3, [r2]\njump 0", 8)
    == :stopped(:bad_address(8))
}

test "a counter is set aside although it steers the job before the loop and after it" {
  source = """
    warm: add r1, r1, 1
          blt r1, 1000, warm
    top:  add r1, r1, 1
          beq r2, 0, top
          bne r1, 5, warm
          halt
    """

  expect verdict_on(source) == :endless(loop_of(2, [1]))
}

test "a word is set aside although it steered an earlier loop" {
  source = """
    warm: load r1, [999]
          add r1, r1, 1
          store r1, [999]
          set r2, r1
          set r1, 0
          blt r2, 1000, warm
    top:  load r1, [999]
          add r1, r1, 1
          store r1, [999]
          jump top
    """

  var job = job_of(source, 1000)
  expect job.watch(100_000) is :endless(found) and found.addresses_set_aside == [999]
}

test "the period covers every cell that steers, in registers and in memory" {
  source = """
    top:  add r1, r1, 1
          rem r1, r1, 7
          load r2, [3]
          add r2, r2, 1
          rem r2, r2, 11
          store r2, [3]
          beq r1, r2 + 20, done
          jump top
    done: halt
    """

  expect verdict_on(source) == :endless(loop_of(7 * 11 * 8))
}

test "one subroutine can step both a counter and a word that steers" {
  source = """
    top:  set r1, 0
          set r2, 0
          set r15, next
          jump step
    next: set r1, 1
          set r2, 3
          set r15, test
          jump step
    test: load r3, [1]
          blt r3, 3, top
          halt
    step: load r3, [r1]
          add r3, r3, 1
          rem r3, r3, r2
          store r3, [r1]
          jump r15
    """

  expect verdict_on(source) is :endless(found)
    and found.period == 3 * 20
    and found.addresses_set_aside == [0]
}
