import ./samples/jobs { history, job_of }
import ./tests/helpers/loops { loop_of }
import ./tests/helpers/watching { verdict_on }

test "the shortest loop is found, even with no memory" {
  var job = job_of("jump 0", 0)
  expect job.watch(2) == :endless(loop_of(1))
}

test "counters don't hide a loop" {
  source = """
    top: add r1, r1, 1
         load r2, [r3 + 5]  ; The same register serves for a counter and for a flag.
         add r2, r2, r1
         store r2, [r3 + 5]
         load r2, [0]
         beq r2, 0, top
         halt
    """

  expect verdict_on(source) is :endless(found)
    and found.period == 6
    and found.addresses_set_aside == [5]
}

test "what's set aside is listed in order, whatever order it was written in" {
  source = """
    top: add r15, r15, 1
         store r15, [7]
         set r0, r15
         store r15, [0]
         set r9, r15
         store r15, [3]
         jump top
    """

  expect verdict_on(source) == :endless(loop_of(7, [0, 9, 15], [0, 3, 7]))
}

test "a cell that keeps some bits goes in the third list, and in no other" {
  cells: List<(u32, Bits)> = [(1, 10), (2, 0), (15, 31), (16, 1), (17, 0)]
  set_aside = cells.map(((cell, kept)) => Aside { cell, kept })
  expect describe(Lap { period: 5, set_aside, reads_input: false }) == Loop {
    ..loop_of(5, [2], [1]),
    set_aside_in_part: [
      PartlySetAside { place: :register(1), kept_bits: 10 },
      PartlySetAside { place: :register(15), kept_bits: 31 },
      PartlySetAside { place: :address(0), kept_bits: 1 },
    ],
  }
}

test "a counter that will end the loop isn't set aside" {
  source = "top: add r1, r1, 1\nbne r1, 40000, top\nhalt"
  expect verdict_on(source) == :stopped(:halted)
  expect verdict_on(source.replace("40000", "0")) == :undecided
}

test "a counter that will lead to a fault isn't set aside" {
  expect verdict_on("add r1, r1, 1\nshr r2, r1, 10\nload r3, [r2]\njump 0", 8)
    == :stopped(:bad_address(8))
}

test "a counter is set aside although it steers the job before the loop and after it" {
  source = """
    warm: add r1, r1, 1
          blt r1, 1000, warm
    top:  add r1, r1, 1
          beq r2, 0, top
          bne r1, 5, warm
          halt
    """

  expect verdict_on(source) == :endless(loop_of(2, [1]))
}

test "a word is set aside although it steered an earlier loop" {
  source = """
    warm: load r1, [999]
          add r1, r1, 1
          store r1, [999]
          set r2, r1
          set r1, 0
          blt r2, 1000, warm
    top:  load r1, [999]
          add r1, r1, 1
          store r1, [999]
          jump top
    """

  var job = job_of(source, 1000)
  expect job.watch(100_000) is :endless(found) and found.addresses_set_aside == [999]
}

test "the period covers every cell that steers, in registers and in memory" {
  source = """
    top:  add r1, r1, 1
          rem r1, r1, 7
          load r2, [3]
          add r2, r2, 1
          rem r2, r2, 11
          store r2, [3]
          beq r1, r2 + 20, done
          jump top
    done: halt
    """

  expect verdict_on(source) == :endless(loop_of(7 * 11 * 8))
}

test "one subroutine can step both a counter and a word that steers" {
  source = """
    top:  set r1, 0
          set r2, 0
          set r15, next
          jump step
    next: set r1, 1
          set r2, 3
          set r15, test
          jump step
    test: load r3, [1]
          blt r3, 3, top
          halt
    step: load r3, [r1]
          add r3, r3, 1
          rem r3, r3, r2
          store r3, [r1]
          jump r15
    """

  expect verdict_on(source) is :endless(found)
    and found.period == 3 * 20
    and found.addresses_set_aside == [0]
}

test "a verdict stands, and the job isn't run any further" {
  var job = job_of("add r1, r1, 1\njump 0")
  verdict = job.watch(100)
  steps = job.steps
  job.feed("ignored")
  job.restart_search()
  expect verdict == :endless(loop_of(2, [1]))
  expect job.watch(0) == verdict and job.watch(100) == verdict and job.steps == steps
}

test "a loop that's costly to confirm is put off, and then found with its true period" {
  // Each lap moves a counter's high bits one word along a queue, so it takes 50 replays to follow
  // them to the end. A lap is 203 steps.
  var job = job_of("{history(49, 1 << 20)}\nset r3, 0\nset r4, 0\njump try", 50)
  expect job.watch(10 * 203) == :undecided
  expect job.watch(100 * 203) is :endless(found)
    and found.period == 203
    and found.addresses_set_aside.size == 50
}

test "a loop is found whose controlling state is spread over memory" {
  // Each pass of 1,505 steps moves a marker one word round a ring of 300.
  source = """
    pass: set r1, 0
          load r3, [299]
    word: load r2, [r1]
          store r3, [r1]
          set r3, r2
          add r1, r1, 1
          blt r1, 300, word
          beq r2, 2, done
          add r4, r4, 1
          jump pass
    done: halt
    """

  var job = Job.new(assemble(source), List.filled_by(300, address => u32(Int(address == 7))))
  expect job.watch(3_000_000) == :endless(loop_of(300 * 1505, [4]))
}

test "a short loop isn't put off because its machine has a large memory" {
  // It keeps a history of its last 100 attempts, counted in units of 1,024. A lap is 401 steps.
  var job = job_of("{history(99, 1024)}\njump try", each(100, 1 << 20))
  expect job.watch(100 * 401) is :endless(found) and found.period == 401
}
