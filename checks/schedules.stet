// Checks that a job which rotates a schedule is found within ten periods, at sizes that would take
// too long in a test.

import witness { Job, Loop, Register, Verdict }
import /samples/jobs { rotation }

data WrongEnd { slots: Int, verdict: Verdict, steps: Int }

data Schedule { slots: Size, entries: List<(Size, u32)> = [], counts_ticks: Bool = false }

fn Schedule.job(self) -> Job {
  count = if @counts_ticks { "add r5, r5, 1" } else { "" }
  tick = rotation(@slots).replace("set r2", "{count}\nset r2")
  program = witness.assemble("set r1, 1\nstore r1, [0]\n{tick}\nbne r1, 2, tick\nhalt")

  var memory = List.filled(@slots, u32(0))
  for (address, entry) in @entries { memory[address] = entry }
  Job.new(program, memory)
}

// Returns the step at which the verdict came.
fn Schedule.check(self, expected: Verdict, last_step: Int) -> Int {
  var job = @job(), verdict = Verdict.undecided
  while verdict is :undecided and job.steps <= last_step { verdict = job.watch(1000) }
  if verdict != expected or job.steps > last_step {
    fail WrongEnd { slots: @slots, verdict, steps: job.steps }
  }

  job.steps
}

fn Schedule.check_loop(self, period: Int) {
  start = Clock.monotonic()
  counters: List<Register> = if @counts_ticks { [5] } else { [] }
  found = Loop { period, registers_set_aside: counters, addresses_set_aside: [] }
  steps = @check(:endless(found), 10 * period)
  if @slots >= 1000 {
    Console.print("{@slots} slots: period {period}, at step {steps}, {Clock.monotonic() - start}")
  }
}

fn main() {
  for slots in 10..=300 { Schedule { slots }.check_loop(4 * slots * slots) }
  for slots in [1440, 1900, 3600] { Schedule { slots }.check_loop(4 * slots * slots) }
  Schedule { slots: 1440, counts_ticks: true }.check_loop(8_295_840)
  Schedule { slots: 1440, entries: [(720, 1)] }.check_loop(4_147_200)
  Schedule { slots: 1440, entries: [(7, 1), (500, 3)] }.check_loop(8_294_400)

  steps = Schedule { slots: 1440, entries: [(1439, 2)] }.check(:stopped(:halted), 8_294_402)
  if steps != 8_294_402 {
    fail WrongEnd { slots: 1440, verdict: :stopped(:halted), steps }
  }
}
