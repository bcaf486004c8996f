// How soon a loop is found in a job that's left alone. checks/schedules.stet tries larger ones.

import random
import witness { Job }
import /samples/jobs { history, job_of }
import ./helpers/judging { job_like }
import ./helpers/loops { loop_of }
import ./helpers/programs { Kind, any_model, with_any_input }
import ./helpers/tables { any_rotating_model }
import ./helpers/watching { any_calls, ending_of }

test "the shortest loop is found, even with no memory" {
  var job = job_of("jump 0", 0)
  expect job.watch(2) == :endless(loop_of(1))
}

test "a loop that's costly to confirm is put off, and then found with its true period" {
  // Each lap moves a counter's high bits one word along a queue, so it takes 50 replays to follow
  // them to the end. A lap is 203 steps.
  var job = job_of("{history(49, 1 << 20)}\nset r3, 0\nset r4, 0\njump try", 50)
  expect job.watch(10 * 203) == :undecided
  expect job.watch(100 * 203) is :endless(found)
    and found.period == 203
    and found.addresses_set_aside.size == 50
}

test "a loop is found whose controlling state is spread over memory" {
  // Each pass of 1,505 steps moves a marker one word round a ring of 300.
  source = """
    pass: set r1, 0
          load r3, [299]
    word: load r2, [r1]
          store r3, [r1]
          set r3, r2
          add r1, r1, 1
          blt r1, 300, word
          beq r2, 2, done
          add r4, r4, 1
          jump pass
    done: halt
    """

  var job =
    Job.new(witness.assemble(source), List.filled_by(300, address => u32(Int(address == 7))))
  expect job.watch(3_000_000) == :endless(loop_of(300 * 1505, [4]))
}

test "a rotating table is found within ten periods, whatever it holds and however it's tested" {
  set_time_limit(120s)
  var rng = random.new(1)
  for _ in 0..200 {
    model = any_rotating_model(edit rng, 200)
    var job = job_like(model)
    expect job.watch(4_000_000) is :endless(found) and job.steps <= 10 * found.period
  }
}

// Callers rely on these steps, so a change to the search's windows or allowance should be noticed.
test "made-up jobs get their verdicts at the recorded steps" {
  largest_call = each(1, 30, 3000)
  var jobs = random.new(1), calls = random.new(2), loops = 0, periods = 0, steps = 0
  for _ in 0..1000 {
    kind = if jobs.chance(0.5) { Kind.plain } else { :scattered }
    job = job_like(with_any_input(any_model(kind, edit jobs, 40), edit jobs))
    ending = ending_of(job, 3000, any_calls(edit calls, largest_call))
    if ending.verdict is :endless(found) | :waiting(found) {
      loops += 1
      periods += found.period
      steps += ending.step
    }
  }

  expect (loops, periods, steps) == (772, 42950, 103869)
}
