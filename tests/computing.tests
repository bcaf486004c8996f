// Watching a job never changes what it computes.

import random
import witness { Loop, Verdict }
import /samples/jobs { counters, job_of }
import ./helpers/judging { feed_both, job_like, watch_both }
import ./helpers/model { Model }
import ./helpers/programs { any_model }

test "a watched job computes what the model does, however it's paused and fed" (seed: u64) {
  var rng = random.new(seed)
  for _ in 0..20 {
    var model = any_model(:plain, edit rng)
    var job = job_like(model), search_work = 0
    for _ in 0..10 {
      bytes = if rng.chance(0.3) { rng.bytes(rng.below(4)) } else { List<u8>() }
      feed_both(edit job, edit model, bytes)

      steps_before = job.steps
      max_steps = rng.below(40)
      verdict = watch_both(edit job, edit model, max_steps)
      steps = job.steps - steps_before
      match verdict {
        :stopped(stop) => expect model.stop() == stop
        :undecided => {
          // A call that falls short has spent the rest of its budget on the search, which never
          // does more than 14 for each step of the job's life.
          if steps < max_steps { search_work += 15 * max_steps - steps }
          expect model.stop() is none and search_work <= 14 * job.steps
        }
        :endless(_) => expect model.stop() is none
        :waiting(_) => expect model.stop() is none and model.inbox.is_empty()
      }
    }
  }
}

test "after every call, a job shows what the plain machine holds" {
  var model = Model { program: witness.assemble(counters(1000)), memory: List.filled(1000, u32(0)) }
  var job = job_like(model), verdict = Verdict.undecided
  while verdict is :undecided { verdict = watch_both(edit job, edit model, 1) }

  expect job.steps == 13_193
  expect verdict == :endless(Loop {
    period: 5002,
    registers_set_aside: [2],
    addresses_set_aside: List.filled_by(1000, address => u32(address)),
  })
}

test "a job that halts on its last allowed step is reported as stopped" {
  var job = job_of("set r1, 7\nstore r1, [2]\nhalt", 3)
  expect job.watch(1) == :undecided
  expect job.watch(1) == :stopped(:halted)
  expect job.watch(Int.max_value()) == :stopped(:halted)
  expect job.steps == 2 and job.memory() == [0, 0, 7]
}

test "a text may have CR LF, take away a negative number, and end in a label" {
  source = "top: set r1, r2 - -1\r\njump end\r\nend:"
  expect witness.assemble(source).size == 2
  var job = job_of(source, 4)
  expect job.watch(100) == :stopped(:no_instruction(2))
    and job.steps == 2
    and job.registers()[1] == 1
}
