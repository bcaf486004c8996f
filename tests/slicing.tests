// How the calls are sliced changes neither a job's verdict nor the step at which it comes. The
// examples in low_bits.tests go through `ending_however_sliced` too.

import random { Rng }
import witness { Job, Verdict }
import /samples/jobs { history, job_of, pages }
import ./helpers/judging { job_like }
import ./helpers/loops { loop_of }
import ./helpers/programs { any_job, any_kind_of_model, any_model, any_value }
import ./helpers/tables { any_rotating_model }
import ./helpers/watching { Write, after_each_call, any_calls, ending_however_sliced }

test "slicing changes nothing for made-up jobs" (seed: u64) {
  var rng = random.new(seed)
  for _ in 0..11 {
    slicings = [1, 7, 200].map(largest => any_calls(edit rng, largest))
    _ = ending_however_sliced(any_job(edit rng), 3000, slicings)
  }
}

test "slicing changes nothing for jobs that rotate a table" {
  set_time_limit(120s)
  var rng = random.new(2)
  for _ in 0..200 {
    job = job_like(any_rotating_model(edit rng, 24))
    expect ending_however_sliced(job, 100_000, [[1 + rng.below(7)]]).verdict is :endless(_)
  }
}

// Most of these come at the step of a replay, which short calls won't have finished.
fn any_writes(take job: Job, edit rng: Rng) -> List<Write> {
  var writes = List<Write>()
  for _ in 0..=rng.below(6) {
    for _ in 0..rng.below(300) {
      steps_before = job.steps
      _ = job.watch(1)
      if job.steps == steps_before { break }
    }

    (address, value) = (u32(rng.below(job.memory().size)), any_value(edit rng))
    job.write(address, value)
    writes.push(Write { step: job.steps, address, value })
  }

  writes
}

fn check_with_any_writes(job: Job, edit rng: Rng) {
  writes = any_writes(job, edit rng)
  expect ending_however_sliced(job, 3000, [[1], [2]], writes).writes == writes.size
}

test "slicing changes nothing for made-up jobs, given the same writes" (seed: u64) {
  var rng = random.new(seed)
  for _ in 0..12 {
    check_with_any_writes(job_like(any_kind_of_model(edit rng)), edit rng)
  }
}

test "slicing changes nothing for jobs that rotate a table, given the same writes" (seed: u64) {
  var rng = random.new(seed)
  for _ in 0..3 {
    check_with_any_writes(job_like(any_rotating_model(edit rng, 12)), edit rng)
  }
}

test "slicing changes nothing for a history that's found while its setting is changed" {
  use = each("load r4, [1023]\nbne r4, -1, try\nhalt", "store r1, [1023]\njump try")
  writes = List.filled_by(84, n => Write { step: 1000 * (n + 1), address: 1023, value: u32(n + 1) })
  ending = ending_however_sliced(job_of("{history(64)}\n{use}"), 85_000, writes: writes)
  expect ending.verdict is :endless(found) and found.period == 262
}

test "a long call after many short ones ends where it would have alone" (seed: u64) {
  var rng = random.new(seed)
  for _ in 0..10 {
    model = any_model(:plain, edit rng)
    var whole = job_like(model), split = copy whole
    for _ in 0..100 { _ = split.watch(rng.below(5)) }
    expect split.watch(500 - split.steps) == whole.watch(500) and split.steps == whole.steps
  }
}

test "a long lap gets its verdict at the same step in calls of any size" {
  max_steps = each(1, 7, 1_000_000)
  var job = job_of("{pages(1000)}\njump pass"), verdict = Verdict.undecided
  while verdict is :undecided {
    verdict = job.watch(max_steps)
    steps = job.steps
    expect job.watch(0) == verdict and job.steps == steps
  }

  expect verdict == :endless(loop_of(2003, [2])) and job.steps == 4050
}

test "how far a replay had got makes no difference to what follows a write" {
  job = job_of("{history(11, 1 << 20)}\njump try")
  var endings = Map<Int, Int>()
  _ = after_each_call(job, paused => {
    var written = copy paused
    written.write(11, 1)
    expect written.watch(100_000) is :endless(found) and found.period == 49
    expect endings.get_or_insert(paused.steps, written.steps) == written.steps
  })
}
