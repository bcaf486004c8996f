// Ways to watch a job.

import random { Rng }
import witness { BadAddress, Job, Verdict }
import /samples/jobs { job_of }

// Makes calls of each size in turn, until there's a verdict or the job is at that step.
pub fn watch_until(edit job: Job, last_step: Int, calls: [Int]) -> Verdict {
  loop {
    for max_steps in calls {
      verdict = job.watch(min(max_steps, last_step - job.steps))
      if verdict is not :undecided or job.steps == last_step { return verdict }
    }
  }
}

// Sizes for `watch_until`, from 0 to the largest.
pub fn any_calls(edit rng: Rng, largest: Int) -> List<Int> {
  List.filled_by(200, _ => rng.below(largest + 1)) + [largest]
}

// Watches until there's a verdict, and before each call writes a value made from that call's
// number.
pub fn watch_writing(
  edit job: Job,
  max_steps: Int,
  address: u32,
  value: fn(u32) -> u32,
) -> Verdict {
  var verdict = Verdict.undecided, call = u32(0)
  while verdict is :undecided and job.steps < 1_000_000 {
    call += 1
    job.write(address, value(call))
    verdict = job.watch(max_steps)
  }

  verdict
}

// Watches in calls of 1, and checks the job before the first and after each. Returns its verdict.
pub fn after_each_call(take job: Job, check: fn(Job) fails BadAddress) -> Verdict {
  check(job)
  loop {
    verdict = job.watch(1)
    check(job)
    if verdict is not :undecided { return verdict }
  }
}

pub fn restarted(take job: Job) -> Job {
  job.restart_search()
  job
}

pub data Write { step: Int, address: u32, value: u32 }

// A job's last verdict, the step at which it came, and how many writes came before it.
pub data Ending { verdict: Verdict, step: Int, writes: Int = 0 }

// Watches a copy of the job, and makes each write whose step it gets to.
pub fn ending_of(take job: Job, last_step: Int, calls: [Int], writes: [Write] = []) -> Ending {
  var made = 0
  for write in writes {
    _ = watch_until(edit job, write.step, calls)
    if job.steps < write.step { break }
    job.write(write.address, write.value)
    made += 1
  }

  // A replay at the last step is only known to be over once the job has taken another.
  verdict = watch_until(edit job, last_step + 1, calls)
  if job.steps > last_step {
    return Ending { verdict: :undecided, step: last_step, writes: made }
  }

  Ending { verdict, step: job.steps, writes: made }
}

const short_calls: List<List<Int>> = [[1], [7]]

// The job's ending in calls that are as long as can be. Each slicing has to give the same one.
pub fn ending_however_sliced(
  job: Job,
  last_step: Int,
  slicings: [List<Int>] = short_calls,
  writes: [Write] = [],
) -> Ending {
  whole = ending_of(job, last_step, [Int.max_value()], writes)
  for calls in slicings { expect ending_of(job, last_step, calls, writes) == whole }
  whole
}

// What a new job's first call says.
pub fn verdict_on(source: Str, memory_words: Size = 1024) -> Verdict {
  var job = job_of(source, memory_words)
  job.watch(100_000)
}
