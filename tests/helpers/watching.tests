// Ways to watch a job.

import witness { Job, Verdict }

// Makes calls of up to that size, until there's a verdict or the job is at that step.
pub fn watch_until(edit job: Job, step: Int, largest_call: Int) -> Verdict {
  loop {
    verdict = job.watch(min(largest_call, step - job.steps))
    if verdict is not :undecided or job.steps == step { return verdict }
  }
}
