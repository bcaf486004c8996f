// Compares the package with the plain model, on programs that are made up.

import random
import ./helpers/judging { feed_both, job_like, watch_both }
import ./helpers/programs { any_model }

test "a watched job computes what the model does, however it's paused and fed" (seed: u64) {
  var rng = random.new(seed)
  for _ in 0..20 {
    var model = any_model(:plain, edit rng)
    var job = job_like(model), search_work = 0
    for _ in 0..10 {
      bytes = if rng.chance(0.3) { rng.bytes(rng.below(4)) } else { List<u8>() }
      feed_both(edit job, edit model, bytes)

      steps_before = job.steps
      max_steps = rng.below(40)
      verdict = watch_both(edit job, edit model, max_steps)
      steps = job.steps - steps_before
      match verdict {
        :stopped(stop) => expect model.stop() == stop
        :undecided => {
          // A call that falls short has spent the rest of its budget on the search, which never
          // does more than 14 for each step of the job's life.
          if steps < max_steps { search_work += 15 * max_steps - steps }
          expect model.stop() is none and search_work <= 14 * job.steps
        }
        :endless(_) => expect model.stop() is none
        :waiting(_) => expect model.stop() is none and model.inbox.is_empty()
      }
    }
  }
}
