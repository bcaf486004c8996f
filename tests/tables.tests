// How soon a job is found that rotates a table and tests its entries.

import random
import ./helpers/judging { check_verdict, job_like }
import ./helpers/tables { any_rotating_model }
import ./helpers/watching { watch_until }

test "a rotating table is found within ten periods, whatever it holds and however it's tested" {
  set_time_limit(120s)
  var rng = random.new(1)
  for _ in 0..200 {
    model = any_rotating_model(edit rng, 200)
    var job = job_like(model)
    expect job.watch(4_000_000) is :endless(found) and job.steps <= 10 * found.period
  }
}

test "its verdict is the model's, and comes at the same step in calls of any size" {
  set_time_limit(120s)
  var rng = random.new(2)
  for _ in 0..200 {
    var model = any_rotating_model(edit rng, 24)
    var job = job_like(model), sliced = copy job
    verdict = job.watch(100_000)
    expect watch_until(edit sliced, 100_000, 1 + rng.below(7)) == verdict
    expect sliced.steps == job.steps and model.run(job.steps)
    expect verdict is :endless(_)
    check_verdict(model, verdict, edit rng)
  }
}
