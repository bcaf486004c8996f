// How soon a job is found that rotates a table and tests its entries.

import random
import ./helpers/judging { check_verdict, job_like, watch_both }
import ./helpers/tables { any_rotating_model }

test "a rotating table is found within ten periods, whatever it holds and however it's tested" {
  set_time_limit(120s)
  var rng = random.new(1)
  for _ in 0..200 {
    model = any_rotating_model(edit rng, 200)
    var job = job_like(model)
    expect job.watch(4_000_000) is :endless(found) and job.steps <= 10 * found.period
  }
}

test "a job that rotates a table is endless, and its verdict is true" {
  set_time_limit(120s)
  var rng = random.new(2)
  for _ in 0..200 {
    var model = any_rotating_model(edit rng, 24), job = job_like(model)
    verdict = watch_both(edit job, edit model, 100_000)
    expect verdict is :endless(_)
    check_verdict(model, verdict, edit rng)
  }
}
