// Checks the verdicts on made-up programs against what the plain model does with them.

import random { Rng }
import /samples/jobs { job_of }
import ./helpers/judging { check_verdict, job_like, watch_both }
import ./helpers/loops { loop_of }
import ./helpers/model { Model }
import ./helpers/programs { any_model, with_any_input }
import ./helpers/tables { any_rotating_model }

// Watches one program, checks its verdict and returns that verdict's name.
fn check_program(unfed: Model, edit rng: Rng) -> Text {
  var model = with_any_input(unfed, edit rng), early = copy model, job = job_like(model)
  verdict = watch_both(edit job, edit model, 4000)
  check_verdict(model, verdict, edit rng)

  // No loop is missed that begins and comes round well within the steps that were allowed.
  if verdict is :undecided { expect early.run(500) and early.control(100) is none }
  "{verdict}".cut('(').0
}

test "every verdict is true, and no short loop is missed" (seed: u64) {
  var rng = random.new(seed)
  for _ in 0..5 { _ = check_program(any_model(:plain, edit rng), edit rng) }
}

test "the made-up programs lead to each verdict often" {
  var rng = random.new(1), counts = Map<Text, Int>()
  for _ in 0..400 {
    counts.increment(check_program(any_model(:plain, edit rng), edit rng))
  }

  expect counts.size == 4 and counts.all((_, count) => count >= 20)
}

test "verdicts are true of programs that mask counters, and no short loop is missed" (seed: u64) {
  var rng = random.new(seed)
  for _ in 0..5 { _ = check_program(any_model(:masking, edit rng), edit rng) }
}

test "the masking programs often have something set aside in part, and often don't" {
  var rng = random.new(1), in_part = 0, whole = 0
  for _ in 0..400 {
    model = any_model(:masking, edit rng)
    _ = check_program(model, edit rng)
    var job = job_like(model)
    :endless(found) = job.watch(4000) else continue
    if found.set_aside_in_part.is_empty() { whole += 1 } else { in_part += 1 }
  }

  expect in_part >= 50 and whole >= 50
}

test "verdicts are true of larger memories too, and no short loop is missed" (seed: u64) {
  var rng = random.new(seed)
  for words in [40, 1000] {
    _ = check_program(any_model(:scattered, edit rng, words), edit rng)
  }
}

test "the scattered programs lead to each verdict, at addresses of over 16 bits too" {
  set_time_limit(120s)
  var rng = random.new(1), counts = Map<Text, Int>()
  for _ in 0..300 {
    counts.increment(check_program(any_model(:scattered, edit rng, 100_000), edit rng))
  }

  expect counts.size == 4 and counts.all((_, count) => count >= 5)
}

test "a job that rotates a table is endless, and its verdict is true" {
  set_time_limit(120s)
  var rng = random.new(2)
  for _ in 0..200 {
    var model = any_rotating_model(edit rng, 24), job = job_like(model)
    verdict = watch_both(edit job, edit model, 100_000)
    expect verdict is :endless(_)
    check_verdict(model, verdict, edit rng)
  }
}

test "a verdict stands, and the job isn't run any further" {
  var job = job_of("add r1, r1, 1\njump 0")
  verdict = job.watch(100)
  steps = job.steps
  job.feed("ignored")
  job.restart_search()
  expect verdict == :endless(loop_of(2, [1]))
  expect job.watch(0) == verdict and job.watch(100) == verdict and job.steps == steps
}
