// How soon a loop is found while its caller changes a setting that doesn't alter it.

import random { Rng }
import witness { Job, Loop, Verdict }
import /samples/jobs { history, job_of }
import ./helpers/watching { restarted, watch_until }

const setting: u32 = 1023
const looks_at_setting = "load r4, [1023]\nbne r4, -1, try\nhalt"

fn history_job(length: Int, ending: Str = looks_at_setting) -> Job {
  job_of("{history(length)}\n{ending}")
}

// It changes the setting to 1, 2, 3 and so on, after each of its gaps in turn.
data Supervisor { gaps: List<Int>, largest_call: Int = 1000, changes: u32 = 0 }

fn Supervisor.change_setting(edit self, edit job: Job) {
  @changes += 1
  job.write(setting, @changes)
}

// Carries on until there's a verdict, or the job is at that step.
fn Supervisor.watch(edit self, edit job: Job, last_step: Int) -> Verdict {
  loop {
    next = min(job.steps + @gaps[@changes % @gaps.size], last_step)
    verdict = watch_until(edit job, next, [@largest_call])
    if verdict is not :undecided or next == last_step { return verdict }
    @change_setting(edit job)
  }
}

test "a long history is found while its setting is changed, and a setting then releases it" {
  set_time_limit(120s)
  var job = history_job(1000), supervisor = Supervisor { gaps: [each(100_000, 65_536)] }
  expect supervisor.watch(edit job, 21_000_000) == :endless(Loop {
    period: 4006,
    registers_set_aside: [1, 3],
    addresses_set_aside: List.filled_by(1001, address => u32(address)),
  })

  job.write(setting, 0xffff_ffff)
  expect job.watch(2 * 4006) == :stopped(:halted)
}

// The last two hold the setting for most of a lap before they test it.
const uses: List<Text> = [
  "load r4, [1023]\nbeq r4, -1, 99",
  "store r1, [1023]",
  "beq r4, -1, 99\nload r4, [1023]",
  "load r4, [1022]\nbeq r4, -1, 99\nload r4, [1023]\nstore r4, [1022]",
]

// Its loop may begin late, be cheap or costly to confirm, and use the setting once a lap or often.
fn any_stuck_job(edit rng: Rng) -> Job {
  size = 2 + rng.below(40)
  use = uses[rng.below(uses.size)]
  work = match rng.below(4) {
    0 => history(size)
    1 => history(size).replace("sub r2", "{use}\nsub r2")
    2 => "try: set r2, {size}\npage: sub r2, r2, 1\nbne r2, 0, page"
    else => "try: add r1, r1, 1\nand r2, r1, {size}\nbne r2, 0, try"
  }

  pages = if rng.chance(0.3) { rng.below(2000) } else { 0 }
  job_of("warm: add r9, r9, 1\nblt r9, {pages}, warm\n{work}\n{use}\njump try")
}

// It leaves at least two laps between writes, which may keep time with the laps or the windows.
fn any_supervisor(edit rng: Rng, period: Int) -> Supervisor {
  gaps: List<Int> = match rng.below(5) {
    0 => [2 * period]
    1 => [2 * period + rng.below(10 * period)]
    2 => [1 << ((2 * period).bit_width() + rng.below(3))]
    3 => List.filled_by(2 + rng.below(3), _ => period * (2 + rng.below(4)))
    else => List.filled_by(100, _ => 2 * period + rng.below(2 * period))
  }

  Supervisor { gaps, largest_call: [1, 7, 1000][rng.below(3)] }
}

// The job's period, and how many more steps it takes to be found endless with no writes.
fn left_alone(take job: Job) -> (Int, Int) {
  steps_before = job.steps
  :endless(found) = job.watch(1_000_000) else panic("the job should be stuck")
  (found.period, job.steps - steps_before)
}

test "writes that are two laps apart never make a verdict take ten times as long" {
  set_time_limit(120s)
  var rng = random.new(1)
  for _ in 0..2000 {
    var job = any_stuck_job(edit rng)
    (period, steps) = left_alone(job)
    var supervisor = any_supervisor(edit rng, period)
    _ = job.watch(rng.below(period))
    expect supervisor.watch(edit job, 10 * steps) is :endless(found) and found.period == period
  }
}

test "one lap between writes is enough, if the job keeps no copy of the setting" {
  var job = history_job(16, "store r1, [1023]\njump try")
  (period, steps) = left_alone(job)
  var supervisor = Supervisor { gaps: [period + each(1..70)] }
  expect supervisor.watch(edit job, 10 * steps) is :endless(found) and found.period == period
}

test "a thousand new settings each get their verdict as soon as the first" {
  var job = history_job(16)
  expect job.watch(6000) is :endless(_)
  for value in 1..=1000 {
    job.write(setting, u32(value))
    expect watch_until(edit job, job.steps + 6000, [1000]) is :endless(found) and found.period == 70
  }
}

test "a verdict that's taken back never takes ten times as long as it would after a restart" {
  set_time_limit(120s)
  var rng = random.new(2)
  for _ in 0..200 {
    var job = any_stuck_job(edit rng)
    expect job.watch(1_000_000) is :endless(_)
    for value in 1..=10 {
      job.write(setting, u32(value))
      (period, steps) = left_alone(restarted(job))
      expect watch_until(edit job, job.steps + 10 * steps, [1000]) is :endless(found)
        and found.period == period
    }
  }
}

// Some of these gaps bring a write to the very step of a match.
test "a verdict that's taken back returns soon while the writes go on, whatever their gap" {
  set_time_limit(120s)
  var job = job_of("{history(16).replace("sub r2", "{uses[0]}\nsub r2")}\njump try")
  (period, steps) = left_alone(job)
  var supervisor = Supervisor { gaps: [2 * period + each(0..400)], largest_call: 7 }
  for _ in 0..10 {
    expect supervisor.watch(edit job, job.steps + 10 * steps) is :endless(found)
      and found.period == period
    supervisor.change_setting(edit job)
  }
}
