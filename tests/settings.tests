// How soon a loop is found while its caller changes a setting that doesn't alter it.

import witness { Job, Loop, Verdict }
import ./jobs { history, job_of, watch_until }

const setting: u32 = 1023
const looks_at_setting = "load r4, [1023]\nbne r4, -1, try\nhalt"

fn history_job(length: Int, ending: Str = looks_at_setting) -> Job {
  job_of("try: {history(length)}\n{ending}")
}

// It changes the setting to 1, 2, 3 and so on, after each of its gaps in turn.
data Supervisor { gaps: List<Int>, largest_call: Int = 1000, changes: u32 = 0 }

fn Supervisor.change_setting(edit self, edit job: Job) {
  @changes += 1
  job.write(setting, @changes)
}

// Carries on until there's a verdict, or the job is at that step.
fn Supervisor.watch(edit self, edit job: Job, last_step: Int) -> Verdict {
  loop {
    next = min(job.steps + @gaps[@changes % @gaps.size], last_step)
    verdict = watch_until(edit job, next, @largest_call)
    if verdict is not :undecided or next == last_step { return verdict }
    @change_setting(edit job)
  }
}

test "a long history is found while its setting is changed, and a setting then releases it" {
  set_time_limit(120s)
  var job = history_job(1000), supervisor = Supervisor { gaps: [each(100_000, 65_536)] }
  expect supervisor.watch(edit job, 21_000_000) == :endless(Loop {
    period: 4006,
    registers_set_aside: [1, 3],
    addresses_set_aside: List.filled_by(1001, address => u32(address)),
  })

  job.write(setting, 0xffff_ffff)
  expect job.watch(2 * 4006) == :stopped(:halted)
}

test "so is a shorter one, at the same step in calls of any size" {
  ending = each(looks_at_setting, "store r1, [1023]\njump try")
  var steps = Set<Int>()
  for largest_call in [1, 7, 1000] {
    var job = history_job(64, ending), supervisor = Supervisor { gaps: [1000], largest_call }
    expect supervisor.watch(edit job, 85_000) is :endless(found) and found.period == 262
    steps.add(job.steps)
  }

  expect steps.size == 1
}
