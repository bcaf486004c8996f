// Checks that each short call comes back soon, and that together they aren't much slower than one
// long call.
//
// The claims on work only count steps and copied words, so they wouldn't notice some other work
// that grows with a lap, or a pass over the stored words that's made in every call.

import witness { Verdict }
import /samples/jobs { counters, job_of, pages, parities }

// A call needs a small part of this, unless it replays a lap or passes over many words many times.
const time_limit = 100ms

// The machine may hold up any one call, so a job is only too slow if it's so in each of these.
const attempts = 3

data TooSlow { name: Text }
data WrongEnd { name: Text, ending: Text }

data Case { name: Str, source: Str, memory_words: Size = 16, ending: Str }
data Timing { total: Duration, longest: Duration }

fn summary(verdict: Verdict) -> Text {
  :endless(found) = verdict else return "{verdict}"
  if not found.set_aside_in_part.is_empty() {
    return "period {found.period}, {found.set_aside_in_part.size} in part"
  }

  "period {found.period}, {found.registers_set_aside} and {found.addresses_set_aside.size} words"
}

fn Case.time(self, max_steps: Int) -> Timing {
  var job = job_of(@source, @memory_words)
  var timing = Timing { total: 0s, longest: 0s }, verdict = Verdict.undecided
  while verdict is :undecided {
    start = Clock.monotonic()
    verdict = job.watch(max_steps)
    took = Clock.monotonic() - start
    timing = Timing { total: timing.total + took, longest: max(timing.longest, took) }
  }

  ending = "{summary(verdict)} at step {job.steps}"
  if ending != @ending { fail WrongEnd { name: @name, ending } }
  Console.print("{@name}, by {max_steps}: {timing.total} in all, and {timing.longest} at most")
  timing
}

fn Case.check_each_call(self) {
  for _ in 0..attempts {
    if @time(1000).longest <= time_limit { return }
  }

  fail TooSlow { name: @name }
}

fn Case.check_total(self) {
  for _ in 0..attempts {
    if @time(1000).total <= @time(Int.max_value()).total * 2 { return }
  }

  fail TooSlow { name: @name }
}

fn main() {
  slow = "{pages(100_000_000)}\nblt r2, 6, pass\nhalt"
  Case {
    name: "slow",
    source: slow,
    ending: "stopped(halted) at step 1200000018",
  }.check_each_call()

  stuck = "{pages(100_000_000)}\njump pass"
  Case {
    name: "stuck",
    source: stuck,
    ending: "period 200000003, [2] and 0 words at step 468435458",
  }.check_each_call()

  Case {
    name: "counters",
    source: counters(16_000_000),
    memory_words: 16_000_000,
    ending: "period 80000002, [2] and 16000000 words at step 214217729",
  }.check_total()

  Case {
    name: "parities",
    source: parities(4_000_000),
    memory_words: 4_000_000,
    ending: "period 56000004, 4000000 in part at step 123108867",
  }.check_total()
}
