fn job_of(source: Str, memory_words: Size = 8) -> Job {
  Job.new(assemble(source), List.filled(memory_words, u32(0)))
}

test "a job that halts on its last allowed step is reported as stopped" {
  var job = job_of("set r1, 7\nstore r1, [2]\nhalt", 3)
  expect job.watch(1) == :undecided
  expect job.watch(1) == :stopped(:halted)
  expect job.watch(Int.max_value()) == :stopped(:halted)
  expect job.steps == 2 and job.memory() == [0, 0, 7]
}

test "input is read in order, and then there's none" {
  var job = job_of("read r0\nread r1\nread r2\nread r3\nhalt")
  job.feed([255, 0])
  job.feed("a")
  expect job.watch(100) == :stopped(:halted)
  expect job.registers()[..4] == [255, 0, 'a', no_input]
}
