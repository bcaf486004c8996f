// Stuck jobs whose loops are costly to confirm, and a way to watch them.

import witness { Job, Verdict }

pub fn job_of(source: Str, memory_words: Size = 1024) -> Job {
  Job.new(witness.assemble(source), List.filled(memory_words, u32(0)))
}

// Makes calls of up to that size, until there's a verdict or the job is at that step.
pub fn watch_until(edit job: Job, step: Int, largest_call: Int) -> Verdict {
  loop {
    verdict = job.watch(min(largest_call, step - job.steps))
    if verdict is not :undecided or job.steps == step { return verdict }
  }
}

// Moves a counter's high bits one word along a history.
pub fn history(length: Int) -> Text {
  """
          add r1, r1, 1
          set r2, {length}
    move: load r3, [r2 - 1]
          store r3, [r2]
          sub r2, r2, 1
          bne r2, 0, move
          div r3, r1, 1000
          store r3, [0]
    """
}

// Takes the first of that many slots into r1, moves the others up and puts that one last.
pub fn rotation(slots: Int) -> Text {
  """
          load r1, [0]
          set r2, 1
    move: load r3, [r2]
          store r3, [r2 - 1]
          add r2, r2, 1
          blt r2, {slots}, move
          store r1, [r2 - 1]
    """
}
