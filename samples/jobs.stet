// The jobs that the tests, the checks and the benchmark have in common.

import witness { Job }

// A job whose memory is all zero.
pub fn job_of(source: Str, memory_words: Size = 1024) -> Job {
  Job.new(witness.assemble(source), List.filled(memory_words, u32(0)))
}

// The next three are the body of a loop. Each begins with a label, and its user adds the way back.

// From `pass`, counts that many pages in r1, and then counts the pass in r2.
pub fn pages(count: Int) -> Text {
  """
    pass: set r1, 0
    page: add r1, r1, 1
          blt r1, {count}, page
          add r2, r2, 1
    """
}

// From `try`, counts in r1, and moves a history of the count in those units one word along. It
// takes a replay for each word to follow the counter to the end, so the loop is costly to confirm.
pub fn history(length: Int, unit: Int = 1000) -> Text {
  """
    try:  add r1, r1, 1
          set r2, {length}
    move: load r3, [r2 - 1]
          store r3, [r2]
          sub r2, r2, 1
          bne r2, 0, move
          div r3, r1, {unit}
          store r3, [0]
    """
}

// From `tick`, takes the first of that many slots into r1, moves the others up and puts it last.
pub fn rotation(slots: Int) -> Text {
  """
    tick: load r1, [0]
          set r2, 1
    move: load r3, [r2]
          store r3, [r2 - 1]
          add r2, r2, 1
          blt r2, {slots}, move
          store r1, [r2 - 1]
    """
}

// The rest are whole programs.

// Makes passes until the word at address 0 is set.
pub fn passes_until_flag(page_count: Int) -> Text {
  "{pages(page_count)}\nload r3, [0]\nbeq r3, 0, pass\nhalt"
}

// Makes passes until it reads a byte, which it leaves in r3.
pub fn passes_until_input(page_count: Int) -> Text {
  "{pages(page_count)}\nread r3\nbeq r3, -1, pass\nhalt"
}

// Counts in each of that many words, forever.
pub fn counters(words: Int) -> Text {
  """
    pass: set r1, 0
    word: load r2, [r1]
          add r2, r2, 1
          store r2, [r1]
    next: add r1, r1, 1
          blt r1, {words}, word
          jump pass
    """
}

// The same, but the low bit of each word reaches a branch.
pub fn parities(words: Int) -> Text {
  counters(words).replace("next:", "and r2, r2, 1\nbeq r2, 2, 99\nnext:")
}
