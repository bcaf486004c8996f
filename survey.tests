import ./assembly { assemble }

// Surveys a machine with five words of zero, of which the job has stored to the first three and
// loaded the fourth. Returns the survey's steps, and how many bits it watches in each word.
fn surveyed(source: Str, bits: Bits = 32) -> (Int, List<Int>) {
  program = assemble(source)
  start = State.new([0, 0, 0, 0, 0])
  var checkpoint = Checkpoint.new(start), spare = Spare.new(start)
  checkpoint.place(start)
  for address in 0..3 { checkpoint.note_store(u32(address), 0, 0) }
  checkpoint.note_load(3)

  var survey = Survey.begin(edit spare, start, start, checkpoint.dirty, bits, 20)
  while not survey.is_over() {
    expect survey.resume(edit spare, program, edit checkpoint, start, proof_only(1), 3) <= 3
  }

  (survey.steps, List.filled_by(5, word => Int(checkpoint.bits_watched_in(16 + word))))
}

test "a survey watches the dirty words that reach a branch or an address" {
  use = each("bne r1, 0, 99", "bne r0, r1, 99", "load r3, [r1]", "store r0, [r1]", "jump r1 + 3")
  expect surveyed("load r1, [1]\nload r2, [2]\n{use}\njump 0") == (20, [0, 32, 0, 0, 0])
}

test "a survey watches the bits up to a mask's highest, if those are the ones that it asks about" {
  source = "load r1, [1]\nand r1, r1, 0x100\nbeq r1, 0, 0"
  expect surveyed(source, 9).1 == [0, 9, 0, 0, 0] and surveyed(source, 10).1 == [0, 0, 0, 0, 0]
}

test "a word that a survey has found doesn't hide the next one that goes into the same sum" {
  sum = each("add r3, r3, r1", "add r3, r1, r3")
  expect surveyed("load r1, [r2]\n{sum}\nadd r2, r2, 1\nand r2, r2, 3\nbeq r3, 0, 0").1[1..3]
    == [32, 32]
}

test "a survey ends where the machine stops, or would go beyond the words that the job has used" {
  last = each("halt", "load r2, [5]", "load r2, [4]", "store r2, [3]")
  expect surveyed("load r1, [3]\nload r1, [0]\nbne r1, 0, 99\n{last}\njump 0")
    == (3, [32, 0, 0, 0, 0])
}
