import ./assembly { assemble }

data NoLap {}

// Confirms the first lap of a program, which ends when it's back at its first instruction. The
// machine has four words of memory, which are the cells from 16 on and all count as dirty.
// Returns the finding, and what's left of the allowance.
fn confirm_in_parts(source: Str, take allowance: Int, limit: Int) -> (Finding, Int) {
  program = assemble(source)
  start = State.new([0, 0, 0, 0])
  var end = copy start, period = 0
  while period == 0 or end.pc != 0 {
    if period == 100 { fail NoLap {} }
    end.step(program, machine.no_input)
    period += 1
  }

  var dirty = IndexSet.new(start.cells.size)
  for cell in 0..start.cells.size { dirty.add(u32(cell)) }

  var spare = Spare.new(start), confirmer = Confirmer.begin(edit spare, start, end, dirty)
  loop {
    allowed = allowance
    outcome =
      confirmer.resume(edit spare, program, start, end, period, dirty, limit, edit allowance)
    expect allowed - allowance <= copying_cost(dirty) + limit
    finding = outcome else continue
    spare.clear_marks(dirty)
    expect spare.marks == Spare.new(start).marks
    return (finding, allowance)
  }
}

// Neither the finding nor its cost depends on where the replays pause.
fn confirm_first_lap(source: Str, edit allowance: Int) -> Finding {
  (finding, left) = confirm_in_parts(source, allowance, 100)
  for limit in 1..=7 {
    expect confirm_in_parts(source, allowance, limit) == (finding, left)
  }

  allowance = left
  finding
}

fn first_lap(source: Str, allowed: Int = 1000) -> Finding {
  var allowance = allowed
  confirm_first_lap(source, edit allowance)
}

fn cost_of_first_lap(source: Str) -> Int {
  var allowance = 1000
  _ = confirm_first_lap(source, edit allowance)
  1000 - allowance
}

fn whole(cells: [u32]) -> List<SetAsideCell> { cells.map(cell => SetAsideCell { cell, kept: 0 }) }

test "a lap that changes nothing repeats" {
  expect first_lap("jump 0") == :repeats(Lap { period: 1, set_aside: [], reads_input: false })
}

test "counters are set aside, in registers and in memory" {
  source = """
    add r1, r1, 1
    load r2, [3]
    add r2, r2, r1
    store r2, [3]
    set r2, 0
    beq r2, 0, 0
    """

  expect first_lap(source)
    == :repeats(Lap { period: 6, set_aside: whole([1, 19]), reads_input: false })
}

test "a counter that reaches a branch or an address refutes the repeat" {
  use = each("beq r2, 9, 99", "blt r0, r2, 99", "load r3, [r2]", "store r0, [r2]", "jump r2 + 4")

  path = each(
    "set r2, r1\nset r0, 0\nset r0, 0",
    "mul r2, r1, 0\nset r0, 0\nset r0, 0",
    "mul r2, r0, r1\nset r0, 0\nset r0, 0",
    "store r1, [2]\nload r2, [2]\nstore r0, [2]",
  )

  expect first_lap("{path}\n{use}\nadd r1, r1, 1\njump 0") == :steered_by(1, 32)
}

// The counter's high bits take three laps to get to the branch, and stay zero for 65,536 laps.
const delay_line = """
  set r4, r3
  set r3, r2
  shr r2, r1, 16
  add r1, r1, 1
  """

test "a counter is followed through cells that haven't changed yet" {
  expect first_lap("bne r4, 0, 99\n{delay_line}\njump 0") == :steered_by(1, 32)
  expect first_lap("bne r5, 0, 99\n{delay_line}\njump 0")
    == :repeats(Lap { period: 6, set_aside: whole([1, 2, 3, 4]), reads_input: false })
}

test "a counter keeps its low bits if only those reach a branch" {
  expect first_lap("add r1, r1, 16\nand r2, r1, 15\nbeq r2, 0, 0") == :repeats(Lap {
    period: 3,
    set_aside: [SetAsideCell { cell: 1, kept: 4 }],
    reads_input: false,
  })
}

test "a counter is set aside whole if the bits that reach a branch aren't its own" {
  use = each("and r2, r1, 0\nset r3, 0", "shl r2, r1, 8\nand r2, r2, 255")
  expect first_lap("add r1, r1, 16\n{use}\nbeq r2, 0, 0")
    == :repeats(Lap { period: 4, set_aside: whole([1]), reads_input: false })
}

test "a counter is set aside whole if it only gives zeros to the bits of a cell that control" {
  expect first_lap("and r3, r2, 1\nadd r1, r1, 16\nshl r2, r1, 28\nbeq r3, 0, 0")
    == :repeats(Lap { period: 4, set_aside: whole([1]), reads_input: false })
}

test "a cell that controls the job is set aside in part if it will change in a later lap" {
  source = "and r3, r2, 1\nadd r1, r1, 1\nand r2, r1, 0xff00\nbeq r3, 0, 0"
  expect first_lap(source) is :repeats(lap)
    and lap.set_aside == [SetAsideCell { cell: 1, kept: 0 }, SetAsideCell { cell: 2, kept: 8 }]
}

test "a counter whose kept bits reach no branch takes one replay, though each lap would lose one" {
  expect cost_of_first_lap("add r1, r1, 256\nshr r1, r1, 1\njump 0") == 5 + 3
}

test "a refutation names all the bits that a mask lets through" {
  use = each("and r2, r1, 1023", "rem r2, r1, 1024", "shl r2, r1, 22")
  expect first_lap("add r1, r1, 16\n{use}\nbne r2, 9, 0") == :steered_by(1, 10)
}

test "a bit is followed for as many laps as it takes to shift it down to a branch" {
  source = """
    and r3, r2, 1
    bne r3, 0, 99
    shr r2, r2, 1
    or r2, r2, r1
    add r1, r1, 0x80000000
    jump 0
    """

  expect first_lap(source) == :steered_by(1, 32)
}

test "a lap that reads input says so" {
  expect first_lap("read r1\nbeq r1, -1, 0")
    == :repeats(Lap { period: 2, set_aside: [], reads_input: true })
}

test "a confirmer gives up when the allowance runs out" {
  // This takes four replays, each of five steps and five for copying.
  source = "{delay_line}\njump 0"
  expect first_lap(source, 30) == :out_of_allowance
  expect first_lap(source, 31) is :repeats(_)
}

test "every replay is paid for, whether or not it refutes the repeat" {
  // Each one costs five for copying, and one for each step that it takes.
  expect cost_of_first_lap("add r1, r1, 1\njump 0") == 5 + 2
  expect cost_of_first_lap("bne r1, 0, 99\nadd r1, r1, 1\njump 0") == 5
  expect cost_of_first_lap("add r1, r1, 1\nset r2, 0\nset r3, 0\nbne r1, 0, 0") == 5 + 3

  // The fourth replay is the first in which the counter gets to the branch.
  expect cost_of_first_lap("bne r4, 0, 99\n{delay_line}\njump 0") == 3 * (5 + 6) + 5
}
