fn number(offset: u32) -> Operand { Operand { offset } }
fn register(index: Register, offset: u32 = 0) -> Operand { Operand { register: index, offset } }

fn run_to_end(program: [Instruction], memory: [u32]) -> State {
  var state = State.new(memory)
  while state.stop(program) is none { state.step(program, 'x') }
  state
}

test Operation.apply {
  :add, 0xffff_ffff, 3     => 2
  :sub, 1, 2               => 0xffff_ffff
  :mul, 0x8000_0001, 6     => 6
  :div, 0xffff_fffe, 2     => 0x7fff_ffff
  :div, 7, 0               => 0xffff_ffff
  :rem, 17, 5              => 2
  :rem, 7, 0               => 7
  :bit_and, 0b1100, 0b1010 => 0b1000
  :bit_or, 0b1100, 0b1010  => 0b1110
  :bit_xor, 0b1100, 0b1010 => 0b0110
  :shl, 0x8000_0001, 33    => 2
  :shr, 0x8000_0000, 63    => 1
}

test "comparisons are unsigned" {
  pairs: List<(u32, u32)> = [(1, 0xffff_ffff), (5, 5), (0xffff_ffff, 1)]
  answers = Comparison.all.map(test => pairs.map(((left, right)) => test.holds(left, right)))
  expect answers
    == [[false, true, false], [true, false, true], [true, false, false], [false, true, true]]
}

test "a loop adds up memory, and stores the total" {
  program: List<Instruction> = [
    :load(2, register(1, 1)),
    :compute(:add, 3, 3, register(2)),
    :set(1, register(1, 1)),
    :branch(:less, 1, number(3), 0),
    :store(3, number(0)),
    :halt,
  ]

  state = run_to_end(program, [0, 10, 20, 30])
  expect state.cells[register_count..] == [60, 10, 20, 30]
  expect state.stop(program) == :halted and state.pc == 5
}

test "a jump can go to a number that was read" {
  program: List<Instruction> = [:read(4), :jump(register(4, 1))]
  expect run_to_end(program, []).stop(program) == :no_instruction('y')
}

test "running off the end of the program is a fault" {
  program: List<Instruction> = [:set(0, number(1))]
  expect run_to_end(program, []).stop(program) == :no_instruction(1)
  expect State.new([]).stop([]) == :no_instruction(0)
}

test "an address past the end of memory is a fault" {
  address = each<u32>(2, 0xffff_fff0, 0xffff_ffff)
  access = each(Instruction.load(0, number(address)), Instruction.store(0, number(address)))
  expect State.new([0, 0]).stop([access]) == :bad_address(address)
}
