// The invented machine. This file is its definition, written to be read and not to be fast.
//
// It has 16 registers and a memory of 32-bit words, which is addressed by the word. The program is
// kept apart from memory, so it can't change. Arithmetic is unsigned, and wraps.

part proofs/machine

pub const register_count = 16

// The most memory that a machine can have, which is 4 GiB.
pub const max_memory_words = 1 << 30

// What `read` gives when there's no byte to read.
pub const no_input: u32 = 0xffff_ffff

pub type Register = Int where 0 <= it < register_count

// A register's value, a number, or their sum.
pub data Operand { register: Register? = none, offset: u32 = 0 }

pub type Operation = add | sub | mul | div | rem | bit_and | bit_or | bit_xor | shl | shr
pub type Comparison = equal | not_equal | less | at_least

pub type Instruction =
  // Sets the register to the operand.
  | set(Register, Operand)
  // Sets the first register to the operation's result on the second register and the operand.
  | compute(Operation, Register, Register, Operand)
  // Sets the register to the word whose address is the operand.
  | load(Register, Operand)
  // Stores the register in the word whose address is the operand.
  | store(Register, Operand)
  // Goes to the numbered instruction if the comparison of the register with the operand holds.
  | branch(Comparison, Register, Operand, u32)
  // Goes to the instruction whose number is the operand.
  | jump(Operand)
  // Sets the register to the next byte of outside input, or to `no_input`. It doesn't block.
  | read(Register)
  | halt

// Why a machine can't take another step. A fault has the address or the number that was wrong.
pub type Stop = halted | bad_address(u32) | no_instruction(u32)

// The cells are the registers and then the memory, so that one index can name either.
pub data State { pc: u32, cells: List<u32> }
  where register_count <= cells.size <= register_count + max_memory_words

// A machine at its first instruction, with zero in every register.
pub fn State.new(memory: [u32]) -> State {
  require memory.size <= max_memory_words

  var cells = List.filled(register_count, u32(0))
  cells.extend(memory)
  State { pc: 0, cells }
}

pub fn State.value(self, operand: Operand) -> u32 {
  if operand.register is some(base) { @cells[base] +% operand.offset } else { operand.offset }
}

// The cell that an address refers to, which may be past the end of memory.
pub fn State.cell_at(self, address: Operand) -> Size { register_count + Int(@value(address)) }

// Returns none if the machine can take another step.
pub fn State.stop(self, program: [Instruction]) -> Stop? {
  instruction = program.get(@pc) else return :no_instruction(@pc)
  match instruction {
    :halt => :halted
    :load(_, address) | :store(_, address) if @cell_at(address) >= @cells.size =>
      :bad_address(@value(address))
    else => none
  }
}

pub fn State.is_reading(self, program: [Instruction]) -> Bool { program.get(@pc) is some(:read(_)) }

// Runs one instruction. If that's a `read`, it gets `input`.
pub inline fn State.step(edit self, program: [Instruction], input: u32) {
  require @stop(program) is none
  claim self == (old self).stepped(program, input)

  instruction = program[@pc]
  next_pc = @pc_after(instruction)
  if @effect_of(instruction, input) is some((cell, value)) { @cells[cell] = value }
  @pc = next_pc
}

pub fn State.pc_after(self, instruction: Instruction) -> u32 {
  match instruction {
    :branch(test, left, right, target) if test.holds(@cells[left], @value(right)) => target
    :jump(target) => @value(target)
    else => @pc +% 1
  }
}

// The cell that an instruction sets, and the value that it puts there.
pub fn State.effect_of(self, instruction: Instruction, input: u32) -> (Size, u32)? {
  require if instruction is :load(_, address) { @cell_at(address) < @cells.size }
  claim never panics

  match instruction {
    :set(to, from) => (to, @value(from))
    :compute(operation, to, left, right) => (to, operation.apply(@cells[left], @value(right)))
    :load(to, address) => (to, @cells[@cell_at(address)])
    :store(from, address) => (@cell_at(address), @cells[from])
    :read(to) => (to, input)
    :branch(_, _, _, _) | :jump(_) | :halt => none
  }
}

// No operation faults, or a counter could stop a job without reaching a branch or an address. So
// dividing by zero has RISC-V's results, and a shift uses the low five bits of its count.
pub fn Operation.apply(self, left: u32, right: u32) -> u32 {
  match self {
    :add => left +% right
    :sub => left -% right
    :mul => left *% right
    :div => if right == 0 { u32.max_value() } else { left / right }
    :rem => if right == 0 { left } else { left % right }
    :bit_and => left & right
    :bit_or => left | right
    :bit_xor => left ^ right
    :shl => left <<% (right & 31)
    :shr => left >> (right & 31)
  }
}

pub fn Comparison.holds(self, left: u32, right: u32) -> Bool {
  match self {
    :equal => left == right
    :not_equal => left != right
    :less => left < right
    :at_least => left >= right
  }
}

// The claims are written in terms of the definitions below, which are never compiled.

// A number of steps. Unlike an Int in a claim, it may be of any size.
pub spec data Steps { count: Int }

pub spec fn State.memory(self) -> [u32] { @cells[register_count..] }

pub spec fn State.with_cell(self, cell: Int, value: u32) -> State {
  require 0 <= cell < @cells.size

  State { pc: @pc, cells: @cells.with_item_at(cell, value) }
}

// The state after one step. A machine that has stopped stays as it is.
pub spec fn State.stepped(self, program: [Instruction], input: u32) -> State {
  claim result.cells.size == @cells.size

  if @stop(program) is not none { return self }
  instruction = program[@pc]
  pc = @pc_after(instruction)
  (cell, value) = @effect_of(instruction, input) else return State { pc, cells: @cells }
  State { pc, cells: @cells.with_item_at(cell, value) }
}

// The state after some steps with no input.
pub spec fn State.after(self, program: [Instruction], steps: Int) -> State {
  claim result.cells.size == @cells.size

  if steps <= 0 { self } else { @after(program, steps - 1).stepped(program, no_input) }
}

// With no input, it takes that many steps without coming to a halt or a fault.
pub spec fn State.keeps_running(self, program: [Instruction], steps: Int) -> Bool {
  every step in 0..steps { @after(program, step).stop(program) is none }
}

// The state after a step for each of the inputs. A step that's a `read` gets its input, and any
// other ignores it.
pub spec fn State.after_inputs(self, program: [Instruction], inputs: [u32]) -> State {
  last = inputs.last() else return self
  @after_inputs(program, inputs[..inputs.size - 1]).stepped(program, last)
}

// The address that the next instruction loads from or stores to.
pub spec fn State.next_address(self, program: [Instruction]) -> u32? {
  match program.get(@pc) {
    some(:load(_, address)) | some(:store(_, address)) => @value(address)
    else => none
  }
}

pub spec fn State.used_cell(self, program: [Instruction]) -> Int? {
  register_count + (try @next_address(program))
}

// With no input, one of that many steps loads or stores the cell.
pub spec fn State.uses_within(self, program: [Instruction], steps: Int, cell: Int) -> Bool {
  any step in 0..steps { @after(program, step).used_cell(program) == cell }
}

pub spec fn State.ever_uses(self, program: [Instruction], cell: Int) -> Bool {
  any steps: Steps { @after(program, steps.count).used_cell(program) == cell }
}

// With no input, that many steps store to no cell but those that are flagged.
pub spec fn State.stores_within(self, program: [Instruction], steps: Int, flags: [Bool]) -> Bool {
  every step in 0..steps {
    if @after(program, step).stored_cell(program) is some(cell) { flags.get(cell) == true }
  }
}

pub spec fn State.stored_cell(self, program: [Instruction]) -> Int? {
  if program.get(@pc) is some(:store(_, address)) { @cell_at(address) } else { none }
}

// Both machines are running, and are about to use the same instruction and the same address.
pub spec fn in_step(program: [Instruction], a: State, b: State) -> Bool {
  a.stop(program) is none
    and b.stop(program) is none
    and a.pc == b.pc
    and a.next_address(program) == b.next_address(program)
}

// With no input, the two machines never stop and never part ways.
pub spec fn forever_in_step(program: [Instruction], a: State, b: State) -> Bool {
  every steps: Steps {
    in_step(program, a.after(program, steps.count), b.after(program, steps.count))
  }
}

// All that decides what a job computes. It's the plain machine, which nobody watches.
pub spec data Machine { program: List<Instruction>, state: State, inbox: List<u8> }
  where program.size <= u32.max_value()

pub spec fn Machine.new(program: [Instruction], memory: [u32]) -> Machine {
  require program.size <= u32.max_value(), memory.size <= max_memory_words

  Machine { program, state: State { pc: 0, cells: [u32(0); register_count] + memory }, inbox: [] }
}

pub spec fn Machine.fed(self, bytes: [u8]) -> Machine { Machine { ..self, inbox: @inbox + bytes } }
pub spec fn Machine.stop(self) -> Stop? { @state.stop(@program) }

pub spec fn Machine.with_word(self, address: u32, value: u32) -> Machine {
  require address < @state.memory().size

  Machine { ..self, state: @state.with_cell(register_count + address, value) }
}

// A `read` uses up the first byte in the inbox, if there is one.
pub spec fn Machine.stepped(self) -> Machine {
  if @state.is_reading(@program) and @inbox.size > 0 {
    Machine { ..self, state: @state.stepped(@program, @inbox[0]), inbox: @inbox[1..] }
  } else {
    Machine { ..self, state: @state.stepped(@program, no_input) }
  }
}

pub spec fn Machine.after(self, steps: Int) -> Machine {
  claim result.program == @program

  if steps <= 0 { self } else { @after(steps - 1).stepped() }
}

// It takes exactly that many steps, none of them a halt or a fault, and is then the other machine.
pub spec fn Machine.runs_to(self, other: Machine, steps: Int) -> Bool {
  steps >= 0 and other == @after(steps) and every step in 0..steps { @after(step).stop() is none }
}

// Sooner or later it halts or faults, with no input but what's in its inbox.
pub spec fn Machine.finishes(self) -> Bool {
  any steps: Steps { @after(steps.count).stop() is not none }
}
