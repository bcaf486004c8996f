// A slow, plain version of the machine, written from README.md. It calls none of the package's
// code.

import witness { Instruction, Operand, Operation, Stop }

pub data Model {
  program: List<Instruction>,
  memory: List<u32>,
  registers: List<u32> = List.filled(16, u32(0)),
  pc: u32 = 0,
  inbox: List<u8> = [],
}

fn Model.value(self, operand: Operand) -> u32 {
  base = if operand.register is some(index) { Int(@registers[index]) } else { 0 }
  u32.wrap(base + operand.offset)
}

pub fn Model.stop(self) -> Stop? {
  if @pc >= @program.size { return :no_instruction(@pc) }
  if @program[@pc] is :halt { return :halted }
  if @address() is some(address) and address >= @memory.size { :bad_address(address) } else { none }
}

// The address that the next instruction loads from or stores to.
pub fn Model.address(self) -> u32? {
  if @program[@pc] is :load(_, address) | :store(_, address) { @value(address) } else { none }
}

pub fn Model.step(edit self) {
  instruction = @program[@pc]
  @pc += 1
  match instruction {
    :set(to, from) => @registers[to] = @value(from)
    :compute(operation, to, left, right) => {
      a = i128(@registers[left])
      b = i128(@value(right))
      power = i128(2.pow(Int(b % 32)))
      @registers[to] = u32.wrap(match operation {
        :add => a + b
        :sub => a - b
        :mul => a * b
        :div => if b == 0 { -1 } else { a / b }
        :rem => if b == 0 { a } else { a % b }
        :bit_and => a & b
        :bit_or => a | b
        :bit_xor => a ^ b
        :shl => a * power
        :shr => a / power
      })
    }
    :load(to, address) => @registers[to] = @memory[@value(address)]
    :store(from, address) => @memory[@value(address)] = @registers[from]
    :branch(test, left, right, target) => {
      difference = Int(@registers[left]) - Int(@value(right))
      is_taken = match test {
        :equal => difference == 0
        :not_equal => difference != 0
        :less => difference < 0
        :at_least => difference >= 0
      }

      if is_taken { @pc = target }
    }
    :jump(target) => @pc = @value(target)
    :read(to) => @registers[to] = if @inbox.is_empty() {
      0xffff_ffff
    } else {
      u32(@inbox.remove(0))
    }
    :halt => panic("a halted machine can't step")
  }
}

// Takes exactly that many steps, and returns false if the machine stopped first.
pub fn Model.run(edit self, steps: Int) -> Bool {
  for _ in 0..steps {
    if @stop() is not none { return false }
    @step()
  }

  true
}

// The cells are the registers and then the memory.
pub fn Model.cell(self, index: Int) -> u32 {
  if index < 16 { @registers[index] } else { @memory[index - 16] }
}

pub fn Model.set_cell(edit self, index: Int, value: u32) {
  if index < 16 { @registers[index] = value } else { @memory[index - 16] = value }
}

pub fn Model.is_reading(self) -> Bool { @program[@pc] is :read(_) }

// The cells that a step reads to choose its way or its address, reads to make a value, and sets.
// A calculation's sources are those of its x, and its other operand is kept apart.
data Flow {
  steering: List<Int> = [],
  sources: List<Int> = [],
  calculation: Calculation? = none,
  target: Int? = none,
}

data Calculation { operation: Operation, left: Int, x: Int }

// README.md's table: the bits that count in the left operand and in x, if the result's low k do.
fn Calculation.counted_bits(self, k: Int) -> (Int, Int) {
  power = if @x.count_ones() == 1 { some(digits(@x) - 1) } else { none }
  match @operation {
    :add | :sub | :mul | :bit_or | :bit_xor => (k, k)
    :bit_and => (digits(@x % 2.pow(k)), k)
    :shl => (max(k - @x % 32, 0), 5)
    :shr => (min(k + @x % 32, 32), 5)
    :rem => (if power is some(n) { min(k, n) } else { 32 }, 32)
    :div => (if power is some(n) { min(k + n, 32) } else { 32 }, 32)
  }
}

// How many binary digits a number has, up to its highest 1.
fn digits(number: Int) -> Int {
  if number == 0 { 0 } else { 1 + digits(number / 2) }
}

fn Model.flow(self) -> Flow {
  match @program[@pc] {
    :set(to, from) => Flow { sources: cells_of(from), target: to }
    :compute(operation, to, left, right) => Flow {
      sources: cells_of(right),
      calculation: Calculation { operation, left, x: @value(right) },
      target: to,
    }
    :load(to, at) => Flow { steering: cells_of(at), sources: [16 + Int(@value(at))], target: to }
    :store(from, at) => Flow {
      steering: cells_of(at),
      sources: [from],
      target: 16 + Int(@value(at)),
    }
    :branch(_, left, right, _) => Flow { steering: cells_of(right) + [left] }
    :jump(target) => Flow { steering: cells_of(target) }
    :read(to) => Flow { target: to }
    :halt => Flow {}
  }
}

fn cells_of(operand: Operand) -> List<Int> {
  if operand.register is some(index) { [index] } else { [] }
}

// The flow of each of the next steps, or none if the machine stops first.
fn Model.flows(self, steps: Int) -> List<Flow>? {
  var ahead = copy self, flows = List<Flow>()
  for _ in 0..steps {
    if ahead.stop() is not none { return none }
    flows.push(ahead.flow())
    ahead.step()
  }

  flows
}

// How many low bits of each cell reach a branch or an address within that many steps, or none if
// the machine stops first. Unlike the package, it records every step and then works backward.
fn Model.counted_bits(self, steps: Int) -> Map<Int, Int>? {
  flows = try @flows(steps)
  var counted = Map<Int, Int>()
  for flow in reverse flows {
    if flow.target is some(target) and counted.swap_remove(target) is some(k) {
      var in_sources = k
      if flow.calculation is some(calculation) {
        (in_left, in_x) = calculation.counted_bits(k)
        count_at_least(edit counted, calculation.left, in_left)
        in_sources = in_x
      }

      for cell in flow.sources { count_at_least(edit counted, cell, in_sources) }
    }

    for cell in flow.steering { counted[cell] = 32 }
  }

  counted
}

fn count_at_least(edit counted: Map<Int, Int>, cell: Int, bits: Int) {
  if bits > (counted.get(cell) else 0) { counted[cell] = bits }
}

// A loop's period, and how many low bits control it in each cell that has any.
pub data Control { period: Int, bits: Map<Int, Int> }

// Returns none unless the controlling bits are as they are now after some steps, up to the limit.
pub fn Model.control(self, limit: Int) -> Control? {
  // A bit may take many laps to get to a branch. Once another lap adds none, no later one will.
  var steps = 2 * limit, bits = try @counted_bits(steps)
  loop {
    period = try @first_repeat(bits, limit)
    steps *= 2
    more = try @counted_bits(steps)
    if more == bits { return Control { period, bits } }
    bits = more
  }
}

fn Model.first_repeat(self, counted: Map<Int, Int>, limit: Int) -> Int? {
  var ahead = copy self
  for steps in 1..=limit {
    ahead.step()
    if ahead.pc == @pc
        and counted.all((cell, bits) => (Int(ahead.cell(cell)) - @cell(cell)) % 2.pow(bits) == 0) {
      return steps
    }
  }

  none
}
