// A slow, plain version of the machine, written from README.md. It calls none of the package's
// code.

import witness { Instruction, Operand, Stop }

pub data Model {
  program: List<Instruction>,
  memory: List<u32>,
  registers: List<u32> = List.filled(16, u32(0)),
  pc: u32 = 0,
  inbox: List<u8> = [],
}

fn Model.value(self, operand: Operand) -> u32 {
  base = if operand.register is some(index) { Int(@registers[index]) } else { 0 }
  u32.wrap(base + operand.offset)
}

pub fn Model.stop(self) -> Stop? {
  if @pc >= @program.size { return :no_instruction(@pc) }
  if @program[@pc] is :halt { return :halted }
  if @address() is some(address) and address >= @memory.size { :bad_address(address) } else { none }
}

// The address that the next instruction loads from or stores to.
pub fn Model.address(self) -> u32? {
  if @program[@pc] is :load(_, address) | :store(_, address) { @value(address) } else { none }
}

pub fn Model.step(edit self) {
  instruction = @program[@pc]
  @pc += 1
  match instruction {
    :set(to, from) => @registers[to] = @value(from)
    :compute(operation, to, left, right) => {
      a = i128(@registers[left])
      b = i128(@value(right))
      power = i128(2.pow(Int(b % 32)))
      @registers[to] = u32.wrap(match operation {
        :add => a + b
        :sub => a - b
        :mul => a * b
        :div => if b == 0 { -1 } else { a / b }
        :rem => if b == 0 { a } else { a % b }
        :bit_and => a & b
        :bit_or => a | b
        :bit_xor => a ^ b
        :shl => a * power
        :shr => a / power
      })
    }
    :load(to, address) => @registers[to] = @memory[@value(address)]
    :store(from, address) => @memory[@value(address)] = @registers[from]
    :branch(test, left, right, target) => {
      difference = Int(@registers[left]) - Int(@value(right))
      is_taken = match test {
        :equal => difference == 0
        :not_equal => difference != 0
        :less => difference < 0
        :at_least => difference >= 0
      }

      if is_taken { @pc = target }
    }
    :jump(target) => @pc = @value(target)
    :read(to) => @registers[to] = if @inbox.is_empty() {
      0xffff_ffff
    } else {
      u32(@inbox.remove(0))
    }
    :halt => panic("a halted machine can't step")
  }
}

// Takes exactly that many steps, and returns false if the machine stopped first.
pub fn Model.run(edit self, steps: Int) -> Bool {
  for _ in 0..steps {
    if @stop() is not none { return false }
    @step()
  }

  true
}

// The cells are the registers and then the memory.
fn Model.cell(self, index: Int) -> u32 {
  if index < 16 { @registers[index] } else { @memory[index - 16] }
}

pub fn Model.is_reading(self) -> Bool { @program[@pc] is :read(_) }

// The cells that a step reads to choose its way or its address, reads to make a value, and writes.
data Flow { steering: List<Int> = [], sources: List<Int> = [], target: Int? = none }

fn Model.flow(self) -> Flow {
  match @program[@pc] {
    :set(to, from) => Flow { sources: cells_of(from), target: to }
    :compute(_, to, left, right) => Flow { sources: cells_of(right) + [left], target: to }
    :load(to, at) => Flow { steering: cells_of(at), sources: [16 + Int(@value(at))], target: to }
    :store(from, at) => Flow {
      steering: cells_of(at),
      sources: [from],
      target: 16 + Int(@value(at)),
    }
    :branch(_, left, right, _) => Flow { steering: cells_of(right) + [left] }
    :jump(target) => Flow { steering: cells_of(target) }
    :read(to) => Flow { target: to }
    :halt => Flow {}
  }
}

fn cells_of(operand: Operand) -> List<Int> {
  if operand.register is some(index) { [index] } else { [] }
}

// The flow of each of the next steps, or none if the machine stops first.
fn Model.flows(self, steps: Int) -> List<Flow>? {
  var ahead = copy self, flows = List<Flow>()
  for _ in 0..steps {
    if ahead.stop() is not none { return none }
    flows.push(ahead.flow())
    ahead.step()
  }

  flows
}

// The cells whose present values reach a branch or an address within that many steps, or none if
// the machine stops first. Unlike the package, it records every step and then works backward.
pub fn Model.controlling_cells(self, steps: Int) -> Set<Int>? {
  flows = try @flows(steps)
  var cells = Set<Int>()
  for flow in reverse flows {
    if flow.target is some(target) and cells.has(target) {
      _ = cells.swap_remove(target)
      cells.extend(flow.sources)
    }

    cells.extend(flow.steering)
  }

  cells
}

// The fewest steps, up to the limit, after which the controlling cells are as they are now.
pub fn Model.period(self, limit: Int) -> Int? {
  // A value that's on its way to a branch gets at least one cell further in each lap, and it can
  // only pass through the cells that a lap writes.
  written = Set.of((try @flows(limit)).filter_map(flow => flow.target))
  controlling = try @controlling_cells(limit * (written.size + 2))
  var ahead = copy self
  for steps in 1..=limit {
    ahead.step()
    if ahead.pc == @pc and controlling.all(cell => ahead.cell(cell) == @cell(cell)) { return steps }
  }

  none
}
