// A slow, plain version of the machine, written from README.md. It calls none of the package's
// code.

import witness { Instruction, Operand, Stop }

pub data Model {
  program: List<Instruction>,
  memory: List<u32>,
  registers: List<u32> = List.filled(16, u32(0)),
  pc: u32 = 0,
  inbox: List<u8> = [],
}

fn Model.value(self, operand: Operand) -> u32 {
  base = if operand.register is some(index) { Int(@registers[index]) } else { 0 }
  u32.wrap(base + operand.offset)
}

pub fn Model.stop(self) -> Stop? {
  if @pc >= @program.size { return :no_instruction(@pc) }
  if @program[@pc] is :halt { return :halted }
  if @address() is some(address) and address >= @memory.size { :bad_address(address) } else { none }
}

// The address that the next instruction loads from or stores to.
pub fn Model.address(self) -> u32? {
  if @program[@pc] is :load(_, address) | :store(_, address) { @value(address) } else { none }
}

pub fn Model.step(edit self) {
  instruction = @program[@pc]
  @pc += 1
  match instruction {
    :set(to, from) => @registers[to] = @value(from)
    :compute(operation, to, left, right) => {
      a = i128(@registers[left])
      b = i128(@value(right))
      power = i128(2.pow(Int(b % 32)))
      @registers[to] = u32.wrap(match operation {
        :add => a + b
        :sub => a - b
        :mul => a * b
        :div => if b == 0 { -1 } else { a / b }
        :rem => if b == 0 { a } else { a % b }
        :bit_and => a & b
        :bit_or => a | b
        :bit_xor => a ^ b
        :shl => a * power
        :shr => a / power
      })
    }
    :load(to, address) => @registers[to] = @memory[@value(address)]
    :store(from, address) => @memory[@value(address)] = @registers[from]
    :branch(test, left, right, target) => {
      difference = Int(@registers[left]) - Int(@value(right))
      is_taken = match test {
        :equal => difference == 0
        :not_equal => difference != 0
        :less => difference < 0
        :at_least => difference >= 0
      }

      if is_taken { @pc = target }
    }
    :jump(target) => @pc = @value(target)
    :read(to) => @registers[to] = if @inbox.is_empty() {
      0xffff_ffff
    } else {
      u32(@inbox.remove(0))
    }
    :halt => panic("a halted machine can't step")
  }
}

// Takes exactly that many steps, and returns false if the machine stopped first.
pub fn Model.run(edit self, steps: Int) -> Bool {
  for _ in 0..steps {
    if @stop() is not none { return false }
    @step()
  }

  true
}
