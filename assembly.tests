test "every form of instruction, with labels and comments" {
  source = """
    ; A comment may have a colon: like this.
    top:  set r15, done       ; So may this: one.
          add r1, r2, r3
          load r4, [ r5 + 0x10 ]

    middle:
          store r6,[7]
          bge\tr8, r9-1, top
          jump middle
          read r0
    done: halt
    """

  expect assemble(source) == [
    :set(15, Operand { offset: 7 }),
    :compute(:add, 1, 2, Operand { register: 3 }),
    :load(4, Operand { register: 5, offset: 16 }),
    :store(6, Operand { offset: 7 }),
    :branch(:at_least, 8, Operand { register: 9, offset: 0xffff_ffff }, 0),
    :jump(Operand { offset: 3 }),
    :read(0),
    :halt,
  ]
}

test "each operation and comparison has its name" {
  operations = "add sub mul div rem and or xor shl shr".words().filter_map(operation_named)
  expect operations == Operation.all
  expect "beq bne blt bge".words().filter_map(comparison_named) == Comparison.all
}

fn written_operand(operand: Operand) -> Text {
  base = operand.register else return "{operand.offset}"
  match operand.offset {
    0 => "r{base}"
    1..=0x7fff_ffff => "r{base} + 0x{operand.offset.hex(1)}"
    else => "r{base} - {(1 << 32) - Int(operand.offset)}"
  }
}

// A branch goes to a label if its target has one.
fn written(instruction: Instruction, program_size: Size) -> Text {
  operations = ["add", "sub", "mul", "div", "rem", "and", "or", "xor", "shl", "shr"]
  comparisons = ["beq", "bne", "blt", "bge"]
  match instruction {
    :set(to, from) => "set r{to}, {written_operand(from)}"
    :compute(operation, to, left, right) =>
      "{operations[Int(operation)]} r{to}, r{left}, {written_operand(right)}"
    :load(to, address) => "load r{to}, [{written_operand(address)}]"
    :store(from, address) => "store r{from}, [{written_operand(address)}]"
    :branch(test, left, right, target) => {
      label = if target < program_size { "at_{target}" } else { "{target}" }
      "{comparisons[Int(test)]} r{left}, {written_operand(right)}, {label}"
    }
    :jump(target) => "jump {written_operand(target)}"
    :read(to) => "read r{to}"
    :halt => "halt"
  }
}

test "any program that's written out reads back the same" (program: List<Instruction>) {
  var source = ""
  for at, instruction in program {
    gap = if at % 2 == 0 { " " } else { "\n\n; The label stands alone.\n" }
    source.add("at_{at}:{gap}{written(instruction, program.size)}\n")
  }

  expect assemble(source) == program
}

test parse_literal {
  "4294967295"  => 0xffff_ffff
  "4294967296"  => none
  "-1"          => 0xffff_ffff
  "-2147483648" => 0x8000_0000
  "-2147483649" => none
  "0xFFffFFff"  => 0xffff_ffff
  "0x100000000" => none
  "0x"          => none
  ""            => none
}

fn message_for(source: Str) -> Text {
  _ = assemble(source) catch error { return "{error}" }
  "accepted"
}

test message_for {
  ""                 => "accepted"
  "halt\n\nfly r1"   => "line 3: there's no instruction called 'fly'"
  "HALT"             => "line 1: there's no instruction called 'HALT'"
  "set r1, -0x1"     => "line 1: '-0x1' isn't a 32-bit number or a label"
  "read"             => "line 1: expected 1 argument, but found 0"
  "halt r1"          => "line 1: expected 0 arguments, but found 1"
  "add r1, r1, 1,"   => "line 1: expected 3 arguments, but found 4"
  "read r16"         => "line 1: 'r16' isn't a register from r0 to r15"
  "set r1, r16 + 1"  => "line 1: 'r16' isn't a register from r0 to r15"
  "set 1, 1"         => "line 1: '1' isn't a register from r0 to r15"
  "set r1, r2 + r3"  => "line 1: 'r3' isn't a 32-bit number or a label"
  "beq r1, 0, r2"    => "line 1: 'r2' isn't a 32-bit number or a label"
  "load r1, r2"      => "line 1: 'r2' isn't an address in square brackets"
  "r1: halt"         => "line 1: 'r1' can't be the name of a label"
  ": halt"           => "line 1: '' can't be the name of a label"
  "top:\ntop: halt"  => "line 2: the label 'top' is already defined"
  "halt\njump après" => "line 2: 'après' isn't a 32-bit number or a label"
  "jump away"        => "line 1: the label 'away' isn't defined"
}
