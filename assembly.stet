// Reads a program from text. README.md describes the language.

import ./machine { Comparison, Instruction, Operand, Operation, Register }

// Lines are numbered from 1.
pub data AssemblyError { line: Int, problem: Problem }

pub type Problem =
  | unknown_instruction(Text)
  | wrong_argument_count(expected: Int, found: Int)
  | bad_register(Text)
  | bad_number(Text)
  | bad_address(Text)
  | bad_label(Text)
  | duplicate_label(Text)
  | unknown_label(Text)

pub AssemblyError is Shown {
  fn text(self) -> Text {
    reason = match @problem {
      :unknown_instruction(name) => "there's no instruction called '{name}'"
      :wrong_argument_count(expected, found) =>
        "expected {expected.with_noun("argument", "arguments")}, but found {found}"
      :bad_register(word) => "'{word}' isn't a register from r0 to r15"
      :bad_number(word) => "'{word}' isn't a 32-bit number or a label"
      :bad_address(word) => "'{word}' isn't an address in square brackets"
      :bad_label(name) => "'{name}' can't be the name of a label"
      :duplicate_label(name) => "the label '{name}' is already defined"
      :unknown_label(name) => "the label '{name}' isn't defined"
    }

    "line {@line}: {reason}"
  }
}

// The number of the instruction that each label stands before.
type Labels = Map<Text, Int>

type Statement { line: Int, text: Str }

pub fn assemble(source: Str) -> List<Instruction> fails AssemblyError {
  // A label may be used above its definition, so they're all collected first.
  var labels = Labels(), statements = List<Statement>()
  for index, whole_line in source.lines() {
    line = index + 1
    (label, rest) = whole_line.cut(';').0.cut(':')
    if rest is not none {
      define(edit labels, label.trim(), statements.size) catch problem {
        fail AssemblyError { line, problem }
      }
    }

    text = (rest else label).trim()
    if not text.is_empty() { statements.push(Statement { line, text }) }
  }

  statements.map(statement => parse_instruction(statement.text, labels) catch problem {
    fail AssemblyError { line: statement.line, problem }
  })
}

fn define(edit labels: Labels, name: Str, position: Int) fails Problem {
  if not is_label(name) { fail :bad_label(name) }
  if labels.has(name) { fail :duplicate_label(name) }
  labels[name] = position
}

table operation_named(name: Str) -> Operation? {
  "add" => :add
  "sub" => :sub
  "mul" => :mul
  "div" => :div
  "rem" => :rem
  "and" => :bit_and
  "or"  => :bit_or
  "xor" => :bit_xor
  "shl" => :shl
  "shr" => :shr
  else  => none
}

table comparison_named(name: Str) -> Comparison? {
  "beq" => :equal
  "bne" => :not_equal
  "blt" => :less
  "bge" => :at_least
  else  => none
}

fn parse_instruction(text: Str, labels: Labels) -> Instruction fails Problem {
  name_end = text.find_in(blanks) else text.size
  name = text[..name_end]
  rest = text[name_end..]
  if operation_named(name) is some(operation) {
    words = arguments(rest, 3)
    to = parse_register(words[0])
    return :compute(operation, to, parse_register(words[1]), parse_operand(words[2], labels))
  }

  if comparison_named(name) is some(test) {
    words = arguments(rest, 3)
    left = parse_register(words[0])
    return :branch(test, left, parse_operand(words[1], labels), parse_number(words[2], labels))
  }

  match name {
    "set" => {
      words = arguments(rest, 2)
      :set(parse_register(words[0]), parse_operand(words[1], labels))
    }
    "load" => {
      words = arguments(rest, 2)
      :load(parse_register(words[0]), parse_address(words[1], labels))
    }
    "store" => {
      words = arguments(rest, 2)
      :store(parse_register(words[0]), parse_address(words[1], labels))
    }
    "jump" => :jump(parse_operand(arguments(rest, 1)[0], labels))
    "read" => :read(parse_register(arguments(rest, 1)[0]))
    "halt" => {
      _ = arguments(rest, 0)
      :halt
    }
    else => fail :unknown_instruction(name)
  }
}

const blanks = ascii_set(" \t")

fn arguments(text: Str, expected: Size) -> List<Str> fails Problem {
  claim if succeeds { result.size == expected }

  words = if text.is_blank() { List<Str>() } else { text.split(',').map(word => word.trim()) }
  if words.size != expected { fail :wrong_argument_count(expected, words.size) }
  words
}

fn parse_address(text: Str, labels: Labels) -> Operand fails Problem {
  inside = text.strip_prefix("[")?.strip_suffix("]") else fail :bad_address(text)
  parse_operand(inside.trim(), labels)
}

const signs = ascii_set("+-")

fn parse_operand(text: Str, labels: Labels) -> Operand fails Problem {
  sign_at = text.find_in(signs) else text.size
  base = text[..sign_at].trim()
  if not looks_like_register(base) { return Operand { offset: parse_number(text, labels) } }

  register = parse_register(base)
  if sign_at == text.size { return Operand { register } }
  amount = parse_number(text[sign_at + 1..].trim(), labels)
  Operand { register, offset: if text[sign_at] == '-' { u32(0) -% amount } else { amount } }
}

fn parse_register(text: Str) -> Register fails Problem {
  index = text.strip_prefix("r")?.parse_digits(10) else fail :bad_register(text)
  Register.of(index) else fail :bad_register(text)
}

fn parse_number(text: Str, labels: Labels) -> u32 fails Problem {
  if not is_label(text) { return parse_literal(text) else fail :bad_number(text) }
  position = labels.get(text) else fail :unknown_label(text)
  u32.of(position) else fail :bad_number(text)
}

// A negative number stands for its two's complement.
fn parse_literal(text: Str) -> u32? {
  if text.strip_prefix("0x") is some(digits) { return u32.of(try digits.parse_digits(16)) }
  number = try text.to_int()
  if number < 0 { u32.wrap(try i32.of(number)) } else { u32.of(number) }
}

// This is true of r16 too, so that it's reported as a bad register and can't be a label.
fn looks_like_register(word: Str) -> Bool {
  word.strip_prefix("r") is some(digits)
    and not digits.is_empty()
    and digits.bytes.all(byte => byte.is_digit())
}

fn is_label(word: Str) -> Bool {
  word.get(0) is some(first)
    and not first.is_digit()
    and word.bytes.all(byte => byte.is_letter() or byte.is_digit() or byte == '_')
    and not looks_like_register(word)
}
