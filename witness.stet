// Tells a slow simulated job from one that will never finish.

pub module

import ./assembly
import ./machine

pub type Instruction = machine.Instruction
pub type Register = machine.Register
pub type Operand = machine.Operand
pub type Operation = machine.Operation
pub type Comparison = machine.Comparison
pub type Stop = machine.Stop
pub type AssemblyError = assembly.AssemblyError
pub type AssemblyProblem = assembly.Problem

pub const max_memory_words = machine.max_memory_words
pub const no_input: u32 = machine.no_input

// Reads a program from text, which README.md describes.
pub fn assemble(source: Str) -> List<Instruction> fails AssemblyError { assembly.assemble(source) }
