// Tells a slow simulated job from one that will never finish.

pub module

import ./machine

pub type Instruction = machine.Instruction
pub type Register = machine.Register
pub type Operand = machine.Operand
pub type Operation = machine.Operation
pub type Comparison = machine.Comparison
pub type Stop = machine.Stop

pub const max_memory_words = machine.max_memory_words
pub const no_input: u32 = machine.no_input
