// Tells a slow simulated job from one that will never finish.

pub module

import ./assembly
import ./interpreter { Decoded }
import ./machine { State, register_count }

pub type Instruction = machine.Instruction
pub type Register = machine.Register
pub type Operand = machine.Operand
pub type Operation = machine.Operation
pub type Comparison = machine.Comparison
pub type Stop = machine.Stop
pub type AssemblyError = assembly.AssemblyError
pub type AssemblyProblem = assembly.Problem

pub const max_memory_words = machine.max_memory_words
pub const no_input: u32 = machine.no_input

// Reads a program from text, which README.md describes.
pub fn assemble(source: Str) -> List<Instruction> fails AssemblyError { assembly.assemble(source) }

pub type Verdict =
  // The steps ran out first. The job may be slow, or its loop may be too long to have been seen.
  | undecided
  // The job halted or faulted.
  | stopped(Stop)

// A program running on its own machine.
pub type Job {
  program: List<Instruction>,
  code: List<Decoded>,
  state: State,
  inbox: Deque<u8> = Deque(),
  // How many instructions the job has run.
  pub readonly steps: Int = 0,
}

// The machine starts at the first instruction, with zero in every register and a copy of `memory`.
pub fn Job.new(program: [Instruction], memory: [u32]) -> Job {
  require memory.size <= max_memory_words

  Job { program: copy program, code: program.map(interpreter.decode), state: State.new(memory) }
}

// The number of the instruction that the job will run next.
pub fn Job.pc(self) -> u32 { @state.pc }

pub fn Job.registers(self) -> [u32] { @state.cells[..register_count] }
pub fn Job.memory(self) -> [u32] { @state.cells[register_count..] }

// Queues bytes for the job to read.
pub fn Job.feed(edit self, bytes: [u8]) {
  for byte in bytes { @inbox.push_back(byte) }
}

// Runs the job until there's a verdict, for at most `max_steps`. Call it again to carry on.
pub fn Job.watch(edit self, max_steps: Int) -> Verdict {
  require max_steps >= 0
  claim old @steps <= @steps <= old @steps + max_steps

  var steps_left = max_steps
  loop {
    invariant steps_left >= 0 and @steps + steps_left == old @steps + max_steps
    invariant steps_left <= max_steps

    if @state.stop(@program) is some(stop) { return :stopped(stop) }
    if steps_left == 0 { return :undecided }

    var steps = 1
    if @state.is_reading(@program) and @inbox.pop_front() is some(byte) {
      @state.step(@program, byte)
    } else {
      (steps, _) = interpreter.run(@code, edit @state, steps_left, not @inbox.is_empty())
    }

    @steps += steps
    steps_left -= steps
  }
}
