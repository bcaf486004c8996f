// Tells a slow simulated job from one that will never finish, by finding an exact repeat in the
// state that controls it. README.md describes the machine, and how the search works.
//
// This file has every type and call that an importer uses. watching.stet has their private helpers,
// and terms.stet defines the words in their claims.

pub module

part terms, watching, proofs/witness

import ./assembly
import ./bits { Bits, same_low_bits }
import ./checkpoint { copying_cost }
import ./control { controls, has_period }
import ./costs { add_steps, budget_per_step, too_many_steps, work_per_step }
import ./inbox { Inbox }
import ./interpreter { Decoded }
import ./lap { Lap, SetAsideCell, differs_only_in, is_increasing, never_reads, reads_within }
import ./machine { Machine, State, Steps, forever_in_step, register_count }
import ./replay { lap_differs }
import ./search { Search }
import ./spare { work_done }
import ./twins

pub type Instruction = machine.Instruction
pub type Register = machine.Register
pub type Operand = machine.Operand
pub type Operation = machine.Operation
pub type Comparison = machine.Comparison
pub type Stop = machine.Stop
pub type AssemblyError = assembly.AssemblyError
pub type AssemblyProblem = assembly.Problem

pub const max_memory_words = machine.max_memory_words
pub const no_input: u32 = machine.no_input

// Reads a program from text, which README.md describes.
pub fn assemble(source: Str) -> List<Instruction> fails AssemblyError { assembly.assemble(source) }

pub type Place = register(Register) | address(u32)
pub type KeptBits = u8 where 1 <= it <= 31

// A register or word whose low bits are the same after every period, and whose others are set
// aside.
pub data PartlySetAside { place: Place, kept_bits: KeptBits }

// A loop that the job is in.
pub data Loop {
  // The fewest steps after which the state that controls the job repeats.
  period: Int,
  // What may hold another value after each period, but never affects a branch or an address.
  // These are the counters, and whatever is worked out from them. Both lists are in order.
  registers_set_aside: List<Register>,
  addresses_set_aside: List<u32>,
  // The same for those whose low bits may control the job. The registers come first, and then the
  // addresses, each in order. It's empty if all that changes can be set aside whole.
  set_aside_in_part: List<PartlySetAside> = [],
}

// A verdict goes by the memory as it is. A later write may release a job from its loop.
pub type Verdict =
  // The job will never stop, whatever it's fed.
  | endless(Loop)
  // The job will never stop unless it's fed. Its loop reads input, which might release it.
  | waiting(Loop)
  // The steps or the work ran out first. The job may be slow, or its loop may be too long to have
  // been seen and confirmed.
  | undecided
  // The job halted or faulted.
  | stopped(Stop)

// A write was refused, since the job's memory has no such word.
pub data BadAddress { address: u32 }

pub BadAddress is Shown {
  fn text(self) -> Text { "address {@address} is outside the job's memory" }
}

// A program running on its own machine.
pub type Job {
  program: List<Instruction>,
  code: List<Decoded>,
  state: State,
  inbox: Inbox = Inbox.new(),
  search: Search,
  // Once a lap is confirmed the job is run no further, unless it's waiting and gets input, or
  // the caller changes a word that the lap uses.
  lap: Lap? = none,
  // How many instructions the job has run.
  pub readonly steps: Int = 0,
}
  claim interpreter.is_code_of(@program, @code) and @code.size == @program.size
  claim @search.follows(@program, @state)
    and @search.has_ruled_out(@program, Int(@search.is_examining()))
  claim if @lap is some(lap) {
    lap.is_true_of(@program, @state)
      and has_period(@program, @state, lap.period)
      and @search.knows_uses(@program, @state)
  }
  // No call but `feed` and `write` does anything to the machine except run it, and count the steps
  // that it takes.
  claim every pub method except [feed, write] {
    (old self).machine().runs_to(@machine(), @steps - old @steps)
  }
  // Nor does one take back a verdict of endless or waiting, or run such a job any further.
  claim every pub method except [feed, write] {
    if (old self).standing_verdict() is some(verdict) {
      @standing_verdict() == verdict and @steps == old @steps
    }
  }
  // The search begins with no credit, earns it by the job's steps, and never does unpaid work.
  claim @credit() >= 0
  claim every pub method {
    work_done() + @credit() <= (old self).credit() + work_per_step * (@steps - old @steps)
  }
  // Only `watch` runs, replays or copies the machine.
  claim every pub method except [watch] { work_done() == 0 and @steps == old @steps }

// The machine starts at the first instruction, with zero in every register and a copy of `memory`.
pub fn Job.new(program: [Instruction], memory: [u32]) -> Job {
  require program.size <= u32.max_value(), memory.size <= max_memory_words
  claim result.machine() == Machine.new(program, memory) and result.steps == 0
  claim result.credit() == 0

  state = State.new(memory)
  code = program.map(interpreter.decode)
  Job { program: copy program, code, search: Search.new(state), state }
}

// The number of the instruction that the job will run next.
pub fn Job.pc(self) -> u32 { @state.pc }

pub fn Job.registers(self) -> [u32] { @state.cells[..register_count] }
pub fn Job.memory(self) -> [u32] { @state.cells[register_count..] }

// Queues bytes for the job to read.
pub fn Job.feed(edit self, bytes: [u8]) {
  claim @machine() == (old self).machine().fed(bytes)
  claim if bytes.is_empty() or (old self).standing_verdict() is some(:endless(_)) {
    @standing_verdict() == (old self).standing_verdict()
  }

  @inbox.extend(bytes)
}

// Puts a value in a word of the job's memory. If that changes a word which the job's loop loads or
// stores, a verdict of endless or waiting no longer stands, and `watch` runs the job on.
pub fn Job.write(edit self, address: u32, value: u32) fails BadAddress {
  spec cell = register_count + address
  claim terminates
  claim never panics
  claim fails == (address >= (old self).memory().size)
  claim if fails refused { refused.address == address }
  claim if fails or (old self).memory().get(address) == value { identical(self, old self) }

  // It changes that word of the plain machine, and nothing else.
  claim if succeeds {
    @machine() == (old self).machine().with_word(address, value)
      and @memory() == (old self).memory().with_item_at(address, value)
  }

  // A verdict stands if its loop doesn't use the word.
  claim if not (old @state).ever_uses(@program, cell) {
    @standing_verdict() == (old self).standing_verdict()
  }

  before = @memory().get(address) else fail BadAddress { address }
  if value == before { return }

  if @search.checkpoint.has_used(address) { @lap = none }
  proof if @lap is some(lap) {
    lap.survives(@program, @state, cell, value)
    twins.future_survives(@program, @state, cell, value)
    control.period_carries_over(@program, @state, @state.with_cell(cell, value), lap.period)
  }

  @search.note_write(address, before, value)
  @state.cells[register_count + address] = value
}

// Runs the job until there's a verdict, for at most `max_steps`. Call it again to carry on.
// `max_steps` bounds the search's work too, so the job may take fewer steps, or none, while a long
// lap is being replayed.
pub fn Job.watch(edit self, max_steps: Int) -> Verdict {
  require max_steps >= 0
  claim terminates
  claim never panics except [too_many_steps, lap_differs]
  claim lap_differs never called
  claim old @steps <= @steps <= old @steps + max_steps
  claim match result {
    :endless(found) => @never_stops() and @never_reads() and @is_in(found)
    :waiting(found) => @is_in(found) and @is_starved(found.period)
    :undecided => @state.stop(@program) is none
    :stopped(stop) => @state.stop(@program) == stop
  }

  // Nothing that's set aside controls the job, and the period is the shortest for all that does.
  claim if result is :endless(found) | :waiting(found) {
    @sets_aside_no_control(found) and has_period(@program, @state, found.period)
  }

  // A job that would finish, with the input that it has, is never said to be in a loop.
  claim if (old self).machine().finishes() { result is :undecided | :stopped(_) }

  // A verdict of endless or waiting stands, and it's the one that later calls return.
  claim @standing_verdict() == if result is :endless(_) | :waiting(_) { some(result) } else { none }

  // However long the job has run, a call only goes over its budget to copy the registers and the
  // stored words twice. Each of its steps may add one to those words.
  spec one_copy = copying_cost((old @search).checkpoint.dirty)
  claim @work_since(old self) <= budget_per_step * max_steps + 2 * (one_copy + @steps - old @steps)

  // An undecided call only takes fewer steps than it may if it has used up its budget.
  claim if result is :undecided {
    @steps == old @steps + max_steps or @work_since(old self) >= budget_per_step * max_steps
  }

  // That can only be on work that earlier calls left, so it doesn't happen to a new job.
  claim if result is :undecided and @steps < old @steps + max_steps {
    @credit() < (old self).credit()
  }

  @spend_budget(max_steps)

  // A job that's in a lap hasn't stopped.
  prove @lap is none or @state.after(@program, Steps { count: 0 }.count).stop(@program) is none
  if @state.stop(@program) is some(stop) { return :stopped(stop) }
  lap = @lap else return :undecided
  proof lap_gives_verdict(self, lap)
  proof never_finishes((old self).machine(), @machine(), @steps - old @steps, lap)
  found = describe(lap)
  proof lap_gives_loop(self, lap, found)
  if lap.reads_input { :waiting(found) } else { :endless(found) }
}

// The longer a job has run, the longer the loops that are looked for, and a short one that starts
// late may take as long again to be seen. This makes the search begin again with the shortest.
pub fn Job.restart_search(edit self) { @search.restart() }
