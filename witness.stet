// Tells a slow simulated job from one that will never finish, by finding an exact repeat in the
// state that controls it. README.md describes the machine, and how the search works.

pub module

part proofs/witness

import ./assembly
import ./bits { Bits, same_low_bits }
import ./checkpoint { copying_cost }
import ./control { controls, has_period }
import ./costs { budget_per_step, too_many_steps, work_per_step }
import ./inbox { Inbox }
import ./interpreter { Decoded }
import ./lap { Lap, SetAsideCell, differs_only_in, is_increasing, never_reads, reads_within }
import ./machine { Machine, State, Steps, forever_in_step, register_count }
import ./replay { lap_differs }
import ./search { Search }
import ./spare { work_done }
import ./twins

pub type Instruction = machine.Instruction
pub type Register = machine.Register
pub type Operand = machine.Operand
pub type Operation = machine.Operation
pub type Comparison = machine.Comparison
pub type Stop = machine.Stop
pub type AssemblyError = assembly.AssemblyError
pub type AssemblyProblem = assembly.Problem

pub const max_memory_words = machine.max_memory_words
pub const no_input: u32 = machine.no_input

// Reads a program from text, which README.md describes.
pub fn assemble(source: Str) -> List<Instruction> fails AssemblyError { assembly.assemble(source) }

pub type Place = register(Register) | address(u32)
pub type KeptBits = u8 where 1 <= it <= 31

// A register or word whose low bits are the same after every period, and whose others are set
// aside.
pub data PartlySetAside { place: Place, kept_bits: KeptBits }

// A loop that the job is in.
pub data Loop {
  // The fewest steps after which the state that controls the job repeats.
  period: Int,
  // What may hold another value after each period, but never affects a branch or an address.
  // These are the counters, and whatever is worked out from them. Both lists are in order.
  registers_set_aside: List<Register>,
  addresses_set_aside: List<u32>,
  // The same for those whose low bits may control the job. The registers come first, and then the
  // addresses, each in order. It's empty if all that changes can be set aside whole.
  set_aside_in_part: List<PartlySetAside> = [],
}

// A verdict goes by the memory as it is. A later write may release a job from its loop.
pub type Verdict =
  // The job will never stop, whatever it's fed.
  | endless(Loop)
  // The job will never stop unless it's fed. Its loop reads input, which might release it.
  | waiting(Loop)
  // The steps or the work ran out first. The job may be slow, or its loop may be too long to have
  // been seen and confirmed.
  | undecided
  // The job halted or faulted.
  | stopped(Stop)

// A write was refused, since the job's memory has no such word.
pub data BadAddress { address: u32 }

pub BadAddress is Shown {
  fn text(self) -> Text { "address {@address} is outside the job's memory" }
}

// A program running on its own machine.
pub type Job {
  program: List<Instruction>,
  code: List<Decoded>,
  state: State,
  inbox: Inbox = Inbox.new(),
  search: Search,
  // Once a lap is confirmed the job is run no further, unless it's waiting and gets input, or
  // the caller changes a word that the lap uses.
  lap: Lap? = none,
  // How many instructions the job has run.
  pub readonly steps: Int = 0,
}
  claim interpreter.is_code_of(@program, @code) and @code.size == @program.size
  claim @search.follows(@program, @state)
    and @search.has_ruled_out(@program, Int(@search.is_examining()))
  claim if @lap is some(lap) {
    lap.is_true_of(@program, @state)
      and has_period(@program, @state, lap.period)
      and @search.knows_uses(@program, @state)
  }
  // No call but `feed` and `write` does anything to the machine except run it, and count the steps
  // that it takes.
  claim every pub method except [feed, write] {
    (old self).machine().runs_to(@machine(), @steps - old @steps)
  }
  // Nor does one take back a verdict of endless or waiting, or run such a job any further.
  claim every pub method except [feed, write] {
    if (old self).standing_verdict() is some(verdict) {
      @standing_verdict() == verdict and @steps == old @steps
    }
  }
  // The search begins with no credit, earns it by the job's steps, and never does unpaid work.
  claim @search.credit() >= 0
  claim every pub method {
    work_done() + @search.credit() <= (old @search).credit() + work_per_step * (@steps - old @steps)
  }
  // Only `watch` runs, replays or copies the machine.
  claim every pub method except [watch] { work_done() == 0 and @steps == old @steps }

// The machine starts at the first instruction, with zero in every register and a copy of `memory`.
pub fn Job.new(program: [Instruction], memory: [u32]) -> Job {
  require program.size <= u32.max_value(), memory.size <= max_memory_words
  claim result.machine() == Machine.new(program, memory) and result.steps == 0
  claim result.search.credit() == 0

  state = State.new(memory)
  code = program.map(interpreter.decode)
  Job { program: copy program, code, search: Search.new(state), state }
}

// The number of the instruction that the job will run next.
pub fn Job.pc(self) -> u32 { @state.pc }

pub fn Job.registers(self) -> [u32] { @state.cells[..register_count] }
pub fn Job.memory(self) -> [u32] { @state.cells[register_count..] }

// Queues bytes for the job to read.
pub fn Job.feed(edit self, bytes: [u8]) {
  claim @machine() == (old self).machine().fed(bytes)
  claim if bytes.is_empty() or (old self).standing_verdict() is some(:endless(_)) {
    @standing_verdict() == (old self).standing_verdict()
  }

  @inbox.extend(bytes)
}

// Puts a value in a word of the job's memory. If that changes a word which the job's loop loads or
// stores, a verdict of endless or waiting no longer stands, and `watch` runs the job on.
pub fn Job.write(edit self, address: u32, value: u32) fails BadAddress {
  spec cell = register_count + address
  claim terminates
  claim never panics
  claim fails == (address >= (old self).memory().size)
  claim if fails refused { refused.address == address }
  claim if fails or (old self).memory().get(address) == value { identical(self, old self) }

  // It changes that word of the plain machine, and nothing else.
  claim if succeeds {
    @machine() == (old self).machine().with_word(address, value)
      and @memory() == (old self).memory().with_item_at(address, value)
  }

  // A verdict stands if its loop doesn't use the word.
  claim if not (old @state).ever_uses(@program, cell) {
    @standing_verdict() == (old self).standing_verdict()
  }

  before = @memory().get(address) else fail BadAddress { address }
  if value == before { return }

  if @search.checkpoint.has_used(address) { @lap = none }
  proof if @lap is some(lap) {
    lap.survives(@program, @state, cell, value)
    twins.future_survives(@program, @state, cell, value)
    control.period_carries_over(@program, @state, @state.with_cell(cell, value), lap.period)
  }

  @search.note_write(address, before, value)
  @state.cells[register_count + address] = value
}

// Runs the job until there's a verdict, for at most `max_steps`. Call it again to carry on.
// `max_steps` bounds the search's work too, so the job may take fewer steps, or none, while a long
// lap is being replayed.
pub fn Job.watch(edit self, max_steps: Int) -> Verdict {
  require max_steps >= 0
  claim terminates
  claim never panics except [too_many_steps, lap_differs]
  claim lap_differs never called
  claim old @steps <= @steps <= old @steps + max_steps
  claim match result {
    :endless(found) => @never_stops() and @never_reads() and @is_in(found)
    :waiting(found) => @is_in(found) and @is_starved(found.period)
    :undecided => @state.stop(@program) is none
    :stopped(stop) => @state.stop(@program) == stop
  }

  // Nothing that's set aside controls the job, and the period is the shortest for all that does.
  claim if result is :endless(found) | :waiting(found) {
    @sets_aside_no_control(found) and has_period(@program, @state, found.period)
  }

  // A job that would finish, with the input that it has, is never said to be in a loop.
  claim if (old self).machine().finishes() { result is :undecided | :stopped(_) }

  // A verdict of endless or waiting stands, and it's the one that later calls return.
  claim @standing_verdict() == if result is :endless(_) | :waiting(_) { some(result) } else { none }

  // However long the job has run, a call only goes over its budget to copy the registers and the
  // stored words twice. Each of its steps may add one to those words.
  spec one_copy = copying_cost((old @search).checkpoint.dirty)
  claim @work_since(old self) <= budget_per_step * max_steps + 2 * (one_copy + @steps - old @steps)

  // An undecided call only takes fewer steps than it may if it has used up its budget.
  claim if result is :undecided {
    @steps == old @steps + max_steps or @work_since(old self) >= budget_per_step * max_steps
  }

  // That can only be on work that earlier calls left, so it doesn't happen to a new job.
  claim if result is :undecided and @steps < old @steps + max_steps {
    @credit() < (old self).credit()
  }

  @spend_budget(max_steps)

  // A job that's in a lap hasn't stopped.
  prove @lap is none or @state.after(@program, Steps { count: 0 }.count).stop(@program) is none
  if @state.stop(@program) is some(stop) { return :stopped(stop) }
  lap = @lap else return :undecided
  proof lap_gives_verdict(self, lap)
  proof never_finishes((old self).machine(), @machine(), @steps - old @steps, lap)
  found = describe(lap)
  proof lap_gives_loop(self, lap, found)
  if lap.reads_input { :waiting(found) } else { :endless(found) }
}

// A lap that reads is no verdict while there's input, which might release it.
fn Job.is_decided(self) -> Bool {
  @state.stop(@program) is not none
    or (@lap is some(lap) and (not lap.reads_input or @inbox.is_empty()))
}

// Works until the job is decided, or the call's steps or its budget run out.
fn Job.spend_budget(edit self, max_steps: Int) {
  require max_steps >= 0
  spec one_copy = copying_cost((old @search).checkpoint.dirty)
  claim terminates
  claim never panics except [too_many_steps, lap_differs]
  claim lap_differs never called
  claim (old self).machine().runs_to(@machine(), @steps - old @steps)
  claim old @steps <= @steps <= old @steps + max_steps
  claim work_done() + @credit() <= (old self).credit() + work_per_step * (@steps - old @steps)
  claim @work_since(old self) <= budget_per_step * max_steps + 2 * (one_copy + @steps - old @steps)
  claim if (old self).is_decided() { identical(self, old self) }
  claim if not @is_decided() {
    @lap is none and (@steps == old @steps + max_steps or @credit() < (old self).credit())
  }

  claim if not @is_decided() {
    @steps == old @steps + max_steps or @work_since(old self) >= budget_per_step * max_steps
  }

  // A budget that's too large to count can't be used up.
  budget = max_steps.checked_mul(budget_per_step)
  var steps_left = max_steps, spent = 0
  while not @is_decided() {
    // The passes so far add up to one run of the plain machine.
    invariant (old self).machine().runs_to(@machine(), @steps - old @steps)
    invariant @steps == old @steps + max_steps - steps_left and 0 <= steps_left <= max_steps
    invariant work_done() + @credit() <= (old self).credit() + work_per_step * (@steps - old @steps)
    invariant spent == @work_since(old self)
    invariant 0 <= spent <= budget_per_step * max_steps + 2 * (one_copy + @steps - old @steps)
    invariant spent + @credit() <= (old self).credit() + budget_per_step * (@steps - old @steps)
    invariant @search.checkpoint.words_stored() < one_copy + @steps - old @steps
    invariant if (old self).is_decided() { identical(self, old self) }
    decreases (max(budget_per_step * max_steps - spent, 0), Int(@search.is_examining()))

    @lap = none

    // A match on the job's last step is still examined, for as long as the budget lasts.
    var limit = if @search.is_examining() { max_steps } else { steps_left }
    if budget is some(most) { limit = min(limit, most - spent) }
    if limit <= 0 { return }
    spec before = @machine()
    (steps, work) = @advance(limit)
    proof machine.runs_join((old self).machine(), before, @machine(), max_steps - steps_left, steps)
    steps_left -= steps
    spent = spent.checked_add(work) else too_many_steps()
  }
}

// Takes or replays up to `limit` steps. Returns how many the job took, and all the work it did.
inline fn Job.advance(edit self, limit: Int) -> (Int, Int) {
  require limit >= 1, @lap is none, @state.stop(@program) is none
  claim never panics except [too_many_steps, lap_differs]
  claim 0 <= result.0 <= min(limit, result.1)
  claim if (old @search).is_examining() { result.0 == 0 }
  claim (old self).machine().runs_to(@machine(), result.0)
  claim @steps == old @steps + result.0 and @state.cells.size == (old @state).cells.size
  claim result.1 + @credit() <= (old self).credit() + budget_per_step * result.0
  claim work_done() + @credit() <= (old self).credit() + work_per_step * result.0
  claim result.1 == @work_since(old self)
  claim result.1 <= limit + 2 * copying_cost((old @search).checkpoint.dirty)
  claim @search.checkpoint.words_stored() <= (old @search).checkpoint.words_stored() + result.0
  claim result.1 >= 1 or ((old @search).is_examining() and not @search.is_examining())

  if @search.is_examining() { return (0, @examine(limit)) }

  copying = @search.preparing_cost()
  steps = @run(limit)
  @steps = @steps.checked_add(steps) else too_many_steps()
  (steps, copying + steps)
}

// Replays up to `limit` steps of the lap that's suspected, and returns the work that it did.
fn Job.examine(edit self, limit: Int) -> Int {
  require limit >= 1, @search.is_examining()
  claim never panics except [lap_differs]

  (work, lap) = @search.examine(@program, @state, limit)
  @lap = lap
  work
}

// Runs the job until something needs attention, and returns how many steps it took.
inline fn Job.run(edit self, max_steps: Int) -> Int {
  require max_steps >= 1, @lap is none, @state.stop(@program) is none, not @search.is_examining()
  claim never panics except [too_many_steps]
  claim 1 <= result <= max_steps
  claim (old self).machine().runs_to(@machine(), result)
  claim @steps == old @steps and @state.cells.size == (old @state).cells.size
  claim (old @search).preparing_cost() + @credit() <= (old self).credit() + work_per_step * result
  claim work_done() + @credit() <= (old self).credit() + work_per_step * result
  claim @work_since(old self) == (old @search).preparing_cost()
  claim @search.checkpoint.words_stored() <= (old @search).checkpoint.words_stored() + result

  limit = min(max_steps, @search.prepare(@state))
  if @state.is_reading(@program) and @inbox.pop() is some(byte) {
    @state.step(@program, byte)
    @search.note_steps(1)
    @search.note_input(@inbox.is_empty())
    return 1
  }

  spec prepared = @search
  has_input = not @inbox.is_empty()
  (steps, pause) = interpreter.run(
    @code,
    edit @state,
    edit @search.checkpoint,
    limit,
    has_input,
    proof_only(@program),
  )
  proof common_steps_are_plain((old self).machine(), steps)
  @search.note_steps(steps)
  proof @search.follows_run(
    prepared,
    @program,
    old @state,
    steps,
    if pause == :matched_checkpoint { steps - 1 } else { steps },
  )
  if pause == :matched_checkpoint { @search.note_match(@state) }
  steps
}

// The longer a job has run, the longer the loops that are looked for, and a short one that starts
// late may take as long again to be seen. This makes the search begin again with the shortest.
pub fn Job.restart_search(edit self) { @search.restart() }

fn describe(lap: Lap) -> Loop {
  claim result.period == lap.period
  claim result.lists(lap)
  claim if is_increasing(lap.set_aside) { result.is_in_order() }

  var found = Loop { period: lap.period, registers_set_aside: [], addresses_set_aside: [] }
  for listed in lap.set_aside {
    match place_of(listed.cell) {
      place if listed.kept > 0 =>
        found.set_aside_in_part.push(PartlySetAside { place, kept_bits: listed.kept })
      :register(register) => found.registers_set_aside.push(register)
      :address(address) => found.addresses_set_aside.push(address)
    }
  }

  found
}

fn place_of(cell: u32) -> Place {
  if cell < register_count { :register(cell) } else { :address(cell - register_count) }
}

// The claims above are written in terms of these definitions, which are never compiled.

internal spec fn Job.machine(self) -> Machine {
  Machine { program: @program, state: @state, inbox: @inbox.items() }
}

internal spec fn Job.credit(self) -> Int { @search.credit() }

// The steps that a call has taken or replayed, and the copying that it has done. A step that uses
// up a byte is a plain one, so `confirm.work` has it already.
spec fn Job.work_since(self, before: Job) -> Int {
  work_done() + (@steps - before.steps) - (before.inbox.items().size - @inbox.items().size)
}

// The verdict of endless or waiting that has been given, unless input may since have released it.
spec fn Job.standing_verdict(self) -> Verdict? {
  lap = try @lap
  if not lap.reads_input { return :endless(describe(lap)) }
  if @inbox.is_empty() { :waiting(describe(lap)) } else { none }
}

// It never halts or faults, whatever it's offered at each step.
pub spec fn Job.never_stops(self) -> Bool {
  every inputs: List<u32> { @state.after_inputs(@program, inputs).stop(@program) is none }
}

// It never comes to a `read`, not even one whose byte it would ignore.
pub spec fn Job.never_reads(self) -> Bool {
  every inputs: List<u32> {
    not @state.after_inputs(@program, inputs).is_reading(@program)
  }
}

// With no more input it never stops, and it uses the same instructions and addresses in each
// period. It would use the same ones if the bits that are set aside held anything else. All the
// other bits have the same values after every period.
pub spec fn Job.is_in(self, found: Loop) -> Bool {
  found.period >= 1
    and forever_in_step(@program, @state, @state.after(@program, found.period))
    and (every other: State {
      if found.covers_differences(@state, other) { forever_in_step(@program, @state, other) }
    })
    and (every laps: Steps {
      found.covers_differences(@state, @state.after(@program, laps.count * found.period))
    })
    and found.is_in_order()
}

// No bit that's set aside is ever any part of a branch or an address.
spec fn Job.sets_aside_no_control(self, found: Loop) -> Bool {
  every cell in 0..@state.cells.size {
    every kept: Bits {
      if found.sets_aside(cell, kept) { not controls(@program, @state, cell, kept + 1) }
    }
  }
}

// It has no input left, and will ask for some within that many steps.
pub spec fn Job.is_starved(self, steps: Int) -> Bool {
  @inbox.is_empty() and reads_within(@program, @state, steps)
}

// The lists go up, and nothing is in two of them.
spec fn Loop.is_in_order(self) -> Bool {
  (every j in 0..@registers_set_aside.size {
    every i in 0..j { @registers_set_aside[i] < @registers_set_aside[j] }
  })
    and (every j in 0..@addresses_set_aside.size {
      every i in 0..j { @addresses_set_aside[i] < @addresses_set_aside[j] }
    })
    and (every j in 0..@set_aside_in_part.size {
      every i in 0..j {
        @set_aside_in_part[i].place.cell() < @set_aside_in_part[j].place.cell()
      }
    })
    and every partly in @set_aside_in_part { not @sets_aside_whole(partly.place.cell()) }
}

spec fn Loop.covers_differences(self, a: State, b: State) -> Bool {
  a.pc == b.pc and a.cells.size == b.cells.size and every cell in 0..a.cells.size {
    a.cells[cell] == b.cells[cell] or any kept: Bits {
      @sets_aside(cell, kept) and same_low_bits(a.cells[cell], b.cells[cell], kept)
    }
  }
}

// Its three lists have just what the lap sets aside.
spec fn Loop.lists(self, lap: Lap) -> Bool {
  every cell in 0..register_count + max_memory_words, kept: Bits {
    @sets_aside(cell, kept)
      == any listed in lap.set_aside { listed.cell == cell and listed.kept == kept }
  }
}

// It sets the cell aside, apart from that many low bits.
spec fn Loop.sets_aside(self, cell: Int, kept: Bits) -> Bool {
  (kept == 0 and @sets_aside_whole(cell))
    or any partly in @set_aside_in_part { partly.place.cell() == cell and partly.kept_bits == kept }
}

spec fn Loop.sets_aside_whole(self, cell: Int) -> Bool {
  (any register in @registers_set_aside { cell == register })
    or any address in @addresses_set_aside { cell == register_count + address }
}

spec fn Place.cell(self) -> Int {
  match self {
    :register(register) => register
    :address(address) => register_count + address
  }
}
