// Brent's cycle method. The machine is compared with one checkpoint, which moves up to it at the
// end of each window of steps. The windows double, so in the end one begins inside the loop and is
// longer than its period.
//
// The search doesn't have to know in advance which cells are counters. A new checkpoint watches no
// cell, so it matches as soon as its instruction comes round again. Each match that's refuted names
// some low bits of a cell that do steer the job, and those are watched from then on. If that
// gets costly, a survey looks for many such cells at once (survey.stet).
//
// The caller may change a word at any time. If the job hasn't used it since the checkpoint, it
// might as well have held the new value all along, and all that the search has learned still holds.
// Otherwise those steps can't be part of a lap, and the checkpoint moves up (windows.stet).

part proofs/search

import ./bits { Bits }
import ./checkpoint { Checkpoint, copying_cost }
import ./confirm { Confirmer, Finding }
import ./control { has_period, repeats_after }
import ./costs {
  allowance_price, copies_per_move, max_allowance, max_overdraft, overdraft_price, registers_price,
  too_many_steps, word_price,
}
import ./interpreter
import ./lap { Lap }
import ./machine { Instruction, State, register_count }
import ./replay { lap_differs }
import ./spare { Spare, is_blank, work_done }
import ./survey { Survey, is_surveying }
import ./twins { controls_twins }
import ./windows { Cause, Windows }

// A survey is due once the replays since the last one have cost more than this many laps.
const laps_before_survey = 2

// It gets this many times the work of those replays, so each survey reaches further than the last.
const survey_growth = 2

// The job only takes steps while the search is running. A match makes it replay the lap, and a
// refutation may then lead to a survey.
type Phase = running | replaying(Confirmer) | surveying(Survey)

pub type Search {
  pub checkpoint: Checkpoint,
  spare: Spare,
  phase: Phase = :running,
  windows: Windows = Windows.new(),
  // The steps since the checkpoint, and why it will next move.
  elapsed: Int = 0,
  cause: Cause = :end_of_stretch,
  // What `elapsed` was at the last match that had any allowance.
  matched_at: Int = 0,
  // The work that's left for this window's matches, whichever of its checkpoints they're with.
  allowance: Int = 0,
  // The work of the replays since the checkpoint, or since its last survey.
  replayed: Int = 0,
}

pub fn Search.new(state: State) -> Search {
  Search { checkpoint: Checkpoint.new(state), spare: Spare.new(state) }
}

// Goes back to the shortest window. That one has no checkpoint, and its step pays for the first.
pub fn Search.restart(edit self) {
  @drop_checkpoint()
  @windows = Windows.new()
  @allowance = 0
  @begin_stretch()
}

fn Search.begin_stretch(edit self) {
  @elapsed = 0
  @cause = :end_of_stretch
  @matched_at = 0
  @replayed = 0
}

fn Search.drop_checkpoint(edit self) {
  if @is_examining() { @stop_examining() }
  @checkpoint.lift()
}

fn Search.stop_examining(edit self) {
  @spare.clear_marks(@checkpoint.dirty)
  @phase = :running
}

// Returns how many steps the job may take before it has to call this again.
pub fn Search.prepare(edit self, state: State) -> Int {
  require Int(@cause != :end_of_stretch) <= @elapsed <= @windows.stretch,
    state.cells.size == @checkpoint.saved.cells.size == @spare.state.cells.size
  claim never panics except [too_many_steps]
  claim work_done() == (old self).preparing_cost()
  claim result >= 1

  if @is_checkpoint_due() {
    // The spare machine has to catch up before the dirty cells are forgotten.
    @spare.go_to(state, @checkpoint.dirty)
    @checkpoint.place(state)

    // A window's allowance is paid for by the steps of the one before.
    if @windows.advance(@elapsed, @cause) is some(steps) { @allowance = allowance_price * steps }
    @begin_stretch()
  }

  @windows.stretch - @elapsed
}

fn Search.is_checkpoint_due(self) -> Bool {
  @cause != :end_of_stretch or @elapsed >= @windows.stretch
}

// The work that `prepare` would do.
pub fn Search.preparing_cost(self) -> Int {
  if @is_checkpoint_due() { copies_per_move * copying_cost(@checkpoint.dirty) } else { 0 }
}

pub fn Search.note_steps(edit self, steps: Int) { @elapsed += steps }

// A stretch in which a byte was used up can't repeat, so the checkpoint is no more use. Once the
// last byte has gone, the job is likely to start waiting, and short windows notice that soonest.
pub fn Search.note_input(edit self, was_last: Bool) {
  if was_last { @restart() } else { @checkpoint.lift() }
}

// The caller has changed a word of the job's memory.
pub fn Search.note_write(edit self, address: u32, before: u32, after: u32) {
  require register_count + address < @checkpoint.saved.cells.size
  require @checkpoint.saved.cells.size == @spare.state.cells.size
  spec cell = register_count + address
  claim every program: List<Instruction>, state: State {
    if (old self).follows(program, state)
        and (old self).has_ruled_out(program, Int((old self).is_examining()))
        and state.cells.get(cell) == before {
      @follows(program, state.with_cell(cell, after))
        and @has_ruled_out(program, Int(@is_examining()))
    }
  } by {
    if @checkpoint.is_placed() { @follows_write(old self, program, state, cell, after) }
  }

  claim every other: Int {
    @checkpoint.counts_as_used(other) == (old @checkpoint).counts_as_used(other)
  }

  claim @credit() <= (old self).credit()

  if @checkpoint.has_used(address) {
    @drop_checkpoint()

    // A restarted search has no steps yet to pay for a checkpoint.
    if @elapsed > 0 {
      @cause = if @matched_at == @elapsed { :write_at_match } else { :write }
    }
  }

  @checkpoint.note_write(address, before, after)
  @spare.note_write(register_count + address, after)
}

// The job mustn't take another step until `examine` has finished with the match.
pub fn Search.note_match(edit self, state: State) {
  claim @is_examining()
  claim every program: List<Instruction> {
    if (old self).follows(program, state)
        and not (old self).is_examining()
        and @elapsed >= 1
        and state.pc == @checkpoint.pc {
      @follows(program, state)
    }
  }

  if @allowance > 0 { @matched_at = @elapsed }
  @phase = :replaying(Confirmer.begin(edit @spare, @checkpoint.saved, state, @checkpoint.dirty))
}

pub fn Search.is_examining(self) -> Bool { @phase is not :running }

// Looks further into a match, by up to `limit` steps of its replay or its survey. Returns the work
// that it did, and the lap if it has found that it really does repeat.
pub fn Search.examine(edit self, program: [Instruction], state: State, limit: Int) -> (Int, Lap?) {
  require @is_examining(), limit >= 1
  spec is_ready = (old self).follows(program, state) and (old self).has_ruled_out(program, 1)
  claim if is_ready and result.1 is some(lap) {
    lap.is_true_of(program, state)
      and has_period(program, state, lap.period)
      and @knows_uses(program, state)
  }

  claim if is_ready { lap_differs never called }
  claim if is_ready {
    @follows(program, state) and @has_ruled_out(program, Int(@is_examining()))
  }

  claim if is_ready { result.0 + @credit() <= (old self).credit() }
  claim work_done() == result.0
  claim 0 <= result.0 <= limit + 2 * copying_cost((old @checkpoint).dirty)
  claim if is_ready { result.0 >= 1 or not @is_examining() }

  if @phase is :surveying(_) { return (@survey_more(program, state, limit), none) }

  (work, finding) = @replay_more(program, state, limit)
  match finding {
    none => (work, none)
    some(:repeats(lap)) => {
      proof if is_ready { (old self).first_repeat_is_period(program, state) }

      // A waiting job runs on when it's fed, and a later match would be a multiple of the period.
      @drop_checkpoint()
      (work, lap)
    }
    some(:steered_by(cell, bits)) => {
      @checkpoint.watch(cell, bits, state)

      // Those bits do control the job.
      prove if is_ready {
        @leads_to(program, state) and not @checkpoint.is_back_at(state)
      }

      if @is_survey_due(cell) { return (work + @begin_survey(state, bits), none) }
      @stop_examining()
      (work, none)
    }
    some(:out_of_allowance) => {
      // Skipping only this match could make a later one report a multiple of the period.
      @drop_checkpoint()
      (work, none)
    }
  }
}

// Replays up to `limit` steps, and returns the work that it did and any finding.
fn Search.replay_more(
  edit self,
  program: [Instruction],
  state: State,
  limit: Int,
) -> (Int, Finding?) {
  require @phase is :replaying(_)
  claim if (old self).follows(program, state) { @leads_to(program, state) }

  :replaying(confirmer) = edit @phase else never
  allowed = @allowance
  finding = confirmer.resume(
    edit @spare,
    program,
    @checkpoint.saved,
    state,
    @elapsed,
    @checkpoint.dirty,
    limit,
    edit @allowance,
  )
  work = allowed - @allowance
  @replayed += work
  (work, finding)
}

// A few refutations cost less than a survey would, and only memory has room for many.
fn Search.is_survey_due(self, refuted_by: Size) -> Bool {
  refuted_by >= register_count
    and @replayed > laps_before_survey * @elapsed
    and @allowance > copying_cost(@checkpoint.dirty)
}

// Turns from a refuted match to a survey, and returns the work of beginning it.
fn Search.begin_survey(edit self, state: State, bits: Bits) -> Int {
  work = copying_cost(@checkpoint.dirty)
  @allowance -= work
  length = if @replayed <= @allowance / survey_growth {
    survey_growth * @replayed
  } else {
    @allowance
  }

  survey = Survey.begin(edit @spare, @checkpoint.saved, state, @checkpoint.dirty, bits, length)
  @phase = :surveying(survey)
  @replayed = 0
  work
}

// Takes up to `limit` of the survey's steps, and returns how many.
fn Search.survey_more(edit self, program: [Instruction], state: State, limit: Int) -> Int {
  require @phase is :surveying(_)

  :surveying(survey) = edit @phase else never
  steps = survey.resume(edit @spare, program, edit @checkpoint, state, proof_only(@elapsed), limit)
  @allowance -= steps
  if survey.is_over() { @stop_examining() }
  steps
}

// The claims are written in terms of these definitions, which are never compiled.

// It's in step with a job in this state, and so is any replay or survey.
pub spec fn Search.follows(self, program: [Instruction], state: State) -> Bool {
  saved = @checkpoint.saved
  @leads_to(program, state) and match @phase {
    :running => is_blank(@spare.marks)
    :replaying(confirmer) => @checkpoint.is_placed()
      and confirmer.is_confirming(@spare, program, saved, @elapsed, @checkpoint.dirty)
      and confirmer.is_paid_from(@allowance, @checkpoint.dirty)
    :surveying(survey) => @checkpoint.is_placed()
      and is_surveying(@spare, survey.threshold, survey.steps, program, saved, @elapsed)
      and survey.length - survey.steps <= @allowance
      and not @checkpoint.is_back_at(state)
  }
}

// The machine has run from the checkpoint to this state, and each watched bit controls it there.
spec fn Search.leads_to(self, program: [Instruction], state: State) -> Bool {
  saved = @checkpoint.saved
  Int(@cause != :end_of_stretch) <= @elapsed <= @windows.stretch
    and 0 <= @replayed <= max_allowance + max_overdraft
    and @replayed + @allowance <= max_allowance
    and @spare.is_confined_to(saved, @checkpoint.dirty)
    and @checkpoint.tracks(state.memory())
    and if @checkpoint.is_placed() {
      @checkpoint.pc == saved.pc
        and state == saved.after(program, @elapsed)
        and saved.keeps_running(program, @elapsed)
        and saved.stores_within(program, @elapsed, @checkpoint.dirty.flags)
        and @checkpoint.words_stored() <= @elapsed
        and (every cell: Int {
          @checkpoint.counts_as_used(cell) == saved.uses_within(program, @elapsed, cell)
        })
        and every cell in 0..saved.cells.size, bits: Bits {
          if @checkpoint.is_watching(cell, bits) {
            controls_twins(program, saved, @elapsed, cell, bits)
          }
        }
    }
}

// The words that it has noted are just those that the machine will go on using, with no input.
pub spec fn Search.knows_uses(self, program: [Instruction], state: State) -> Bool {
  every cell: Int {
    @checkpoint.counts_as_used(cell) == state.ever_uses(program, cell)
  }
}

// Not even the watched bits have repeated since the checkpoint, unless in the last few steps.
pub spec fn Search.has_ruled_out(self, program: [Instruction], all_but: Int) -> Bool {
  if @checkpoint.is_placed() {
    every steps in 1..=@elapsed - all_but {
      not @checkpoint.is_back_at(@checkpoint.saved.after(program, steps))
    }
  }
}

// The work that the job's steps have paid for, and that hasn't been done yet.
pub spec fn Search.credit(self) -> Int {
  words = @checkpoint.words_stored()
  overdraft_left = max(overdraft_price * (@elapsed + words) + min(@allowance, 0), 0)
  allowance_price * (@windows.passed + @elapsed)
    + registers_price * @elapsed
    + word_price * words
    + max(@allowance, 0)
    + if @checkpoint.is_placed() { overdraft_left } else { 0 }
}
