// What a call of `Job.watch` does.
//
// `spend_budget` is its loop. Each pass either runs the job or examines a match, and `watch` then
// makes a verdict of what they left. The claims on `Job` about every call don't cover private
// functions, so `run` claims what one pass does, and `spend_budget` what the passes add up to.

part of witness

// Works until the job is decided, or the call's steps or its budget run out.
fn Job.spend_budget(edit self, max_steps: Int) {
  require max_steps >= 0
  spec one_copy = copying_cost((old @search).checkpoint.dirty)
  claim terminates
  claim never panics except [too_many_steps, lap_differs]
  claim lap_differs never called
  claim (old self).machine().runs_to(@machine(), @steps - old @steps)
  claim old @steps <= @steps <= old @steps + max_steps
  claim work_done() + @credit() <= (old self).credit() + work_per_step * (@steps - old @steps)
  claim @work_since(old self) <= budget_per_step * max_steps + 2 * (one_copy + @steps - old @steps)
  claim if (old self).is_decided() { identical(self, old self) }
  claim if not @is_decided() {
    @lap is none and (@steps == old @steps + max_steps or @credit() < (old self).credit())
  }

  claim if not @is_decided() {
    @steps == old @steps + max_steps or @work_since(old self) >= budget_per_step * max_steps
  }

  // A budget that's too large to count can't be used up.
  budget = max_steps.checked_mul(budget_per_step)
  var steps_left = max_steps, spent = 0
  while not @is_decided() {
    // The passes so far add up to one run of the plain machine.
    invariant (old self).machine().runs_to(@machine(), @steps - old @steps)
    invariant @steps == old @steps + max_steps - steps_left and 0 <= steps_left <= max_steps
    invariant work_done() + @credit() <= (old self).credit() + work_per_step * (@steps - old @steps)
    invariant spent == @work_since(old self)
    invariant 0 <= spent <= budget_per_step * max_steps + 2 * (one_copy + @steps - old @steps)
    invariant spent + @credit() <= (old self).credit() + budget_per_step * (@steps - old @steps)
    invariant @search.checkpoint.words_stored() < one_copy + @steps - old @steps
    invariant if (old self).is_decided() { identical(self, old self) }
    decreases (max(budget_per_step * max_steps - spent, 0), Int(@search.is_examining()))

    @lap = none

    budget_left = if budget is some(most) { most - spent } else { max_steps }
    if budget_left <= 0 { return }

    // A match on the job's last step is still examined, for as long as the budget lasts.
    if @search.is_examining() {
      spent = add_steps(spent, @examine(min(max_steps, budget_left)))
      continue
    }

    if steps_left == 0 { return }
    spec before = @machine()
    (steps, work) = @run(min(steps_left, budget_left))
    proof machine.runs_join((old self).machine(), before, @machine(), max_steps - steps_left, steps)
    steps_left -= steps
    spent = add_steps(spent, work)

    // The next pass would return too, but that's a good part of a short call's time.
    if steps_left == 0 and not @search.is_examining() { return }
  }
}

// A lap that reads is no verdict while there's input, which might release it.
fn Job.is_decided(self) -> Bool {
  @state.stop(@program) is not none
    or (@lap is some(lap) and (not lap.reads_input or @inbox.is_empty()))
}

// Takes up to `limit` steps of a replay or a survey, and returns the work that it did.
fn Job.examine(edit self, limit: Int) -> Int {
  require limit >= 1, @search.is_examining()
  claim never panics except [lap_differs]
  claim result >= 1 or (result == 0 and not @search.is_examining())

  (work, lap) = @search.examine(@program, @state, limit)
  @lap = lap
  work
}

// Runs the job for up to `limit` steps, and returns how many it took, and all the work that it did.
inline fn Job.run(edit self, limit: Int) -> (Int, Int) {
  require limit >= 1, @lap is none, @state.stop(@program) is none, not @search.is_examining()
  claim never panics except [too_many_steps]
  claim 1 <= result.0 <= min(limit, result.1) and @steps == old @steps + result.0
  claim (old self).machine().runs_to(@machine(), result.0)
  claim @state.cells.size == (old @state).cells.size
  claim result.1 == @work_since(old self) == (old @search).preparing_cost() + result.0
  claim result.1 + @credit() <= (old self).credit() + budget_per_step * result.0
  claim work_done() + @credit() <= (old self).credit() + work_per_step * result.0
  claim @search.checkpoint.words_stored() <= (old @search).checkpoint.words_stored() + result.0

  copying = @search.preparing_cost()
  most = min(limit, @search.prepare(@state))
  if @state.is_reading(@program) and @inbox.pop() is some(byte) {
    @state.step(@program, byte)
    @steps = add_steps(@steps, 1)
    @search.note_steps(1)
    @search.note_input(@inbox.is_empty())
    return (1, copying + 1)
  }

  spec prepared = @search
  has_input = not @inbox.is_empty()
  (steps, pause) = interpreter.run(
    @code,
    edit @state,
    edit @search.checkpoint,
    most,
    has_input,
    proof_only(@program),
  )
  proof common_steps_are_plain((old self).machine(), steps)
  @steps = add_steps(@steps, steps)
  @search.note_steps(steps)
  proof @search.follows_run(
    prepared,
    @program,
    old @state,
    steps,
    if pause == :matched_checkpoint { steps - 1 } else { steps },
  )
  if pause == :matched_checkpoint { @search.note_match(@state) }
  (steps, copying + steps)
}

fn describe(lap: Lap) -> Loop {
  claim result.period == lap.period
  claim result.lists(lap)
  claim if is_increasing(lap.set_aside) { result.is_in_order() }

  var found = Loop { period: lap.period, registers_set_aside: [], addresses_set_aside: [] }
  for listed in lap.set_aside {
    match place_of(listed.cell) {
      place if listed.kept > 0 =>
        found.set_aside_in_part.push(PartlySetAside { place, kept_bits: listed.kept })
      :register(register) => found.registers_set_aside.push(register)
      :address(address) => found.addresses_set_aside.push(address)
    }
  }

  found
}

fn place_of(cell: u32) -> Place {
  if cell < register_count { :register(cell) } else { :address(cell - register_count) }
}
