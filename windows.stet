// Decides when the search's checkpoint moves up to the job.
//
// A checkpoint stands for a window of steps, and the windows double. But it has to move sooner if
// the caller changes a word that the job has used. Then several checkpoints share one window, which
// ends once they've stood for that many steps in all.

import ./costs { max_period, too_many_steps, window_growth }

type Length = Int where 1 <= it <= max_period

// Why the checkpoint moves.
pub type Cause =
  | end_of_stretch
  | write
  // The write came at the step of a match, so it may have taken back a verdict. Whether the replay
  // had got that far depends on the sizes of the calls, and so mustn't make any difference.
  | write_at_match

pub type Windows {
  length: Length = 1,
  // The window's steps before the checkpoint, and those from there until it's due to move.
  pub readonly passed: Int = 0,
  pub readonly stretch: Length = 1,
  // The steps from the last write to the checkpoint, and those between the last two writes.
  since_write: Int = 0,
  last_gap: Int = max_period,
  // These counts wrap. They only vary what's done, so that no rhythm of writes always defeats it.
  writes: u8 = 0,
  writes_at_matches: u8 = 0,
}
  claim 0 <= @passed < @length and @since_write >= 0 and @last_gap >= 1

pub fn Windows.new() -> Windows { Windows {} }

// The checkpoint has moved up by that many steps. If that ends the window, returns all its steps.
pub fn Windows.advance(edit self, steps: Int, cause: Cause) -> Int? {
  require 1 <= steps <= @stretch
  claim never panics except [too_many_steps]
  claim (result else 0) + @passed == old @passed + steps
  claim if result is some(ended) { 1 <= ended <= max_period / window_growth }

  passed = @passed + steps
  doubled = length_of(window_growth * passed)
  if cause == :write_at_match {
    // After a verdict the job is likely to stay in its loop, so two or three laps are enough.
    // The window has to end in any case, since a dropped replay may have left any allowance.
    @begin(length_of(2 * steps + Int(@writes_at_matches) % steps))
    @writes_at_matches +%= 1
  } else if passed >= @length {
    @begin(doubled)
  } else {
    @passed = passed
  }

  @stretch = @length
  @since_write = @since_write.checked_add(steps) else too_many_steps()
  if cause == :write { @allow_for_settling() }
  if cause != :end_of_stretch { @since_write = 0 }
  if @passed == 0 { passed } else { none }
}

fn length_of(steps: Int) -> Length { Length.of(steps) else too_many_steps() }

fn Windows.begin(edit self, length: Length) {
  @passed = 0
  @length = length
}

// Just after a write, the job may still hold the word's old value, in a state that never comes
// back. So the checkpoint moves again, just short of halfway to where the next write is expected.
// If they're two laps apart, that gives the job one lap to settle and one to repeat.
fn Windows.allow_for_settling(edit self) {
  require @since_write >= 1

  // One gap may really be two, since a write isn't noticed if it comes before the word's first use.
  halfway = (min(@since_write, @last_gap) - 1) / 2
  @last_gap = @since_write

  // A longer lap needs the whole gap. It gets the first, and one in three, in no regular order.
  is_left_whole = @writes == 0 or @writes.trailing_zeros() % 2 == 1
  if halfway >= 1 and not is_left_whole { @stretch = min(@stretch, halfway) }
  @writes +%= 1
}
