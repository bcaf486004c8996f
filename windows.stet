// Decides when the search's checkpoint moves up to the job.
//
// A checkpoint stands for a window of steps, and the windows double. The caller upsets that by
// changing a word that the job has used, in one of two ways:
// - Most such writes make the checkpoint move early, and often again soon after. Then several
//   checkpoints share one window, which ends once they've stood for that many steps in all.
// - One at the step of a match ends the window, and begins one of two or three laps. So the window
//   can shrink, and by a lot.

import ./costs { add_steps, max_period, too_many_steps, window_growth }

type Length = Int where 1 <= it <= max_period

// Why the checkpoint moves.
pub type Cause =
  | end_of_stretch
  | write
  // The write came at the step of a match, so it may have taken back a verdict. Whether the replay
  // had got that far depends on the sizes of the calls, and so mustn't make any difference.
  | write_at_match

pub type Windows {
  length: Length = 1,
  // The window's steps before the checkpoint, and those from there until it's due to move.
  pub readonly passed: Int = 0,
  pub readonly stretch: Length = 1,
  // The steps from the last write to the checkpoint, and those between the last two writes.
  since_write: Int = 0,
  last_gap: Int = max_period,
  // These counts wrap. They only vary what's done, so that no rhythm of writes always defeats it.
  writes: u8 = 0,
  writes_at_matches: u8 = 0,
}
  claim 0 <= @passed < @length and @since_write >= 0 and @last_gap >= 1

pub fn Windows.new() -> Windows { Windows {} }

// The checkpoint has moved up by that many steps. If that ends the window, returns all its steps.
pub fn Windows.advance(edit self, steps: Int, cause: Cause) -> Int? {
  require 1 <= steps <= @stretch
  claim never panics except [too_many_steps]
  claim (result else 0) + @passed == old @passed + steps
  claim if result is some(ended) { 1 <= ended <= max_period / window_growth }

  passed = @passed + steps
  @pass(steps)
  match cause {
    :end_of_stretch => {}
    :write => @allow_for_settling()
    :write_at_match => @begin_again_with(steps)
  }

  if @passed == 0 { passed } else { none }
}

// Counts the steps, and begins a longer window if they fill this one.
fn Windows.pass(edit self, steps: Length) {
  passed = @passed + steps
  longer = length_of(window_growth * passed)
  if passed >= @length { @begin(longer) } else { @passed = passed }
  @stretch = @length
  @since_write = add_steps(@since_write, steps)
}

// After a verdict the job is likely to stay in its loop, so two or three laps are enough. The
// window has to end in any case, since a dropped replay may have left any allowance.
fn Windows.begin_again_with(edit self, lap: Length) {
  @begin(length_of(2 * lap + Int(@writes_at_matches) % lap))
  @writes_at_matches +%= 1
  @since_write = 0
}

// Just after a write, the job may still hold the word's old value, in a state that never comes
// back. So the checkpoint moves again, just short of halfway to where the next write is expected.
// If they're two laps apart, that gives the job one lap to settle and one to repeat.
fn Windows.allow_for_settling(edit self) {
  require @since_write >= 1

  // One gap may really be two, since a write isn't noticed if it comes before the word's first use.
  halfway = (min(@since_write, @last_gap) - 1) / 2
  @last_gap = replace(edit @since_write, 0)

  // A longer lap needs the whole gap. It gets the first, and one in three, in no regular order.
  is_left_whole = @writes == 0 or @writes.trailing_zeros() % 2 == 1
  if halfway >= 1 and not is_left_whole { @stretch = min(@stretch, halfway) }
  @writes +%= 1
}

fn Windows.begin(edit self, length: Length) {
  @passed = 0
  @length = length
  @stretch = length
}

fn length_of(steps: Int) -> Length { Length.of(steps) else too_many_steps() }
