// What the search's work costs, how the job's steps pay for it, and how far those can be counted.
//
// Work is counted in steps. A step of a replay or a survey costs 1, and so does copying a word, or
// copying the registers. `Search.credit` adds up what has been paid and not yet spent.

// Over a job's life, the search does at most this much work for each step. README.md promises it.
pub const work_per_step = 14

// What a call may do for each of its `max_steps`. It's enough for the step and all that it can lead
// to, so a job's first call is never cut short.
pub const budget_per_step = 1 + work_per_step

// A window is usually this many times as long as the one before.
pub const window_growth = 2

// The work of confirming matches is held to about this many times the window's own steps, so that
// no program can keep the search busy for ever longer between one step and the next. If that isn't
// enough, a later and longer window will have more.
pub const allowance_per_step = 4

// When the checkpoint moves, the dirty cells are copied to it and to the spare machine.
pub const copies_per_move = 2

// Each step pays these prices ahead of the work. The first is for the next window's allowance.
pub const allowance_price = allowance_per_step * window_growth

// The checkpoint may move after any step, and the registers are then copied.
pub const registers_price = copies_per_move

// So is each dirty word, which is paid for by the step that first stores to it.
pub const word_price = copies_per_move

// A replay may begin on the last of the allowance, and then goes on to the end of its lap. This is
// paid once for replaying the step, and again for putting back its word if it stores to a new one.
pub const overdraft_price = 1

claim allowance_price + registers_price + word_price + 2 * overdraft_price == work_per_step

// The longest window, and so the longest period. A few times this still fits in an Int.
pub const max_period = 1 << 60
pub const max_allowance = allowance_per_step * max_period

// A replay puts back no more words than it has steps, give or take the registers.
pub const max_overdraft = 2 * max_period

pub fn add_steps(count: Int, more: Int) -> Int { count.checked_add(more) else too_many_steps() }

// At a billion steps a second, a job would get here after decades.
pub fn too_many_steps() -> never { panic("the job has run for too many steps to count") }
