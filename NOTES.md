# Notes

## Open questions
- SPEC.md names three verdicts: endless, waiting and undecided. A job can also halt or fault while it's being watched, so there's a fourth, `stopped`. Should that be "undecided" instead?
- Is a loop that reads input "waiting" even if its controlling state never repeats, as when it polls with a countdown? Here it's undecided, since it may finish with no new input.
- Is a loop that still has input queued "waiting"? Here it's undecided until it has read it all, since that input may release it.
- Should `max_steps` bound a call's time too? Here it counts only the job's own steps, so a short call that has a long lap to confirm can block for over a minute. The alternative is a replay that pauses between calls.
- Should a counter be set aside bit by bit? Here a loop that branches on one bit of a counter is undecided until the counter wraps, which can take minutes, or far longer for a long lap.
- Does a loop that shifts a counter's high bits along a long history have to be confirmed quickly? Here the time grows as the square of the history's length. The alternative is to record what depends on what in one replay, which takes memory in proportion to the lap.

## Rules that must always hold
1. A job that would finish, by halting or by a fault, is never declared endless.
2. Matching fingerprints never decide anything by themselves. The actual contents of all that may have changed are compared first.
3. A loop that reads outside input is reported as waiting and never as endless, and only once it has read all that it was fed.
4. A counter is set aside only if it never affects a branch or an address within the loop, and such a counter never hides a loop.
5. The period that's reported is the loop's true one: the fewest steps after which the state that controls it repeats.
6. Watching a job never changes what it computes, and never runs it for more steps than the caller allowed.
7. Memory that a job never uses changes neither its verdicts, nor the steps at which they come, nor the work of watching it.

## Other rules
- Once a job is declared endless, `watch` repeats that verdict and runs it no further. A waiting job is likewise left where it is until it's fed.
- `halt` and an instruction that faults aren't counted as steps, and the job stays at them. Running past the last instruction is a fault.
- A value affects a branch if it's any part of what's compared, even where the outcome can't change, as after a multiplication by zero. The target of a `jump` counts as a branch.
- The search begins again with short loops whenever the job reads the last byte that it was fed.
- Memory of over 2^30 words, a program of 2^32 instructions or more, and a negative `max_steps` are the caller's mistakes, and panic.
- `watch` panics if a job runs for so long that a window of its search would pass 2^60 steps, or `job.steps` would overflow.
