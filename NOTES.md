# Notes

## Rules that must always hold
1. A job that would finish, by halting or by a fault, is never declared endless. Nor is it declared waiting, if it would finish with the input that it has. That goes by its memory as it is now, with all the caller's writes.
2. Matching fingerprints never decide anything by themselves. The actual contents of all that may have changed are compared first.
3. A loop that reads outside input is reported as waiting and never as endless, and only once it has read all that it was fed.
4. A bit is set aside only if it doesn't control the job, and such bits never hide a loop. The job would use the same instructions and addresses whatever they held.
5. The period that's reported is the loop's true one: the fewest steps after which the job is at the same instruction, with the same values in all the bits that control it.
6. Watching a job never changes what it computes, whatever is called and in whatever order, and never runs it for more steps than the caller allowed. It computes what the plain machine would, given the same writes at the same steps.
7. Memory that a job never uses changes neither its verdicts, nor the steps at which they come, nor the work of watching it. Nor does writing to such memory.
8. A short call comes back soon, however long the job has been running. `max_steps` bounds all of its work, apart from the few passes that README.md allows.
9. How the calls are sliced never changes the verdict that comes in the end, or the step at which it comes, given the same input at the start, the same writes at the same steps, and no later `feed` or `restart_search`.
10. Kept bits are the same after every period, and include all the bits of their register or word that control the job. Whatever isn't listed is the same after every period, and nothing is listed twice.
11. If all that changes over a period could be set aside whole, it is, and nothing is set aside in part.

## Other rules
- Once a job is declared endless, `watch` repeats that verdict and runs it no further. A waiting job is likewise left where it is until it's fed. But a write that changes a word which the loop loads or stores takes either verdict back, even if that word was set aside, and the job then runs on.
- A write that changes a word which the job has loaded or stored since the search's checkpoint drops any replay, and the checkpoint moves up to the job. Any other write leaves the search as it is.
- Such a write at the very step of a replay counts as coming during it, even if the replay has ended, with a verdict or without. With shorter calls it wouldn't have ended (rule 9). The search then begins again with loops of about that lap's length.
- `halt` and an instruction that faults aren't counted as steps, and the job stays at them. Running past the last instruction is a fault.
- Bits control a job by README.md's table alone, even where the outcome can't change, as after a multiplication by zero.
- A register or word counts as changing if it's worked out from bits that change, even if its own value hasn't changed yet, and never will. If its low bits control the job, it's set aside in part.
- A register or word may keep more bits than control the job, if those are the same after every period too.
- A loop that polls for input with a countdown is undecided, and not waiting, since it may finish with no new input.
- A loop that reads input is undecided for as long as it has some queued.
- A job takes no steps while a lap is being replayed or the job surveyed, even if it's fed meanwhile. `restart_search` drops that work too.
- A call that has taken its `max_steps` goes on with a replay, for as long as its budget lasts.
- The search begins again with short loops whenever the job reads the last byte that it was fed.
- Memory of over 2^30 words, a program of 2^32 instructions or more, and a negative `max_steps` are the caller's mistakes, and panic.
- `watch` panics if a job runs for so long that a window of its search would pass 2^60 steps, or `job.steps` or the count of one call's work would overflow.
