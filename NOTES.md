# Notes

## Rules that must always hold
1. A job that would finish, by halting or by a fault, is never declared endless. Nor is it declared waiting if it would finish with the input that it has, as one that polls with a countdown would. That goes by its memory as it is now, with all the caller's writes.
2. Matching fingerprints never decide anything by themselves. The actual contents of all that may have changed are compared first.
3. A loop that reads outside input is never endless. It's undecided while it has input queued, and can only be declared waiting once it has read it all.
4. Only bits that don't control the job are set aside, and such bits never hide a loop. The job would use the same instructions and addresses whatever they held, and all its other bits are the same after every period. Nothing is listed twice, and nothing is set aside in part if all that changes could be set aside whole.
5. The period that's reported is the loop's true one: the fewest steps after which the job is at the same instruction, with the same values in all the bits that control it.
6. Watching a job never changes what it computes, whatever is called and in whatever order. It computes what the plain machine would, given the same writes at the same steps.
7. Memory that a job never uses changes neither its verdicts, nor the steps at which they come, nor the work of watching it. Nor does writing to such memory.
8. A short call comes back soon, however long the job has been running. `max_steps` bounds the job's steps and all of the call's other work, apart from the few passes that README.md allows.
9. How the calls are sliced never changes the verdict that comes in the end, or the step at which it comes, given the same input at the start, the same writes at the same steps, and no later `feed` or `restart_search`.

## Other rules
- `halt` and an instruction that faults aren't counted as steps, and the job stays at them. Running past the last instruction is a fault.
- A register or word counts as changing if it's worked out from bits that change, even if its own value hasn't changed yet, and never will. If its low bits control the job, it's set aside in part.
- A register or word may keep more bits than control the job, if those are the same after every period too.
- A job takes no steps during a replay or a survey, even if it's fed meanwhile. That work is dropped by `restart_search`, and by a write that changes a word which the job has loaded or stored since the checkpoint.
- Such a write at the very step of a replay counts as coming during it, even if the replay has ended, with a verdict or without. With shorter calls it wouldn't have ended (rule 9).
- A call that has taken its `max_steps` goes on with a replay, for as long as its budget lasts.
- The search begins again with short loops whenever the job reads the last byte that it was fed.
- A job has run too long to count, and `watch` panics, once a window of its search would pass 2^60 steps, or `job.steps` or the count of one call's work would overflow.
