# Reviews

## 2027-01-08, at fc6f54a
One bug was found: a loop that's never reported. No verdict was false, and nothing panicked.

### What was tried
All of it ran in an optimized program that imports the package.
- 8,850 generated jobs, with writes, input and restarts, against a separate model of README.md's machine and table. The states, verdicts, periods and lists agreed, and no short loop was missed. Where a job got only writes, calls of 1, 7 and 1,000,000 and stamps in a spare word gave the same verdict at the same step.
- Rings, queues, histories, checksums and long carries, of 100 to a million words. Memories of 0, 2^26 and 2^29 words, with a write just past the end. 2^30 words wasn't tried.
- Writes after a verdict, to a word that the job cleared before its loop, and to one that its loop uses.
- 42 odd texts for the assembler: numbers at and past each limit, labels like registers or instructions, a byte order mark and CR LF.

### Bug: occasional writes hide a loop, though most of its laps are left alone
This job, in 1,024 words of zero, keeps a history of its progress and looks at a setting. Its lap is 4,006 steps.

    try:  add r1, r1, 1
          set r2, 1000
    move: load r3, [r2 - 1]
          store r3, [r2]
          sub r2, r2, 1
          bne r2, 0, move
          div r3, r1, 1000
          store r3, [0]
          load r4, [1023]
          bne r4, -1, try
          halt

- **Input.** Watch it in calls of up to 1,000. Each time that `job.steps` comes to a multiple of 100,000, write the next of 1, 2, 3 and so on to address 1023.
- **The right answer** is endless, with a period of 4,006, as it is at step 2,101,157 with no writes. There are 24 whole laps between two writes, and no write comes in the middle of a replay, since the job takes no steps during one. NOTES.md says that a job "stays undecided until a lap and its replay are left alone", README.md asks for no more than that, and the ticket wants loops found while a supervisor writes.
- **What it did.** It was still undecided after 1,000,000,000 steps and 88 s. Once the writes stopped, it was endless at step 1,073,745,829.

With `set r2, 64` the lap is 262 steps, and it's endless at step 8,453 with no writes. With a write before each call of 1,000, it was undecided after 100,000,000 steps. Both sizes do the same if the word controls nothing, with `store r1, [1023]` and `jump try` as the last lines.

### For the owner to decide
README.md or NOTES.md names each of these limits, but they could hurt a user.
1. **Each new setting can double the wait for the next verdict.** The job above, with `set r2, 16`, is endless at step 581. Write a new value to address 1023, watch until it's endless again, and repeat. The 27th write took 34 billion steps and 122 s, for a lap of 70 steps. With `restart_search` after each write, each takes 581 steps. Should a write that takes back a verdict need that call?
2. **A heartbeat hides a long loop.** This is the open question in NOTES.md. Case 3 of the ticket on writing, with `store r2, [1000]` or `load r4, [1000]` before its `load`, is endless at step 52,772 if it's left alone. With address 1000 stamped before each call of 1,000, it was undecided after a billion steps, though that word controls nothing.
3. **A history takes time as the square of its length, even with no counter in it.** Shifting the constant 1 along 10,000 words, or rotating them, took 134 million steps and 11 to 13 s, for a lap of 40,004 steps. README.md only says this of a counter's bits.
4. **A stuck job that logs every 1,000th try,** by `rem`, was undecided after two billion steps. One that logs every 1,024th is endless at step 13,312. An earlier ticket accepted this.

## 2027-01-08, at 8153215
This review looked where the one above didn't. It found one more bug: a loop that takes minutes to find, where seconds would do. No verdict was false, and nothing panicked. The code hasn't changed, so the bug above is still open.

### What was tried
All of it ran in optimized programs that import the package.
- Jobs like real ones, in one call and in calls of 1,000, which agreed: a sort that's stuck on ties, a circular list, a full hash table, a sieve, recursion with a stack, a decimal counter, random number generators, a relaxation that never meets its goal, and an interpreter that polls for input.
- Rotating schedules of 100 to 10,000 slots.
- A program of two million instructions and a million labels, an empty one, and hand-built jumps to instructions up to `0xffffffff`.
- 7,728 copies of a job, some made in the middle of a replay, that were then watched or written to. Six jobs in tasks at once, with `max_steps` up to the largest Int.
- 512 MiB of input at once, and a million bytes fed one at a time to a waiting job with 16 million words.
- Peak memory with 16 million words. It was 4.5, 7.3 and 10 times the job's, much as README.md says.

### Bug: a rotating schedule with one entry takes minutes to find
This job, in 3,600 words of zero, has a slot for each second of an hour, and one entry. At each tick it takes the first slot, moves the others up and puts that one last. It would finish on an entry of 2, which never comes.

          set r1, 1
          store r1, [0]
    tick: load r1, [0]
          set r2, 1
    move: load r3, [r2]
          store r3, [r2 - 1]
          add r2, r2, 1
          blt r2, 3600, move
          store r1, [r2 - 1]
          bne r1, 2, tick
          halt

- **Input.** Watch it in calls of 1,000 or of 1,000,000, with no writes, input or restarts.
- **The right answer** is endless, with a period of 51,840,000, in a second or so. The whole machine repeats exactly from its first tick on, so there's nothing to set aside, and README.md says that a loop is usually confirmed within about three times its period. If the job first fills the slots with 0 to 3,599, and waits for an entry of -1, its loop has the same period, and is found at step 118,948,863, in 0.8 s.
- **What it did.** It was undecided for 84 periods, and endless at step 4,346,807,295, after 117 s. With 10,000 slots it took 17.6 billion steps and 518 s, where the same job with a tick counter that wraps at 10,000 took 6 s.

The wait is erratic: 1,700 slots took 4 periods and 1.4 s, and 1,900 took 150 periods and 60 s. README.md does say that a loop that's costly to confirm is put off, but the only such loop that it names passes a counter along a history, and this job has no counter.

### For the owner to decide
1. **A flag that's set once can be listed as set aside in part.** The loop `t: or r1, r1, 256`, `and r2, r1, 1`, `beq r2, 0, t` is endless with nothing listed. With three `set`s of other registers before it, it's listed with r1 keeping 8 bits, though r1 is 256 for ever after the verdict. r1 did change in the lap that was confirmed, which was the first. Should rule 11 of NOTES.md count that lap?
2. **Regular restarts hide a long loop.** README.md suggests `restart_search` for a job that may just have got stuck, but doesn't warn that it loses the progress on long loops. With a restart before each call of 50,000, a loop of 20,003 steps was undecided after a billion. Left alone, it's endless at step 52,770. So restarting after each write, as the review above tried, has its own cost.
3. **Feeding one byte can be slow if much is queued.** With 512 MiB unread, it took 0.9 s. The ticket on short calls wants `feed` to return as promptly as a short call does.
