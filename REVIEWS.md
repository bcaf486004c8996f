# Reviews

## 2027-01-08, at fc6f54a
One bug was found: a loop that's never reported. No verdict was false, and nothing panicked.

### What was tried
All of it ran in an optimized program that imports the package.
- 8,850 generated jobs, with writes, input and restarts, against a separate model of README.md's machine and table. The states, verdicts, periods and lists agreed, and no short loop was missed. Where a job got only writes, calls of 1, 7 and 1,000,000 and stamps in a spare word gave the same verdict at the same step.
- Rings, queues, histories, checksums and long carries, of 100 to a million words. Memories of 0, 2^26 and 2^29 words, with a write just past the end. 2^30 words wasn't tried.
- Writes after a verdict, to a word that the job cleared before its loop, and to one that its loop uses.
- 42 odd texts for the assembler: numbers at and past each limit, labels like registers or instructions, a byte order mark and CR LF.

### Bug: occasional writes hide a loop, though most of its laps are left alone
This job, in 1,024 words of zero, keeps a history of its progress and looks at a setting. Its lap is 4,006 steps.

    try:  add r1, r1, 1
          set r2, 1000
    move: load r3, [r2 - 1]
          store r3, [r2]
          sub r2, r2, 1
          bne r2, 0, move
          div r3, r1, 1000
          store r3, [0]
          load r4, [1023]
          bne r4, -1, try
          halt

- **Input.** Watch it in calls of up to 1,000. Each time that `job.steps` comes to a multiple of 100,000, write the next of 1, 2, 3 and so on to address 1023.
- **The right answer** is endless, with a period of 4,006, as it is at step 2,101,157 with no writes. There are 24 whole laps between two writes, and no write comes in the middle of a replay, since the job takes no steps during one. NOTES.md says that a job "stays undecided until a lap and its replay are left alone", README.md asks for no more than that, and the ticket wants loops found while a supervisor writes.
- **What it did.** It was still undecided after 1,000,000,000 steps and 88 s. Once the writes stopped, it was endless at step 1,073,745,829.

With `set r2, 64` the lap is 262 steps, and it's endless at step 8,453 with no writes. With a write before each call of 1,000, it was undecided after 100,000,000 steps. Both sizes do the same if the word controls nothing, with `store r1, [1023]` and `jump try` as the last lines.

### For the owner to decide
README.md or NOTES.md names each of these limits, but they could hurt a user.
1. **Each new setting can double the wait for the next verdict.** The job above, with `set r2, 16`, is endless at step 581. Write a new value to address 1023, watch until it's endless again, and repeat. The 27th write took 34 billion steps and 122 s, for a lap of 70 steps. With `restart_search` after each write, each takes 581 steps. Should a write that takes back a verdict need that call?
2. **A heartbeat hides a long loop.** This is the open question in NOTES.md. Case 3 of the ticket on writing, with `store r2, [1000]` or `load r4, [1000]` before its `load`, is endless at step 52,772 if it's left alone. With address 1000 stamped before each call of 1,000, it was undecided after a billion steps, though that word controls nothing.
3. **A history takes time as the square of its length, even with no counter in it.** Shifting the constant 1 along 10,000 words, or rotating them, took 134 million steps and 11 to 13 s, for a lap of 40,004 steps. README.md only says this of a counter's bits.
4. **A stuck job that logs every 1,000th try,** by `rem`, was undecided after two billion steps. One that logs every 1,024th is endless at step 13,312. An earlier ticket accepted this.
