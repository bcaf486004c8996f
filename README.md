# witness
This package tells a slow simulated job from one that will never finish. Say that an overnight job is still running at dawn, and somebody has to decide whether to kill it. The package runs the job on a small invented machine, and looks for an exact repeat in the state that controls it. If it finds one, it reports the loop and its period. If it doesn't, it says that it's undecided. A job that would finish is never declared endless.

A stuck job often counts its own retries, so its whole state doesn't repeat. The package *sets aside* counters that never affect a branch or an address within the loop, and so it still catches such a job. If only a counter's low bits matter, as in a job that logs every 1,024th try, it keeps those and sets aside the others.

## Watching a job
Add this folder to your project with `stet add FOLDER local/witness`. This program then watches a job that waits for a flag:

```stet
import local/witness { Job }

fn main() {
  program = witness.assemble("""
    retry: add r1, r1, 1      ; Counts the attempts.
           load r2, [0]       ; Nothing ever sets this flag.
           beq r2, 0, retry
           halt
    """)

  var job = Job.new(program, List.filled(1024, u32(0)))
  match job.watch(1_000_000) {
    :endless(found) => Console.print("endless, with a period of {found.period} steps")
    :waiting(_) => Console.print("waiting for input")
    :undecided => Console.print("undecided, so watch it for longer")
    :stopped(reason) => Console.print("stopped: {reason}")
  }
}
```

It prints `endless, with a period of 3 steps`. For a longer example, run `stet run demo/main.stet` in this folder. That has three publishing jobs, of which one is slow, one is stuck and one is waiting.

| Call | What it does |
|-|-|
| `assemble(source)` | Reads a program, or fails with the line and the problem. You can also build a list of `Instruction`s yourself. |
| `Job.new(program, memory)` | Makes a machine at instruction 0, with zero in every register and a copy of `memory`. |
| `job.watch(max_steps)` | Runs the job for at most that many steps, and returns a verdict. Call it again to carry on. |
| `job.feed(bytes)` | Queues input for the job to read. |
| `job.write(address, value)` | Puts a value in a word of the job's memory, or fails with `BadAddress { address }` if there's no such word. |
| `job.restart_search()` | Looks for short loops again. Use it on a job that has run for hours and may only just have got stuck. It loses the progress on long loops. |
| `job.steps`, `job.pc()`, `job.registers()`, `job.memory()` | Show how far the job has got. |

A *step* is one instruction. Each call of `watch` returns one of four verdicts.

| Verdict | What it means |
|-|-|
| `:endless(found)` | The job will never stop, whatever it's fed. |
| `:waiting(found)` | The job will never stop unless it's fed. Its loop reads input, which might release it. |
| `:undecided` | No repeat has been confirmed yet. The job may or may not finish. |
| `:stopped(reason)` | The job halted, or used an address or an instruction that doesn't exist. |

`found` describes the loop. Its `period` is the fewest steps after which the state that controls the job repeats. It also has three lists. `registers_set_aside` and `addresses_set_aside` have the registers and words that are set aside whole. Each item of `set_aside_in_part` has a `place`, such as `:register(1)` or `:address(16)`, and `kept_bits`, which is the number of low bits that it keeps, from 1 to 31. Each list is in order, with registers before addresses. If all that changes can be set aside whole, it is, and the third list is empty. Otherwise a counter that controls nothing may be listed in either way.

Once a job is endless, later calls give the same verdict and run it no further. The same goes for a waiting job until it's fed. A write can release either, as "Writing to a job's memory" explains.

A call panics if you give it more than 2^30 words of memory, a program of 2^32 instructions or more, or a negative `max_steps`.

## The machine
The machine has 16 registers, r0 to r15, and up to 2^30 words of memory, addressed by the word. Words have 32 bits, and arithmetic is unsigned and wraps. The program is kept apart from memory.

Below, `x` is a register, a number, a label, or a register plus or minus a number or a label, as in `r1 + 4`. A number is decimal, or hexadecimal after `0x`, and -1 is `0xffffffff`. A line may begin with `label:`, which stands for the next instruction's number, and `;` begins a comment.

| Instruction | What it does |
|-|-|
| `set r1, x` | r1 = x |
| `add r1, r2, x` | r1 = r2 + x. So too `sub`, `mul`, `div`, `rem`, `and`, `or`, `xor`, `shl` and `shr`. Dividing by zero gives -1, with r2 as the remainder, and a shift uses the low five bits of x. |
| `load r1, [x]`, `store r1, [x]` | Reads the word at x into r1, or stores r1 there. |
| `beq r1, x, label` | Goes to the label if r1 = x. So too `bne` (≠), `blt` (<) and `bge` (≥). |
| `jump x` | Goes to instruction x. For a subroutine, `set r15, back` before the jump, and return by `jump r15`. |
| `read r1` | r1 = the next byte of input, or -1 if there's none. It doesn't block. |
| `halt` | Finishes the job. |

## Which bits control a job
A bit *controls* the job if it ever counts toward a branch or an address. All 32 bits count in what's compared, in an address and in the target of a jump. If the low k bits of a result count (k ≥ 1), so do these bits of what it was made from:

| Instruction | Of r2 | Of x |
|-|-|-|
| `add`, `sub`, `mul`, `or` or `xor r1, r2, x` | the low k | the low k |
| `and` | up to the highest 1 among the low k bits of x, or none if they're all 0 | the low k |
| `shl` by n | the low k − n, if any | the low 5 |
| `shr` by n | the low k + n, at most 32 | the low 5 |
| `rem` by 2ⁿ | the low k or n, whichever is fewer | all |
| `div` by 2ⁿ | the low k + n, at most 32 | all |
| any other `div` or `rem` | all | all |

`set`, `load`, `store` and an x such as `r1 + 4` pass on the low k bits. The table goes by x's value at that step, so a mask may come from a register. Nothing else is excused, not even by a multiplication by zero.

So a counter that's tested by `rem` 1000, by its high bits, or as the last argument of `and` controls with all its bits. Such a job is undecided until the counter wraps.

## How a loop is found
The search saves a copy of the machine, called the *checkpoint*, and watches for the job to come back to it. By Brent's method, the checkpoint moves up to the job after each *window* of steps, and the windows double. So in the end a window begins inside the loop, and is longer than its period.

The job *matches* the checkpoint when it's at the same instruction, with the same values in the bits that are so far known to control it. A new checkpoint knows of none. Registers are compared directly, and memory by a fingerprint that each store updates. The steps from the checkpoint to a match are a *lap*, which may be one trip round a loop.

A match is only a suspicion, so the search then compares the actual contents of the registers and the *dirty* words, which are those that the job has stored to since the checkpoint. No other word is ever copied or compared. Next comes a *replay*, which runs the lap again on a spare machine while the job stays where it is. It follows each value that differs, from its lowest changed bit up, through every copy and calculation. A lap may need several replays, and they end in one of two ways.
- If such a bit reaches a branch or an address, the match is refuted. The bits that it came from are now known to control the job, and the search goes on.
- If none ever can, the loop is confirmed. If its branches or addresses were made from bits that are kept, it's also replayed without those, to see whether it needs them.

Refuting one match after another can get costly, as when a job rotates a table. The search then makes a *survey*, in which the spare machine runs on from the checkpoint and follows every register and dirty word at once. That finds many controlling bits in one run.

Each window has an allowance for replays and surveys. A loop that's too costly to confirm is put off until a longer window.

## Short calls
A short call comes back soon, however long the job has run and however long its loop is. A call's *budget* is 15 times its `max_steps`. It counts 1 for each step that the job takes, each step that's replayed or surveyed, each word that's copied and each copy of the registers. There's one exception: a call may also make a fixed number of passes over the registers and the dirty words, and sort those that are set aside.

A call that has used up its budget returns undecided, even if the job has taken fewer than `max_steps`, or none. Later calls carry the work on, and `feed`, `write` and `restart_search` may come between any two of them. If the job gets all of its input at the start and the same writes at the same steps, and the search isn't restarted, the sizes of the calls change neither its verdict nor the `job.steps` at which that comes.

## Writing to a job's memory
`job.write` may come before the first call of `watch` or between any two, whatever the last one returned. The memory shows the value at once. A write isn't a step. One that's refused, or whose value the word already holds, changes nothing at all.

- **A word that the job never loads or stores** can be written as often as you like, say with the time of your last look. That changes neither the verdicts nor their steps.
- **A verdict goes by the memory as it is.** If you change a word that the loop loads or stores, a verdict of endless or waiting is taken back, even if that word was set aside. `watch` then runs the job on, and it may now finish. If it stays in the same loop, that's found again within about ten times the steps that it would take after `restart_search`, however many verdicts came before.
- **Occasional writes don't hide a loop that they don't alter.** It's found within about ten times the steps that it takes with none, so long as at least two whole laps pass between them, and none comes at the step of a replay. If the job tests a copy of the word, it has to have replaced the old value before it's halfway to the next write.

If the job hasn't loaded or stored the word since the checkpoint, the search carries on as if the word had held its new value all along. Otherwise the checkpoint moves up to the job, and keeps what's left of its window's allowance. After most such writes it moves again halfway to the next, by when the job should have taken up the new value. One that comes at the step of a replay or a verdict begins a new window, of two or three laps.

A write takes a few nanoseconds, however large the memory is. One that drops a replay makes one pass over the dirty words, as a short call may.

## Limits
- **A heartbeat can hide a loop.** A job stays undecided while you change a word that its loop uses during every lap, or during every replay, even if that word controls nothing.
- **A history that's shifted along memory may take time as the square of its length,** with a counter in it or not. That includes a rotating table whose entries differ in bits that don't control the job.
- **Regular restarts hide a long loop,** since `restart_search` loses the progress on it.
- **The lists go by the lap that was confirmed.** A flag that was set once, in that lap, may be listed, whole or in part, though it never changes again.
- **A counter that's tested by `rem` 1000 controls with all its bits,** so the job is undecided until it wraps. See "Which bits control a job".

## What's proved
The proofs compare a job with the *plain machine* of machine.stet, which takes one step at a time and which nobody watches. They hold for every program, memory and input, and for calls in any order. The claims are in witness.stet and proved.stet.

**Watching changes nothing.**
- A new job is the plain machine with the program and memory that you gave. `feed` only adds to the end of its input, which is read in order.
- `write` changes just that word, and takes no step. It never panics, and it's refused exactly when the address is outside the memory, with an error that gives that address. A refused write changes nothing at all, and nor does writing the value that a word already holds.
- Any other call leaves it exactly as the plain machine would be after as many steps as `job.steps` grew by. That's never more than `max_steps`.

**The verdicts are true.** Each allows for all the writes so far, but a later write may release the job.
- A job that would finish with the input that it has is never declared endless or waiting.
- One that's declared endless never halts or faults, whatever input it gets. Nor does it ever come to a `read`, even one whose byte it would ignore.
- One that's declared waiting has no unread input, asks for some within one period, and never halts or faults unless it's fed.
- One that's declared stopped has stopped for that reason. One that's undecided hasn't stopped. It has taken exactly `max_steps`, unless the call used up its budget.
- A new job that would finish within its first call's `max_steps` is declared stopped by that call.
- Once a job is endless, later calls give the same verdict and run it no further. The same goes for a waiting job, until it's fed a byte. The one exception is a write that changes a word which its loop loads or stores.

**The period and the lists are true,** if the job gets no more input or writes. Which bits control it goes by the table above, as control.stet states it.
- The period is the fewest steps after which the job is at the same instruction, with the same values in all the bits that control it.
- The job uses the same instructions and addresses in every period. It would use the same ones if the bits that were set aside held any other values.
- No bit that's set aside controls the job. The kept bits, and whatever isn't listed, are the same after every period.
- The three lists are in order, and nothing is listed twice.

None of this supposes that fingerprints never collide. Before each verdict of endless or waiting, all that the lap may have changed is compared by its actual contents, and the rest of memory is proved not to have changed.

**The work is bounded.**
- `watch` always returns, unless memory runs out. Given a `max_steps` that isn't negative, its only panic is the one for a job that has run too long to count. That this takes decades isn't proved.
- A call's work is at most its budget, and two more copies of the registers and the dirty words. Those words are counted as the ones that were dirty when the call began, and one more for each step that it took.
- Calls of `watch(1)` always come to the job's next step or to a verdict in the end.
- `feed`, `write` and `restart_search` take no steps, and replay none.
- Over a job's life, replays, surveys and copying the machine cost at most 14 times its steps.

These bounds are on a count, and not on time. They count steps, replayed and surveyed steps, and the search's copies of the registers and the dirty words. They leave out all other work, such as comparing and sorting those words, and wouldn't notice a pass over the whole memory. So it's only tested, by timing, that a short call, a write or a feed comes back soon.

**Where the proofs stop.** They take machine.stet and control.stet as the definitions, so a slip in what an instruction does, or in the table, would be in the claims too. They begin at a list of `Instruction`s, and not at its text.

## What's only tested
These rules are tested on examples, and on generated programs with 4 to 100,000 words of memory. Most of those are compared with a separate, plain model of the machine.
- Loops are found, and counters don't hide them. A watcher that never noticed a loop would satisfy the proofs.
- Nothing is set aside in part unless something that's listed controls the job.
- The sizes of the calls change neither the verdict nor its step, with writes or without.
- Memory that a job never uses changes neither its verdicts nor the steps at which they come, and nor does writing to it.
- The plain machine does what "The machine" says above, and the period that the proofs define is the model's.
- The assembler reads a program as it was written.

These are tested on examples, and the first also on a fixed set of generated jobs.
- A loop is found as soon as this page says, even under writes or in a rotating table. The largest table that's tested has 3,600 slots.
- The lists have nothing needless in them, and keep as many bits as they should.
- The search carries on after a real collision of two fingerprints.
- Another project can add the package, and prove and run the example above.

These are tested by timing.
- Memory that a job never uses doesn't slow the watching or a write. That's tried with 256 MiB.
- A call of 1,000 steps comes back soon, and such calls together take at most twice as long as one long call, even with millions of dirty words.
- A feed takes no longer for the input that's already queued. That's tried with up to 512 MiB.

The limits on the arguments of `Job.new` and `watch` are checked on every call. No test breaks them, or runs a machine of the largest size.

## Time and memory
bench/main.stet times several jobs. These times are from one core of a shared Xeon.

| Job | Steps | Time |
|-|-:|-:|
| A slow one, left undecided | 2 billion | 3.4 s |
| One that reads 50 MB, and then waits | 200 million | 1.1 s |
| One that fills 256 MiB, and then gets stuck | 268 million | 0.9 s |
| A loop with a period of 336 million steps | 872 million | 3.8 s |
| A loop with 16 million words to set aside | 214 million | 2.0 s |
| A loop with 16 million words that each keep one bit | 492 million | 3.2 s |

- A loop is usually confirmed within about three times its period or the steps that led up to it, whichever is more.
- A job that rotates a table and tests its entries is found within ten periods. A schedule of 3,600 slots with one entry took 2.3 periods and 4 s, and one of 10,000 slots took 34 s.
- A feed takes time by the bytes that it's given, and never moves those that are queued, apart from the last 64 KiB. Now and then it moves a list with an entry for each 64 KiB. Feeding 50 MB takes about 0.02 s.
- Calls of 1,000 take about as long in all as one long call. With a lap of 200 million steps, the longest of them took 0.3 ms. With 16 million words to set aside, the one that lists and sorts them took 0.6 s.
- Over a whole job, the work of replays is kept in proportion to its steps, and a loop that's costly to confirm is put off. The worst program that was tried ran about 25 times slower than usual.
- A loop that passes a counter's high bits along a history of n words takes n replays. With 30,000 words, its verdict came after two billion steps and 88 s, though no call of 1,000 took over 1 ms.
- Noting the loads takes two bits for each word. It costs most jobs about 5% of their time, and one that does little but load about 18%.
- A job takes five times the size of its memory. That grows to about seven times if a loop stores to every word, and about ten if every word is set aside.
