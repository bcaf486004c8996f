// Times the watcher on jobs that load it in different ways. Give it a job's name to run just that.

import witness { Verdict }
import /samples/jobs { counters, job_of, parities }

data Load { name: Str, source: Text, memory_words: Size, input_bytes: Size = 0, max_steps: Int }

const billion = 1_000_000_000

const loads = [
  // A slow job that passes over its memory again and again.
  Load {
    name: "sweep",
    source: """
      pass: set r1, 0
      word: load r2, [r1]
            add r2, r2, r3
            xor r4, r4, r2
            store r2, [r1]
            add r1, r1, 1
            blt r1, 4096, word
            add r3, r3, 1
            bne r3, 0, pass
            halt
      """,
    memory_words: 4096,
    max_steps: 2 * billion,
  },
  // Every lap stores to a watched word, and passes the checkpoint's instruction.
  Load {
    name: "watched",
    source: """
      top: load r1, [0]
           add r1, r1, 1
           store r1, [0]
           set r2, r1
           set r1, 0
           bne r2, 0, top
           halt
      """,
    memory_words: 1,
    max_steps: 2 * billion,
  },
  // A slow job that does little but load.
  Load {
    name: "scan",
    source: """
      pass: set r1, 0
      word: load r2, [r1]
            load r4, [r1 + 1]
            add r1, r1, 2
            blt r1, 4096, word
            add r3, r3, 1
            bne r3, 0, pass
            halt
      """,
    memory_words: 4096,
    max_steps: 2 * billion,
  },
  // A slow job whose loads are scattered over 256 MiB.
  Load {
    name: "lookups",
    source: """
      top: add r1, r1, 0x9e3779b9
           shr r2, r1, 6
           load r3, [r2]
           bne r1, 0, top
           halt
      """,
    memory_words: 1 << 26,
    max_steps: billion / 10,
  },
  // A loop whose period is 335,544,320 steps, with a counter to set aside.
  Load {
    name: "long",
    source: """
      top: add r1, r1, 64
           add r2, r2, r1
           store r2, [0]
           beq r1, 1, 99
           jump top
      """,
    memory_words: 1,
    max_steps: 2 * billion,
  },
  // A job that fills 256 MiB, and then gets stuck.
  Load {
    name: "large",
    source: """
      fill:  store r1, [r1]
             add r1, r1, 1
             blt r1, 0x4000000, fill
      stuck: add r2, r2, 1
             store r2, [7]
             jump stuck
      """,
    memory_words: 1 << 26,
    max_steps: 2 * billion,
  },
  // A loop that stores to every word of 64 MB, all of which are set aside.
  Load {
    name: "counters",
    source: counters(16_000_000),
    memory_words: 16_000_000,
    max_steps: 2 * billion,
  },
  // The same, but the low bit of each word reaches a branch.
  Load {
    name: "parities",
    source: parities(16_000_000),
    memory_words: 16_000_000,
    max_steps: 2 * billion,
  },
  // A job that adds up its input, and then waits for more.
  Load {
    name: "input",
    source: "top: read r1\nbeq r1, -1, top\nadd r2, r2, r1\njump top",
    memory_words: 4096,
    input_bytes: 50_000_000,
    max_steps: 2 * billion,
  },
]

fn summary(verdict: Verdict) -> Text {
  match verdict {
    :endless(found) => "endless, with period {found.period.with_commas()}"
    :waiting(found) => "waiting, with period {found.period.with_commas()}"
    :undecided => "undecided"
    :stopped(_) => "stopped"
  }
}

fn main() {
  names = Env.args()
  for load in loads {
    if not names.is_empty() and not names.any(name => name == load.name) { continue }

    var job = job_of(load.source, load.memory_words)
    job.feed(List.filled(load.input_bytes, u8(1)))
    start = Clock.monotonic()
    verdict = job.watch(load.max_steps)
    seconds = (Clock.monotonic() - start).float_seconds()
    steps = job.steps.with_commas().pad_start(14)
    rate = (F64(job.steps) / seconds / 1e6).to_fixed(0).pad_start(5)
    Console.print(
      "{load.name.pad_end(8)}{steps} steps {seconds.to_fixed(2).pad_start(6)} s {rate} M/s  {summary(verdict)}"
    )
  }
}
