// Checks that the time of a feed goes by the bytes that it's given, however many are queued.

import random
import /samples/jobs { job_of }

const mib = 1 << 20

// No piece that's timed has over 64 KiB, and so it needs a small part of this.
const time_limit = 50ms

// The machine may hold up any one call, so a feed is only too slow if it's so in each of these.
const attempts = 3

data TooSlow { name: Text, took: Duration }

// The job is fed `queued` bytes at once, and then pieces of these sizes. It takes some steps
// before each.
data Case { name: Str, queued: Size = 0, pieces: List<Size>, steps: Int = 0 }

fn Case.time_each_piece(self) -> List<Duration> {
  bytes = List.filled(max(@queued, mib), u8(1))
  var job = job_of("read r1\njump 0", 0)
  job.feed(bytes[..@queued])
  @pieces.map(size => {
    _ = job.watch(@steps)
    start = Clock.monotonic()
    job.feed(bytes[..size])
    Clock.monotonic() - start
  })
}

fn Case.check(self) {
  var best = @time_each_piece()
  for _ in 1..attempts {
    if best.all(took => took < time_limit) { break }
    for at, took in @time_each_piece() { best[at] = min(best[at], took) }
  }

  took = best.max() else panic("a case needs a piece")
  if took >= time_limit { fail TooSlow { name: @name, took } }
  Console.print("{@name}: {took} at most")
}

fn main() {
  // The queue goes through every size up to about 400 MiB, while the job reads from its front.
  var rng = random.new(1)
  pieces = List<Size>.filled_by(100_000, _ => rng.below(2 << rng.below(16)))
  Case { name: "pieces of any size", pieces, steps: 10 }.check()
  Case { name: "one more byte", queued: 512 * mib, pieces: [1] }.check()
  Case { name: "pieces of 64 KiB", pieces: List<Size>.filled(8193, 1 << 16) }.check()
}
