// Feeds a job pieces of any size, at any point of its reading.

import random
import /samples/jobs { job_of }
import ./helpers/watching { watch_until }

test "a job reads just the bytes that it was fed, in order" {
  set_time_limit(120s)
  var rng = random.new(u64(each(0..10))), fed = List<u8>()
  var job =
    job_of("top: read r1\nbeq r1, -1, top\nstore r1, [r2]\nadd r2, r2, 1\njump top", 1 << 21)
  for _ in 0..10 {
    // A queue is likeliest to go wrong at a power of two.
    size = (1 << [0, 4, 15, 16, 17][rng.below(5)]) - 1 + rng.below(3)
    piece = rng.bytes(size)
    job.feed(piece)
    fed.extend(piece)
    _ = job.watch(rng.below(1 << rng.below(21)))
  }

  expect watch_until(edit job, 10_000_000, [100_000]) is :waiting(_)
  expect job.memory()[..job.registers()[2]] == fed.map(byte => u32(byte))
}
