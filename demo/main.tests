import system { FakeLog, FakeStdout }

test "only the almanac is killed" {
  var stdout = FakeStdout.new()
  code = with Console = edit stdout, Log = FakeLog.new() { main() }
  expect code == 0
  expect stdout.out.utf8_lossy().lines() == [
    "Catalog, after 1,000,000 steps: undecided, so let it run.",
    "Almanac, after 48 steps: kill it. It repeats every 17 steps, apart from [0].",
    "Newsletter, after 6 steps: it's waiting for input, which it looks for every 3 steps.",
    "An hour later, the editor says yes.",
    "Catalog, after 1,500,000 steps: it has finished.",
    "Newsletter, after 9 steps: it has finished.",
  ]
}
