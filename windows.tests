// Windows whose checkpoint has just begun one of 1,024 steps.
fn grown() -> Windows {
  var windows = Windows.new()
  for _ in 0..10 { _ = windows.advance(windows.stretch, :end_of_stretch) }
  windows
}

test "checkpoints that writes move share a window, and the next is twice as long as they stood" {
  var windows = grown()
  expect windows.advance(1000, :write) is none and windows.stretch == 1024
  expect windows.advance(1024, :end_of_stretch) == 2024 and windows.stretch == 4048
}

test "a write at a match begins a window of two or three laps, and not always the same" {
  var windows = grown()
  for length in [6, 7, 8, 6] {
    expect windows.advance(3, :write_at_match) == 3 and windows.stretch == length
  }
}

test "after most writes, the checkpoint moves again halfway through the shorter of two gaps" {
  var windows = grown()

  // The first gap goes back to the beginning of the search.
  for (gap, stretch) in [(100, 1024), (200, 99), (60, 1024), (80, 29), (40, 19)] {
    expect windows.advance(1, :end_of_stretch) is none
    expect windows.advance(gap - 1, :write) is none and windows.stretch == stretch
  }
}
