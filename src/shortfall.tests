import ./planner
import ./samples { Sketch, on_one_drive }

// The last of 100 frames is due 3.96s after the first. The 90 that aren't in the pool take 9s.
test "a slow shot is sure to lose what the pool can't make up, however idle the drive was before" {
  before = each("", "drive ssd 1GB/s seek 0ms\nclip d 1MB on ssd\nshot d 0-199\n")
  film = on_one_drive("10MB", "10MB/s seek 0ms", "{before}shot a 0-99")
  expect 5_039_999_000 < least_stall_time(film) <= 5_040_000_000
}

test "a frame that's shown again needn't be read again" {
  expect least_stall_time(on_one_drive("10MB", "1MB/s seek 0ms", "shot a 0-9\n".repeat(20))) == 0
}

test "no plan loses less" (sketch: Sketch) {
  film = sketch.film()
  expect least_stall_time(film) <= planner.make(film).stall_time
}
