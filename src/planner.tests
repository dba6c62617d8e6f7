import ./samples { on_one_drive }

const ms = 1_000_000

test "a small plan, worked by hand" {
  // A frame takes 20ms to transfer and 40ms to show. The pool holds two.
  made = make(on_one_drive("2MB", "50MB/s seek 50ms", "shot a 0-2\nshot b 7-8"))
  expect made.reads.map(read => (read.start / ms, read.ready / ms, read.discard / ms))
    == [(0, 70, 130), (70, 90, 170), (130, 150, 210), (170, 240, 280), (240, 260, 320)]
  expect made.showings.map(showing => showing.time / ms) == [90, 130, 170, 240, 280]
  expect made.seeks == 2 and made.stall_time == 30 * ms
}

test "a frame that's ready just as it's due isn't a stall" {
  shots = "shot a 0-2\nshot b 7-8"
  expect make(on_one_drive("2MB", "50MB/s seek 20ms", shots)).stall_time == 0
  expect make(on_one_drive("2MB", "50MB/s seek 20.000001ms", shots)).stall_time == 1
}

test "the pool has to hold both frames of a dissolve" {
  shots = "shot a 0-2\ndissolve 1\nshot b 7-8"
  expect make(on_one_drive("1999999B", "50MB/s seek 10ms", shots)) fails PoolTooSmall {
    position: 2,
    bytes: 2_000_000,
  }

  expect make(on_one_drive("2MB", "50MB/s seek 10ms", shots)).showings.size == 4
}
