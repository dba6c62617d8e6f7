test "a picture's time doesn't drift at a fractional rate" {
  rate = Rate { pictures: 24000, seconds: 1001 }
  expect rate.due(0) == 0
  expect rate.due(1) == 41_708_333
  expect rate.due(24000) == 1001 * second
}

test "a transfer is never rounded in the drive's favor" {
  drive = Drive { name: "slow", bytes_per_second: 3, seek: 0 }
  expect drive.transfer_time(1) == 333_333_334
  expect drive.transfer_time(3) == second
}
