import ./report
import ./samples { on_one_drive }
import ./timeline

test "a listed drive is used if it's fast enough, and only for the late part of a long shot" {
  // The pool makes up for the drive until about picture 740.
  film = on_one_drive("150MB", "20MB/s seek 0ms", "drive raid 200MB/s seek 5ms\nshot b 1000-1999")
  copies: List<File> = [File { clip: 1, drive: 1, first: 1500, last: 1999 }]
  expect advised(film) == Advice { new_drive: none, copies, stall_time: 0 }
}

test "a new drive is suggested if no listed one is fast enough, under a name that's free" {
  film = on_one_drive("2MB", "10MB/s seek 0ms", "drive ssd 12MB/s seek 0ms\nshot a 0-9")
  new_drive = Drive { name: "ssd2", bytes_per_second: 500_000_000, seek: 100_000 }
  copies: List<File> = [File { clip: 0, drive: 2, first: 0, last: 9 }]
  expect advised(film) == Advice { new_drive, copies, stall_time: 0 }
}

test "a drive with a high speed and a long seek doesn't hide a better one" {
  equipment = "rate 24000/1001\npool 14MB\ndrive raid 2400MB/s seek 41.666ms"
  clips = "clip a 3MB on raid\nclip b 3MB on raid"
  shots = "shot b 0-1\ndissolve 2\nshot a 1-2\nshot a 0-8"
  listed = each("", "drive stick 400MB/s seek 0.1ms")
  found = advised(timeline.parse("{equipment}\n{listed}\n{clips}\n{shots}"))
    else panic("a copy would help")
  expect found.stall_time == 0
  expect (found.new_drive is none) == (listed != "")
}

test "a pool with no room to read ahead stalls on any drive, and the report says so" {
  slow = on_one_drive("1MB", "10MB/s seek 0ms", "shot a 0-9")
  expect report.suggestion(slow, advised(slow))
    .starts_with("Copying 1 stretch (10MB) leaves 18ms of stalls, so try a larger pool too.\n")
  fast = on_one_drive("1MB", "1GB/s seek 0ms", "shot a 0-9")
  expect report.suggestion(fast, advised(fast))
    == "No copy was found that shortens the stalls. Try a larger pool.\n"
}

test "if nothing makes the film smooth, the copies that help most are suggested" {
  film = on_one_drive("1MB", "10MB/s seek 0ms", "drive stick 12MB/s seek 0ms\nshot a 0-9")
  expect advised(film)?.stall_time == 18_000_000

  // A new drive isn't suggested if a listed one does as well.
  equipped = on_one_drive("1MB", "10MB/s seek 0ms", "drive stick 500MB/s seek 0.1ms\nshot a 0-9")
  copies: List<File> = [File { clip: 0, drive: 1, first: 0, last: 9 }]
  expect advised(equipped) == Advice { new_drive: none, copies, stall_time: 18_000_000 }
}
