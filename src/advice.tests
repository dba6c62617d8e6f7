import ./report
import ./samples { Sketch, on_one_drive }
import ./timeline

fn advised(film: Film) -> Advice? { find(film, planner.make(film)) }

test "a listed drive is used if it's fast enough, and only for the late part of a long shot" {
  // The pool makes up for the drive until about picture 740.
  film = on_one_drive("150MB", "20MB/s seek 0ms", "drive raid 200MB/s seek 5ms\nshot b 1000-1999")
  copies: List<File> = [File { clip: 1, drive: 1, first: 1500, last: 1999 }]
  expect advised(film) == Advice { new_drive: none, copies, stall_time: 0 }
}

test "a new drive is suggested if no listed one is fast enough, under a name that's free" {
  film = on_one_drive("2MB", "10MB/s seek 0ms", "drive ssd 12MB/s seek 0ms\nshot a 0-9")
  new_drive = Drive { name: "ssd2", bytes_per_second: 500_000_000, seek: 100_000 }
  copies: List<File> = [File { clip: 0, drive: 2, first: 0, last: 9 }]
  expect advised(film) == Advice { new_drive, copies, stall_time: 0 }
}

test "a drive with a high speed and a long seek doesn't hide a better one" {
  equipment = "rate 24000/1001\npool 14MB\ndrive raid 2400MB/s seek 41.666ms"
  clips = "clip a 3MB on raid\nclip b 3MB on raid"
  shots = "shot b 0-1\ndissolve 2\nshot a 1-2\nshot a 0-8"
  listed = each("", "drive stick 400MB/s seek 0.1ms")
  found = advised(timeline.parse("{equipment}\n{listed}\n{clips}\n{shots}"))
    else panic("a copy would help")
  expect found.stall_time == 0
  expect (found.new_drive is none) == (listed != "")
}

test "a pool with no room to read ahead stalls on any drive, and the report says so" {
  slow = on_one_drive("1MB", "10MB/s seek 0ms", "shot a 0-9")
  expect report.suggestion(slow, advised(slow))
    .starts_with("Copying 1 stretch (10MB) leaves 18ms of stalls, so try a larger pool too.\n")
  fast = on_one_drive("1MB", "1GB/s seek 0ms", "shot a 0-9")
  expect report.suggestion(fast, advised(fast))
    == "No copy was found that shortens the stalls. Try a larger pool.\n"
}

test "if nothing makes the film smooth, the copies that help most are suggested" {
  film = on_one_drive("1MB", "10MB/s seek 0ms", "drive stick 12MB/s seek 0ms\nshot a 0-9")
  expect advised(film)?.stall_time == 18_000_000

  // A new drive isn't suggested if a listed one does as well.
  equipped = on_one_drive("1MB", "10MB/s seek 0ms", "drive stick 500MB/s seek 0.1ms\nshot a 0-9")
  copies: List<File> = [File { clip: 0, drive: 1, first: 0, last: 9 }]
  expect advised(equipped) == Advice { new_drive: none, copies, stall_time: 18_000_000 }
}

test "pasting the suggested lines does just what the report says" (sketch: Sketch) {
  film = sketch.film()
  plan = planner.make(film)
  if plan.stall_time == 0 { return }
  found = find(film, plan)

  // With room for two of the largest pictures, a fast enough drive always keeps up.
  if film.pool >= 2 * samples.largest_picture(film) { expect found?.stall_time == 0 }

  if found is some(advice) {
    expect advice.stall_time < plan.stall_time
    expect advice.copies.any(file => file.drive == film.drives.size)
      == (advice.new_drive is not none)
  }

  lines = report.suggestion(film, found).lines().filter(line => line.starts_with("  "))
  pasted = timeline.parse(sketch.text() + lines.join("\n"))
  expect planner.make(pasted).stall_time == (found?.stall_time else plan.stall_time)
}

test "leaving out any one of the printed copy lines loses more time" (sketch: Sketch) {
  film = sketch.film()
  found = advised(film) else return
  lines = report.lines_to_add(film, found).lines()
  for line in lines {
    if not line.starts_with("  copy ") { continue }
    pasted = timeline.parse(sketch.text() + lines.filter(other => other != line).join("\n"))
    expect planner.make(pasted).stall_time > found.stall_time
  }
}

// The ticket's rule, as plainly as it can be put: weigh every line, and drop the largest spare one.
fn plainly_weighed(film: Film, take advice: Advice) -> Advice {
  loop {
    var spares = List<(Int, Advice)>()
    for file in advice.copies {
      copies = advice.copies.filter(other => other != file)
      is_used = copies.any(other => other.drive == film.drives.size)
      new_drive = if is_used { advice.new_drive } else { none }
      stall_time = planner.make(extended(film, new_drive, copies)).stall_time
      bytes = (file.last - file.first + 1) * film.clips[file.clip].frame_bytes
      if stall_time > advice.stall_time { continue }
      spares.push((bytes, Advice { new_drive, copies, stall_time }))
    }

    (_, lesser) = spares.sorted_by(spare => spare.0).last() else return advice
    advice = lesser
  }
}

test "the copies that stay are those that plain weighing leaves" (sketch: Sketch) {
  film = sketch.film()
  plan = planner.make(film)
  found = search_listed_then_new_drive(film, plan) else return
  expect find(film, plan) == plainly_weighed(film, found)
}

// Going once through the copies from largest to smallest would end with two others.
test "a copy that was needed goes next, if leaving out a smaller one makes it spare" {
  equipment = "rate 25\npool 12MB\ndrive usb 50MB/s seek 100ms"
  clips = "clip a 2MB on usb\nclip b 2MB on usb\nclip c 2MB on usb"
  opening = "shot c 0-9\nshot a 100-104\nshot c 200-204\ndissolve 2\nshot b 300-301"
  ending = "shot b 400-429\nshot c 500-501\nshot b 600-604"
  film = timeline.parse("{equipment}\n{clips}\n{opening}\n{ending}")
  found = advised(film) else panic("a copy would help")
  expect report.lines_to_add(film, found)
    == "  drive ssd 500MB/s seek 100us\n  copy a 100-104 to ssd\n  copy b 400-429 to ssd\n"
}

test "the new drive goes with its last copy, and the editor's own spare copy stays" {
  shots = "drive raid 200MB/s seek 0ms\nshot a 0-49\nshot b 0-0\ncopy c 0-9 to raid"
  film = on_one_drive("5MB", "10MB/s seek 0ms", shots)
  needed = File { clip: 0, drive: 1, first: 0, last: 49 }
  copies: List<File> = [needed, File { clip: 1, drive: 2, first: 0, last: 0 }]
  left = without_spares(film, Advice { new_drive: drive_to_get(film), copies, stall_time: 0 })
  expect left.applied_to(film).files == film.files + [needed]
  expect report.suggestion(film, left) == """
    Copying 1 stretch (50MB) makes it smooth.
    Add these lines to the end of the timeline:
      copy a 0-49 to raid

    """
}

// Each of these copies is of a frame that's never shown.
test "copies are weighed up to the limits, and no further" {
  (count, frames, left) = each((100, 2, 0), (101, 2, 101), (1, 500_000, 0), (1, 500_001, 1))
  film = on_one_drive("10MB", "50MB/s seek 0ms", "shot a 1-{frames}")
  copies = List.filled_by(count, first => File { clip: 1, drive: 0, first, last: first })
  expect without_spares(film, Advice { new_drive: none, copies, stall_time: 0 }).copies.size == left
}

test "the most extreme numbers are refused or planned, and never overflow" {
  rate = each("1000000000", "24", "1/10000000")
  (pool, frame) = each(("2B", "1B"), ("100000TB", "50000TB"), ("1000000TB", "50000TB"))
  speed = each("1B/s", "5GB/s", "1000000TB/s")
  seek = each("0s", "40000000s")
  equipment = "rate {rate}\npool {pool}\ndrive d {speed} seek {seek}\nclip a {frame} on d"
  shots = "shot a 1999999991-2000000000\ndissolve 5\nshot a 0-7\nshot a 20-20\nshot a 30-30"
  film = timeline.parse("{equipment}\n{shots}") catch timeline.Invalid(e) {
    expect e.message.contains("30 years")
    return
  }

  plan = planner.make(film)
  expect report.summary(film, plan).starts_with("Film:   15 pictures")
  expect (find(film, plan)?.stall_time else 0) <= plan.stall_time
}
