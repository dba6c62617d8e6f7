import ./report
import ./samples { Sketch, on_one_drive }
import ./timeline

test "leaving out any one of the printed copy lines loses more time" (sketch: Sketch) {
  film = sketch.film()
  found = advised(film) else return
  lines = report.lines_to_add(film, found).lines()
  for line in lines {
    if not line.starts_with("  copy ") { continue }
    pasted = timeline.parse(sketch.text() + lines.filter(other => other != line).join("\n"))
    expect planner.make(pasted).stall_time > found.stall_time
  }
}

// A slow model of the weighing, from NOTES.md's rule for spare lines: weigh every line, drop the
// spare one with the most bytes, or the later on a tie, and start again.
fn plainly_weighed(film: Film, take advice: Advice) -> Advice {
  loop {
    var spares = List<(Int, Advice)>()
    for file in advice.copies {
      copies = advice.copies.filter(other => other != file)
      is_used = copies.any(other => other.drive == film.drives.size)
      new_drive = if is_used { advice.new_drive } else { none }
      stall_time = planner.make(extended(film, new_drive, copies)).stall_time
      bytes = (file.last - file.first + 1) * film.clips[file.clip].frame_bytes
      if stall_time > advice.stall_time { continue }
      spares.push((bytes, Advice { new_drive, copies, stall_time }))
    }

    (_, lesser) = spares.sorted_by(spare => spare.0).last() else return advice
    advice = lesser
  }
}

test "the copies that stay are those that plain weighing leaves" (sketch: Sketch) {
  film = sketch.film()
  plan = planner.make(film)
  found = search_listed_then_new_drive(film, plan) else return
  expect find(film, plan) == plainly_weighed(film, found)
}

// Going once through the copies from largest to smallest would end with two others.
test "a copy that was needed goes next, if leaving out a smaller one makes it spare" {
  equipment = "rate 25\npool 12MB\ndrive usb 50MB/s seek 100ms"
  clips = "clip a 2MB on usb\nclip b 2MB on usb\nclip c 2MB on usb"
  opening = "shot c 0-9\nshot a 100-104\nshot c 200-204\ndissolve 2\nshot b 300-301"
  ending = "shot b 400-429\nshot c 500-501\nshot b 600-604"
  film = timeline.parse("{equipment}\n{clips}\n{opening}\n{ending}")
  found = advised(film) else panic("a copy would help")
  expect report.lines_to_add(film, found)
    == "  drive ssd 500MB/s seek 100us\n  copy a 100-104 to ssd\n  copy b 400-429 to ssd\n"
}

test "the new drive goes with its last copy, and the editor's own spare copy stays" {
  shots = "drive raid 200MB/s seek 0ms\nshot a 0-49\nshot b 0-0\ncopy c 0-9 to raid"
  film = on_one_drive("5MB", "10MB/s seek 0ms", shots)
  needed = File { clip: 0, drive: 1, first: 0, last: 49 }
  copies: List<File> = [needed, File { clip: 1, drive: 2, first: 0, last: 0 }]
  left = without_spares(film, Advice { new_drive: drive_to_get(film), copies, stall_time: 0 })
  expect left.applied_to(film).files == film.files + [needed]
  expect report.suggestion(film, left) == """
    Copying 1 stretch (50MB) makes it smooth.
    Add these lines to the end of the timeline:
      copy a 0-49 to raid

    """
}

// Each of these copies is of a frame that's never shown.
test "copies are weighed up to the limits, and no further" {
  (count, frames, left) = each((100, 2, 0), (101, 2, 101), (1, 500_000, 0), (1, 500_001, 1))
  film = on_one_drive("10MB", "50MB/s seek 0ms", "shot a 1-{frames}")
  copies = List.filled_by(count, first => File { clip: 1, drive: 0, first, last: first })
  expect without_spares(film, Advice { new_drive: none, copies, stall_time: 0 }).copies.size == left
}
