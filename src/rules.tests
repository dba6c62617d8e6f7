import ./model
import ./planner
import ./samples { Sketch, on_one_drive }

// The pool holds two frames, and the plan has no time or room to spare. The reads are of a0, a1, b7
// and b8, and the second picture is the dissolve.
fn tight_film() -> Film {
  on_one_drive("2MB", "50MB/s seek 50ms", "shot a 0-1\ndissolve 1\nshot b 7-8")
}

fn accepts(change: fn(edit Plan)) -> Bool {
  var changed = planner.make(tight_film())
  change(edit changed)
  check(tight_film(), changed)
}

test "the unchanged plan is accepted" {
  expect accepts((edit _plan) => {})
}

test "a pool that overflows for one nanosecond, or by one byte, is rejected" {
  expect not accepts((edit changed) => changed.reads[0].discard += 1)
  expect not check(Film { ..tight_film(), pool: 1_999_999 }, planner.make(tight_film()))
}

test "a frame that's discarded early or shown early is rejected" {
  index = each(0..4)
  expect not accepts((edit changed) => changed.reads[index].discard -= 1)
  expect not accepts((edit changed) => {
    changed.showings[2].time -= 1
    changed.stall_time -= 1
  })
}

test "a dissolve that lacks either frame is rejected" {
  only = u32(each(1, 2))
  expect not accepts((edit changed) => changed.showings[1].reads = [only, only])
}

test "a read that's too quick, or overlaps another on its drive, is rejected" {
  index = each(0..4)
  expect not accepts((edit changed) => changed.reads[index].ready -= 1)
  expect not accepts((edit changed) => changed.reads[1].start -= 1)
}

test "a wrong or missing frame is rejected" {
  expect not accepts((edit changed) => changed.reads[0].file = 2)
  expect not accepts((edit changed) => changed.reads[0].file = 3)
  expect not accepts((edit changed) => changed.reads.truncate(3))
  expect not accepts((edit changed) => changed.showings.truncate(2))
  expect not accepts((edit changed) => for edit read in changed.reads { read.number += 1 })
}

test "a frame that no shot has there is rejected, in black or beside the right one" {
  roomy = on_one_drive("1GB", "50MB/s seek 50ms", "shot a 0-1\nblack 1\nshot a 0-1")
  var changed = planner.make(roomy)
  expect check(roomy, changed)
  changed.showings[each(1, 2)].reads = [0, 1]
  expect not check(roomy, changed)
}

test "a shot that's shown as black is rejected" {
  position = each(0..3)
  expect not accepts((edit changed) => changed.showings[position].reads = none)
}

test "a frame has to come from the last file that has it" {
  shots = "shot a 4-6"
  made = planner.make(on_one_drive("2MB", "50MB/s seek 50ms", "copy a 0-9 to usb\n{shots}"))
  (later, is_accepted) = each(
    ("a 0-3", true),
    ("a 0-4", false),
    ("a 5-5", false),
    ("a 6-9", false),
    ("a 7-9", true),
    ("b 0-9", true),
  )

  copies = "copy a 0-9 to usb\ncopy {later} to usb"
  expect check(on_one_drive("2MB", "50MB/s seek 50ms", "{copies}\n{shots}"), made) == is_accepted
}

test "a plan that ignores the copies is accepted only if none has its frames" (sketch: Sketch) {
  film = sketch.film()
  made = planner.make(Sketch { ..sketch, copies: [] }.film())
  expect check(film, made)
    == made.reads.all(read => model.file_of(film, read.file, read.number) == read.file)
}

test "playback that starts before the wait is over, or needlessly after it, is rejected" {
  film = on_one_drive("1GB", "50MB/s seek 50ms", "wait 80ms\n{each("", "black 1")}\nshot a 0-9")
  made = planner.make(film)
  expect check(film, made)
  expect not check(Film { ..film, wait: none }, made)
  expect not check(Film { ..film, wait: each(79_999_999, 80_000_001) }, made)
}

test "a picture that's cut short by the next is rejected" {
  roomy = on_one_drive("1GB", "50MB/s seek 50ms", "shot a 0-1")
  var changed = planner.make(roomy)
  changed.showings[1].time -= 1
  changed.stall_time -= 1
  expect not check(roomy, changed)
}

test "a stall time that isn't what the showings lose is rejected" {
  expect planner.make(tight_film()).stall_time > 1
  expect not accepts((edit changed) => changed.stall_time = 0)
  expect not accepts((edit changed) => changed.stall_time += each(-1, 1))
}

test "a picture after the end of the film is rejected" {
  expect not accepts((edit changed) => changed.showings.push(Showing {
    ..changed.showings[2],
    time: changed.showings[2].time + 40_000_000,
  }))
}

// The claims allow a check that rejects everything, and a planner that always panics.
test "every film gets a plan that's accepted" (sketch: Sketch) {
  expect check(sketch.film(), planner.make(sketch.film()))
}
