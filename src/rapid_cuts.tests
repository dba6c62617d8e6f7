import ./film { Clip, Drive, File, max_frames }
import ./model
import ./planner
import ./samples { FrameSize, Montage, Sketch, on_one_drive }
import ./timeline

test "a run is three or more shots in a row that each last under a second" {
  brief = "shot b 0-23\n"
  long = "shot a 0-24\n"
  shots = brief.repeat(2) + long + brief.repeat(3) + long + brief.repeat(4)
  film = on_one_drive("10MB", "50MB/s seek 10ms", shots)
  expect find(film, planner.make(film)).map(run => (run.start, run.shots)) == [(73, 3), (170, 4)]
}

test "brief black is one of the rapid cuts" {
  film = on_one_drive("10MB", "50MB/s seek 10ms", "black 2\nshot a 0-1\nblack 2\nblack 2")
  expect find(film, planner.make(film)) == [Run { start: 0, shots: 3, buffered: 2_000_000 }]
}

test "the pool is full before rapid cuts that the drive couldn't keep up with" {
  var shots = "shot a 0-199\n"
  for cut in 0..12 { shots.add("shot b {cut * 10}-{cut * 10 + 1}\n") }
  film = on_one_drive("30MB", "100MB/s seek 100ms", shots + "shot a 200-299")
  plan = planner.make(film)
  expect plan.stall_time == 0
  expect find(film, plan) == [Run { start: 200, shots: 12, buffered: 29_000_000 }]
}

// The slow drive has a minute with nothing else to do, and needs 8s to fill the pool. Its last read
// takes as long as two pictures, whose room can't be used again in time.
test "a slow drive that's idle before its rapid cuts fills the pool for them" {
  drives = "drive fast 400MB/s seek 1ms\ndrive slow 25MB/s seek 1ms"
  var shots = "clip a 2MB on fast\nclip b 2MB on slow\nshot a 0-1499\n"
  for cut in 0..9 { shots.add("shot b {cut * 100}-{cut * 100 + 11}\n") }
  film = timeline.parse("rate 25\npool 200MB\n{drives}\n{shots}")
  plan = planner.make(film)
  expect plan.stall_time == 0
  expect find(film, plan)[0].buffered >= 196_000_000
}

test "what's buffered matches a plain sum" (sketch: Sketch) {
  film = sketch.film()
  plan = planner.make(film)
  for run in find(film, plan) {
    time = plan.showings[run.start].time
    present = plan.reads.filter(read => read.ready <= time < read.discard)
    expect run.buffered == present.sum(read => film.clips[film.files[read.file].clip].frame_bytes)
  }
}

test "the runs match a plain search of the shots" (sketch: Sketch, montage: Montage) {
  for film in [sketch.film(), montage.film()] {
    brief = film.shots.map(shot => shot.length * film.rate.seconds < film.rate.pictures)
    var wanted = List<(Int, Int)>()
    for index, shot in film.shots {
      count = brief[index..].find(false) else brief.size - index
      if count >= 3 and (index == 0 or not brief[index - 1]) { wanted.push((shot.start, count)) }
    }

    expect find(film, planner.make(film)).map(run => (Int(run.start), Int(run.shots))) == wanted
  }
}

test "the pool is as full as the drives can make it in the planned order" (montage: Montage) {
  film = montage.film()
  plan = planner.make(film)
  stays = model.earliest_stays(film, plan)
  runs = find(film, plan)
  expect runs.first()?.start == film.shots[2].start
  for run in runs {
    time = plan.showings[run.start].time
    expect run.buffered
      == stays.filter(stay => stay.ready <= time < stay.discard).sum(stay => stay.bytes)
  }
}

// This holds whatever the order. The picture that has just ended is gone, and nothing has had time
// to take its place.
test "drives with time to spare fill the pool to within a frame" (montage: Montage) {
  var film = montage.film()
  for edit drive in film.drives {
    drive.bytes_per_second = 600_000_000
    drive.seek /= 200
  }

  plan = planner.make(film)
  for run in find(film, plan) {
    waiting = plan.reads.filter(read => read.ready > plan.showings[run.start].time)
    largest = waiting.map(read => film.clips[film.files[read.file].clip].frame_bytes).max()
      else continue  // The rest of the film is in the pool.
    expect run.buffered + model.bytes_at(film, run.start - 1) + largest > film.pool
  }
}

// The montage from its rapid cuts on, after an opening shot that has a quick drive to itself. No
// drawn drive needs 12 pictures for a read, so the others have time to read all that they have. It
// ends before there could be a second run, which would compete for the pool.
fn Montage.after_a_rest(self, frame_bytes: Int) -> Film {
  var film = @film()
  cuts = copy film.shots[2..].first_items(6)
  length = 12 * cuts.sum(shot => shot.length)
  clip = film.clips.size
  film.files.push(File { clip, drive: film.drives.size, first: 0, last: max_frames })
  film.clips.push(Clip { name: "opening", frame_bytes })
  film.drives.push(Drive { name: "quick", bytes_per_second: 600_000_000, seek: 0 })
  film.pool += 2 * frame_bytes
  film.shots = [Shot { clip, first: 0, length, start: 0 }]
  for shot in cuts {
    film.shots.push(Shot { ..shot, start: shot.start - cuts[0].start + length })
  }

  film
}

// This doesn't take the order as given. What isn't buffered is two frames of the opening shot, a
// read that's under way on each other drive, and a gap that's too small for one more.
test "idle drives fill the pool, however slow they are" (montage: Montage, opening: FrameSize) {
  film = montage.after_a_rest(opening.bytes)
  plan = planner.make(film)
  run = find(film, plan)[0]
  if plan.reads.all(read => read.ready <= plan.showings[run.start].time) { return }

  var largest = List.filled(film.drives.size - 1, 0)  // by drive
  for read in plan.reads {
    if edit largest.get(film.files[read.file].drive) is some(bytes) {
      bytes = max(bytes, film.frame_bytes(read.file))
    }
  }

  gap = largest.max() else panic("a montage has a drive")
  expect run.buffered + 2 * opening.bytes + largest.sum() + gap > film.pool
}
