import ./planner
import ./samples { Edit, Sketch, on_one_drive }
import ./timeline

test "a run is three or more shots in a row that each last under a second" {
  brief = "shot b 0-23\n"
  long = "shot a 0-24\n"
  shots = brief.repeat(2) + long + brief.repeat(3) + long + brief.repeat(4)
  film = on_one_drive("10MB", "50MB/s seek 10ms", shots)
  expect find(film, planner.make(film)).map(run => (run.start, run.shots)) == [(73, 3), (170, 4)]
}

test "the pool is full before rapid cuts that the drive couldn't keep up with" {
  var shots = "shot a 0-199\n"
  for cut in 0..12 { shots.add("shot b {cut * 10}-{cut * 10 + 1}\n") }
  film = on_one_drive("30MB", "100MB/s seek 100ms", shots + "shot a 200-299")
  plan = planner.make(film)
  expect plan.stall_time == 0
  expect find(film, plan) == [Run { start: 200, shots: 12, buffered: 29_000_000 }]
}

// The slow drive has a minute with nothing else to do, and needs 8s to fill the pool. Its last read
// takes as long as two pictures, whose room can't be used again in time.
test "a slow drive that's idle before its rapid cuts fills the pool for them" {
  drives = "drive fast 400MB/s seek 1ms\ndrive slow 25MB/s seek 1ms"
  var shots = "clip a 2MB on fast\nclip b 2MB on slow\nshot a 0-1499\n"
  for cut in 0..9 { shots.add("shot b {cut * 100}-{cut * 100 + 11}\n") }
  film = timeline.parse("rate 25\npool 200MB\n{drives}\n{shots}")
  plan = planner.make(film)
  expect plan.stall_time == 0
  expect find(film, plan)[0].buffered >= 196_000_000
}

test "what's buffered matches a plain sum" (sketch: Sketch) {
  film = sketch.film()
  plan = planner.make(film)
  for run in find(film, plan) {
    time = plan.showings[run.start].time
    present = plan.reads.filter(read => read.ready <= time < read.discard)
    expect run.buffered == present.sum(read => film.clips[film.files[read.file].clip].frame_bytes)
  }
}

// A film that's sure to have a run of rapid cuts, with two long shots in which to fill the pool.
data Montage { lead: Edit, cuts: [Edit; 3], rest: Sketch }

fn Montage.film(self) -> Film {
  var edits: List<Edit> = [Edit { ..@lead, extra_frames: 12 }]
  for cut in @cuts {
    edits.push(Edit { ..cut, extra_frames: cut.extra_frames % 5 })
  }

  edits.extend(@rest.edits.first_items(8))
  Sketch { ..@rest, opening: Edit { ..@rest.opening, extra_frames: 12 }, edits, pace: :six }.film()
}

test "the runs match a plain search of the shots" (sketch: Sketch, montage: Montage) {
  for film in [sketch.film(), montage.film()] {
    brief = film.shots.map(shot => shot.length * film.rate.seconds < film.rate.pictures)
    var wanted = List<(Int, Int)>()
    for index, shot in film.shots {
      count = brief[index..].find(false) else brief.size - index
      if count >= 3 and (index == 0 or not brief[index - 1]) { wanted.push((shot.start, count)) }
    }

    expect find(film, planner.make(film)).map(run => (Int(run.start), Int(run.shots))) == wanted
  }
}

test "the pool is as full as the drives can make it in the planned order" (montage: Montage) {
  film = montage.film()
  plan = planner.make(film)
  stays = samples.earliest_stays(film, plan)
  runs = find(film, plan)
  expect runs.first()?.start == film.shots[2].start
  for run in runs {
    time = plan.showings[run.start].time
    expect run.buffered
      == stays.filter(stay => stay.ready <= time < stay.discard).sum(stay => stay.bytes)
  }
}

// This holds whatever the order. The picture that has just ended is gone, and nothing has had time
// to take its place.
test "drives with time to spare fill the pool to within a frame" (montage: Montage) {
  var film = montage.film()
  for edit drive in film.drives {
    drive.bytes_per_second = 600_000_000
    drive.seek /= 200
  }

  plan = planner.make(film)
  for run in find(film, plan) {
    waiting = plan.reads.filter(read => read.ready > plan.showings[run.start].time)
    largest = waiting.map(read => film.clips[film.files[read.file].clip].frame_bytes).max()
      else continue  // The rest of the film is in the pool.
    expect run.buffered + samples.bytes_at(film, run.start - 1) + largest > film.pool
  }
}
