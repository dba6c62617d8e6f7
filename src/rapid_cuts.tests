import ./planner
import ./samples { Sketch, on_one_drive }

test "a run is three or more shots in a row that each last under a second" {
  brief = "shot b 0-23\n"
  long = "shot a 0-24\n"
  shots = brief.repeat(2) + long + brief.repeat(3) + long + brief.repeat(4)
  film = on_one_drive("10MB", "50MB/s seek 10ms", shots)
  expect find(film, planner.make(film)).map(run => (run.start, run.shots)) == [(73, 3), (170, 4)]
}

test "the pool is full before rapid cuts that the drive couldn't keep up with" {
  var shots = "shot a 0-199\n"
  for cut in 0..12 { shots.add("shot b {cut * 10}-{cut * 10 + 1}\n") }
  film = on_one_drive("30MB", "100MB/s seek 100ms", shots + "shot a 200-299")
  plan = planner.make(film)
  expect plan.stall_time == 0
  expect find(film, plan) == [Run { start: 200, shots: 12, buffered: 29_000_000 }]
}

test "what's buffered matches a plain sum" (sketch: Sketch) {
  film = sketch.film()
  plan = planner.make(film)
  for run in find(film, plan) {
    time = plan.showings[run.start].time
    present = plan.reads.filter(read => read.ready <= time < read.discard)
    expect run.buffered == present.sum(read => film.clips[film.files[read.file].clip].frame_bytes)
  }
}
