import ./planner
import ./samples { Sketch }
import ./timeline

test "a stall in a dissolve is blamed on the shot whose drive is late" {
  drives = "drive fast 1GB/s seek 0ms\ndrive slow 10MB/s seek 0ms"
  clips = "clip a 1MB on fast\nclip b 1MB on slow"
  (outgoing, incoming, late) = each(("a", "b", 1), ("b", "a", 0))
  shots = "shot {outgoing} 0-2\ndissolve 3\nshot {incoming} 0-2"
  film = timeline.parse("rate 25\npool 2MB\n{drives}\n{clips}\n{shots}")
  plan = planner.make(film)
  expect find(film, plan)
    == [Stall { position: 1, delay: 100_000_000 }, Stall { position: 2, delay: 100_000_000 }]
  expect find(film, plan).all(stall => stall.shot(film, plan) == late)
}

test "a stall in a fade is blamed on the shot that isn't black" {
  (shots, late) =
    each(("black 3\ndissolve 3\nshot a 0-2", 1), ("shot a 0-2\ndissolve 3\nblack 3", 0))
  film = samples.on_one_drive("1MB", "10MB/s seek 0ms", shots)
  plan = planner.make(film)
  expect find(film, plan).map(stall => Int(stall.shot(film, plan))) == [late, late]
}

test "each stall ends when its shot's frame is ready" (sketch: Sketch) {
  film = sketch.film()
  plan = planner.make(film)
  found = find(film, plan)
  expect found.sum(stall => stall.delay) == plan.stall_time
  for stall in found {
    shot = film.shots[stall.shot(film, plan)]
    expect plan.reads.any(
      read => film.files[read.file].clip == shot.clip
        and read.number == shot.first + stall.position - shot.start
        and read.ready == plan.showings[stall.position].time
    )
  }
}
