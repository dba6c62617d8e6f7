import ./footage
import ./plan { Plan }
import ./playback
import ./rules
import ./samples { Sketch, Tiny, on_one_drive }
import ./timeline

fn planned(film: Film, patience: Int, crowded: Int = 0) -> Plan {
  expanded = footage.expand(film)
  chosen = loads.choose(expanded, film.pool)
  order = order_reads(film, expanded, chosen, Tuning { patience, crowded })
  playback.simulate(film, expanded, chosen, order)
}

// In display order, each of these pictures would take 80ms to read, and only 40ms to show.
test "a dissolve on one drive is read in groups" {
  film = on_one_drive("30MB", "100MB/s seek 30ms", "shot a 0-299\ndissolve 200\nshot b 0-299")
  expect planned(film, each(0, 15_000_000)).stall_time == 0
}

test "patience saves seeks even where the drive could afford them" {
  film = on_one_drive("40MB", "1GB/s seek 1ms", "shot a 0-99\ndissolve 100\nshot b 0-99")
  expect planned(film, 0).seeks >= 100
  expect planned(film, 20_000_000).seeks <= 20
}

test "intercut and reordered shots are each read in one pass" {
  shots = "shot a 4-5\nshot b 0-1\nshot a 2-3\nshot b 2-3\nshot a 0-1\nshot b 4-5"
  made = planned(on_one_drive("1GB", "50MB/s seek 10ms", shots), 500_000_000)
  expect made.reads.map(read => read.number) == [0, 1, 2, 3, 4, 5, 0, 1, 2, 3, 4, 5]
  expect made.seeks == 2
}

// The slow drive needs 4s for its shot, so it has to start long before the fast one's later frames.
test "a slow drive starts early, while a fast one plays" {
  drives = "drive fast 1GB/s seek 0ms\ndrive slow 5MB/s seek 0ms"
  clips = "clip a 1MB on fast\nclip b 1MB on slow"
  film = timeline.parse("rate 25\npool 20MB\n{drives}\n{clips}\nshot a 0-199\nshot b 0-19")
  expect planned(film, 0).stall_time == 0
}

// The cuts take 2.2s to read. The pool covers 0.8s, and they last for 1s themselves.
test "rapid cuts are read early, between top-ups of the shot before them" {
  var shots = "shot a 0-199\n"
  for cut in 0..24 { shots.add("shot c {cut * 10}-{cut * 10}\n") }
  film = on_one_drive("20MB", "100MB/s seek 80ms", shots + "shot b 0-99")
  expect planned(film, 0, crowded: film.pool).stall_time > 0
  expect planned(film, 10_000_000, crowded: 10_000_000).stall_time == 0
}

test "playback can follow the order, whatever the tuning" (sketch: Sketch, thirds: [Tiny; 2]) {
  film = sketch.film()
  expect rules.check(film, planned(film, film.pool * thirds[0] / 3, film.pool * thirds[1] / 3))
}
