import ./model
import ./planner
import ./samples { Sketch }

test "no read or picture waits longer than it has to, and no frame lingers" (sketch: Sketch) {
  film = sketch.film()
  made = planner.make(film)
  stays = model.earliest_stays(film, made)
  expect made.reads.map(read => (read.ready, read.discard))
    == stays.map(stay => (stay.ready, stay.discard))
  expect made.seeks == stays.count(stay => stay.seeks)

  // Playback waits for every read that the empty pool has room for, or until the wait is over.
  var due = stays.filter(stay => stay.has_room_at == 0).map(stay => stay.ready).max() else 0
  if film.wait is some(wait) and wait < due { due = wait }
  for position, showing in made.showings {
    for read in model.reads_of(showing) { due = max(due, stays[read].ready) }
    expect showing.time == due
    due = showing.time + film.rate.due(position + 1) - film.rate.due(position)
  }
}

// The stalls' shots, the advice and the CSV all find a picture's reads this way.
test "each showing names the reads of its outgoing and incoming frames" (sketch: Sketch) {
  film = sketch.film()
  made = planner.make(film)
  sources = made.reads.map(read => (Int(film.files[read.file].clip), Int(read.number)))
  for position, showing in made.showings {
    wanted = model.frames_at(film, position)
    expect showing.reads.map(reads => sources[reads[0]]) == wanted.first()
    expect showing.reads.map(reads => sources[reads[1]]) == wanted.last()
  }
}
