// A slow, plain model of what a film shows and how long its reads take, for the tests of other
// modules. It works from the shots and the drives alone, and mustn't call the code that it checks.
import ./film { Film }
import ./plan { Plan, Showing }

// The clip and number of each frame on the screen at a position, straight from the shots.
pub fn frames_at(film: Film, position: Int) -> List<(Int, Int)> {
  film.shots
    .filter(shot => shot.start <= position < shot.start + shot.length)
    .filter_map(shot => (Int(try shot.clip), shot.first + position - shot.start))
}

// The bytes of the different frames on the screen at a position.
pub fn bytes_at(film: Film, position: Int) -> Int {
  Set.of(frames_at(film, position)).keys().sum(((clip, _)) => film.clips[clip].frame_bytes)
}

pub fn largest_picture(film: Film) -> Int {
  List.filled_by(film.length(), position => bytes_at(film, position)).max() else 0
}

// The file that a frame is read from, which is the last one that has it.
pub fn file_of(film: Film, clip: Int, number: Int) -> Int {
  film.files.find_last_where(file => file.clip == clip and file.first <= number <= file.last)
    else panic("a clip's own file has all of its frames")
}

// The indexes of the reads of its outgoing and incoming frames, or an empty list for black.
pub fn reads_of(showing: Showing) -> List<Int> {
  reads = showing.reads else return []
  reads.map(read => Int(read))
}

pub data Stay { bytes: Int, has_room_at: Int, seeks: Bool, ready: Int, discard: Int }

// The soonest that each of a plan's reads could be ready, in the planned order, by the rules in
// NOTES.md. It uses the times of the plan's pictures, and none of the times of its reads.
pub fn earliest_stays(film: Film, plan: Plan) -> List<Stay> {
  var stays = List<Stay>()
  for index, read in plan.reads {
    file = film.files[read.file]
    drive = film.drives[file.drive]
    bytes = film.clips[file.clip].frame_bytes
    last = plan.showings.find_last_where(showing => reads_of(showing).has(index))
      else panic("a frame is read and never shown")
    discard = plan.showings[last].time + film.rate.due(last + 1) - film.rate.due(last)

    // It has room once enough of the frames ahead of it in the order have been shown.
    var has_room_at = stays.last()?.has_room_at else 0
    loop {
      held = stays.filter(stay => stay.discard > has_room_at)
      if held.sum(stay => stay.bytes) + bytes <= film.pool { break }
      has_room_at = held.map(stay => stay.discard).min() else panic("a frame is too large")
    }

    var start = has_room_at, seeks = true
    ahead = plan.reads[..index]
    if ahead.find_last_where(other => film.files[other.file].drive == file.drive) is some(before) {
      start = max(start, stays[before].ready)
      seeks = ahead[before].file != read.file or ahead[before].number + 1 != read.number
    }

    transfer = (bytes * 1_000_000_000).ceil_div(drive.bytes_per_second)
    ready = start + transfer + if seeks { drive.seek } else { 0 }
    stays.push(Stay { bytes, has_room_at, seeks, ready, discard })
  }

  stays
}
