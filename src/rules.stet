// What it means for a plan to be safe, and a check that's proved to accept only such plans.
//
// The check reads just the film and the plan, and none of the planner's tables. So the planner can
// be changed freely, and at worst its plan is rejected.
import ./film { ByteCount, Film, Shot, second, shots_show }
import ./plan { Plan, Read, Showing }

pub spec fn is_safe(film: Film, plan: Plan) -> Bool {
  reads_exist(film, plan.reads)
    and reads_latest_copies(film, plan.reads)
    and stays_within_pool(film, plan.reads)
    and obeys_drives(film, plan.reads)
    and supplies_every_shot(film, plan)
    and shows_nothing_else(film, plan)
    and starts_when_due(film, plan)
    and shows_in_turn(film, plan.showings)
    and states_its_stall_time(film, plan)
}

// Every read is of a frame that its file has, and the frame is kept until it has been read.
spec fn reads_exist(film: Film, reads: [Read]) -> Bool {
  every read in reads { exists(film, read) }
}

spec fn exists(film: Film, read: Read) -> Bool {
  film.files.get(read.file) is some(file)
    and file.clip < film.clips.size
    and file.drive < film.drives.size
    and file.first <= read.number <= file.last
    and 0 <= read.start <= read.ready <= read.discard
}

// No read is from a file whose frame a later file has too.
spec fn reads_latest_copies(film: Film, reads: [Read]) -> Bool {
  every index, file in film.files {
    every read in reads {
      if read.file < index and film.files[read.file].clip == file.clip {
        not (file.first <= read.number <= file.last)
      }
    }
  }
}

pub spec fn size_of(film: Film, read: Read) -> Int {
  file = film.files.get(read.file) else return 0
  clip = film.clips.get(file.clip) else return 0
  clip.frame_bytes
}

spec fn bytes_held(film: Film, reads: [Read], time: Int) -> Int {
  reads.sum(read => if read.start <= time < read.discard { size_of(film, read) } else { 0 })
}

spec fn stays_within_pool(film: Film, reads: [Read]) -> Bool {
  every time: Int { bytes_held(film, reads, time) <= film.pool }
}

spec fn drive_of(film: Film, read: Read) -> Int {
  file = film.files.get(read.file) else return -1
  file.drive
}

// The last of these reads that uses the drive.
spec fn latest_on(film: Film, reads: [Read], drive: Int) -> Read? {
  last = reads.last() else return none
  if drive_of(film, last) == drive { last } else { latest_on(film, reads[..reads.size - 1], drive) }
}

// The read waits for the drive's previous one, and is allowed time for its transfer and any seek.
spec fn has_enough_time(film: Film, previous: Read?, read: Read) -> Bool {
  drive = film.drives.get(drive_of(film, read)) else return false
  if previous is some(earlier) and read.start < earlier.ready { return false }
  is_next = previous is some(earlier)
    and earlier.file == read.file
    and Int(earlier.number) + 1 == read.number
  seek = if is_next { 0 } else { drive.seek }
  (read.ready - read.start - seek) * drive.bytes_per_second >= size_of(film, read) * second
}

spec fn obeys_drives(film: Film, reads: [Read]) -> Bool {
  every index in 0..reads.size {
    has_enough_time(
      film,
      latest_on(film, reads[..index], drive_of(film, reads[index])),
      reads[index],
    )
  }
}

pub spec fn due(film: Film, position: Int) -> Int {
  position * film.rate.seconds * second / film.rate.pictures
}

// The read holds the shot's frame for all the time that the picture at this position is shown.
spec fn supplies(film: Film, plan: Plan, read: Read, shot: Shot, position: Int) -> Bool {
  showing = plan.showings.get(position) else return false
  file = film.files.get(read.file) else return false
  file.clip == shot.clip
    and read.number == shot.first + position - shot.start
    and read.ready <= showing.time
    and showing.time + due(film, position + 1) - due(film, position) <= read.discard
}

// The reads that make up the picture at this position. Black has none.
spec fn reads_shown(plan: Plan, position: Int) -> [Read] {
  showing = plan.showings.get(position) else return []
  [outgoing, incoming] = showing.reads else return []
  if outgoing >= plan.reads.size or incoming >= plan.reads.size { return [] }
  [plan.reads[outgoing], plan.reads[incoming]]
}

spec fn is_supplied(film: Film, plan: Plan, shot: Shot, position: Int) -> Bool {
  any read in reads_shown(plan, position) { supplies(film, plan, read, shot, position) }
}

// Both shots of a dissolve cover its positions, so this puts their frames in the pool together.
spec fn supplies_every_shot(film: Film, plan: Plan) -> Bool {
  every shot in film.shots {
    every position in shot.start..shot.start + shot.length {
      shot.clip is none or is_supplied(film, plan, shot, position)
    }
  }
}

spec fn is_frame_of(film: Film, read: Read, shot: Shot, position: Int) -> Bool {
  file = film.files.get(read.file) else return false
  file.clip == shot.clip
    and shot.start <= position < shot.start + shot.length
    and read.number == shot.first + position - shot.start
}

// No picture has a frame that isn't in a shot there, so black stays black.
spec fn shows_nothing_else(film: Film, plan: Plan) -> Bool {
  every position in 0..plan.showings.size {
    every read in reads_shown(plan, position) {
      any shot in film.shots { is_frame_of(film, read, shot, position) }
    }
  }
}

// Whether the plan puts that frame of the named clip on the screen at that position.
pub spec fn shows(film: Film, plan: Plan, position: Int, name: Str, number: Int) -> Bool {
  any read in reads_shown(plan, position) {
    film.files.get(read.file) is some(file)
      and film.clips.get(file.clip) is some(clip)
      and clip.name == name
      and read.number == number
  }
}

pub proof fn shows_just_the_shots(film: Film, plan: Plan, position: Int, name: Str, number: Int) {
  require is_safe(film, plan)
  claim shows(film, plan, position, name, number)
    == shots_show(film.shots, film.clips, position, name, number)
}

// Playback begins in the middle of a read only if the wait is over. It begins later than the end of
// the wait only at the instant that a frame of its first picture is ready.
spec fn starts_when_due(film: Film, plan: Plan) -> Bool {
  start = plan.showings.first()?.time else return false
  if film.wait is some(wait) and start >= wait {
    return start == wait or any read in reads_shown(plan, 0) { read.ready == start }
  }

  every read in plan.reads { not (read.start <= start < read.ready) }
}

// No picture is cut short by the next.
spec fn shows_in_turn(film: Film, showings: [Showing]) -> Bool {
  every position in 1..showings.size {
    showings[position].time - showings[position - 1].time
      >= due(film, position) - due(film, position - 1)
  }
}

// How long after it's due this picture appears, counting from the first.
pub spec fn lateness(film: Film, showings: [Showing], position: Int) -> Int {
  first = showings.first() else return 0
  showing = showings.get(position) else return 0
  showing.time - first.time - due(film, position)
}

// The plan shows the whole film and no more, and its stall time is how late the film ends.
spec fn states_its_stall_time(film: Film, plan: Plan) -> Bool {
  plan.showings.size == film.length()
    and plan.stall_time == lateness(film, plan.showings, plan.showings.size - 1)
}

// Every picture appears exactly when it's due, counting from the first.
pub spec fn keeps_time(film: Film, showings: [Showing]) -> Bool {
  every position in 0..showings.size {
    showings[position].time == showings[0].time + due(film, position)
  }
}

// Lost time is never made up, so a film that ends on time was on time throughout.
pub proof fn no_stall_time_means_smooth(film: Film, plan: Plan) {
  require is_safe(film, plan)
  claim plan.stall_time >= 0
  claim (plan.stall_time == 0) == keeps_time(film, plan.showings)

  prove every position in 0..plan.showings.size {
    0 <= lateness(film, plan.showings, position) <= plan.stall_time
  } by {
    lateness_never_falls(film, plan.showings, position, plan.showings.size - 1)
  }
}

proof fn lateness_never_falls(film: Film, showings: [Showing], from: Int, to: Int) {
  require shows_in_turn(film, showings), 0 <= from <= to < showings.size
  claim lateness(film, showings, from) <= lateness(film, showings, to)

  if from < to { lateness_never_falls(film, showings, from, to - 1) }
}

// What "smooth" means to the viewer: each frame is there for all of its own slot on the clock.
pub proof fn smooth_means_no_waiting(film: Film, plan: Plan, shot: Shot, position: Int) {
  require is_safe(film, plan), keeps_time(film, plan.showings)
  require film.shots.has(shot), shot.clip is not none
  require shot.start <= position < shot.start + shot.length
  claim any read in plan.reads {
    film.files[read.file].clip == shot.clip
      and read.number == shot.first + position - shot.start
      and read.ready <= plan.showings[0].time + due(film, position)
      and plan.showings[0].time + due(film, position + 1) <= read.discard
  }
}

pub fn check(film: Film, plan: Plan) -> Bool {
  claim if result { is_safe(film, plan) }

  check_reads(film, plan.reads)
    and check_copies(film, plan.reads)
    and check_pool(film, plan.reads)
    and check_drives(film, plan.reads)
    and check_shots(film, plan)
    and check_pictures(film, plan)
    and check_start(film, plan)
    and check_showings(film, plan.showings)
    and check_stall_time(film, plan)
}

fn check_reads(film: Film, reads: [Read]) -> Bool {
  claim result == reads_exist(film, reads)

  reads.all(read => {
    file = film.files.get(read.file) else return false
    file.clip < film.clips.size
      and file.drive < film.drives.size
      and file.first <= read.number <= file.last
      and 0 <= read.start <= read.ready <= read.discard
  })
}

// The file that a read takes its frame from. Keys sort frames by clip, and then by number.
data Origin { key: Int, file: u32 }

fn frame_key(clip: Size, number: Int) -> Int { clip * (1 << 32) + number }

fn origin_of(film: Film, read: Read) -> Origin {
  Origin { key: frame_key(film.files[read.file].clip, read.number), file: read.file }
}

fn last_file_by_clip(film: Film) -> List<Int> {
  claim result.size == film.clips.size
  claim every index, file in film.files {
    if file.clip < result.size { index <= result[file.clip] }
  }

  var last_files = List.filled(film.clips.size, 0)
  for index, file in film.files {
    if file.clip < last_files.size { last_files[file.clip] = index }
  }

  last_files
}

fn check_copies(film: Film, reads: [Read]) -> Bool {
  proved require reads_exist(film, reads)
  claim if result { reads_latest_copies(film, reads) }

  // Most clips have no copies, and leaving their reads out saves sorting them.
  last_files = last_file_by_clip(film)
  var origins = List<Origin>()
  for index, read in reads {
    invariant every done in reads[..index] {
      if done.file < last_files[film.files[done.file].clip] { origins.has(origin_of(film, done)) }
    }

    if read.file < last_files[film.files[read.file].clip] { origins.push(origin_of(film, read)) }
  }

  origins.sort_by_int(origin => origin.key)
  for index, file in film.files {
    (first, last) = (frame_key(file.clip, file.first), frame_key(file.clip, file.last))
    if not none_older(origins, first, last, index) { return false }
  }

  true
}

// Whether no frame with a key from `first` to `last` comes from a file before this one.
fn none_older(origins: [Origin], first: Int, last: Int, file: Size) -> Bool {
  proved require every i in 0..origins.size {
    every j in 0..i { origins[j].key <= origins[i].key }
  }

  claim result
    == every origin in origins { origin.file >= file or not (first <= origin.key <= last) }

  from = origins.partition_point(origin => origin.key < first)
  for at in from..origins.size {
    if origins[at].key > last { break }
    if origins[at].file < file { return false }
  }

  true
}

// The bytes that the pool gains at some time, or loses if they're negative.
data Change { time: Int, bytes: Int }

spec fn total_by(changes: [Change], time: Int) -> Int {
  changes.sum(change => if change.time <= time { change.bytes } else { 0 })
}

fn check_pool(film: Film, reads: [Read]) -> Bool {
  proved require reads_exist(film, reads)
  claim if result { stays_within_pool(film, reads) }

  var changes = List<Change>()
  for index, read in reads {
    invariant every time: Int {
      total_by(changes, time) == bytes_held(film, reads[..index], time)
    }

    bytes = film.clips[film.files[read.file].clip].frame_bytes
    changes.push(Change { time: read.start, bytes })
    changes.push(Change { time: read.discard, bytes: -bytes })
  }

  changes.sort_by_int(change => change.time)
  never_exceeds(changes, film.pool)
}

fn never_exceeds(changes: [Change], limit: ByteCount) -> Bool {
  proved require every i in 0..changes.size {
    every j in 0..i { changes[j].time <= changes[i].time }
  }

  claim if result {
    every time: Int { total_by(changes, time) <= limit }
  }

  var total = i128(0)
  for index, change in changes {
    invariant every time: Int {
      if index > 0 and time >= changes[index - 1].time {
        total_by(changes[..index], time) == total
      } else {
        total_by(changes[..index], time) <= limit
      }
    }

    invariant if index == 0 { total == 0 }

    // Changes at one time count together, so the total is tested when the time moves on.
    if total > limit and changes[index - 1].time < change.time { return false }
    total += change.bytes
  }

  total <= limit
}

fn check_drives(film: Film, reads: [Read]) -> Bool {
  proved require reads_exist(film, reads)
  claim if result { obeys_drives(film, reads) }

  var latest = List<Read?>.filled(film.drives.size, none)
  for index, read in reads {
    invariant every drive in 0..latest.size {
      latest[drive] == latest_on(film, reads[..index], drive)
    }

    drive = film.files[read.file].drive
    if not check_timing(film, latest[drive], read) { return false }
    latest[drive] = read
  }

  true
}

fn check_timing(film: Film, previous: Read?, read: Read) -> Bool {
  proved require exists(film, read)
  claim result == has_enough_time(film, previous, read)

  file = film.files[read.file]
  drive = film.drives[file.drive]
  var transfer = i128(read.ready) - read.start - drive.seek
  if previous is some(earlier) {
    if read.start < earlier.ready { return false }
    if earlier.file == read.file and Int(earlier.number) + 1 == read.number {
      transfer += drive.seek
    }
  }

  transfer * drive.bytes_per_second >= i128(film.clips[file.clip].frame_bytes) * second
}

fn check_shots(film: Film, plan: Plan) -> Bool {
  claim if result { supplies_every_shot(film, plan) }

  for shot in film.shots {
    if shot.clip is none { continue }
    for position in shot.start..shot.end() {
      if not check_frame(film, plan, shot, position) { return false }
    }
  }

  true
}

fn check_frame(film: Film, plan: Plan, shot: Shot, position: Size) -> Bool {
  claim if result { is_supplied(film, plan, shot, position) }

  showing = plan.showings.get(position) else return false
  end = i128(showing.time) + film.rate.due(position + 1) - film.rate.due(position)
  reads = showing.reads else return false
  if reads[0] >= plan.reads.size or reads[1] >= plan.reads.size { return false }
  for index in reads {
    read = plan.reads[index]
    file = film.files.get(read.file) else return false
    is_wanted = file.clip == shot.clip and read.number == shot.first + position - shot.start
    if is_wanted and read.ready <= showing.time and end <= read.discard { return true }
  }

  false
}

fn check_pictures(film: Film, plan: Plan) -> Bool {
  claim if result { shows_nothing_else(film, plan) }

  // A picture comes from the first shot that hasn't ended, and from the next in a dissolve.
  var first = 0
  for position, showing in plan.showings {
    while film.shots.get(first) is some(shot) and shot.end() <= position { first += 1 }
    reads = showing.reads else continue
    for index in reads {
      read = plan.reads.get(index) else return false
      if not (check_source(film, read, first, position)
          or check_source(film, read, first + 1, position)) {
        return false
      }
    }
  }

  true
}

fn check_source(film: Film, read: Read, index: Int, position: Size) -> Bool {
  claim if result {
    any shot in film.shots { is_frame_of(film, read, shot, position) }
  }

  shot = film.shots.get(index) else return false
  file = film.files.get(read.file) else return false
  file.clip == shot.clip
    and shot.start <= position < shot.end()
    and read.number == shot.first + position - shot.start
}

fn check_start(film: Film, plan: Plan) -> Bool {
  claim if result { starts_when_due(film, plan) }

  first = plan.showings.first() else return false
  if film.wait is some(wait) and first.time >= wait {
    if first.time == wait { return true }
    reads = first.reads else return false
    if reads[0] >= plan.reads.size or reads[1] >= plan.reads.size { return false }
    return first.time == max(plan.reads[reads[0]].ready, plan.reads[reads[1]].ready)
  }

  plan.reads.all(read => read.start > first.time or read.ready <= first.time)
}

fn check_showings(film: Film, showings: [Showing]) -> Bool {
  claim if result { shows_in_turn(film, showings) }

  for position in 1..showings.size {
    gap = i128(showings[position].time) - showings[position - 1].time
    if gap < film.rate.due(position) - film.rate.due(position - 1) { return false }
  }

  true
}

fn check_stall_time(film: Film, plan: Plan) -> Bool {
  claim if result { states_its_stall_time(film, plan) }

  if plan.showings.size != film.length() or plan.showings.is_empty() { return false }
  last = plan.showings.size - 1
  plan.stall_time == i128(plan.showings[last].time) - plan.showings[0].time - film.rate.due(last)
}
