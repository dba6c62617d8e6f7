// Films for the tests of other modules.
import ./film { Clip, Drive, File, Film, Rate, Shot, max_frames }
import ./plan { Plan, Showing }
import ./timeline
import ./units

// Generated films are small and use few clips, so that their frames often repeat or adjoin.
pub type ClipName = a | b | c
pub type Small = Int where 0 <= it <= 12
pub type Tiny = Int where 0 <= it <= 3
pub data Edit { clip: ClipName, first: Small, extra_frames: Small, dissolve: Small }
pub data Device { speed: Speed, seek: Tiny }
pub data Source { size: FrameSize, drive: Tiny }
pub data Duplicate { clip: ClipName, first: Small, extra_frames: Small, drive: Tiny }

// At the low rates, these short shots can last for over a second, or over ten.
pub table Pace | pictures: Int | seconds: Int {
  six          | 6             | 1
  pal          | 25            | 1
  three        | 3             | 1
  fractional   | 24000         | 1001
  one          | 1             | 1
}

// A drive's timings follow the rate, so that every rate has films that stall and films that don't.
pub table Speed | bytes_per_picture: Int {
  slow          | 1_000_000
  fair          | 2_000_000
  good          | 4_000_000
  fast          | 8_000_000
  crawling      | 300_001
  racing        | 100_000_000
}

pub table FrameSize | bytes: Int {
  small             | 1_000_000
  medium            | 2_000_000
  large             | 3_000_000
  odd               | 333_333
}

pub data Sketch {
  opening: Edit,
  edits: List<Edit>,
  pace: Pace,
  devices: [Device; 4],
  extra_drives: Tiny,    // the timeline lists one of the devices, and this many more
  sources: [Source; 3],  // by clip
  copies: List<Duplicate>,
  spare_pool: Small,    // with none, the largest picture only just fits
  blacks: List<Small>,  // the shots to make black, if they can be
  wait: Small?,         // from no time at all to 36 pictures
} where edits.size <= 12 and copies.size <= 6 and blacks.size <= 6

// The film that the sketch stands for, made without the parser.
pub fn Sketch.film(self) -> Film {
  rate = Rate { pictures: @pace.pictures, seconds: @pace.seconds }
  per_second = @pace.pictures.ceil_div(@pace.seconds)
  var film = Film { rate, pool: 1, drives: [], clips: [], files: [], shots: [] }
  for index, device in @devices[..@extra_drives + 1] {
    bytes_per_second = device.speed.bytes_per_picture * per_second
    seek = device.seek * (500_000 / per_second) * 1000
    film.drives.push(Drive { name: "d{index}", bytes_per_second, seek })
  }

  for clip, source in @sources {
    film.clips.push(Clip { name: ClipName.all[clip].name, frame_bytes: source.size.bytes })
    drive = source.drive % film.drives.size
    film.files.push(File { clip, drive, first: 0, last: max_frames })
  }

  for Duplicate { clip, first, extra_frames, drive } in @copies {
    last = first + extra_frames
    film.files.push(File { clip: Int(clip), drive: drive % film.drives.size, first, last })
  }

  var end = 0, unmixed = 0
  for index, step in [@opening] + @edits {
    length = step.extra_frames + 1
    overlap = min(step.dissolve, min(unmixed, length))
    var shot = Shot { clip: Int(step.clip), first: step.first, length, start: end - overlap }

    // Each edit is a shot of its own, and a film isn't only black.
    would_join = overlap == 0 and film.shots.last() is some(before) and before.clip is none
    is_last_chance = index == @edits.size and film.shots.all(other => other.clip is none)
    if @blacks.has(index) and not would_join and not is_last_chance {
      shot = Shot { ..shot, clip: none, first: 0 }
    }

    film.shots.push(shot)
    unmixed = length - overlap
    end += unmixed
  }

  film.pool = largest_picture(film) + @spare_pool * @spare_pool * 500_000
  if @wait is some(wait) { film.wait = wait * wait * (250_000 / per_second) * 1000 }
  film
}

pub fn Sketch.text(self) -> Text { text_of(@film()) }

// A film that's sure to have a run of rapid cuts, with two long shots in which to fill the pool.
pub data Montage { lead: Edit, cuts: [Edit; 3], rest: Sketch }

pub fn Montage.film(self) -> Film {
  var edits: List<Edit> = [Edit { ..@lead, extra_frames: 12 }]
  for cut in @cuts {
    edits.push(Edit { ..cut, extra_frames: cut.extra_frames % 5 })
  }

  edits.extend(@rest.edits.first_items(8))
  Sketch { ..@rest, opening: Edit { ..@rest.opening, extra_frames: 12 }, edits, pace: :six }.film()
}

// Writes a timeline with no shots, for a film whose first files are its clips' own, as a sketch's
// are.
pub fn equipment_of(film: Film) -> Text {
  var text = "rate {film.rate.pictures}/{film.rate.seconds}\npool {film.pool}B\n"
  if film.wait is some(wait) { text.add("wait {wait / 1000}us\n") }
  for drive in film.drives {
    text.add("drive {drive.name} {drive.bytes_per_second}B/s seek {drive.seek / 1000}us\n")
  }

  for index, file in film.files {
    (clip, drive) = (film.clips[file.clip], film.drives[file.drive])
    if index < film.clips.size {
      text.add("clip {clip.name} {clip.frame_bytes}B on {drive.name}\n")
    } else {
      text.add("copy {clip.name} {file.first}-{file.last} to {drive.name}\n")
    }
  }

  text
}

pub fn text_of(film: Film) -> Text {
  var text = equipment_of(film), end = 0
  for shot in film.shots {
    if shot.start < end { text.add("dissolve {end - shot.start}\n") }
    text.add(match shot.clip {
      some(clip) => "shot {film.clips[clip].name} {shot.first}-{shot.first + shot.length - 1}\n"
      none => "black {shot.length}\n"
    })

    end = shot.start + shot.length
  }

  text
}

// A film at 25 pictures a second, whose clips a, b and c have 1MB frames and share a drive.
pub fn on_one_drive(pool: Str, drive: Str, shots: Str) -> Film {
  clips = "clip a 1MB on usb\nclip b 1MB on usb\nclip c 1MB on usb"
  timeline.parse("rate 25\npool {pool}\ndrive usb {drive}\n{clips}\n{shots}")
}

// The clip and number of each frame on the screen at a position, straight from the shots.
pub fn frames_at(film: Film, position: Int) -> List<(Int, Int)> {
  film.shots
    .filter(shot => shot.start <= position < shot.start + shot.length)
    .filter_map(shot => (Int(try shot.clip), shot.first + position - shot.start))
}

// The bytes of the different frames on the screen at a position.
pub fn bytes_at(film: Film, position: Int) -> Int {
  Set.of(frames_at(film, position)).keys().sum(((clip, _)) => film.clips[clip].frame_bytes)
}

pub fn largest_picture(film: Film) -> Int {
  List.filled_by(film.length(), position => bytes_at(film, position)).max() else 0
}

// The file that a frame is read from, which is the last one that has it.
pub fn file_of(film: Film, clip: Int, number: Int) -> Int {
  film.files.find_last_where(file => file.clip == clip and file.first <= number <= file.last)
    else panic("a clip's own file has all of its frames")
}

// The indexes of the reads of its outgoing and incoming frames, or an empty list for black.
pub fn reads_of(showing: Showing) -> List<Int> {
  reads = showing.reads else return []
  reads.map(read => Int(read))
}

pub data Stay { bytes: Int, has_room_at: Int, seeks: Bool, ready: Int, discard: Int }

// The soonest that each of a plan's reads could be ready, in the planned order, by the rules in
// NOTES.md. It uses the times of the plan's pictures, and none of the times of its reads.
pub fn earliest_stays(film: Film, plan: Plan) -> List<Stay> {
  var stays = List<Stay>()
  for index, read in plan.reads {
    file = film.files[read.file]
    drive = film.drives[file.drive]
    bytes = film.clips[file.clip].frame_bytes
    last = plan.showings.find_last_where(showing => reads_of(showing).has(index))
      else panic("a frame is read and never shown")
    discard = plan.showings[last].time + film.rate.due(last + 1) - film.rate.due(last)

    // It has room once enough of the frames ahead of it in the order have been shown.
    var has_room_at = stays.last()?.has_room_at else 0
    loop {
      held = stays.filter(stay => stay.discard > has_room_at)
      if held.sum(stay => stay.bytes) + bytes <= film.pool { break }
      has_room_at = held.map(stay => stay.discard).min() else panic("a frame is too large")
    }

    var start = has_room_at, seeks = true
    ahead = plan.reads[..index]
    if ahead.find_last_where(other => film.files[other.file].drive == file.drive) is some(before) {
      start = max(start, stays[before].ready)
      seeks = ahead[before].file != read.file or ahead[before].number + 1 != read.number
    }

    transfer = (bytes * 1_000_000_000).ceil_div(drive.bytes_per_second)
    ready = start + transfer + if seeks { drive.seek } else { 0 }
    stays.push(Stay { bytes, has_room_at, seeks, ready, discard })
  }

  stays
}

// An event of an EDL: a gap, a C line, and perhaps a dissolve. Either line may have no length.
pub data Event { gap: Gap, cut: Take, is_continued: Bool, dissolve: (Take, Tiny)?, uses_ax: Bool }
pub data Take { clip: ClipName?, first: Tiny, length: TakeLength }

pub table Gap | frames: Int {
  flush       | 0
  tight       | 0
  short       | 1
  long        | 7
}

pub table TakeLength | frames: Int {
  empty              | 0
  one                | 1
  brief              | 3
  long               | 12
}

// The sketch gives the rest of the film.
pub data Reel { start: Small, events: List<Event>, sketch: Sketch } where events.size <= 8

// A picture line. `beneath` is how far it runs on past its out.
pub data Row {
  event: Int,
  clip: ClipName?,
  source: Int,
  record: Int,
  length: Int,
  dissolve: Int?,
  beneath: Int,
}

pub fn Reel.rows(self) -> List<Row> {
  var rows = List<Row>(), record = 1000 * @start
  for index, event in @events {
    record += event.gap.frames
    overlap = event.dissolve.map(((incoming, frames)) => min(frames, incoming.length.frames))
    var cut = Row {
      event: index + 1,
      clip: event.cut.clip,
      source: event.cut.first,
      record,
      length: event.cut.length.frames,
      dissolve: none,
      beneath: overlap else 0,
    }

    if event.is_continued and rows.last() is some(before) {
      cut = Row { ..cut, clip: before.clip, source: before.source + before.length }
    }

    rows.push(cut)
    record += cut.length
    (incoming, _) = event.dissolve else continue
    length = incoming.length.frames
    rows.push(Row {
      ..cut,
      clip: incoming.clip,
      source: incoming.first,
      record,
      length,
      dissolve: overlap,
      beneath: 0,
    })

    record += length
  }

  rows
}

// Whether the EDL shows anything but black.
pub fn Reel.has_footage(self) -> Bool {
  @rows().any(row => row.clip is not none and row.length + row.beneath > 0)
}

pub fn Reel.equipment(self) -> Text { equipment_of(@sketch.film()) }

pub fn Reel.edl(self) -> Text {
  rate = @sketch.film().rate
  var text = "TITLE: Drawn\n"
  for rows in @rows().chunks_by(row => row.event) {
    var names = ""
    for row in rows {
      name = row.clip?.name else "BL"
      reel = if row.clip is not none and @events[row.event - 1].uses_ax { "AX" } else { name }
      transition = if row.dissolve is some(frames) { "D {frames.zero_pad(3)}" } else { "C" }
      times = [row.source, row.source + row.length, row.record, row.record + row.length]
      timecodes = times.map(time => units.timecode(rate, time)).join(" ")
      text.add("{row.event.zero_pad(3)} {reel} V {transition} {timecodes}\n")
      names.add("* {if row.dissolve is none { "FROM" } else { "TO" }} CLIP NAME: {name}\n")
    }

    text.add(names)
  }

  text
}
