// Films for the tests of other modules.
import ./film { Clip, Drive, File, Film, Rate, Shot, max_frames }
import ./model
import ./timeline

// Generated films are small and use few clips, so that their frames often repeat or adjoin.
pub type ClipName = a | b | c
pub type Small = Int where 0 <= it <= 12
pub type Tiny = Int where 0 <= it <= 3
pub data Edit { clip: ClipName, first: Small, extra_frames: Small, dissolve: Small }
pub data Device { speed: Speed, seek: Tiny }
pub data Source { size: FrameSize, drive: Tiny }
pub data Duplicate { clip: ClipName, first: Small, extra_frames: Small, drive: Tiny }

// At the low rates, these short shots can last for over a second, or over ten.
pub table Pace | pictures: Int | seconds: Int {
  six          | 6             | 1
  pal          | 25            | 1
  three        | 3             | 1
  fractional   | 24000         | 1001
  one          | 1             | 1
}

// A drive's timings follow the rate, so that every rate has films that stall and films that don't.
pub table Speed | bytes_per_picture: Int {
  slow          | 1_000_000
  fair          | 2_000_000
  good          | 4_000_000
  fast          | 8_000_000
  crawling      | 300_001
  racing        | 100_000_000
}

pub table FrameSize | bytes: Int {
  small             | 1_000_000
  medium            | 2_000_000
  large             | 3_000_000
  odd               | 333_333
}

pub data Sketch {
  opening: Edit,
  edits: List<Edit>,
  pace: Pace,
  devices: [Device; 4],
  extra_drives: Tiny,    // the timeline lists one of the devices, and this many more
  sources: [Source; 3],  // by clip
  copies: List<Duplicate>,
  spare_pool: Small,    // with none, the largest picture only just fits
  blacks: List<Small>,  // the shots to make black, if they can be
  wait: Small?,         // from no time at all to 36 pictures
} where edits.size <= 12 and copies.size <= 6 and blacks.size <= 6

// The film that the sketch stands for, made without the parser.
pub fn Sketch.film(self) -> Film {
  rate = Rate { pictures: @pace.pictures, seconds: @pace.seconds }
  per_second = @pace.pictures.ceil_div(@pace.seconds)
  var film = Film { rate, pool: 1, drives: [], clips: [], files: [], shots: [] }
  for index, device in @devices[..@extra_drives + 1] {
    bytes_per_second = device.speed.bytes_per_picture * per_second
    seek = device.seek * (500_000 / per_second) * 1000
    film.drives.push(Drive { name: "d{index}", bytes_per_second, seek })
  }

  for clip, source in @sources {
    film.clips.push(Clip { name: ClipName.all[clip].name, frame_bytes: source.size.bytes })
    drive = source.drive % film.drives.size
    film.files.push(File { clip, drive, first: 0, last: max_frames })
  }

  for Duplicate { clip, first, extra_frames, drive } in @copies {
    last = first + extra_frames
    film.files.push(File { clip: Int(clip), drive: drive % film.drives.size, first, last })
  }

  var end = 0, unmixed = 0
  for index, step in [@opening] + @edits {
    length = step.extra_frames + 1
    overlap = min(step.dissolve, min(unmixed, length))
    var shot = Shot { clip: Int(step.clip), first: step.first, length, start: end - overlap }

    // Each edit is a shot of its own, and a film isn't only black.
    would_join = overlap == 0 and film.shots.last() is some(before) and before.clip is none
    is_last_chance = index == @edits.size and film.shots.all(other => other.clip is none)
    if @blacks.has(index) and not would_join and not is_last_chance {
      shot = Shot { ..shot, clip: none, first: 0 }
    }

    film.shots.push(shot)
    unmixed = length - overlap
    end += unmixed
  }

  film.pool = model.largest_picture(film) + @spare_pool * @spare_pool * 500_000
  if @wait is some(wait) { film.wait = wait * wait * (250_000 / per_second) * 1000 }
  film
}

pub fn Sketch.text(self) -> Text { text_of(@film()) }

// A film that's sure to have a run of rapid cuts, with two long shots in which to fill the pool.
pub data Montage { lead: Edit, cuts: [Edit; 3], rest: Sketch }

pub fn Montage.film(self) -> Film {
  var edits: List<Edit> = [Edit { ..@lead, extra_frames: 12 }]
  for cut in @cuts {
    edits.push(Edit { ..cut, extra_frames: cut.extra_frames % 5 })
  }

  edits.extend(@rest.edits.first_items(8))
  Sketch { ..@rest, opening: Edit { ..@rest.opening, extra_frames: 12 }, edits, pace: :six }.film()
}

// Writes a timeline with no shots, for a film whose first files are its clips' own, as a sketch's
// are.
pub fn equipment_of(film: Film) -> Text {
  var text = "rate {film.rate.pictures}/{film.rate.seconds}\npool {film.pool}B\n"
  if film.wait is some(wait) { text.add("wait {wait / 1000}us\n") }
  for drive in film.drives {
    text.add("drive {drive.name} {drive.bytes_per_second}B/s seek {drive.seek / 1000}us\n")
  }

  for index, file in film.files {
    (clip, drive) = (film.clips[file.clip], film.drives[file.drive])
    if index < film.clips.size {
      text.add("clip {clip.name} {clip.frame_bytes}B on {drive.name}\n")
    } else {
      text.add("copy {clip.name} {file.first}-{file.last} to {drive.name}\n")
    }
  }

  text
}

pub fn text_of(film: Film) -> Text {
  var text = equipment_of(film), end = 0
  for shot in film.shots {
    if shot.start < end { text.add("dissolve {end - shot.start}\n") }
    text.add(match shot.clip {
      some(clip) => "shot {film.clips[clip].name} {shot.first}-{shot.first + shot.length - 1}\n"
      none => "black {shot.length}\n"
    })

    end = shot.start + shot.length
  }

  text
}

// A film at 25 pictures a second, whose clips a, b and c have 1MB frames and share a drive.
pub fn on_one_drive(pool: Str, drive: Str, shots: Str) -> Film {
  clips = "clip a 1MB on usb\nclip b 1MB on usb\nclip c 1MB on usb"
  timeline.parse("rate 25\npool {pool}\ndrive usb {drive}\n{clips}\n{shots}")
}
