// Expands a film's shots into tables of frames and pictures.
//
// Each frame that the film uses gets an id, in order of clip and frame number. So a repeated frame
// has one id, neighbors in a file have consecutive ids, and the planner needs no hash tables.
import ./film { Film }

pub type FrameId = u32

// `file` is an index into the film's files.
pub data Frame { file: u32, number: u32 }

// The outgoing and incoming frames of a dissolve. In a fade or a plain shot, both are the same
// frame, and black has none.
pub data Picture { frames: [FrameId; 2]?, duration: Int }

// What it takes to read one frame from a file.
pub data Cost { drive: Size, bytes: Int, seek: Int, transfer: Int }

pub data Footage {
  frames: List<Frame>,      // by id
  pictures: List<Picture>,  // by position in the timeline
  costs: List<Cost>,        // by file
}

pub fn expand(film: Film) -> Footage {
  (sources, first_ids) = number_frames(film)
  Footage {
    frames: locate(film, sources),
    pictures: compose(film, first_ids),
    costs: film.files.map(file => {
      drive = film.drives[file.drive]
      bytes = film.clips[file.clip].frame_bytes
      Cost { drive: file.drive, bytes, seek: drive.seek, transfer: drive.transfer_time(bytes) }
    }),
  }
}

pub fn Footage.cost(self, frame: FrameId) -> read Cost { @costs[@frames[frame].file] }

// Returns its position and its size in bytes.
pub fn Footage.largest_picture(self) -> (Int, Int) {
  var largest = (0, 0)
  for position, picture in @pictures {
    frames = picture.frames else continue
    bytes = frames[..picture.frame_count()].sum(frame => @cost(frame).bytes)
    if bytes > largest.1 { largest = (position, bytes) }
  }

  largest
}

pub fn Picture.frame_count(self) -> Int {
  [outgoing, incoming] = @frames else return 0
  if outgoing == incoming { 1 } else { 2 }
}

// Whether a drive that has just read `earlier` can read `later` with no seek.
pub fn Frame.follows(self, earlier: Frame) -> Bool {
  @file == earlier.file and @number == earlier.number + 1
}

// Returns the clip and frame number for each id, and the id of each shot's first frame.
fn number_frames(film: Film) -> (List<(u32, u32)>, List<Int>) {
  var by_source = List.filled_by(film.shots.size, index => index)
  by_source.sort_by(index => (film.shots[index].clip else -1, film.shots[index].first))

  var sources = List<(u32, u32)>(), first_ids = List.filled(film.shots.size, 0)
  for index in by_source {
    shot = film.shots[index]
    clip = shot.clip else continue

    // Earlier shots may have numbered the start of this one, or all of it.
    var unnumbered: Int = shot.first
    if sources.last() is some((last_clip, number)) and last_clip == clip {
      unnumbered = max(unnumbered, Int(number) + 1)
    }

    first_ids[index] = sources.size - (unnumbered - shot.first)
    for number in unnumbered..shot.first + shot.length { sources.push((u32(clip), u32(number))) }
  }

  (sources, first_ids)
}

fn locate(film: Film, sources: [(u32, u32)]) -> List<Frame> {
  var frames = sources.map(((_, number)) => Frame { file: 0, number })
  for index, file in film.files {
    from = sources.partition_point(source => source < (u32(file.clip), u32(file.first)))
    to = sources.partition_point(source => source <= (u32(file.clip), u32(file.last)))
    for edit frame in frames[from..to] { frame.file = u32(index) }
  }

  frames
}

fn compose(film: Film, first_ids: [Int]) -> List<Picture> {
  var pictures = List<Picture>(), due = 0
  for index, shot in film.shots {
    for position in shot.start..shot.end() {
      if position == pictures.size {
        next_due = film.rate.due(position + 1)
        pictures.push(Picture { frames: none, duration: next_due - due })
        due = next_due
      }

      if shot.clip is none { continue }
      frame = FrameId(first_ids[index] + position - shot.start)
      outgoing = if pictures[position].frames is some(frames) { frames[0] } else { frame }
      pictures[position].frames = [outgoing, frame]
    }
  }

  pictures
}
