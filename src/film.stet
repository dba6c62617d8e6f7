// The edited film and the equipment that plays it.
//
// A frame is one image of a clip, on a drive. A picture is what the screen shows at one position of
// the timeline: one frame, two during a dissolve, or none in black. All times are whole
// nanoseconds.

pub const second = 1_000_000_000

// Frames and pictures are numbered in 32 bits, which keeps the planner's tables small.
pub const max_frames = 2_000_000_000

// The planner's tables take 100 to 220 bytes for each frame of each shot, so a mistyped range could
// use up the machine's memory. This is over 100 hours at 60 pictures a second.
pub const max_shown_frames = 25_000_000

// Eight times this fits in an Int.
pub const max_bytes = 1_000_000_000_000_000_000

pub type FrameNumber = Int where 0 <= it <= max_frames
pub type ByteCount = Int where 1 <= it <= max_bytes
pub type Nanoseconds = Int where it >= 0

// A picture lasts for at least a nanosecond.
pub type RateTerm = Int where 1 <= it <= second

// So many pictures in so many seconds, such as 24000 in 1001.
pub data Rate { pictures: RateTerm, seconds: RateTerm }

pub data Drive { name: Text, bytes_per_second: ByteCount, seek: Nanoseconds }
pub data Clip { name: Text, frame_bytes: ByteCount }

// The frames from `first` to `last` of a clip, stored one after another on a drive. Each clip has a
// file with all of its frames, and may have copies. A frame is read from the last file that has it.
pub data File { clip: Size, drive: Size, first: FrameNumber, last: FrameNumber }

// Shows `length` frames of a clip, from frame `first`, beginning at the picture `start`. Two shots
// overlap where one dissolves into the other. Black is a shot with no clip.
pub data Shot { clip: Size?, first: FrameNumber, length: FrameNumber, start: FrameNumber }

// What an EDL calls the film's positions and shots. `start` is the record timecode of the first
// picture, and `events` has the number of the event where each shot begins.
pub data Record { start: FrameNumber, events: List<Text> }

pub data Film {
  rate: Rate,
  pool: ByteCount,
  drives: List<Drive>,
  clips: List<Clip>,
  files: List<File>,
  shots: List<Shot>,
  record: Record? = none,     // if the shots came from an EDL
  wait: Nanoseconds? = none,  // the longest that the editor will wait for the pool to fill
}

// The position just after the shot's last picture.
pub fn Shot.end(self) -> Int { @start + @length }

// Whether `next` begins as this shot ends, with the frames that come next or with more black.
pub fn Shot.runs_into(self, next: Shot) -> Bool {
  next.start == @end() and next.clip == @clip and (@clip is none or next.first == @first + @length)
}

// Whether a shot puts that frame of the named clip on the screen at that position.
pub spec fn shots_show(
  shots: [Shot],
  clips: [Clip],
  position: Int,
  name: Str,
  number: Int,
) -> Bool {
  any shot in shots { shot.shows(clips, position, name, number) }
}

pub spec fn Shot.shows(self, clips: [Clip], position: Int, name: Str, number: Int) -> Bool {
  @clip is some(index)
    and clips.get(index) is some(clip)
    and clip.name == name
    and @start <= position < @start + @length
    and number == @first + position - @start
}

// The number of pictures in the film.
pub fn Film.length(self) -> Int { @shots.last()?.end() else 0 }

pub fn Film.frame_bytes(self, file: Size) -> ByteCount { @clips[@files[file].clip].frame_bytes }

pub fn Film.bytes_in(self, file: File) -> i128 {
  i128(file.last - file.first + 1) * @clips[file.clip].frame_bytes
}

// The whole number of pictures that timecode counts to a second, such as 24 at 23.976.
pub fn Rate.nominal(self) -> Int { @pictures.ceil_div(@seconds) }

// How long after the first picture this one is due, rounded down.
pub fn Rate.due(self, picture: Size) -> Int {
  (@seconds * second).mul_div(picture, @pictures, :floor) else panic("the film fits the clock")
}

// How long the drive takes over these bytes once it has found them, rounded up.
pub fn Drive.transfer_time(self, bytes: ByteCount) -> Int {
  bytes.mul_div(second, @bytes_per_second, :ceiling) else panic("the film fits the clock")
}

// The planner adds times up in an Int, which holds 292 years, and may count each seek eight times.
// No plan lasts longer than it takes to read and show every frame in turn, so this requires that to
// be under 30 years, even with the largest frame, the slowest drive and the longest seek.
pub fn Film.fits_the_clock(self) -> Bool {
  limit = i128(30 * 365 * 24 * 3600) * second
  largest = @clips.map(clip => clip.frame_bytes).max() else return true
  slowest = @drives.map(drive => drive.bytes_per_second).min() else return true
  seek = @drives.map(drive => drive.seek).max() else return true
  transfer = i128(largest) * second / slowest + 1
  showing = i128(@rate.seconds) * second / @rate.pictures + 1
  (seek + transfer + showing) * @shots.sum(shot => shot.length) < limit
}
