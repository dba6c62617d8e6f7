// Films for the tests of other modules.
import ./film { Film }
import ./timeline

// Generated films are small and use few clips, so that their frames often repeat or adjoin.
pub type ClipName = a | b | c
pub type Small = Int where 0 <= it <= 12
pub type Tiny = Int where 0 <= it <= 3
pub data Edit { clip: ClipName, first: Small, extra_frames: Small, dissolve: Small }
pub data Device { speed: Tiny, seek: Tiny }

pub data Sketch {
  opening: Edit,
  edits: List<Edit>,
  devices: [Device; 2],
  spare_pool: Small,
  is_fractional: Bool,
} where edits.size <= 12

// Clips a and b share a drive. The pool always has room for two of the largest frames.
pub fn Sketch.text(self) -> Text {
  var text = "rate {if @is_fractional { "24000/1001" } else { "25" }}\n"
  text.add("pool {6 + @spare_pool * @spare_pool / 2}MB\n")
  for index, device in @devices {
    text.add("drive d{index} {25 << device.speed}MB/s seek {device.seek * 20}ms\n")
  }

  text.add("clip a 1MB on d0\nclip b 2MB on d0\nclip c 3MB on d1\n")
  var unmixed = 0
  for step in [@opening] + @edits {
    length = step.extra_frames + 1
    overlap = min(step.dissolve, min(unmixed, length))
    if overlap > 0 { text.add("dissolve {overlap}\n") }
    text.add("shot {step.clip.name} {step.first}-{step.first + step.extra_frames}\n")
    unmixed = length - overlap
  }

  text
}

pub fn Sketch.film(self) -> Film { timeline.parse(@text()) }

// A film at 25 pictures a second, whose clips a, b and c have 1MB frames and share a drive.
pub fn on_one_drive(pool: Str, drive: Str, shots: Str) -> Film {
  clips = "clip a 1MB on usb\nclip b 1MB on usb\nclip c 1MB on usb"
  timeline.parse("rate 25\npool {pool}\ndrive usb {drive}\n{clips}\n{shots}")
}

// The clip and number of each frame on the screen at a position, straight from the shots.
pub fn frames_at(film: Film, position: Int) -> List<(Int, Int)> {
  film.shots
    .filter(shot => shot.start <= position < shot.start + shot.length)
    .map(shot => (Int(shot.clip), shot.first + position - shot.start))
}
