// Reads the picture lines of a CMX 3600 edit decision list. README.md describes the format.
import ./film { FrameNumber, Rate, max_frames }
import ./quoting { excerpt }
import ./units

pub data Invalid { line: Int, message: Text }

// Shows `length` frames of a clip from `source_in`, beginning at the timecode `record_in`.
pub data Line {
  number: Int,  // of the line in the file
  event: Text,
  spelling: Text,  // its reel or its AX name, as the EDL writes it
  clip: Text?,     // what the timeline calls that, or none for black
  source_in: FrameNumber,
  record_in: FrameNumber,
  length: FrameNumber,
  dissolve: Size?,  // the length of its dissolve or wipe, or none for a cut
}

pub fn Line.record_out(self) -> Int { @record_in + @length }

// How long the line stays on the screen. A C line runs on beneath the dissolve that follows it.
pub fn shown_length(lines: [Line], index: Size) -> Int {
  lines[index].length + (lines.get(index + 1)?.dissolve else 0)
}

// Whether the line at `index` shows that frame of the named clip at that record timecode. It lasts
// until its out, and then until the end of any dissolve on the next line.
pub spec fn line_shows(lines: [Line], index: Int, time: Int, name: Str, number: Int) -> Bool {
  line = lines.get(index) else return false
  clip = line.clip else return false
  end = line.record_in + line.length + (lines.get(index + 1)?.dissolve else 0)
  clip == name and line.record_in <= time < end and number == line.source_in + time - line.record_in
}

// Whether one of the first `count` lines shows it.
pub spec fn shows(lines: [Line], count: Int, time: Int, name: Str, number: Int) -> Bool {
  any index in 0..count { line_shows(lines, index, time, name, number) }
}

// Two lines show frames of one clip only if they spell its name alike.
spec fn keeps_clips_apart(lines: [Line]) -> Bool {
  every one: Int, other: Int, name: Text, times: (Int, Int), numbers: (Int, Int) {
    if line_shows(lines, one, times.0, name, numbers.0)
        and line_shows(lines, other, times.1, name, numbers.1) {
      lines[one].spelling == lines[other].spelling
    }
  }
}

// No line shows a frame past the last number, even beneath a dissolve.
spec fn stays_in_range(lines: [Line]) -> Bool {
  every index: Int, time: Int, name: Text, number: Int {
    if line_shows(lines, index, time, name, number) { number <= max_frames }
  }
}

type Reader { rate: Rate, line: Int = 0, pictures: List<Line> = [], event: Event = Event {} }

// The comments that complete an event's lines come after them.
data Event {
  number: Text = "",
  first_picture: Size = 0,
  from_names: List<Name> = [],
  to_names: List<Name> = [],
  speed_change: Int? = none,  // the line of its first M2
}

data Name { line: Int, spelling: Text, clip: Text }

fn Name.new(line: Int, spelling: Str) -> Name { Name { line, spelling, clip: as_word(spelling) } }

const drop_frame = "drop-frame timecode isn't supported"

// The lines of `text` end with LF.
pub fn read(rate: Rate, text: Str) -> List<Line> {
  claim if succeeds { keeps_clips_apart(result) }
  claim if succeeds { stays_in_range(result) }

  var reader = Reader { rate }
  for line in text.split('\n') {
    reader.line += 1
    reader.add(without_indent(line))
  }

  reader.finish_event()
  require_distinct_clips(reader.pictures)
  require_frames_in_range(reader.pictures)
  take reader.pictures
}

// If two clips were taken for one, the frames of the second might never be read.
fn require_distinct_clips(lines: [Line]) {
  claim if succeeds { keeps_clips_apart(lines) }

  var spellings = Map<Text, Text>()
  for index, line in lines {
    // Each line so far that shows frames has the one spelling that's kept for its clip.
    invariant every done in 0..index {
      if lines[done].clip is some(name) and shown_length(lines, done) > 0 {
        spellings.get(name) == lines[done].spelling
      }
    }

    clip = line.clip else continue
    if shown_length(lines, index) == 0 { continue }
    earlier = spellings.get_or_insert(clip, line.spelling)
    if earlier != line.spelling {
      names = "\"{excerpt(earlier)}\" and \"{excerpt(line.spelling)}\""
      fail Invalid { line: line.number, message: "{names} would become one clip, so rename one" }
    }
  }
}

// A line's own timecodes are in range, but it may run on past its out.
fn require_frames_in_range(lines: [Line]) {
  claim if succeeds { stays_in_range(lines) }

  for index, line in lines {
    if line.clip is not none and line.source_in + shown_length(lines, index) - 1 > max_frames {
      message = "this clip runs past frame {max_frames.with_commas()} beneath the dissolve"
      fail Invalid { line: line.number, message }
    }
  }
}

// An email may indent a line with no-break spaces, and joining two files leaves a byte order mark.
fn without_indent(line: Str) -> Str {
  var rest = line.trim_start()
  while (rest.strip_prefix("\u{a0}") else rest.strip_prefix("\u{feff}")) is some(after) {
    rest = after.trim_start()
  }

  rest
}

fn Reader.invalid(self, message: Str) -> Invalid { Invalid { line: @line, message } }

fn Reader.add(edit self, line: Str) {
  first_word = line.words().first() else return
  if first_word[0].is_digit() {
    @add_numbered(line.words().list())
  } else if line.strip_prefix("*") is some(comment) {
    if comment.trim().strip_prefix("FROM CLIP NAME:") is some(name) {
      @event.from_names.push(Name(@line, name.trim()))
    } else if comment.trim().strip_prefix("TO CLIP NAME:") is some(name) {
      @event.to_names.push(Name(@line, name.trim()))
    }
  } else if count_timecodes(line) >= 4 {
    fail @invalid("a line with four timecodes must begin with its event number")
  } else if first_word == "M2" {
    @event.speed_change = @event.speed_change else @line
  } else if line.strip_prefix("FCM:") is some(mode) {
    if mode.trim().starts_with("DROP") { fail @invalid(drop_frame) }
  }
}

const timecode_bytes = ascii_set("0123456789:;")

// Counts drop-frame and impossible ones too, and those that touch other text, such as a quote mark.
fn count_timecodes(line: Str) -> Int {
  var count = 0, rest = line
  while rest.find_in(timecode_bytes) is some(start) {
    end = rest.skip(start, timecode_bytes)
    if looks_like_timecode(rest[start..end].trim_chars(ascii_set(":;"))) { count += 1 }
    rest = rest[end..]
  }

  count
}

fn looks_like_timecode(text: Str) -> Bool {
  text.count(":") + text.count(";") == 3 and text.split_in(ascii_set(":;")).all(is_number)
}

// A name as a timeline can spell it: one printable word, with nothing that would begin a comment.
fn as_word(name: Str) -> Text {
  var word = ""
  for char in name.chars {
    word.push_char(if char is ' ' | '#' or char.is_unsafe_to_print() { '_' } else { char })
  }

  word
}

fn Reader.add_numbered(edit self, words: [Str]) {
  if words[0] != @event.number {
    @finish_event()
    @event = Event { number: words[0], first_picture: @pictures.size }
  }

  track = words.get(2) else fail @malformed()
  if track == "B" or track.has('V') { return @add_picture(words) }

  // This may be a picture line whose columns have slipped, and skipping it would leave black.
  if track != "NONE" and not track.starts_with("A") {
    fail @invalid("expected a track such as V or A, but found \"{excerpt(track)}\"")
  }

  if words[2..].first_where(may_mean_picture) is some(word) {
    fail @invalid(
      "the track \"{excerpt(track)}\" is sound, but \"{excerpt(word)}\" may mean picture"
    )
  }
}

fn may_mean_picture(word: Str) -> Bool { word == "B" or word.has('V') or word.has('v') }

fn Reader.malformed(self) -> Invalid {
  @invalid("expected an event number, a reel, a track, a transition and four timecodes")
}

fn Reader.add_picture(edit self, words: [Str]) {
  if words.size < 8 or not is_number(words[0]) { fail @malformed() }
  dissolve = @transition(words[3..words.size - 4])
  times = words.last_items(4)
  (source_in, source_length) = @span(times[0], times[1])
  (record_in, length) = @span(times[2], times[3])
  if source_length != length {
    fail @invalid("the source has {source_length.with_noun("frame")}, but the record has {length}")
  }

  if @pictures.last() is some(previous) and record_in < previous.record_out() {
    end = units.timecode(@rate, previous.record_out())
    fail @invalid("this line starts before the previous picture line ends, at {end}")
  }

  if dissolve is some(overlap) {
    if overlap > length { fail @invalid("the dissolve outlasts its line") }
    follows_cut = @pictures[@event.first_picture..].last() is some(previous)
      and previous.dissolve is none
      and previous.record_out() == record_in
    if not follows_cut {
      fail @invalid("a dissolve must start where its event's C line ends")
    }
  }

  clip: Text? = if words[1] == "BL" { none } else { as_word(words[1]) }
  @pictures.push(Line {
    number: @line,
    event: words[0],
    spelling: words[1],
    clip,
    source_in,
    record_in,
    length,
    dissolve,
  })
}

fn is_number(text: Str) -> Bool {
  not text.is_empty() and text.bytes.all(byte => byte.is_digit())
}

fn is_wipe(code: Str) -> Bool {
  code.strip_prefix("W") is some(pattern) and is_number(pattern)
}

// Returns the length of a dissolve or a wipe, or none for a cut.
fn Reader.transition(self, words: [Str]) -> Size? {
  match words {
    ["C"] => return none
    [code, ..] if code.starts_with("K") => fail @invalid("a key isn't supported")
    [code, digits] if code == "D" or is_wipe(code) => {
      if digits.parse_digits(10) is some(number) and Size.of(number) is some(length) {
        return length
      }
    }
    else => {}
  }

  fail @invalid("expected a transition such as C, D 012 or W001 012, and then four timecodes")
}

// Returns the first frame and the length, from an in and an out.
fn Reader.span(self, from: Str, to: Str) -> (FrameNumber, FrameNumber) {
  (first, end) = (@timecode(from), @timecode(to))
  if end < first {
    fail @invalid("the out {excerpt(to)} is before the in {excerpt(from)}")
  }

  (first, end - first)
}

fn Reader.timecode(self, text: Str) -> FrameNumber {
  if text.has(';') { fail @invalid(drop_frame) }
  units.parse_timecode(@rate, text) else fail @invalid(
    "\"{excerpt(text)}\" isn't a timecode at {@rate.nominal()} pictures a second"
  )
}

fn Reader.finish_event(edit self) {
  for edit picture in @pictures[@event.first_picture..] {
    if picture.spelling != "AX" { continue }
    name = @event.name_for(picture)
    picture.spelling = name.spelling
    picture.clip = name.clip
  }

  if @event.speed_change is some(line) and @pictures.size > @event.first_picture {
    fail Invalid { line, message: "an M2 speed change isn't supported" }
  }
}

// The event's sound lines may have names of their own, so a line takes the first that's below it.
fn Event.name_for(self, picture: Line) -> Name {
  is_cut = picture.dissolve is none
  names = if is_cut { @from_names[..] } else { @to_names[..] }
  below = names.partition_point(name => name.line < picture.number)
  if (names.get(below) else names.last()) is some(name) and not name.spelling.is_empty() {
    return name
  }

  side = if is_cut { "FROM" } else { "TO" }
  fail Invalid { line: picture.number, message: "reel AX needs a \"* {side} CLIP NAME:\" line" }
}
