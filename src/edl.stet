// Reads the picture lines of a CMX 3600 edit decision list. README.md describes the format.
part damaged_lines

import ./film { FrameNumber, Rate, max_frames }
import ./quoting { excerpt }
import ./units

pub data Invalid { line: Int, message: Text }

// A clip's name, which is a reel or an AX name.
pub data Name {
  spelling: Text,  // as the EDL writes it
  clip: Text,      // as a timeline would
}

// Shows `length` frames of a clip from `source_in`, beginning at the timecode `record_in`.
pub data Line {
  number: Int,  // of the line in the file
  event: Text,
  name: Frozen<Name>?,  // none for black
  source_in: FrameNumber,
  record_in: FrameNumber,
  length: FrameNumber,
  dissolve: Size?,  // the length of its dissolve or wipe, or none for a cut
}

// How long the line stays on the screen. A C line runs on beneath the dissolve that follows it.
pub fn shown_length(lines: [Line], index: Size) -> Int {
  lines[index].length + (lines.get(index + 1)?.dissolve else 0)
}

// The name of the clip whose frames the line shows, or none if it's black or is never on the
// screen.
pub fn shown_name(lines: [Line], index: Size) -> read Name? {
  if shown_length(lines, index) == 0 { return none }
  lines[index].name?.value
}

// Whether the line at `index` shows that frame of the named clip at that record timecode. It lasts
// until its out, and then until the end of any dissolve on the next line.
pub spec fn line_shows(lines: [Line], index: Int, time: Int, name: Str, number: Int) -> Bool {
  line = lines.get(index) else return false
  clip = line.name?.clip else return false
  end = line.record_in + line.length + (lines.get(index + 1)?.dissolve else 0)
  clip == name and line.record_in <= time < end and number == line.source_in + time - line.record_in
}

// Whether one of the first `count` lines shows it.
pub spec fn shows(lines: [Line], count: Int, time: Int, name: Str, number: Int) -> Bool {
  any index in 0..count { line_shows(lines, index, time, name, number) }
}

// Two lines show frames of one clip only if they spell its name alike.
spec fn keeps_clips_apart(lines: [Line]) -> Bool {
  every one: Int, other: Int, name: Text, times: (Int, Int), numbers: (Int, Int) {
    if line_shows(lines, one, times.0, name, numbers.0)
        and line_shows(lines, other, times.1, name, numbers.1) {
      lines[one].name?.spelling == lines[other].name?.spelling
    }
  }
}

// No line shows a frame past the last number, even beneath a dissolve.
spec fn stays_in_range(lines: [Line]) -> Bool {
  every index: Int, time: Int, name: Text, number: Int {
    if line_shows(lines, index, time, name, number) { number <= max_frames }
  }
}

type Reader {
  rate: Rate,
  line: Int = 0,
  finished: List<Line> = [],  // the picture lines of the events above this one
  event: Event = Event {},
  names: Map<Text, Frozen<Name>> = Map(),  // by spelling
  record_out: Int = 0,                     // of the latest picture line
}

// An event's comments come below its lines, so those get their names only when it's finished.
data Event {
  number: Text = "",
  pictures: List<UnnamedLine> = [],
  from_names: List<NameComment> = [],
  to_names: List<NameComment> = [],
  speed_change: Int? = none,  // the line of its first M2
}

data UnnamedLine {
  number: Int,
  reel: Reel,
  source_in: FrameNumber,
  record_in: FrameNumber,
  length: FrameNumber,
  dissolve: Size?,
}

type Reel = black | named_by_comment | named(Frozen<Name>)

data NameComment { line: Int, name: Frozen<Name> }

const drop_frame = "drop-frame timecode isn't supported"

// The lines of `text` end with LF.
pub fn read(rate: Rate, text: Str) -> List<Line> {
  claim if succeeds { keeps_clips_apart(result) }
  claim if succeeds { stays_in_range(result) }

  var reader = Reader { rate }
  for line in text.split('\n') {
    reader.line += 1
    reader.add(without_indent(line))
  }

  reader.finish_event()
  require_distinct_clips(reader.finished)
  require_frames_in_range(reader.finished)
  take reader.finished
}

// If two clips were taken for one, the frames of the second might never be read.
fn require_distinct_clips(lines: [Line]) {
  claim if succeeds { keeps_clips_apart(lines) }

  var spellings = Map<Str, Str>()
  for index, line in lines {
    // Each line so far that shows frames has the one spelling that's kept for its clip.
    invariant every done in 0..index {
      if shown_name(lines, done) is some(name) { spellings.get(name.clip) == name.spelling }
    }

    name = shown_name(lines, index) else continue
    earlier = spellings.get_or_insert(name.clip, name.spelling)
    if earlier != name.spelling {
      names = "\"{excerpt(earlier)}\" and \"{excerpt(name.spelling)}\""
      fail Invalid { line: line.number, message: "{names} would become one clip, so rename one" }
    }
  }
}

// A line's own timecodes are in range, but it may run on past its out.
fn require_frames_in_range(lines: [Line]) {
  claim if succeeds { stays_in_range(lines) }

  for index, line in lines {
    if line.name is not none and line.source_in + shown_length(lines, index) - 1 > max_frames {
      message = "this clip runs past frame {max_frames.with_commas()} beneath the dissolve"
      fail Invalid { line: line.number, message }
    }
  }
}

// An email may indent a line with no-break spaces, and joining two files leaves a byte order mark.
fn without_indent(line: Str) -> Str {
  var rest = line.trim_start()
  while (rest.strip_prefix("\u{a0}") else rest.strip_prefix("\u{feff}")) is some(after) {
    rest = after.trim_start()
  }

  rest
}

fn Reader.invalid(self, message: Str) -> Invalid { Invalid { line: @line, message } }

fn Reader.add(edit self, line: Str) {
  first_word = line.words().first() else return
  if first_word[0].is_digit() {
    @add_numbered(line.words().list())
  } else if line.strip_prefix("*") is some(comment) {
    @add_comment(comment.trim())
  } else {
    @add_note(line)
  }
}

fn Reader.add_numbered(edit self, words: [Str]) {
  // Anything that's wrong with the event above is refused before this line is looked at.
  if words[0] != @event.number {
    @finish_event()
    @event = Event { number: words[0] }
  }

  track = words.get(2) else fail @malformed()
  if track == "B" or track.has('V') { @add_picture(words) } else { @require_only_sound(words[2..]) }
}

// A comment may quote a picture line, so it's never taken for a damaged one.
fn Reader.add_comment(edit self, comment: Str) {
  if comment.strip_prefix("FROM CLIP NAME:") is some(spelling) {
    @event.from_names.push(NameComment { line: @line, name: @name(spelling.trim()) })
  } else if comment.strip_prefix("TO CLIP NAME:") is some(spelling) {
    @event.to_names.push(NameComment { line: @line, name: @name(spelling.trim()) })
  }
}

// A note is any other line, such as a title.
fn Reader.add_note(edit self, line: Str) {
  // This comes first, since what has strayed in front of a picture line may be M2 or FCM:.
  @require_only_note(line)
  if line.words().first() == "M2" {
    @event.speed_change = @event.speed_change else @line
  } else if line.strip_prefix("FCM:") is some(mode) {
    if mode.trim().starts_with("DROP") { fail @invalid(drop_frame) }
  }
}

fn Reader.malformed(self) -> Invalid {
  @invalid("expected an event number, a reel, a track, a transition and four timecodes")
}

fn Reader.add_picture(edit self, words: [Str]) {
  if words.size < 8 or not is_number(words[0]) { fail @malformed() }
  dissolve = @transition(words[3..words.size - 4])
  times = words.last_items(4)
  (source_in, source_length) = @span(times[0], times[1])
  (record_in, length) = @span(times[2], times[3])
  if source_length != length {
    fail @invalid("the source has {source_length.with_noun("frame")}, but the record has {length}")
  }

  if record_in < @record_out {
    end = units.timecode(@rate, @record_out)
    fail @invalid("this line starts before the previous picture line ends, at {end}")
  }

  if dissolve is some(overlap) {
    if overlap > length { fail @invalid("the dissolve outlasts its line") }
    follows_cut = @event.pictures.last() is some(previous)
      and previous.dissolve is none
      and record_in == @record_out
    if not follows_cut {
      fail @invalid("a dissolve must start where its event's C line ends")
    }
  }

  @record_out = record_in + length
  @event.pictures.push(UnnamedLine {
    number: @line,
    reel: @reel(words[1]),
    source_in,
    record_in,
    length,
    dissolve,
  })
}

fn is_number(text: Str) -> Bool {
  not text.is_empty() and text.bytes.all(byte => byte.is_digit())
}

fn is_wipe(code: Str) -> Bool {
  code.strip_prefix("W") is some(pattern) and is_number(pattern)
}

// Returns the length of a dissolve or a wipe, or none for a cut.
fn Reader.transition(self, words: [Str]) -> Size? {
  match words {
    ["C"] => return none
    [code, ..] if code.starts_with("K") => fail @invalid("a key isn't supported")
    [code, digits] if code == "D" or is_wipe(code) => {
      if digits.parse_digits(10) is some(number) and Size.of(number) is some(length) {
        return length
      }
    }
    else => {}
  }

  fail @invalid("expected a transition such as C, D 012 or W001 012, and then four timecodes")
}

// Returns the first frame and the length, from an in and an out.
fn Reader.span(self, from: Str, to: Str) -> (FrameNumber, FrameNumber) {
  (first, end) = (@timecode(from), @timecode(to))
  if end < first {
    fail @invalid("the out {excerpt(to)} is before the in {excerpt(from)}")
  }

  (first, end - first)
}

fn Reader.timecode(self, text: Str) -> FrameNumber {
  if text.has(';') { fail @invalid(drop_frame) }
  units.parse_timecode(@rate, text) else fail @invalid(
    "\"{excerpt(text)}\" isn't a timecode at {@rate.nominal()} pictures a second"
  )
}

fn Reader.reel(edit self, word: Str) -> Reel {
  match word {
    "BL" => :black
    "AX" => :named_by_comment
    else => :named(@name(word))
  }
}

// A name may be very long, so it's made once, and shared by all the lines that use it.
fn Reader.name(edit self, spelling: Str) -> Frozen<Name> {
  @names.get_or_insert_by(spelling, () => Frozen.of(Name { spelling, clip: as_word(spelling) }))
}

// A name as a timeline can spell it: one printable word, with nothing that would begin a comment.
fn as_word(name: Str) -> Text {
  var word = ""
  word.reserve(name.size)
  for char in name.chars {
    word.push_char(if char is ' ' | '#' or char.is_unsafe_to_print() { '_' } else { char })
  }

  word
}

fn Reader.finish_event(edit self) {
  for picture in @event.pictures {
    @finished.push(Line {
      number: picture.number,
      event: @event.number,
      name: @event.name_for(picture),
      source_in: picture.source_in,
      record_in: picture.record_in,
      length: picture.length,
      dissolve: picture.dissolve,
    })
  }

  if @event.speed_change is some(line) and not @event.pictures.is_empty() {
    fail Invalid { line, message: "an M2 speed change isn't supported" }
  }
}

fn Event.name_for(self, picture: UnnamedLine) -> Frozen<Name>? {
  match picture.reel {
    :black => none
    :named_by_comment => @commented_name(picture)
    :named(name) => name
  }
}

// The event's sound lines may have names of their own, so a line takes the first that's below it.
fn Event.commented_name(self, picture: UnnamedLine) -> Frozen<Name> {
  is_cut = picture.dissolve is none
  comments = if is_cut { @from_names[..] } else { @to_names[..] }
  below = comments.partition_point(comment => comment.line < picture.number)
  name = (comments.get(below) else comments.last())?.name
  if name is some(found) and not found.spelling.is_empty() { return found }

  side = if is_cut { "FROM" } else { "TO" }
  fail Invalid { line: picture.number, message: "reel AX needs a \"* {side} CLIP NAME:\" line" }
}
