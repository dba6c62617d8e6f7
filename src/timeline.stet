// Reads a timeline file, and any EDL that gives its shots. README.md describes the formats.
part conform

import ./edl
import ./film { Clip, Drive, File, Film, FrameNumber, Rate, Record, Shot, max_frames }
import ./quoting { excerpt }
import ./units

// `line` is none if the problem is with the timeline as a whole.
pub data Invalid { line: Int?, message: Text }

type Parser {
  has_edl: Bool,
  line: Int = 0,
  rate: Rate? = none,
  pool: film.ByteCount? = none,
  wait: film.Nanoseconds? = none,
  drives: List<Drive> = [],
  clips: List<Clip> = [],
  files: List<File> = [],
  shots: List<Shot> = [],
  drive_names: Map<Text, Size> = Map(),
  clip_names: Map<Text, Size> = Map(),
  frame_count: Int = 0,        // in all the shots so far
  byte_count: i128 = 0,        // in those frames
  lead_in: Int = 0,            // the length of the dissolve into the latest shot, or 0 for a cut
  shot_line: Int = 0,          // the last line of that shot
  dissolve: Dissolve? = none,  // one that's waiting for its second shot
}

data Dissolve { length: Int, line: Int }

table usage_of(keyword: Str) -> Str? {
  "rate"     => "rate 24"
  "pool"     => "pool 512MB"
  "wait"     => "wait 2s"
  "drive"    => "drive NAME 90MB/s seek 14ms"
  "clip"     => "clip NAME 6MB on DRIVE"
  "shot"     => "shot CLIP FIRST-LAST"
  "black"    => "black FRAMES"
  "dissolve" => "dissolve FRAMES"
  "copy"     => "copy CLIP FIRST-LAST to DRIVE"
  else       => none
}

// An editor may show any of these as the end of a line, so a comment mustn't run on past one.
fn plain_text(given: Str) -> Text {
  var text = copy given.trim_prefix("\u{feff}")
  for line_break in ["\r\n", "\r", "\u{b}", "\u{c}", "\u{85}", "\u{2028}", "\u{2029}"] {
    text = text.replace(line_break, "\n")
  }

  text
}

pub fn parse(text: Str, edl_text: Str? = none) -> Film {
  claim if succeeds { follows_edl(result, edl_text) }
  claim if succeeds {
    result.shots.sum(shot => shot.length) <= film.max_shown_frames
  }

  var parser = Parser { has_edl: edl_text is not none }
  plain = plain_text(text)
  for line in plain.lines() {
    // Every line keeps the count of frames and the index of clips true.
    invariant parser.is_counted() and parser.knows_its_clips()
    invariant edl_text is none or (parser.has_edl and parser.shots.is_empty())

    parser.line += 1
    parser.add(line.cut('#').0.words().list())
  }

  parser.finish(edl_text)
}

spec fn Parser.is_counted(self) -> Bool {
  @shots.sum(shot => shot.length) == @frame_count <= film.max_shown_frames
}

spec fn Parser.knows_its_clips(self) -> Bool {
  every name, index in @clip_names { index < @clips.size and @clips[index].name == name }
}

// The film has the frames of the EDL in `edl_text`, at its record timecodes, and no others.
pub spec fn follows_edl(parsed: Film, edl_text: Str?) -> Bool {
  text = edl_text else return parsed.record is none
  record = parsed.record else return false
  read_edl(parsed.rate, text) returns lines
    and agree(parsed.shots, parsed.clips, record.start, lines, lines.size)
}

pub fn read_edl(rate: Rate, text: Str) -> List<edl.Line> { edl.read(rate, plain_text(text)) }

fn Parser.invalid(self, message: Str) -> Invalid { Invalid { line: @line, message } }

fn Parser.expected(self, wanted: Str, found: Str) -> Invalid {
  @invalid("expected {wanted}, but found \"{excerpt(found)}\"")
}

fn Parser.add(edit self, words: [Str]) {
  match words {
    [] => {}
    ["shot" | "black" | "dissolve", ..] if @has_edl => {
      fail @invalid("the EDL gives the shots, so the timeline can't have any")
    }
    ["rate", rate] => @set_rate(rate)
    ["pool", size] => @set_pool(size)
    ["wait", time] => @set_wait(time)
    ["drive", name, speed, "seek", seek] => @add_drive(name, speed, seek)
    ["clip", name, size, "on", drive] => @add_clip(name, size, drive)
    ["shot", clip, frames] => @add_shot(clip, frames)
    ["black", length] => @add_black(length)
    ["dissolve", length] => @add_dissolve(length)
    ["copy", clip, frames, "to", drive] => @add_copy(clip, frames, drive)
    [keyword, ..] => {
      usage = usage_of(keyword)
        else fail @expected("rate, pool, wait, drive, clip, shot, black, dissolve or copy", keyword)
      fail @invalid("expected a line like \"{usage}\"")
    }
  }
}

fn Parser.set_rate(edit self, text: Str) {
  if @rate is not none { fail @invalid("the rate is given twice") }
  @rate = units.parse_rate(text) else fail @expected("a rate such as 24 or 24000/1001", text)
}

fn Parser.set_pool(edit self, text: Str) {
  if @pool is not none { fail @invalid("the pool is given twice") }
  @pool = units.parse_size(text, :floor) else fail @expected("a size such as 512MB", text)
}

fn Parser.set_wait(edit self, text: Str) {
  if @wait is not none { fail @invalid("the wait is given twice") }
  @wait = units.parse_time(text) else fail @expected("a time such as 2s", text)
}

fn Parser.add_drive(edit self, name: Str, speed: Str, seek_time: Str) {
  @require_printable(name)
  if @drive_names.has(name) {
    fail @invalid("there's already a drive named {excerpt(name)}")
  }

  bytes_per_second = units.parse_speed(speed) else fail @expected("a speed such as 90MB/s", speed)
  seek = units.parse_time(seek_time) else fail @expected("a time such as 14ms", seek_time)
  @drive_names[name] = @drives.size
  @drives.push(Drive { name, bytes_per_second, seek })
}

fn Parser.add_clip(edit self, name: Str, size: Str, drive: Str) {
  @require_printable(name)
  if @clip_names.has(name) {
    fail @invalid("there's already a clip named {excerpt(name)}")
  }

  frame_bytes = units.parse_size(size, :ceiling) else fail @expected("a size such as 6MB", size)
  @files.push(File { clip: @clips.size, drive: @drive_named(drive), first: 0, last: max_frames })
  @clip_names[name] = @clips.size
  @clips.push(Clip { name, frame_bytes })
}

fn Parser.add_shot(edit self, name: Str, frames: Str) {
  clip = @clip_named(name)
  (first, last) = @frame_range(frames)
  @require_whole_dissolve()  // Any black above has ended.
  @add_frames(clip, first, last - first + 1)
  @require_whole_dissolve()  // So has this shot, since no later line can lengthen it.
}

fn Parser.add_black(edit self, text: Str) {
  length = text.parse_digits(10) else fail @expected("a number of frames", text)
  if length == 0 { fail @invalid("black must last for at least 1 frame") }
  @add_frames(none, 0, length)
}

// Adds frames at the end of the film, or over its end if a dissolve is waiting.
fn Parser.add_frames(edit self, clip: Size?, first: FrameNumber, length: Int) {
  if @count(clip, length) is some(refusal) { fail @invalid(refusal) }
  overlap = @dissolve.take()?.length else 0
  shot = Shot { clip, first, length, start: (@shots.last()?.end() else 0) - overlap }
  is_joined = join_or_push(edit @shots, shot, may_join: clip is none)
  if not is_joined { @lead_in = overlap }
  @shot_line = @line
}

// Returns whether the shot became part of the one before it.
fn join_or_push(edit shots: List<Shot>, shot: Shot, may_join: Bool) -> Bool {
  claim shots.sum(each => each.length) == (old shots).sum(each => each.length) + shot.length
  claim every clips: List<Clip>, position: Int, name: Text, number: Int {
    film.shots_show(shots, clips, position, name, number)
      == (film.shots_show(old shots, clips, position, name, number)
        or shot.shows(clips, position, name, number))
  }

  if may_join and edit shots.last() is some(latest) and latest.runs_into(shot) {
    latest.length += shot.length
    return true
  }

  shots.push(shot)
  false
}

// Counts these frames toward the limits. If they pass one, it returns the words of the refusal, and
// the caller adds the line, which may be a timeline's or an EDL's.
fn Parser.count(edit self, clip: Size?, length: Int) -> Text? {
  if length > film.max_shown_frames - @frame_count {
    return "the shots have more than {film.max_shown_frames.with_commas()} frames in all"
  }

  @frame_count += length
  if clip is some(index) { @byte_count += i128(length) * @clips[index].frame_bytes }
  if @byte_count > film.max_bytes {
    return "the shots have more than {units.size_text(film.max_bytes)} in all"
  }

  none
}

fn Parser.latest_length(self) -> Int { @shots.last()?.length else 0 }

// Call this once the latest shot has ended. A `black` line may be lengthened by the next, so black
// hasn't ended until a shot, a dissolve or the end of the timeline follows it.
fn Parser.require_whole_dissolve(self) {
  if @latest_length() >= @lead_in { return }
  message = "this shot is shorter than the dissolve that leads into it"
  fail Invalid { line: @shot_line, message }
}

fn Parser.add_dissolve(edit self, text: Str) {
  if @shots.is_empty() or @dissolve is not none { fail @invalid("a dissolve must follow a shot") }
  length = text.parse_digits(10) else fail @expected("a number of frames", text)
  @require_whole_dissolve()

  // Dissolves never overlap each other, so a picture has at most two frames.
  unmixed = @latest_length() - @lead_in
  if length > unmixed {
    fail @invalid("the shot before this dissolve has only {unmixed.with_noun("frame")} left for it")
  }

  @dissolve = Dissolve { length, line: @line }
}

fn Parser.add_copy(edit self, clip: Str, frames: Str, drive: Str) {
  (first, last) = if frames.has(':') { @timecode_range(frames) } else { @frame_range(frames) }
  @files.push(File { clip: @clip_named(clip), drive: @drive_named(drive), first, last })
}

// The report prints names exactly, so that its suggestions can be pasted.
fn Parser.require_printable(self, name: Str) {
  if name.char_list().any(char => char.is_unsafe_to_print()) {
    fail @invalid("a name can't have a control character")
  }
}

fn Parser.drive_named(self, name: Str) -> Size {
  @drive_names.get(name) else fail @invalid("no drive named {excerpt(name)} is listed above")
}

fn Parser.clip_named(self, name: Str) -> Size {
  @clip_names.get(name) else fail @invalid("no clip named {excerpt(name)} is listed above")
}

fn Parser.frame_range(self, text: Str) -> (FrameNumber, FrameNumber) {
  @range(text, "frames such as 100-147", end => @frame_number(end))
}

fn Parser.timecode_range(self, text: Str) -> (FrameNumber, FrameNumber) {
  rate = @rate else fail @invalid("timecodes need a rate line above them")
  wanted = "timecodes such as 09:00:20:00-09:00:25:00"
  @range(text, wanted, end => units.parse_timecode(rate, end) else fail @expected(wanted, text))
}

// Reads FIRST-LAST. `wanted` describes that for a refusal.
fn Parser.range(
  self,
  text: Str,
  wanted: Str,
  read_end: fn(Str) -> FrameNumber fails Invalid,
) -> (FrameNumber, FrameNumber) {
  (from, some(to)) = text.cut('-') else fail @expected(wanted, text)
  (first, last) = (read_end(from), read_end(to))
  if last < first { fail @invalid("the frames {excerpt(text)} run backward") }
  (first, last)
}

fn Parser.frame_number(self, text: Str) -> FrameNumber {
  if text.parse_digits(10) is some(number) and number <= max_frames { return number }
  fail @expected("a frame number from 0 to {max_frames}", text)
}

fn incomplete(message: Str) -> Invalid { Invalid { line: none, message } }

fn Parser.finish(take self, edl_text: Str?) -> Film {
  proved require @is_counted(), @knows_its_clips(), edl_text is none or @shots.is_empty()
  claim if succeeds { follows_edl(result, edl_text) }
  claim if succeeds {
    result.shots.sum(shot => shot.length) <= film.max_shown_frames
  }

  @require_whole_dissolve()
  if @dissolve is some(dissolve) {
    fail Invalid { line: dissolve.line, message: "a dissolve must lead into a shot" }
  }

  rate = @rate else fail incomplete("the timeline needs a line like \"rate 24\"")
  pool = @pool else fail incomplete("the timeline needs a line like \"pool 512MB\"")
  var record: Record? = none
  if edl_text is some(text) { record = @conform(read_edl(rate, text)) }
  if @shots.is_empty() { fail incomplete("the timeline has no shots") }
  if @shots.all(shot => shot.clip is none) { fail incomplete("the film is only black") }
  parsed = Film {
    rate,
    pool,
    drives: @drives,
    clips: @clips,
    files: @files,
    shots: @shots,
    record,
    wait: @wait,
  }

  if not parsed.fits_the_clock() {
    fail incomplete("at these sizes and speeds, the film could take over 30 years to play")
  }

  parsed
}
