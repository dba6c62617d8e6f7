// Refuses a line of an EDL that would be skipped as sound or as a note, but may be a damaged
// picture line. Skipping that would leave black in its place, and the film might be called smooth.
part of edl

// `columns` are the words of a numbered line from its track on. A space in a reel moves them along,
// so that `002 CAM A V C` seems to have the track A. A track that isn't sound is the plainer fault,
// so that's the one to name if the line has both.
fn Reader.require_only_sound(self, columns: [Str]) {
  track = columns[0]
  if track != "NONE" and not track.starts_with("A") {
    fail @invalid("expected a track such as V or A, but found \"{excerpt(track)}\"")
  }

  if columns.first_where(may_mean_picture) is some(word) {
    fail @invalid(
      "the track \"{excerpt(track)}\" is sound, but \"{excerpt(word)}\" may mean picture"
    )
  }
}

fn may_mean_picture(word: Str) -> Bool { word == "B" or word.has('V') or word.has('v') }

// A picture line looks like a note if something stands before its number, such as an email's `>`.
// Real notes, such as M2 and SPLIT:, have fewer timecodes.
fn Reader.require_only_note(self, line: Str) {
  if count_timecodes(line) >= 4 {
    fail @invalid("a line with four timecodes must begin with its event number")
  }
}

const timecode_bytes = ascii_set("0123456789:;")

// Counts drop-frame and impossible ones too, and those that touch other text, such as a quote mark.
fn count_timecodes(line: Str) -> Int {
  var count = 0, rest = line
  while rest.find_in(timecode_bytes) is some(start) {
    end = rest.skip(start, timecode_bytes)
    if looks_like_timecode(rest[start..end].trim_chars(ascii_set(":;"))) { count += 1 }
    rest = rest[end..]
  }

  count
}

fn looks_like_timecode(text: Str) -> Bool {
  text.count(":") + text.count(";") == 3 and text.split_in(ascii_set(":;")).all(is_number)
}
