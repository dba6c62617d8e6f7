import ./samples { Sketch }

pub const header = "rate 24\npool 1GB\ndrive usb 90MB/s seek 14ms\nclip market 6MB on usb\n"

pub fn refusal(text: Str, edl_text: Str? = none) -> Text {
  _ = parse(text, edl_text) catch e {
    return match e {
      Invalid { line, message } => "{line else 0}: {message}"
      edl.Invalid { line, message } => "EDL {line}: {message}"
    }
  }

  "accepted"
}

pub fn after_header(lines: Str) -> Text { refusal(header + lines) }

test "a dissolve overlaps its two shots" {
  shots = "shot market 10-19  # a comment\r\n\n\tdissolve 4\nshot market 0-5\nshot market 7-7"
  parsed = parse("\u{feff}" + header + shots)
  expect parsed == Film {
    rate: Rate { pictures: 24, seconds: 1 },
    pool: 1_000_000_000,
    drives: [Drive { name: "usb", bytes_per_second: 90_000_000, seek: 14_000_000 }],
    clips: [Clip { name: "market", frame_bytes: 6_000_000 }],
    files: [File { clip: 0, drive: 0, first: 0, last: max_frames }],
    shots: [
      Shot { clip: 0, first: 10, length: 10, start: 0 },
      Shot { clip: 0, first: 0, length: 6, start: 6 },
      Shot { clip: 0, first: 7, length: 1, start: 12 },
    ],
  }

  expect parsed.length() == 13
}

test "a film that's written out reads back the same" (sketch: Sketch) {
  expect parse(sketch.text()) == sketch.film()
}

// Unicode's mandatory line breaks.
table Break           | text: Str {
  lf                  | "\n"
  cr_lf               | "\r\n"
  cr                  | "\r"
  vertical_tab        | "\u{b}"
  form_feed           | "\u{c}"
  next_line           | "\u{85}"
  line_separator      | "\u{2028}"
  paragraph_separator | "\u{2029}"
}

data Layout { is_indented: Bool, has_comment: Bool, ending: Break }

test "every line is read and counted, however it's laid out" (
  sketch: Sketch,
  layouts: [Layout; 5],
) {
  plain = sketch.text()
  lines = plain.lines()
  var text = ""
  for index, line in lines {
    layout = layouts[index % layouts.size]
    indent = if layout.is_indented { " \t" } else { "" }
    comment = if layout.has_comment { "# shot a 0-9 in Ìbàdàn…" } else { "" }
    text.add("{indent}{line}{comment}{layout.ending.text}")
  }

  expect parse(text) == sketch.film()
  expect refusal(text + "rate 24") == "{lines.size + 1}: the rate is given twice"
}

test "a fraction of a byte or a nanosecond is never rounded in the plan's favor" {
  parsed = parse("rate 24\npool 9.9B\ndrive d 7.9B/s seek 0.0011us\nclip a 2.1B on d\nshot a 0-0")
  expect parsed.pool == 9 and parsed.clips[0].frame_bytes == 3
  expect parsed.drives[0] == Drive { name: "d", bytes_per_second: 7, seek: 2 }
}

test after_header {
  "fade 3"                       => `5: expected rate, pool, wait, drive, clip, shot, black, dissolve or copy, but found "fade"`
  "shot market"                  => `5: expected a line like "shot CLIP FIRST-LAST"`
  "rate 25"                      => "5: the rate is given twice"
  "pool 2GB"                     => "5: the pool is given twice"
  "wait 0s\nwait 0s"             => "6: the wait is given twice"
  "wait 2"                       => `5: expected a time such as 2s, but found "2"`
  "wait -1s"                     => `5: expected a time such as 2s, but found "-1s"`
  "wait 9999999999s"             => `5: expected a time such as 2s, but found "9999999999s"`
  "wait 2 s"                     => `5: expected a line like "wait 2s"`
  "wait"                         => `5: expected a line like "wait 2s"`
  "drive usb 1GB/s seek 0ms"     => "5: there's already a drive named usb"
  "drive ssd 0MB/s seek 0ms"     => `5: expected a speed such as 90MB/s, but found "0MB/s"`
  "drive ssd 1GB/s seek 3"       => `5: expected a time such as 14ms, but found "3"`
  "clip market 1MB on usb"       => "5: there's already a clip named market"
  "clip a\u{1b}c 1MB on usb"     => "5: a name can't have a control character"
  "drive a\u{7} 1GB/s seek 0ms"  => "5: a name can't have a control character"
  "clip feast 1MB on ssd"        => "5: no drive named ssd is listed above"
  "copy market 0-9 to ssd"       => "5: no drive named ssd is listed above"
  "shot feast 0-9"               => "5: no clip named feast is listed above"
  "shot market 9"                => `5: expected frames such as 100-147, but found "9"`
  "shot market 9-8"              => "5: the frames 9-8 run backward"
  "shot market 0-x"              => `5: expected a frame number from 0 to 2000000000, but found "x"`
  "shot market 0-2000000000"     => "5: the shots have more than 25,000,000 frames in all"
  "black"                        => `5: expected a line like "black FRAMES"`
  "black -1"                     => `5: expected a number of frames, but found "-1"`
  "black 0"                      => "5: black must last for at least 1 frame"
  "black 9223372036854775807"    => "5: the shots have more than 25,000,000 frames in all"
  "black 5\ndissolve 2\nblack 5" => "0: the film is only black"
  ""                             => "0: the timeline has no shots"
}

test "a wait may stand anywhere" {
  shots = "shot market 0-9\ndissolve 4\nblack 3\nblack 3"
  var lines = "{header}{shots}".lines().map(line => "{line}\n")
  lines.insert(each(0..=8), "wait 1.5s\n")
  expect parse(lines.join("")) == Film { ..parse(header + shots), wait: 1_500_000_000 }
}

test "a dissolve needs two shots that are long enough" {
  shot = "shot market 0-9\n"
  expect after_header("dissolve 1") == "5: a dissolve must follow a shot"
  expect after_header("{shot}dissolve 1\ndissolve 1") == "7: a dissolve must follow a shot"
  expect after_header("{shot}dissolve 1\n\n") == "6: a dissolve must lead into a shot"
  expect after_header("{shot}dissolve 10\n{shot}") == "accepted"
  expect after_header("{shot}dissolve 3\nshot market 0-1")
    == "7: this shot is shorter than the dissolve that leads into it"
  expect after_header("{shot}dissolve 6\n{shot}dissolve 4\n{shot}") == "accepted"
  expect after_header("{shot}dissolve 6\n{shot}dissolve 5\n{shot}")
    == "8: the shot before this dissolve has only 4 frames left for it"
}

test "black that cuts to black is one shot, which a fade can span" {
  fade_out = "shot market 0-9\ndissolve 4\nblack 3\nblack 3\n"
  parsed = parse("{header}{fade_out}dissolve 0\nblack 2\ndissolve 4\nblack 5")
  expect parsed.shots[1..] == [
    Shot { clip: none, first: 0, length: 8, start: 6 },
    Shot { clip: none, first: 0, length: 5, start: 10 },
  ]

  expect after_header("{fade_out}dissolve 3\nshot market 0-9")
    == "9: the shot before this dissolve has only 2 frames left for it"
}

test "black that's shorter than its fade is refused, whatever follows it" {
  ending = each("", "shot market 0-9", "dissolve 0\nshot market 0-9")
  expect after_header("shot market 0-9\ndissolve 4\nblack 1\nblack 2\n{ending}")
    == "8: this shot is shorter than the dissolve that leads into it"
}

test "a shot that's shorter than its dissolve is refused before a fault on the next line" {
  expect after_header("shot market 0-9\ndissolve 4\nshot market 0-2\nfade")
    == "7: this shot is shorter than the dissolve that leads into it"
}

test "a copy may give timecodes, below the rate" {
  shot = "\nshot market 0-9"
  expect parse("{header}copy market 00:00:01:00-01:00:00:23 to usb{shot}")
    == parse("{header}copy market 24-86423 to usb{shot}")
  expect refusal(header.replace("rate 24", "") + "copy market 00:00:00:00-00:00:01:00 to usb")
    == "5: timecodes need a rate line above them"
  expect after_header("copy market 00:00:01:00-00:00:00:23 to usb")
    == "5: the frames 00:00:01:00-00:00:00:23 run backward"

  frames = each("00:00:00:00", "00:00:00:00-00:00:00:24", "0-00:00:01:00")
  expect after_header("copy market {frames} to usb")
    == "5: expected timecodes such as 09:00:20:00-09:00:25:00, but found \"{frames}\""
}

test "the rate and the pool are required" {
  expect refusal("") == `0: the timeline needs a line like "rate 24"`
  expect refusal("rate 24") == `0: the timeline needs a line like "pool 512MB"`
}

test "a range whose last number was typed twice is refused before it's planned" {
  expect after_header("shot market 14700-1474714747").starts_with("5: the shots have more than ")
}

test "the limit on frames counts every shot, and can be reached" {
  longest = "shot market 1-24999999\nshot market 1-1\n"
  expect after_header(longest) == "accepted"
  expect after_header("{longest}dissolve 1\nshot market 1-1")
    == "8: the shots have more than 25,000,000 frames in all"
}

test "black counts toward the limit on frames" {
  expect after_header("black 24999999\nshot market 0-0") == "accepted"
  expect after_header("shot market 0-0\nblack 24999999\nblack 1")
    == "7: the shots have more than 25,000,000 frames in all"
}

test "times that the planner couldn't add up are refused" {
  extreme = "drive tape 1B/s seek 9000000000s\nclip huge 500MB on tape\nshot huge 1-20000000"
  expect after_header(extreme)
    == "0: at these sizes and speeds, the film could take over 30 years to play"
}

test "sizes that the planner couldn't add up are refused" {
  expect after_header("clip huge 500000TB on usb\nshot huge 0-99")
    == "6: the shots have more than 1000000TB in all"
}
