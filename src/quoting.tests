// How the refusals of timelines and EDLs repeat a long word.
import ./sample_edls { edl_line }
import ./timeline { after_header, header, refusal }

// The text with each of its words made long, in several ways. Leading zeros keep a number's value.
fn with_a_long_word(text: Str) -> List<Text> {
  zeros = "0".repeat(200)
  words = text.split(' ').list()
  var texts = List<Text>()
  for index, word in words {
    (head, tail) = (words[..index].join(" "), words[index + 1..].join(" "))
    for long in ["{zeros}{word}", "{zeros}9{word}", "{word}{zeros}"] {
      texts.push("{head} {long} {tail}\n")
    }
  }

  texts
}

fn with_long_words(text: Str) -> List<Text> {
  with_a_long_word(text).flat_map(once => with_a_long_word(once))
}

fn expect_no_long_word(message: Str) {
  for word in message.words() { expect word.trim_chars("\"").trim_suffix("...").size <= 60 }
}

test "no refusal of a timeline repeats a long word, wherever it stands" {
  line = each(
    "rate 24",
    "pool 1GB",
    "wait 2s",
    "drive ssd 1GB/s seek 1ms",
    "clip feast 1MB on usb",
    "shot market 0-9",
    "black 5",
    "dissolve 5",
    "copy market 0-9 to usb",
    "copy market 00:00:00:00-00:00:01:00 to usb",
  )

  for long in with_long_words(line) {
    expect_no_long_word(refusal(long))
    expect_no_long_word(after_header("shot market 0-9\n{long}{long}"))
  }
}

test "no refusal of an EDL's line repeats a long word, wherever it stands" {
  lines = each(
    edl_line("1 market V D 001", 0, 0, 1),
    edl_line("1 CAM A V C", 0, 0, 1),
    edl_line("1 V C", 0, 0, 1),
    edl_line("1 a#1 V C", 0, 0, 1) + edl_line("2 a_1 V C", 0, 1, 1),
  )

  for long in with_long_words(lines) {
    message = refusal(header, long)
    if not message.starts_with("0: the timeline lacks ") { expect_no_long_word(message) }
  }
}

test "a clip that the timeline lacks is named whole, however long" {
  name = "Ìbàdàn".repeat(200)
  expect refusal(header, edl_line("1 {name} V C", 0, 0, 1))
    == "0: the timeline lacks 1 clip that the EDL shows: {name}"
}
