test "a sound line is refused if its track or a later word may mean picture" {
  (track, word) = (each("A", "A2", "Abuja", "NONE"), each("V", "v", "B", "AA/V", "voice"))
  refusal = "1: the track \"{track}\" is sound, but \"{word}\" may mean picture"
  expect outcome("1 a {track} {word} C {first}") == refusal
  expect outcome("1 a {track} C {first} {word}") == refusal
  expect outcome("1 a AA/v C {first}")
    == `1: the track "AA/v" is sound, but "AA/v" may mean picture`
}

test "a track that isn't sound is named before a word that may mean picture" {
  expect outcome("1 CAM X V C {first}") == `1: expected a track such as V or A, but found "X"`
}

test "a fault in the event above is refused before a damaged line" {
  expect outcome("1 AX V C {first}\n2 CAM A V C {next}")
    == `1: reel AX needs a "* FROM CLIP NAME:" line`
}

test "a sound line may have any reel, and a B within a word" {
  expect outcome("1 {each("V", "B", "vows")} A C {first} {each("", "b", "BL")}") == ""
}

test "a line with neither a number nor a * is refused if it has four timecodes" {
  opening = each("> 1 a V C ", "TITLE:", "M2 ", "FCM: ", "\u{200e}")
  time = each("01:00:00:00", "01:00:00;00", "1;0;0;0", "99:99:99:99", "99999999999999999999:0:0:0")
  spaced = time + each(" ", "\u{a0}", ",", "; ")
  expect outcome(opening + spaced.repeat(3) + "1:00:00 1:00::00 1:00:00:00:00 a:b:c:d") == ""
  for count in [4, 5] {
    expect outcome(opening + spaced.repeat(count))
      == "1: a line with four timecodes must begin with its event number"
  }
}

// What an email, a word processor or a careless hand may add to a line.
table Stray       | text: Str {
  space           | " "
  tab             | "\t"
  no_break_space  | "\u{a0}"
  byte_order_mark | "\u{feff}"
  direction_mark  | "\u{200e}"
  reply_mark      | ">"
  quotation_mark  | "\""
  comma           | ","
  sound           | " A "
  place           | " Abuja "
  no_track        | " NONE "
  speed_change    | " M2 "
  frame_code_mode | " FCM: "
}

// A place is either end of one of the line's eight words.
type Place = Int where 0 <= it < 16
type Strays = List<(Place, Stray)> where it.size <= 4

fn expect_read_or_refused(track: Str, strays: [(Place, Stray)]) {
  var line = ""
  for index, word in "2 b {track} C {next}".words().list() {
    for (place, stray) in strays {
      if place == 2 * index { line.add(stray.text) }
    }

    line.add(word)
    for (place, stray) in strays {
      if place == 2 * index + 1 { line.add(stray.text) }
    }

    line.add(" ")
  }

  lines = read(pal, "1 a V C {first}\n{line}") catch e {
    expect e.line == 2
    return
  }

  expect lines.map(found => (Int(found.record_in), Int(found.length)))
    == [(90_000, 25), (90_025, 25)]
}

test "a picture line is read or refused, whatever has strayed into it" (
  opening: Stray?,
  after_reel: Stray?,
  others: Strays,
) {
  var strays = List<(Place, Stray)>()
  if opening is some(stray) { strays.push((0, stray)) }
  if after_reel is some(stray) { strays.push((3, stray)) }
  for track in ["V", "AA/V", "v", "AA/v"] { expect_read_or_refused(track, strays + others) }

  // B means picture only as a word of its own, so nothing may touch it.
  expect_read_or_refused("B", strays + others.filter(((place, _)) => place / 2 != 2))
}
