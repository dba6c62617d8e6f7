const pal = Rate { pictures: 25, seconds: 1 }

// The timecodes of a first second and of the next, and of no length between them.
const first = "10:00:00:00 10:00:01:00 01:00:00:00 01:00:01:00"
const between = "10:00:01:00 10:00:01:00 01:00:01:00 01:00:01:00"
const next = "14:00:00:00 14:00:01:00 01:00:01:00 01:00:02:00"

// The clip of each picture line, or why the EDL is refused.
fn outcome(text: Str) -> Text {
  lines = read(pal, text) catch e { return "{e.line}: {e.message}" }
  lines.map(line => line.name?.clip else "(black)").join(" ")
}

test "a picture line is read in frames" {
  transition = each("D 012", "W001 12")
  expect read(pal, "TITLE: x\n 07 BL V C {first}\n07\tA001 V {transition} {next} \n") == [
    Line {
      number: 2,
      event: "07",
      name: none,
      source_in: 900_000,
      record_in: 90_000,
      length: 25,
      dissolve: none,
    },
    Line {
      number: 3,
      event: "07",
      name: Frozen.of(Name { spelling: "A001", clip: "A001" }),
      source_in: 1_260_000,
      record_in: 90_025,
      length: 25,
      dissolve: 12,
    },
  ]
}

test "track B, or any with a V, is picture" {
  expect outcome("1 a {each("V", "B", "A/V", "AA/V", "VA1")} C {first}") == "a"
}

test "sound is skipped, whatever is wrong with it, and so are other lines" {
  sound = "2 AX {each("A", "A2", "AA", "NONE")} K 99:99:99;99\nM2 AX 050.0 00:00:00:00"
  others = "FCM: NON-DROP FRAME\nAUD 3\n* M2 and FCM: DROP FRAME\n\u{1a}"
  expect outcome("M2\n1 a V C {first}\n{others}\n{sound}\n3 b V C {next}") == "a b"
}

test "no-break spaces and byte order marks are ignored at the start of any line" {
  indent = each("\u{a0}", "\u{feff}", " \u{feff}\t\u{a0}\u{a0} \u{feff} ")
  expect outcome("{indent}\n{indent}1 AX V C {first}\n{indent}* FROM CLIP NAME: a") == "a"
  expect outcome("{indent}* 1 a V C {first}\n{indent}1 a A C {first}") == ""
  expect outcome("1 a V C {first}\n{indent}M2") == "2: an M2 speed change isn't supported"
  expect outcome("{indent}FCM: DROP FRAME") == "1: {drop_frame}"
}

test "AX takes its event's FROM name on a cut, and its TO name on a dissolve" {
  names = "*TO CLIP NAME:  wedding feast #2.mov \n* FROM CLIP NAME: BL"
  expect outcome("1 AX V C {first}\n1 AX V D 012 {next}\n{names}") == "BL wedding_feast__2.mov"
  expect outcome("1 tape#1 V C {first}\n1 BL V D 012 {next}\n{names}") == "tape_1 (black)"
}

test "each character that a timeline's name can't have becomes one _" {
  name = "Ì\u{200e}\u{0}\u{9f}\u{a0}\u{200b}\u{202e}"
  text = "1 {each("AX", name[..])} V C {first}\n* FROM CLIP NAME: {name}\n"
  clip = "Ì___\u{a0}\u{200b}_"
  expect outcome(text) == clip
  expect outcome("{text}2 {clip} V C {next}")
    == "3: \"{name}\" and \"{clip}\" would become one clip, so rename one"
}

test "a name that belongs to sound isn't taken for the picture's" {
  picture = "1 AX V C {first}\n* FROM CLIP NAME: vows\n"
  sound = "{each(1, 2)} AX A C {first}\n* FROM CLIP NAME: song\n"
  expect outcome(picture + sound) == "vows" and outcome(sound + picture) == "vows"
  expect outcome("1 AX A C {first}\n* FROM CLIP NAME: vows\n1 AX V C {first}") == "vows"
}

test "reels and AX names that would become one clip are refused where the second is first used" {
  (one, other) = (each("a#1", "AX"), each("a_1", "AX"))
  text = """
    1 {one} V C {first}
    * FROM CLIP NAME: a#1
    2 A#1 V C {between}
    2 {other} V D 012 {next}
    * TO CLIP NAME: a_1
    3 a_1 V C 00:00:00:00 00:00:01:00 01:00:02:00 01:00:03:00
    """
  expect outcome(text) == `4: "a#1" and "a_1" would become one clip, so rename one`
}

test "a spelling counts only if its line shows frames" {
  expect outcome("1 a#1 V C {first}\n2 a_1 V C {between}") == "a_1 a_1"
  expect outcome("1 a#1 V C {between}\n1 a_1 V D 000 {next}") == "a_1 a_1"
  expect outcome("1 a#1 V C {first}\n* FROM CLIP NAME: a 1\n* TO CLIP NAME: a_1") == "a_1"
  expect outcome("1 a#1 V C {between}\n1 a_1 V D 001 {next}")
    == `2: "a#1" and "a_1" would become one clip, so rename one`
}

test "AX is refused without its name" {
  no_from = `reel AX needs a "* FROM CLIP NAME:" line`
  comment = each("", "* FROM CLIP NAME: ", "* TO CLIP NAME: a", "2 AX A C\n* FROM CLIP NAME: a")
  expect outcome("1 AX V C {first}\n{comment}") == "1: {no_from}"
  expect outcome("1 AX V C {first}\n* FROM CLIP NAME: a\n2 AX V C {next}") == "3: {no_from}"
  expect outcome("1 a V C {first}\n1 AX V D 012 {next}\n* FROM CLIP NAME: a")
    == `2: reel AX needs a "* TO CLIP NAME:" line`
}

test "a malformed picture line is refused" {
  expect outcome(each("1", "1 a", "1 a V C 10:00:00:00", "1 a V {first}", "1x a V C {first}"))
    == "1: expected an event number, a reel, a track, a transition and four timecodes"
  rest = each("X {first}", "D {first}", "D x {first}", "W 012 {first}", "C {first} x")
  expect outcome("1 a V {rest}")
    == "1: expected a transition such as C, D 012 or W001 012, and then four timecodes"
  expect outcome("1 V C {first}") == `1: expected a track such as V or A, but found "C"`
}

test "an impossible or drop-frame timecode is refused, in any column" {
  time = first.words().list()[each(0..4)]
  expect outcome("1 a V C {first.replace(time, "10:00:00:25")}")
    == `1: "10:00:00:25" isn't a timecode at 25 pictures a second`
  expect outcome("1 a V C {first.replace(time, "10:00:00;00")}") == "1: {drop_frame}"
  expect outcome("1 a V C {first}\nFCM: DROP FRAME") == "2: {drop_frame}"
}

test "a key or a speed change is refused" {
  expect outcome("1 a V {each("K B", "K 000", "KO 010")} {first}") == "1: a key isn't supported"
  (above, below) = each(("V", "A"), ("A", "V"))
  expect outcome("1 a {above} C {first}\nM2 a 012.5 10:00:00:00\n1 a {below} C {first}")
    == "2: an M2 speed change isn't supported"
}

test "lines whose times don't add up are refused" {
  expect outcome("1 a V C 10:00:00:00 10:00:00:24 01:00:00:00 01:00:01:00")
    == "1: the source has 24 frames, but the record has 25"
  expect outcome("1 a V C 10:00:01:00 10:00:00:00 01:00:01:00 01:00:00:00")
    == "1: the out 10:00:00:00 is before the in 10:00:01:00"
  expect outcome("1 a V C {first}\n2 b V C 10:00:00:00 10:00:00:01 01:00:00:24 01:00:01:00")
    == "2: this line starts before the previous picture line ends, at 01:00:01:00"
}

test "a dissolve lies within its line, and starts where its event's C line ends" {
  expect outcome("1 a V C {between}\n1 b V D 025 {next}") == "a b"
  expect outcome("1 a V C {between}\n1 b V D 026 {next}") == "2: the dissolve outlasts its line"
  above = each(
    "\n",
    "\n1 a V C {first}",
    "\n2 a A C {first}",
    "\n2 a V C 10:00:00:00 10:00:00:24 01:00:00:00 01:00:00:24",
    "2 a V C 10:00:00:00 10:00:00:00 01:00:00:00 01:00:00:00\n2 a V D 012 {first}",
  )

  expect outcome("{above}\n2 b V D 012 {next}")
    == "3: a dissolve must start where its event's C line ends"
}
