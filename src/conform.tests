// How an EDL's lines become shots. Reading the lines is tested in edl.tests.
import ./model
import ./planner
import ./sample_edls { DrawnEdl, edl_line }
import ./samples

fn expect_same_shots(edl_text: Str, typed: Str, events: Str) {
  parsed = parse(header, edl_text)
  expect parsed.shots == parse(header + typed).shots
  expect parsed.record?.events.join(" ") == events
}

test "a C line is part of the previous shot only if it has no length and continues its frames" {
  opening = edl_line("1 market V C", 0, 100, 10)
  (source, length, gap, typed, events) = each(
    (10, 0, 0, "shot market 0-13", "1 2"),
    (11, 0, 0, "shot market 0-9\nshot market 11-14", "1 2 2"),
    (10, 2, 0, "shot market 0-9\nshot market 10-15", "1 2 2"),
    (10, 0, 3, "shot market 0-9\nblack 3\nshot market 10-13", "1 2 2 2"),
  )

  outgoing = edl_line("2 market V C", source, 110 + gap, length)
  incoming = edl_line("2 market V D 004", 50, 110 + gap + length, 6)
  expect_same_shots(opening + outgoing + incoming, "{typed}\ndissolve 4\nshot market 50-55", events)
}

test "BL and the gaps beside it are one shot of black" {
  edl_text = edl_line("1 BL V C", 7, 100, 2)
    + edl_line("2 BL V C", 0, 105, 2)
    + edl_line("3 BL V C", 0, 110, 0)
    + edl_line("3 market V D 004", 0, 110, 6)
  expect_same_shots(edl_text, "black 14\ndissolve 4\nshot market 0-5", "1 3")
}

test "the film runs from the first picture to the last" {
  edl_text = edl_line("1 song A C", 0, 0, 900)
    + edl_line("2 unlisted V C", 0, 50, 0)
    + edl_line("3 market V C", 0, 100, 10)
    + edl_line("4 BL V C", 0, 500, 0)
  expect_same_shots(edl_text, "shot market 0-9", "3")
  expect parse(header, edl_text).record?.start == 100
}

test "at each record timecode, the plan shows just what a drawn EDL does" (drawn: DrawnEdl) {
  if not drawn.has_footage() {
    expect parse(drawn.equipment(), drawn.text()) fails Invalid { line: none, .. }
    return
  }

  parsed = parse(drawn.equipment(), drawn.text())
  plan = planner.make(Film { ..parsed, pool: parsed.pool + 6_000_000 })
  rows = drawn.rows().filter(row => row.length + row.beneath > 0)
  last = rows[rows.size - 1]
  expect parsed.record?.start == rows[0].record
  expect plan.showings.size == last.record + last.length - rows[0].record
  for position, showing in plan.showings {
    time = rows[0].record + position
    wanted = rows
      .filter(row => row.record <= time < row.record + row.length + row.beneath)
      .filter_map(row => (Int(try row.clip), row.source + time - row.record))
    reads = model.reads_of(showing).map(index => plan.reads[index])
    shown = reads.map(read => (Int(parsed.files[read.file].clip), Int(read.number)))
    expect shown.first() == wanted.first() and shown.last() == wanted.last()
  }
}

test "a drawn EDL gives the same film as its shots typed by hand" (drawn: DrawnEdl) {
  if not drawn.has_footage() { return }
  parsed = parse(drawn.equipment(), drawn.text())
  expect parse(samples.text_of(parsed)) == Film { ..parsed, record: none }
}

test "an EDL's lines are counted however they end" (ending: Break) {
  edl_text = "\u{feff}{edl_line("1 market V C", 0, 0, 1)}\nM2".replace("\n", ending.text)
  expect refusal(header, edl_text) == "EDL 3: an M2 speed change isn't supported"
}

test "a timeline that has an EDL can't have shots too" {
  line = each("shot market 0-9", "black 5", "dissolve 5")
  expect refusal(header + line, edl_line("1 market V C", 0, 0, 1))
    == "5: the EDL gives the shots, so the timeline can't have any"
}

test "an EDL needs a picture that isn't black" {
  expect refusal(header, edl_line("1 market A C", 0, 0, 5)) == "0: the EDL has no pictures"
  expect refusal(header, edl_line("1 BL V C", 0, 0, 5)) == "0: the film is only black"
}

test "the clips that the timeline lacks are all named, once each" {
  var edl_text = ""
  for index, reel in ["B007", "market", "DRONE9", "B007"] {
    edl_text.add(edl_line("{index} {reel} V C", 0, index, 1))
  }

  expect refusal(header, edl_text)
    == "0: the timeline lacks 2 clips that the EDL shows: B007, DRONE9"
}

test "an EDL's gaps and both sides of its dissolves count toward the limit on frames" {
  opening = edl_line("1 market V C", 0, 0, 1) + edl_line("2 market V C", 0, 24_999_997, 1)
  expect refusal(header, opening + edl_line("2 BL V D 001", 0, 24_999_998, 1)) == "accepted"
  expect refusal(header, opening + edl_line("2 BL V D 001", 0, 24_999_998, 2))
    == "EDL 3: the shots have more than 25,000,000 frames in all"
  expect refusal(header, edl_line("1 BL V C", 0, 0, 1) + edl_line("2 BL V C", 0, 1_999_999_999, 1))
    == "EDL 2: the shots have more than 25,000,000 frames in all"
}

test "an EDL's frames count toward the limit on their size" {
  expect refusal(header + "clip huge 500000TB on usb", edl_line("1 huge V C", 0, 0, 3))
    == "EDL 1: the shots have more than 1000000TB in all"
}
