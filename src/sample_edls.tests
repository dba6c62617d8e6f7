// EDLs for the tests of other modules.
import ./film { Rate }
import ./samples { ClipName, Sketch, Small, Tiny, equipment_of }
import ./units

// Writes a line from its words before the timecodes, the frame numbers of its ins, and its length.
pub fn edl_line(
  opening: Str,
  source: Int,
  record: Int,
  length: Int,
  rate: Rate = Rate { pictures: 24, seconds: 1 },
) -> Text {
  times = [source, source + length, record, record + length]
  "{opening} {times.map(time => units.timecode(rate, time)).join(" ")}\n"
}

// An event of an EDL: a gap, a C line, and perhaps a dissolve. Either line may have no length.
pub data Event { gap: Gap, cut: Take, is_continued: Bool, dissolve: (Take, Tiny)?, uses_ax: Bool }
pub data Take { clip: ClipName?, first: Tiny, length: TakeLength }

pub table Gap | frames: Int {
  flush       | 0
  tight       | 0
  short       | 1
  long        | 7
}

pub table TakeLength | frames: Int {
  empty              | 0
  one                | 1
  brief              | 3
  long               | 12
}

// The sketch gives the rate, the pool, the drives and the clips. Its shots aren't used.
pub data DrawnEdl { start: Small, events: List<Event>, sketch: Sketch } where events.size <= 8

// A picture line. `beneath` is how far it runs on past its out.
pub data Row {
  event: Int,
  clip: ClipName?,
  source: Int,
  record: Int,
  length: Int,
  dissolve: Int?,
  beneath: Int,
}

pub fn DrawnEdl.rows(self) -> List<Row> {
  var rows = List<Row>(), record = 1000 * @start
  for index, event in @events {
    record += event.gap.frames
    overlap = event.dissolve.map(((incoming, frames)) => min(frames, incoming.length.frames))
    var cut = Row {
      event: index + 1,
      clip: event.cut.clip,
      source: event.cut.first,
      record,
      length: event.cut.length.frames,
      dissolve: none,
      beneath: overlap else 0,
    }

    if event.is_continued and rows.last() is some(before) {
      cut = Row { ..cut, clip: before.clip, source: before.source + before.length }
    }

    rows.push(cut)
    record += cut.length
    (incoming, _) = event.dissolve else continue
    length = incoming.length.frames
    rows.push(Row {
      ..cut,
      clip: incoming.clip,
      source: incoming.first,
      record,
      length,
      dissolve: overlap,
      beneath: 0,
    })

    record += length
  }

  rows
}

// Whether the EDL shows anything but black.
pub fn DrawnEdl.has_footage(self) -> Bool {
  @rows().any(row => row.clip is not none and row.length + row.beneath > 0)
}

pub fn DrawnEdl.equipment(self) -> Text { equipment_of(@sketch.film()) }

pub fn DrawnEdl.text(self) -> Text {
  rate = @sketch.film().rate
  var text = "TITLE: Drawn\n"
  for rows in @rows().chunks_by(row => row.event) {
    var names = ""
    for row in rows {
      name = row.clip?.name else "BL"
      reel = if row.clip is not none and @events[row.event - 1].uses_ax { "AX" } else { name }
      transition = if row.dissolve is some(frames) { "D {frames.zero_pad(3)}" } else { "C" }
      opening = "{row.event.zero_pad(3)} {reel} V {transition}"
      text.add(edl_line(opening, row.source, row.record, row.length, rate))
      names.add("* {if row.dissolve is none { "FROM" } else { "TO" }} CLIP NAME: {name}\n")
    }

    text.add(names)
  }

  text
}
