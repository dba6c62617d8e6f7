// Turns an EDL's picture lines into shots, which editors call conforming it.
part of timeline

// At each record timecode, the shots show just the frames that the first `count` lines do.
pub spec fn agree(shots: [Shot], clips: [Clip], start: Int, lines: [edl.Line], count: Int) -> Bool {
  every position: Int, name: Text, number: Int {
    film.shots_show(shots, clips, position, name, number)
      == edl.shows(lines, count, start + position, name, number)
  }
}

fn Parser.conform(edit self, lines: [edl.Line]) -> Record {
  proved require @is_counted()
  proved require @shots.is_empty(), @knows_its_clips()
  claim if succeeds { @is_counted() }
  claim if succeeds { agree(@shots, @clips, result.start, lines, lines.size) }

  @require_clips(lines)
  var record = Record { start: 0, events: [] }
  for index, line in lines {
    // The lines so far are all in the shots, and nothing else is.
    invariant agree(@shots, @clips, record.start, lines, index)

    if edl.shown_length(lines, index) == 0 { continue }
    if @shots.is_empty() { record.start = line.record_in }
    @add_line(lines, index, record.start)
    record.events.grow_to(@shots.size, line.event)
  }

  if @shots.is_empty() { fail incomplete("the EDL has no pictures") }
  record
}

// `origin` is the record timecode of the film's first picture.
fn Parser.add_line(edit self, lines: [edl.Line], index: Size, origin: FrameNumber) {
  proved require @is_counted(), @knows_its_clips()
  claim if succeeds { @is_counted() }
  claim if succeeds {
    every position: Int, name: Text, number: Int {
      film.shots_show(@shots, @clips, position, name, number)
        == (film.shots_show(old @shots, @clips, position, name, number)
          or edl.line_shows(lines, index, origin + position, name, number))
    }
  }

  line = lines[index]
  start = line.record_in - origin
  end = @shots.last()?.end() else 0
  if end < start {
    @add_piece(line, Shot { clip: none, first: 0, length: start - end, start: end })
  }

  length = edl.shown_length(lines, index)
  shot = match line.name {
    some(name) => Shot { clip: @clip_named(name.clip), first: line.source_in, length, start }
    none => Shot { clip: none, first: 0, length, start }
  }

  @add_piece(line, shot)
}

// Adds what the line shows, or the gap before it.
fn Parser.add_piece(edit self, line: edl.Line, shot: Shot) {
  if @count(shot.clip, shot.length) is some(message) {
    fail edl.Invalid { line: line.number, message }
  }

  _ = join_or_push(edit @shots, shot, may_join: shot.clip is none or line.length == 0)
}

fn Parser.require_clips(self, lines: [edl.Line]) {
  var missing = Set<Text>()
  for index in 0..lines.size {
    name = edl.shown_name(lines, index) else continue
    if not @clip_names.has(name.clip) { missing.add(name.clip) }
  }

  if missing.is_empty() { return }
  names = missing.keys().join(", ")
  fail incomplete("the timeline lacks {missing.size.with_noun("clip")} that the EDL shows: {names}")
}
