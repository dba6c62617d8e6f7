// Turns an EDL's picture lines into shots, which editors call conforming it.
part of timeline

// How long the line stays on the screen. A C line runs on beneath the dissolve that follows it.
fn shown_length(lines: [edl.Line], index: Size) -> Int {
  lines[index].length + (lines.get(index + 1)?.dissolve else 0)
}

fn Parser.conform(edit self, lines: [edl.Line]) -> Record {
  proved require @is_counted()
  claim if succeeds { @is_counted() }

  @require_clips(lines)
  var record = Record { start: 0, events: [] }
  for index, line in lines {
    invariant @is_counted()

    length = shown_length(lines, index)
    if length == 0 { continue }
    if @shots.is_empty() { record.start = line.record_in }

    start = line.record_in - record.start
    end = @shots.last()?.end() else 0
    if end < start {
      @add_piece(line, Shot { clip: none, first: 0, length: start - end, start: end })
    }

    var shot = Shot { clip: none, first: 0, length, start }
    if line.clip is some(name) {
      shot = Shot { ..shot, clip: @clip_named(name), first: line.source_in }
    }

    @add_piece(line, shot)
    record.events.grow_to(@shots.size, line.event)
  }

  if @shots.is_empty() { fail incomplete("the EDL has no pictures") }
  record
}

// Adds what the line shows, or the gap before it.
fn Parser.add_piece(edit self, line: edl.Line, shot: Shot) {
  @count(shot.clip, shot.length) catch e {
    fail edl.Invalid { line: line.number, message: e.message }
  }

  _ = join_or_push(edit @shots, shot, may_join: shot.clip is none or line.length == 0)
}

fn Parser.require_clips(self, lines: [edl.Line]) {
  var missing = Set<Text>()
  for index, line in lines {
    name = line.clip else continue
    if shown_length(lines, index) > 0 and not @clip_names.has(name) { missing.add(name) }
  }

  if missing.is_empty() { return }
  names = missing.keys().join(", ")
  fail incomplete("the timeline lacks {missing.size.with_noun("clip")} that the EDL shows: {names}")
}
