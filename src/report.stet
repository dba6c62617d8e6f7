// Describes a plan for the editor.
import csv
import io
import unicode
import ./advice { Advice }
import ./filling
import ./film { Film }
import ./plan { Plan }
import ./rapid_cuts { Run }
import ./stalls { Stall }
import ./units { size_text, time_text, timecode }

pub const smooth = "Smooth: the film plays without a stall.\n"
const no_advice = "No copy was found that shortens the stalls. Try a larger pool.\n"

// With an EDL, this is the record timecode.
pub fn position_text(film: Film, position: Int) -> Text {
  timecode(film.rate, (film.record?.start else 0) + position)
}

// With an EDL, this is the source timecode.
fn frame_text(film: Film, number: Int) -> Text {
  if film.record is none { "{number}" } else { timecode(film.rate, number) }
}

// It opens with the summary, whose last line says when playback starts and how full the pool is.
pub spec fn words_filling(film: Film, plan: Plan, text: [u8]) -> Bool {
  start = plan.showings.first()?.time else return false
  reached = filling.percent_reached(film, plan)
  progress = if reached is some(percent) { "to {percent}% in ".bytes } else { "for ".bytes }
  line = "\nPool:   ".bytes
    + size_text(film.pool).bytes
    + ", filled ".bytes
    + progress
    + time_text(start).bytes
    + " before playback\n".bytes
  opening = summary(film, plan).bytes
  filling.is_true(film, plan, reached)
    and opening.is_prefix_of(text)
    and appears_at(opening, line, opening.size - line.size)
}

// The part of the report that comes before its verdict.
pub fn overview(film: Film, plan: Plan) -> Text {
  claim words_filling(film, plan, result.bytes)

  runs = rapid_cuts.find(film, plan)
  if runs.is_empty() {
    summary(film, plan)
  } else {
    "{summary(film, plan)}\n{rapid_runs(film, runs)}"
  }
}

pub fn summary(film: Film, plan: Plan) -> Text {
  bytes = plan.reads.sum(read => i128(film.frame_bytes(read.file)))
  pictures = film.length().with_noun("picture")
  shots = film.shots.size.with_noun("shot")
  frames = plan.reads.size.with_noun("frame")
  """
    Film:   {pictures} in {shots}, {timecode(film.rate, film.length())} long
    Reads:  {frames} ({size_text(bytes)}) with {plan.seeks.with_noun("seek")}
    {pool_line(film, plan)}

    """
}

fn pool_line(film: Film, plan: Plan) -> Text {
  extent = if filling.percent_reached(film, plan) is some(percent) {
    "to {percent}% in"
  } else {
    "for"
  }

  time = time_text(plan.showings[0].time)
  "Pool:   {size_text(film.pool)}, filled {extent} {time} before playback"
}

fn rapid_runs(film: Film, runs: [Run]) -> Text {
  var rows: List<List<Text>> = [["from", "shots", "buffered", "of pool"]]
  for run in runs {
    rows.push([
      position_text(film, run.start),
      run.shots.with_commas(),
      size_text(run.buffered),
      "{i128(run.buffered) * 100 / film.pool}%",
    ])
  }

  "{runs.size.with_noun("run")} of rapid cuts:\n"
    + unicode.format_table(rows, [:left, :right, :right, :right])
}

pub fn verdict(film: Film, plan: Plan, found: [Stall]) -> Text {
  claim if found.is_empty() { result == smooth } else { result.starts_with("Not smooth: ") }

  if found.is_empty() { return smooth }

  // A drive that can't keep up is late with frame after frame, so each shot gets just one row.
  heading = if film.record is none { "shot" } else { "event" }
  var rows: List<List<Text>> = [["from", "to", heading, "clip", "stalls", "lost"]]
  for shot, group in found.group_by(stall => stall.shot(film, plan)) {
    clip = film.shots[shot].clip else panic("black is never late")
    rows.push([
      position_text(film, group[0].position),
      position_text(film, group[group.size - 1].position),
      if film.record is some(record) { record.events[shot] } else { "{shot + 1}" },
      film.clips[clip].name,
      group.size.with_commas(),
      time_text(group.sum(stall => stall.delay)),
    ])
  }

  lost = time_text(found.sum(stall => stall.delay))
  "Not smooth: {found.size.with_noun("stall")}, {lost} in all.\n"
    + unicode.format_table(rows, [:left, :left, :right, :left, :right, :right])
}

// It opens by saying what the copies achieve, and ends with the lines that make them.
pub spec fn words_advice(film: Film, found: Advice?, text: [u8]) -> Bool {
  advice = found else return text == no_advice.bytes
  outcome = if advice.stall_time == 0 {
    " makes it smooth.\n".bytes
  } else {
    " leaves ".bytes + time_text(advice.stall_time).bytes + " of stalls".bytes
  }

  ("Copying ".bytes + extent(film, advice).bytes + outcome).is_prefix_of(text)
    and appears_at(
      text,
      lines_to_add(film, advice).bytes,
      text.size - lines_to_add(film, advice).size,
    )
}

pub fn suggestion(film: Film, found: Advice?) -> Text {
  claim words_advice(film, found, result.bytes)

  advice = found else return no_advice
  outcome = if advice.stall_time == 0 {
    "makes it smooth"
  } else {
    "leaves {time_text(advice.stall_time)} of stalls, so try a larger pool too"
  }

  var text = "Copying {extent(film, advice)} {outcome}.\n"

  // The search can miss copies that would do, so this mustn't say that a new drive is needed.
  if advice.new_drive is not none {
    text.add("That uses a new drive. Other copies to the listed ones may do, but none was found.\n")
  }

  // A later copy wins, so one that's already listed could undo a line that was pasted above it.
  place = if film.files.size > film.clips.size { "the end of the timeline" } else { "the timeline" }
  text + "Add these lines to {place}:\n" + lines_to_add(film, advice)
}

// How much there is to copy.
fn extent(film: Film, advice: Advice) -> Text {
  bytes = advice.copies.sum(file => film.bytes_in(file))
  "{advice.copies.size.with_noun("stretch", "stretches")} ({size_text(bytes)})"
}

// The indented lines that can be pasted at the end of the timeline.
pub fn lines_to_add(film: Film, advice: Advice) -> Text {
  var text = "", names = film.drives.map(drive => drive.name)
  if advice.new_drive is some(drive) {
    names.push(drive.name)
    speed = drive.bytes_per_second / 1_000_000
    text.add("  drive {drive.name} {speed}MB/s seek {drive.seek / 1000}us\n")
  }

  for file in advice.copies {
    frames = "{frame_text(film, file.first)}-{frame_text(film, file.last)}"
    text.add("  copy {film.clips[file.clip].name} {frames} to {names[file.drive]}\n")
  }

  text
}

// Writes the plan itself as CSV, with a row for each read in order of its start.
pub fn write_reads(film: Film, plan: Plan, add: fn([u8]) fails io.Error) {
  first_shown = plan.first_shown()
  var by_start = List.filled_by(plan.reads.size, index => index)
  by_start.sort_by_int(index => plan.reads[index].start)

  var writer = csv.Writer.for_programs(',', :lf)
  writer.write_row(["drive", "clip", "frame", "start_ns", "ready_ns", "shown_ns", "discard_ns"])
  for index in by_start {
    read = plan.reads[index]
    file = film.files[read.file]
    writer.write_cell(film.drives[file.drive].name)
    writer.write_cell(film.clips[file.clip].name)
    for number in [Int(read.number), read.start, read.ready, first_shown[index], read.discard] {
      writer.write_cell("{number}")
    }

    writer.end_row()
    add(writer.take_text())
  }
}
