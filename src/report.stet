// Describes a plan for the editor.
import unicode
import ./film { Film }
import ./plan { Plan }
import ./rapid_cuts { Run }
import ./stalls { Stall }
import ./units { size_text, time_text, timecode }

pub fn summary(film: Film, plan: Plan) -> Text {
  bytes = plan.reads.sum(read => i128(film.frame_bytes(read.file)))
  pictures = film.length().with_noun("picture")
  shots = film.shots.size.with_noun("shot")
  frames = plan.reads.size.with_noun("frame")
  """
    Film:   {pictures} in {shots}, {timecode(film.rate, film.length())} long
    Reads:  {frames} ({size_text(bytes)}) with {plan.seeks.with_noun("seek")}
    Pool:   {size_text(film.pool)}, filled for {time_text(plan.showings[0].time)} before playback

    """
}

pub fn rapid_runs(film: Film, runs: [Run]) -> Text {
  var rows: List<List<Text>> = [["from", "shots", "buffered", "of pool"]]
  for run in runs {
    rows.push([
      timecode(film.rate, run.start),
      run.shots.with_commas(),
      size_text(run.buffered),
      "{i128(run.buffered) * 100 / film.pool}%",
    ])
  }

  "{runs.size.with_noun("run")} of rapid cuts:\n"
    + unicode.format_table(rows, [:left, :right, :right, :right])
}

pub fn verdict(film: Film, plan: Plan, found: [Stall]) -> Text {
  if found.is_empty() { return "Smooth: the film plays without a stall.\n" }

  // A drive that can't keep up is late with frame after frame, so each shot gets just one row.
  var rows: List<List<Text>> = [["from", "to", "shot", "clip", "stalls", "lost"]]
  for shot, group in found.group_by(stall => stall.shot(film, plan)) {
    rows.push([
      timecode(film.rate, group[0].position),
      timecode(film.rate, group[group.size - 1].position),
      "{shot + 1}",
      film.clips[film.shots[shot].clip].name,
      group.size.with_commas(),
      time_text(group.sum(stall => stall.delay)),
    ])
  }

  lost = time_text(found.sum(stall => stall.delay))
  "Not smooth: {found.size.with_noun("stall")}, {lost} in all.\n"
    + unicode.format_table(rows, [:left, :left, :right, :left, :right, :right])
}
