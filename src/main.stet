// prefetch [--plan] [TIMELINE]
//
// Reads a timeline and prints a report on it. Only this module uses files and streams.
import cli
import io
import system
import ./advice
import ./film { Film }
import ./plan { Plan }
import ./planner
import ./rapid_cuts
import ./report
import ./stalls { Stall }
import ./timeline
import ./units

// Plans the disk reads for an edited film, and reports where its playback would stall.
data Options {
  timeline: cli.FileOrDash?,  // the timeline file, or else standard input
  plan: Bool,                 // print every read as CSV, in place of the report
}

Options is cli.Cli { timeline as "TIMELINE" }

const smooth = 0
const stalled = 1
const bad_input = 2
const output_lost = 3

fn report_error(exit_code: u8, message: Str) -> u8 {
  io.report(exit_code, "prefetch: {system.unquoted_line(message)}")
}

fn full_report(film: Film, plan: Plan, found: [Stall]) -> Text {
  var parts: List<Text> = [report.summary(film, plan)]
  runs = rapid_cuts.find(film, plan)
  if not runs.is_empty() { parts.push(report.rapid_runs(film, runs)) }
  parts.push(report.verdict(film, plan, found))
  if not found.is_empty() { parts.push(report.suggestion(film, advice.find(film, plan))) }
  parts.join("\n")
}

fn main() -> u8 {
  options = cli.read<Options>("prefetch") catch e { return cli.report(e) }
  bytes = io.reader_or_stdin(options.timeline?.path()).read_all() catch e {
    return report_error(bad_input, "{e}")
  }

  text = bytes.utf8() else return report_error(bad_input, "the timeline isn't UTF-8 text")
  film = timeline.parse(text) catch e {
    place = if e.line is some(line) { "line {line}: " } else { "" }
    return report_error(bad_input, place + e.message)
  }

  plan = planner.make(film) catch e {
    place = units.timecode(film.rate, e.position)
    needs = "the picture at {place} needs {e.bytes.with_noun("byte")}"
    return report_error(bad_input, "{needs}, but the pool has {film.pool.with_commas()}")
  }

  found = stalls.find(film, plan)
  io.with_stdout(add => {
    if options.plan {
      report.write_reads(film, plan, add)
    } else {
      add(full_report(film, plan, found))
    }
  }) catch e {
    return report_error(output_lost, "the output is incomplete: {e.text()}")
  }

  if found.is_empty() { smooth } else { stalled }
}
