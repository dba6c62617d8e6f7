// prefetch [--plan] [--edl CUT] [TIMELINE]
//
// Reads a timeline and any EDL, and prints a report. Only this module uses files and streams.
import cli
import io
import system
import ./advice
import ./edl
import ./film { Film, shots_show }
import ./pasting
import ./plan { Plan }
import ./planner
import ./report
import ./rules
import ./stalls
import ./timeline

// Plans the disk reads for an edited film, and reports where its playback would stall.
data Options {
  timeline: cli.FileOrDash?,  // the timeline file, or else standard input
  edl: cli.File?,             // take the shots from this CMX 3600 EDL
  plan: Bool,                 // print every read as CSV, in place of the report
}

Options is cli.Cli { timeline as "TIMELINE", edl as "--edl CUT" }

const smooth = 0
const stalled = 1
const bad_input = 2
const output_lost = 3

// Anything larger is likely to be footage, which could use up the machine's memory.
const max_input_bytes = 100_000_000

fn report_error(exit_code: u8, message: Str) -> u8 {
  io.report(exit_code, "prefetch: {system.unquoted_line(message)}")
}

// The report's overview has a true "Pool:" line. After that, it says "Smooth" if the plan keeps
// time. Otherwise it says "Not smooth", and ends with advice that's true of the timeline in `text`,
// with any EDL in `edl_text`.
spec fn is_truthful(text: Str, edl_text: Str?, film: Film, plan: Plan, output: [u8]) -> Bool {
  overview = report.overview(film, plan).bytes
  if not report.words_filling(film, plan, overview) { return false }
  if rules.keeps_time(film, plan.showings) {
    return output == overview + "\nSmooth: the film plays without a stall.\n".bytes
  }

  verdict = report.verdict(film, plan, stalls.find(film, plan)).bytes
  found = pasting.checked_advice(text, edl_text, film, plan)
  suggestion = report.suggestion(film, found).bytes
  output == overview + "\n".bytes + verdict + "\n".bytes + suggestion
    and "Not smooth: ".bytes.is_prefix_of(verdict)
    and report.words_advice(film, found, suggestion)
    and pasting.keeps_promise(text, edl_text, film, found)
    and advice.has_none_to_spare(film, found)
}

// At each record timecode, the plan shows exactly the frames that the EDL in `edl_text` shows
// there.
spec fn shows_the_edl(edl_text: Str?, film: Film, plan: Plan) -> Bool {
  text = edl_text else return true
  record = film.record else return false
  timeline.read_edl(film.rate, text) returns lines
    and every position: Int, name: Text, number: Int {
      rules.shows(film, plan, position, name, number)
        == edl.shows(lines, lines.size, record.start + position, name, number)
    }
}

proof fn follows_through(edl_text: Str?, film: Film, plan: Plan) {
  require timeline.follows_edl(film, edl_text), rules.is_safe(film, plan)
  claim shows_the_edl(edl_text, film, plan)

  prove every position: Int, name: Text, number: Int {
    rules.shows(film, plan, position, name, number)
      == shots_show(film.shots, film.clips, position, name, number)
  }
}

fn full_report(text: Str, edl_text: Str?, film: Film, plan: Plan) -> Text {
  claim is_truthful(text, edl_text, film, plan, result.bytes)

  found = stalls.find(film, plan)
  opening = "{report.overview(film, plan)}\n{report.verdict(film, plan, found)}"
  if found.is_empty() { return opening }
  "{opening}\n{report.suggestion(film, pasting.checked_advice(text, edl_text, film, plan))}"
}

// Plans the timeline, prints the report or the CSV, and returns the exit code.
fn run(text: Str, edl_text: Str?, as_csv: Bool) -> u8 {
  claim if result == smooth or result == stalled {
    timeline.parse(text, edl_text) returns film
      and planner.make(film) returns plan
      and rules.is_safe(film, plan)
      and (result == smooth) == rules.keeps_time(film, plan.showings)
      and (as_csv
        or (io.printed() is some(output) and is_truthful(text, edl_text, film, plan, output)))
  }

  claim if result == smooth or result == stalled {
    timeline.parse(text, edl_text) returns film
      and planner.make(film) returns plan
      and shows_the_edl(edl_text, film, plan)
  }

  film = timeline.parse(text, edl_text) catch e {
    return report_error(bad_input, match e {
      edl.Invalid { line, message } => "EDL line {line}: {message}"
      timeline.Invalid { line: some(line), message } => "line {line}: {message}"
      timeline.Invalid { line: none, message } => message
    })
  }

  plan = planner.make(film) catch e {
    place = report.position_text(film, e.position)
    needs = "the picture at {place} needs {e.bytes.with_noun("byte")}"
    return report_error(bad_input, "{needs}, but the pool has {film.pool.with_commas()}")
  }

  proof follows_through(edl_text, film, plan)
  io.with_stdout(add => {
    if as_csv {
      report.write_reads(film, plan, add)
    } else {
      add(full_report(text, edl_text, film, plan))
    }
  }) catch e {
    return report_error(output_lost, "the output is incomplete: {e.text()}")
  }

  if plan.stall_time == 0 { smooth } else { stalled }
}

// `name` is what the editor calls this input.
fn report_unread(name: Str, e: io.Error) -> u8 {
  report_error(
    bad_input,
    if e.reason is :too_large { "the {name} is larger than 100MB" } else { "{e}" },
  )
}

fn main() -> u8 {
  // The claim on `run` is about the whole program: it has the input, the output and the exit code.
  claim before run(text, edl_text, as_csv) {
    last io.Reader.read_all returned bytes
      and bytes == text.bytes
      and last cli.read<Options> returned options
      and options.plan == as_csv
      and (options.edl is none) == (edl_text is none)
  }

  claim before run(_, edl_text, _) {
    if edl_text is some(text) {
      any io.Reader.read_all returned bytes { bytes == text.bytes }
    }
  }

  claim run.calls.size <= 1
  claim result == bad_input
    or cli.read<Options> failed _
    or last run returned code and code == result
  claim never uses Stdout except [run, cli.read, cli.report]

  // Whatever it's given, it reads each input once, and no further than 100MB.
  claim before io.Reader.read_all(_, max_bytes) { max_bytes <= 100_000_000 }
  claim io.Reader.read_all.calls.size <= 2
  claim never uses files except [io.reader_or_stdin, io.Reader.read_all]
  claim never uses Stdin except [io.reader_or_stdin, io.Reader.read_all]

  // The claims take for granted that the check of the suggested lines passes, so it has to be run.
  claim never uses advice.find except [pasting.checked_advice]

  options = cli.read<Options>("prefetch") catch e { return cli.report(e) }
  var edl_text: Text? = none
  if options.edl is some(file) {
    given = io.reader_or_stdin(file.path()).read_all(max_input_bytes) catch e {
      return report_unread("EDL", e)
    }

    edl_text = given.into_text() else return report_error(bad_input, "the EDL isn't UTF-8 text")
  }

  bytes = io.reader_or_stdin(options.timeline?.path()).read_all(max_input_bytes) catch e {
    return report_unread("timeline", e)
  }

  text = bytes.utf8() else return report_error(bad_input, "the timeline isn't UTF-8 text")
  run(text, edl_text, options.plan)
}
