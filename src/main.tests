// These tests run the real main on a simulated machine.
import server/scenarios { CommandResult, run_command }
import ./model
import ./samples { Sketch }
import ./units

pub const easy = """
  rate 25
  pool 10MB
  drive usb 50MB/s seek 10ms
  clip market 1MB on usb
  shot market 0-49
  dissolve 10
  shot market 100-149
  """

pub fn with_tool(scene: fn()) {
  scenarios.run(main, autostart: false, files: [("easy", easy)], scene)
}

pub fn refused(message: Str) -> CommandResult {
  CommandResult { exit_code: 2, stderr: "prefetch: {message}\n" }
}

test "the timeline comes from a file or from standard input" with scenarios {
  with_tool(() => {
    expected = run_command("easy")
    expect expected.exit_code == 0 and expected.stderr == ""
    expect expected.stdout.ends_with("\nSmooth: the film plays without a stall.\n")
    expect run_command("", input: easy) == expected
    expect run_command("-", input: easy) == expected
  })
}

test "input that can't be used exits with 2" with scenarios {
  with_tool(() => {
    expect run_command("x") == refused(`"x": no such file or folder`)
    expect run_command("", input: "\nshot a 0-1")
      == refused("line 2: no clip named a is listed above")
    expect run_command("", input: "rate 24\npool 1GB") == refused("the timeline has no shots")
    expect run_command("", input: easy.replace("10MB", "1.5MB"))
      == refused("the picture at 00:00:01:15 needs 2,000,000 bytes, but the pool has 1,500,000")
    expect run_command("--smooth easy").exit_code == 2
    scenarios.write_file("binary", [u8(0xff)])
    expect run_command("binary") == refused("the timeline isn't UTF-8 text")
  })
}

test "a refusal repeats only 60 characters of a word, counted before any escaping" with scenarios {
  (ten, printed) = each(("abcdefghié", "abcdefghié"), ("abcdefghi\u{0}", `abcdefghi\x00`))
  (rest, mark) = each(("", ""), ("z", "..."))
  with_tool(() => {
    expect run_command("", input: "rate 25\npool {ten.repeat(6)}{rest}\n")
      == refused("line 2: expected a size such as 512MB, but found \"{printed.repeat(6)}{mark}\"")
  })
}

// A frame takes 20ms to transfer and 40ms to show, so the second seek makes its frame 30ms late.
pub const one_stall = """
  rate 25
  pool 2MB
  drive usb 50MB/s seek 50ms
  clip market 1MB on usb
  clip feast 1MB on usb
  shot market 0-2
  shot feast 7-8
  """

test "a film that stalls exits with 1, and its report says where" with scenarios {
  stdout = """
    Film:   5 pictures in 2 shots, 00:00:00:05 long
    Reads:  5 frames (5MB) with 2 seeks
    Pool:   2MB, filled for 90ms before playback

    Not smooth: 1 stall, 30ms in all.
    from         to           shot  clip   stalls  lost
    00:00:00:03  00:00:00:03     2  feast       1  30ms

    Copying 1 stretch (2MB) makes it smooth.
    That uses a new drive. Other copies to the listed ones may do, but none was found.
    Add these lines to the timeline:
      drive ssd 500MB/s seek 100us
      copy feast 7-8 to ssd

    """
  with_tool(
    () => expect run_command("", input: one_stall) == CommandResult { exit_code: 1, stdout }
  )
}

test "a shot on the line after a comment counts, though only a CR ends the comment" with scenarios {
  input = one_stall.replace("0-2\n", "0-2  # the opening\r")
  with_tool(() => expect run_command("", input: input) == run_command("", input: one_stall))
}

test "the report says how full the pool is before rapid cuts" with scenarios {
  input = easy + "\nshot market 200-201\nshot market 300-301\nshot market 400-409"
  table_text = """
    1 run of rapid cuts:
    from         shots  buffered  of pool
    00:00:03:15      3       9MB      90%
    """
  with_tool(
    () => expect run_command("", input: input.replace("50MB", "200MB")).stdout.contains(table_text)
  )
}

test "--plan prints every read" with scenarios {
  stdout = """
    drive,clip,frame,start_ns,ready_ns,shown_ns,discard_ns
    usb,market,0,0,70000000,90000000,130000000
    usb,market,1,70000000,90000000,130000000,170000000
    usb,market,2,130000000,150000000,170000000,210000000
    usb,"Ìbàdàn,night",7,170000000,240000000,240000000,280000000
    usb,"Ìbàdàn,night",8,240000000,260000000,280000000,320000000

    """
  input = one_stall.replace("feast", "Ìbàdàn,night")
  with_tool(
    () => expect run_command("--plan", input: input) == CommandResult { exit_code: 1, stdout }
  )
}

test "the CSV has the checked plan's reads, in order of their starts" (sketch: Sketch)
    with scenarios {
  drawn = sketch.film()
  made = planner.make(drawn)
  var rows = List<(Int, Text)>()
  for index, read in made.reads {
    file = drawn.files[read.file]
    shown = made.showings.first_where(showing => model.reads_of(showing).has(index))?.time else -1
    frame = "{drawn.drives[file.drive].name},{drawn.clips[file.clip].name},{read.number}"
    rows.push((read.start, "{frame},{read.start},{read.ready},{shown},{read.discard}"))
  }

  with_tool(() => {
    printed = run_command("--plan", input: sketch.text())
    expect printed.exit_code == Int(made.stall_time > 0)
    expect printed.stdout.lines()[1..].join("\n")
      == rows.sorted_by(row => row.0).map(row => row.1).join("\n")
  })
}

pub fn expect_report(input: Str, exit_code: u8, stdout: Str) {
  with_tool(() => expect run_command("", input: input) == CommandResult { exit_code, stdout })
}

const four_laps = """
  rate 24
  pool 100MB
  drive usb 12MB/s seek 10ms
  clip a 1MB on usb
  shot a 0-99
  shot a 0-99
  shot a 0-99
  shot a 0-99
  """

test "a loop that just fits in the pool is read once" with scenarios {
  stdout = """
    Film:   400 pictures in 4 shots, 00:00:16:16 long
    Reads:  100 frames (100MB) with 1 seek
    Pool:   100MB, filled for 8.344s before playback

    Smooth: the film plays without a stall.

    """
  expect_report(four_laps, 0, stdout)
}

test "a loop that's a little larger than the pool is smooth too" with scenarios {
  input = four_laps.replace("100MB", each("99MB", "90MB"))
  with_tool(() => {
    printed = run_command("", input: input)
    expect printed.exit_code == 0
    expect printed.stdout.ends_with("\nSmooth: the film plays without a stall.\n")
  })
}

pub const fades_report = """
  Film:   175 pictures in 5 shots, 00:00:07:00 long
  Reads:  100 frames (200MB) with 2 seeks
  Pool:   30MB, filled for 770ms before playback

  Smooth: the film plays without a stall.

  """

test "black and its fades are shots that read nothing" with scenarios {
  input = """
    rate 25
    pool 30MB
    drive usb 40MB/s seek 20ms
    clip A001 2MB on usb
    clip A002 2MB on usb
    black 25
    dissolve 25
    shot A001 0-49
    black 50
    shot A002 0-49
    dissolve 25
    black 50
    """
  expect_report(input, 0, fades_report)
}

// Runs the tool on this EDL and timeline, which are both files.
pub fn run_with_edl(edl_text: [u8], drives: Str, options: Str = "") -> CommandResult {
  files = [("cut.edl", edl_text), ("drives.timeline", drives.bytes)]
  var printed = CommandResult {}
  scenarios.run(main, autostart: false, files: files, () => {
    printed = run_command("{options} --edl cut.edl drives.timeline")
  })

  printed
}

data PrintedRead { bytes: Int, start: Int, ready: Int, shown: Int }

fn printed_reads(drawn: Film, output: Str) -> List<PrintedRead> {
  output.lines()[1..].map(row => {
    cells = row.split(',').list()
    clip = drawn.clips.first_where(other => other.name == cells[1]) else panic("no such clip")
    times = cells[3..].map(cell => cell.to_int() else panic("a time is a number"))
    PrintedRead { bytes: clip.frame_bytes, start: times[0], ready: times[1], shown: times[2] }
  })
}

test "the Pool line is true of the CSV" (sketch: Sketch) with scenarios {
  drawn = sketch.film()
  opening = drawn.shots.first_where(shot => shot.clip is not none) else panic("it's only black")
  with_tool(() => {
    reads = printed_reads(drawn, run_command("--plan", input: sketch.text()).stdout)
    printed = run_command("", input: sketch.text())

    // Black has no rows, so the CSV can't tell a later start from a stall just after it.
    start = planner.make(drawn).showings[0].time
    if opening.start == 0 or printed.exit_code == 0 {
      expect reads.map(read => read.shown).min() == start + drawn.rate.due(opening.start)
    }

    // No room is freed until the first picture ends, so any read before then is part of the
    // filling.
    is_filled = reads.all(read => read.ready <= start or read.start >= start + drawn.rate.due(1))
    percent = 100 * reads.filter(read => read.ready <= start).sum(read => read.bytes) / drawn.pool
    extent = if is_filled { "for" } else { "to {percent}% in" }
    (pool, time) = (units.size_text(drawn.pool), units.time_text(start))
    expect printed.stdout.lines()[2] == "Pool:   {pool}, filled {extent} {time} before playback"
  })
}

test "a frame is read from the last copy that has it, and each move takes a seek" with scenarios {
  input = """
    rate 25
    pool 1MB
    drive usb 50MB/s seek 10ms
    drive laptop 1GB/s seek 1ms
    clip vows 1MB on usb
    shot vows 0-3
    copy vows 1-3 to laptop
    copy vows 00:00:00:02-00:00:00:02 to usb
    """
  stdout = """
    drive,clip,frame,start_ns,ready_ns,shown_ns,discard_ns
    usb,vows,0,0,30000000,30000000,70000000
    laptop,vows,1,70000000,72000000,72000000,112000000
    usb,vows,2,112000000,142000000,142000000,182000000
    laptop,vows,3,182000000,184000000,184000000,224000000

    """
  with_tool(
    () => expect run_command("--plan", input: input) == CommandResult { exit_code: 1, stdout }
  )
}

pub const one_clip = "rate 25\npool 20MB\ndrive usb 100MB/s seek 10ms\nclip vows 1MB on usb\n"

test "black that's shorter than its fade is refused at its last line" with scenarios {
  input = "{one_clip}shot vows 0-9\ndissolve 4\nblack 1\nblack 2\nshot vows 20-29\n"
  expected = refused("line 8: this shot is shorter than the dissolve that leads into it")
  with_tool(() => expect run_command("", input: input) == expected)
}

test "a pool that can't hold both frames of a dissolve is refused" with scenarios {
  input = one_clip.replace("20MB", "1.5MB") + "shot vows 0-49\ndissolve 10\nshot vows 100-149\n"
  expected = refused("the picture at 00:00:01:15 needs 2,000,000 bytes, but the pool has 1,500,000")
  with_tool(() => expect run_command("", input: input) == expected)
}
