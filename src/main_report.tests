// The command's report and CSV for a typed timeline.
import server/scenarios { CommandResult, run_command }
import ./film { Film }
import ./main { easy, expect_report, fades_report, one_stall, with_tool }
import ./model
import ./planner
import ./samples { Sketch }
import ./units

test "a film that stalls exits with 1, and its report says where" with scenarios {
  stdout = """
    Film:   5 pictures in 2 shots, 00:00:00:05 long
    Reads:  5 frames (5MB) with 2 seeks
    Pool:   2MB, filled for 90ms before playback

    Not smooth: 1 stall, 30ms in all.
    from         to           shot  clip   stalls  lost
    00:00:00:03  00:00:00:03     2  feast       1  30ms

    Copying 1 stretch (2MB) makes it smooth.
    That uses a new drive. Other copies to the listed ones may do, but none was found.
    Add these lines to the timeline:
      drive ssd 500MB/s seek 100us
      copy feast 7-8 to ssd

    """
  with_tool(
    () => expect run_command("", input: one_stall) == CommandResult { exit_code: 1, stdout }
  )
}

test "the report says how full the pool is before rapid cuts" with scenarios {
  input = easy + "\nshot market 200-201\nshot market 300-301\nshot market 400-409"
  table_text = """
    1 run of rapid cuts:
    from         shots  buffered  of pool
    00:00:03:15      3       9MB      90%
    """
  with_tool(
    () => expect run_command("", input: input.replace("50MB", "200MB")).stdout.contains(table_text)
  )
}

test "black and its fades are shots that read nothing" with scenarios {
  input = """
    rate 25
    pool 30MB
    drive usb 40MB/s seek 20ms
    clip A001 2MB on usb
    clip A002 2MB on usb
    black 25
    dissolve 25
    shot A001 0-49
    black 50
    shot A002 0-49
    dissolve 25
    black 50
    """
  expect_report(input, 0, fades_report)
}

const four_laps = """
  rate 24
  pool 100MB
  drive usb 12MB/s seek 10ms
  clip a 1MB on usb
  shot a 0-99
  shot a 0-99
  shot a 0-99
  shot a 0-99
  """

test "a loop that just fits in the pool is read once" with scenarios {
  stdout = """
    Film:   400 pictures in 4 shots, 00:00:16:16 long
    Reads:  100 frames (100MB) with 1 seek
    Pool:   100MB, filled for 8.344s before playback

    Smooth: the film plays without a stall.

    """
  expect_report(four_laps, 0, stdout)
}

test "a loop that's a little larger than the pool is smooth too" with scenarios {
  input = four_laps.replace("100MB", each("99MB", "90MB"))
  with_tool(() => {
    printed = run_command("", input: input)
    expect printed.exit_code == 0
    expect printed.stdout.ends_with("\nSmooth: the film plays without a stall.\n")
  })
}

test "--plan prints every read" with scenarios {
  stdout = """
    drive,clip,frame,start_ns,ready_ns,shown_ns,discard_ns
    usb,market,0,0,70000000,90000000,130000000
    usb,market,1,70000000,90000000,130000000,170000000
    usb,market,2,130000000,150000000,170000000,210000000
    usb,"Ìbàdàn,night",7,170000000,240000000,240000000,280000000
    usb,"Ìbàdàn,night",8,240000000,260000000,280000000,320000000

    """
  input = one_stall.replace("feast", "Ìbàdàn,night")
  with_tool(
    () => expect run_command("--plan", input: input) == CommandResult { exit_code: 1, stdout }
  )
}

test "a frame is read from the last copy that has it, and each move takes a seek" with scenarios {
  input = """
    rate 25
    pool 1MB
    drive usb 50MB/s seek 10ms
    drive laptop 1GB/s seek 1ms
    clip vows 1MB on usb
    shot vows 0-3
    copy vows 1-3 to laptop
    copy vows 00:00:00:02-00:00:00:02 to usb
    """
  stdout = """
    drive,clip,frame,start_ns,ready_ns,shown_ns,discard_ns
    usb,vows,0,0,30000000,30000000,70000000
    laptop,vows,1,70000000,72000000,72000000,112000000
    usb,vows,2,112000000,142000000,142000000,182000000
    laptop,vows,3,182000000,184000000,184000000,224000000

    """
  with_tool(
    () => expect run_command("--plan", input: input) == CommandResult { exit_code: 1, stdout }
  )
}

test "the CSV has the checked plan's reads, in order of their starts" (sketch: Sketch)
    with scenarios {
  drawn = sketch.film()
  made = planner.make(drawn)
  var rows = List<(Int, Text)>()
  for index, read in made.reads {
    file = drawn.files[read.file]
    shown = made.showings.first_where(showing => model.reads_of(showing).has(index))?.time else -1
    frame = "{drawn.drives[file.drive].name},{drawn.clips[file.clip].name},{read.number}"
    rows.push((read.start, "{frame},{read.start},{read.ready},{shown},{read.discard}"))
  }

  with_tool(() => {
    printed = run_command("--plan", input: sketch.text())
    expect printed.exit_code == Int(made.stall_time > 0)
    expect printed.stdout.lines()[1..].join("\n")
      == rows.sorted_by(row => row.0).map(row => row.1).join("\n")
  })
}

data PrintedRead { bytes: Int, start: Int, ready: Int, shown: Int }

fn printed_reads(drawn: Film, output: Str) -> List<PrintedRead> {
  output.lines()[1..].map(row => {
    cells = row.split(',').list()
    clip = drawn.clips.first_where(other => other.name == cells[1]) else panic("no such clip")
    times = cells[3..].map(cell => cell.to_int() else panic("a time is a number"))
    PrintedRead { bytes: clip.frame_bytes, start: times[0], ready: times[1], shown: times[2] }
  })
}

test "the Pool line is true of the CSV" (sketch: Sketch) with scenarios {
  drawn = sketch.film()
  opening = drawn.shots.first_where(shot => shot.clip is not none) else panic("it's only black")
  with_tool(() => {
    reads = printed_reads(drawn, run_command("--plan", input: sketch.text()).stdout)
    printed = run_command("", input: sketch.text())

    // Black has no rows, so the CSV can't tell a later start from a stall just after it.
    start = planner.make(drawn).showings[0].time
    if opening.start == 0 or printed.exit_code == 0 {
      expect reads.map(read => read.shown).min() == start + drawn.rate.due(opening.start)
    }

    // No room is freed until the first picture ends, so any read before then is part of the
    // filling.
    is_filled = reads.all(read => read.ready <= start or read.start >= start + drawn.rate.due(1))
    percent = 100 * reads.filter(read => read.ready <= start).sum(read => read.bytes) / drawn.pool
    extent = if is_filled { "for" } else { "to {percent}% in" }
    (pool, time) = (units.size_text(drawn.pool), units.time_text(start))
    expect printed.stdout.lines()[2] == "Pool:   {pool}, filled {extent} {time} before playback"
  })
}
