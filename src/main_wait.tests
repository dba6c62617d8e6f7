// What a timeline's `wait` line does to the command's plan and report.
import server/scenarios { CommandResult, run_command }
import ./main { expect_report, refused, run_with_edl, with_tool }

// The first frame is ready after 30ms, and another every 20ms. Each is 1% of the pool.
fn vows_after(wait: Str) -> Text {
  """
    rate 25
    pool 200MB
    wait {wait}
    drive usb 100MB/s seek 10ms
    clip vows 2MB on usb
    shot vows 0-249

    """
}

test "a second wait, or one that can't be read, is refused with its line" with scenarios {
  with_tool(() => {
    expect run_command("", input: vows_after("2s") + "wait 3s\n")
      == refused("line 7: the wait is given twice")
    expect run_command("", input: vows_after("2"))
      == refused(`line 3: expected a time such as 2s, but found "2"`)
  })
}

test "the report says how far the filling got, if the wait cuts it short" with scenarios {
  (wait, filled) = each(
    ("500ms", "to 24% in 500ms"),
    ("509.999999ms", "to 24% in 510ms"),
    ("510ms", "to 25% in 510ms"),
    ("2.009999999s", "to 99% in 2.010s"),
    ("2.01s", "for 2.010s"),
    ("9223372036s", "for 2.010s"),
    ("0s", "to 1% in 30ms"),  // The first picture has to be read.
  )

  stdout = """
    Film:   250 pictures in 1 shot, 00:00:10:00 long
    Reads:  250 frames (500MB) with 1 seek
    Pool:   200MB, filled {filled} before playback

    Smooth: the film plays without a stall.

    """
  expect_report(vows_after(wait), 0, stdout)
}

test "the drives go on filling the pool once the wait is over" with scenarios {
  input = """
    rate 25
    pool 4MB
    drive usb 50MB/s seek 10ms
    clip vows 1MB on usb
    shot vows 0-5
    wait 60ms
    """
  stdout = """
    drive,clip,frame,start_ns,ready_ns,shown_ns,discard_ns
    usb,vows,0,0,30000000,60000000,100000000
    usb,vows,1,30000000,50000000,100000000,140000000
    usb,vows,2,50000000,70000000,140000000,180000000
    usb,vows,3,70000000,90000000,180000000,220000000
    usb,vows,4,100000000,120000000,220000000,260000000
    usb,vows,5,140000000,160000000,260000000,300000000

    """
  with_tool(
    () => expect run_command("--plan", input: input) == CommandResult { exit_code: 0, stdout }
  )
}

test "with no time to wait, the first picture is read first, though it costs a seek"
    with scenarios {
  input = """
    rate 25
    pool 20MB
    drive usb 100MB/s seek 10ms
    clip vows 1MB on usb
    wait 0s
    shot vows 2-3
    shot vows 0-1
    """
  stdout = """
    Film:   4 pictures in 2 shots, 00:00:00:04 long
    Reads:  4 frames (4MB) with 2 seeks
    Pool:   20MB, filled to 5% in 20ms before playback

    Smooth: the film plays without a stall.

    """
  expect_report(input, 0, stdout)
}

test "black can start at once, and a frame that's late after it is a stall" with scenarios {
  input = vows_after("0s").replace("10ms", "50ms").replace("shot", "black 1\nshot")
  wanted = "Pool:   200MB, filled to 0% in 0ms before playback\n\nNot smooth: 1 stall, 30ms in all."
  with_tool(() => expect run_command("", input: input).stdout.contains(wanted))
}

const drums = """
  rate 25
  pool 100MB
  wait 0.5s
  drive usb 40MB/s seek 20ms
  drive laptop 1000MB/s seek 1ms
  clip drums 2MB on usb
  shot drums 0-99

  """

test "the stalls that a short wait costs are listed, and copies are suggested" with scenarios {
  stdout = """
    Film:   100 pictures in 1 shot, 00:00:04:00 long
    Reads:  100 frames (200MB) with 1 seek
    Pool:   100MB, filled to 18% in 500ms before playback

    Not smooth: 56 stalls, 560ms in all.
    from         to           shot  clip   stalls   lost
    00:00:01:19  00:00:03:24     1  drums      56  560ms

    Copying 1 stretch (200MB) makes it smooth.
    Add these lines to the timeline:
      copy drums 0-99 to laptop

    """
  expect_report(drums, 1, stdout)
}

test "with the suggested copy, the pool is filled before the wait is over" with scenarios {
  stdout = """
    Film:   100 pictures in 1 shot, 00:00:04:00 long
    Reads:  100 frames (200MB) with 1 seek
    Pool:   100MB, filled for 101ms before playback

    Smooth: the film plays without a stall.

    """
  expect_report("{drums}  copy drums 0-99 to laptop\n", 0, stdout)
}

test "a wait works with an EDL" with scenarios {
  edl_text = """
    TITLE: Vows
    001  BL       V     C        00:00:00:00 00:00:01:00 01:00:00:00 01:00:01:00
    001  A001     V     D    025 10:00:00:00 10:00:04:00 01:00:01:00 01:00:05:00
    """
  drives = "wait 340000us\nrate 25\npool 90MB\ndrive usb 100MB/s seek 20ms\nclip A001 2MB on usb\n"
  stdout = """
    Film:   125 pictures in 2 shots, 00:00:05:00 long
    Reads:  100 frames (200MB) with 1 seek
    Pool:   90MB, filled to 35% in 340ms before playback

    Smooth: the film plays without a stall.

    """
  expect run_with_edl(edl_text, drives) == CommandResult { exit_code: 0, stdout }
}
