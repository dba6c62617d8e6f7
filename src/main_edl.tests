// What the command prints for an EDL. Its clips' names and its damaged lines have files of their
// own.
import server/scenarios { CommandResult, run_command }
import ./main { easy, fades_report, one_clip, refused, run_with_edl, with_tool }

const wedding_edl = """
  TITLE: Wedding
  FCM: NON-DROP FRAME

  001  SONG     AA    C        00:00:00:00 00:00:30:00 00:59:58:00 01:00:28:00
  M2   SONG           024.0                00:00:00:00

  002  A001     AA/V  C        10:15:00:00 10:15:04:00 01:00:00:00 01:00:04:00
  * FROM CLIP NAME: vows take 2.mov

  003  A001     A2    C        10:15:04:00 10:15:08:00 01:00:04:00 01:00:08:00

  004  DRONE1   V     C        09:00:58:10 09:01:02:10 01:00:04:00 01:00:08:00

  005  A002     B     C        11:30:00:00 11:30:08:00 01:00:08:00 01:00:16:00
  AUD  3
  """

const wedding_drives = """
  rate 25
  pool 60MB
  drive usb 55MB/s seek 20ms
  drive laptop 900MB/s seek 0.1ms
  clip A001 2MB on usb
  clip A002 2MB on usb
  clip DRONE1 4MB on usb
  """

test "with an EDL, the report gives record timecodes, events and source timecodes" with scenarios {
  stdout = """
    Film:   400 pictures in 3 shots, 00:00:16:00 long
    Reads:  400 frames (1GB) with 3 seeks
    Pool:   60MB, filled for 1.111s before playback

    Not smooth: 72 stalls, 2.311s in all.
    from         to           event  clip    stalls    lost
    01:00:05:04  01:00:07:24    004  DRONE1      71  2.295s
    01:00:08:00  01:00:08:00    005  A002         1    17ms

    Copying 1 stretch (400MB) makes it smooth.
    Add these lines to the timeline:
      copy DRONE1 09:00:58:10-09:01:02:09 to laptop

    """
  expect run_with_edl(wedding_edl, wedding_drives) == CommandResult { exit_code: 1, stdout }
}

test "the suggested copy makes the same EDL smooth" with scenarios {
  drives = "{wedding_drives}\n  copy DRONE1 09:00:58:10-09:01:02:09 to laptop\n"
  stdout = """
    Film:   400 pictures in 3 shots, 00:00:16:00 long
    Reads:  400 frames (1GB) with 3 seeks
    Pool:   60MB, filled for 1.111s before playback

    Smooth: the film plays without a stall.

    """
  expect run_with_edl(wedding_edl, drives) == CommandResult { exit_code: 0, stdout }
}

test "beside an EDL, the timeline may come from standard input" with scenarios {
  options = each("", "--plan")
  expected = run_with_edl(wedding_edl, wedding_drives, options)
  expect expected.exit_code == 1
  with_tool(() => {
    scenarios.write_file("cut.edl", wedding_edl)
    expect run_command("{options} --edl cut.edl", input: wedding_drives) == expected
  })
}

test "an EDL may have clip names, a dissolve, a wipe and rapid cuts" with scenarios {
  edl_text = """
    TITLE: Feast
    FCM: NON-DROP FRAME

    001  AX       V     C        10:00:04:00 10:00:06:00 10:00:00:00 10:00:02:00
    * FROM CLIP NAME: market.mov

    002  AX       V     C        10:00:06:00 10:00:06:00 10:00:02:00 10:00:02:00
    002  AX       V     D    012 14:30:00:00 14:30:03:00 10:00:02:00 10:00:05:00
    EFFECTS NAME IS CROSS DISSOLVE
    * FROM CLIP NAME: market.mov
    * TO CLIP NAME: wedding feast #2.mov

    003  AX       V     C        00:00:01:00 00:00:01:08 10:00:05:00 10:00:05:08
    * FROM CLIP NAME: drums.mov

    004  AX       V     C        00:00:09:20 00:00:10:04 10:00:05:08 10:00:05:16
    * FROM CLIP NAME: drums.mov

    005  AX       V     C        00:00:20:00 00:00:20:08 10:00:05:16 10:00:06:00
    * FROM CLIP NAME: drums.mov

    006  AX       V     C        14:31:00:00 14:31:02:00 10:00:06:00 10:00:08:00
    006  AX       V     W001 006 10:02:00:00 10:02:02:00 10:00:08:00 10:00:10:00
    * FROM CLIP NAME: wedding feast #2.mov
    * TO CLIP NAME: market.mov
    """
  drives = """
    rate 24000/1001
    pool 40MB
    drive lacie 60MB/s seek 14ms
    drive wd 60MB/s seek 14ms
    clip market.mov 2MB on lacie
    clip wedding_feast__2.mov 2MB on wd
    clip drums.mov 1MB on lacie
    """
  stdout = """
    Film:   240 pictures in 7 shots, 00:00:10:00 long
    Reads:  258 frames (492MB) with 7 seeks
    Pool:   40MB, filled for 681ms before playback

    1 run of rapid cuts:
    from         shots  buffered  of pool
    10:00:05:00      3      38MB      95%

    Smooth: the film plays without a stall.

    """
  expect run_with_edl(edl_text.replace("\n", "\r\n"), drives)
    == CommandResult { exit_code: 0, stdout }
}

// The equipment of the film in `fades_report`.
const fades_drives = """
  rate 25
  pool 30MB
  drive usb 40MB/s seek 20ms
  clip A001 2MB on usb
  clip A002 2MB on usb
  """

test "an EDL's black, gaps and fades get the report of those typed by hand" with scenarios {
  edl_text = """
    TITLE: Fades
    001  BL       V     C        00:00:00:00 00:00:00:00 01:00:00:00 01:00:00:00
    001  A001     V     D    025 10:00:00:00 10:00:02:00 01:00:00:00 01:00:02:00
    002  A002     V     C        11:00:00:00 11:00:01:00 01:00:04:00 01:00:05:00
    003  A002     V     C        11:00:01:00 11:00:01:00 01:00:05:00 01:00:05:00
    003  BL       V     D    025 00:00:00:00 00:00:01:00 01:00:05:00 01:00:06:00
    004  BL       V     C        00:00:00:00 00:00:01:00 01:00:06:00 01:00:07:00
    """
  expect run_with_edl(edl_text, fades_drives)
    == CommandResult { exit_code: 0, stdout: fades_report }
}

test "with an EDL, the CSV keeps frame numbers and has no rows for black" with scenarios {
  edl_text = """
    001  A001     V     C        01:00:00:24 01:00:01:01 01:00:00:00 01:00:00:02
    002  A001     V     C        01:00:01:01 01:00:01:02 01:00:00:05 01:00:00:06
    """
  input = "rate 25\npool 10MB\ndrive usb 100MB/s seek 10ms\nclip A001 1MB on usb\n"
  stdout = """
    drive,clip,frame,start_ns,ready_ns,shown_ns,discard_ns
    usb,A001,90024,0,20000000,40000000,80000000
    usb,A001,90025,20000000,30000000,80000000,120000000
    usb,A001,90026,30000000,40000000,240000000,280000000

    """
  expect run_with_edl(edl_text, input, "--plan") == CommandResult { exit_code: 0, stdout }
}

test "an EDL that can't be read exits with 2" with scenarios {
  with_tool(() => expect run_command("--edl x easy") == refused(`"x": no such file or folder`))
  expect run_with_edl([u8(0xff)], easy) == refused("the EDL isn't UTF-8 text")
}

test "an EDL is refused with its line" with scenarios {
  edl_text = """
    TITLE: Slow motion
    FCM: NON-DROP FRAME

    001  A001     V     C        10:00:00:00 10:00:02:00 01:00:00:00 01:00:02:00
    002  A002     V     C        11:00:00:00 11:00:02:00 01:00:02:00 01:00:04:00
    * FROM CLIP NAME: confetti.mov
    M2   A002           012.5                11:00:00:00
    """
  expect run_with_edl(edl_text, fades_drives)
    == refused("EDL line 7: an M2 speed change isn't supported")
}

test "the missing clips are named in one message" with scenarios {
  edl_text = """
    001  B007     V     C        10:00:00:00 10:00:02:00 01:00:00:00 01:00:02:00
    002  A001     V     C        11:00:00:00 11:00:02:00 01:00:02:00 01:00:04:00
    003  DRONE9   V     C        12:00:00:00 12:00:02:00 01:00:04:00 01:00:06:00
    """
  expected = refused("the timeline lacks 2 clips that the EDL shows: B007, DRONE9")
  expect run_with_edl(edl_text, fades_drives) == expected
}

test "a picture that's too large is named by its record timecode" with scenarios {
  expected = refused("the picture at 01:00:04:00 needs 4,000,000 bytes, but the pool has 3,000,000")
  expect run_with_edl(wedding_edl, wedding_drives.replace("60MB", "3MB")) == expected
}

test "an EDL with too many frames is refused at the line that passes the limit" with scenarios {
  edl_text = """
    TITLE: A mistyped hour
    001  vows  V  C  00:00:00:00 00:00:01:00 01:00:00:00 01:00:01:00
    002  vows  V  C  00:00:01:00 00:00:02:00 301:00:01:00 301:00:02:00
    """
  expected = refused("EDL line 3: the shots have more than 25,000,000 frames in all")
  expect run_with_edl(edl_text, one_clip) == expected
}

// Frame 2,000,000,000 is 22222:13:20:00.
fn dissolve_from(reel: Str, source: Str) -> Text {
  """
    001 {reel} V C {source} {source} 01:00:00:00 01:00:00:00
    001 b V D 025 00:00:00:00 00:00:01:00 01:00:00:00 01:00:01:00
    """
}

// Has the clips that `dissolve_from` uses, on a drive that keeps up with them.
const last_frame_drives = """
  rate 25
  pool 20MB
  drive usb 100MB/s seek 10ms
  clip a 1MB on usb
  clip b 1MB on usb

  """

test "a clip that runs past the last frame number beneath a dissolve is refused" with scenarios {
  edl_text = dissolve_from("a", each("22222:13:19:02", "22222:13:20:00"))
  expected = refused("EDL line 1: this clip runs past frame 2,000,000,000 beneath the dissolve")
  expect run_with_edl(edl_text, last_frame_drives) == expected
}

test "a clip may end on the last frame number beneath a dissolve, and be copied" with scenarios {
  edl_text = dissolve_from("a", "22222:13:19:01")
  planned = run_with_edl(edl_text, last_frame_drives, "--plan")
  expect planned.exit_code == 0 and planned.stdout.contains("\nusb,a,2000000000,")
  advised = run_with_edl(edl_text, last_frame_drives.replace("100MB/s", "1MB/s"))
  expect advised.stdout.contains("  copy a 22222:13:19:01-22222:13:20:00 to ssd\n")
}

test "black has no last frame number to run past" with scenarios {
  expect run_with_edl(dissolve_from("BL", "22222:13:20:00"), last_frame_drives).exit_code == 0
}
