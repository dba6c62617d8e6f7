// The command plans or refuses a damaged picture line, and doesn't skip it.
import server/scenarios { CommandResult }
import ./main { refused, run_with_edl }

const cam_a_edl = """
  001  A001   V  C  00:00:00:00 00:00:04:00 01:00:00:00 01:00:04:00
  002  CAM_A  V  C  00:00:00:00 00:00:04:00 01:00:04:00 01:00:08:00
  003  A001   V  C  00:00:10:00 00:00:14:00 01:00:08:00 01:00:12:00

  """

// The film stalls if the line for CAM_A is planned, and would be called smooth if it were skipped.
const cam_a_on_a_slow_drive = """
  rate 25
  pool 20MB
  drive usb 100MB/s seek 10ms
  drive old 20MB/s seek 10ms
  clip A001 2MB on usb
  clip CAM_A 2MB on old
  """

test "a picture line whose reel has a space isn't taken for sound" with scenarios {
  expected = refused(`EDL line 2: the track "A" is sound, but "V" may mean picture`)
  expect run_with_edl(cam_a_edl.replace("CAM_A", "CAM A"), cam_a_on_a_slow_drive) == expected
}

test "a picture line that's quoted from an email isn't skipped" with scenarios {
  expected = refused("EDL line 3: a line with four timecodes must begin with its event number")
  expect run_with_edl(cam_a_edl.replace("003", "> 003"), cam_a_on_a_slow_drive) == expected
}

test "a picture line is planned after a no-break space or a byte order mark" with scenarios {
  edl_text = """
    001  A001   V  C  00:00:00:00 00:00:04:00 01:00:00:00 01:00:04:00
    \u{a0} 002  CAM_A  V  C  00:00:00:00 00:00:04:00 01:00:04:00 01:00:08:00
    002  CAM A  A2 C  00:00:00:00 00:00:04:00 01:00:04:00 01:00:08:00
    \u{feff}003  A001   V  C  00:00:10:00 00:00:14:00 01:00:08:00 01:00:12:00
    * 004  A001   V  C  00:00:20:00 00:00:24:00 01:00:12:00 01:00:16:00
    """
  stdout = """
    Film:   300 pictures in 3 shots, 00:00:12:00 long
    Reads:  300 frames (600MB) with 3 seeks
    Pool:   20MB, filled for 210ms before playback

    Not smooth: 87 stalls, 5.160s in all.
    from         to           event  clip   stalls    lost
    01:00:03:24  01:00:03:24    001  A001        1    20ms
    01:00:04:14  01:00:07:24    002  CAM_A      86  5.140s

    Copying 1 stretch (200MB) makes it smooth.
    Add these lines to the timeline:
      copy CAM_A 00:00:00:00-00:00:03:24 to usb

    """
  expect run_with_edl(edl_text, cam_a_on_a_slow_drive) == CommandResult { exit_code: 1, stdout }
}
