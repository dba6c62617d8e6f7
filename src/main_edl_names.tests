// Which clips the command takes an EDL's names for.
import server/scenarios { CommandResult }
import ./main { refused, run_with_edl }

const slow_drive = "rate 25\npool 200MB\ndrive usb 20MB/s seek 10ms\n"

test "two clips whose names become the same aren't taken for one" with scenarios {
  edl_text = """
    001  AX  V  C  00:00:00:00 00:00:04:00 01:00:00:00 01:00:04:00
    * FROM CLIP NAME: take 1.mov
    002  AX  V  C  00:00:00:00 00:00:04:00 01:00:04:00 01:00:08:00
    * FROM CLIP NAME: take_1.mov
    """
  expected =
    refused(`EDL line 3: "take 1.mov" and "take_1.mov" would become one clip, so rename one`)
  expect run_with_edl(edl_text, "{slow_drive}clip take_1.mov 2MB on usb") == expected
}

test "neither the spaces around a name nor a sound's name make a second clip" with scenarios {
  edl_text = """
    001  AX  V  C  00:00:00:00 00:00:04:00 01:00:00:00 01:00:04:00
    * FROM CLIP NAME: take 1.mov
    002  AX  V  C  00:00:00:00 00:00:04:00 01:00:04:00 01:00:08:00
    * FROM CLIP NAME:  take 1.mov \u{20}
    003  AX  A  C  00:00:00:00 00:00:08:00 01:00:00:00 01:00:08:00
    * FROM CLIP NAME: take_1.mov
    """
  stdout = """
    Film:   200 pictures in 2 shots, 00:00:08:00 long
    Reads:  100 frames (200MB) with 1 seek
    Pool:   200MB, filled for 10.010s before playback

    Smooth: the film plays without a stall.

    """
  drives = "{slow_drive}clip take_1.mov 2MB on usb"
  expect run_with_edl(edl_text, drives) == CommandResult { exit_code: 0, stdout }
}

test "a clip whose name has a direction mark can be listed" with scenarios {
  edl_text = """
    001  AX  V  C  00:00:00:00 00:00:04:00 01:00:00:00 01:00:04:00
    * FROM CLIP NAME: x\u{200e}y.mov
    """
  stdout = """
    Film:   100 pictures in 1 shot, 00:00:04:00 long
    Reads:  100 frames (200MB) with 1 seek
    Pool:   200MB, filled for 10.010s before playback

    Smooth: the film plays without a stall.

    """
  expect run_with_edl(edl_text, slow_drive)
    == refused("the timeline lacks 1 clip that the EDL shows: x_y.mov")
  expect run_with_edl(edl_text, "{slow_drive}clip x_y.mov 2MB on usb")
    == CommandResult { exit_code: 0, stdout }
}

test "an AX name of BL or AX is a clip like any other" with scenarios {
  edl_text = """
    001  AX  A  C  00:00:00:00 00:00:00:02 01:00:00:00 01:00:00:02
    * FROM CLIP NAME: song.wav
    001  AX  V  C  00:00:00:00 00:00:00:01 01:00:00:00 01:00:00:01
    * FROM CLIP NAME: BL
    002  AX  V  C  00:00:00:05 00:00:00:06 01:00:00:01 01:00:00:02
    * FROM CLIP NAME: AX
    """
  input = "rate 25\npool 1MB\ndrive usb 100MB/s seek 10ms\nclip BL 1MB on usb\nclip AX 1MB on usb\n"
  stdout = """
    drive,clip,frame,start_ns,ready_ns,shown_ns,discard_ns
    usb,BL,0,0,20000000,20000000,60000000
    usb,AX,5,60000000,80000000,80000000,120000000

    """
  expect run_with_edl(edl_text, input, "--plan") == CommandResult { exit_code: 1, stdout }
}
