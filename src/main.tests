// These tests run the real main on a simulated machine. This file has their helpers, and the tests
// of reading and refusing a timeline. Each other subject has a main_*.tests file.
import server/scenarios { CommandResult, run_command }

pub fn with_tool(scene: fn()) {
  scenarios.run(main, autostart: false, files: [("easy", easy)], scene)
}

// Runs the tool on this EDL and timeline, which are both files.
pub fn run_with_edl(edl_text: [u8], drives: Str, options: Str = "") -> CommandResult {
  files = [("cut.edl", edl_text), ("drives.timeline", drives.bytes)]
  var printed = CommandResult {}
  scenarios.run(main, autostart: false, files: files, () => {
    printed = run_command("{options} --edl cut.edl drives.timeline")
  })

  printed
}

pub fn expect_report(input: Str, exit_code: u8, stdout: Str) {
  with_tool(() => expect run_command("", input: input) == CommandResult { exit_code, stdout })
}

pub fn refused(message: Str) -> CommandResult {
  CommandResult { exit_code: 2, stderr: "prefetch: {message}\n" }
}

pub const easy = """
  rate 25
  pool 10MB
  drive usb 50MB/s seek 10ms
  clip market 1MB on usb
  shot market 0-49
  dissolve 10
  shot market 100-149
  """

pub const one_clip = "rate 25\npool 20MB\ndrive usb 100MB/s seek 10ms\nclip vows 1MB on usb\n"

// A frame takes 20ms to transfer and 40ms to show, so the second seek makes its frame 30ms late.
pub const one_stall = """
  rate 25
  pool 2MB
  drive usb 50MB/s seek 50ms
  clip market 1MB on usb
  clip feast 1MB on usb
  shot market 0-2
  shot feast 7-8
  """

pub const fades_report = """
  Film:   175 pictures in 5 shots, 00:00:07:00 long
  Reads:  100 frames (200MB) with 2 seeks
  Pool:   30MB, filled for 770ms before playback

  Smooth: the film plays without a stall.

  """

test "the timeline comes from a file or from standard input" with scenarios {
  with_tool(() => {
    expected = run_command("easy")
    expect expected.exit_code == 0 and expected.stderr == ""
    expect expected.stdout.ends_with("\nSmooth: the film plays without a stall.\n")
    expect run_command("", input: easy) == expected
    expect run_command("-", input: easy) == expected
  })
}

test "input that can't be used exits with 2" with scenarios {
  with_tool(() => {
    expect run_command("x") == refused(`"x": no such file or folder`)
    expect run_command("", input: "\nshot a 0-1")
      == refused("line 2: no clip named a is listed above")
    expect run_command("", input: "rate 24\npool 1GB") == refused("the timeline has no shots")
    expect run_command("", input: easy.replace("10MB", "1.5MB"))
      == refused("the picture at 00:00:01:15 needs 2,000,000 bytes, but the pool has 1,500,000")
    expect run_command("--smooth easy").exit_code == 2
    scenarios.write_file("binary", [u8(0xff)])
    expect run_command("binary") == refused("the timeline isn't UTF-8 text")
  })
}

test "a refusal repeats only 60 characters of a word, counted before any escaping" with scenarios {
  (ten, printed) = each(("abcdefghié", "abcdefghié"), ("abcdefghi\u{0}", `abcdefghi\x00`))
  (rest, mark) = each(("", ""), ("z", "..."))
  with_tool(() => {
    expect run_command("", input: "rate 25\npool {ten.repeat(6)}{rest}\n")
      == refused("line 2: expected a size such as 512MB, but found \"{printed.repeat(6)}{mark}\"")
  })
}

test "a shot on the line after a comment counts, though only a CR ends the comment" with scenarios {
  input = one_stall.replace("0-2\n", "0-2  # the opening\r")
  with_tool(() => expect run_command("", input: input) == run_command("", input: one_stall))
}

test "black that's shorter than its fade is refused at its last line" with scenarios {
  input = "{one_clip}shot vows 0-9\ndissolve 4\nblack 1\nblack 2\nshot vows 20-29\n"
  expected = refused("line 8: this shot is shorter than the dissolve that leads into it")
  with_tool(() => expect run_command("", input: input) == expected)
}

test "a pool that can't hold both frames of a dissolve is refused" with scenarios {
  input = one_clip.replace("20MB", "1.5MB") + "shot vows 0-49\ndissolve 10\nshot vows 100-149\n"
  expected = refused("the picture at 00:00:01:15 needs 2,000,000 bytes, but the pool has 1,500,000")
  with_tool(() => expect run_command("", input: input) == expected)
}
