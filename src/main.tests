// These tests run the real main on a simulated machine.
import server/scenarios { CommandResult, run_command }

const easy = """
  rate 25
  pool 10MB
  drive usb 50MB/s seek 10ms
  clip market 1MB on usb
  shot market 0-49
  dissolve 10
  shot market 100-149
  """

fn with_tool(scene: fn()) {
  scenarios.run(main, autostart: false, files: [("easy", easy)], scene)
}

fn refused(message: Str) -> CommandResult {
  CommandResult { exit_code: 2, stderr: "prefetch: {message}\n" }
}

test "the timeline comes from a file or from standard input" with scenarios {
  with_tool(() => {
    expected = CommandResult { stdout: "90 pictures\n" }
    expect run_command("easy") == expected
    expect run_command("", input: easy) == expected
    expect run_command("-", input: easy) == expected
  })
}

test "input that can't be used exits with 2" with scenarios {
  with_tool(() => {
    expect run_command("x") == refused(`"x": no such file or folder`)
    expect run_command("", input: "\nshot a 0-1")
      == refused("line 2: no clip named a is listed above")
    expect run_command("", input: "rate 24\npool 1GB") == refused("the timeline has no shots")
    scenarios.write_file("binary", [u8(0xff)])
    expect run_command("binary") == refused("the timeline isn't UTF-8 text")
  })
}
