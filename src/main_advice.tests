// The copies that the command suggests for a film that stalls.
import server/scenarios { run_command }
import ./main { expect_report, one_stall, with_tool }

test "copies that are all needed all stay" with scenarios {
  input = """
    rate 25
    pool 40MB
    drive usb 50MB/s seek 20ms
    drive laptop 900MB/s seek 0.1ms
    clip aerial 4MB on usb
    clip street 1MB on usb
    clip crowd 5MB on usb
    shot aerial 0-99
    shot street 0-199
    shot crowd 300-379
    """
  stdout = """
    Film:   380 pictures in 3 shots, 00:00:15:05 long
    Reads:  380 frames (1GB) with 3 seeks
    Pool:   40MB, filled for 820ms before playback

    Not smooth: 151 stalls, 7.420s in all.
    from         to           shot  clip    stalls    lost
    00:00:00:18  00:00:03:24     1  aerial      82  3.280s
    00:00:12:11  00:00:15:04     3  crowd       69  4.140s

    Copying 2 stretches (800MB) makes it smooth.
    Add these lines to the timeline:
      copy aerial 0-99 to laptop
      copy crowd 300-379 to laptop

    """
  expect_report(input, 1, stdout)
}

test "a shot that's only late because of the one before it isn't copied" with scenarios {
  input = """
    rate 25
    pool 60MB
    drive usb 55MB/s seek 20ms
    drive laptop 900MB/s seek 0.1ms
    clip aerial 4MB on usb
    clip market 2MB on usb
    clip vows 2MB on usb
    shot vows 0-99
    shot aerial 0-99
    shot market 0-199
    """
  stdout = """
    Film:   400 pictures in 3 shots, 00:00:16:00 long
    Reads:  400 frames (1GB) with 3 seeks
    Pool:   60MB, filled for 1.111s before playback

    Not smooth: 72 stalls, 2.311s in all.
    from         to           shot  clip    stalls    lost
    00:00:05:04  00:00:07:24     2  aerial      71  2.295s
    00:00:08:00  00:00:08:00     3  market       1    17ms

    Copying 1 stretch (400MB) makes it smooth.
    Add these lines to the timeline:
      copy aerial 0-99 to laptop

    """
  expect_report(input, 1, stdout)
}

test "of a dissolve's two sides, the larger is left out if either would do" with scenarios {
  input = """
    rate 25
    pool 20MB
    drive usb 60MB/s seek 10ms
    drive laptop 900MB/s seek 0.1ms
    clip bride 2MB on usb
    clip groom 2MB on usb
    shot bride 0-239
    dissolve 100
    shot groom 0-149
    """
  stdout = """
    Film:   290 pictures in 2 shots, 00:00:11:15 long
    Reads:  390 frames (780MB) with 18 seeks
    Pool:   20MB, filled for 344ms before playback

    Not smooth: 15 stalls, 2.564s in all.
    from         to           shot  clip   stalls    lost
    00:00:05:17  00:00:09:14     2  groom       8  1.221s
    00:00:05:24  00:00:09:08     1  bride       7  1.344s

    Copying 1 stretch (300MB) makes it smooth.
    Add these lines to the timeline:
      copy groom 0-149 to laptop

    """
  expect_report(input, 1, stdout)
}

test "of two spare copies of one size, the later is left out" with scenarios {
  input = """
    rate 25
    pool 20MB
    drive left 60MB/s seek 10ms
    drive right 60MB/s seek 10ms
    clip bride 2MB on left
    clip groom 2MB on left
    shot bride 0-199
    dissolve 100
    shot groom 0-199
    """
  stdout = """
    Film:   300 pictures in 2 shots, 00:00:12:00 long
    Reads:  400 frames (800MB) with 18 seeks
    Pool:   20MB, filled for 344ms before playback

    Not smooth: 15 stalls, 2.564s in all.
    from         to           shot  clip   stalls    lost
    00:00:04:02  00:00:07:24     2  groom       8  1.221s
    00:00:04:09  00:00:07:18     1  bride       7  1.344s

    Copying 1 stretch (400MB) makes it smooth.
    That uses a new drive. Other copies to the listed ones may do, but none was found.
    Add these lines to the timeline:
      drive ssd 500MB/s seek 100us
      copy bride 0-199 to ssd

    """
  expect_report(input, 1, stdout)
}

test "a copy that saves no time is left out, though the film still stalls" with scenarios {
  input = """
    rate 25
    pool 8MB
    drive usb 50MB/s seek 20ms
    drive laptop 900MB/s seek 0.1ms
    clip title 8MB on laptop
    clip aerial 3MB on usb
    clip market 1.9MB on usb
    shot title 0-9
    shot aerial 0-49
    shot market 0-99
    """
  stdout = """
    Film:   160 pictures in 3 shots, 00:00:06:10 long
    Reads:  160 frames (420MB) with 3 seeks
    Pool:   8MB, filled for 9ms before playback

    Not smooth: 60 stalls, 1.159s in all.
    from         to           shot  clip    stalls    lost
    00:00:00:01  00:00:00:09     1  title        9    81ms
    00:00:00:10  00:00:02:09     2  aerial      50  1.060s
    00:00:02:10  00:00:02:10     3  market       1    18ms

    Copying 1 stretch (150MB) leaves 84ms of stalls, so try a larger pool too.
    Add these lines to the timeline:
      copy aerial 0-49 to laptop

    """
  expect_report(input, 1, stdout)
}

test "a film that no copy helps is told to try a larger pool" with scenarios {
  input = """
    rate 25
    pool 1MB
    drive laptop 1GB/s seek 0ms
    clip title 1MB on laptop
    shot title 0-9
    """
  stdout = """
    Film:   10 pictures in 1 shot, 00:00:00:10 long
    Reads:  10 frames (10MB) with 1 seek
    Pool:   1MB, filled for 1ms before playback

    Not smooth: 9 stalls, 9ms in all.
    from         to           shot  clip   stalls  lost
    00:00:00:01  00:00:00:09     1  title       9   9ms

    No copy was found that shortens the stalls. Try a larger pool.

    """
  expect_report(input, 1, stdout)
}

// The search tries only faster drives, so it misses that the dissolve could be split between these.
test "the report doesn't say that a faster drive is needed when a listed one would do"
    with scenarios {
  input = """
    rate 25
    pool 20MB
    drive left 90MB/s seek 14ms
    drive right 90MB/s seek 14ms
    clip market 3MB on left
    clip feast 3MB on left
    shot market 0-99
    dissolve 50
    shot feast 0-99
    """
  with_tool(() => {
    expect run_command("", input: "{input}\ncopy feast 0-99 to right").exit_code == 0
    printed = run_command("", input: input)
    expect printed.exit_code == 1 and not printed.stdout.contains("takes a faster drive")
  })
}

test "the report says so if its lines go at the end of the timeline" with scenarios {
  input = """
    rate 25
    pool 2MB
    drive usb 50MB/s seek 50ms
    drive laptop 1GB/s seek 1ms
    clip market 1MB on usb
    clip feast 1MB on usb
    copy feast 0-99 to usb
    shot market 0-2
    shot feast 7-8
    """
  stdout = """
    Film:   5 pictures in 2 shots, 00:00:00:05 long
    Reads:  5 frames (5MB) with 2 seeks
    Pool:   2MB, filled for 90ms before playback

    Not smooth: 1 stall, 30ms in all.
    from         to           shot  clip   stalls  lost
    00:00:00:03  00:00:00:03     2  feast       1  30ms

    Copying 1 stretch (2MB) makes it smooth.
    Add these lines to the end of the timeline:
      copy feast 7-8 to laptop

    """
  expect_report(input, 1, stdout)
}

test "the suggested lines have to go below any copies that are already listed" with scenarios {
  with_tool(() => {
    input = "{one_stall}\ncopy feast 0-99 to usb"
    (_, some(lines)) = run_command("", input: input).stdout.cut_text("the end of the timeline:\n")
      else panic("the report doesn't say where the lines go")
    expect run_command("", input: "{input}\n{lines}").exit_code == 0
    expect run_command("", input: "{one_stall}\n{lines}copy feast 0-99 to usb").exit_code == 1
  })
}
