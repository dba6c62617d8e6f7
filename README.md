# prefetch

Plans the disk reads for an edited film whose shots lie on slow drives, so that a fixed frame pool is
full before each run of rapid cuts. It simulates playback, lists any stalls, and suggests stretches
to copy to a faster drive. It reads only your description of the film, and never the footage.

    stet release -o out/prefetch
    out/prefetch examples/wedding.timeline

prints

    Film:   878 pictures in 12 shots, 00:00:35:03 long
    Reads:  924 frames (2.5GB) with 11 seeks
    Pool:   200MB, filled for 1.879s before playback

    1 run of rapid cuts:
    from         shots  buffered  of pool
    00:00:12:00      8     197MB      98%

    Not smooth: 82 stalls, 2.855s in all.
    from         to           shot  clip    stalls    lost
    00:00:31:21  00:00:35:02    12  aerial      82  2.855s

    Copying 1 stretch (900MB) makes it smooth.
    Add these lines to the timeline:
      copy aerial 500-649 to laptop

With `--plan`, it prints the plan itself as CSV. Each row has a frame's drive, clip and number, and
the nanoseconds at which its read starts, it's ready, it's first shown, and it's discarded. With no
file, it reads standard input. It exits with 0 if the film is smooth, 1 if it stalls, 2 if the input
can't be used (as when a file is over 100,000,000 bytes, or one picture is larger than the pool), and 3
if output was lost. If its reader closes the pipe early, as `head` does, it ends quietly with 141.
Where a refusal repeats a word or name of over 60 characters, it gives the first 60 and then `...`. Only
the clips that the timeline lacks for an EDL are named whole, so that you can paste them.

## The timeline
    rate 24000/1001                   # pictures a second, or 25, or 23.976
    pool 512MB                        # B, kB, MB, GB, TB, KiB, MiB, GiB or TiB
    wait 2s                           # optional: the longest to spend filling the pool
    drive lacie 90MB/s seek 14ms      # us, ms or s
    drive laptop 900MB/s seek 0.1ms
    clip market 3MB on lacie          # the size of one frame
    clip feast 3MB on lacie

    shot market 100-147               # frames 100 to 147, both included
    shot feast 0-99                   # a cut
    dissolve 12                       # overlaps the last 12 frames above with the first 12 below
    shot market 500-699
    black 50                          # reads nothing, and a dissolve to or from it is a fade

    copy feast 88-99 to laptop        # read these frames from a copy
    copy feast 00:00:00:00-00:00:01:23 to laptop    # or by timecodes, below the rate line

Black that cuts to black is one shot, and a film of only black is refused.

A name is one word, and is declared before it's used. Give the slowest timings that your drives
really have: the verdict is only as good as they are. NOTES.md says how reads are timed.

## Starting sooner
Playback starts once the pool has been filled. A timeline may have one `wait` line, anywhere, with a time
like a seek's. If that's over first, counting from time 0 in the CSV, playback starts then and the drives
go on filling the pool. The report gives the share of the pool that's ready at that instant, rounded down:

    Pool:   200MB, filled to 24% in 500ms before playback

**Playback can't start until the first picture has been read.** If your wait is shorter than that, the
line gives the real start, so `wait 0s` means "as soon as there's a picture". Starting sooner may cost
stalls further on, which are listed and get copies as usual. If the filling takes no longer than your
wait, the plan is the same as without it.

## Planning from an EDL
    out/prefetch --edl examples/feast.edl examples/feast.timeline

takes the shots from a CMX 3600 EDL, and the rest from a timeline that has none. `--plan` works too.

    002  AX  V  C      10:00:06:00 10:00:06:00 01:00:02:00 01:00:02:00
    002  AX  V  D 012  14:30:00:00 14:30:03:00 01:00:02:00 01:00:05:00
    * FROM CLIP NAME: market.mov
    * TO CLIP NAME: wedding feast.mov

- Track `B`, or any with a `V`, is picture, and sound is skipped. The film runs from the first picture
  to the last. Timecode is non-drop, and 00:00:00:00 is a clip's frame 0.
- The reel names the clip. Reel `AX` takes its event's FROM name on a `C` line, and otherwise its TO
  name. Reel `BL` is black, and so is a gap in record time.
- In a reel or an `AX` name, each character that a timeline's name can't have becomes one `_`: a space,
  a `#`, a control character or an invisible direction mark.
- An EDL is refused if differently written names would become one clip, as `take 1.mov` and `take_1.mov`
  would. Only lines that show frames count, and spaces around a name aren't part of it. **Two files with
  the very same name can't be told apart,** even in different folders. They're planned as one clip, and
  the film may wrongly be called smooth, so rename one.
- During a dissolve, or a wipe such as `W001 012`, the event's `C` line runs on beneath. A `C` line of
  no length that continues the previous shot's frames is part of that shot.
- The report gives record timecodes and event numbers, and its `copy` lines give source timecodes.
  The CSV keeps frame numbers.
- Spaces, no-break spaces and byte order marks at the start of a line are ignored.

It exits with 2, and names the EDL's line, for a malformed picture line, an impossible or drop-frame
timecode, a key, an `M2` speed change, source and record lengths that differ, picture lines that
overlap, a dissolve that outlasts its line or doesn't start where its `C` line ends, a clip that runs
past frame 2,000,000,000 beneath a dissolve, or `AX` with no name. Any clips that the timeline lacks are
named in one message.

It also refuses a line that may be a damaged picture line:
- A sound line whose track, or any later word, is `B` or has a `V` or `v`, as when a reel is `CAM A`.
- A line that begins with neither a digit nor `*`, and has four or more timecodes, even impossible ones.

Any other sound line or note is skipped. **So is a picture line that's too damaged to have either sign.**
It plays as black if it's between others, and the film may then wrongly be called smooth.

## How it plans
1. It keeps a frame for its next showing if everything in between fits in the pool (src/loads.stet).
2. It runs the film backward to order the reads, in groups of neighboring frames (src/backward.stet).
3. It plays the film forward, starting each read as soon as it has room and a drive (src/playback.stet).
4. If that stalls, it tries other strategies (src/planner.stet).
5. It gives slow drives a head start, to fill the pool before rapid cuts (src/head_start.stet).
6. If it still stalls, it keeps part of any repeated passage that didn't fit (src/keeping.stet).
7. If it still stalls, it tries copies, and then leaves out any that are spare (src/advice.stet).

Steps 1 to 6 are first done with no wait, and then again if the wait would cut that plan's filling short.

Step 6 chooses the part by this rule. It takes the frames that a drive read again on its way to a stall,
with no pause between that read and the late one, and keeps each from its previous showing. Whenever
the kept frames and the picture on the screen take more than a share of the pool, it gives up the
frame that's needed last. The share starts at an eighth, and grows by eighths until the film is
smooth or a larger share is worse. The result is used only if it loses less time than keeping no part.

This is a search by rules of thumb. "Not smooth" means that it found no smooth plan, and not that
there is none. In rare cases even a far larger pool, or a longer wait, stalls where a smaller one didn't.
Every copy that it suggests is needed beside the others, though a different set may be smaller, by many
times for a long shot on a slightly slow drive. **Spare copies may stay if it finds over 100 `copy`
lines, or the shots have over 500,000 frames, counting black.** The report doesn't say when that's so.

A three-hour film at 24 pictures a second is planned in about 0.3s and 55MB, or under a second if it
stalls. Weighing the copies takes longer, and uses four cores. For a two-hour film with fifty, it takes
5 to 30s and up to 330MB, most where the film repeats many frames. Near the limit of 100, it can take
minutes. The longest film that's accepted, of 25 million frames, takes 8s and 3.7GB as one smooth
shot, and 100s and 6.8GB as a loop that's too large for the pool and needs a copy. An EDL of 100MB with
that many frames takes 11s and 3.9GB if it's smooth. A wait that cuts the filling short makes planning
take up to twice as long, and that EDL then takes 5.1GB. If the first picture's reads also have to be
moved to the front, planning can take three or four times as long, and 5.8GB for 25 million frames.

## What's proved
Three limits apply to all of this:
- The proofs are about the film as the program reads it. Reading the text of a timeline or an EDL is only
  tested, and that includes telling a picture line from sound or a comment.
- They're about the figures that the program works out. Printing those as times, sizes, timecodes, tables
  and the CSV of `--plan` is only tested.
- They're about runs that finish. None says that the program won't panic or run out of memory, or that it
  accepts a good timeline.

**The plan is checked on every run,** before anything is printed, and a plan that broke a rule would
stop the program. The check (src/rules.stet) is proved to accept a plan only if:
- At no instant do its frames take more bytes than the pool has.
- Every frame of every shot has been read when its picture appears, and is held until that picture
  ends. That includes both frames of a dissolve.
- No picture has a frame that isn't in a shot there.
- Each drive does one read at a time, of frames that it has, and no faster than its speed and seek
  time allow.
- Each frame is read from the last copy that has it.
- Playback doesn't start while a drive is reading, unless your wait is over.
- Playback starts by the end of your wait, or else at the instant that its first picture is ready. That
  it starts as soon as the pool is filled, and that the first picture is read promptly, are only tested.
- Its stall time is how late its last picture appears. That's zero only if every picture is on time.

**The verdict is proved** (src/main.stet). Once it has accepted its command line, the program exits with
0 or 1 only if it has a checked plan for your timeline and any EDL. If every picture of that plan is on
time, it exits with 0 and the report says "Smooth". Otherwise it exits with 1 and says "Not smooth".

**The `Pool:` line's time and percentage are proved** (src/filling.stet, src/report.stet). The time is
when the first picture appears. If a drive is reading then, the line gives the share of the pool that has
been read, rounded down. Otherwise it says "filled for". That the pool is then as full as it can be is
only tested, as is its filling before rapid cuts.

**The plan follows the EDL.** At each record timecode, it shows exactly the frames of the picture lines
there, counting a `C` line that runs on beneath a dissolve (src/main.stet). That the film starts and ends
with the EDL's first and last pictures is only tested.

**Differently written names never share a frame.** In an EDL that's accepted, two picture lines show
frames of one clip only if they spell its name alike (src/edl.stet). Finding an `AX` line's name, and
that an EDL with no such clash isn't refused for one, are only tested.

**Every stall is found,** once and in order, with its position and its exact length, and they add up to
the plan's stall time (src/stalls.stet). The report's counts and totals of them, and the shot that it
blames, are only tested.

**The advice is checked on every run** (src/pasting.stet). From that check, it's proved that the timeline
is accepted with the suggested lines at its end, and with the same EDL if there is one. Its shots, clips,
rate, pool, wait and listed drives are unchanged. If the report says "makes it smooth", it then gets a
checked plan with every picture on time. If the report says that some stalls are left, it loses that
much time, which is less than before. The size of the copies is only tested, and you must still keep the
timeline within 100MB.

**No suggested copy is spare,** if there are at most 100, and at most 500,000 frames in the shots. Leave
out any one, and the film gets a plan that loses more time (src/advice.stet). Which spare copies are
dropped first, and that an unused new drive is dropped too, are only tested.

**No film is accepted with over 25 million frames** in its shots, counting black, whether they're typed
or come from an EDL (src/timeline.stet). Nor is an EDL that shows a frame whose number is over two
billion, even beneath a dissolve (src/edl.stet).

**At most two inputs are read, each with a limit of 100MB,** whether from a file or standard input
(src/main.stet). The message for more than that, and that exactly 100MB is accepted, are only tested.

## What's only tested
Most of these tests draw small films, with one to four drives, `copy` lines, black, waits, five rates,
and pools down to the size of the largest picture (src/samples.tests).
- That the timeline is read correctly, and that the pool is called too small only if a picture
  doesn't fit.
- That an EDL is refused for each reason above, and otherwise gets the plan of its shots typed by hand.
  Its timecodes and event numbers in the report are tested only on EDLs that were made by hand.
- That a picture line with stray characters or words in it is read or refused, and not skipped.
- That a clip which the timeline lacks can be listed as the message spells it. test/clip_names.py tries
  every character.
- That a refusal shortens a long word, wherever it stands in a line.
- That playback starts no later than the filling ends, and by the end of the wait if the drives can seek
  and read the first picture's frames in it. That a wait which the filling fits in doesn't change the plan.
- That black reads nothing, and that the drives read ahead during it.
- That the plan and the suggested lines always pass their checks, and that the plan never loses more
  time than a player that reads in display order.
- That the pool is as full before rapid cuts as the drives can make it in the planned order, and that
  the report finds each run and its figure. With drives that have time to spare, it's full to within
  a frame, less the picture that has just ended. Slow drives that are idle beforehand fill it to
  within a few frames, and their head start never makes a picture later.
- That it keeps repeats. That it groups reads, and that one drive fills the pool for rapid cuts while
  it plays the shot before them, are tested only on films that were made by hand.
- That it keeps part of a passage that doesn't fit, so that one a little larger than the pool is smooth
  on a drive of half its speed, and that doing so changes a plan only if it loses less time.
- That it finds copies that make a film smooth, if the pool holds two of the largest pictures.
- The top of the report, the CSV, and exit codes 2, 3 and 141. test/feature_film.py replays the CSV
  of a one-hour film with code of its own, test/from_edl.sh that of an EDL, test/short_wait.sh that of
  one with a wait, and test/three_hours.sh that of a three-hour film. slow/three_hours.sh weighs that
  film's copies first.
