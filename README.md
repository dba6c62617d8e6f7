# prefetch

`prefetch` tells a film editor whether a sequence will play smoothly from slow drives, and what to copy
to a faster drive if it won't. It plans every disk read into a fixed amount of memory, called the pool,
so that the pool is full before each run of rapid cuts. Then it simulates playback and lists any stalls.
It reads only your description of the film, and never the footage.

Build it, and try it on an example:

    stet release -o out/prefetch
    out/prefetch examples/wedding.timeline

If you name no file, it reads standard input.

## Describing a film
You describe the drives, the clips and the shots in a text file, called the timeline. The shots can also
[come from an EDL](#planning-from-an-edl). This timeline has every kind of line:

    rate 24000/1001                   # pictures a second, or 25, or 23.976
    pool 512MB                        # B, kB, MB, GB, TB, KiB, MiB, GiB or TiB
    wait 2s                           # optional: the longest to spend filling the pool
    drive lacie 90MB/s seek 14ms      # us, ms or s
    drive laptop 900MB/s seek 0.1ms
    clip market 3MB on lacie          # the size of one frame
    clip feast 3MB on lacie

    shot market 100-147               # frames 100 to 147, both included
    shot feast 0-99                   # a cut
    dissolve 12                       # overlaps the last 12 frames above with the first 12 below
    shot market 500-699
    black 50                          # reads nothing, and a dissolve to or from it is a fade

    copy feast 88-99 to laptop        # read these frames from a copy
    copy feast 00:00:00:00-00:00:01:23 to laptop    # or by timecodes, below the rate line

A name is one word, and is declared before it's used. Where copies overlap, the later line wins. Black
that cuts to black is one shot, and a film of only black is refused.

The verdict is only as good as your figures, so give the slowest timings that your drives really have.
All of a clip's frames are taken to have one size, so if a codec's frames vary, give the largest.
NOTES.md says how reads are timed.

## Reading the report
For examples/wedding.timeline, the program prints this report:

    Film:   878 pictures in 12 shots, 00:00:35:03 long
    Reads:  924 frames (2.5GB) with 11 seeks
    Pool:   200MB, filled for 1.879s before playback

    1 run of rapid cuts:
    from         shots  buffered  of pool
    00:00:12:00      8     197MB      98%

    Not smooth: 82 stalls, 2.855s in all.
    from         to           shot  clip    stalls    lost
    00:00:31:21  00:00:35:02    12  aerial      82  2.855s

    Copying 1 stretch (900MB) makes it smooth.
    Add these lines to the timeline:
      copy aerial 500-649 to laptop

**The first three lines** give the film's length, the work that the drives do, and how long you wait for
playback to start. A frame is one image of a clip, and a picture is what the screen shows: one frame, two
in a dissolve, or none in black. Timecodes are non-drop and start at zero, and shots are numbered from 1.

**The first table** has a row for each run of rapid cuts, which is three or more shots in a row that each
last under a second, counting black. The run starts at `from`, and has that many `shots`. `buffered` is
how much is ready in the pool as it starts, and `of pool` is the same figure as a share. Smooth playback
comes first, so a busy drive may leave the pool part full. The figure is also low if little of the film
is left.

**The verdict** is "Smooth" or "Not smooth". A stall is a picture that isn't ready in time. The screen
keeps its last picture until the late one is ready, and none is dropped, so all that follows is later.

**The second table** has a row for each shot that stalls, with its number and its clip. `from` and `to`
are its first and last late pictures, `stalls` is how many are late, and `lost` is the time spent waiting
for them. In a dissolve, the shot whose frame came last is blamed, and black never is.

"Not smooth" means that the program found no smooth plan, and not that there is none. In rare cases even
a far larger pool, or a longer wait, stalls where a smaller one didn't.

## Following the advice
If the film stalls, the report ends with the stretches to copy. Copy those frames to the drive that it
names, add its lines to the end of your timeline, and run the program again. For the wedding, this
report ends with "Smooth: the film plays without a stall.":

    echo 'copy aerial 500-649 to laptop' | cat examples/wedding.timeline - | out/prefetch

If the copies that it finds to your listed drives aren't enough, the lines may begin with a `drive` line
for an SSD to get. If nothing that it finds makes the film smooth, it gives the copies that help most and the
time that's still lost, or says that it found none. Then try a larger pool.

Every copy that it suggests is needed beside the others. A different set may be smaller, though, and many
times smaller for a long shot on a slightly slow drive. **Spare copies may stay if it finds over 100
`copy` lines, or the shots have over 500,000 frames, counting black.** The report doesn't say when that's
so.

## Starting sooner
Playback starts once the pool has been filled. To start sooner, put one `wait` line anywhere in the
timeline, with a time like a seek's. The wait is counted from time 0 of the plan, when the drives begin.
If it's over first, playback starts then and the drives go on filling the pool. The report gives the share
of the pool that's ready at that instant, rounded down. With `wait 500ms`, the wedding's report says:

    Pool:   200MB, filled to 24% in 500ms before playback

**Playback can't start until the first picture has been read.** If your wait is shorter than that, the
line gives the real start, so `wait 0s` means "as soon as there's a picture". Starting sooner may cost
stalls further on, which are listed and get copies as usual. If the filling takes no longer than your
wait, the plan is the same as without it.

## Planning from an EDL
With `--edl`, the shots come from a CMX 3600 edit decision list, and the rest from a timeline that has no
`shot`, `black` or `dissolve` lines:

    out/prefetch --edl examples/feast.edl examples/feast.timeline

The report then gives record timecodes and event numbers, and its `copy` lines give source timecodes. This
event of that EDL is a dissolve between the clips that the timeline calls `market.mov` and
`wedding_feast.mov`:

    002  AX      V  C      10:00:06:00 10:00:06:00 01:00:02:00 01:00:02:00
    002  AX      V  D 012  14:30:00:00 14:30:03:00 01:00:02:00 01:00:05:00
    * FROM CLIP NAME: market.mov
    * TO CLIP NAME: wedding feast.mov

- Track `B`, or any with a `V`, is picture, and sound is skipped. The film runs from the first picture
  to the last. Timecode is non-drop, and 00:00:00:00 is a clip's frame 0.
- The reel names the clip. Reel `AX` takes its event's FROM name on a `C` line, and otherwise its TO
  name. Reel `BL` is black, and so is a gap in record time.
- In a reel or an `AX` name, each character that a timeline's name can't have becomes one `_`: a space,
  a `#`, a control character or an invisible direction mark.
- An EDL is refused if differently written names would become one clip, as `take 1.mov` and `take_1.mov`
  would. Only lines that show frames count, and spaces around a name aren't part of it. **Two files with
  the very same name can't be told apart,** even in different folders. They're planned as one clip, and
  the film may wrongly be called smooth, so rename one.
- During a dissolve, or a wipe such as `W001 012`, the event's `C` line runs on beneath. A `C` line of
  no length that continues the previous shot's frames is part of that shot.
- Spaces, no-break spaces and byte order marks at the start of a line are ignored.

The program refuses an EDL, and names the line, for a malformed picture line, an impossible or drop-frame
timecode, a key, an `M2` speed change, source and record lengths that differ, picture lines that
overlap, a dissolve that outlasts its line or doesn't start where its `C` line ends, a clip that runs
past frame 2,000,000,000 beneath a dissolve, or `AX` with no name. Any clips that the timeline lacks are
named in one message.

It also refuses a line that may be a damaged picture line:
- A sound line whose track, or any later word, is `B` or has a `V` or `v`, as when a reel is `CAM A`.
- A line that begins with neither a digit nor `*`, and has four or more timecodes, even impossible ones.

Any other sound line or note is skipped. **So is a picture line that's too damaged to have either sign.**
It plays as black if it's between others, and the film may then wrongly be called smooth.

## The plan, exit codes and limits
With `--plan`, the program prints the plan itself as CSV, in place of the report:

    out/prefetch --plan examples/wedding.timeline

Each row is one read. It has the frame's drive, clip and number, and the nanoseconds at which its read
starts, it's ready, it's first shown, and it's discarded. It gives frame numbers even with an EDL.

| Exit code | Meaning |
|-|-|
| 0 | The film is smooth. |
| 1 | The film stalls. |
| 2 | The input can't be used, and a message says why. |
| 3 | Output was lost. |
| 141 | The reader closed the pipe early, as `head` does, and the program ended quietly. |

The timeline and the EDL must be UTF-8, and each may have up to 100,000,000 bytes, counting any lines that
you paste. A film is refused if one picture is larger than the pool, if its shots have over 25 million
frames in all, counting black, or if a frame's number is over two billion.

Where a refusal repeats a word or name of over 60 characters, it gives the first 60 and then `...`. Only
the clips that the timeline lacks for an EDL are named whole, so that you can paste them.

## Time and memory
An ordinary film is planned within a second, and most of a longer run goes on weighing which copies are
spare. That uses four cores, and takes longest where the film repeats many frames.

| Film | Time | Memory |
|-|-|-|
| Three hours at 24 pictures a second, smooth | 0.3s | 55MB |
| Two hours, with fifty copies to weigh | 5 to 30s | up to 330MB |
| Nearly 100 copies to weigh | up to minutes | |
| 25 million frames, as one smooth shot | 8s | 3.7GB |
| 25 million frames, as a smooth EDL of 100MB | 11s | 3.9GB |
| 25 million frames, as a loop that's too large for the pool and needs a copy | 100s | 6.8GB |

A wait that cuts the filling short makes planning take up to twice as long, or three or four times if the
first picture's reads have to be moved to the front. For 25 million frames, those take 5.1GB and 5.8GB.

## What's proved, and what's only tested
The proofs hold for every input, within three limits:
- They're about the film as the program reads it. Reading the text of a timeline or an EDL is only tested.
- They're about the figures that the program works out. Printing those as times, sizes, timecodes, tables
  and the CSV is only tested.
- They're about runs that finish. None says that the program won't panic or run out of memory, or that it
  accepts a good timeline.

### The plan is safe
**The plan is checked on every run,** before anything is printed, and a plan that broke a rule would
stop the program. The check (src/rules.stet) is proved to accept a plan only if:
- At no instant do its frames take more bytes than the pool has.
- Every frame of every shot has been read when its picture appears, and is held until that picture
  ends. That includes both frames of a dissolve.
- No picture has a frame that isn't in a shot there.
- Each drive does one read at a time, of frames that it has, and no faster than its speed and seek
  time allow.
- Each frame is read from the last copy that has it.
- Playback doesn't start while a drive is reading, unless your wait is over.
- Playback starts by the end of your wait, or else at the instant that its first picture is ready.
- Its stall time is how late its last picture appears. That's zero only if every picture is on time.

That plans always pass the check is only tested, and so is how good they are. The tests check that:
- The plan never loses more time than a player that reads in display order.
- Playback starts as soon as the pool is filled, and by the end of the wait if the drives can seek and
  read the first picture's frames in it. A wait that the filling fits in doesn't change the plan.
- The pool is as full at the start, and before rapid cuts, as the drives can make it in the planned
  order. With drives that have time to spare, it's full before rapid cuts to within a frame, less the
  picture that has just ended. Slow drives that are idle beforehand fill it to within a few frames, and
  their head start never makes a picture later.
- Repeats are kept. So is part of a passage that doesn't fit, but only if that loses less time, and one
  that's a little larger than the pool is smooth on a drive of half its speed.
- Black reads nothing, and the drives read ahead during it.
- Reads are grouped, and one drive fills the pool for rapid cuts while it plays the shot before them.
  These two are tested only on films that were made by hand.

### The report is true of the plan
It's proved that:
- Once it has accepted its command line, the program exits with 0 or 1 only if it has a checked plan for
  your timeline and any EDL. If every picture of that plan is on time, it exits with 0 and the report says
  "Smooth". Otherwise it exits with 1 and says "Not smooth" (src/main.stet).
- The `Pool:` line's time is when the first picture appears. If a drive is reading then, the line gives
  the share of the pool that has been read, rounded down. Otherwise it says "filled for"
  (src/filling.stet, src/report.stet).
- Every stall is found, once and in order, with its position and its exact length, and they add up to the
  plan's stall time (src/stalls.stet).

The first two lines, the table of rapid cuts, the counts and totals of stalls, the shots that are blamed,
the CSV, and exit codes 2, 3 and 141 are only tested.

### The advice works
**The advice is checked on every run** (src/pasting.stet). From that check, it's proved that the timeline
is accepted with the suggested lines at its end, and with the same EDL if there is one, though you must
still keep it within 100MB. Its shots, clips, rate, pool, wait and listed drives are unchanged. If the
report says "makes it smooth", it then gets a checked plan with every picture on time. If the report says
that some stalls are left, it loses that much time, which is less than before.

It's also proved that no suggested copy is spare, if there are at most 100, and at most 500,000 frames in
the shots. Leave out any one, and the film gets a plan that loses more time (src/advice.stet).

It's only tested that the lines always pass their check, and that copies which make the film smooth are
found if the pool holds two of the largest pictures. So are the size of the copies, which spare ones are
dropped first, and that an unused new drive is dropped too.

### The plan follows the EDL
Of the picture lines that are read from an EDL that's accepted, it's proved that:
- At each record timecode, the plan shows exactly the frames of the lines there, counting a `C` line that
  runs on beneath a dissolve (src/main.stet).
- Two lines show frames of one clip only if they spell its name alike (src/edl.stet).

The rest is only tested. The tests check that:
- A picture line is told from sound and comments, and one with stray characters or words in it is read or
  refused. An `AX` line gets the right name.
- An EDL is refused for each reason above. Otherwise it gets the plan of its shots typed by hand, from its
  first picture to its last.
- A clip that the timeline lacks can be listed as the message spells it, whatever characters it has.
- The report's timecodes and event numbers are right. That's tested only on EDLs that were made by hand.

### The limits are kept
It's proved that:
- At most two inputs are read, each with a limit of 100MB, whether from a file or standard input
  (src/main.stet).
- No film is accepted with over 25 million frames in its shots, counting black, whether they're typed or
  come from an EDL (src/timeline.stet).
- No EDL is accepted that shows a frame whose number is over two billion, even beneath a dissolve
  (src/edl.stet).

It's only tested that exactly 100MB is accepted, that the pool is called too small only if a picture
doesn't fit, and that refusals are worded as they should be, with long words shortened.

## How it plans
This is a search by rules of thumb.
1. It keeps a frame for its next showing if everything in between fits in the pool (src/loads.stet).
2. It runs the film backward to order the reads, in groups of neighboring frames (src/backward.stet).
3. It plays the film forward, starting each read as soon as it has room and a drive (src/playback.stet).
4. If that stalls, it tries other strategies (src/planner.stet).
5. It gives slow drives a head start, to fill the pool before rapid cuts (src/head_start.stet).
6. If it still stalls, it keeps part of any repeated passage that didn't fit (src/keeping.stet).
7. If it still stalls, it tries copies (src/finding_copies.stet), and then leaves out any that are spare
   (src/weighing_copies.stet).

Steps 1 to 6 are first done with no wait, and then again if the wait would cut that plan's filling short.

Step 6 chooses the part by this rule. It takes the frames that a drive read again on its way to a stall,
with no pause between that read and the late one, and keeps each from its previous showing. Whenever
the kept frames and the picture on the screen take more than a share of the pool, it gives up the
frame that's needed last. The share starts at an eighth, and grows by eighths until the film is
smooth or a larger share is worse. The result is used only if it loses less time than keeping no part,
so this step never changes the plan of a film that's smooth without it, or that repeats no frame.

## Where the tests are
A change has to pass `stet prove --thorough` and `stet test --thorough --scripts`.
- A module's own tests are beside it, as src/edl.tests is beside src/edl.stet. Those of the whole command
  are in src/main.tests, and in a src/main_*.tests file for each subject, such as advice, waits or EDLs.
- Most rules are tested on small drawn films, with one to four drives, `copy` lines, black, waits, five
  rates, and pools down to the size of the largest picture. Those come from src/samples.tests, drawn EDLs
  from src/sample_edls.tests, and a slow model to compare with from src/model.tests.
- The scripts in test/ run the built program on large inputs. test/feature_film.py replays the CSV of a
  long film with code of its own, and three other scripts run it with an EDL, a wait and a three-hour
  film. slow/three_hours.sh weighs that film's copies first, which takes minutes, so it's run by hand.
