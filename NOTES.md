# Notes

## Rules that must always hold
1. The plan never holds more bytes than my pool has, whatever is kept.
2. No frame is shown before it has been read, or discarded before its showing is over. So both frames of
   a dissolve are in the pool together.
3. No drive is asked to do more than its stated timings allow.
4. If it says that my sequence is smooth, it plays without a stall.
5. If it says that some copies make my sequence smooth, they do, with the same EDL if I gave one.
6. Leaving out any one suggested copy loses me more time, within the limit that README.md gives.
7. The report's `Pool:` line is true of the plan that `--plan` prints.
8. At each record timecode, the plan shows exactly the frames that my EDL shows there.
9. An EDL gets the same plan as its shots typed by hand.
10. Clips whose names my EDL writes differently never share a frame.
11. Every picture line of my EDL is planned, or the EDL is refused, within the limit that README.md
    gives for a line that's too damaged to recognize.
12. If I'm told that the timeline lacks a clip, listing it as spelled there supplies it.

## Other rules

### Reads and playback
- A read takes the frame's size over the drive's speed, and one seek as well unless the drive's
  previous read was the frame just before it in the same file. Each copy is a file of its own. A drive
  that pauses keeps its place, and drives don't slow each other down.
- The pool is counted in bytes, as if it were paged, and the plan gives no addresses. The picture that
  stays on the screen during a stall is outside the pool.
- The pool has been filled when all the reads that had room at time 0 are done, on every drive.
- The time before playback starts is never a stall and gets no copies, even if it's longer than my wait.
  Opening black is part of playback, so a frame that's late after it is a stall.
- If the planned order would leave the first picture unread when my wait is over, its frames are read
  first, provided that playback then starts sooner. That's so even if it costs seeks or stalls.
- Times are whole nanoseconds. A read's time and a wait are rounded up, and a picture's due time down.
  A fraction of a byte makes a frame larger, and a pool or a speed smaller.

### Advice
- Suggested copies are whole shots, or ten-second pieces of long ones, joined where they touch.
- Copies go only to a faster drive, even where moving one side of a dissolve to an idle one would do.
  It first tries the listed drive that reads them fastest, which is assumed to have space, then the one
  that's fastest with a seek for every frame, and then a new SSD. That's offered for any gain over the
  listed drives, however small, but they win a tie.
- Spare lines are left out one at a time, the one with the most bytes first, or the later on a tie, and
  all are then weighed again. The rest keep their ranges, drives and order, and my own are never touched.
  The "Copying" sentence is about the lines that stay, and a new drive goes if none of them uses it.
- If my timeline already has `copy` lines, the report says that its own go at the end.

### Timelines and EDLs
- A line, and any comment on it, ends at LF, CR LF, CR or any other of Unicode's line breaks.
- Two dissolves can't overlap. Black that dissolves to black is two shots, and `black 0` is refused.
- A timecode of 24 hours or more is accepted and doesn't wrap, so a line whose out is before its in is
  refused.
- A film is refused if its numbers are too large to add up: over a million terabytes, or a worst case of
  30 years.
- The 60 characters that a refusal repeats are Unicode code points, counted before any escaping. So two
  long spellings of one clip may look alike in their refusal.

### EDLs alone
- An event is a run of lines with one number, and the comments below them. If it has several FROM or TO
  names, a line takes the first below it, or else the last above.
- Only spaces and tabs are dropped from around an `AX` name. A no-break space is part of a name, wherever
  it stands, since a timeline's name can have one.
- A numbered line whose track is neither picture nor sound is refused. A sound track is `NONE`, or
  begins with `A` and has no `V`.
- In a line that begins with neither a digit nor `*`, any four numbers joined by `:` or `;` count as a
  timecode, even if they touch other text, such as a comma or a quotation mark.
- An `M2` line is refused if its event has any picture line, whatever its reel and speed.
- A line of no length that nothing dissolves from shows no picture. So it doesn't start or end the film,
  and its clip needn't be listed.
